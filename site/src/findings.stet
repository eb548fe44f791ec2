// Puts a review's problems into words, with what to do about each, and adds some cautions.
import ./rules/boat { Tenths }
import ./rules/fuel
import ./rules/names { is_named }
import ./rules/plan { Plan, minute_of }
import ./rules/review {
  Problem, Review, arrives_in_dark, engine_minutes_that_fit, is_aboard, last_of_each_day,
}
import ./rules/voyage { Leg, Run, steps_of }
import ./words { clock, liters, span, stretch }

// An arrival this close to sunset still passes, but gets a caution.
const dusk_minutes = 30

pub table Section | label: Str {
  river           | "River"
  days            | "Days"
  boat            | "Boat and fuel"
  team            | "Team"
}

// `section` is the part of the form in which to mend it.
pub data Finding { section: Section, headline: Text, remedy: Text }

fn finding(section: Section, headline: Str, remedy: Str) -> Finding {
  Finding { section, headline, remedy }
}

pub fn problems(plan: Plan, review: Review) -> List<Finding> {
  review.problems.map(problem => explain(plan, review, problem))
}

fn explain(plan: Plan, review: Review, problem: Problem) -> Finding {
  match problem {
    :no_trip => if plan.river.reaches.is_empty() {
      finding(:river, "There's nowhere to go yet", "Add the places along your route.")
    } else {
      finding(:days, "The boat never leaves the base", "Add a day of travel.")
    }
    :not_home(place) => finding(
      :days,
      "The plan ends at {plan.river.name(place)}",
      "Add the days that bring the team back to {plan.river.base_name}.",
    )
    :unnamed_place(place) => finding(
      :river,
      "Place {place + 1} in the list has no name",
      "Give it one that searchers will know.",
    )
    :shared_name(place) => finding(
      :river,
      "Two places are named {plan.river.name(place)}",
      "Rename one, so that searchers know which is meant.",
    )
    :no_crew => finding(:team, "The crew list isn't complete", "Name everyone aboard.")
    :no_weight(person) => no_weight(plan, person)
    :no_device => finding(:team, "There's no way to reach the team", "Say what it will call in on.")
    :no_contact(day) => finding(
      if plan.contacts.any(who => is_named(who.name)) { :days } else { :team },
      "Nobody expects the check-in on day {day + 1}",
      "Choose a named contact for that day.",
    )
    :contact_aboard(contact) => finding(
      if plan.contacts.any(who => is_named(who.name) and not is_aboard(plan, who)) {
        :days
      } else {
        :team
      },
      "{contact.name} is aboard, and can't expect the team's call at home",
      "Choose someone who stays behind. If these are two people, tell their names apart.",
    )
    :overfilled => finding(
      :boat,
      "{liters(plan.starting_fuel)} won't fit in the containers",
      "They hold {liters(plan.capacity())}, and only that much is counted.",
    )
    :small_reserve(least) => finding(
      :boat,
      "A reserve of {liters(plan.reserve)} is less than one hour's burn",
      "Keep at least {liters(least)} in reserve.",
    )
    :overloaded(run) => finding(
      :boat,
      "The boat is overloaded from day {run.day + 1}",
      "It carries {run.load} kg, which is {run.load - plan.boat.max_load} kg too much.",
    )
    :no_headway(run) => no_headway(plan, run)
    :reserve_broken(leg) => reserve_broken(plan, review.legs, leg)
    :dark_departure(leg) => dark_departure(plan, leg)
    :dark_arrival(leg) => dark_arrival(plan, review.legs, leg)
    :early_check_in(leg) => finding(
      :days,
      "Day {leg.run.day + 1}'s check-in comes before the team arrives",
      "It reaches {plan.river.name(leg.run.hop.to)} at {clock(leg.arrives())}. Call later, or leave earlier.",
    )
    :check_in_before_sunrise(day) => finding(
      :days,
      "Day {day + 1}'s check-in is before sunrise, at {clock(review.check_ins[day].due)}",
      "The sun rises at {clock(plan.daylight(day, review.check_ins[day].place).sunrise)}, so call no earlier. For midnight, enter 23:59.",
    )
    :long_engine_time(leg) => long_engine_time(plan, review, leg.run)
  }
}

fn no_weight(plan: Plan, person: Size) -> Finding {
  name = plan.crew[person].name
  who = if is_named(name) { name } else { "Person {person + 1}" }
  finding(:team, "{who} weighs 0 kg", "Enter their weight, or the fuel will be understated.")
}

fn no_headway(plan: Plan, run: Run) -> Finding {
  current = plan.river.reach_of(run.hop).current
  finding(
    :boat,
    "The boat makes no headway {stretch(plan, run)} on day {run.day + 1}",
    "It's too slow with {run.load} kg aboard, in a current of {current} km/h. No times or fuel can be worked out.",
  )
}

fn reserve_broken(plan: Plan, legs: [Leg], index: Size) -> Finding {
  (tanks, steps, run) = (plan.tanks(), steps_of(legs), legs[index].run)
  headline = "Fuel falls into the reserve on day {run.day + 1}, {stretch(plan, run)}"
  carry = if fuel.least_needed(tanks, steps) is some(needed) {
    "set out with at least {liters(needed)}"
  } else {
    "add containers and fill them"
  }

  if fuel.levels(tanks, steps, :stops_stocked).any(level => level.arrival < tanks.reserve) {
    return finding(:boat, headline, "Shorten the trip, or {carry}.")
  }

  stops = Set.of(legs.filter(leg => leg.step.unconfirmed > 0).map(leg => leg.run.hop.from)).keys()
  names = stops.map(place => plan.river.name(place)).join(" and ")
  finding(
    :river,
    headline,
    "The trip relies on unconfirmed fuel at {names}. Confirm it, or {carry}.",
  )
}

fn dark_departure(plan: Plan, leg: Leg) -> Finding {
  sunrise = plan.daylight(leg.run.day, leg.run.hop.from).sunrise
  finding(
    :days,
    "Day {leg.run.day + 1} starts in the dark, at {clock(leg.departs)}",
    "The sun rises at {clock(sunrise)}.",
  )
}

fn dark_arrival(plan: Plan, legs: [Leg], leg: Leg) -> Finding {
  (day, place) = (leg.run.day, leg.run.hop.to)
  light = plan.daylight(day, place)
  headline = "Day {day + 1} reaches {plan.river.name(place)} in the dark, at {clock(leg.arrives())}"
  if leg.arrives() < light.sunrise { return finding(:days, headline, "Leave after sunrise.") }

  // Sunset differs a little from place to place, so every leg of the day has a say.
  today = legs.filter(other => other.run.day == day)
  lateness = today.map(it => it.arrives() - plan.daylight(day, it.run.hop.to).sunset).max() else 0
  latest_start = minute_of(plan.days[day].departure) - lateness
  remedy = if latest_start >= plan.daylight(day, today[0].run.hop.from).sunrise {
    "Leave by {clock(latest_start)}, or camp on the way."
  } else {
    "That's too far for one day's light, so camp on the way."
  }

  finding(:days, headline, "The sun sets at {clock(light.sunset)}. {remedy}")
}

fn long_engine_time(plan: Plan, review: Review, run: Run) -> Finding {
  (light, due) = (plan.daylight(run.day, run.hop.from), review.check_ins[run.day].due)

  // The form takes tenths of an hour, and a check-in before sunrise leaves none.
  hours = Tenths.units(max(0, engine_minutes_that_fit(plan, review.check_ins, run)) / 6)
  (end, remedy) = if due < light.sunset {
    ("the check-in at {clock(due)}", "Use the engine less, or call later.")
  } else {
    ("sunset at {clock(light.sunset)}", "Use the engine less, or add a working day.")
  }

  finding(
    :days,
    "Day {run.day + 1}'s {plan.days[run.day].engine_hours} h of engine time doesn't fit the day",
    "From sunrise at {clock(light.sunrise)} to {end}, {hours} h would fit. {remedy}",
  )
}

// Things that are worth knowing, but don't stop a plan from passing.
pub fn cautions(plan: Plan, review: Review) -> List<Finding> {
  dusk_arrivals(plan, review.legs) + fuel_left_behind(plan, review.legs)
}

fn dusk_arrivals(plan: Plan, legs: [Leg]) -> List<Finding> {
  var found = List<Finding>()
  for leg in last_of_each_day(legs) {
    margin = plan.daylight(leg.run.day, leg.run.hop.to).sunset - leg.arrives()
    if leg.run.is_local() or arrives_in_dark(plan, leg) or margin >= dusk_minutes { continue }
    headline = "Day {leg.run.day + 1} ends only {span(margin)} before sunset"
    found.push(finding(:days, headline, "A small delay would mean arriving in the dark."))
  }

  found
}

// The room is what the trip plan has, with every unconfirmed stop empty.
fn fuel_left_behind(plan: Plan, legs: [Leg]) -> List<Finding> {
  var found = List<Finding>()
  for index, level in fuel.levels(plan.tanks(), steps_of(legs), :stops_empty) {
    if level.departure < 0 { break }
    leg = legs[index]
    offered = leg.step.offered(:stops_stocked)
    room = plan.capacity() - (level.departure - level.taken_on)
    if offered <= room { continue }
    headline =
      "Not all the fuel at {plan.river.name(leg.run.hop.from)} fits on day {leg.run.day + 1}"
    counted = if leg.step.unconfirmed > 0 {
      "It's unconfirmed, so none of it is counted."
    } else {
      "The rest isn't counted."
    }

    remedy = "There's room for {liters(room)} of the {liters(offered)}. {counted}"
    found.push(finding(:river, headline, remedy))
  }

  found
}
