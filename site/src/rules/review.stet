// Decides whether a plan passes, and says what's wrong with it if it doesn't.
import ./fuel { lasts }
import ./names { is_named, key_of }
import ./nights { CheckIn, check_ins }
import ./plan { Contact, Plan, minute_of }
import ./river { River, base }
import ./voyage { Leg, Run, steps_of }

pub type Problem =
  | no_trip
  | not_home(place: Size)
  | unnamed_place(place: Size)
  | shared_name(place: Size)
  | no_crew
  | no_weight(person: Size)
  | no_device
  | no_contact(day: Size)
  | contact_aboard(contact: Contact)
  | overfilled
  | small_reserve(least: Size)
  | overloaded(run: Run)
  | no_headway(run: Run)
  | reserve_broken(leg: Size)
  | dark_departure(leg: Leg)
  | dark_arrival(leg: Leg)
  | early_check_in(leg: Leg)
  | check_in_before_sunrise(day: Size)
  | long_engine_time(leg: Leg)

// `legs` is empty if the boat can't make headway somewhere.
pub data Review { check_ins: List<CheckIn>, legs: List<Leg>, problems: List<Problem> }

pub fn Review.passes(self) -> Bool { @problems.is_empty() }

pub fn review(plan: Plan) -> Review {
  claim result.check_ins == check_ins(plan)

  // A plan only passes with all of its legs, so the claims below can't be met by leaving them out.
  claim if voyage.legs(plan) returns legs { result.legs == legs }
  claim if result.passes() { voyage.legs(plan) succeeds and not result.legs.is_empty() }

  // The reserve is whole after every leg, without any unconfirmed fuel.
  claim if result.passes() { fuel_fits_and_lasts(plan, result.legs) }

  // That reserve runs the engine for an hour, and nobody's weight is left out of the load.
  claim if result.passes() { has_an_hours_reserve(plan) and is_everyone_weighed(plan) }

  // Someone with a name expects every check-in, and the last one is from the base.
  claim if result.passes() {
    every check_in in result.check_ins { check_in.contact is some(who) and is_named(who.name) }
  }

  claim if result.passes() { result.check_ins.last()?.place == base }

  // No call is left to someone who's in the boat: each day has a contact who stays behind.
  claim if result.passes() {
    every day in plan.days {
      any who in plan.contacts {
        day.contact_id == who.id and is_named(who.name) and stays_behind(plan, who)
      }
    }
  }

  // A night's location is written as a name, so each name has to mean one place.
  claim if result.passes() { has_distinct_names(plan.river) }

  // The boat is never overloaded, runs in daylight, and is in camp by each day's check-in.
  claim if result.passes() {
    every leg in result.legs {
      leg.run.load <= plan.boat.max_load and is_timely(plan, result.check_ins, leg)
    }
  }

  // No check-in belongs to the night before its day, even on a day that has no legs.
  claim if result.passes() { calls_after_sunrise(plan) }

  // The plan never has the boat on two stretches of river at once, even across midnight.
  claim if result.passes() {
    every i in 1..result.legs.size { is_in_turn(result.legs[i - 1], result.legs[i]) }
  }

  // Nothing else fails a plan.
  claim if voyage.legs(plan) returns legs { result.passes() == is_sound(plan, legs) }

  // These don't depend on the legs, so they're reported even if the boat makes no headway.
  nightly = check_ins(plan)
  other_problems = naming_problems(plan.river)
    + completeness_problems(plan, nightly)
    + figure_problems(plan)
    + check_ins_before_sunrise(plan, nightly)
  legs = voyage.legs(plan) catch stuck {
    return Review {
      check_ins: nightly,
      legs: [],
      problems: [Problem.no_headway(stuck.run)] + other_problems,
    }
  }

  // A day of travel has a leg.
  prove every day, check_in in nightly { check_in.is_working_day() or not legs.is_empty() } by {
    prove voyage.keeps_to(plan, check_in, voyage.hops_on(legs.map(leg => leg.run), day))
  }

  problems =
    fuel_problems(plan, legs) + load_problems(plan, legs) + timing_problems(plan, legs, nightly)

  // A leg that arrives by its day's check-in is over before midnight.
  prove if problems.is_empty() {
    every leg in legs { leg.run.is_local() or leg.departs + leg.minutes < 1440 }
  }

  Review { check_ins: nightly, legs, problems: problems + other_problems }
}

spec fn is_sound(plan: Plan, legs: [Leg]) -> Bool {
  fuel_fits_and_lasts(plan, legs)
    and has_an_hours_reserve(plan)
    and is_everyone_weighed(plan)
    and has_distinct_names(plan.river)
    and is_complete(plan, check_ins(plan))
    and calls_after_sunrise(plan)
    and every leg in legs {
      leg.run.load <= plan.boat.max_load and is_timely(plan, check_ins(plan), leg)
    }
}

spec fn fuel_fits_and_lasts(plan: Plan, legs: [Leg]) -> Bool {
  plan.starting_fuel <= plan.capacity()
    and lasts(plan.tanks(), plan.starting_fuel, legs.map(leg => leg.step))
}

// The burn rate is in tenths of a liter an hour.
spec fn has_an_hours_reserve(plan: Plan) -> Bool { plan.reserve * 10 >= plan.boat.burn_rate.units }

spec fn is_everyone_weighed(plan: Plan) -> Bool {
  every person in plan.crew { person.kg > 0 }
}

// The engine time of a working day has no hour set for it, so it's counted from sunrise.
spec fn is_timely(plan: Plan, nightly: [CheckIn], leg: Leg) -> Bool {
  (day, hop, arrives) = (leg.run.day, leg.run.hop, leg.departs + leg.minutes)
  if hop.from == hop.to {
    light = plan.daylight(day, hop.from)
    ends = light.sunrise + leg.minutes
    return ends <= light.sunset and day < nightly.size and ends <= nightly[day].due
  }

  plan.daylight(day, hop.from).sunrise <= leg.departs
    and plan.daylight(day, hop.to).sunrise <= arrives <= plan.daylight(day, hop.to).sunset
    and day < nightly.size
    and arrives <= nightly[day].due
}

spec fn calls_after_sunrise(plan: Plan) -> Bool {
  every day, check_in in check_ins(plan) {
    minute_of(plan.days[day].check_in) >= plan.daylight(day, check_in.place).sunrise
  }
}

spec fn is_in_turn(first: Leg, second: Leg) -> Bool {
  first.run.is_local()
    or first.run.day * 1440 + first.departs + first.minutes
      <= second.run.day * 1440 + second.departs
}

spec fn stays_behind(plan: Plan, contact: Contact) -> Bool {
  every person in plan.crew { key_of(person.name) != key_of(contact.name) }
}

// The team leaves the base and comes back, everyone is named, and someone at home expects every
// call.
spec fn is_complete(plan: Plan, nightly: [CheckIn]) -> Bool {
  (any check_in in nightly { check_in.place != check_in.woke_at })
    and nightly.last()?.place == base
    and (every check_in in nightly { check_in.contact is some(who) and stays_behind(plan, who) })
    and plan.crew.size > 0
    and (every person in plan.crew { is_named(person.name) })
    and is_named(plan.device)
}

// Figures that are too low to be meant, whatever the route.
fn figure_problems(plan: Plan) -> List<Problem> {
  claim result.is_empty() == (has_an_hours_reserve(plan) and is_everyone_weighed(plan))

  var found = List<Problem>()
  least = plan.boat.liters_for(60)
  if plan.reserve < least { found.push(:small_reserve(least)) }
  for index, person in plan.crew {
    if person.kg == 0 { found.push(:no_weight(index)) }
  }

  found
}

fn fuel_problems(plan: Plan, legs: [Leg]) -> List<Problem> {
  claim result.is_empty() == fuel_fits_and_lasts(plan, legs)

  tanks = plan.tanks()
  var found = List<Problem>()
  if tanks.start > tanks.capacity { found.push(:overfilled) }
  if fuel.first_shortfall(tanks, tanks.loaded(), steps_of(legs)) is some(leg) {
    found.push(:reserve_broken(leg))
  }

  found
}

fn load_problems(plan: Plan, legs: [Leg]) -> List<Problem> {
  claim result.is_empty() == every leg in legs { leg.run.load <= plan.boat.max_load }

  first = legs.first_where(leg => leg.run.load > plan.boat.max_load) else return []
  [:overloaded(first.run)]
}

pub fn leaves_in_dark(plan: Plan, leg: Leg) -> Bool {
  not leg.run.is_local() and leg.departs < plan.daylight(leg.run.day, leg.run.hop.from).sunrise
}

pub fn arrives_in_dark(plan: Plan, leg: Leg) -> Bool {
  not leg.run.is_local() and not plan.daylight(leg.run.day, leg.run.hop.to).covers(leg.arrives())
}

// The longest that the engine can run on a working day: from sunrise at the camp, until sunset or
// the check-in.
pub fn engine_minutes_that_fit(plan: Plan, nightly: [CheckIn], run: Run) -> Int {
  light = plan.daylight(run.day, run.hop.from)
  min(light.sunset, nightly[run.day].due) - light.sunrise
}

// Each kind is reported once a day, since one late leg makes all those after it late.
fn timing_problems(plan: Plan, legs: [Leg], nightly: [CheckIn]) -> List<Problem> {
  claim result.is_empty() == every leg in legs { is_timely(plan, nightly, leg) }

  starts = legs.filter(leg => leaves_in_dark(plan, leg))
  arrivals = legs.filter(leg => arrives_in_dark(plan, leg))
  calls = legs.filter(leg => not leg.run.is_local() and leg.arrives() > nightly[leg.run.day].due)
  outings = legs.filter(
    leg => leg.run.is_local() and leg.minutes > engine_minutes_that_fit(plan, nightly, leg.run)
  )
  last_of_each_day(starts.reversed()).reversed().map(leg => Problem.dark_departure(leg))
    + last_of_each_day(arrivals).map(leg => Problem.dark_arrival(leg))
    + last_of_each_day(calls).map(leg => Problem.early_check_in(leg))
    + outings.map(leg => Problem.long_engine_time(leg))
}

// 00:00 is the start of its day, so a check-in that's meant for late that night would come a day
// early.
fn check_ins_before_sunrise(plan: Plan, nightly: [CheckIn]) -> List<Problem> {
  claim result.is_empty() == every check_in in nightly {
    check_in.due >= plan.daylight(check_in.day, check_in.place).sunrise
  }

  early = nightly.filter(it => it.due < plan.daylight(it.day, it.place).sunrise)
  early.map(it => Problem.check_in_before_sunrise(it.day))
}

pub fn last_of_each_day(legs: [Leg]) -> List<Leg> {
  claim result.is_empty() == legs.is_empty()

  var found = List<Leg>()
  for leg in legs {
    if found.last()?.run.day == leg.run.day { found.pop() }
    found.push(leg)
  }

  found
}

spec fn has_distinct_names(river: River) -> Bool {
  every place in 0..river.place_count() { has_own_name(river, place) }
}

spec fn has_own_name(river: River, place: Size) -> Bool {
  is_named(river.name(place))
    and every earlier in 0..place { key_of(river.name(earlier)) != key_of(river.name(place)) }
}

// The dialogs refuse these names, but a plan can also come from a file.
fn naming_problems(river: River) -> List<Problem> {
  claim result.is_empty() == has_distinct_names(river)

  keys = List.filled_by(river.place_count(), place => key_of(river.name(place)))
  var found = List<Problem>()
  for place, key in keys {
    if not is_named(river.name(place)) {
      found.push(:unnamed_place(place))
    } else if keys[..place].has(key) {
      found.push(:shared_name(place))
    }
  }

  found
}

fn completeness_problems(plan: Plan, nightly: [CheckIn]) -> List<Problem> {
  claim result.is_empty() == is_complete(plan, nightly)

  var found = List<Problem>()
  end = nightly.last()?.place else base
  if nightly.all(check_in => check_in.is_working_day()) { found.push(:no_trip) }
  if end != base { found.push(:not_home(end)) }
  if plan.crew.is_empty() or plan.crew.any(person => not is_named(person.name)) {
    found.push(:no_crew)
  }

  if not is_named(plan.device) { found.push(:no_device) }
  unattended = nightly.filter(check_in => check_in.contact is none)
  found
    + unattended.map(check_in => Problem.no_contact(check_in.day))
    + contacts_aboard(plan, nightly)
}

// Each is reported once, however many days they have.
fn contacts_aboard(plan: Plan, nightly: [CheckIn]) -> List<Problem> {
  claim result.is_empty() == every check_in in nightly {
    if check_in.contact is some(who) { stays_behind(plan, who) }
  }

  var found = List<Problem>()
  for check_in in nightly {
    who = check_in.contact else continue
    if is_aboard(plan, who) and not found.has(:contact_aboard(who)) {
      found.push(:contact_aboard(who))
    }
  }

  found
}

pub fn is_aboard(plan: Plan, contact: Contact) -> Bool {
  key = key_of(contact.name)
  plan.crew.any(person => key_of(person.name) == key)
}

pub fn Review.legs_on(self, day: Size) -> List<Leg> { @legs.filter(leg => leg.run.day == day) }
