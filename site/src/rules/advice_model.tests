// The advice for generated trips, checked by sailing each way with every amount of fuel.
import random
import ./advice { Decision, advice_for }
import ./calls { Report }
import ./fixtures { checking_in, loaded_watch }
import ./generated { trip_numbered }
import ./model {
  Start, burned_in, capacity, counted_on, engine_starts, hoped_for, is_on_way_home, minutes_along,
}
import ./plan { Plan }
import ./points { point_along }
import ./river { Hop, base }

// The boat is `short` km from `place`, on the reach that leads there from the base's side.
data Spot { place: Int, short: Int = 0 }

// One run of the engine. `stop` is the place that it starts from, if the boat has come to that
// since the call.
data Sail { day: Int, stop: Int?, minutes: Int? }

fn sails_to(trip: Plan, from: Spot, goal: Int, day: Int, load: Int) -> List<Sail> {
  var sails = List<Sail>(), here = from
  while here != Spot { place: goal } {
    stop: Int? = if sails.is_empty() { none } else { here.place }
    is_outward = is_on_way_home(trip, here.place, goal)
    if is_outward and here.short == 0 {
      for index, reach in trip.river.reaches {
        if reach.from == here.place and is_on_way_home(trip, index + 1, goal) {
          here = Spot { place: index + 1, short: reach.km }
          break
        }
      }
    }

    reach = trip.river.reaches[here.place - 1]
    km = if is_outward { here.short } else { reach.km - here.short }
    sails.push(Sail { day, stop, minutes: minutes_along(trip, reach, is_outward, load, km) })
    here = Spot { place: if is_outward { here.place } else { reach.from } }
  }

  sails
}

// The camp and the load at the end of a day.
fn evening_of(trip: Plan, day: Int) -> (Int, Int) {
  var camp = base, load = (capacity(trip) * 3 + 3) / 4 + (trip.crew + trip.cargo).sum(it => it.kg)
  for planned in trip.days[..day + 1] {
    if (planned.destination else camp) == camp { load += planned.samples }
    camp = planned.destination else camp
  }

  (camp, load)
}

// What the plan's starts of that day take on at the stop.
fn planned_at(starts: [Start], sail: Sail, amount: fn(Int) -> Int) -> Int {
  var liters = 0
  for index, start in starts {
    if start.day == sail.day and sail.stop == start.from { liters += amount(index) }
  }

  liters
}

fn least_by_trial(trip: Plan, sails: [Sail], offer: fn(Sail) -> Int) -> Int? {
  for liters in trip.reserve..=capacity(trip) {
    var aboard = liters, is_safe = true
    for sail in sails {
      aboard = min(capacity(trip), aboard + offer(sail)) - burned_in(trip, try sail.minutes)
      if aboard < trip.reserve { is_safe = false }
    }

    if is_safe { return liters }
  }

  none
}

data Expected { going_on: Int?, going_home: Int?, minutes_to_camp: Int? }

fn modeled(trip: Plan, starts: [Start], from: Spot, day: Int) -> Expected {
  (camp, load) = evening_of(trip, day)
  to_camp = sails_to(trip, from, camp, day, load)
  var onward = copy to_camp, has_left = not to_camp.is_empty()
  for start in starts {
    if start.day < day or (start.day == day and start.from != start.to) { continue }
    stop: Int? = if has_left { start.from } else { none }
    onward.push(Sail { day: start.day, stop, minutes: start.minutes })
    has_left = has_left or start.from != start.to
  }

  var minutes_to_camp: Int? = 0, waiting = List.filled(trip.river.place_count(), 0)
  for sail in to_camp {
    is_fueling = planned_at(starts, sail, index => hoped_for(trip, starts, index)) > 0
    minutes_to_camp = match (minutes_to_camp, sail.minutes) {
      (some(so_far), some(more)) => so_far + more + if is_fueling { trip.refuel_minutes } else { 0 }
      else => none
    }
  }

  for sail in onward {
    waiting[sail.stop else continue] += planned_at(starts, sail, i => counted_on(trip, starts, i))
  }

  Expected {
    going_on: least_by_trial(
      trip,
      onward,
      sail => planned_at(starts, sail, i => counted_on(trip, starts, i)),
    ),
    going_home: least_by_trial(
      trip,
      sails_to(trip, from, base, day, load),
      sail => sail.stop.map(place => waiting[place]) else 0,
    ),
    minutes_to_camp,
  }
}

// Makes a call from anywhere on the river, on any day, after any number of missed check-ins, and
// returns what the team was told.
fn checked_decision(seed: u32) -> Decision? {
  trip = trip_numbered(seed)
  starts = try engine_starts(trip)
  var rng = random.new(seed), kept = loaded_watch(trip, [])
  answered = rng.below(trip.days.size)
  if answered > 0 {
    expect kept.log(checking_in(trip, answered - 1, trip.moment(answered - 1, 1380)))
  }

  far = 1 + rng.below(trip.river.reaches.size)
  reach = trip.river.reaches[far - 1]
  km = [0, reach.km, rng.below(reach.km), rng.below(reach.km)][rng.below(4)]
  outward = Hop { from: reach.from, to: far }
  point = if rng.below(2) == 0 {
    point_along(trip.river, outward, km)
  } else {
    point_along(trip.river, outward.reversed(), reach.km - km)
  }

  liters = rng.below(capacity(trip) + 1)
  came_on = answered + [0, 0, -1, 1, 2, 9][rng.below(6)]
  leaves = if came_on < answered { 1439 } else { [480, 0, 1439][rng.below(3)] }
  expect kept.log(Report { at: trip.moment(0, came_on * 1440 + leaves), point, liters })
  advice = advice_for(kept) else panic("there's advice")
  spot = if km == 0 {
    Spot { place: reach.from }
  } else {
    Spot { place: far, short: reach.km - km }
  }

  day = min(max(answered, came_on), trip.days.size - 1)
  expected = modeled(trip, starts, spot, day)
  expect advice.going_on.least == expected.going_on
    and advice.going_home.least == expected.going_home
  expect advice.arrival.map(it => it.minute - leaves)
    == if came_on == day { expected.minutes_to_camp } else { none }
  expect (advice.decision == :carry_on) == (liters >= (expected.going_on else 999))
  expect (advice.decision == :no_safe_way)
    == (liters < min(expected.going_on else 999, expected.going_home else 999))
  advice.decision
}

test "the advice is what the model finds by trial" (seed: u32) { _ = checked_decision(seed) }

test "the calls that are tried get every kind of advice" {
  decisions = List.filled_by(2000, seed => checked_decision(u32(seed)))
  for decision in Decision.all { expect decisions.count(it => it == decision) >= 200 }
}
