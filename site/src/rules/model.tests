// Generated trips, checked against a slow model that knows nothing of legs, paths or steps.
import ./boat { Heading }
import ./fixtures { day_to, small_trip }
import ./generated { trip_numbered }
import ./plan { Plan }
import ./review { Problem, review }
import ./river { FuelStop, Place, Reach }
import ./turning
import ./sun

data PlacePick { from: u8, km: u8, current: u8, heading: Heading, fuel: (u8, u8, Bool)? }
data DayPick { to: u8?, engine_hours: u8, samples: u8 }

fn trip_from(places: [PlacePick], days: [DayPick], starting_fuel: u8) -> Plan {
  var trip = Plan { ..small_trip(), starting_fuel, days: [] }
  trip.containers[0].count = 13
  for pick in places[..min(6, places.size)] {
    stop = pick.fuel.map(it => FuelStop { outward: it.0, homeward: it.1, is_confirmed: it.2 })
    trip.river.reaches.push(Reach {
      from: pick.from % trip.river.place_count(),
      to: Place { name: "Place {trip.river.place_count()}", fuel: stop },
      km: 1 + pick.km % 40,
      current: boat.Tenths.units(pick.current % 80),
      heading: pick.heading,
    })
  }

  for id, pick in days[..min(8, days.size)] {
    var day = day_to(id, pick.to.map(to => to % trip.river.place_count()))
    (day.engine_hours, day.samples) = (boat.Tenths.units(pick.engine_hours % 20), pick.samples % 40)
    trip.days.push(day)
  }

  trip.days.push(day_to(99, 0))
  trip
}

pub fn is_on_way_home(trip: Plan, place: Int, from: Int) -> Bool {
  place == from or (from > 0 and is_on_way_home(trip, place, trip.river.reaches[from - 1].from))
}

pub fn capacity(trip: Plan) -> Int {
  var liters = 0
  for kind in trip.containers {
    for _ in 0..kind.count { liters += kind.liters }
  }

  liters
}

// The time to cover part of a reach, or none if the boat would never get there.
pub fn minutes_along(trip: Plan, reach: Reach, is_outward: Bool, load: Int, km: Int) -> Int? {
  (light, laden) = (trip.boat.light_speed.units, trip.boat.laden_speed.units)
  var still = light
  while (light - still) * trip.boat.max_load < (light - laden) * load { still -= 1 }
  is_against = (reach.heading == :upstream) == is_outward
  tenths = still + if is_against { -reach.current.units } else { reach.current.units }
  if still <= 0 or tenths <= 0 { return none }
  (km * 600 + tenths - 1) / tenths
}

pub fn burned_in(trip: Plan, minutes: Int) -> Int {
  (minutes * trip.boat.burn_rate.units + 599) / 600
}

// One time that the engine starts.
pub data Start { day: Int, from: Int, to: Int, load: Int, minutes: Int }

// Returns none if the boat gets stuck.
pub fn engine_starts(trip: Plan) -> List<Start>? {
  var starts = List<Start>(), here = 0, load = (capacity(trip) * 3 + 3) / 4
  for item in trip.crew + trip.cargo { load += item.kg }
  for day, planned in trip.days {
    goal = planned.destination else here
    if goal == here {
      load += planned.samples
      minutes = planned.engine_hours.units * 6
      if minutes > 0 {
        starts.push(Start { day, from: here, to: here, load, minutes })
      }
    }

    while here != goal {
      onward = List
        .filled_by(trip.river.reaches.size, index => index + 1)
        .first_where(
          next => trip.river.reaches[next - 1].from == here and is_on_way_home(trip, next, goal)
        )
      reach = trip.river.reaches[(onward else here) - 1]
      minutes = try minutes_along(trip, reach, onward is not none, load, reach.km)
      starts.push(Start { day, from: here, to: onward else reach.from, load, minutes })
      here = onward else reach.from
    }
  }

  starts
}

// The fuel that the team hopes to take on before one of the starts.
pub fn hoped_for(trip: Plan, starts: [Start], index: Int) -> Int {
  place = starts[index].from
  stop = trip.river.place(place).fuel else return 0
  var liters = 0
  if starts.find_where(it => it.from == place) == index { liters += stop.outward }
  if starts.find_last_where(it => it.from == place) == index { liters += stop.homeward }
  liters
}

pub fn counted_on(trip: Plan, starts: [Start], index: Int) -> Int {
  is_confirmed = trip.river.place(starts[index].from).fuel?.is_confirmed else false
  if is_confirmed { hoped_for(trip, starts, index) } else { 0 }
}

fn keeps_reserve(trip: Plan) -> Bool {
  starts = engine_starts(trip) else return false
  var aboard: Int = trip.starting_fuel
  for index, start in starts {
    aboard = min(aboard + counted_on(trip, starts, index), capacity(trip))
    aboard -= burned_in(trip, start.minutes)
    if aboard < trip.reserve { return false }
  }

  true
}

// When each of the starts leaves, by the clock.
fn departures(trip: Plan, starts: [Start]) -> List<Int> {
  var found = List<Int>()
  for day, planned in trip.days {
    var clock = planned.departure.hour * 60 + planned.departure.minute, is_under_way = false
    for index, start in starts {
      if start.day != day { continue }
      if is_under_way and hoped_for(trip, starts, index) > 0 { clock += trip.refuel_minutes }
      found.push(clock)
      clock += start.minutes
      is_under_way = true
    }
  }

  found
}

// The sun's times come from the real formula, which sun.tests checks.
fn light_at(trip: Plan, day: Int, place: Int) -> sun.Daylight {
  position = trip.river.place(place).position
    else return light_at(trip, day, trip.river.reaches[place - 1].from)
  sun.daylight(position, trip.start.plus_days(day) else panic("not a date"), trip.zone)
}

type Fault =
  | stuck
  | overfilled
  | small_reserve
  | short_of_fuel
  | overloaded
  | in_the_dark
  | late_for_the_call
  | call_before_sunrise
  | out_too_long

fn faults(trip: Plan) -> Set<Fault> {
  var found = Set<Fault>()
  if trip.reserve < burned_in(trip, 60) { _ = found.add(:small_reserve) }
  var camp = 0
  for day, planned in trip.days {
    camp = planned.destination else camp
    call = planned.check_in.hour * 60 + planned.check_in.minute
    if call < light_at(trip, day, camp).sunrise { _ = found.add(:call_before_sunrise) }
  }

  starts = engine_starts(trip) else {
    _ = found.add(:stuck)
    return found
  }

  if trip.starting_fuel > capacity(trip) { _ = found.add(:overfilled) }
  if not keeps_reserve(trip) { _ = found.add(:short_of_fuel) }
  for index, leaves in departures(trip, starts) {
    start = starts[index]
    if start.load > trip.boat.max_load { _ = found.add(:overloaded) }
    (arrives, call) = (leaves + start.minutes, trip.days[start.day].check_in)
    (here, there) = (light_at(trip, start.day, start.from), light_at(trip, start.day, start.to))
    if start.from == start.to {
      back = here.sunrise + start.minutes
      if back > here.sunset or back > call.hour * 60 + call.minute { _ = found.add(:out_too_long) }
      continue
    }

    if arrives > call.hour * 60 + call.minute { _ = found.add(:late_for_the_call) }
    if leaves < here.sunrise or arrives < there.sunrise or arrives > there.sunset {
      _ = found.add(:in_the_dark)
    }
  }

  found
}

fn fault_of(problem: Problem) -> Fault? {
  match problem {
    :no_headway(_) => :stuck
    :overfilled => :overfilled
    :small_reserve(_) => :small_reserve
    :reserve_broken(_) => :short_of_fuel
    :overloaded(_) => :overloaded
    :dark_departure(_) | :dark_arrival(_) => :in_the_dark
    :early_check_in(_) => :late_for_the_call
    :check_in_before_sunrise(_) => :call_before_sunrise
    :long_engine_time(_) => :out_too_long
    else => none
  }
}

fn expect_to_match(trip: Plan) {
  (found, starts) = (review(trip), engine_starts(trip) else [])
  expect found.legs.map(leg => Start {
    day: leg.run.day,
    from: leg.run.hop.from,
    to: leg.run.hop.to,
    load: leg.run.load,
    minutes: leg.minutes,
  }) == starts

  expect found.legs.map(leg => Int(leg.step.burn)) == starts.map(it => burned_in(trip, it.minutes))
  expect found.legs.map(leg => leg.departs) == departures(trip, starts)
  expect Set.of(found.problems.filter_map(fault_of)) == faults(trip)
}

test "the legs and the verdict match the model" (
  places: List<PlacePick>,
  days: List<DayPick>,
  starting_fuel: u8,
) {
  expect_to_match(trip_from(places, days, starting_fuel))
}

test "they match with any boat, containers and times too" (seed: u32) {
  expect_to_match(trip_numbered(seed))
}

test "the numbered trips reach every kind of fault, and many of them pass" {
  trips = List.filled_by(1000, seed => trip_numbered(u32(seed)))
  for trip in trips { expect_to_match(trip) }
  expect trips.count(trip => review(trip).passes()) >= 100
  for fault in Fault.all { expect trips.count(trip => faults(trip).has(fault)) >= 20 }
}

test "a trip that keeps its reserve can always be finished from an empty stop" (
  places: List<PlacePick>,
  days: List<DayPick>,
  starting_fuel: u8,
) {
  trip = trip_from(places, days, max(20, starting_fuel))
  halts = turning.halts(trip, review(trip).legs)
  expect halts.all(halt => halt.can_finish) == keeps_reserve(trip)
}
