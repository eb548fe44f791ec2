// The turning point of generated trips, checked by turning the boat at every kilometer.
import ./fixtures { day_to, small_trip }
import ./generated { trip_numbered }
import ./model { Start, burned_in, capacity, counted_on, engine_starts, minutes_along }
import ./plan { Day, Plan }
import ./river { FuelStop, Liters, base }
import ./turning { TurningPoint, halts, turning_point }
import ./voyage

// Sails home from a place. `waiting` has the confirmed fuel that's still at each.
fn sails_home(trip: Plan, place: Int, load: Int, aboard: Int, waiting: [Int]) -> Bool {
  if aboard < trip.reserve { return false }
  if place == base { return true }
  reach = trip.river.reaches[place - 1]
  minutes = minutes_along(trip, reach, false, load, reach.km) else return false
  left = min(capacity(trip), aboard + waiting[place]) - burned_in(trip, minutes)
  sails_home(trip, reach.from, load, left, waiting)
}

// Whether the team gets home if it gives up this far into a start, for which it had `aboard`.
fn gives_up(trip: Plan, start: Start, km: Int, aboard: Int, waiting: [Int]) -> Bool {
  if start.to <= start.from {
    return sails_home(trip, start.to, start.load, aboard - burned_in(trip, start.minutes), waiting)
  }

  reach = trip.river.reaches[start.to - 1]
  out = minutes_along(trip, reach, true, start.load, km) else return false
  back = minutes_along(trip, reach, false, start.load, km) else return false
  left = aboard - burned_in(trip, out) - burned_in(trip, back)
  sails_home(trip, start.from, start.load, left, waiting)
}

data Trial { point: TurningPoint, is_halt: Bool, gets_home: Bool }

// Every point of the trip in order, with what happens to a team that turns back there.
fn trials(trip: Plan, starts: [Start]) -> List<Trial> {
  var found = List<Trial>(), aboard = min(trip.starting_fuel, capacity(trip))
  var waiting = List.filled(trip.river.place_count(), 0)
  for leg, start in starts { waiting[start.from] += counted_on(trip, starts, leg) }
  for leg, start in starts {
    gets_home = sails_home(trip, start.from, start.load, aboard, waiting)
    found.push(Trial { point: TurningPoint { leg, km: 0 }, is_halt: true, gets_home })
    waiting[start.from] -= counted_on(trip, starts, leg)
    if aboard >= 0 {
      aboard = min(capacity(trip), aboard + counted_on(trip, starts, leg))
    }

    length = if start.from == start.to {
      0
    } else {
      trip.river.reaches[max(start.from, start.to) - 1].km
    }

    for km in min(1, length)..=length {
      found.push(Trial {
        point: TurningPoint { leg, km },
        is_halt: false,
        gets_home: gives_up(trip, start, km, aboard, waiting),
      })
    }

    aboard -= burned_in(trip, start.minutes)
  }

  found
}

fn expect_to_match(trip: Plan) {
  starts = engine_starts(trip) else return
  (legs, tried) = (voyage.legs(trip), trials(trip, starts))
  expect halts(trip, legs).map(halt => halt.can_turn_back())
    == tried.filter(it => it.is_halt).map(it => it.gets_home)
  first_lost = tried.find_where(it => not it.gets_home)
  expect turning_point(trip, legs) == first_lost.map(at => tried[max(0, at - 1)].point)
}

test "the turning point is the last from which the model gets home" (seed: u32) {
  expect_to_match(trip_numbered(seed))
}

// Random trips seldom lose the way home while they're heading there. This one can, by leaving the
// plot's fuel for a second visit, or by loading samples at the village.
fn two_visits(starting_fuel: Liters) -> Plan {
  var trip = Plan { ..small_trip(), starting_fuel }
  trip.river.reaches[1].to.fuel = FuelStop { outward: 0, homeward: 60, is_confirmed: true }
  sampling = Day { ..day_to(3, none), samples: 400 }
  trip.days = [day_to(1, 2), day_to(2, 1), sampling, day_to(4, 2), day_to(5, 0)]
  trip.river.reaches[1].km = 10
  trip
}

test "the trips that are tried have turning points on every kind of leg, and many have none" {
  trips = List.filled_by(2000, seed => trip_numbered(u32(seed)))
    + List.filled_by(121, liters => two_visits(liters))
  var outward = 0, local = 0, leaving_for_home = 0, camping_on_the_way = 0, nowhere = 0
  for trip in trips {
    expect_to_match(trip)
    legs = voyage.legs(trip) catch _ { continue }
    match turning_point(trip, legs).map(point => (legs[point.leg].run, point.km)) {
      some((run, _)) if run.is_local() => local += 1
      some((run, _)) if run.hop.is_outward() => outward += 1
      some((_, 0)) => leaving_for_home += 1
      some(_) => camping_on_the_way += 1
      none => nowhere += 1
    }
  }

  expect outward >= 100 and nowhere >= 100 and local >= 20
  expect leaving_for_home > 0 and camping_on_the_way > 0
}
