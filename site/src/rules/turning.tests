import ./fixtures { day_to, small_trip, trip_with_stop }
import ./river { FuelStop }

fn point_of(trip: Plan) -> TurningPoint? { turning_point(trip, voyage.legs(trip)) }

test "with fuel enough, the team can turn back anywhere" {
  trip = small_trip()
  found = halts(trip, voyage.legs(trip))
  expect found.map(halt => (halt.aboard, halt.needed else -1))
    == [(120, 20), (80, 44), (60, 56), (48, 44)]
  expect point_of(trip) is none
}

test "an empty stop can leave enough to go home, but not to go on" {
  trip = trip_with_stop(100, FuelStop { outward: 40, homeward: 0, is_confirmed: false })
  village = halts(trip, voyage.legs(trip))[1]
  expect village == Halt { leg: 1, aboard: 60, needed: 44, can_finish: false }
  expect village.can_turn_back()

  // The 16 liters to spare cover 15 km: 10 liters up, and 6 back down.
  expect point_of(trip) == TurningPoint { leg: 1, km: 15 }
}

test "an empty stop can be beyond the turning point" {
  trip = trip_with_stop(68, FuelStop { outward: 90, homeward: 0, is_confirmed: false })
  expect not halts(trip, voyage.legs(trip))[1].can_turn_back()
  expect point_of(trip) == TurningPoint { leg: 0, km: 45 }
}

test "confirmed fuel ahead doesn't help a team that turns before reaching it" {
  trip = trip_with_stop(68, FuelStop { outward: 90, homeward: 0, is_confirmed: true })
  expect halts(trip, voyage.legs(trip)).all(halt => halt.can_turn_back() and halt.can_finish)
  expect point_of(trip) == TurningPoint { leg: 0, km: 45 }
}

test "fuel that was collected on the way out isn't counted again on the way home" {
  trip = trip_with_stop(100, FuelStop { outward: 10, homeward: 5, is_confirmed: true })
  plot = halts(trip, voyage.legs(trip))[2]
  expect (plot.aboard, plot.needed) == (50, some(51))
}

test "a working day that burns the fuel for the way home is a turning point" {
  var trip = small_trip()
  trip.days[1].engine_hours = 1
  expect point_of(trip) == TurningPoint { leg: 2, km: 0 }
}

test "the last leg can be the turning point too" {
  var trip = small_trip()
  trip.days.push(plan.Day { ..day_to(4, none), engine_hours: 0.4 })
  expect point_of(trip) is none
  trip.days[3].engine_hours = 0.5
  expect point_of(trip) == TurningPoint { leg: 4, km: 0 }
}

test "samples that are taken on the way home put the turning point at their camp" {
  var trip = Plan { ..small_trip(), starting_fuel: 116 }
  trip.days = [
    day_to(1, 2),
    day_to(2, 1),
    plan.Day { ..day_to(3, none), samples: 400 },
    day_to(4, 0),
  ]
  expect point_of(trip) == TurningPoint { leg: 2, km: 30 }
}

test "a boat that couldn't come back up a reach mustn't start down it" {
  var trip = small_trip()
  trip.river.reaches[1].heading = :downstream
  trip.river.reaches[1].current = 20
  trip.days = [day_to(1, 2)]
  expect point_of(trip) == TurningPoint { leg: 1, km: 0 }
}

fn lasts_to(trip: Plan, km: Int) -> Bool {
  var shortened = trip
  shortened.river.reaches[1].km = km
  steps = steps_of(voyage.legs(shortened))
  fuel.first_shortfall(shortened.tanks(), shortened.tanks().loaded(), steps) is none
}

test "a trip that's planned to the turning point keeps its reserve, and a longer one doesn't" {
  for starting_fuel in 90..=120 {
    for heading in boat.Heading.all {
      var trip =
        trip_with_stop(starting_fuel, FuelStop { outward: 9, homeward: 6, is_confirmed: true })
      trip.river.reaches[1].km = 200
      trip.river.reaches[1].heading = heading
      point = point_of(trip) else panic("400 km is too far")
      expect point.leg == 1 and lasts_to(trip, point.km) and not lasts_to(trip, point.km + 1)
    }
  }
}

test "the way home is worked out with the samples aboard" {
  var trip = small_trip()
  trip.days[1].samples = 400

  // At 21 km/h the two legs take 15 and 29 liters, and the reserve is 20.
  expect halts(trip, voyage.legs(trip))[2].needed == 64
}
