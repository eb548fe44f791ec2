import ./fixtures { day_to, small_trip, trip_with_stop }
import ./river { FuelStop }

test "upstream and downstream legs are worked out separately" {
  found = legs(small_trip())
  expect found.map(leg => (leg.run.day, leg.run.hop.to)) == [(0, 1), (0, 2), (2, 1), (2, 0)]
  expect found.map(leg => leg.minutes) == [240, 120, 72, 144]
  expect found.map(leg => leg.step.burn) == [40, 20, 12, 24]
  expect found.map(leg => leg.arrives()) == [660, 780, 492, 636]
}

test "a working day's engine time burns fuel, and its samples slow the way home" {
  var trip = small_trip()
  trip.days[1].engine_hours = 1.5
  trip.days[1].samples = 400
  found = legs(trip)
  expect found.map(leg => leg.run.load) == [400, 400, 800, 800, 800]
  expect found.map(leg => leg.minutes) == [240, 120, 90, 86, 172]
  expect found.map(leg => leg.step.burn) == [40, 20, 15, 15, 29]
}

test "a day of travel ignores what was entered while it was a working day" {
  var trip = small_trip()
  trip.days[0].engine_hours = 3
  trip.days[0].samples = 400
  expect legs(trip) == legs(small_trip())
}

test "stopping for fuel on the way takes time, even if it's unconfirmed" {
  found = legs(trip_with_stop(90, FuelStop { outward: 25, homeward: 0, is_confirmed: false }))
  expect found.map(leg => leg.departs) == [420, 690, 420, 492]
  expect found.map(leg => (leg.step.confirmed, leg.step.unconfirmed))
    == [(0, 0), (0, 25), (0, 0), (0, 0)]
}

test "each amount is collected once, however often the team passes" {
  var trip = trip_with_stop(90, FuelStop { outward: 25, homeward: 7, is_confirmed: true })
  trip.days = [day_to(1, 2), day_to(2, 1), day_to(3, 2), day_to(4, 0)]
  expect legs(trip).map(leg => leg.step.confirmed) == [0, 25, 0, 0, 0, 7]
  trip.days = [day_to(1, 1), day_to(2, 0)]
  expect legs(trip).map(leg => leg.step.confirmed) == [0, 32]
}

test "a current that's too strong for the way home is found" {
  var trip = small_trip()
  trip.river.reaches[1].heading = :downstream
  trip.river.reaches[1].current = 20
  expect legs(trip) fails NoHeadway { run: Run { day: 2, hop: Hop { from: 2, to: 1 }, load: 400 } }
}
