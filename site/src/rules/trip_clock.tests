import ./fixtures { small_trip }

test "minutes are counted on the plan's clock" {
  trip = small_trip()
  expect minutes_into(trip, trip.moment(1, 30) + 59s) == 1470
  expect minutes_into(trip, trip.moment(0, 0) - 1s) == -1
}
