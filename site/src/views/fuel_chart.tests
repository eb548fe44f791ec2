import test_tabs { css }
import ../driving { open_with }
import ../rules/fixtures { small_trip, trip_with_stop }
import ../rules/river { FuelStop }

with test_tabs

// The engine runs for 576 minutes, which are 500 units across. A liter is 1.25 units, up from 172.
test "the lines follow the fuel with and without the unconfirmed stop" {
  tab = open_with(trip_with_stop(100, FuelStop { outward: 40, homeward: 0, is_confirmed: false }))
  expect tab.attribute(css(".sure"), "points")
    == "4.0,47.0 212.3,97.0 316.5,122.0 379.0,137.0 504.0,167.0"
  expect tab.attribute(css(".hoped"), "points")
    == "4.0,47.0 212.3,97.0 212.3,47.0 316.5,72.0 379.0,87.0 504.0,117.0"
  expect tab.attribute(css(".reserve-line"), "y1") == "147"
  expect tab.texts(css(".fuel-chart text"))
    == ["Day 1", "Day 3", "Reserve 20 L", "Containers hold 120 L"]
  expect tab.texts(css(".fuel-chart strong")) == ["lowest 4 L"]
}

test "the line stops where the fuel runs out" {
  var trip = small_trip()
  trip.starting_fuel = 50
  tab = open_with(trip)
  expect tab.attribute(css(".sure"), "points") == "4.0,109.5 212.3,159.5 264.4,172.0"
  expect tab.texts(css(".fuel-chart strong")) == ["runs out"] and tab.count(css(".hoped")) == 0
}

test "a boat with no containers still gets a chart" {
  var trip = small_trip()
  (trip.containers, trip.reserve) = ([], 0)
  expect open_with(trip).texts(css(".fuel-chart strong")) == ["runs out"]
}
