import test_tabs { css }
import ../driving { open_with }
import ../map_layout { lay_out }
import ../rules/fixtures { day_to, small_trip, trip_with_stop }
import ../rules/plan { Day }
import ../rules/river { FuelStop }

with test_tabs

test "the overview adds up the trip, and the map marks each night where it's spent" {
  var trip = small_trip()
  trip.river.reaches[1].heading = :downstream
  tab = open_with(trip)
  expect tab.texts(css(".forest dd")) == ["3", "180 km", "96 L"]
  expect tab.texts(css(".place .name")) == ["Base", "Village", "Plot"]
  expect tab.texts(css(".place:last-of-type .nights")) == ["Nights 1–2"]
  expect tab.texts(css(".reach text")) == ["← 60 km", "30 km →"]
  expect tab.count(css(".turning")) == 0
}

test "the turning point is drawn at its share of the leg" {
  var trip = small_trip()
  trip.starting_fuel = 100
  halfway = lay_out(trip.river).along(trip.river, 2, 0.5)
  expect open_with(trip).attribute(css(".turning"), "transform") == "translate({halfway.text()})"
}

test "a turning point at the end of a leg toward home is drawn at that camp" {
  var trip = small_trip()
  trip.starting_fuel = 116
  trip.days = [day_to(1, 2), day_to(2, 1), Day { ..day_to(3, none), samples: 400 }, day_to(4, 0)]
  tab = open_with(trip)
  village = lay_out(trip.river).spots[1].at
  expect tab.attribute(css(".turning"), "transform") == "translate({village.text()})"
  expect tab.is_visible("Turning point: Village, on day 2")
}

test "water that the trip doesn't use is dimmed" {
  var trip = small_trip()
  trip.days[0].destination = 1
  expect open_with(trip).attribute(css(".reach.used"), "data-place") == "1"
}

test "a pump is only drawn solid once its fuel is confirmed" {
  tab = open_with(trip_with_stop(120, FuelStop { outward: 10, homeward: 0, is_confirmed: false }))
  expect tab.count(css(".map .fuel")) == 1 and tab.count(css(".map .fuel.confirmed")) == 0
  tab.click("Fuel at Village is confirmed")
  expect tab.count(css(".map .fuel.confirmed")) == 1
}
