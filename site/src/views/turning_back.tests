import test_tabs { css }
import ../driving { open_with }
import ../rules/fixtures { day_to, small_trip, trip_with_stop }
import ../rules/plan { Day }
import ../rules/river { FuelStop, Liters }

with test_tabs

fn said_with(starting_fuel: Liters) -> List<Text> {
  stop = FuelStop { outward: 40, homeward: 0, is_confirmed: false }
  open_with(trip_with_stop(starting_fuel, stop))
    .texts(css(".turning-back strong, .turning-back li + li small"))
}

test "a team that doesn't need the stop carries on" {
  expect said_with(120) == [
    "The team can turn back anywhere",
    "If Village is empty on day 1: carry on",
    "The boat has 80 L, and going straight home takes 44 L with the reserve.",
  ]
}

test "a team with only enough for the way home turns back" {
  expect said_with(100)[..2] == [
    "Turning point: 15 km past Village toward Plot, on day 1",
    "If Village is empty on day 1: cut the trip short",
  ]
  expect said_with(84)[..2]
    == ["Turning point: Village, on day 1", "If Village is empty on day 1: cut the trip short"]
}

test "a team with one liter less than that has no safe way home" {
  expect said_with(83) == [
    "Turning point: 58 km past Base toward Village, on day 1",
    "If Village is empty on day 1: there's no safe way home",
    "The boat has 43 L, and going straight home takes 44 L with the reserve.",
  ]
}

test "the form and the trip plan say what turning back leaves out, with a turning point or none" {
  tab = open_with(Plan { ..small_trip(), starting_fuel: each(100, 120) })
  tab.click(each("Form", "Trip plan"))
  expect tab.texts(css(".turning-back li:first-child small")).last()
    == "Turning back ignores daylight, and counts on confirmed fuel being there early."
}

test "an unfinished trip whose last day burns the fuel for home isn't told that it can turn back" {
  var trip = small_trip()
  trip.days.truncate(2)
  trip.days[1].engine_hours = 3
  expect not open_with(trip).is_visible("The team can turn back anywhere")
}

test "a trip that burns its reserve on a last day at the base isn't told that it can turn back" {
  var trip = small_trip()
  trip.days.push(Day { ..day_to(4, none), engine_hours: 0.5 })
  expect open_with(trip).texts(css(".turning-back strong"))
    == ["Turning point: Base, before using the engine on day 4"]
}

test "an unfinished trip gets no promise, even while it has fuel to spare" {
  var trip = small_trip()
  trip.days.truncate(2)
  expect open_with(trip).count(css(".turning-back li")) == 0
}

test "a boat that runs dry short of a fuel stop doesn't fill up there, and isn't told to carry on" {
  var trip = trip_with_stop(30, FuelStop { outward: 500, homeward: 0, is_confirmed: true })
  trip.river.reaches[1].to.fuel = FuelStop { outward: 10, homeward: 0, is_confirmed: false }
  tab = open_with(trip)
  expect tab.texts(css(".turning-back li + li :is(strong, small)"))
    == ["If Plot is empty on day 3: there's no safe way home", "The fuel has run out before then."]
  expect tab.count(css(".verdict .caution")) == 0
  tab.click("Trip plan")
  expect tab.texts(css(".legs tbody td")).chunks(8).map(row => row[5]) == ["–", "–", "–", "–"]
}
