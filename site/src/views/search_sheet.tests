import test_tabs { BrowserTab, css }
import ../driving { open_with }
import ../rules/fixtures { day_to, small_trip, trip_with_stop }
import ../rules/river { FuelStop }

with test_tabs

fn open_sheet(trip: Plan) -> BrowserTab {
  tab = open_with(trip)
  tab.click("Home office")
  tab
}

fn in_entry(tab: BrowserTab, day: Int, selector: Str) -> List<Text> {
  tab.texts(css(".entry:nth-child({day}) :is({selector})"))
}

test "each check-in has its overdue time, even past midnight, and its own contact" {
  var trip = Plan { ..small_trip(), grace_minutes: 390 }
  trip.days[1].contact_id = 2
  tab = open_sheet(trip)
  expect in_entry(tab, 1, "dd") == ["Thu 11 Feb, 18:00", "Fri 12 Feb, 00:30", "Marta 555 0101"]
  expect in_entry(tab, 2, "dd") == ["Fri 12 Feb, 18:00", "Sat 13 Feb, 00:30", "Davi"]
}

test "the search begins at the night before's camp, and follows that day's route" {
  var trip = trip_with_stop(120, FuelStop { outward: 0, homeward: 10, is_confirmed: false })
  trip.river.reaches[1].river = "Negro"
  trip.river.reaches[1].to.landmark = "Red tarp"
  trip.days[1].activity = "Soil cores"
  tab = open_sheet(trip)
  expect tab.texts(css(".begin > strong")) == ["Begin at Base", "Begin at Plot", "Begin at Plot"]
  expect in_entry(tab, 2, "span, .lead")
    == ["Then the work site: Soil cores. The boat was to stay at camp."]
  expect in_entry(tab, 3, "span, .directions small, .lead") == [
    "Red tarp",
    "Then 30 km downstream on the Negro to Village, due 08:12 on day 3",
    "Then 60 km downstream to Base, due 11:06 on day 3",
    "3.1190° S, 60.0217° W",
    "Fuel at Village was unconfirmed. The team may be waiting there, or heading home.",
    "A boat without power could be 65 km downstream by the overdue time.",
  ]
}

test "a boat that loses power at the mouth of a slow creek drifts at the river's speed" {
  var trip = small_trip()
  trip.river.reaches[1].current = 0.5
  trip.days = [day_to(1, 1), day_to(2, 2), day_to(3, 0)]

  // That's 13 hours, from 07:00 to 20:00, at 5 km/h.
  expect in_entry(open_sheet(trip), 2, ".lead")
    == ["A boat without power could be 65 km downstream by the overdue time."]
}

test "a boat that's out on a working day can drift too" {
  var trip = small_trip()
  trip.days[1].engine_hours = 0.2

  // That's 13 hours and 52 minutes, from sunrise at 06:08 to 20:00, at 5 km/h.
  expect in_entry(open_sheet(trip), 2, ".lead")
    == ["A boat without power could be 70 km downstream by the overdue time."]
}

test "a day's map picks out where to begin, and only that day's water" {
  tab = open_sheet(small_trip())
  tab.click("Map for day 2")
  expect in_entry(tab, 2, ".start .name") == ["Plot"] and tab.count(css(".entry .used")) == 0
  tab.click("Map for day 2")
  tab.click("Map for day 1")
  expect tab.texts(css(".start .name")) == ["Base"] and tab.count(css(".entry .used")) == 2
}
