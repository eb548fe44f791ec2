import test_tabs { BrowserTab, css }
import ../driving { open_with, passes }
import ../rules/fixtures { march_trip, small_trip, trip_with_stop }
import ../rules/plan { Plan, clock_at }
import ../rules/river { FuelStop }

with test_tabs

fn open_document(trip: Plan) -> BrowserTab {
  tab = open_with(trip)
  tab.click("Trip plan")
  tab
}

fn rows(tab: BrowserTab, table: Str, columns: Size) -> List<Text> {
  tab.texts(css("{table} tbody td")).chunks(columns).map(row => row.join(" | "))
}

test "the legs are listed with their speeds, times and confirmed fuel" {
  var trip = trip_with_stop(100, FuelStop { outward: 70, homeward: 0, is_confirmed: true })
  trip.days[1].engine_hours = 1.5
  trip.days[1].samples = 400
  tab = open_document(trip)
  expect rows(tab, ".legs", 8) == [
    "Day 1 | Base → Village 60 km upstream at 15.0 km/h | 400 kg | 07:00 | 11:00 | – | 40 L | 60 L",
    "Day 1 | Village → Plot 30 km upstream at 15.0 km/h | 400 kg | 11:30 | 13:30 | 60 L | 20 L | 100 L",
    "Day 2 | Around Plot 1 h 30 min of engine time | 800 kg | – | – | – | 15 L | 85 L",
    "Day 3 | Plot → Village 30 km downstream at 21.0 km/h | 800 kg | 07:00 | 08:26 | – | 15 L | 70 L",
    "Day 3 | Village → Base 60 km downstream at 21.0 km/h | 800 kg | 08:26 | 11:18 | – | 29 L | 41 L",
  ]
  expect tab.texts(css(".stamp")) == ["Passes, not filed"]
  tab.click("Form")
  tab.click("File this plan")
  tab.click("Trip plan")
  expect tab.texts(css(".stamp")) == ["Filed"]
}

test "a failing plan is stamped, and its dark and short legs are marked" {
  var trip = trip_with_stop(70, FuelStop { outward: 70, homeward: 0, is_confirmed: false })
  trip.days[0].departure = clock_at(13, 0)
  tab = open_document(trip)
  expect tab.texts(css(".stamp")) == ["Draft: does not pass"]
  expect tab.texts(css(".legs .danger")) == ["19:30, dark", "10 L ⚠", "Empty ⚠", "Empty ⚠"]
}

test "each night has its place and its contact" {
  var trip = small_trip()
  (trip.days[1].activity, trip.days[1].contact_id) = ("Soil cores", 2)
  tab = open_document(trip)
  expect rows(tab, ".nightly", 6) == [
    "Day 1 | Thu 11 Feb | Travel from Base | Plot | 18:00 | Marta, 555 0101",
    "Day 2 | Fri 12 Feb | Soil cores | Plot | 18:00 | Davi",
    "Day 3 | Sat 13 Feb | Travel from Plot | Base | 18:00 | Marta, 555 0101",
  ]
  expect tab.texts(css(".particulars dd"))
    == ["Ana, Beto", "Skiff", "Satellite phone", "2 h after a missed check-in"]
  expect tab.is_visible("Thu 11 Feb to Sat 13 Feb 2027 · all times are UTC−4")
}

fn cautions(tab: BrowserTab) -> List<Text> {
  tab.texts(css(".verdict .caution :is(strong, small)"))
}

test "the caution about confirmed fuel gives the room that the trip plan has" {
  var trip = march_trip()
  (outward, taken_on) = each((100, 100), (105, 105), (120, 105))
  trip.river.reaches[1].to.fuel = FuelStop { outward, homeward: 0, is_confirmed: true }
  trip.days[2].engine_hours = 10
  tab = open_with(trip)
  expect passes(tab)
  expect cautions(tab)
    == if outward == taken_on {
      List<Text>()
    } else {
      [
        "Not all the fuel at Plot fits on day 3",
        "There's room for 105 L of the 120 L. The rest isn't counted.",
      ]
    }

  tab.click("Trip plan")
  expect rows(tab, ".legs", 8)[2]
    == "Day 3 | Around Plot 10 h of engine time | 530 kg | – | – | {taken_on} L | 110 L | {25 + taken_on} L"
}

test "the caution about unconfirmed fuel says that none of it is counted" {
  var trip = march_trip()
  trip.river.reaches[0].to.fuel = FuelStop { outward: 80, homeward: 0, is_confirmed: false }
  expect cautions(open_with(trip)) == [
    "Not all the fuel at Village fits on day 2",
    "There's room for 55 L of the 80 L. It's unconfirmed, so none of it is counted.",
  ]
}
