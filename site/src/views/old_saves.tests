// What earlier versions of the page saved still loads, since its team may be on the river.
import json
import test_tabs { BrowserTab, TabStorageArea, css, open_blank_tab, open_tab, wait }
import ../driving {
  alarms, call_log, enter, expect_homecoming_refused, filed, headline, in_march, is_alarmed,
  log_from, reopened_at, say_home_for_good, say_it_came, search_route, stand_down, take_back,
  tomorrows_trip,
}
import ../rules/fixtures { small_trip }
import ../rules/plan { Plan }

with test_tabs

fn with_saved(watch: Str, area: TabStorageArea = :unsent) -> BrowserTab {
  tab = open_tab("/")
  tab.store(area, "watch", watch)
  tab
}

// A watch with no calls, whether or not its plan would pass today.
fn watch_of(trip: Plan) -> Text {
  `{"watch":{"filed":{"plan":PLAN}}}`.replace("PLAN", json.encode(trip))
}

// The page itself saved each of these, for the March trip.

// Its calls have no point, and Monday's check-in is logged. It has a contact aboard, too small a
// reserve, a person of 0 kg and too much engine time, none of which failed a plan then.
const march_watch: Str = embed "../rules/samples/march_watch.json"

// Its calls have no point, and day 2's came from somewhere else.
const stray_watch: Str = embed "../rules/samples/stray_watch.json"

// It's from before a call's time could be entered.
const bend_watch: Str = embed "../rules/samples/bend_watch.json"

// Day 3's check-in is at 00:00, and the first two are logged.
const midnight_watch: Str = embed "../rules/samples/midnight_watch.json"

// Its homecoming is dated before a call for help from the bend.
const adrift_watch: Str = embed "../rules/samples/adrift_watch.json"

test "what an earlier version saved is carried over, and doesn't come back once it's replaced" {
  tab = open_blank_tab()
  tab.store(:local, "plan", json.encode(small_trip()))
  tab.store(:local, "watch", watch_of(small_trip()))
  tab.visit("/")
  expect tab.value("Trip name") == "Small trip" and tab.is_visible("Filed")
  enter(tab, "Trip name", "Soil survey")
  for step in ["Home office", "End the watch", "End it"] { tab.click(step) }
  tab.reload()
  expect tab.value("Trip name") == "Soil survey"
  tab.click("Home office")
  expect tab.count(css(".watch")) == 0
}

test "a filed plan that can't be read is reported" {
  tab = filed(tomorrows_trip())
  tab.store(:unsent, "watch", `{"watch":1}`)
  expect tab.is_visible(
    "The filed plan couldn't be read, so nobody is being watched. File it again."
  )
}

test "a team whose plan was filed before names were checked is still missed" {
  var trip = tomorrows_trip()
  (trip.river.reaches[1].to.name, trip.contacts[0].name) = ("Village", "\u{200b}")
  earlier = with_saved(watch_of(trip), area: :local)
  expect headline(reopened_at(earlier, trip, 1, 20, 0)) == "Overdue: start the search"
}

test "a team whose filed plan no longer passes is still missed" {
  trip = Plan { ..tomorrows_trip(), starting_fuel: 115 }
  tab = reopened_at(with_saved(watch_of(trip)), trip, 1, 20, 0)
  expect headline(tab) == "Overdue: start the search" and is_alarmed(tab)
  expect search_route(tab) == ["Begin at Base", "Village", "Plot"]
  expect tab.texts(css(".stamp")) == ["Draft: does not pass"]
}

test "a watch whose plan now breaks four rules keeps its log, alarm and search" {
  tab = in_march(with_saved(march_watch), 2, 20, 59)
  expect call_log(tab) == ["Day 1, heard Mon 1 Mar, 19:00"]
  expect tab.texts(css(".stamp")) == ["Draft: does not pass"] and not is_alarmed(tab)
  wait(70s)
  expect headline(tab) == "Overdue: start the search" and is_alarmed(tab)
  expect search_route(tab) == ["Begin at Village", "Plot"]
  log_from(tab, 2, "Plot")
  expect tab.count(css(".calls li")) == 2 and not is_alarmed(tab)
}

test "a watch that was filed with a check-in at midnight keeps its log and its alarm" {
  tab = in_march(with_saved(midnight_watch), 3, 1, 59)
  expect tab.texts(css(".calls strong")) == ["Day 2", "Day 1"] and not is_alarmed(tab)
  wait(70s)
  expect headline(tab) == "Overdue: start the search" and is_alarmed(tab)
}

test "a watch from before calls had points keeps its log, alarm and search" {
  tab = in_march(with_saved(stray_watch), 3, 20, 59)
  expect call_log(tab) == [
    "Day 2, heard Tue 2 Mar, 19:00, away from the planned place: Still at Village",
    "Day 1, heard Mon 1 Mar, 19:00",
  ]
  expect not is_alarmed(tab) and tab.count(css(".advice")) == 0
  wait(70s)
  expect alarms(tab) == ["The team missed day 3's check-in, and is overdue."]
  expect search_route(tab) == ["Begin where the team last called from", "Village", "Plot"]
  expect tab.texts(css(".watch .begin span")) == ["Tue 2 Mar, 19:00: Still at Village"]
}

test "a check-in that was saved with no point is named by its planned place" {
  tab = in_march(with_saved(march_watch), 2, 22)
  say_home_for_good(tab)
  say_it_came(tab, 1, "08:00")
  expect_homecoming_refused(tab, "Mon 1 Mar, 19:00, from Village")
}

// The second time is what a device would have saved if its clock was set back between the calls.
test "a watch that was already saved keeps its calls in order, each with one time" {
  (utc, shown) =
    each(("2027-03-01T15:00", "Mon 1 Mar, 11:00"), ("2027-03-02T15:00", "Tue 2 Mar, 11:00"))
  tab = in_march(with_saved(bend_watch.replace("2027-03-01T15:00", utc)), 1, 20)
  first = "Not a check-in, heard {shown}, from 60 km past Base toward Village"
  expect call_log(tab) == ["Day 1, heard Mon 1 Mar, 19:00, from Village", first]
  take_back(tab)
  expect call_log(tab) == [first]
}

test "a homecoming that was saved as before a call from the river leaves the alarm and the search" {
  tab = in_march(with_saved(adrift_watch), 1, 14)
  expect call_log(tab) == [
    "Not a check-in, heard Mon 1 Mar, 11:00, from 60 km past Base toward Village, needs help",
    "Not a check-in, heard Mon 1 Mar, 10:00 (logged Mon 1 Mar, 12:00), from Base, home for good",
  ]
  expect tab.is_visible("The team is home") and is_alarmed(tab)
  expect search_route(tab) == ["Begin at 60 km past Base toward Village", "Base", "Village"]
  expect tab.is_visible("A boat without power could be 12 km downstream by now.")
  stand_down(tab)
  expect not is_alarmed(tab) and search_route(tab) == []
}
