import json
import test_tabs { BrowserTab, css, open_tab, wait }
import time
import ../driving {
  call_log, enter, file_with_another_day, filed, headline, in_march, is_alarmed, log_from,
  log_from_elsewhere, marks, office_on, open_with, reopened_at, say_elsewhere, say_the_bend,
  search_route, take_back, tomorrows_trip, where_field,
}
import ../rules/fixtures { march_trip, small_trip }
import ../rules/generated { trip_numbered }
import ../rules/plan { Plan, clock_at }
import ../rules/review { review }

with test_tabs

test "a plan that fails can't be filed" {
  tab = open_with(Plan { ..small_trip(), starting_fuel: 115 })
  expect tab.is_disabled("File this plan")
}

test "an open page goes from waiting to due to overdue, and says so on every screen" {
  trip = Plan { ..tomorrows_trip(), grace_minutes: 3 }
  tab = reopened_at(filed(trip), trip, 1, 17, 58)
  expect headline(tab) == "Next check-in in 2 min"
  wait(130s)
  expect headline(tab) == "Day 1's check-in is due" and not is_alarmed(tab)
  expect tab.is_visible("Try the team on: Satellite phone. It's overdue in 3 min.")
  tab.click("Form")
  wait(160s)
  expect not is_alarmed(tab)
  wait(20s)
  tab.click("Where to look")
  expect headline(tab) == "Overdue: start the search"
  expect tab.texts(css(".watch hgroup p")) == [
    "The team has been overdue since {words.date(trip.start)}, 18:03 UTC−4. Marta expected its call.",
  ]
  expect search_route(tab) == ["Begin at Base", "Village", "Plot"]
}

test "a call in the morning can't stand for the evening's" {
  trip = tomorrows_trip()
  tab = reopened_at(filed(trip), trip, 1, 15, 59)
  expect not tab.is_visible("Is this day 1's check-in?")
  wait(70s)
  log_from(tab, 1, "Plot")
  expect headline(tab) == "Next check-in in 26 h" and tab.count(css(".call fieldset")) == 0
}

test "after two silent days the search starts at the last camp heard from, and one call ends it" {
  trip = tomorrows_trip()
  first_night = reopened_at(filed(trip), trip, 1, 18, 5)
  first_night.type("Anything that it said", "All well")
  log_from(first_night, 1, "Plot")
  expect call_log(first_night)[0].ends_with(", 18:05, from Plot: All well")

  tab = reopened_at(first_night, trip, 3, 21, 0)
  expect tab.is_visible("The team missed day 2's check-in, and is overdue.")
  expect search_route(tab) == ["Begin at Plot", "Village", "Base"]
  log_from(tab, 3, "Base")
  expect headline(tab) == "The team is home" and not is_alarmed(tab)

  take_back(tab)
  expect is_alarmed(tab) and tab.count(css(".calls li")) == 1
}

test "a team that rings from the river on its last day is missed if it doesn't get back" {
  trip = tomorrows_trip()
  afternoon = reopened_at(filed(trip), trip, 3, 16, 0)
  log_from_elsewhere(afternoon, 3, "Below Village, with engine trouble")
  expect headline(afternoon) == "Next check-in in 2 h"

  night = reopened_at(afternoon, trip, 3, 20, 0)
  expect headline(night) == "Overdue: start the search" and is_alarmed(night)
  log_from_elsewhere(night, 3, "Paddling")
  expect night.is_visible("The team has called, but isn't back at the base, and is overdue.")
  expect call_log(night)[0].ends_with("20:00, away from the planned place: Paddling")
  expect night.is_disabled("Log the call")
  log_from(night, 3, "Base")
  night.reload()
  night.click("Home office")
  expect headline(night) == "The team is home" and night.count(css(".calls li")) == 3
}

test "a call can't be logged until it's known where it came from" {
  trip = tomorrows_trip()
  tab = reopened_at(filed(trip), trip, 1, 18, 0)
  tab.click("Yes")
  tab.type("Anything that it said", " ")
  tab.press("enter")
  expect tab.is_disabled("Log day 1's check-in") and tab.count(css(".calls li")) == 0
  tab.type(where_field, "Somewhere else")
  expect tab.is_disabled("Log day 1's check-in")
  log_from_elsewhere(tab, 1, "Village")
  expect headline(tab) == "Next check-in in 24 h"
}

test "a search begins where the team last called from, and not at a camp that it never reached" {
  trip = tomorrows_trip()
  evening = reopened_at(filed(trip), trip, 1, 18, 0)
  log_from_elsewhere(evening, 1, "Sandbar below Village")

  tab = reopened_at(evening, trip, 2, 20, 0)
  expect search_route(tab) == ["Begin where the team last called from", "Base", "Village", "Plot"]
  expect tab.has_text(css(".watch .begin"), "Sandbar below Village")
  expect tab.count(css(".watch .used")) == 2 and tab.count(css(".watch .start")) == 0

  // It's 26 hours since that call, at 5 km/h.
  expect tab.is_visible("A boat without power could be 130 km downstream by now.")
}

test "a team that's only heard from on its last day is searched for along its whole route" {
  noon = office_on(5, 12)
  say_the_bend(noon)
  for step in ["Yes", "Log day 5's check-in"] { noon.click(step) }
  tab = in_march(noon, 5, 15)
  not_back = "The team has called, but isn't back at the base, and is overdue."
  route: List<Text> = ["Base", "Village", "Plot", "Village", "Base"]
  expect tab.is_visible(not_back)
  expect search_route(tab) == ["Begin at 60 km past Base toward Village"] + route
  expect tab.is_visible("A boat without power could be 12 km downstream by now.")

  say_elsewhere(tab, "Paddling")
  for step in ["No", "Log the call"] { tab.click(step) }
  expect tab.is_visible(not_back) and marks(tab) == ["Earlier call"]
  expect search_route(tab) == ["Begin where the team last called from"] + route

  for _ in 0..2 { take_back(tab) }
  expect tab.is_visible("The team missed day 1's check-in, and is overdue.")
  expect tab.has_text(css(".watch hgroup"), "overdue since Mon 1 Mar, 21:00")
}

test "a search goes on to the work site that the team was to reach while it was silent" {
  var trip = tomorrows_trip()
  trip.days[1].activity = "Soil cores on the east trail"
  tab = reopened_at(filed(trip), trip, 2, 21, 0)
  expect tab.texts(css(".watch .directions span")).last()
    == "Then the work site: Soil cores on the east trail. The boat was to stay at camp."
}

test "a boat goes on drifting after the team is overdue" {
  trip = tomorrows_trip()

  // That's 26 hours since it set off, at 5 km/h.
  expect reopened_at(filed(trip), trip, 2, 9, 0).texts(css(".watch .lead"))
    == ["A boat without power could be 130 km downstream by now."]
}

// The first numbered trip from `seed` on that passes with this start.
fn sound_trip(seed: u32, start: time.Date) -> Plan {
  trip = Plan { ..trip_numbered(seed), start }
  if review(trip).passes() { trip } else { sound_trip(seed +% 1, start) }
}

test "a search has all that the sheet has for each silent day, in order" (seed: u32, days: u8) {
  set_time_limit(120s)
  silent_days = 2 + days % 6
  trip = sound_trip(seed, time.date(Clock.now() - 4h - 24h * silent_days))
  tab = filed(trip)
  on_the_sheet = tab.texts(css(".entry:nth-child(-n + {silent_days + 1}) .directions span"))
  expect not on_the_sheet.is_empty() and tab.texts(css(".watch .directions span")) == on_the_sheet
}

test "two people who log the same call make one entry" {
  trip = tomorrows_trip()
  first = reopened_at(filed(trip), trip, 1, 18, 0)
  second = open_tab("/")
  second.click("Home office")
  log_from(first, 1, "Plot")
  expect second.count(css(".calls li")) == 1 and second.count(css(".call fieldset")) == 0
}

test "editing the form doesn't change what was filed, until it's filed again" {
  tab = filed(tomorrows_trip())
  tab.click("Form")
  expect tab.is_visible("Filed")
  tab.click("Team")
  enter(tab, "Overdue after", "30")
  tab.click("File this plan")
  tab.click("Cancel")
  tab.click("Home office")
  expect tab.is_visible("2 h after a missed check-in")
  tab.click("Form")
  tab.click("File this plan")
  tab.click("Replace")
  expect tab.is_visible("30 min after a missed check-in")
}

// The March trip is filed, day 2's check-in is logged from Plot, and it's 09:00 on day 3.
fn at_the_plot() -> BrowserTab {
  evening = reopened_at(filed(march_trip()), march_trip(), 2, 19, 0)
  log_from(evening, 2, "Plot")
  reopened_at(evening, march_trip(), 3, 9, 0)
}

test "a day that's added in mid-trip starts no search, and the calls are kept" {
  tab = at_the_plot()
  file_with_another_day(tab)
  tab.click("Amend")
  if each(false, true) {
    tab.reload()
    tab.click("Home office")
  }

  expect call_log(tab) == ["Day 2, heard Tue 2 Mar, 19:00, from Plot"] and not is_alarmed(tab)
  expect headline(tab) == "Next check-in in 10 h" and tab.count(css(".entry")) == 6
  expect tab.is_visible("Marta expects a call from Plot on Wed 3 Mar, 19:00 UTC−4.")

  night = reopened_at(tab, march_trip(), 3, 20, 59)
  expect not is_alarmed(night)
  wait(70s)
  expect night.is_visible("The team missed day 3's check-in, and is overdue.")
  expect search_route(night) == ["Begin at Plot"]
}

// Day 2 becomes work at Village, and day 3 the travel to Plot.
fn file_a_day_later(tab: BrowserTab) {
  for step in ["Form", "Days"] { tab.click(step) }
  tab.type("Plan for day 2", "Work at Village")
  tab.type("Plan for day 3", "Travel to Plot")
  tab.click("File this plan")
}

fn answers(tab: BrowserTab) -> List<Text> { tab.texts(css("dialog button")) }

test "a plan that moves a night that the team has called from can only replace the filed one" {
  tab = at_the_plot()
  before = tab.stored(:unsent, "watch")
  file_a_day_later(tab)
  expect answers(tab) == ["Cancel", "Replace"]
  expect tab.has_text(css("dialog"), "since night 2 has changed from Plot to Village.")
  tab.click("Cancel")
  expect tab.stored(:unsent, "watch") == before
}

test "it can amend it if that call came from somewhere else" {
  evening = reopened_at(filed(march_trip()), march_trip(), 2, 19, 0)
  log_from_elsewhere(evening, 2, "Still at Village")
  tab = reopened_at(evening, march_trip(), 3, 9, 0)
  file_a_day_later(tab)
  expect answers(tab) == ["Cancel", "Replace", "Amend"]
  tab.click("Amend")
  expect tab.is_visible("Marta expects a call from Plot on Wed 3 Mar, 19:00 UTC−4.")
}

test "a team that was said to be at one camp isn't logged at another, after an amendment" {
  tab = reopened_at(filed(march_trip()), march_trip(), 2, 19, 0)
  tab.type(where_field, "At Plot")
  tab.click("Yes")
  other = open_tab("/")
  file_a_day_later(other)
  other.click("Amend")
  expect tab.value(where_field) == "" and tab.is_disabled("Log the call")
}

test "the question says what else stops an amendment" {
  trip = march_trip()
  tab = reopened_at(filed(trip), trip, 3, 19, 0)
  log_from_elsewhere(tab, 3, "Village")
  (draft, reason) = each(
    (Plan { ..trip, start: trip.date_of(1) }, "the first day has changed"),
    (Plan { ..trip, zone: :eastern }, "the clock has changed"),
    (
      Plan { ..trip, days: trip.days[..2] + trip.days[4..] },
      "the new plan leaves no check-in unanswered",
    ),
  )
  var sound = draft
  for edit day in sound.days {
    (day.departure, day.check_in) = (clock_at(8, 0), clock_at(19, 0))
  }

  tab.store(:unsent, "plan", json.encode(sound))
  for step in ["Form", "File this plan"] { tab.click(step) }
  expect answers(tab) == ["Cancel", "Replace"]
  expect tab.has_text(css("dialog"), "It can't be amended, since {reason}.")
}

test "Replace starts a new watch even where Amend is offered, and Escape does neither" {
  tab = at_the_plot()
  before = tab.stored(:unsent, "watch")
  file_with_another_day(tab)
  tab.press("escape")
  expect answers(tab) == [] and tab.stored(:unsent, "watch") == before
  for step in ["File this plan", "Replace"] { tab.click(step) }
  expect tab.count(css(".calls li")) == 0 and tab.count(css(".entry")) == 6
}

test "a late team's calls are kept when it's given another night, and that night's is still expected" {
  trip = march_trip()
  thursday = reopened_at(filed(trip), trip, 4, 19, 0)
  log_from(thursday, 4, "Village")
  morning = reopened_at(thursday, trip, 5, 11, 5)
  log_from_elsewhere(morning, 5, "Engine trouble")
  noon = reopened_at(morning, trip, 5, 12, 0)
  log_from_elsewhere(noon, 5, "Back at Village")
  logged = call_log(noon)
  for step in ["Form", "Days"] { noon.click(step) }
  noon.type("Plan for day 5", "Work at Village")
  noon.click("Add a day of travel")
  noon.type("Check in at, day 5", "19:00")
  for step in ["File this plan", "Amend"] { noon.click(step) }
  expect logged.size == 3 and call_log(noon) == logged
  expect headline(noon) == "Next check-in in 7 h"

  tab = reopened_at(noon, trip, 5, 16, 59)
  expect not tab.is_visible("Is this day 5's check-in?")
  wait(70s)
  expect tab.is_visible("Is this day 5's check-in?")
  night = reopened_at(tab, trip, 5, 20, 59)
  expect not is_alarmed(night)
  wait(70s)
  expect night.is_visible("The team missed day 5's check-in, and is overdue.")
  log_from(night, 5, "Village")
  expect night.is_visible("Marta expects a call from Base on Sat 6 Mar, 13:00 UTC−4.")
}

test "ending the watch asks first" {
  tab = filed(tomorrows_trip())
  tab.click("End the watch")
  tab.click("Cancel")
  expect tab.count(css(".watch")) == 1
  tab.click("End the watch")
  tab.click("End it")
  expect tab.count(css(".watch")) == 0
}

test "ending one team's watch doesn't end the next team's, filed while the question was up" {
  first = filed(tomorrows_trip())
  first.click("End the watch")
  second = open_tab("/")
  enter(second, "Trip name", "Next team")
  second.click("File this plan")
  second.click("Replace")
  first.click("End it")
  expect second.count(css(".watch")) == 1
}

test "a call isn't erased by one press" {
  trip = tomorrows_trip()
  tab = reopened_at(filed(trip), trip, 1, 18, 0)
  log_from_elsewhere(tab, 1, "Sandbar below Village")
  tab.click("Take back")
  expect tab.count(css(".calls li")) == 1
}

// Every way in which the page erases some of the office's record.
table Erasure | button: Str      | yes: Str {
  ending      | "End the watch"  | "End it"
  replacing   | "File this plan" | "Replace"
  amending    | "File this plan" | "Amend"
  taking_back | "Take back"      | "Take it back"
}

fn ask_for(tab: BrowserTab, erasure: Erasure) {
  if erasure is :replacing | :amending {
    tab.click("Form")
    enter(tab, "Trip name", "{tab.value("Trip name")}, amended")
  }

  tab.click(erasure.button)
}

// The office's screen, in a tab that's only looking on.
fn record() -> Text {
  onlooker = open_tab("/")
  onlooker.click("Home office")
  seen = onlooker.texts(css(".watch, .document h1")).join(" ")
  onlooker.close()
  seen
}

// It's the last evening, and two calls are logged. The second may have come from the base.
fn with_calls(is_home: Bool) -> BrowserTab {
  trip = tomorrows_trip()
  tab = reopened_at(filed(trip), trip, 3, 18, 0)
  log_from_elsewhere(tab, 3, "Village")
  if is_home { log_from(tab, 3, "Base") } else { log_from_elsewhere(tab, 3, "Sandbar") }
  tab
}

test "nothing is erased until someone says yes, even once the team is home" {
  set_time_limit(120s)
  (erasure, is_home) = (each(Erasure.all), each(false, true))

  // A team that's home has no plan left to amend, which the next test sees.
  if erasure == :amending and is_home { return }
  tab = with_calls(is_home)
  before = record()
  ask_for(tab, erasure)
  expect record() == before
  tab.click("Cancel")
  expect record() == before
  tab.click(erasure.button)
  tab.click(erasure.yes)
  expect record() != before
}

test "once the team is home, its plan can only be replaced" {
  tab = with_calls(true)
  ask_for(tab, :amending)
  expect answers(tab) == ["Cancel", "Replace"] and tab.has_text(css("dialog"), "its team is home")
}

test "a yes erases nothing if someone else has changed the record since the question" {
  set_time_limit(120s)
  (erasure, tab) = (each(Erasure.all), with_calls(false))
  ask_for(tab, erasure)
  other = open_tab("/")
  other.click("Home office")
  if each(Erasure.taking_back, Erasure.replacing, none) is some(theirs) {
    ask_for(other, theirs)
    other.click(theirs.yes)
  } else {
    log_from_elsewhere(other, 3, "Still at the sandbar")
  }

  changed = record()
  tab.click(erasure.yes)
  expect record() == changed
  expect tab.is_visible("The watch was changed in another tab, so it's been left as it is.")
}

test "a figure that's still being typed is checked before the plan is filed" {
  tab = open_with(tomorrows_trip())
  tab.click("Boat and fuel")
  tab.type("Reserve", "21")
  tab.click("File this plan")
  tab.click("Trip plan")
  expect tab.texts(css(".stamp")) == ["Filed"]
  expect tab.has_text(css(".document"), "keeping 21 L in reserve")
}
