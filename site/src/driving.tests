// The steps and questions that page tests share. Days are counted from 1, as on the page, so the
// March trip's day 1 is Monday 1 March.
import json
import test_tabs { BrowserTab, css, open_tab, wait }
import time
import ./rules/fixtures { march_trip, small_trip }
import ./rules/plan { Plan }

// The small trip, from tomorrow. Its check-ins are due at 18:00, and overdue from 20:00.
pub fn tomorrows_trip() -> Plan { Plan { ..small_trip(), start: time.date(Clock.now() + 24h) } }

// Opens the page with this plan already saved.
pub fn open_with(trip: Plan) -> BrowserTab {
  tab = open_tab("/")
  tab.store(:unsent, "plan", json.encode(trip))
  tab
}

pub fn enter(tab: BrowserTab, field: Str, text: Str) {
  tab.type(field, text)
  tab.press("tab")
}

pub fn problems(tab: BrowserTab) -> List<Text> { tab.texts(css(".verdict .problem strong")) }

pub fn passes(tab: BrowserTab) -> Bool { tab.texts(css(".verdict h2")) == ["This plan passes"] }

pub fn filed(trip: Plan) -> BrowserTab {
  tab = open_with(trip)
  tab.click("File this plan")
  tab
}

// The page is closed meanwhile, as it might be overnight. The wait is rounded down to a whole
// millisecond, so it takes one more to reach the minute.
pub fn reopened_at(tab: BrowserTab, trip: Plan, day: Size, hour: Int, minute: Int) -> BrowserTab {
  tab.close()
  wait(trip.moment(day - 1, hour * 60 + minute) - Clock.now() + 1ms)
  again = open_tab("/")
  again.click("Home office")
  again
}

// The same, for the March trip.
pub fn in_march(tab: BrowserTab, day: Size, hour: Int, minute: Int = 0) -> BrowserTab {
  reopened_at(tab, march_trip(), day, hour, minute)
}

// The office's screen at this time, with the March trip on file and nothing logged.
pub fn office_on(day: Size, hour: Int, minute: Int = 0) -> BrowserTab {
  in_march(filed(march_trip()), day, hour, minute)
}

pub fn headline(tab: BrowserTab) -> Text { tab.texts(css(".watch h1")).join("") }

pub fn is_alarmed(tab: BrowserTab) -> Bool { tab.count(css(".alarm")) > 0 }

pub fn alarms(tab: BrowserTab) -> List<Text> { tab.texts(css(".alarm span")) }

pub fn call_log(tab: BrowserTab) -> List<Text> { tab.texts(css(".calls span")) }

pub fn search_route(tab: BrowserTab) -> List<Text> { tab.texts(css(".watch .directions strong")) }

pub fn marks(tab: BrowserTab) -> List<Text> { tab.texts(css(".mark text")) }

// What the call form says is wrong with what's been entered.
pub fn complaints(tab: BrowserTab) -> List<Text> {
  tab.texts(css(".call :is([role=alert], [role=status])"))
}

pub fn dialog_buttons(tab: BrowserTab) -> List<Text> { tab.texts(css("dialog button")) }

pub const where_field = "Where is the team?"
pub const fuel_field = "Fuel it will leave there with, if known"

pub fn say_past(tab: BrowserTab, km: Int, from: Str, to: Str) {
  tab.type(where_field, "Past {from} toward {to}")
  tab.type("How far past {from}", "{km}")
}

pub fn say_the_bend(tab: BrowserTab) { say_past(tab, 60, "Base", "Village") }

// The call has no point, and only this note.
pub fn say_elsewhere(tab: BrowserTab, whereabouts: Str) {
  tab.type(where_field, "Somewhere else")
  tab.type("Where it is, and anything that it said", whereabouts)
}

pub fn say_home_for_good(tab: BrowserTab) {
  tab.type(where_field, "At Base")
  tab.click("It's home for good")
}

pub fn log_from(tab: BrowserTab, day: Int, place: Str) {
  tab.type(where_field, "At {place}")
  tab.click("Yes")
  tab.click("Log day {day}'s check-in")
}

pub fn log_from_elsewhere(tab: BrowserTab, day: Int, whereabouts: Str) {
  say_elsewhere(tab, whereabouts)
  tab.click("Yes")
  tab.click("Log day {day}'s check-in")
}

pub const date_field = "Date it came"
pub const time_field = "Time it came, UTC−4"

// The day is the March trip's.
pub fn say_it_came(tab: BrowserTab, day: Int, clock: Str) {
  tab.type(date_field, "{march_trip().date_of(day - 1)}")
  tab.type(time_field, clock)
}

pub fn take_back(tab: BrowserTab) {
  for step in ["Take back", "Take it back"] { tab.click(step) }
}

pub fn stand_down(tab: BrowserTab) {
  for step in ["Stand down", "Stand it down"] { tab.click(step) }
}

// It stops at the question of whether to amend or replace.
pub fn file_with_another_day(tab: BrowserTab) {
  for step in ["Form", "Days", "Add a day after day 3", "File this plan"] { tab.click(step) }
}

pub fn expect_homecoming_refused(tab: BrowserTab, call: Str) {
  before = call_log(tab)
  tab.press_in(fuel_field, "enter")
  expect call_log(tab) == before and is_alarmed(tab) and not tab.is_visible("The team is home")
  expect tab.is_disabled(css(".call button.primary"))
  expect complaints(tab) == ["The team can't have been home by then, since it called on {call}."]
}
