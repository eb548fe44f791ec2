// Where the office is told to look for a team that's overdue.
import test_tabs { css, wait }
import time
import ../driving {
  call_log, filed, fuel_field, headline, in_march, is_alarmed, log_from, log_from_elsewhere, marks,
  office_on, reopened_at, say_elsewhere, say_the_bend, search_route, take_back, tomorrows_trip,
}
import ../rules/generated { trip_numbered }
import ../rules/plan { Plan }
import ../rules/review { review }

with test_tabs

test "a morning's call answers nothing, and the search begins at its point" {
  morning = office_on(1, 11)
  say_the_bend(morning)
  morning.type(fuel_field, "205")
  morning.type("Anything that it said", "A can leaked")
  morning.click("Log the call")
  expect call_log(morning) == [
    "Not a check-in, heard Mon 1 Mar, 11:00, from 60 km past Base toward Village, with 205 L: A can leaked",
  ]
  expect headline(morning) == "Next check-in in 8 h" and morning.value(fuel_field) == ""

  tab = in_march(morning, 1, 20, 59)
  expect not is_alarmed(tab)
  wait(70s)
  expect tab.is_visible("The team missed day 1's check-in, and is overdue.")
  expect search_route(tab) == ["Begin at 60 km past Base toward Village", "Base", "Village"]
  expect tab.texts(css(".watch .begin span"))
    == ["The team called from there on Mon 1 Mar, 11:00: A can leaked"]
  expect tab.is_visible("A boat without power could be 40 km downstream by now.")
}

test "after two silent days the search starts at the last camp heard from, and one call ends it" {
  trip = tomorrows_trip()
  first_night = reopened_at(filed(trip), trip, 1, 18, 5)
  first_night.type("Anything that it said", "All well")
  log_from(first_night, 1, "Plot")
  expect call_log(first_night)[0].ends_with(", 18:05, from Plot: All well")

  tab = reopened_at(first_night, trip, 3, 21, 0)
  expect tab.is_visible("The team missed day 2's check-in, and is overdue.")
  expect search_route(tab) == ["Begin at Plot", "Village", "Base"]
  log_from(tab, 3, "Base")
  expect headline(tab) == "The team is home" and not is_alarmed(tab)

  take_back(tab)
  expect is_alarmed(tab) and tab.count(css(".calls li")) == 1
}

test "a search begins where the team last called from, and not at a camp that it never reached" {
  trip = tomorrows_trip()
  evening = reopened_at(filed(trip), trip, 1, 18, 0)
  log_from_elsewhere(evening, 1, "Sandbar below Village")

  tab = reopened_at(evening, trip, 2, 20, 0)
  expect search_route(tab) == ["Begin where the team last called from", "Base", "Village", "Plot"]
  expect tab.has_text(css(".watch .begin"), "Sandbar below Village")
  expect tab.count(css(".watch .used")) == 2 and tab.count(css(".watch .start")) == 0

  // It's 26 hours since that call, at 5 km/h.
  expect tab.is_visible("A boat without power could be 130 km downstream by now.")
}

test "a team that's only heard from on its last day is searched for along its whole route" {
  noon = office_on(5, 12)
  say_the_bend(noon)
  for step in ["Yes", "Log day 5's check-in"] { noon.click(step) }
  tab = in_march(noon, 5, 15)
  not_back = "The team has called, but isn't back at the base, and is overdue."
  route: List<Text> = ["Base", "Village", "Plot", "Village", "Base"]
  expect tab.is_visible(not_back)
  expect search_route(tab) == ["Begin at 60 km past Base toward Village"] + route
  expect tab.is_visible("A boat without power could be 12 km downstream by now.")

  say_elsewhere(tab, "Paddling")
  for step in ["No", "Log the call"] { tab.click(step) }
  expect tab.is_visible(not_back) and marks(tab) == ["Earlier call"]
  expect search_route(tab) == ["Begin where the team last called from"] + route

  for _ in 0..2 { take_back(tab) }
  expect tab.is_visible("The team missed day 1's check-in, and is overdue.")
  expect tab.has_text(css(".watch hgroup"), "overdue since Mon 1 Mar, 21:00")
}

test "a search goes on to the work site that the team was to reach while it was silent" {
  var trip = tomorrows_trip()
  trip.days[1].activity = "Soil cores on the east trail"
  tab = reopened_at(filed(trip), trip, 2, 21, 0)
  expect tab.texts(css(".watch .directions span")).last()
    == "Then the work site: Soil cores on the east trail. The boat was to stay at camp."
}

test "a boat goes on drifting after the team is overdue" {
  trip = tomorrows_trip()

  // That's 26 hours since it set off, at 5 km/h.
  expect reopened_at(filed(trip), trip, 2, 9, 0).texts(css(".watch .lead"))
    == ["A boat without power could be 130 km downstream by now."]
}

// The first numbered trip from `seed` on that passes with this start.
fn sound_trip(seed: u32, start: time.Date) -> Plan {
  trip = Plan { ..trip_numbered(seed), start }
  if review(trip).passes() { trip } else { sound_trip(seed +% 1, start) }
}

test "a search has all that the sheet has for each silent day, in order" (seed: u32, days: u8) {
  set_time_limit(120s)
  silent_days = 2 + days % 6
  trip = sound_trip(seed, time.date(Clock.now() - 4h - 24h * silent_days))
  tab = filed(trip)
  on_the_sheet = tab.texts(css(".entry:nth-child(-n + {silent_days + 1}) .directions span"))
  expect not on_the_sheet.is_empty() and tab.texts(css(".watch .directions span")) == on_the_sheet
}
