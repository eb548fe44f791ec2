// Calls that are logged later than they came.
import json
import test_tabs { BrowserTab, css, open_blank_tab, open_tab, wait }
import ../driving {
  call_log, complaints, date_field, fuel_field, headline, in_march, is_alarmed, log_from, office_on,
  say_it_came, say_the_bend, search_route, take_back, time_field, where_field,
}
import ../rules/fixtures { march_trip }

with test_tabs

const from_the_bend = "from 60 km past Base toward Village"

fn question(tab: BrowserTab) -> Text { tab.texts(css(".call legend")).join("") }

fn has_answer(tab: BrowserTab) -> Bool { tab.is_checked("Yes") or tab.is_checked("No") }

fn drift(tab: BrowserTab) -> List<Text> { tab.texts(css(".watch .lead", showing: "without power")) }

fn drifted(km: Int) -> List<Text> { ["A boat without power could be {km} km downstream by now."] }

fn fill_in_call_for_help(tab: BrowserTab) {
  say_the_bend(tab)
  tab.type(fuel_field, "205")
  tab.click("It needs help")
}

test "drift and the arrival count from when a call came, and the log has both times" {
  tab = office_on(1, 14)
  fill_in_call_for_help(tab)
  say_it_came(tab, 1, "11:00")
  tab.click("Log the call")
  expect tab.value(date_field) == "" and tab.value(time_field) == ""
  if each(false, true) {
    tab.reload()
    tab.click("Home office")
  }

  expect drift(tab) == drifted(12)
  expect tab.is_visible("Going on at once, the team would reach Village at 13:00.")
  expect call_log(tab) == [
    "Not a check-in, heard Mon 1 Mar, 11:00 (logged Mon 1 Mar, 14:00), {from_the_bend}, with 205 L, needs help",
  ]
}

test "left alone or cleared, the time is that of logging, and not of beginning the form" {
  tab = office_on(1, 13, 50)
  fill_in_call_for_help(tab)
  if each(false, true) {
    say_it_came(tab, 1, "11:00")
    tab.click("Clear the time")
  }

  wait(10m)
  tab.click("Log the call")
  expect drift(tab) == [] and is_alarmed(tab)
  expect tab.is_visible("Going on at once, the team would reach Village at 16:00.")
  expect call_log(tab)
    == ["Not a check-in, heard Mon 1 Mar, 14:00, {from_the_bend}, with 205 L, needs help"]
}

test "Monday's check-in, logged on Tuesday evening, doesn't answer Tuesday's" {
  tab = office_on(2, 17, 30)
  tab.type(where_field, "At Village")
  say_it_came(tab, 1, "19:05")
  expect question(tab) == "Is this day 1's check-in?" and is_alarmed(tab)
  for step in ["Yes", "Log day 1's check-in"] { tab.click(step) }
  expect headline(tab) == "Next check-in in 1 h 30 min" and not is_alarmed(tab)

  night = in_march(tab, 2, 21)
  expect is_alarmed(night) and search_route(night)[0] == "Begin at Village"
  expect drift(night) == drifted(54)
}

test "the form asks again whenever a new time changes which check-in it could be" {
  tab = office_on(2, 17, 30)
  tab.type(where_field, "At Village")
  say_it_came(tab, 1, "19:05")
  tab.click("Yes")
  tab.type(time_field, "19:10")
  expect tab.is_checked("Yes")
  say_it_came(tab, 2, "17:00")
  expect question(tab) == "Is this day 2's check-in?" and not has_answer(tab)
  expect tab.is_disabled("Log the call")
  say_it_came(tab, 1, "19:05")
  expect question(tab) == "Is this day 1's check-in?" and not has_answer(tab)
}

test "a call that came over two hours before the check-in can't be it, however late it's logged" {
  tab = office_on(1, 20)
  tab.type(where_field, "At Village")
  tab.click("Yes")
  can_be = each(false, true)
  say_it_came(tab, 1, if can_be { "17:00" } else { "16:59" })
  expect question(tab) == if can_be { "Is this day 1's check-in?" } else { "" }
  expect tab.is_visible("A call at that time can't be a check-in that's still unanswered.")
    != can_be
  tab.click(if can_be { "Log day 1's check-in" } else { "Log the call" })
  expect is_alarmed(in_march(tab, 1, 21)) != can_be
}

// It's 15:30 on Monday. A call from Village was logged at 15:00, and now one from the bend has
// been.
fn with_two_calls(bend_came: Str) -> BrowserTab {
  earlier = office_on(1, 15)
  earlier.type(where_field, "At Village")
  earlier.type(fuel_field, "185")
  earlier.click("Log the call")
  tab = in_march(earlier, 1, 15, 30)
  say_the_bend(tab)
  tab.type(fuel_field, "100")
  say_it_came(tab, 1, bend_came)
  tab.click("Log the call")
  tab
}

const from_village = "Not a check-in, heard Mon 1 Mar, 15:00, from Village, with 185 L"

fn late_from_the_bend(came: Str) -> Text {
  "Not a check-in, heard Mon 1 Mar, {came} (logged Mon 1 Mar, 15:30), {from_the_bend}, with 100 L"
}

test "an earlier call that's logged last moves nothing, and is the one that's taken back" {
  afternoon = with_two_calls("11:00")
  expect call_log(afternoon) == [from_village, late_from_the_bend("11:00")]
  expect afternoon.texts(css(".advice h2")) == ["Carry on"]
  expect afternoon.is_visible("Going on takes 161 L with the reserve.")
  expect afternoon.is_visible("From Village, with 185 L, as of Mon 1 Mar, 15:00.")

  tab = in_march(afternoon, 1, 21)
  expect search_route(tab)[0] == "Begin at Village" and drift(tab) == drifted(24)
  expect tab.texts(css(".calls li:has(button) span")) == [late_from_the_bend("11:00")]
  tab.click("Take back")
  expect tab.is_visible("Take back the call that came on Mon 1 Mar, 11:00?")
  tab.click("Take it back")
  expect call_log(tab) == [from_village]
  tab.click("Take back")
  expect tab.is_visible("Take back the last call?")
}

test "of two calls in one minute, the one that was logged later is the latest" {
  tab = with_two_calls("15:00")
  expect call_log(tab) == [late_from_the_bend("15:00"), from_village]
  expect tab.texts(css(".advice h2")) == ["Turn back"]
}

test "a call from before a check-in that's been answered isn't asked about, and changes no search" {
  monday = office_on(1, 19)
  log_from(monday, 1, "Village")
  morning = in_march(monday, 2, 8)
  say_the_bend(morning)
  say_it_came(morning, 1, "18:00")
  expect question(morning) == ""
  morning.click("Log the call")
  tab = in_march(morning, 2, 21)
  expect call_log(tab).size == 2
  expect search_route(tab) == ["Begin at Village", "Plot"] and drift(tab) == drifted(54)
}

const still_to_come = "That time is still to come. It's now Mon 1 Mar, 14:00 UTC−4."

test "a time is read on the plan's clock, and is refused if it's to come or before the trip" {
  set_time_limit(120s)
  tab = open_blank_tab()
  tab.set_time_zone(each("UTC", "Asia/Tokyo", "America/Los_Angeles"))
  tab.visit("/")
  tab.store(:unsent, "plan", json.encode(march_trip()))
  wait(march_trip().moment(0, 14 * 60) - Clock.now() + 1ms)
  tab.click("File this plan")
  say_the_bend(tab)
  for (day, clock, complaint) in [
    (1, "14:01", still_to_come),
    (0, "23:59", "That's before the trip's first day, Mon 1 Mar 2027."),
    (2_900_001, "23:59", still_to_come),
  ] {
    say_it_came(tab, day, clock)
    tab.press_in(fuel_field, "enter")
    expect complaints(tab) == [complaint]
      and tab.is_disabled("Log the call")
      and question(tab) == ""
  }

  for clock in ["14:00", "00:00"] {
    say_the_bend(tab)
    say_it_came(tab, 1, clock)
    tab.click("Log the call")
  }

  expect call_log(tab) == [
    "Not a check-in, heard Mon 1 Mar, 14:00, {from_the_bend}",
    "Not a check-in, heard Mon 1 Mar, 00:00 (logged Mon 1 Mar, 14:00), {from_the_bend}",
  ]
}

test "the minute that has just begun isn't refused" {
  before = office_on(1, 13, 59)
  wait(58s)
  tab = open_tab("/")
  tab.click("Home office")
  say_the_bend(tab)
  wait(2s)
  say_it_came(tab, 1, "14:00")
  tab.click("Log the call")
  expect call_log(before) == ["Not a check-in, heard Mon 1 Mar, 14:00, {from_the_bend}"]
}

test "a date with no time, or a time with no date, isn't logged as now" {
  tab = office_on(1, 14)
  say_the_bend(tab)
  (field, typed) = each((date_field, "2027-03-01"), (time_field, "11:00"))
  tab.type(field, typed)
  tab.press_in(fuel_field, "enter")
  expect complaints(tab) == ["Enter both the date and the time, or leave both blank."]
  expect tab.is_disabled("Log the call") and call_log(tab) == []
}

test "a time that's half typed isn't logged as now, until it's cleared" {
  set_time_limit(120s)
  tab = office_on(1, 14)
  say_the_bend(tab)
  tab.press_in(each(date_field, time_field), "1")
  tab.click("Log the call")
  expect call_log(tab) == []
  for step in ["Clear the time", "Log the call"] { tab.click(step) }
  expect call_log(tab) == ["Not a check-in, heard Mon 1 Mar, 14:00, {from_the_bend}"]
}

test "the last check-in brings the team home when it's logged late, until it's taken back" {
  thursday = office_on(4, 19)
  log_from(thursday, 4, "Village")
  tab = in_march(thursday, 5, 16)
  expect is_alarmed(tab)
  say_it_came(tab, 5, "12:30")
  log_from(tab, 5, "Base")
  expect headline(tab) == "The team is home" and not is_alarmed(tab)
  take_back(tab)
  expect is_alarmed(tab) and tab.has_text(css(".watch hgroup"), "overdue since Fri 5 Mar, 15:00")
}

test "two people who log the same check-in late make only one of it" {
  first = office_on(2, 17, 30)
  second = open_tab("/")
  second.click("Home office")
  for tab in [first, second] { say_it_came(tab, 1, "19:05") }
  second.type(where_field, "At Village")
  second.click("Yes")
  log_from(first, 1, "Village")
  second.click("Log the call")
  expect first.texts(css(".calls strong")) == ["Not a check-in", "Day 1"]
  expect headline(first) == "Next check-in in 1 h 30 min"
}
