// What the call form asks for, and what it refuses.
import test_tabs { css, open_tab, wait }
import ../driving {
  call_log, filed, fuel_field, headline, in_march, is_alarmed, log_from, log_from_elsewhere,
  office_on, reopened_at, say_past, say_the_bend, tomorrows_trip, where_field,
}

with test_tabs

test "a call can't be logged until it's known where it came from" {
  trip = tomorrows_trip()
  tab = reopened_at(filed(trip), trip, 1, 18, 0)
  tab.click("Yes")
  tab.type("Anything that it said", " ")
  tab.press("enter")
  expect tab.is_disabled("Log day 1's check-in") and tab.count(css(".calls li")) == 0
  tab.type(where_field, "Somewhere else")
  expect tab.is_disabled("Log day 1's check-in")
  log_from_elsewhere(tab, 1, "Village")
  expect headline(tab) == "Next check-in in 24 h"
}

test "more fuel than the containers hold is refused, and so is a point beyond its leg" {
  tab = office_on(1, 11)
  (km, liters, complaint) = each(
    (60, "241", "The containers only hold 240 L."),
    (101, "240", "That leg is 100 km long, so that point isn't on it."),
  )
  say_past(tab, km, "Base", "Village")
  tab.type(fuel_field, liters)
  tab.press("enter")
  expect tab.is_visible(complaint) and tab.is_disabled("Log the call") and call_log(tab) == []
  say_past(tab, 100, "Base", "Village")
  tab.type(fuel_field, "240")
  tab.click("Log the call")
  expect call_log(tab) == ["Not a check-in, heard Mon 1 Mar, 11:00, from Village, with 240 L"]
}

test "a leg with no kilometers, or fuel that isn't whole liters, isn't logged as unknown" {
  tab = office_on(1, 11)
  tab.type(where_field, "Past Village toward Base")
  tab.type("Anything that it said", "All well")
  expect tab.is_disabled("Log the call")
  tab.type("How far past Village", "40")
  tab.type(fuel_field, "20.5")
  tab.press("enter")
  expect call_log(tab) == []
}

test "near the hour, the office has to say whether a call is the check-in" {
  evening = office_on(1, 17, 30)
  say_the_bend(evening)
  expect evening.is_disabled("Log the call")
  is_check_in = each(false, true)
  evening.click(if is_check_in { "Yes" } else { "No" })
  evening.click(if is_check_in { "Log day 1's check-in" } else { "Log the call" })

  tab = in_march(evening, 1, 21)
  expect is_alarmed(tab) == not is_check_in
  if is_check_in {
    expect tab.is_visible("Marta expects a call from Plot on Tue 2 Mar, 19:00 UTC−4.")
    expect call_log(tab) == [
      "Day 1, heard Mon 1 Mar, 17:30, from 60 km past Base toward Village, away from the planned place",
    ]
  }
}

test "a yes for one day's check-in doesn't stand for the next, and the rest of the call is kept" {
  tab = office_on(2, 16, 59)
  tab.type(where_field, "At Village")
  tab.click("Yes")
  wait(70s)
  expect tab.is_visible("Is this day 2's check-in?") and tab.is_disabled("Log the call")
  tab.click("No")
  tab.click("Log the call")
  expect call_log(tab) == ["Not a check-in, heard Tue 2 Mar, 17:00, from Village"]
    and is_alarmed(tab)
}

test "two people who log the same call make one entry" {
  trip = tomorrows_trip()
  first = reopened_at(filed(trip), trip, 1, 18, 0)
  second = open_tab("/")
  second.click("Home office")
  log_from(first, 1, "Plot")
  expect second.count(css(".calls li")) == 1 and second.count(css(".call fieldset")) == 0
}

test "two people who take different calls at once lose neither" {
  first = office_on(1, 19)
  second = open_tab("/")
  second.click("Home office")
  say_the_bend(second)
  log_from(first, 1, "Village")
  second.click("Log the call")
  expect first.texts(css(".calls strong")) == ["Not a check-in", "Day 1"]
}
