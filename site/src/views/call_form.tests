import test_tabs { BrowserTab, css, open_tab, wait }
import ../driving {
  call_log, fuel_field, headline, in_march, is_alarmed, log_from, office_on, say_past, say_the_bend,
  search_route, take_back, where_field,
}

with test_tabs

test "a morning's call answers nothing, and the search begins at its point" {
  morning = office_on(1, 11)
  say_the_bend(morning)
  morning.type(fuel_field, "205")
  morning.type("Anything that it said", "A can leaked")
  morning.click("Log the call")
  expect call_log(morning) == [
    "Not a check-in, heard Mon 1 Mar, 11:00, from 60 km past Base toward Village, with 205 L: A can leaked",
  ]
  expect headline(morning) == "Next check-in in 8 h" and morning.value(fuel_field) == ""

  tab = in_march(morning, 1, 20, 59)
  expect not is_alarmed(tab)
  wait(70s)
  expect tab.is_visible("The team missed day 1's check-in, and is overdue.")
  expect search_route(tab) == ["Begin at 60 km past Base toward Village", "Base", "Village"]
  expect tab.texts(css(".watch .begin span"))
    == ["The team called from there on Mon 1 Mar, 11:00: A can leaked"]
  expect tab.is_visible("A boat without power could be 40 km downstream by now.")
}

test "more fuel than the containers hold is refused, and so is a point beyond its leg" {
  tab = office_on(1, 11)
  (km, liters, complaint) = each(
    (60, "241", "The containers only hold 240 L."),
    (101, "240", "That leg is 100 km long, so that point isn't on it."),
  )
  say_past(tab, km, "Base", "Village")
  tab.type(fuel_field, liters)
  tab.press("enter")
  expect tab.is_visible(complaint) and tab.is_disabled("Log the call") and call_log(tab) == []
  say_past(tab, 100, "Base", "Village")
  tab.type(fuel_field, "240")
  tab.click("Log the call")
  expect call_log(tab) == ["Not a check-in, heard Mon 1 Mar, 11:00, from Village, with 240 L"]
}

test "a leg with no kilometers, or fuel that isn't whole liters, isn't logged as unknown" {
  tab = office_on(1, 11)
  tab.type(where_field, "Past Village toward Base")
  tab.type("Anything that it said", "All well")
  expect tab.is_disabled("Log the call")
  tab.type("How far past Village", "40")
  tab.type(fuel_field, "20.5")
  tab.press("enter")
  expect call_log(tab) == []
}

test "near the hour, the office has to say whether a call is the check-in" {
  evening = office_on(1, 17, 30)
  say_the_bend(evening)
  expect evening.is_disabled("Log the call")
  is_check_in = each(false, true)
  evening.click(if is_check_in { "Yes" } else { "No" })
  evening.click(if is_check_in { "Log day 1's check-in" } else { "Log the call" })

  tab = in_march(evening, 1, 21)
  expect is_alarmed(tab) == not is_check_in
  if is_check_in {
    expect tab.is_visible("Marta expects a call from Plot on Tue 2 Mar, 19:00 UTC−4.")
    expect call_log(tab) == [
      "Day 1, heard Mon 1 Mar, 17:30, from 60 km past Base toward Village, away from the planned place",
    ]
  }
}

test "a yes for one day's check-in doesn't stand for the next, and the rest of the call is kept" {
  tab = office_on(2, 16, 59)
  tab.type(where_field, "At Village")
  tab.click("Yes")
  wait(70s)
  expect tab.is_visible("Is this day 2's check-in?") and tab.is_disabled("Log the call")
  tab.click("No")
  tab.click("Log the call")
  expect call_log(tab) == ["Not a check-in, heard Tue 2 Mar, 17:00, from Village"]
    and is_alarmed(tab)
}

test "two people who take different calls at once lose neither" {
  first = office_on(1, 19)
  second = open_tab("/")
  second.click("Home office")
  say_the_bend(second)
  log_from(first, 1, "Village")
  second.click("Log the call")
  expect first.texts(css(".calls strong")) == ["Not a check-in", "Day 1"]
}

test "an earlier call doesn't pass for the last day's check-in, in the alarm's words" {
  thursday = office_on(4, 19)
  log_from(thursday, 4, "Village")
  thursday.type(where_field, "At Village")
  thursday.click("Log the call")
  expect in_march(thursday, 5, 15).is_visible("The team missed day 5's check-in, and is overdue.")
}

// Day 3's check-in came from Plot, and at 16:00 on Thursday the team says that it's at Base.
fn at_base_early() -> BrowserTab {
  wednesday = office_on(3, 19)
  log_from(wednesday, 3, "Plot")
  tab = in_march(wednesday, 4, 16)
  tab.type(where_field, "At Base")
  tab
}

test "a team that's home for good isn't missed, unless that call is taken back" {
  thursday = at_base_early()
  for step in ["It's home for good", "Log the call"] { thursday.click(step) }
  expect call_log(thursday)[0] == "Not a check-in, heard Thu 4 Mar, 16:00, from Base, home for good"
  expect thursday.is_visible("It has called from Base, and is home for good.")

  tab = in_march(thursday, 5, 16)
  expect headline(tab) == "The team is home"
    and not is_alarmed(tab)
    and tab.count(css(".call")) == 0
  take_back(tab)
  expect is_alarmed(tab)
  expect tab.has_text(css(".watch hgroup"), "overdue since Thu 4 Mar, 21:00")
}

test "a team that only calls from the base is still missed, and is looked for there" {
  thursday = at_base_early()
  thursday.click("Log the call")
  tab = in_march(thursday, 4, 20, 59)
  expect not is_alarmed(tab)
  wait(70s)
  expect is_alarmed(tab) and search_route(tab) == ["Begin at Base", "Plot", "Village"]
  expect tab.texts(css(".watch .begin small")) == ["3.3540° S, 64.7110° W"]
}

test "home for good is dropped when the team turns out not to be at the base" {
  tab = at_base_early()
  tab.click("It's home for good")
  tab.type(where_field, "At Village")
  expect not tab.is_visible("It's home for good")
  tab.click("Log the call")
  expect headline(tab) == "Next check-in in 3 h" and call_log(tab).size == 2
}
