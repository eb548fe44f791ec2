// Coming home early, and a homecoming that's dated before another call.
import test_tabs { BrowserTab, css, wait }
import ../driving {
  call_log, complaints, expect_homecoming_refused, headline, in_march, is_alarmed, log_from,
  office_on, say_elsewhere, say_home_for_good, say_it_came, say_the_bend, search_route, take_back,
  where_field,
}

with test_tabs

// Day 3's check-in came from Plot, and at 16:00 on Thursday the team says that it's at Base.
fn at_base_early() -> BrowserTab {
  wednesday = office_on(3, 19)
  log_from(wednesday, 3, "Plot")
  tab = in_march(wednesday, 4, 16)
  tab.type(where_field, "At Base")
  tab
}

test "a team that's home for good isn't missed, unless that call is taken back" {
  thursday = at_base_early()
  for step in ["It's home for good", "Log the call"] { thursday.click(step) }
  expect call_log(thursday)[0] == "Not a check-in, heard Thu 4 Mar, 16:00, from Base, home for good"
  expect thursday.is_visible("It has called from Base, and is home for good.")

  tab = in_march(thursday, 5, 16)
  expect headline(tab) == "The team is home"
    and not is_alarmed(tab)
    and tab.count(css(".call")) == 0
  take_back(tab)
  expect is_alarmed(tab)
  expect tab.has_text(css(".watch hgroup"), "overdue since Thu 4 Mar, 21:00")
}

test "a team that only calls from the base is still missed, and is looked for there" {
  thursday = at_base_early()
  thursday.click("Log the call")
  tab = in_march(thursday, 4, 20, 59)
  expect not is_alarmed(tab)
  wait(70s)
  expect is_alarmed(tab) and search_route(tab) == ["Begin at Base", "Plot", "Village"]
  expect tab.texts(css(".watch .begin small")) == ["3.3540° S, 64.7110° W"]
}

test "home for good is dropped when the team turns out not to be at the base" {
  tab = at_base_early()
  tab.click("It's home for good")
  tab.type(where_field, "At Village")
  expect not tab.is_visible("It's home for good")
  tab.click("Log the call")
  expect headline(tab) == "Next check-in in 3 h" and call_log(tab).size == 2
}

// It's 22:00 on Thursday, and nothing has been heard since Wednesday's check-in.
fn missing_since_wednesday() -> BrowserTab {
  wednesday = office_on(3, 19)
  log_from(wednesday, 3, "Plot")
  in_march(wednesday, 4, 22)
}

test "home for good is refused as having come before a check-in from the river" {
  tab = missing_since_wednesday()
  say_home_for_good(tab)
  (day, clock) = each((1, "08:00"), (3, "18:59"))
  say_it_came(tab, day, clock)
  expect_homecoming_refused(tab, "Wed 3 Mar, 19:00, from Plot")
  expect headline(tab) == "Overdue: start the search"
}

test "it's accepted in that call's minute, or with the time left blank" {
  tab = missing_since_wednesday()
  say_home_for_good(tab)
  if each(false, true) { say_it_came(tab, 3, "19:00") } else { tab.click("No") }
  tab.click("Log the call")
  expect headline(tab) == "The team is home" and not is_alarmed(tab)
}

test "the last check-in is refused as having come before a call from the river" {
  thursday = office_on(4, 19)
  log_from(thursday, 4, "Village")
  noon = in_march(thursday, 5, 12)
  say_the_bend(noon)
  for step in ["No", "Log the call"] { noon.click(step) }
  tab = in_march(noon, 5, 16)
  tab.type(where_field, "At Base")
  say_it_came(tab, 5, "11:30")
  tab.click("Yes")
  expect_homecoming_refused(tab, "Fri 5 Mar, 12:00, from 60 km past Base toward Village")
  say_it_came(tab, 5, "14:30")
  for step in ["Yes", "Log day 5's check-in"] { tab.click(step) }
  expect headline(tab) == "The team is home" and not is_alarmed(tab)
}

test "after a call for help from the river, or with only a note, more calls can still be logged" {
  morning = office_on(1, 11)
  has_point = each(true, false)
  if has_point { say_the_bend(morning) } else { say_elsewhere(morning, "Adrift") }

  for step in ["It needs help", "Log the call"] { morning.click(step) }
  tab = in_march(morning, 1, 12)
  say_home_for_good(tab)
  say_it_came(tab, 1, "10:00")
  whereabouts = if has_point { "from 60 km past Base toward Village" } else { "saying “Adrift”" }
  expect_homecoming_refused(tab, "Mon 1 Mar, 11:00, {whereabouts}")
  say_the_bend(tab)
  for step in ["Clear the time", "Log the call"] { tab.click(step) }
  expect call_log(tab).size == 2 and is_alarmed(tab)
}

test "a call from the base stops counting as one once an amendment has renamed the base" {
  morning = office_on(1, 7)
  morning.type(where_field, "At Base")
  morning.click("Log the call")
  tab = in_march(morning, 1, 12)
  say_home_for_good(tab)
  say_it_came(tab, 1, "06:00")
  expect complaints(tab) == [] and not tab.is_disabled("Log the call")

  for step in ["Form", "Edit Base"] { tab.click(step) }
  tab.type("Name", "Station")
  for step in ["Save", "File this plan", "Amend"] { tab.click(step) }
  tab.type(where_field, "At Station")
  tab.click("It's home for good")
  say_it_came(tab, 1, "06:00")
  expect tab.is_disabled("Log the call")
  expect complaints(tab)
    == ["The team can't have been home by then, since it called on Mon 1 Mar, 07:00, from Base."]
  say_it_came(tab, 1, "07:00")
  tab.click("Log the call")
  expect headline(tab) == "The team is home"
}

test "of two calls in one minute, the refusal goes by the second, and the log doesn't" {
  tab = office_on(1, 11)
  wait(20s)
  say_elsewhere(tab, "Adrift")
  for step in ["It needs help", "Log the call"] { tab.click(step) }
  say_the_bend(tab)
  say_it_came(tab, 1, "11:00")
  tab.click("Log the call")
  expect call_log(tab)[0].ends_with("from 60 km past Base toward Village")
  say_home_for_good(tab)
  say_it_came(tab, 1, "10:00")
  expect_homecoming_refused(tab, "Mon 1 Mar, 11:00, saying “Adrift”")
}

test "the refusal fits a phone, however long a word the call's note has" {
  set_time_limit(120s)
  tab = office_on(1, 11)
  tab.resize(360, 740)
  tab.type(where_field, "Somewhere else")
  tab.paste("Where it is, and anything that it said", "Adrift".repeat(15))
  tab.click("Log the call")
  say_home_for_good(tab)
  say_it_came(tab, 1, "10:00")
  expect complaints(tab).size == 1 and not tab.overflows_horizontally(css("html"))
}
