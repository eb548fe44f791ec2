// A call for help, from when it's logged until its alarm is ended.
import test_tabs { BrowserTab, css, open_tab }
import ../driving {
  alarms, call_log, file_with_another_day, filed, fuel_field, headline, in_march, log_from, marks,
  office_on, reopened_at, say_it_came, say_past, say_the_bend, search_route, stand_down, take_back,
  where_field,
}
import ../rules/fixtures { crowded_trip, many_branches, march_trip }
import ../rules/plan { Plan }

with test_tabs

const help = "The team has called for help."
const overdue = "The team missed day 1's check-in, and is overdue."

fn call_for_help(tab: BrowserTab) {
  say_the_bend(tab)
  for step in ["It needs help", "Log the call"] { tab.click(step) }
}

// It's 11:00 on Monday, and the team has just called for help from the bend.
fn adrift() -> BrowserTab {
  tab = office_on(1, 11)
  expect alarms(tab) == []
  call_for_help(tab)
  tab
}

test "a call for help raises the alarm at once, on every screen, and shows the search" {
  tab = adrift()
  expect search_route(tab) == ["Begin at 60 km past Base toward Village", "Base", "Village"]
  expect tab.is_visible(
    "It called for help on Mon 1 Mar, 11:00 UTC−4, from 60 km past Base toward Village."
  )
  for screen in ["Form", "Trip plan", "Home office"] {
    tab.click(screen)
    expect alarms(tab) == [help]
  }

  expect in_march(tab, 1, 13).is_visible("A boat without power could be 8 km downstream by now.")
}

test "the alarm outlasts a check-in, an amendment and a reload, until it's stood down" {
  evening = in_march(adrift(), 1, 19)
  log_from(evening, 1, "Village")
  file_with_another_day(evening)
  evening.click("Amend")
  tab = in_march(evening, 1, 19, 30)
  expect alarms(tab) == [help] and search_route(tab) == ["Begin at Village", "Plot"]
  before = tab.stored(:unsent, "watch")
  for step in ["Stand down", "Cancel"] { tab.click(step) }
  expect alarms(tab) == [help] and tab.stored(:unsent, "watch") == before
  stand_down(tab)
  expect alarms(tab) == [] and search_route(tab) == []
  expect call_log(tab)[1]
    == "Not a check-in, heard Mon 1 Mar, 11:00, from 60 km past Base toward Village, needs help (stood down Mon 1 Mar, 19:30)"
}

test "a check-in still falls overdue, and standing down doesn't answer it" {
  tab = in_march(adrift(), 1, 21, 30)
  expect alarms(tab) == [help, overdue]
  stand_down(tab)
  expect alarms(tab) == [overdue] and search_route(tab)[0].starts_with("Begin at 60 km")
}

test "a check-in that asks for help answers the check-in, and raises the alarm" {
  tab = office_on(1, 19)
  tab.click("It needs help")
  log_from(tab, 1, "Village")
  expect alarms(in_march(tab, 1, 22)) == [help]
}

test "a yes doesn't stand down a call for help that came after the question" {
  tab = adrift()
  tab.click("Stand down")
  other = open_tab("/")
  other.click("Home office")
  call_for_help(other)
  tab.click("Stand it down")
  expect alarms(tab) == [help] and alarms(other) == [help]
}

test "getting home ends the alarm, unless that call asks for help too" {
  tab = in_march(adrift(), 1, 15)
  needs_help = each(false, true)
  tab.type(where_field, "At Base")
  if needs_help { tab.click("It needs help") }
  for step in ["It's home for good", "Log the call"] { tab.click(step) }
  expect alarms(tab).has(help) == needs_help and search_route(tab) == []
  take_back(tab)
  expect alarms(tab) == [help]
}

test "a homecoming that's logged late only ends a call for help that didn't come after it" {
  (place, came, is_ended) =
    each(("Base", "10:59", false), ("Base", "11:00", true), ("Village", "11:00", true))
  morning = office_on(1, 11)
  morning.type(where_field, "At {place}")
  for step in ["It needs help", "Log the call"] { morning.click(step) }
  tab = in_march(morning, 1, 14)
  tab.type(where_field, "At Base")
  say_it_came(tab, 1, came)
  for step in ["It's home for good", "Log the call"] { tab.click(step) }
  expect tab.is_visible("The team is home") and alarms(tab).has(help) != is_ended
  if is_ended {
    expect search_route(tab) == []
    return
  }

  expect search_route(tab) == ["Begin at Base", "Base", "Village"]
  expect tab.is_visible("A boat without power could be 12 km downstream by now.")
  stand_down(tab)
  expect alarms(tab) == [] and search_route(tab) == []
}

test "a team that's home is searched for from its later call for help, until that's stood down" {
  early = office_on(1, 9)
  say_the_bend(early)
  early.click("Log the call")
  morning = in_march(early, 1, 11)
  morning.type(where_field, "At Base")
  for step in ["It needs help", "Log the call"] { morning.click(step) }
  tab = in_march(morning, 1, 12)
  tab.type(where_field, "At Base")
  say_it_came(tab, 1, "10:00")
  for step in ["It's home for good", "Log the call"] { tab.click(step) }
  expect tab.is_visible("The team is home") and tab.title().starts_with("Help needed")
  expect search_route(tab)[0] == "Begin at Base" and marks(tab) == ["Begin here"]
  expect tab.is_visible("A boat without power could be 4 km downstream by now.")

  stand_down(tab)
  expect alarms(tab) == [] and search_route(tab) == [] and marks(tab) == ["Latest call"]
  expect tab.title() == "River Fieldwork Travel Plan"
  take_back(tab)
  expect headline(tab) == "Next check-in in 7 h"
}

test "a call for help that's logged late raises the alarm, and the one that came last is named" {
  tab = in_march(adrift(), 1, 14)
  is_stood_down = each(false, true)
  if is_stood_down { stand_down(tab) }
  say_it_came(tab, 1, "10:00")
  call_for_help(tab)
  expect alarms(tab) == [help]
  expect tab.has_text(
    css(".watch"),
    "for help on Mon 1 Mar, {if is_stood_down { 10 } else { 11 }}:00",
  )
}

test "erasing the call or the watch ends the alarm, and the question says so" {
  tab = adrift()
  if each(false, true) {
    file_with_another_day(tab)
    expect tab.has_text(css("dialog"), "erasing the log ends that alarm")
    tab.click("Replace")
  } else {
    (button, yes) = each(("Take back", "Take it back"), ("End the watch", "End it"))
    tab.click(button)
    expect tab.has_text(css("dialog"), "for help")
    tab.click(yes)
  }

  expect alarms(tab) == []
}

test "a call for help before the first day, or long after the last, shows the search too" {
  trip = march_trip()
  (day, hour) = each((1, -2), (41, 9))
  later = Plan { ..trip, start: trip.date_of(3) }
  tab = reopened_at(filed(later), later, day, hour, 0)
  say_the_bend(tab)
  if day > 1 { tab.click("No") }
  for step in ["It needs help", "Log the call"] { tab.click(step) }
  expect alarms(tab)[0] == help
  expect search_route(tab)[..3] == ["Begin at 60 km past Base toward Village", "Base", "Village"]
}

test "the alarm, the advice and the form fit a phone, and random steps don't break them" {
  set_time_limit(120s)
  trip = Plan { ..crowded_trip(many_branches), starting_fuel: 240 }
  tab = in_march(filed(trip), 1, 17)
  tab.resize(360, 740)
  say_past(tab, 3, trip.river.name(1), trip.river.name(2))
  tab.type(fuel_field, "200")
  for step in ["It needs help", "No", "Log the call"] { tab.click(step) }
  say_past(tab, 300, trip.river.name(2), trip.river.name(1))
  expect tab.count(css(".advice")) == 1 and not tab.overflows_horizontally(css("html"))
  tab.run_random_steps(40)
}
