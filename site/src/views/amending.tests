// Filing another plan while a team is away.
import json
import test_tabs { BrowserTab, css, open_tab, wait }
import ../driving {
  call_log, dialog_buttons, file_with_another_day, filed, headline, is_alarmed, log_from,
  log_from_elsewhere, reopened_at, search_route, where_field,
}
import ../rules/fixtures { march_trip }
import ../rules/plan { Plan, clock_at }

with test_tabs

// The March trip is filed, day 2's check-in is logged from Plot, and it's 09:00 on day 3.
fn at_the_plot() -> BrowserTab {
  evening = reopened_at(filed(march_trip()), march_trip(), 2, 19, 0)
  log_from(evening, 2, "Plot")
  reopened_at(evening, march_trip(), 3, 9, 0)
}

test "a day that's added in mid-trip starts no search, and the calls are kept" {
  tab = at_the_plot()
  file_with_another_day(tab)
  tab.click("Amend")
  if each(false, true) {
    tab.reload()
    tab.click("Home office")
  }

  expect call_log(tab) == ["Day 2, heard Tue 2 Mar, 19:00, from Plot"] and not is_alarmed(tab)
  expect headline(tab) == "Next check-in in 10 h" and tab.count(css(".entry")) == 6
  expect tab.is_visible("Marta expects a call from Plot on Wed 3 Mar, 19:00 UTC−4.")

  night = reopened_at(tab, march_trip(), 3, 20, 59)
  expect not is_alarmed(night)
  wait(70s)
  expect night.is_visible("The team missed day 3's check-in, and is overdue.")
  expect search_route(night) == ["Begin at Plot"]
}

// Day 2 becomes work at Village, and day 3 the travel to Plot.
fn file_a_day_later(tab: BrowserTab) {
  for step in ["Form", "Days"] { tab.click(step) }
  tab.type("Plan for day 2", "Work at Village")
  tab.type("Plan for day 3", "Travel to Plot")
  tab.click("File this plan")
}

test "a plan that moves a night that the team has called from can only replace the filed one" {
  tab = at_the_plot()
  before = tab.stored(:unsent, "watch")
  file_a_day_later(tab)
  expect dialog_buttons(tab) == ["Cancel", "Replace"]
  expect tab.has_text(css("dialog"), "since night 2 has changed from Plot to Village.")
  tab.click("Cancel")
  expect tab.stored(:unsent, "watch") == before
}

test "it can amend it if that call came from somewhere else" {
  evening = reopened_at(filed(march_trip()), march_trip(), 2, 19, 0)
  log_from_elsewhere(evening, 2, "Still at Village")
  tab = reopened_at(evening, march_trip(), 3, 9, 0)
  file_a_day_later(tab)
  expect dialog_buttons(tab) == ["Cancel", "Replace", "Amend"]
  tab.click("Amend")
  expect tab.is_visible("Marta expects a call from Plot on Wed 3 Mar, 19:00 UTC−4.")
}

test "a team that was said to be at one camp isn't logged at another, after an amendment" {
  tab = reopened_at(filed(march_trip()), march_trip(), 2, 19, 0)
  tab.type(where_field, "At Plot")
  tab.click("Yes")
  other = open_tab("/")
  file_a_day_later(other)
  other.click("Amend")
  expect tab.value(where_field) == "" and tab.is_disabled("Log the call")
}

test "the question says what else stops an amendment" {
  trip = march_trip()
  tab = reopened_at(filed(trip), trip, 3, 19, 0)
  log_from_elsewhere(tab, 3, "Village")
  (draft, reason) = each(
    (Plan { ..trip, start: trip.date_of(1) }, "the first day has changed"),
    (Plan { ..trip, zone: :eastern }, "the clock has changed"),
    (
      Plan { ..trip, days: trip.days[..2] + trip.days[4..] },
      "the new plan leaves no check-in unanswered",
    ),
  )
  var sound = draft
  for edit day in sound.days {
    (day.departure, day.check_in) = (clock_at(8, 0), clock_at(19, 0))
  }

  tab.store(:unsent, "plan", json.encode(sound))
  for step in ["Form", "File this plan"] { tab.click(step) }
  expect dialog_buttons(tab) == ["Cancel", "Replace"]
  expect tab.has_text(css("dialog"), "It can't be amended, since {reason}.")
}

test "Replace starts a new watch even where Amend is offered, and Escape does neither" {
  tab = at_the_plot()
  before = tab.stored(:unsent, "watch")
  file_with_another_day(tab)
  tab.press("escape")
  expect dialog_buttons(tab) == [] and tab.stored(:unsent, "watch") == before
  for step in ["File this plan", "Replace"] { tab.click(step) }
  expect tab.count(css(".calls li")) == 0 and tab.count(css(".entry")) == 6
}

test "a late team's calls are kept when it's given another night, and that night's is still expected" {
  trip = march_trip()
  thursday = reopened_at(filed(trip), trip, 4, 19, 0)
  log_from(thursday, 4, "Village")
  morning = reopened_at(thursday, trip, 5, 11, 5)
  log_from_elsewhere(morning, 5, "Engine trouble")
  noon = reopened_at(morning, trip, 5, 12, 0)
  log_from_elsewhere(noon, 5, "Back at Village")
  logged = call_log(noon)
  for step in ["Form", "Days"] { noon.click(step) }
  noon.type("Plan for day 5", "Work at Village")
  noon.click("Add a day of travel")
  noon.type("Check in at, day 5", "19:00")
  for step in ["File this plan", "Amend"] { noon.click(step) }
  expect logged.size == 3 and call_log(noon) == logged
  expect headline(noon) == "Next check-in in 7 h"

  tab = reopened_at(noon, trip, 5, 16, 59)
  expect not tab.is_visible("Is this day 5's check-in?")
  wait(70s)
  expect tab.is_visible("Is this day 5's check-in?")
  night = reopened_at(tab, trip, 5, 20, 59)
  expect not is_alarmed(night)
  wait(70s)
  expect night.is_visible("The team missed day 5's check-in, and is overdue.")
  log_from(night, 5, "Village")
  expect night.is_visible("Marta expects a call from Base on Sat 6 Mar, 13:00 UTC−4.")
}
