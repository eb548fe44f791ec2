// Whether the team is expected, due or overdue, and which calls change that.
import test_tabs { css, wait }
import ../driving {
  call_log, filed, headline, in_march, is_alarmed, log_from, log_from_elsewhere, office_on,
  reopened_at, search_route, tomorrows_trip, where_field,
}

with test_tabs

test "an open page goes from waiting to due to overdue, and says so on every screen" {
  trip = Plan { ..tomorrows_trip(), grace_minutes: 3 }
  tab = reopened_at(filed(trip), trip, 1, 17, 58)
  expect headline(tab) == "Next check-in in 2 min"
  wait(130s)
  expect headline(tab) == "Day 1's check-in is due" and not is_alarmed(tab)
  expect tab.is_visible("Try the team on: Satellite phone. It's overdue in 3 min.")
  tab.click("Form")
  wait(160s)
  expect not is_alarmed(tab)
  wait(20s)
  tab.click("Where to look")
  expect headline(tab) == "Overdue: start the search"
  expect tab.texts(css(".watch hgroup p")) == [
    "The team has been overdue since {words.date(trip.start)}, 18:03 UTC−4. Marta expected its call.",
  ]
  expect search_route(tab) == ["Begin at Base", "Village", "Plot"]
}

test "a call in the morning can't stand for the evening's" {
  trip = tomorrows_trip()
  tab = reopened_at(filed(trip), trip, 1, 15, 59)
  expect not tab.is_visible("Is this day 1's check-in?")
  wait(70s)
  log_from(tab, 1, "Plot")
  expect headline(tab) == "Next check-in in 26 h" and tab.count(css(".call fieldset")) == 0
}

test "a team that rings from the river on its last day is missed if it doesn't get back" {
  trip = tomorrows_trip()
  afternoon = reopened_at(filed(trip), trip, 3, 16, 0)
  log_from_elsewhere(afternoon, 3, "Below Village, with engine trouble")
  expect headline(afternoon) == "Next check-in in 2 h"

  night = reopened_at(afternoon, trip, 3, 20, 0)
  expect headline(night) == "Overdue: start the search" and is_alarmed(night)
  log_from_elsewhere(night, 3, "Paddling")
  expect night.is_visible("The team has called, but isn't back at the base, and is overdue.")
  expect call_log(night)[0].ends_with("20:00, away from the planned place: Paddling")
  expect night.is_disabled("Log the call")
  log_from(night, 3, "Base")
  night.reload()
  night.click("Home office")
  expect headline(night) == "The team is home" and night.count(css(".calls li")) == 3
}

test "an earlier call doesn't pass for the last day's check-in, in the alarm's words" {
  thursday = office_on(4, 19)
  log_from(thursday, 4, "Village")
  thursday.type(where_field, "At Village")
  thursday.click("Log the call")
  expect in_march(thursday, 5, 15).is_visible("The team missed day 5's check-in, and is overdue.")
}
