import test_tabs { BrowserTab, css }
import ../driving {
  call_log, enter, filed, fuel_field, in_march, log_from, office_on, open_with, passes, say_it_came,
  say_past, say_the_bend, search_route, where_field,
}
import ../rules/fixtures { march_trip, stocked_march_trip }
import ../rules/plan { Plan }
import ../rules/river { FuelStop }

with test_tabs

fn advice(tab: BrowserTab) -> List<Text> { tab.texts(css(".advice :is(h2, strong)")) }

fn counted_on(tab: BrowserTab) -> List<Text> { tab.texts(css(".advice .supplies")) }

fn arrival(tab: BrowserTab) -> List<Text> { tab.texts(css(".advice .arrival")) }

fn said(decision: Str, going_on: Int, going_home: Int) -> List<Text> {
  [
    decision,
    "Going on takes {going_on} L with the reserve.",
    "Going home takes {going_home} L with the reserve.",
  ]
}

fn log_with(tab: BrowserTab, liters: Int) {
  tab.type(fuel_field, "{liters}")
  tab.click(css(".call button.primary"))
}

const no_fuel = "It counts on no fuel on the way."

test "each call from the bend gets the advice for its liters" {
  tab = office_on(1, 11)
  for (liters, decision) in [
    (205, "Carry on"), (183, "Carry on"), (182, "Turn back"), (59, "Turn back"),
    (58, "No safe way home"),
  ] {
    say_the_bend(tab)
    log_with(tab, liters)
    expect advice(tab) == said(decision, 183, 59) and counted_on(tab) == [no_fuel, no_fuel]
    expect arrival(tab) == ["Going on at once, the team would reach Village at 13:00."]
  }

  expect tab.is_visible("From 60 km past Base toward Village, with 58 L, as of Mon 1 Mar, 11:00.")
}

test "a late call is warned of sunset and the check-in, unless it's the check-in itself" {
  tab = office_on(1, 17, 30)
  is_check_in = each(false, true)
  say_the_bend(tab)
  tab.click(if is_check_in { "Yes" } else { "No" })
  log_with(tab, 205)
  expect advice(tab) == said("Carry on", 183, 59)
  expect arrival(tab).join(" ")
    == if is_check_in {
      ""
    } else {
      "Going on at once, the team would reach Village at 19:30. That's after sunset, at 18:36. That's after the check-in, at 19:00."
    }
}

test "each way names the confirmed fuel that it counts on" {
  morning = in_march(filed(stocked_march_trip(true)), 1, 11)
  say_the_bend(morning)
  log_with(morning, 205)
  expect advice(morning) == said("Carry on", 113, 59)
  expect counted_on(morning)
    == ["It counts on 40 L at Village on day 2, and 30 L at Village on day 5.", no_fuel]

  evening = in_march(morning, 1, 19)
  evening.type(fuel_field, "180")
  log_from(evening, 1, "Village")
  expect advice(evening) == said("Carry on", 131, 75)
  expect counted_on(evening) == ["It counts on 30 L at Village on day 5.", no_fuel]

  tab = in_march(evening, 2, 9)
  say_past(tab, 30, "Village", "Plot")
  log_with(tab, 100)
  expect advice(tab) == said("Turn back", 114, 57)
  expect counted_on(tab)
    == ["It counts on 30 L at Village on day 5.", "It counts on 30 L at Village."]
}

test "going home counts on the fuel for the way back, at the turning point and beyond it" {
  var trip = Plan { ..march_trip(), starting_fuel: 160 }
  trip.river.reaches[0].to.fuel = FuelStop { outward: 0, homeward: 30, is_confirmed: true }
  trip.river.reaches[1].to.fuel = FuelStop { outward: 60, homeward: 0, is_confirmed: true }
  form = open_with(trip)
  expect passes(form) and form.is_visible("Turning point: 63 km past Village toward Plot, on day 2")
  form.click("File this plan")
  monday = in_march(form, 1, 19)
  log_from(monday, 1, "Village")

  tab = in_march(monday, 2, 9)
  say_past(tab, 63, "Village", "Plot")
  log_with(tab, 70)
  expect advice(tab) == said("Carry on", 50, 70)
  expect counted_on(tab)[1] == "It counts on 30 L at Village."
  say_past(tab, 26, "Plot", "Village")
  log_with(tab, 69)
  expect advice(tab) == said("Carry on", 50, 71)
}

test "a working day's advice changes at its check-in, and a call with no liters leaves none" {
  var trip = march_trip()
  (trip.days[2].engine_hours, trip.days[2].samples) = (1, 200)
  tuesday = in_march(filed(trip), 2, 19)
  log_from(tuesday, 2, "Plot")
  noon = in_march(tuesday, 3, 12)
  noon.type(where_field, "At Plot")
  log_with(noon, 120)
  expect advice(noon) == said("Turn back", 128, 117)
  expect arrival(noon) == ["The team is already at Plot."]

  tab = in_march(noon, 3, 19)
  tab.type(fuel_field, "120")
  log_from(tab, 3, "Plot")
  expect advice(tab) == said("Carry on", 117, 117) and arrival(tab) == []
  tab.type(where_field, "At Plot")
  tab.click("Log the call")
  expect advice(tab) == []
}

// Day 3 has 350 kg of samples, and only Monday's check-in has come.
fn silent_until(day: Size, hour: Int) -> BrowserTab {
  var trip = march_trip()
  trip.days[2].samples = 350
  monday = in_march(filed(trip), 1, 19)
  log_from(monday, 1, "Village")
  in_march(monday, day, hour)
}

test "after missed check-ins, the advice has the samples that are aboard by the day of the call" {
  tab = silent_until(4, 8)
  for (liters, decision) in [(110, "No safe way home"), (118, "Carry on")] {
    say_past(tab, 10, "Plot", "Village")
    tab.click("No")
    log_with(tab, liters)
    expect advice(tab) == said(decision, 118, 118)
    expect tab.is_visible("That's to day 4's camp at Village, and the rest as planned.")
    expect arrival(tab) == ["Going on at once, the team would reach Village at 11:19."]
    expect tab.has_text(css(".watch hgroup", showing: "Overdue"), "overdue since Tue 2 Mar, 21:00")
  }
}

test "that's the day on which the call came, and not the one on which it's logged" {
  tab = silent_until(4, 8)
  say_past(tab, 10, "Plot", "Village")
  say_it_came(tab, 2, "11:00")
  log_with(tab, 110)
  expect advice(tab) == said("Turn back", 129, 107)
}

test "just after midnight the team is heading for the new day's camp, and just before it isn't" {
  tab = office_on(2, 0, 10)
  is_before_midnight = each(false, true)
  say_the_bend(tab)
  if is_before_midnight { say_it_came(tab, 1, "23:59") }
  tab.click("No")
  log_with(tab, 205)
  expect advice(tab) == said("Carry on", 183, 59)
  expect arrival(tab).join(" ")
    == if is_before_midnight {
      "Going on at once, the team would reach Village at 01:59 next day. That's after sunset, at 18:36. That's after the check-in, at 19:00."
    } else {
      "Going on at once, the team would reach Plot at 07:09."
    }
}

test "a call after the trip's last day gets that day's advice, with no time of arrival" {
  tab = silent_until(6, 8)
  say_the_bend(tab)
  tab.click("No")
  log_with(tab, 60)
  expect advice(tab) == said("No safe way home", 63, 63) and arrival(tab) == []
}

test "after a missed check-in, the advice doesn't count on fuel that the team has passed" {
  tab = in_march(filed(stocked_march_trip(true)), 2, 9)
  say_past(tab, 30, "Village", "Plot")
  tab.click(each("No", "Yes"))
  log_with(tab, 50)
  expect advice(tab) == said("No safe way home", 114, 57)
  expect counted_on(tab)
    == ["It counts on 30 L at Village on day 5.", "It counts on 30 L at Village."]
  expect arrival(tab) == ["Going on at once, the team would reach Plot at 12:00."]
}

test "a way that full containers wouldn't cover says so" {
  var trip = march_trip()
  (trip.days[0].destination, trip.days[1].destination, trip.days[2].destination) = (none, 1, 2)
  tab = in_march(filed(trip), 1, 11)
  tab.type(where_field, "At Plot")
  log_with(tab, 240)
  expect advice(tab) == [
    "Turn back",
    "Going on: no amount of fuel would do.",
    "Going home takes 111 L with the reserve.",
  ]
}

// It's 11:00 on Monday, and the team has called from the bend with 205 L.
fn heard_from_the_bend() -> BrowserTab {
  tab = office_on(1, 11)
  say_the_bend(tab)
  log_with(tab, 205)
  tab
}

const copy_button = "Copy the filed plan to the form"

test "the filed plan is copied to the form in one step, and the advice follows its amendment" {
  tab = heard_from_the_bend()
  expect not tab.is_visible(copy_button)
  for step in [
    "Form",
    "New plan",
    "Blank plan",
    "Replace",
    each("Form", "Home office"),
    copy_button,
  ] {
    tab.click(step)
  }

  expect tab.value("Trip name") == "March trip" and tab.is_visible("Filed")
  tab.click("Undo")
  expect tab.value("Trip name") == "" and not tab.is_visible("Filed")
  tab.click("Redo")
  expect tab.value("Trip name") == "March trip" and tab.is_visible("Filed")

  tab.click("Days")
  enter(tab, "Engine time, day 3", "2")
  for step in ["File this plan", "Amend"] { tab.click(step) }
  expect advice(tab) == said("Carry on", 205, 59)
}

test "a call whose leg is amended to another length keeps its words, and gets no advice" {
  tab = heard_from_the_bend()
  expect tab.count(css(".mark")) == 1
  for step in ["Form", "Edit Village"] { tab.click(step) }
  tab.type("Distance by river", "110")
  for step in ["Save", "File this plan", "Amend"] { tab.click(step) }
  expect advice(tab) == [] and tab.count(css(".mark")) == 0
  expect tab.has_text(css(".watch"), "no mark and no advice")
  expect call_log(tab)
    == ["Not a check-in, heard Mon 1 Mar, 11:00, from 60 km past Base toward Village, with 205 L"]
  expect search_route(in_march(tab, 1, 21))[0] == "Begin at 60 km past Base toward Village"
}
