import json
import test_tabs { BrowserTab, css, open_blank_tab }
import ../driving { enter, open_with, passes, problems }
import ../rules/fixtures { small_trip, trip_with_stop }
import ../rules/plan { Container, Plan }
import ../rules/river { FuelStop }

with test_tabs

fn open_form() -> BrowserTab {
  tab = open_with(small_trip())
  tab.click("Boat and fuel")
  tab
}

test "taking away a container leaves fuel that doesn't fit" {
  tab = open_form()
  expect tab.is_visible("Together they hold 120 L.")
  enter(tab, "Container 1 count", "5")
  expect problems(tab)[0] == "120 L won't fit in the containers"
  tab.click("Add a container")
  enter(tab, "Container 2 size", "20")
  expect passes(tab)
  tab.click("Remove container 1")
  expect tab.is_visible("Together they hold 20 L.")
}

test "cargo adds to the load" {
  tab = open_form()
  tab.click("Add cargo")
  enter(tab, "Cargo 2 weight", "401")
  expect tab.texts(css(".weight"))
    == ["801 of 800 kg at the start: crew 140, cargo 571, full containers 90"]
  expect problems(tab).has("The boat is overloaded from day 1")
  tab.click("Remove cargo 1")
  expect tab.value("Cargo 1 weight") == "401"
}

test "a figure that makes no sense is turned down" {
  tab = open_form()
  for typed in ["-5", "lots", "", "2.5"] {
    enter(tab, "Reserve", typed)
    expect tab.value("Reserve") == "20"
  }

  enter(tab, "Fuel burn", "0")
  expect tab.value("Fuel burn") == "10.0" and tab.is_disabled("Undo")
}

test "each of the boat's figures has its own effect" {
  for (field, typed, problem) in [
    ("Fuel burn", "10.5", "Fuel falls into the reserve on day 3, between Village and Base"),
    ("Speed when empty", "5", "The boat makes no headway between Base and Village on day 1"),
    ("Speed at full load", "8", "Fuel falls into the reserve on day 3, between Village and Base"),
    ("Full load", "399", "The boat is overloaded from day 1"),
  ] {
    tab = open_form()
    enter(tab, field, typed)
    expect problems(tab).has(problem)
    tab.close()
  }
}

test "the time at a fuel stop delays the arrival" {
  tab = open_with(trip_with_stop(120, FuelStop { outward: 10, homeward: 0, is_confirmed: true }))
  tab.click("Boat and fuel")
  enter(tab, "Time at a fuel stop", "45")
  tab.click("Days")
  expect tab.texts(css(".totals strong"))[0] == "Arrives 13:45"
}

test "every count, and a size or weight of four digits, can be read in full" {
  set_time_limit(120s)
  containers: List<Container> = [Container { count: 12, liters: 1000 }, Container { count: 999 }]
  tab = open_blank_tab()
  if each(false, true) { tab.add_touch_screen() }
  tab.visit("/")
  tab.store(:unsent, "plan", json.encode(Plan { ..small_trip(), containers }))
  tab.click("Boat and fuel")
  enter(tab, "Cargo 1 weight", "2000")
  expect (tab.value("Container 1 count"), tab.value("Container 2 count")) == ("12", "999")
  for width in [320, 390, 1280] {
    tab.resize(width, 800)
    expect not tab.overflows_horizontally(css(".lines .input input"))
    expect not tab.overflows_horizontally(css("html"))
  }
}
