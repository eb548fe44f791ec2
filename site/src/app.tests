import test_tabs { css, open_tab }
import ./driving { enter, fuel_field, open_with, passes, problems, say_past }
import ./rules/fixtures { march_trip, small_trip }
import ./rules/plan { Plan, clock_at }

with test_tabs

test "the first visit shows the example, with its two faults" {
  tab = open_tab("/")
  expect tab.texts(css(".verdict h2")) == ["2 things to mend before you go"]
  expect problems(tab).size == 2
}

test "problems of many kinds are listed together, in a set order" {
  var trip = Plan { ..march_trip(), starting_fuel: 250, reserve: 10, device: "" }
  trip.crew[1].kg = 0
  (trip.days[0].departure, trip.days[2].check_in) = (clock_at(6, 0), clock_at(0, 0))
  expect problems(open_with(trip)) == [
    "250 L won't fit in the containers",
    "Day 1 starts in the dark, at 06:00",
    "There's no way to reach the team",
    "A reserve of 10 L is less than one hour's burn",
    "Rui weighs 0 kg",
    "Day 3's check-in is before sunrise, at 00:00",
  ]
}

test "a change is kept after a reload, and can be undone and redone before it" {
  tab = open_with(small_trip())
  expect passes(tab) and tab.is_disabled("Undo")
  tab.click("Boat and fuel")
  enter(tab, "Reserve", "25")
  expect not passes(tab)
  tab.click("Undo")
  expect passes(tab) and tab.value("Reserve") == "20" and tab.is_disabled("Undo")
  tab.click("Redo")
  tab.reload()
  expect problems(tab) == ["Fuel falls into the reserve on day 3, between Village and Base"]
}

test "Undo can't erase what another tab did" {
  (first, second) = (open_with(small_trip()), open_tab("/"))
  first.click("Boat and fuel")
  second.click("Boat and fuel")
  enter(first, "Reserve", "21")
  enter(second, "Aboard at the start", "118")
  expect first.value("Aboard at the start") == "118" and second.value("Reserve") == "21"
  expect first.is_disabled("Undo")
}

// A test can't kill its browser, so this only sees that both are where the browser guards them.
test "the form and the filed plan are saved in the area that outlasts a crash" {
  tab = open_with(small_trip())
  enter(tab, "Trip name", "Soil survey")
  tab.click("File this plan")
  expect (tab.stored(:unsent, each("plan", "watch")) else "").contains("Soil survey")
}

test "a damaged save is reported" {
  tab = open_tab("/")
  notice = "The saved plan couldn't be read, so this is the example."
  expect not tab.is_visible(notice)
  tab.store(:unsent, "plan", "\{")
  tab.reload()
  expect tab.is_visible(notice)
}

test "README.md's example runs as shown, from mending the first visit's trip to logging a call" {
  tab = open_tab("/")
  tab.click("Fuel at Vila Aurora is confirmed")
  tab.click("Days")
  enter(tab, "Leave at, day 2", "08:00")
  expect passes(tab) and tab.texts(css(".forest dd")) == ["7", "470 km", "262 L"]
  expect tab.is_visible("The team can turn back anywhere") and tab.is_visible("lowest 91 L")
  tab.click("Trip plan")
  expect tab.texts(css(".legs tbody td")).last() == "113 L"
  for step in ["Form", "File this plan"] { tab.click(step) }
  (upland, lake) = ("Castanhal plot", "Lago Preto plot")
  starts = ["Tefé station", "Vila Aurora", upland, upland, upland, lake, lake]
  expect tab.texts(css(".entry .begin > strong")) == starts.map(place => "Begin at {place}")

  for (liters, decision) in [("200", "Carry on"), ("150", "Turn back")] {
    say_past(tab, 20, "Boca do Japurá", "Vila Aurora")
    tab.type(fuel_field, liters)
    tab.click("Log the call")
    expect tab.texts(css(".advice :is(h2, strong)")) == [
      decision,
      "Going on takes 156 L with the reserve.",
      "Going home takes 53 L with the reserve.",
    ]
  }
}

test "clicking and typing at random never breaks the page" {
  set_time_limit(120s)
  tab = open_tab("/")
  tab.click(each("River", "Days", "Boat and fuel", "Team"))
  tab.run_random_steps(60)
}

test "every screen fits a phone" {
  set_time_limit(120s)
  tab = open_tab("/")
  tab.resize(360, 740)
  for screen in ["River", "Days", "Boat and fuel", "Team", "Trip plan", "Home office"] {
    tab.click(screen)
    expect not tab.overflows_horizontally(css("html"))
  }
}
