import test_tabs { BrowserTab, css }
import ../driving { enter, open_with, passes, problems }
import ../rules/fixtures { march_trip, small_trip }
import ../rules/plan { clock_at }

with test_tabs

fn open_days() -> BrowserTab {
  tab = open_with(small_trip())
  tab.click("Days")
  tab
}

fn nights(tab: BrowserTab) -> List<Text> { tab.texts(css(".day footer")) }

test "each day shows its arrival, distance, fuel and night" {
  tab = open_days()
  expect tab.texts(css(".totals"))
    == ["Arrives 13:00 · 90 km · 60 L", "Arrives 10:36 · 90 km · 36 L"]
  expect nights(tab) == ["Night 1 at Plot", "Night 2 at Plot", "Home at Base"]
  expect tab.texts(css(".day h4 small")) == ["Thu 11 Feb", "Fri 12 Feb", "Sat 13 Feb"]
}

test "a late start is drawn running into the dark" {
  tab = open_days()
  enter(tab, "Leave at, day 1", "14:00")
  expect problems(tab)[0] == "Day 1 reaches Plot in the dark, at 20:00"

  // Only the second leg is dark. It runs from 18:00, three quarters of the way along, to 20:00.
  expect tab.attribute(css(".leg.in-dark"), "style") == "left: 75%; right: 16.67%;"
}

test "the date and the clock move the daylight" {
  tab = open_days()
  expect tab.texts(css(".sun"))[0] == "Daylight 06:08 to 18:20"
  tab.type("Clock", "UTC−3: Pará, Amapá")
  expect tab.texts(css(".sun"))[0] == "Daylight 07:08 to 19:20"
  expect problems(tab)[0] == "Day 1 starts in the dark, at 07:00"
  enter(tab, "First day", "2027-11-03")
  expect passes(tab)
}

test "a working day follows the team to another camp" {
  tab = open_days()
  tab.type("Plan for day 1", "Travel to Village")
  expect nights(tab) == ["Night 1 at Village", "Night 2 at Village", "Home at Base"]
}

test "engine time and samples on a working day count against the fuel" {
  tab = open_days()
  enter(tab, "Engine time, day 2", "0.4")
  expect passes(tab)
  enter(tab, "Samples, day 2", "400")
  expect tab.texts(css(".totals"))[1] == "Arrives 11:18 · 90 km · 44 L" and not passes(tab)
}

test "days can be added and removed, and the trip has to end at home" {
  tab = open_days()
  tab.click("Add a day after day 1")
  tab.click("Remove day 4")
  expect nights(tab)
    == ["Night 1 at Plot", "Night 2 at Plot", "Still at Plot, with no way home planned"]
  expect problems(tab) == ["The plan ends at Plot"]
  tab.click("Add a day of travel")
  expect nights(tab).last() == "Home at Base" and passes(tab)
}

test "a day can be moved" {
  tab = open_days()
  tab.focus(css(".days > li:nth-child(2) > button"))
  for key in ["space", "up", "space"] { tab.press(key) }
  expect nights(tab) == ["Night 1 at Base", "Night 2 at Plot", "Home at Base"]
}

test "a date can be typed a digit at a time, though each digit is saved" {
  tab = open_days()
  tab.focus("First day")
  for key in ["0", "3", "1", "5", "2", "0", "2", "8"] { tab.press(key) }
  tab.focus("Trip name")
  expect tab.value("First day") == "2028-03-15"
  expect tab.texts(css(".day h4 small"))[0] == "Wed 15 Mar"
}

test "the check-in is marked on the bar, and can't come before the arrival" {
  tab = open_days()
  enter(tab, "Check in at, day 1", "12:00")
  expect tab.attribute(css(".days > li:first-child .call"), "style") == "left: 50%;"
  expect problems(tab) == ["Day 1's check-in comes before the team arrives"]
}

test "a check-in before sunrise fails the plan, and is told how to say midnight" {
  tab = open_with(march_trip())
  tab.click("Days")
  for (clock, is_fine) in [
    ("00:00", false), ("07:00", true), ("06:00", false), ("23:59", true), ("06:26", false),
    ("06:27", true),
  ] {
    enter(tab, "Check in at, day 3", clock)
    expect passes(tab) == is_fine and tab.is_enabled("File this plan") == is_fine
    if is_fine { continue }
    expect tab.texts(css(".verdict .problem :is(strong, small)")) == [
      "Day 3's check-in is before sunrise, at {clock}",
      "The sun rises at 06:27, so call no earlier. For midnight, enter 23:59.",
    ]
  }
}

test "of check-ins at 23:00 and at 00:30 the next day, only the second fails" {
  var trip = march_trip()
  trip.days = [trip.days[0], trip.days[2], trip.days[4]]
  (trip.days[0].check_in, trip.days[1].check_in) = (clock_at(23, 0), clock_at(0, 30))
  expect problems(open_with(trip)) == ["Day 2's check-in is before sunrise, at 00:30"]
}
