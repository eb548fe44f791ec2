import test_tabs { BrowserTab, css, open_tab, role }
import ../driving { open_with, passes, problems }
import ../rules/fixtures { small_trip, trip_with_stop }
import ../rules/river { FuelStop }

with test_tabs

fn legs(tab: BrowserTab) -> List<Text> { tab.texts(css(".places small"))[1..] }

fn complaint_on_saving(tab: BrowserTab) -> List<Text> {
  tab.click("Save")
  tab.texts(css("dialog .alert"))
}

test "confirming the fuel that a plan relies on makes it pass" {
  tab = open_with(trip_with_stop(100, FuelStop { outward: 40, homeward: 5, is_confirmed: false }))
  expect tab.is_visible("40 L out, 5 L back") and not passes(tab)
  tab.click("Fuel at Village is confirmed")
  expect passes(tab)
  tab.click("Fuel at Village is confirmed")
  expect not passes(tab)
}

test "a new place is only added once its form is complete" {
  tab = open_with(small_trip())
  tab.click("Add a place")
  expect complaint_on_saving(tab) == ["Give the place a name."]
  tab.type("Name", "\u{ad}")
  expect complaint_on_saving(tab) == ["Give the place a name."]
  tab.type("Name", " village ")
  expect complaint_on_saving(tab) == ["Another place has that name."]
  tab.type("Name", "Vil\u{200b}lage")
  expect complaint_on_saving(tab) == ["Another place has that name."]
  tab.type("Name", "Lake")
  expect complaint_on_saving(tab) == ["Enter the distance by river."]
  tab.type("Distance by river", "12")
  expect complaint_on_saving(tab) == ["Enter the current, or 0 for still water."]
  tab.type("Current", "1.5")
  tab.type("Fuel here", "Unconfirmed")
  expect complaint_on_saving(tab) == ["Enter how much fuel you'll take on."]
  tab.type("On the way back", "30")
  tab.type("Latitude", "-3.2")
  expect complaint_on_saving(tab) == ["Enter both the latitude and the longitude."]
  tab.type("Longitude", "-60.5")
  tab.type("Reached from", "Village")
  tab.type("The way out is", "downstream")
  tab.type("River", "Negro")
  expect complaint_on_saving(tab) == []
  expect legs(tab)[2..] == ["12 km downstream from Village · current 1.5 km/h · Negro"]
  expect tab.is_visible("0 L out, 30 L back") and not tab.is_checked("Fuel at Lake is confirmed")
}

test "an edit that's canceled changes nothing, and one that's saved is checked" {
  tab = open_with(small_trip())
  tab.click("Edit Plot")
  tab.type("Distance by river", "40")
  tab.press("escape")
  expect passes(tab)
  tab.click("Edit Plot")
  expect tab.value("Distance by river") == "30"
  tab.type("Distance by river", "40")
  tab.click("Save")
  expect problems(tab) == ["Fuel falls into the reserve on day 3, between Village and Base"]
}

test "the base can be renamed, but needs a position west of Greenwich" {
  tab = open_with(small_trip())
  tab.click("Edit Base")
  tab.type("Name", "Station")
  tab.type("Longitude", "60.5")
  tab.click("Save")
  expect tab.is_visible("Edit the base")
  tab.type("Longitude", "-60.5")
  tab.click("Save")
  expect tab.is_visible("Base · 3.1190° S, 60.5000° W")
  expect legs(tab)[0] == "60 km upstream from Station · current 5.0 km/h"
}

test "a stop splits its leg in two" {
  tab = open_with(small_trip())
  tab.click("Add a stop before Village")
  tab.type("Name", "Beach")
  tab.type("Distance from Base", "60")
  expect complaint_on_saving(tab) == ["Enter a distance from 1 to 59 km."]
  tab.type("Distance from Base", "15")
  tab.click("Save")
  expect legs(tab) == [
    "15 km upstream from Base · current 5.0 km/h",
    "45 km upstream from Beach · current 5.0 km/h",
    "30 km upstream from Village · current 5.0 km/h",
  ]
}

test "a place can't be removed while the trip needs it" {
  var trip = small_trip()
  tab = open_with(trip)
  tab.click("Remove Plot")
  expect tab.is_visible("A day ends at Plot. Change that day first.")
  tab.click("Remove Village")
  expect tab.is_visible("Other places are reached from Village. Change those first.")
  expect legs(tab).size == 2

  trip.days[0].destination = 1
  shorter = open_with(trip)
  shorter.click("Remove Plot")
  expect legs(shorter).size == 1
}

test "a form isn't saved over a river that another tab has changed" {
  var trip = small_trip()
  trip.days[0].destination = 1
  (first, second) = (open_with(trip), open_tab("/"))
  first.click("Edit Plot")
  second.click("Remove Plot")
  expect first.is_visible("The river was changed in another tab. Cancel, and start again.")
  expect first.is_disabled("Save")
}
