// Filing the plan in the form, which starts a watch.
import test_tabs { css }
import ../driving { enter, filed, open_with, tomorrows_trip }
import ../rules/fixtures { small_trip }
import ../rules/plan { Plan }

with test_tabs

test "a plan that fails can't be filed" {
  tab = open_with(Plan { ..small_trip(), starting_fuel: 115 })
  expect tab.is_disabled("File this plan")
}

test "a figure that's still being typed is checked before the plan is filed" {
  tab = open_with(tomorrows_trip())
  tab.click("Boat and fuel")
  tab.type("Reserve", "21")
  tab.click("File this plan")
  tab.click("Trip plan")
  expect tab.texts(css(".stamp")) == ["Filed"]
  expect tab.has_text(css(".document"), "keeping 21 L in reserve")
}

test "editing the form doesn't change what was filed, until it's filed again" {
  tab = filed(tomorrows_trip())
  tab.click("Form")
  expect tab.is_visible("Filed")
  tab.click("Team")
  enter(tab, "Overdue after", "30")
  tab.click("File this plan")
  tab.click("Cancel")
  tab.click("Home office")
  expect tab.is_visible("2 h after a missed check-in")
  tab.click("Form")
  tab.click("File this plan")
  tab.click("Replace")
  expect tab.is_visible("30 min after a missed check-in")
}
