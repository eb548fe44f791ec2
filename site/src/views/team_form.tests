import test_tabs { css }
import ../driving { enter, open_with, passes, problems }
import ../rules/fixtures { small_trip }

with test_tabs

test "a new contact doesn't inherit the nights of one who was removed" {
  var trip = small_trip()
  trip.days[1].contact_id = 2
  tab = open_with(trip)
  tab.click("Team")
  tab.click("Remove contact 2")
  tab.click("Add a contact")
  enter(tab, "Contact 2", "Lucia")
  expect problems(tab) == ["Nobody expects the check-in on day 2"]

  // The problem leads to the part of the form that mends it.
  tab.click(css(".verdict .problem button"))
  tab.type("Expected by, day 2", "Lucia")
  expect passes(tab)
}

test "a person with no name, or a team with no phone, stops the plan" {
  tab = open_with(small_trip())
  tab.click("Team")
  tab.click("Add a person")
  enter(tab, "The team calls in on", " ")
  expect problems(tab) == ["The crew list isn't complete", "There's no way to reach the team"]
  enter(tab, "Person 3", "Caio")
  enter(tab, "The team calls in on", "Radio")
  expect passes(tab)
}
