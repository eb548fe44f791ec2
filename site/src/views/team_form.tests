import test_tabs { css, open_tab }
import ../driving { enter, open_with, passes, problems }
import ../rules/plan { Load }
import ../rules/fixtures { march_trip, small_trip }

with test_tabs

test "a new contact doesn't inherit the nights of one who was removed" {
  var trip = small_trip()
  trip.days[1].contact_id = 2
  tab = open_with(trip)
  tab.click("Team")
  tab.click("Remove contact 2")
  tab.click("Add a contact")
  enter(tab, "Contact 2", "Lucia")
  expect problems(tab) == ["Nobody expects the check-in on day 2"]

  // The problem leads to the part of the form that mends it.
  tab.click(css(".verdict .problem button"))
  tab.type("Expected by, day 2", "Lucia")
  expect passes(tab)
}

test "a person with no name or weight, or a team with no phone, stops the plan" {
  tab = open_with(small_trip())
  tab.click("Team")
  tab.click("Add a person")
  enter(tab, "The team calls in on", " ")
  expect problems(tab)
    == ["The crew list isn't complete", "There's no way to reach the team", "Person 3 weighs 0 kg"]
  enter(tab, "Person 3", "Caio")
  enter(tab, "Person 3 weight", "9")
  enter(tab, "The team calls in on", "Radio")
  expect passes(tab)
}

test "a plan whose contact is aboard can't be filed until the namesakes are told apart" {
  tab = open_with(march_trip())
  tab.click("Team")
  enter(tab, "Contact 1", "ANA")
  expect tab.texts(css(".verdict .problem :is(strong, small)")) == [
    "ANA is aboard, and can't expect the team's call at home",
    "Choose someone who stays behind. If these are two people, tell their names apart.",
  ]
  expect tab.is_disabled("File this plan")

  // There's nobody else to choose, so the problem leads here and not to the days.
  tab.click(css(".verdict .problem button"))
  enter(tab, "Contact 1", "Ana Souza")
  expect passes(tab)
}

test "a weight that's being typed doesn't go to someone else when another tab removes a person" {
  var trip = march_trip()
  trip.crew.push(Load { name: "Bia", kg: 55 })
  (tab, other) = (open_with(trip), open_tab("/"))
  tab.click("Team")
  other.click("Team")
  tab.type("Person 2 weight", "95")
  (removed, left) = each((1, "Rui 80 Bia 55"), (2, "Ana 70 Bia 55"))
  other.click("Remove person {removed}")
  tab.press("tab")
  fields = ["Person 1", "Person 1 weight", "Person 2", "Person 2 weight"]
  expect fields.map(field => other.value(field)).join(" ") == left
  expect fields.map(field => tab.value(field)).join(" ") == left
  expect tab.has_text(css("body"), "your entry was dropped")
}
