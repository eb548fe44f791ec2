// None of the office's record is erased without a yes.
import test_tabs { BrowserTab, css, open_tab }
import ../driving {
  dialog_buttons, enter, filed, log_from, log_from_elsewhere, reopened_at, tomorrows_trip,
}

with test_tabs

test "ending the watch asks first" {
  tab = filed(tomorrows_trip())
  tab.click("End the watch")
  tab.click("Cancel")
  expect tab.count(css(".watch")) == 1
  tab.click("End the watch")
  tab.click("End it")
  expect tab.count(css(".watch")) == 0
}

test "ending one team's watch doesn't end the next team's, filed while the question was up" {
  first = filed(tomorrows_trip())
  first.click("End the watch")
  second = open_tab("/")
  enter(second, "Trip name", "Next team")
  second.click("File this plan")
  second.click("Replace")
  first.click("End it")
  expect second.count(css(".watch")) == 1
}

test "a call isn't erased by one press" {
  trip = tomorrows_trip()
  tab = reopened_at(filed(trip), trip, 1, 18, 0)
  log_from_elsewhere(tab, 1, "Sandbar below Village")
  tab.click("Take back")
  expect tab.count(css(".calls li")) == 1
}

// Every way in which the page erases some of the office's record.
table Erasure | button: Str      | yes: Str {
  ending      | "End the watch"  | "End it"
  replacing   | "File this plan" | "Replace"
  amending    | "File this plan" | "Amend"
  taking_back | "Take back"      | "Take it back"
}

fn ask_for(tab: BrowserTab, erasure: Erasure) {
  if erasure is :replacing | :amending {
    tab.click("Form")
    enter(tab, "Trip name", "{tab.value("Trip name")}, amended")
  }

  tab.click(erasure.button)
}

// The office's screen, in a tab that's only looking on.
fn record() -> Text {
  onlooker = open_tab("/")
  onlooker.click("Home office")
  seen = onlooker.texts(css(".watch, .document h1")).join(" ")
  onlooker.close()
  seen
}

// It's the last evening, and two calls are logged. The second may have come from the base.
fn with_calls(is_home: Bool) -> BrowserTab {
  trip = tomorrows_trip()
  tab = reopened_at(filed(trip), trip, 3, 18, 0)
  log_from_elsewhere(tab, 3, "Village")
  if is_home { log_from(tab, 3, "Base") } else { log_from_elsewhere(tab, 3, "Sandbar") }
  tab
}

test "nothing is erased until someone says yes, even once the team is home" {
  set_time_limit(120s)
  (erasure, is_home) = (each(Erasure.all), each(false, true))

  // A team that's home has no plan left to amend, which the next test sees.
  if erasure == :amending and is_home { return }
  tab = with_calls(is_home)
  before = record()
  ask_for(tab, erasure)
  expect record() == before
  tab.click("Cancel")
  expect record() == before
  tab.click(erasure.button)
  tab.click(erasure.yes)
  expect record() != before
}

test "once the team is home, its plan can only be replaced" {
  tab = with_calls(true)
  ask_for(tab, :amending)
  expect dialog_buttons(tab) == ["Cancel", "Replace"]
    and tab.has_text(css("dialog"), "its team is home")
}

test "a yes erases nothing if someone else has changed the record since the question" {
  set_time_limit(120s)
  (erasure, tab) = (each(Erasure.all), with_calls(false))
  ask_for(tab, erasure)
  other = open_tab("/")
  other.click("Home office")
  if each(Erasure.taking_back, Erasure.replacing, none) is some(theirs) {
    ask_for(other, theirs)
    other.click(theirs.yes)
  } else {
    log_from_elsewhere(other, 3, "Still at the sandbar")
  }

  changed = record()
  tab.click(erasure.yes)
  expect record() == changed
  expect tab.is_visible("The watch was changed in another tab, so it's been left as it is.")
}
