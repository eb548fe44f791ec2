// The alarm stays in sight, and shows in the tab's title.
import test_tabs { BrowserTab, css, open_tab, wait }
import ../driving { in_march, is_alarmed, log_from, office_on, say_the_bend, stand_down }

with test_tabs

const usual_title = "River Fieldwork Travel Plan"

fn is_in_window(tab: BrowserTab, target: Str, height: Int) -> Bool {
  box = tab.bounding_box(target)
  box.y >= 0.0 and box.y + box.height <= F64(height)
}

fn scroll_page(tab: BrowserTab, y: F64) { tab.scroll_by(css("html"), 0.0, y) }

test "the alarm comes into sight on a form that's scrolled to day 5, and at each screen's foot" {
  set_time_limit(120s)
  (width, height) = each((1280, 800), (390, 844))
  tab = office_on(1, 20, 59)
  tab.resize(width, height)
  for step in ["Form", "Days"] { tab.click(step) }
  tab.focus("Expected by, day 5")
  expect not is_alarmed(tab) and not is_in_window(tab, "Trip name", height)
  wait(2m)
  expect is_in_window(tab, css(".alarm"), height)
    and is_in_window(tab, "Expected by, day 5", height)
  tab.click("Where to look")
  expect is_in_window(tab, css(".watch h1"), height)
  for screen in ["Trip plan", "Home office"] {
    tab.click(screen)
    scroll_page(tab, 99_000.0)
    expect not is_in_window(tab, css(".document h1"), height)
    expect is_in_window(tab, css(".alarm"), height)
  }
}

test "the title begins with the alarm, in a hidden tab too, and is as usual with none" {
  tab = office_on(1, 20, 59)
  hidden = open_tab("/")
  hidden.hide()
  expect [tab.title(), hidden.title()] == [usual_title, usual_title]
  wait(2m)
  for it in [tab, hidden] { expect it.title() == "Overdue – {usual_title}" }
  say_the_bend(tab)
  for step in ["It needs help", "No", "Log the call"] { tab.click(step) }
  for it in [tab, hidden] { expect it.title() == "Help needed – {usual_title}" }
  stand_down(tab)
  for it in [tab, hidden] { expect it.title() == "Overdue – {usual_title}" }
  log_from(tab, 1, "Village")
  expect [tab.title(), hidden.title()] == [usual_title, usual_title]
}

// Every alarm is whole, in the window, and clear of the bar, any dialog and what has the focus.
fn expect_nothing_hidden(tab: BrowserTab, height: Int) {
  alarms = tab.bounding_boxes(css(".alarm"))
  others = tab.bounding_boxes(css(".shell > header, dialog, main :is(input, select, button):focus"))
  band = tab.bounding_box(css(".alarms"))
  expect not alarms.is_empty()
  for alarm in alarms {
    expect alarm.y + alarm.height <= band.y + band.height
    expect alarm.y >= 0.0 and alarm.y + alarm.height <= F64(height)
    expect not others.any(other => other.overlaps(alarm))
  }
}

// It's 16:00 on Friday, and the last check-in came from the bend, which gives the longest alarm.
fn late_on_the_last_day(needs_help: Bool) -> BrowserTab {
  thursday = office_on(4, 19)
  log_from(thursday, 4, "Village")
  tab = in_march(thursday, 5, 16)
  say_the_bend(tab)
  if needs_help { tab.click("It needs help") }
  for step in ["Yes", "Log day 5's check-in"] { tab.click(step) }
  tab
}

test "on any screen, at any size and however it's scrolled, no alarm is hidden" {
  set_time_limit(120s)
  tab = late_on_the_last_day(true)
  (width, height) = each((1280, 800), (960, 600), (844, 390), (320, 568))
  tab.resize(width, height)
  for screen in ["Form", "River", "Days", "Boat and fuel", "Team", "Trip plan", "Home office"] {
    tab.click(screen)
    tab.focus(css("#screens [aria-selected=true]"))
    for distance in [-99_000.0, 60.0, 400.0, 99_000.0] {
      scroll_page(tab, distance)
      expect_nothing_hidden(tab, height)
    }
  }
}

test "going back up the form with Shift+Tab leaves no focused field under an alarm" {
  set_time_limit(120s)
  (width, height, needs_help) =
    each((1280, 800, false), (1280, 800, true), (390, 844, false), (320, 568, true))
  tab = late_on_the_last_day(needs_help)
  tab.resize(width, height)
  for step in ["Form", "Days"] { tab.click(step) }
  tab.focus("Expected by, day 5")
  for _ in 0..100 {
    expect_nothing_hidden(tab, height)
    if tab.is_focused("Trip name") { break }
    tab.press("shift+tab")
  }

  expect tab.is_focused("Trip name")
}

test "an alarm that goes up over the field that's being typed in moves it clear, and no other" {
  set_time_limit(120s)
  (width, height, top) = each((1280, 800, 60.0), (390, 844, 5.0))
  tab = office_on(1, 20, 59)
  tab.resize(width, height)
  for step in ["Form", "Days"] { tab.click(step) }
  (field, is_in_sight) = ("Expected by, day 1", each(true, false))
  tab.focus(field)
  scroll_page(tab, tab.bounding_box(field).y - if is_in_sight { top } else { -80.0 })
  expect not is_alarmed(tab) and is_in_window(tab, field, height) == is_in_sight
  wait(2m)
  expect_nothing_hidden(tab, height)
  expect tab.is_focused(field) and is_in_window(tab, field, height) == is_in_sight

  // A second alarm, from another tab, takes more room.
  other = open_tab("/")
  other.click("Home office")
  say_the_bend(other)
  for step in ["It needs help", "No", "Log the call"] { other.click(step) }
  expect tab.count(css(".alarm")) == 2
  expect_nothing_hidden(tab, height)
}

test "a dialog leaves the alarms in sight, and can still be filled in" {
  set_time_limit(120s)
  tab = late_on_the_last_day(true)
  (width, height) = each((1280, 800), (768, 400), (320, 568))
  tab.resize(width, height)
  for step in ["Form", "Edit Village"] { tab.click(step) }
  expect_nothing_hidden(tab, height)
  expect is_in_window(tab, css("dialog"), height)
  tab.type("Name", "Vila")
  tab.click("Save")
  tab.click("File this plan")
  expect tab.has_text(css("dialog"), "from Village to Vila")
  expect_nothing_hidden(tab, height)
}

test "paper is laid out the same with an alarm as without" {
  set_time_limit(120s)
  tab = office_on(1, 20, 59)
  tab.click(each("Trip plan", "Home office"))
  tab.set_printing(true)
  calm = tab.bounding_box(css(".document"))
  wait(2m)
  expect tab.bounding_box(css(".document")) == calm and not tab.is_visible(css(".alarm"))
  tab.set_printing(false)
  expect tab.is_visible(css(".alarm"))
}
