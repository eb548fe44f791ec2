// The alarm stays in sight, and shows in the tab's title.
import test_tabs { BrowserTab, css, open_tab, wait }
import ../driving { filed, in_march, is_alarmed, log_from, say_the_bend }
import ../rules/fixtures { march_trip }

with test_tabs

const usual_title = "River Fieldwork Travel Plan"

fn is_in_window(tab: BrowserTab, target: Str, height: Int) -> Bool {
  box = tab.bounding_box(target)
  box.y >= 0.0 and box.y + box.height <= F64(height)
}

fn scroll_page(tab: BrowserTab, y: F64) { tab.scroll_by(css("html"), 0.0, y) }

test "the alarm comes into sight on a form that's scrolled to day 5, and at each screen's foot" {
  set_time_limit(120s)
  (width, height) = each((1280, 800), (390, 844))
  tab = in_march(filed(march_trip()), 0, 20, 59)
  tab.resize(width, height)
  for step in ["Form", "Days"] { tab.click(step) }
  tab.focus("Expected by, day 5")
  expect not is_alarmed(tab) and not is_in_window(tab, "Trip name", height)
  wait(2m)
  expect is_in_window(tab, css(".alarm"), height)
    and is_in_window(tab, "Expected by, day 5", height)
  tab.click("Where to look")
  expect is_in_window(tab, css(".watch h1"), height)
  for screen in ["Trip plan", "Home office"] {
    tab.click(screen)
    scroll_page(tab, 99_000.0)
    expect not is_in_window(tab, css(".document h1"), height)
    expect is_in_window(tab, css(".alarm"), height)
  }
}

test "the title begins with the alarm, in a hidden tab too, and is as usual with none" {
  tab = in_march(filed(march_trip()), 0, 20, 59)
  hidden = open_tab("/")
  hidden.hide()
  expect [tab.title(), hidden.title()] == [usual_title, usual_title]
  wait(2m)
  for it in [tab, hidden] { expect it.title() == "Overdue – {usual_title}" }
  say_the_bend(tab)
  for step in ["It needs help", "No", "Log the call"] { tab.click(step) }
  for it in [tab, hidden] { expect it.title() == "Help needed – {usual_title}" }
  for step in ["Stand down", "Stand it down"] { tab.click(step) }
  for it in [tab, hidden] { expect it.title() == "Overdue – {usual_title}" }
  log_from(tab, 1, "Village")
  expect [tab.title(), hidden.title()] == [usual_title, usual_title]
}
