import json
import test_tabs { BrowserTab, css, open_tab }
import ./rules/plan { Plan }

// Opens the page with this plan already saved.
pub fn open_with(trip: Plan) -> BrowserTab {
  tab = open_tab("/")
  tab.store(:unsent, "plan", json.encode(trip))
  tab
}

pub fn enter(tab: BrowserTab, field: Str, text: Str) {
  tab.type(field, text)
  tab.press("tab")
}

pub fn problems(tab: BrowserTab) -> List<Text> { tab.texts(css(".verdict .problem strong")) }

pub fn passes(tab: BrowserTab) -> Bool { tab.texts(css(".verdict h2")) == ["This plan passes"] }
