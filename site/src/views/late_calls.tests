// Calls that are logged later than they came.
import test_tabs { BrowserTab, css, open_tab }
import ../driving { call_log, in_march }

with test_tabs

const from_the_bend = "from 60 km past Base toward Village"

fn take_back(tab: BrowserTab) {
  for step in ["Take back", "Take it back"] { tab.click(step) }
}

// The page saved this before a call's time could be entered.
const bend_watch: [u8] = embed "../rules/samples/bend_watch.json"

// The second time is what a device would have saved if its clock was set back between the calls.
test "a watch that was already saved keeps its calls in order, each with one time" {
  (utc, shown) =
    each(("2027-03-01T15:00", "Mon 1 Mar, 11:00"), ("2027-03-02T15:00", "Tue 2 Mar, 11:00"))
  saved = bend_watch.utf8() else panic("not text")
  earlier = open_tab("/")
  earlier.store(:unsent, "watch", saved.replace("2027-03-01T15:00", utc))
  tab = in_march(earlier, 0, 20)
  first = "Not a check-in, heard {shown}, {from_the_bend}"
  expect call_log(tab) == ["Day 1, heard Mon 1 Mar, 19:00, from Village", first]
  take_back(tab)
  expect call_log(tab) == [first]
}
