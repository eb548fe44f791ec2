import test_tabs { BrowserTab, css }
import ../driving {
  in_march, log_from, marks, office_on, open_with, say_elsewhere, say_it_came, say_past,
  say_the_bend, where_field,
}
import ../rules/fixtures {
  crowded_trip, day_to, many_branches, one_river, small_trip, trip_with_stop,
}
import ../rules/plan { Day }
import ../rules/river { FuelStop }

with test_tabs

test "the overview adds up the trip, and the map marks each night where it's spent" {
  var trip = small_trip()
  trip.river.reaches[1].heading = :downstream
  tab = open_with(trip)
  expect tab.texts(css(".forest dd")) == ["3", "180 km", "96 L"]
  expect tab.texts(css(".place .name")) == ["Base", "Village", "Plot"]
  expect tab.texts(css(".place:last-of-type .nights")) == ["Nights 1–2"]
  expect tab.texts(css(".reach text")) == ["← 60 km", "30 km →"]
  expect tab.count(css(".turning")) == 0
}

fn drawn_at(tab: BrowserTab, selector: Str) -> (F64, F64) {
  transform = tab.attribute(css(selector), "transform") else ""
  [x, y] = transform
      .replace("translate(", "")
      .replace(")", "")
      .split(',')
      .list()
      .filter_map(it => it.to_float())
    else panic("it has no place")
  (x, y)
}

// How far the element is drawn along the first or second leg, in hundredths.
fn share_of_leg(tab: BrowserTab, selector: Str, leg: Int) -> F64 {
  map = ".map:has({selector})"
  (from, to) = (
    drawn_at(tab, "{map} .place[data-place='{leg - 1}']"),
    drawn_at(tab, "{map} .place[data-place='{leg}']"),
  )
  (100.0 * (drawn_at(tab, selector).0 - from.0) / (to.0 - from.0)).round_to(1)
}

test "the turning point is drawn at its share of the leg" {
  var trip = small_trip()
  trip.starting_fuel = 100
  expect share_of_leg(open_with(trip), ".turning", 2) == 50.0
}

test "a turning point at the end of a leg toward home is drawn at that camp" {
  var trip = small_trip()
  trip.starting_fuel = 116
  trip.days = [day_to(1, 2), day_to(2, 1), Day { ..day_to(3, none), samples: 400 }, day_to(4, 0)]
  tab = open_with(trip)
  expect drawn_at(tab, ".turning") == drawn_at(tab, ".place[data-place='1']")
  expect tab.is_visible("Turning point: Village, on day 2")
}

test "water that the trip doesn't use is dimmed" {
  var trip = small_trip()
  trip.days[0].destination = 1
  expect open_with(trip).attribute(css(".reach.used"), "data-place") == "1"
}

test "a pump is only drawn solid once its fuel is confirmed" {
  tab = open_with(trip_with_stop(120, FuelStop { outward: 10, homeward: 0, is_confirmed: false }))
  expect tab.count(css(".map .fuel")) == 1 and tab.count(css(".map .fuel.confirmed")) == 0
  tab.click("Fuel at Village is confirmed")
  expect tab.count(css(".map .fuel.confirmed")) == 1
}

test "an arrow follows the current where the river runs back across the map" {
  tab = open_with(crowded_trip(one_river))
  expect tab.texts(css(".reach:is([data-place='1'], [data-place='6']) text"))
    == ["← 8 km", "13 km →"]
}

test "fifteen places can be read in full, with nothing on top of anything else" {
  set_time_limit(120s)
  trip = crowded_trip(each(one_river, many_branches))
  tab = open_with(trip)
  tab.click("Trip plan")
  for (width, is_printing) in [(360, false), (768, false), (1280, false), (720, true)] {
    tab.resize(width, 800)
    tab.set_printing(is_printing)
    expect tab.texts(css(".place .name")) == List.filled_by(15, place => trip.river.name(place))

    // A line of 12-pixel type is at least 13 pixels tall.
    expect tab.bounding_boxes(css(".name tspan")).all(line => line.height >= 13.0)
    parts = tab.bounding_boxes(
      css(".map :is(.name, .nights, .reach text, .camp, .fuel, .flag rect, button)")
    )
    frame = tab.bounding_box(css(".map"))
    for i, part in parts {
      expect frame.x <= part.x and part.x + part.width <= frame.x + frame.width
      for other in parts[..i] { expect not part.overlaps(other) }
    }
  }
}

test "the zoom buttons are clear of the picture, however it's zoomed" {
  tab = open_with(small_trip())
  tab.resize(each(360, 1280), 800)
  tab.click("Zoom in")
  picture = tab.bounding_box(css(".map .zoomable-frame"))
  for button in tab.bounding_boxes(css(".map button")) { expect not button.overlaps(picture) }
}

test "the office's map marks the latest point, and says what has happened since" {
  tab = office_on(1, 11)
  expect marks(tab) == []
  say_the_bend(tab)
  tab.click("Log the call")
  expect marks(tab) == ["Latest call"] and share_of_leg(tab, ".mark", 1) == 60.0

  say_past(tab, 18, "Plot", "Village")
  for step in ["It needs help", "Log the call"] { tab.click(step) }
  expect marks(tab) == ["Begin here"] and share_of_leg(tab, ".mark", 2) == 80.0

  say_elsewhere(tab, "Up a creek")
  tab.click("Log the call")
  expect marks(tab) == ["Earlier call"] and share_of_leg(tab, ".mark", 2) == 80.0

  evening = in_march(tab, 1, 19)
  log_from(evening, 1, "Village")
  expect marks(evening) == ["Latest call"] and share_of_leg(evening, ".mark", 1) == 100.0
  expect evening.texts(css(".start .name")) == ["Village"]
}

test "the mark stays at the call that came last, when an earlier one is logged after it" {
  tab = office_on(1, 15)
  tab.type(where_field, "At Village")
  tab.click("Log the call")
  for (came, share) in [("11:00", 100.0), ("15:00", 60.0)] {
    say_past(tab, 60, "Base", "Village")
    say_it_came(tab, 1, came)
    tab.click("Log the call")
    expect marks(tab) == ["Latest call"] and share_of_leg(tab, ".mark", 1) == share
  }
}
