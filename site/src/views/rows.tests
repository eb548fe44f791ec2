// Every field of every list, against every kind of change that another tab can make meanwhile.
import json
import test_tabs { BrowserTab, css }
import ../driving { enter, open_with }
import ../rules/fixtures { day_to, small_trip }
import ../rules/plan { Contact, Container, Day, Load, Plan }
import ../rules/river { FuelStop }

with test_tabs

// Each is in the second row of its list.
table Field    | section: Str    | label: Str {
  person       | "Team"          | "Person 2"
  weight       | "Team"          | "Person 2 weight"
  contact      | "Team"          | "Contact 2"
  phone        | "Team"          | "Contact 2 phone"
  cargo        | "Boat and fuel" | "Cargo 2"
  cargo_weight | "Boat and fuel" | "Cargo 2 weight"
  container    | "Boat and fuel" | "Container 2"
  count        | "Boat and fuel" | "Container 2 count"
  size         | "Boat and fuel" | "Container 2 size"
  work         | "Days"          | "Work, day 2"
  engine_time  | "Days"          | "Engine time, day 2"
  samples      | "Days"          | "Samples, day 2"
}

fn Field.put_nine(self, edit trip: Plan, at: Size) {
  match self {
    :person => trip.crew[at].name = "9"
    :weight => trip.crew[at].kg = 9
    :contact => trip.contacts[at].name = "9"
    :phone => trip.contacts[at].phone = "9"
    :cargo => trip.cargo[at].name = "9"
    :cargo_weight => trip.cargo[at].kg = 9
    :container => trip.containers[at].name = "9"
    :count => trip.containers[at].count = 9
    :size => trip.containers[at].liters = 9
    :work => trip.days[at].activity = "9"
    :engine_time => trip.days[at].engine_hours = 9
    :samples => trip.days[at].samples = 9
  }
}

// Every list has these rows. Rows 2 and 3 look the same, and row 12 is another with row 2's id.
fn with_rows(rows: [Int]) -> Plan {
  loads = rows.map(row => Load { name: name_of(row), kg: 50 })
  Plan {
    ..small_trip(),
    crew: loads,
    cargo: loads,
    containers: rows.map(row => Container { name: name_of(row), liters: 20 }),
    contacts: rows.map(row => Contact { id: row % 10, name: name_of(row) }),
    days: rows.map(row => Day { ..day_to(row % 10, none), activity: name_of(row) }),
  }
}

fn name_of(row: Int) -> Text {
  if row is 2 | 3 { "Twin" } else { "Row {row}" }
}

// Types in the field, has another tab save `theirs`, and only then leaves the field.
fn interrupted(field: Field, theirs: Plan) -> BrowserTab {
  tab = open_with(with_rows([1, 2, 3, 4]))
  tab.click(field.section)
  tab.type(field.label, "9")
  tab.store(:unsent, "plan", json.encode(theirs))
  tab.focus("Trip name")
  tab
}

fn saved(tab: BrowserTab) -> Plan { json.decode<Plan>(tab.stored(:unsent, "plan") else "") }

fn is_told(tab: BrowserTab) -> Bool { tab.has_text(css("body"), "your entry was dropped") }

test "an entry goes to the row that it was typed in, or is dropped with a message" {
  set_time_limit(120s)
  field = each(Field.all)
  rows: List<Int> =
    each([2, 3, 4], [1, 3, 4], [1, 2, 3], [1], [5, 1, 2, 3, 4], [2, 1, 3, 4], [1, 12, 3, 4])
  var expected = with_rows(rows)
  tab = interrupted(field, expected)
  if not is_told(tab) {
    field.put_nine(edit expected, rows.find(2) else panic("its row has gone, and nobody was told"))
  }

  expect saved(tab) == expected
}

test "an entry is kept if the other tab only changes other rows, and so are their changes" {
  field = each(Field.all)
  var expected = Plan { ..with_rows([11, 2, 3, 14]), reserve: 21 }
  tab = interrupted(field, expected)
  field.put_nine(edit expected, 1)
  expect saved(tab) == expected and not is_told(tab)
}

test "an entry is dropped with a message if its working day becomes one of travel" {
  var trip = with_rows([1, 2])
  for edit day in trip.days { day.destination = 1 }
  tab = open_with(trip)
  tab.click("Days")
  tab.type("Samples, day 2", "9")
  trip.days[0].destination = 2
  tab.store(:unsent, "plan", json.encode(trip))
  tab.focus("Trip name")
  expect saved(tab) == trip and is_told(tab)
}

test "a finished entry isn't reported as dropped, and the tab's own entries keep the focus" {
  tab = interrupted(:person, with_rows([11, 2, 3, 4]))
  tab.type("Person 2", "Rui")
  tab.press("enter")
  expect tab.is_focused("Person 2") and saved(tab).crew[1].name == "Rui"
  tab.store(:unsent, "plan", json.encode(with_rows([1])))
  expect not is_told(tab)
}

test "a key that was meant for one place's fuel switch doesn't confirm another's" {
  stop = FuelStop { outward: 10, homeward: 0, is_confirmed: false }
  var trip = Plan { ..small_trip(), days: [] }
  for edit reach in trip.river.reaches { (reach.from, reach.to.fuel) = (0, stop) }
  tab = open_with(trip)
  tab.focus("Fuel at Village is confirmed")
  _ = trip.river.reaches.remove(0)
  tab.store(:unsent, "plan", json.encode(trip))
  tab.press("space")
  expect saved(tab) == trip
}

test "entries go on being taken while the browser can't save them" {
  tab = open_with(with_rows([1, 2]))
  tab.set_storage_full(true)
  tab.click("Team")
  for field in ["Person 1", "Person 2"] { enter(tab, field, "9") }
  expect tab.value("Person 1") == "9" and tab.value("Person 2") == "9" and not is_told(tab)
}
