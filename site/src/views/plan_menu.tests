import test_tabs { BrowserTab, css, open_tab }
import ../driving { enter, open_with, passes, problems }
import ../rules/fixtures { march_trip, small_trip }
import ../rules/plan { clock_at }

with test_tabs

fn open_bytes(tab: BrowserTab, contents: [u8]) {
  tab.add_file("plan.json", "application/json", contents)
  tab.type(css("input[type=file]"), "plan.json")
}

test "a plan that's downloaded opens the same on the office's computer" {
  team = open_with(small_trip())
  team.click("Download the plan")
  [file] = team.downloads() else panic("expected one file")
  expect file.name == "river-plan-2027-02-11.json"

  office = open_tab("/", browser: "office")
  open_bytes(office, file.body)
  expect office.value("Trip name") == "Small trip" and passes(office)
  expect office.stored(:unsent, "plan") == json.encode(small_trip())
}

test "a file that isn't a sound plan is turned down" {
  sound = json.encode(small_trip())
  contents = each(
    "hello",
    sound.replace(`"destination":2`, `"destination":3`),
    sound.replace(`"id":3`, `"id":1`),
  )
  tab = open_with(small_trip())
  open_bytes(tab, contents.bytes)
  expect tab.is_visible("That file isn't a plan from this page.") and passes(tab)
}

test "a file with a blank name for a place is turned down, but one with an unreadable name opens" {
  sound = json.encode(march_trip())
  tab = open_tab("/")
  open_bytes(tab, sound.replace("Village", each("  ", "\u{200b}")).bytes)
  expect tab.is_visible("That file isn't a plan from this page.")
  expect tab.value("Trip name") == "Japurá forest plot census"
  open_bytes(tab, sound.replace("Village", "?").bytes)
  expect problems(tab) == ["Place 2 in the list has no name"]
}

test "a file with two places of one name opens, but can't be filed until one is renamed" {
  tab = open_tab("/")
  open_bytes(tab, json.encode(small_trip()).replace(`"Plot"`, `"Village"`).bytes)
  expect problems(tab) == ["Two places are named Village"] and tab.is_disabled("File this plan")
  tab.click(css(".places li:last-child [data-tip=Edit]"))
  tab.type("Name", "Plot")
  tab.click("Save")
  expect passes(tab)
}

test "a file or a saved form with a contact aboard or figures that can't be meant opens, and doesn't pass" {
  var trip = march_trip()
  (trip.contacts[0].name, trip.reserve, trip.crew[1].kg) = ("Ana", 0, 0)
  (trip.days[2].engine_hours, trip.days[2].check_in) = (2, clock_at(8, 0))
  tab = open_tab("/")
  open_bytes(tab, json.encode(trip).bytes)
  if each(false, true) { tab.reload() }
  expect tab.is_disabled("File this plan")
    and problems(tab) == [
      "Day 3's 2.0 h of engine time doesn't fit the day",
      "Ana is aboard, and can't expect the team's call at home",
      "A reserve of 0 L is less than one hour's burn",
      "Rui weighs 0 kg",
    ]
}

test "starting afresh asks first, and can be undone" {
  tab = open_with(small_trip())
  for answer in ["Cancel", "Replace"] {
    expect tab.value("Trip name") == "Small trip"
    tab.click("New plan")
    tab.click("Blank plan")
    tab.click(answer)
  }

  expect tab.value("Trip name") == ""
  tab.click("Undo")
  expect tab.value("Trip name") == "Small trip"
}

test "a blank form can be filled in and filed" {
  tab = open_tab("/")
  tab.click("New plan")
  tab.click("Blank plan")
  expect problems(tab)[0] == "There's nowhere to go yet"
  tab.click("Add a place")
  for (field, text) in [("Name", "Plot"), ("Distance by river", "50"), ("Current", "3")] {
    tab.type(field, text)
  }

  tab.click("Save")
  tab.click("Team")
  for (field, text) in [
    ("Person 1", "Ana"),
    ("Person 1 weight", "70"),
    ("Contact 1", "Marta"),
    ("The team calls in on", "Radio"),
  ] {
    enter(tab, field, text)
  }

  tab.click("Days")
  for kind in ["Add a day of travel", "Add a working day", "Add a day of travel"] {
    tab.click(kind)
  }

  tab.click("File this plan")
  expect tab.texts(css(".begin > strong"))
    == ["Begin at Tefé station", "Begin at Plot", "Begin at Plot"]
}
