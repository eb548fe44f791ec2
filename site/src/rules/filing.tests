import ./fixtures { on_file, small_trip }

// What the page would load, had this plan been saved as filed.
fn loaded(trip: Plan) -> Filed? { json.try_decode<Filed>("\{\"plan\":{json.encode(trip)}}") }

test "a plan that fails can't be filed, but one that was filed still loads" {
  trip = Plan { ..small_trip(), starting_fuel: 115 }
  expect file(trip) is none and loaded(trip)?.plan == trip
  saved = json.encode(on_file(small_trip()))
  expect json.try_decode<Filed>(saved) is not none
}

test "a damaged plan with no days isn't read as the team being home" {
  expect loaded(Plan { ..small_trip(), days: [] }) is none
}

test "a plan with an unclear name can't be filed now, but still loads if it was filed before" {
  var trip = small_trip()
  match each(0..5) {
    0 => trip.river.reaches[1].to.name = "Village"
    1 => trip.river.reaches[1].to.name = "\u{ad}"
    2 => trip.contacts[0].name = "\u{200b}"
    3 => trip.crew[0].name = "?"
    else => trip.device = "-"
  }

  expect file(trip) is none
  expect loaded(trip)?.plan == trip
}

test "a plan with a missing name can't be filed either, and loads too" {
  var trip = small_trip()
  match each(0..5) {
    0 => trip.contacts[0].name = " "
    1 => trip.days[1].contact_id = none
    2 => trip.crew[0].name = ""
    3 => trip.crew = []
    else => trip.device = ""
  }

  expect file(trip) is none
  expect loaded(trip)?.plan == trip
}
