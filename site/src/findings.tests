import time
import ./rules/boat { Boat, Current }
import ./rules/fixtures { march_trip, small_trip, trip_with_stop }
import ./rules/generated { trip_numbered }
import ./rules/model { burned_in, capacity, counted_on, engine_starts, hoped_for }
import ./rules/plan { clock_at }
import ./rules/river { FuelStop, Km, Liters }
import ./rules/templates

fn said(trip: Plan) -> List<Text> {
  checked = review.review(trip)
  (problems(trip, checked) + cautions(trip, checked)).map(it => "{it.headline}. {it.remedy}")
}

test "a shortage is blamed on an unconfirmed stop only if its fuel would be enough" {
  stop = FuelStop { outward: 16, homeward: 0, is_confirmed: false }
  start = "Fuel falls into the reserve on day 3, between Village and Base."
  expect said(trip_with_stop(100, stop)) == [
    "{start} The trip relies on unconfirmed fuel at Village. Confirm it, or set out with at least 116 L.",
  ]
  expect said(trip_with_stop(99, stop))
    == ["{start} Shorten the trip, or set out with at least 116 L."]
}

test "the latest start that's suggested does arrive in daylight" {
  var trip = small_trip()
  trip.days[0].check_in = clock_at(21, 0)
  trip.days[0].departure = clock_at(13, 0)
  expect said(trip) == [
    "Day 1 reaches Plot in the dark, at 19:00. The sun sets at 18:20. Leave by 12:20, or camp on the way.",
  ]

  trip.days[0].departure = clock_at(12, 20)
  expect said(trip)
    == ["Day 1 ends only 0 min before sunset. A small delay would mean arriving in the dark."]
}

test "a day that's longer than the daylight isn't told to start earlier" {
  var trip = small_trip()
  trip.river.reaches[0].km = 160
  expect said(trip).any(text => text.ends_with("too far for one day's light, so camp on the way."))
}

test "fuel that won't fit gets a caution" {
  expect said(trip_with_stop(120, FuelStop { outward: 55, homeward: 0, is_confirmed: true })) == [
    "Not all the fuel at Village fits on day 1. There's room for 40 L of the 55 L. The rest isn't counted.",
  ]
}

// Sails a numbered trip from full containers, with every unconfirmed stop empty, and expects a
// caution just where a stop has more than fits. Returns those cautions.
fn checked_fuel_cautions(seed: u32) -> List<Text> {
  var trip = trip_numbered(seed), expected = List<Text>()
  trip.starting_fuel = capacity(trip)
  starts = engine_starts(trip) else []
  var room = 0
  for index, start in starts {
    if room > capacity(trip) { break }
    (there, counted) = (hoped_for(trip, starts, index), counted_on(trip, starts, index))
    if there > room {
      rest = if counted > 0 {
        "The rest isn't counted."
      } else {
        "It's unconfirmed, so none of it is counted."
      }

      expected.push(
        "Not all the fuel at {trip.river.name(start.from)} fits on day {start.day + 1}. There's room for {room} L of the {there} L. {rest}"
      )
    }

    room = max(0, room - counted) + burned_in(trip, start.minutes)
  }

  expect said(trip).filter(text => text.starts_with("Not all the fuel")) == expected
  expected
}

test "a caution about fuel gives the room that's left on confirmed fuel alone" (seed: u32) {
  _ = checked_fuel_cautions(seed)
}

test "the trips that are tried get both kinds of that caution" {
  found = List.filled_by(1000, seed => checked_fuel_cautions(u32(seed)))
  for kind in ["The rest", "unconfirmed"] {
    expect found.count(texts => texts.any(text => text.contains(kind))) >= 50
  }
}

test "a place with no name is told by its number in the list" {
  var trip = small_trip()
  trip.river.reaches[0].to.name = "\u{ad}"
  expect said(trip) == ["Place 2 in the list has no name. Give it one that searchers will know."]
}

test "a reserve that's too small is told the least that would do" {
  var trip = Plan { ..march_trip(), reserve: 10 }
  expect said(trip)
    == ["A reserve of 10 L is less than one hour's burn. Keep at least 11 L in reserve."]
  trip.boat.burn_rate = 11.1
  expect said(trip)
    == ["A reserve of 10 L is less than one hour's burn. Keep at least 12 L in reserve."]
}

test "engine time that runs past the check-in is told how many hours would fit" {
  var trip = march_trip()
  (trip.days[2].engine_hours, trip.days[2].check_in) = (2, clock_at(8, 0))
  expect said(trip) == [
    "Day 3's 2.0 h of engine time doesn't fit the day. From sunrise at 06:27 to the check-in at 08:00, 1.5 h would fit. Use the engine less, or call later.",
  ]

  trip.days[2].check_in = clock_at(5, 0)
  expect said(trip) is [engine, check_in]
    and engine.contains("05:00, 0.0 h would fit")
    and check_in.starts_with("Day 3's check-in is before sunrise, at 05:00")
  trip.days[2].check_in = clock_at(9, 0)
  expect said(trip) == []
}

test "so is engine time that runs past sunset, and those hours do fit" {
  var trip = Plan { ..march_trip(), start: time.Date { year: 2027, month: 6, day: 21 } }
  (trip.river.base_position.latitude, trip.boat.burn_rate) = (-14, 5)
  trip.days[2].engine_hours = 12
  expect said(trip)[0]
    == "Day 3's 12.0 h of engine time doesn't fit the day. From sunrise at 06:42 to sunset at 17:59, 11.2 h would fit. Use the engine less, or add a working day."

  trip.days[2].engine_hours = Tenths.units(each(110, 112))
  expect review.review(trip).passes()
}

test "the person who has no weight is named" {
  var trip = march_trip()
  trip.crew[1].kg = 0
  expect said(trip) == ["Rui weighs 0 kg. Enter their weight, or the fuel will be understated."]
  (trip.crew[1].kg, trip.cargo[0].kg) = (80, 0)
  expect said(trip) == []
}

test "the example has its two faults on every day of the year" {
  for day in 0..365 {
    trip = templates.example(small_trip().date_of(day))
    expect review.review(trip).problems is [:reserve_broken(_), :dark_arrival(_)]
  }
}

test "whatever the figures, every problem is put into words" (
  boat: Boat,
  reserve: Liters,
  km: Km,
  current: Current,
  start: time.Date,
  departure: time.TimeOfDay,
) {
  var trip = Plan { ..small_trip(), boat, reserve, start }
  (trip.river.reaches[0].km, trip.river.reaches[0].current) = (km, current)
  trip.days[0].departure = departure
  expect said(trip).size >= review.review(trip).problems.size
}
