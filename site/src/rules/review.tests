import time
import ./fixtures { day_to, march_trip, small_trip, trip_with_stop }
import ./plan { clock_at }
import ./river { FuelStop }
import ./sun
import ./boat

fn problems_after(change: fn(edit Plan)) -> List<Problem> {
  var trip = small_trip()
  change(edit trip)
  review(trip).problems
}

test "a sound plan passes, even with nothing to spare" {
  expect review(small_trip()).passes()
  expect problems_after(it => it.starting_fuel = 116) == []
  expect problems_after(it => it.starting_fuel = 115) == [:reserve_broken(3)]
}

test "a plan that needs a fuel stop passes only once the stop is confirmed" {
  stop = FuelStop { outward: 40, homeward: 0, is_confirmed: false }
  expect review(trip_with_stop(100, stop)).problems == [:reserve_broken(3)]
  expect review(trip_with_stop(100, FuelStop { ..stop, is_confirmed: true })).passes()
}

test "fuel that doesn't fit in the containers can't make a plan pass" {
  expect problems_after(it => it.starting_fuel = 121) == [:overfilled]
  var trip = trip_with_stop(60, FuelStop { outward: 500, homeward: 0, is_confirmed: true })
  trip.containers[0].count = 3
  expect review(trip).problems == [:reserve_broken(3)]
}

// The trip takes six hours.
test "the boat has to move between sunrise and sunset" {
  light = small_trip().daylight(0, 2)
  var trip = small_trip()
  trip.days[0].check_in = clock_at(20, 0)
  for (minute, is_fine) in [
    (light.sunrise - 1, false),
    (light.sunrise, true),
    (light.sunset - 360, true),
    (light.sunset - 359, false),
  ] {
    trip.days[0].departure = clock_at(minute / 60, minute % 60)
    expect review(trip).passes() == is_fine
  }
}

test "an arrival on the next morning is after dark, and after the check-in" {
  [:dark_arrival(late), :early_check_in(_)] = problems_after(
    it => it.days[0].departure = clock_at(23, 59)
  ) else panic("expected two problems")
  expect late.run.hop.to == 2 and late.arrives() == 1799
}

test "a check-in can't be due before the team arrives" {
  expect problems_after(it => it.days[0].check_in = clock_at(13, 0)) == []
  expect problems_after(it => it.days[0].check_in = clock_at(12, 59)) is [:early_check_in(_)]
}

test "engine time is counted from sunrise, and may end on the minute of the check-in" {
  var trip = march_trip()
  trip.days[2].engine_hours = 2
  ends = trip.daylight(2, 2).sunrise + 120
  for (minute, is_fine) in [(8 * 60, false), (ends - 1, false), (ends, true), (9 * 60, true)] {
    trip.days[2].check_in = clock_at(minute / 60, minute % 60)
    found = review(trip).problems
    expect if is_fine {
      found == []
    } else {
      found is [:long_engine_time(leg)] and leg.run.day == 2
    }
  }
}

test "engine time may end on the minute of sunset, which is the camp's own" {
  var trip = march_trip()
  (trip.start, trip.boat.burn_rate) = (time.Date { year: 2027, month: 6, day: 21 }, 5)
  trip.river.reaches[1].to.position = sun.Position { latitude: -13.68, longitude: -64.711 }
  light = trip.daylight(2, 2)
  expect light.sunset - light.sunrise == 11 * 60 + 18
  trip.days[2].engine_hours = 11.3
  expect review(trip).passes()
  trip.days[2].engine_hours = 11.4
  expect review(trip).problems is [:long_engine_time(_)]
}

test "a check-in may be on the minute of sunrise, which is the camp's own" {
  var trip = march_trip()
  trip.river.reaches[1].to.position = sun.Position { latitude: -3.354, longitude: each(-62, -67) }
  sunrise = trip.daylight(2, 2).sunrise
  for minute in [0, sunrise - 1, sunrise, 1439] {
    trip.days[2].check_in = clock_at(minute / 60, minute % 60)
    expect review(trip).problems
      == if minute < sunrise { [Problem.check_in_before_sunrise(2)] } else { [] }
  }
}

test "a check-in before sunrise is reported on a day of travel too, and with no headway" {
  var trip = march_trip()
  trip.days[0].check_in = clock_at(0, 0)
  expect review(trip).problems is [:early_check_in(_), :check_in_before_sunrise(0)]
  trip.river.reaches[0].current = 30
  expect review(trip).problems is [:no_headway(_), :check_in_before_sunrise(0)]
}

test "a day of travel has no engine time" {
  expect problems_after(it => it.days[0].engine_hours = 12) == []
}

test "samples can overload the boat on the way home" {
  found = problems_after(it => it.days[1].samples = 401)
  expect found.any(problem => problem is :overloaded(run) and run.day == 2 and run.load == 801)
}

test "the trip has to leave the base, and come back" {
  expect problems_after(it => it.days = []) == [:no_trip]
  expect problems_after(it => it.days = [day_to(1, none)]) == [:no_trip]
  expect problems_after(it => it.days.truncate(2)) == [:not_home(2)]
}

test "everyone has to be named" {
  expect problems_after(it => it.days[1].contact_id = none) == [:no_contact(1)]
  expect problems_after(it => it.contacts[0].name = " ")
    == [:no_contact(0), :no_contact(1), :no_contact(2)]
  expect problems_after(it => it.crew[1].name = "") == [:no_crew]
  expect problems_after(it => it.device = "") == [:no_device]
}

test "a name that can't be seen names nobody" {
  expect problems_after(it => it.contacts[0].name = "\u{200b}")
    == [:no_contact(0), :no_contact(1), :no_contact(2)]
  expect problems_after(it => it.crew[0].name = "\u{200b}") == [:no_crew]
  expect problems_after(it => it.device = "\u{200b}") == [:no_device]
}

test "the March trip passes, and gets home with 59 liters" {
  checked = review(march_trip())
  expect checked.passes() and checked.legs.sum(leg => leg.step.burn) == 240 - 59
}

test "a day's contact can't be aboard, however the name is written" {
  var trip = march_trip()
  trip.contacts[0].name = each("ANA", "Rui", " r u\u{200b}i")
  expect review(trip).problems == [:contact_aboard(trip.contacts[0])]
  trip.contacts[0].name = "Ana Souza"
  expect review(trip).passes()
}

test "a contact who's aboard only matters if some day uses them" {
  var trip = march_trip()
  trip.contacts.push(Contact { id: 2, name: "Rui" })
  expect review(trip).passes()
  trip.days[each(0..5)].contact_id = 2
  expect review(trip).problems == [:contact_aboard(trip.contacts[1])]
}

test "the reserve is at least an hour's burn, rounded up" {
  var trip = march_trip()
  (burn_rate, least) = each((boat.Tenths.units(110), 11), (boat.Tenths.units(111), 12))
  trip.boat.burn_rate = burn_rate
  trip.reserve = each(0, 10, least - 1)
  expect review(trip).problems == [:small_reserve(least)]
  trip.reserve = least
  expect review(trip).passes()
}

test "nobody aboard weighs 0 kg, but cargo may" {
  expect problems_after(it => it.crew[1].kg = 0) == [:no_weight(1)]
  expect problems_after(it => it.crew[1].kg = 1) == []
  expect problems_after(it => it.cargo[0].kg = 0) == []
}

test "every place needs a name of its own" {
  expect problems_after(it => it.river.reaches[1].to.name = "Village") == [:shared_name(2)]
  expect problems_after(it => it.river.reaches[1].to.name = "BASE\u{200b}") == [:shared_name(2)]
  expect problems_after(it => it.river.reaches[0].to.name = "\u{ad}") == [:unnamed_place(1)]
  expect problems_after(it => it.river.base_name = "\u{3164}") == [:unnamed_place(0)]
}

test "a plan on which the boat can't make headway fails" {
  expect problems_after(it => it.river.reaches[0].current = 20) is [:no_headway(_)]
}

test "no headway fails a plan on a later day too" {
  var trip = small_trip()
  trip.river.reaches[1].heading = :downstream
  trip.river.reaches[1].current = 20
  expect review(trip).problems is [:no_headway(run)] and run.day == 2

  // Here the boat is only stopped by the samples, which leave it 16 km/h.
  trip.river.reaches[1].current = 16
  expect not review(trip).legs.is_empty()
  trip.days[1].samples = 400
  expect review(trip).problems is [:no_headway(laden)] and laden.load == 800
}

test "sunset is that of the place reached, and of the day on which it's reached" {
  var trip = small_trip()
  trip.days[0].departure = clock_at(12, 0)
  expect review(trip).passes()

  // Ten degrees further east, the sun sets 40 minutes sooner.
  trip.river.reaches[1].to.position = sun.Position { latitude: -3.119, longitude: -50.0217 }
  expect review(trip).problems is [:dark_arrival(_)]

  // 265 days on, it's 3 November, when the sun sets on Manaus at 17:50.
  expect (trip.daylight(265, 0).sunset - (17 * 60 + 50)).abs() <= 2
}
