import json
import time
import ./amending { amended }
import ./fixtures { checking_in, loaded_watch, march, march_trip, small_trip, the_bend, watching }
import ./points { CallPoint }
import ./status { status_of }
import ./sun { Zone }

// Every check-in is due at 18:00, which is minute 1080.
fn nightly() -> List<CheckIn> { check_ins(small_trip()) }

test "a call answers the latest check-in whose time has come" {
  expect answerable(nightly(), 0, 959) is none
  expect answerable(nightly(), 0, 960) == 0
  expect answerable(nightly(), 1, 1300) is none
  expect answerable(nightly(), 0, 2 * 1440 + 600) == 1
}

test "no call can answer a check-in that's due at the next day's sunrise" (
  position: sun.Position,
  date: time.Date,
  zone: Zone,
) {
  sunrise = sun.daylight(position, date, zone).sunrise
  next_day = CheckIn { ..nightly()[1], due: sunrise }
  expect answerable([nightly()[0], next_day], 0, 1439) == 0
}

test "a call is refused with no whereabouts, too much fuel, or once the team is home" {
  var kept = watching(march_trip())
  sound = Report { at: march(0, 11), point: the_bend(), liters: 240 }
  expect refusal_for(kept, sound) is none
  expect refusal_for(kept, Report { ..sound, liters: 241 }) == :too_much_fuel
  expect refusal_for(kept, Report { ..sound, point: none, note: "?" }) == :no_whereabouts
  expect refusal_for(kept, Report { ..sound, check_in: 0 }) == :wrong_check_in
  expect kept.log(checking_in(march_trip(), 4, march(4, 13)))
  expect not kept.log(sound) and kept.calls.size == 1
}

test "only a team that's at the base can be home for good, and that lets off every check-in" {
  var kept = watching(march_trip())
  (at, check_in) = each<(Moment, Size?)>((march(0, 9), none), (march(1, 19), 1))
  homecoming = Report { at, point: :at("Base"), note: "Back", check_in, is_home_for_good: true }
  for point in [some(the_bend()), CallPoint.at("Village"), none] {
    expect refusal_for(kept, Report { ..homecoming, point }) == :not_at_base
  }

  expect kept.log(homecoming) and json.decode<Watch>(json.encode(kept)) == kept
  expect status_of(kept, march(900, 0)) == :home and amended(kept, kept.filed) is none
}

test "an entered time can't be still to come, or before the first day" {
  var kept = watching(march_trip())
  (at, refusal) = each<(Moment, Refusal?)>(
    (march(0, 14) + 1m, :still_to_come),
    (march(0, 0) - 1m, :before_the_trip),
    (march(0, 14), none),
    (march(0, 0), none),
  )
  report = Report { at, logged_at: march(0, 14), point: the_bend() }
  expect refusal_for(kept, report) == refusal and kept.log(report) == (refusal is none)
  expect json.decode<Watch>(json.encode(kept)) == kept
}

test "a call that's logged late can only be the check-in that it could have been when it came" {
  (at, could_be) = each<(Moment, Size?)>(
    (march(0, 17) - 1m, none),
    (march(0, 17), 0),
    (march(1, 17) - 1m, 0),
    (march(1, 17), 1),
  )
  for day in 0..5 {
    var kept = watching(march_trip())
    report = Report { ..checking_in(march_trip(), day, at), logged_at: march(4, 16) }
    expect kept.log(report) == (could_be == day) and not kept.log(report)
  }
}

fn home_as_of(at: Moment) -> Report {
  Report { at, logged_at: march(4, 23), point: :at("Base"), is_home_for_good: true }
}

test "a homecoming's refusal names the call from the river that came last, and goes by the minute" {
  var kept = watching(march_trip())
  expect kept.log(Report { at: march(0, 12) + 59s, point: the_bend() })
  expect kept.log(Report { at: march(0, 11), logged_at: march(0, 13), note: "Adrift" })
  expect kept.log(Report { at: march(0, 14), point: :at("Base") })
  expect refusal_for(kept, home_as_of(each(march(0, 10), march(0, 12) - 1m)))
    == :called_since(kept.calls[0])
  expect refusal_for(kept, home_as_of(march(0, 12))) is none
}

test "a homecoming with its time left blank is accepted, even if the clock has been set back" {
  var kept = watching(march_trip())
  expect kept.log(Report { at: march(0, 12), point: the_bend() })
  expect kept.log(Report { ..home_as_of(march(0, 10)), logged_at: none })
}

test "the last check-in from anywhere but the base is no homecoming, so a later call doesn't stop it" {
  var kept = watching(march_trip())
  expect kept.log(Report { at: march(4, 12), point: the_bend() })
  expect kept.log(Report {
    at: march(4, 11),
    logged_at: march(4, 16),
    point: :at("Village"),
    check_in: 4,
  })

  expect status_of(kept, march(4, 16)) is :overdue(_)
}

test "a check-in that was saved with no point came from its planned place" {
  var trip = march_trip()
  is_at_base = each(false, true)
  if is_at_base { trip.days[0].destination = none }
  calls = [Call { day: 0, at: march(0, 19), note: "" }]
  kept = loaded_watch(trip, calls)
  expect (refusal_for(kept, home_as_of(march(0, 8))) is none) == is_at_base
}
