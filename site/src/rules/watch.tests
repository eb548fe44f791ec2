import time
import ./fixtures {
  checking_in, loaded_watch, march, march_trip, on_file, small_trip, the_bend, watching,
}
import ./generated { trip_numbered }
import ./points { CallPoint }
import ./review { review }
import ./river
import ./search { search_for }
import ./sun { Zone }

// Every check-in is due at 18:00, which is minute 1080, and is overdue two hours later.
fn nightly() -> List<CheckIn> { check_ins(small_trip()) }

test "a silent team is late when its check-in is due, and overdue when the grace has run out" {
  seen = [-9999, 1079, 1080, 1199, 1200, 999_999].map(now => status_at(nightly(), 0, now))
  expect seen == [:waiting(0), :waiting(0), :late(0), :late(0), :overdue(0), :overdue(0)]
  expect status_at(nightly(), 1, 1200) == :waiting(1)
  expect status_at(nightly(), 3, 999_999) == :home
}

test "a call answers the latest check-in whose time has come" {
  expect answerable(nightly(), 0, 959) is none
  expect answerable(nightly(), 0, 960) == 0
  expect answerable(nightly(), 1, 1300) is none
  expect answerable(nightly(), 0, 2 * 1440 + 600) == 1
}

test "no call can answer a check-in that's due at the next day's sunrise" (
  position: sun.Position,
  date: time.Date,
  zone: Zone,
) {
  sunrise = sun.daylight(position, date, zone).sunrise
  next_day = CheckIn { ..nightly()[1], due: sunrise }
  expect answerable([nightly()[0], next_day], 0, 1439) == 0
}

test "a call that's logged twice, or too early, counts once or not at all" {
  trip = small_trip()
  var kept = watching(trip)
  for (day, minute) in [(0, 959), (1, 1080), (0, 1080), (0, 1081)] {
    _ = kept.log(checking_in(trip, day, trip.moment(0, minute)))
  }

  expect kept.calls.map(call => (call.day, minutes_into(trip, call.at))) == [(0, 1080)]
}

test "a saved log that the page couldn't have written isn't read as the team being home" {
  trip = small_trip()
  var kept = watching(trip)
  for day in 0..2 {
    expect kept.log(checking_in(trip, day, trip.moment(day, 1080)))
  }

  saved = json.encode(kept)
  expect json.try_decode<Watch>(saved) == kept
  expect json.try_decode<Watch>(saved.replace(`"day":1`, each(`"day":0`, `"day":3`))) is none
}

test "the alarm goes up at the right instant in each zone, and a call puts it off for a day" {
  // That's 20:00 on the plan's clock.
  (zone, utc) = each(
    (Zone.eastern, "2027-02-11T23:00:00Z"),
    (Zone.central, "2027-02-12T00:00:00Z"),
    (Zone.western, "2027-02-12T01:00:00Z"),
  )
  deadline = time.parse(utc) else panic("not a time")
  var trip = Plan { ..small_trip(), zone }
  for edit day in trip.days { day.departure = plan.clock_at(8, 0) }
  var kept = watching(trip)
  expect (kept.status(deadline - 1ms), kept.status(deadline)) == (:late(0), :overdue(0))
  expect kept.log(checking_in(trip, 0, deadline))
  expect (kept.status(deadline + 24h - 1ms), kept.status(deadline + 24h)) == (:late(1), :overdue(1))
  expect kept.status(deadline + 24h * 36_500) == :overdue(1)
}

// This is in the layout from before a call said where it came from, and must go on loading.
const saved_watch: [u8] = embed "samples/watch.json"

test "a watch that an earlier version saved still loads, with its calls as planned" {
  kept = json.decode<Watch>(saved_watch.utf8() else panic("not text"))
  expect kept.filed.plan == small_trip()
  expect kept.calls.map(call => (call.day, call.is_off_plan)) == [(0, false)]
  expect kept.status(small_trip().moment(1, 1200)) == :overdue(1)
}

// Whatever is wrong with the plan, its watch loads with its call, and the team is missed.
fn expect_to_stay_watched(trip: Plan) {
  calls = [Call { day: 0, at: trip.moment(0, 1080), note: "Camped", is_off_plan: true }]
  kept = loaded_watch(trip, calls)
  expect kept.filed.plan == trip and kept.calls == calls

  missed = min(1, trip.days.size - 1)
  deadline = overdue_at(check_ins(trip)[missed])
  expect kept.status(trip.moment(0, deadline)) == :overdue(missed)
  area = search_for(kept, review(trip), deadline)
  expect area.stray == calls[0] and area.begin_at == river.base and area.last >= missed
}

test "a filed plan stays watched, whichever rules it breaks" (
  seed: u32,
  crew: List<plan.Load>,
  contacts: List<Text>,
  device: Text,
) {
  trip = trip_numbered(seed)
  expect_to_stay_watched(trip)
  named = List.filled_by(contacts.size, id => plan.Contact { id, name: contacts[id] })
  expect_to_stay_watched(Plan { ..trip, crew, contacts: named, device })
}

test "a call that isn't the check-in is logged at any hour, and answers nothing" {
  var kept = watching(march_trip())
  at = each(march(0, -30), march(0, 11), march(0, 19), march(2, 19), march(4, 13), march(900, 0))
  expect kept.log(Report { at, point: each(the_bend(), :at("Village"), :at("Base")) })
  expect kept.status(march(0, 20)) == :late(0) and kept.status(march(0, 21)) == :overdue(0)
  expect kept.days_kept_to() == 0 and json.decode<Watch>(json.encode(kept)) == kept
}

test "a check-in from any point but the planned place is from somewhere else" {
  var kept = watching(march_trip())
  (point, is_off_plan) =
    each<(CallPoint, Bool)>((the_bend(), true), (:at("Plot"), true), (:at("Village"), false))
  expect kept.log(Report { at: march(0, 19), point, check_in: 0 })
  expect kept.calls[0].is_off_plan == is_off_plan and kept.answered() == 1
}

test "a call is refused with no whereabouts, too much fuel, or once the team is home" {
  var kept = watching(march_trip())
  sound = Report { at: march(0, 11), point: the_bend(), liters: 240 }
  expect kept.refusal(sound) is none
  expect kept.refusal(Report { ..sound, liters: 241 }) == :too_much_fuel
  expect kept.refusal(Report { ..sound, point: none, note: "?" }) == :no_whereabouts
  expect kept.refusal(Report { ..sound, check_in: 0 }) == :wrong_check_in
  expect kept.log(checking_in(march_trip(), 4, march(4, 13)))
  expect not kept.log(sound) and kept.calls.size == 1
}

test "only a team that's at the base can be home for good, and that lets off every check-in" {
  var kept = watching(march_trip())
  (at, check_in) = each<(Moment, Size?)>((march(0, 9), none), (march(1, 19), 1))
  homecoming = Report { at, point: :at("Base"), note: "Back", check_in, is_home_for_good: true }
  for point in [some(the_bend()), CallPoint.at("Village"), none] {
    expect kept.refusal(Report { ..homecoming, point }) == :not_at_base
  }

  expect kept.log(homecoming) and json.decode<Watch>(json.encode(kept)) == kept
  expect kept.status(march(900, 0)) == :home and kept.amended(kept.filed) is none
}

test "an entered time can't be still to come, or before the first day" {
  var kept = watching(march_trip())
  (at, refusal) = each<(Moment, Refusal?)>(
    (march(0, 14) + 1m, :still_to_come),
    (march(0, 0) - 1m, :before_the_trip),
    (march(0, 14), none),
    (march(0, 0), none),
  )
  report = Report { at, logged_at: march(0, 14), point: the_bend() }
  expect kept.refusal(report) == refusal and kept.log(report) == (refusal is none)
  expect json.decode<Watch>(json.encode(kept)) == kept
}

test "a saved call that's dated later than it was logged is damaged" {
  var kept = watching(march_trip())
  expect kept.log(Report { at: march(0, 11), logged_at: march(0, 14), point: the_bend() })
  expect json.try_decode<Watch>(json.encode(kept).replace("T15:00", "T18:00")) is not none
  expect json.try_decode<Watch>(json.encode(kept).replace("T15:00", "T18:01")) is none
}

test "a call that's logged late can only be the check-in that it could have been when it came" {
  (at, could_be) = each<(Moment, Size?)>(
    (march(0, 17) - 1m, none),
    (march(0, 17), 0),
    (march(1, 17) - 1m, 0),
    (march(1, 17), 1),
  )
  for day in 0..5 {
    var kept = watching(march_trip())
    report = Report { ..checking_in(march_trip(), day, at), logged_at: march(4, 16) }
    expect kept.log(report) == (could_be == day) and not kept.log(report)
  }
}

fn home_as_of(at: Moment) -> Report {
  Report { at, logged_at: march(4, 23), point: :at("Base"), is_home_for_good: true }
}

test "a homecoming's refusal names the call from the river that came last, and goes by the minute" {
  var kept = watching(march_trip())
  expect kept.log(Report { at: march(0, 12) + 59s, point: the_bend() })
  expect kept.log(Report { at: march(0, 11), logged_at: march(0, 13), note: "Adrift" })
  expect kept.log(Report { at: march(0, 14), point: :at("Base") })
  expect kept.refusal(home_as_of(each(march(0, 10), march(0, 12) - 1m)))
    == :called_since(kept.calls[0])
  expect kept.refusal(home_as_of(march(0, 12))) is none
}

test "a homecoming with its time left blank is accepted, even if the clock has been set back" {
  var kept = watching(march_trip())
  expect kept.log(Report { at: march(0, 12), point: the_bend() })
  expect kept.log(Report { ..home_as_of(march(0, 10)), logged_at: none })
}

test "the last check-in from anywhere but the base is no homecoming, so a later call doesn't stop it" {
  var kept = watching(march_trip())
  expect kept.log(Report { at: march(4, 12), point: the_bend() })
  expect kept.log(Report {
    at: march(4, 11),
    logged_at: march(4, 16),
    point: :at("Village"),
    check_in: 4,
  })

  expect kept.status(march(4, 16)) is :overdue(_)
}

test "a check-in that was saved with no point came from its planned place" {
  var trip = march_trip()
  is_at_base = each(false, true)
  if is_at_base { trip.days[0].destination = none }
  calls = [Call { day: 0, at: march(0, 19), note: "" }]
  kept = loaded_watch(trip, calls)
  expect (kept.refusal(home_as_of(march(0, 8))) is none) == is_at_base
}

type Event =
  | call(needs_help: Bool, is_check_in: Bool)
  | come_home(needs_help: Bool)
  | stand_down
  | take_back
  | amend
  | reload

// The model has a letter for each call: H is an open call for help, and x is any other. It's
// followed by a full stop if the call brought the team home.
test "the alarm for help matches a model, whatever the office does" (events: List<Event>) {
  var kept = watching(march_trip()), model = List<Text>()
  for event in events {
    (day, is_away) = (kept.answered(), not model.any(call => call.ends_with(".")))
    match event {
      :call(needs_help, is_check_in) if is_away => {
        check_in: Size? = if is_check_in { day } else { none }
        expect kept.log(Report { at: march(day, 19), point: the_bend(), needs_help, check_in })
        model.push(if needs_help { "H" } else { "x" })
      }
      :come_home(needs_help) if is_away => {
        at = march(day, 9)
        expect kept.log(Report { at, point: :at("Base"), needs_help, is_home_for_good: true })
        model.push(if needs_help { "H." } else { "x." })
      }
      :stand_down => {
        kept.stand_down(march(day, 20))
        model = model.map(call => call.replace("H", "x"))
      }
      :take_back => {
        kept.take_back_last_call()
        _ = model.pop()
      }
      :amend if is_away => kept = kept.amended(kept.filed) else panic("it can be amended")
      else => kept = json.decode<Watch>(json.encode(kept))
    }

    expect kept.needs_help() == (model.any(call => call.has('H')) and not model.has("x."))
  }
}

type Deed = hear(minutes_ago: u16?, kind: Kind, needs_help: Bool) | pass(minutes: u16) | calm | undo
type Kind = from_base | from_the_bend | only_a_note | check_in | homecoming

// What the model knows of a call. `answers` counts the check-ins that it lets off, from the first.
data Heard { came: Int, number: Int, answers: Int, needs_help: Bool, is_from_base: Bool }

// The model works from README.md's rules for the log, and the March trip's check-in times.
test "calls that are logged at any time after they came match a model" (deeds: List<Deed>) {
  (trip, dues) = (march_trip(), [1140, 2580, 4020, 5460, 6540])
  var kept = watching(march_trip()), model = List<Heard>(), now = 600
  for number, deed in deeds {
    answered = model.map(call => call.answers).max() else 0
    match deed {
      :hear(minutes_ago, kind, needs_help) => {
        came = now - (minutes_ago else 0) % 2000
        come = dues.count(due => due - 120 <= came)
        day = max(0, come - 1)
        var report = checking_in(trip, day, trip.moment(0, came))
        (report.note, report.needs_help) = ("{number}", needs_help)
        if minutes_ago is not none { report.logged_at = trip.moment(0, now) }
        if kind != :check_in { (report.check_in, report.point) = (none, :at("Base")) }
        if kind == :from_the_bend { report.point = the_bend() }
        if kind == :only_a_note { report.point = none }
        report.is_home_for_good = kind == :homecoming
        answers = match kind {
          :check_in => come
          :homecoming => 5
          else => 0
        }

        is_logged = answered < 5
          and came >= 0
          and (kind != :check_in or come > answered)
          and (answers < 5 or model.all(call => call.is_from_base or call.came <= came))
        expect kept.log(report) == is_logged
        is_from_base = kind == :from_base or answers == 5
        if is_logged {
          model.push(Heard { came, number, answers, needs_help, is_from_base })
        }
      }
      :pass(minutes) => now += minutes % 2000
      :calm => {
        kept.stand_down(trip.moment(0, now))
        for edit call in model { call.needs_help = false }
      }
      :undo => {
        kept.take_back_last_call()
        _ = model.pop()
      }
    }

    ordered = model.sorted_by(call => (call.came, call.number))
    expect in_order(kept.calls).map(i => kept.calls[i].note) == ordered.map(call => "{call.number}")
    expect kept.answered() == (model.map(call => call.answers).max() else 0)
    since_home = ordered[(ordered.find_where(call => call.answers == 5) else 0)..]
    expect kept.call_for_help()?.note
      == since_home.last_where(call => call.needs_help).map(call => "{call.number}")
  }
}
