import ./call_order { in_order }
import ./fixtures { checking_in, loaded_watch, march, march_trip, small_trip, the_bend, watching }
import ./generated { trip_numbered }
import ./help { latest_call_for_help }
import ./plan { Plan }
import ./points { CallPoint }
import ./review { review }
import ./river
import ./search { search_for }
import ./trip_clock { overdue_at }

test "a call that's logged twice, or too early, counts once or not at all" {
  trip = small_trip()
  var kept = watching(trip)
  for (day, minute) in [(0, 959), (1, 1080), (0, 1080), (0, 1081)] {
    _ = kept.log(checking_in(trip, day, trip.moment(0, minute)))
  }

  expect kept.calls.map(call => (call.day, minutes_into(trip, call.at))) == [(0, 1080)]
}

test "a saved log that the page couldn't have written isn't read as the team being home" {
  trip = small_trip()
  var kept = watching(trip)
  for day in 0..2 {
    expect kept.log(checking_in(trip, day, trip.moment(day, 1080)))
  }

  saved = json.encode(kept)
  expect json.try_decode<Watch>(saved) == kept
  expect json.try_decode<Watch>(saved.replace(`"day":1`, each(`"day":0`, `"day":3`))) is none
}

// This is in the layout from before a call said where it came from, and must go on loading.
const saved_watch: [u8] = embed "samples/watch.json"

test "a watch that an earlier version saved still loads, with its calls as planned" {
  kept = json.decode<Watch>(saved_watch.utf8() else panic("not text"))
  expect kept.filed.plan == small_trip()
  expect kept.calls.map(call => (call.day, call.is_off_plan)) == [(0, false)]
  expect status_of(kept, small_trip().moment(1, 1200)) == :overdue(1)
}

// Whatever is wrong with the plan, its watch loads with its call, and the team is missed.
fn expect_to_stay_watched(trip: Plan) {
  calls = [Call { day: 0, at: trip.moment(0, 1080), note: "Camped", is_off_plan: true }]
  kept = loaded_watch(trip, calls)
  expect kept.filed.plan == trip and kept.calls == calls

  missed = min(1, trip.days.size - 1)
  deadline = overdue_at(check_ins(trip)[missed])
  expect status_of(kept, trip.moment(0, deadline)) == :overdue(missed)
  area = search_for(kept, review(trip), deadline) else panic("a search is on")
  expect area.stray == calls[0] and area.begin_at == river.base and area.last >= missed
}

test "a filed plan stays watched, whichever rules it breaks" (
  seed: u32,
  crew: List<plan.Load>,
  contacts: List<Text>,
  device: Text,
) {
  trip = trip_numbered(seed)
  expect_to_stay_watched(trip)
  named = List.filled_by(contacts.size, id => plan.Contact { id, name: contacts[id] })
  expect_to_stay_watched(Plan { ..trip, crew, contacts: named, device })
}

test "a call that isn't the check-in is logged at any hour, and answers nothing" {
  var kept = watching(march_trip())
  at = each(march(0, -30), march(0, 11), march(0, 19), march(2, 19), march(4, 13), march(900, 0))
  expect kept.log(Report { at, point: each(the_bend(), :at("Village"), :at("Base")) })
  expect status_of(kept, march(0, 20)) == :late(0) and status_of(kept, march(0, 21)) == :overdue(0)
  expect kept.days_kept_to() == 0 and json.decode<Watch>(json.encode(kept)) == kept
}

test "a check-in from any point but the planned place is from somewhere else" {
  var kept = watching(march_trip())
  (point, is_off_plan) =
    each<(CallPoint, Bool)>((the_bend(), true), (:at("Plot"), true), (:at("Village"), false))
  expect kept.log(Report { at: march(0, 19), point, check_in: 0 })
  expect kept.calls[0].is_off_plan == is_off_plan and kept.answered() == 1
}

test "a saved call that's dated later than it was logged is damaged" {
  var kept = watching(march_trip())
  expect kept.log(Report { at: march(0, 11), logged_at: march(0, 14), point: the_bend() })
  expect json.try_decode<Watch>(json.encode(kept).replace("T15:00", "T18:00")) is not none
  expect json.try_decode<Watch>(json.encode(kept).replace("T15:00", "T18:01")) is none
}

type Deed = hear(minutes_ago: u16?, kind: Kind, needs_help: Bool) | pass(minutes: u16) | calm | undo
type Kind = from_base | from_the_bend | only_a_note | check_in | homecoming

// What the model knows of a call. `answers` counts the check-ins that it lets off, from the first.
data Heard { came: Int, number: Int, answers: Int, needs_help: Bool, is_from_base: Bool }

// The model works from README.md's rules for the log, and the March trip's check-in times.
test "calls that are logged at any time after they came match a model" (deeds: List<Deed>) {
  (trip, dues) = (march_trip(), [1140, 2580, 4020, 5460, 6540])
  var kept = watching(march_trip()), model = List<Heard>(), now = 600
  for number, deed in deeds {
    answered = model.map(call => call.answers).max() else 0
    match deed {
      :hear(minutes_ago, kind, needs_help) => {
        came = now - (minutes_ago else 0) % 2000
        come = dues.count(due => due - 120 <= came)
        day = max(0, come - 1)
        var report = checking_in(trip, day, trip.moment(0, came))
        (report.note, report.needs_help) = ("{number}", needs_help)
        if minutes_ago is not none { report.logged_at = trip.moment(0, now) }
        if kind != :check_in { (report.check_in, report.point) = (none, :at("Base")) }
        if kind == :from_the_bend { report.point = the_bend() }
        if kind == :only_a_note { report.point = none }
        report.is_home_for_good = kind == :homecoming
        answers = match kind {
          :check_in => come
          :homecoming => 5
          else => 0
        }

        is_logged = answered < 5
          and came >= 0
          and (kind != :check_in or come > answered)
          and (answers < 5 or model.all(call => call.is_from_base or call.came <= came))
        expect kept.log(report) == is_logged
        is_from_base = kind == :from_base or answers == 5
        if is_logged {
          model.push(Heard { came, number, answers, needs_help, is_from_base })
        }
      }
      :pass(minutes) => now += minutes % 2000
      :calm => {
        kept.stand_down(trip.moment(0, now))
        for edit call in model { call.needs_help = false }
      }
      :undo => {
        kept.take_back_last_call()
        _ = model.pop()
      }
    }

    ordered = model.sorted_by(call => (call.came, call.number))
    expect in_order(kept.calls).map(i => kept.calls[i].note) == ordered.map(call => "{call.number}")
    expect kept.answered() == (model.map(call => call.answers).max() else 0)
    since_home = ordered[(ordered.find_where(call => call.answers == 5) else 0)..]
    expect latest_call_for_help(kept)?.note
      == since_home.last_where(call => call.needs_help).map(call => "{call.number}")
  }
}
