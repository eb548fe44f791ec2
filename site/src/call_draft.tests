import ./rules/fixtures { march, march_trip, watching }
import ./rules/plan { clock_at }
import ./rules/review { review }

// It's 19:00 on Monday, and nothing has been logged.
fn reading_of(draft: Draft) -> Reading {
  trip = march_trip()
  (watch, came) = (watching(trip), draft.came(trip, march(0, 19)))
  draft.read(watch, choices_on(trip.river), came, came.open_day(watch, review(trip)), march(0, 19))
}

// A call from Village, which is said to be Monday's check-in.
fn checking_in_at(hour: Int?) -> Draft {
  Draft {
    date: hour.map(_ => march_trip().start),
    clock: hour.map(it => clock_at(it, 0)),
    choice: 1,
    answer: Answer { day: 0, is_check_in: true },
  }
}

test "a call is dated as it's logged, unless its time was entered" {
  (later, blank, entered) =
    (march(0, 19, 1), reading_of(checking_in_at(none)), reading_of(checking_in_at(18)))
  expect blank.is_complete and entered.is_complete
  expect blank.stamped(later) == Report { at: later, point: :at("Village"), check_in: 0 }
  expect entered.stamped(later)
    == Report { at: march(0, 18), logged_at: later, point: :at("Village"), check_in: 0 }
}

test "the answer is kept while the time is unusable, and dropped once it rules that check-in out" {
  (draft, timing, is_outdated) = each<(Draft, Timing, Bool)>(
    (Draft { ..checking_in_at(18), date: none }, :half_entered, false),
    (checking_in_at(20), :refused(:still_to_come), false),
    (checking_in_at(16), :entered, true),
  )
  reading = reading_of(draft)
  expect reading.report.check_in is none and reading.is_complete == (timing == :entered)

  (trip, came) = (march_trip(), draft.came(march_trip(), march(0, 19)))
  var retimed = draft
  retimed.drop_stale_answer(came, came.open_day(watching(trip), review(trip)))
  expect came.timing == timing and (retimed.answer is none) == is_outdated
}
