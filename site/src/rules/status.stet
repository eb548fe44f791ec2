// Whether the team is overdue. Where `now` is a number, it's a minute of the trip.
import ./calls { brings_home, lets_off }
import ./nights { CheckIn, check_ins }
import ./plan { minute_of }
import ./trip_clock { due_at, minutes_into, overdue_at }
import ./watch { Watch }

// Each case but the last has the day of the first check-in that hasn't been answered.
pub type Status = waiting(day: Size) | late(day: Size) | overdue(day: Size) | home

pub fn status_of(watch: Watch, now: Moment) -> Status {
  // The alarm is up just when a day's check-in time and the grace have passed, and no call has
  // let it off.
  spec plan = watch.filed.plan
  claim (result is :overdue(_)) == any day, planned in plan.days {
    day * 1440 + minute_of(planned.check_in) + plan.grace_minutes <= minutes_into(plan, now)
      and every call in watch.calls { not lets_off(plan, call, day) }
  }

  // The team is home just when it has made its last check-in from the base, or is home for good.
  claim (result == :home) == any call in watch.calls { brings_home(plan, call) }

  // Whatever else has been heard, a team that isn't back is overdue once its trip is over.
  claim if result != :home
      and minutes_into(plan, now) >= plan.days.size * 1440 + plan.grace_minutes {
    result is :overdue(_)
  }

  status_at(check_ins(watch.filed.plan), watch.answered(), minutes_into(watch.filed.plan, now))
}

// Whether the team came home by saying so, and not just by its last check-in.
pub fn is_home_for_good(watch: Watch) -> Bool {
  claim result == any call in watch.calls { call.is_home_for_good }

  watch.calls.last()?.is_home_for_good == true
}

// Whether the team has made its last check-in, but not from the base, so that it's still
// unanswered.
pub fn is_late_getting_back(watch: Watch) -> Bool {
  claim result
    == (not watch.is_home() and any call in watch.calls {
      call.is_check_in and call.day == watch.filed.plan.days.size - 1
    })

  last = watch.filed.plan.days.size - 1
  watch.answered() == last and watch.calls.any(it => it.purpose() == :check_in_from_elsewhere(last))
}

pub fn status_at(check_ins: [CheckIn], answered: Size, now: Int) -> Status {
  // The team is overdue exactly when some unanswered check-in has run out of time.
  claim (result is :overdue(_)) == any missed in check_ins[min(answered, check_ins.size)..] {
    missed.day * 1440 + missed.overdue <= now
  }

  // Until then it's late from the minute that the next one is due.
  claim if result is :late(day) {
    day == answered and check_ins[day].day * 1440 + check_ins[day].due <= now
  }

  claim if result is :waiting(day) {
    day == answered and now < check_ins[day].day * 1440 + check_ins[day].due
  }

  // The search is for the first check-in that was missed, and not for a later one.
  claim if result is :overdue(day) { day == answered }

  // Silence never brings the team home, however long it lasts.
  claim (result == :home) == (answered >= check_ins.size)

  if answered >= check_ins.size { return :home }
  unanswered = check_ins[answered..]
  if unanswered.any(check_in => overdue_at(check_in) <= now) { return :overdue(answered) }
  if due_at(unanswered[0]) <= now { :late(answered) } else { :waiting(answered) }
}
