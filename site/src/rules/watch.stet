// The home office's side: which check-ins have come, and whether the team is overdue.
import json { Json }
import ./amending { can_amend, obstacles }
import ./call_order { came_before, in_order, whole_minutes }
import ./calls { Call, Report, brings_home, is_from_the_river, lets_off, records }
import ./filing { Filed }
import ./names { is_named }
import ./nights { CheckIn, check_ins }
import ./plan { Plan, minute_of }
import ./points { is_at }
import ./trip_clock { due_at, minutes_into, overdue_at }

// A call any earlier than this mustn't count as a check-in, or a team that rang at breakfast
// wouldn't be missed that night.
pub const earliest_call_minutes = 120

// Other files can't write the log, so a check-in is only ever answered through `log`. The calls are
// in the order in which they were logged, and call_order has the one in which they came.
pub type Watch { pub readonly filed: Filed, pub readonly calls: List<Call> = [] }
  claim every i, call in @calls {
    call.day < @filed.plan.days.size and (i == 0 or @calls[i - 1].answers(@filed.plan) <= call.day)
  }
  claim every i, call in @calls {
    call.is_check_in or call.day == if i == 0 { 0 } else { @calls[i - 1].answers(@filed.plan) }
  }

pub Watch is Json

pub fn Watch.new(filed: Filed) -> Watch {
  claim identical(result.filed, filed) and result.calls.is_empty()

  Watch { filed }
}

// How many of the check-ins, from the first, are no longer expected.
pub fn Watch.answered(self) -> Int {
  claim 0 <= result <= @filed.plan.days.size
  claim every day in 0..@filed.plan.days.size {
    (day < result) == any call in @calls { lets_off(@filed.plan, call, day) }
  }

  if @calls.last() is some(call) { call.answers(@filed.plan) } else { 0 }
}

// The team is home just when it has made its last check-in from the base, or is home for good.
pub fn Watch.is_home(self) -> Bool {
  claim result == any call in @calls { brings_home(@filed.plan, call) }

  @answered() == @filed.plan.days.size
}

// How many days, from the first, end at or before the last planned camp that the team called from.
pub fn Watch.days_kept_to(self) -> Size {
  claim result <= @answered()
  claim every day: Size {
    (day < result) == any call in @calls { call.day >= day and not call.is_off_plan }
  }

  if @calls.last_where(call => not call.is_off_plan) is some(call) { call.day + 1 } else { 0 }
}

// Each case but the last has the day of the first check-in that hasn't been answered.
pub type Status = waiting(day: Size) | late(day: Size) | overdue(day: Size) | home

pub fn status_at(check_ins: [CheckIn], answered: Size, now: Int) -> Status {
  // The team is overdue exactly when some unanswered check-in has run out of time.
  claim (result is :overdue(_)) == any missed in check_ins[min(answered, check_ins.size)..] {
    missed.day * 1440 + missed.overdue <= now
  }

  // Until then it's late from the minute that the next one is due.
  claim if result is :late(day) {
    day == answered and check_ins[day].day * 1440 + check_ins[day].due <= now
  }

  claim if result is :waiting(day) {
    day == answered and now < check_ins[day].day * 1440 + check_ins[day].due
  }

  // The search is for the first check-in that was missed, and not for a later one.
  claim if result is :overdue(day) { day == answered }

  // Silence never brings the team home, however long it lasts.
  claim (result == :home) == (answered >= check_ins.size)

  if answered >= check_ins.size { return :home }
  unanswered = check_ins[answered..]
  if unanswered.any(check_in => overdue_at(check_in) <= now) { return :overdue(answered) }
  if due_at(unanswered[0]) <= now { :late(answered) } else { :waiting(answered) }
}

pub fn Watch.status(self, now: Moment) -> Status {
  // The alarm is up just when a day's check-in time and the grace have passed, and no call has
  // let it off.
  spec plan = @filed.plan
  claim (result is :overdue(_)) == any day, planned in plan.days {
    day * 1440 + minute_of(planned.check_in) + plan.grace_minutes <= minutes_into(plan, now)
      and every call in @calls { not lets_off(plan, call, day) }
  }

  // The team is home just when it has made its last check-in from the base, or is home for good.
  claim (result == :home) == any call in @calls { brings_home(plan, call) }

  // Whatever else has been heard, a team that isn't back is overdue once its trip is over.
  claim if result != :home
      and minutes_into(plan, now) >= plan.days.size * 1440 + plan.grace_minutes {
    result is :overdue(_)
  }

  status_at(check_ins(@filed.plan), @answered(), minutes_into(@filed.plan, now))
}

// Whether the check-in is past due, or due within two hours.
spec fn has_come(check_in: CheckIn, now: Int) -> Bool {
  check_in.day * 1440 + check_in.due <= now + 2 * 60
}

spec fn is_latest_to_come(check_ins: [CheckIn], day: Int, now: Int) -> Bool {
  0 <= day < check_ins.size
    and has_come(check_ins[day], now)
    and every later in day + 1..check_ins.size { not has_come(check_ins[later], now) }
}

// The check-in that a call would answer if it came `now`, which is the latest whose time has come.
pub fn answerable(check_ins: [CheckIn], answered: Size, now: Int) -> Size? {
  // A call never answers a check-in that's still hours away.
  claim if result is some(day) { answered <= day and is_latest_to_come(check_ins, day, now) }

  // A check-in whose time has come can always be answered, and then none is left that was due.
  claim every day in answered..check_ins.size {
    if has_come(check_ins[day], now) { result is some(latest) and latest >= day }
  }

  latest =
    try check_ins.find_last_where(check_in => due_at(check_in) - now <= earliest_call_minutes)
  if latest >= answered { latest } else { none }
}

// `called_since` has the latest call from the river, which a homecoming can't come before.
pub type Refusal =
  | team_is_home
  | still_to_come
  | before_the_trip
  | no_whereabouts
  | too_much_fuel
  | not_at_base
  | wrong_check_in
  | called_since(Call)

// Why the office can't say, at `logged_at`, that a call came `at`, or none if it can.
pub fn time_refusal(plan: Plan, at: Moment, logged_at: Moment) -> Refusal? {
  if at > logged_at { return :still_to_come }
  if at < plan.moment(0, 0) { :before_the_trip } else { none }
}

// Why a call can't be logged, or none if it can.
pub fn Watch.refusal(self, report: Report) -> Refusal? {
  claim (result is none) == can_log(self, report)

  // Only a call that would bring the team home is refused for what came after it.
  claim if result is some(:called_since(call)) {
    @calls.has(call)
      and is_from_the_river(@filed.plan, call)
      and (report.is_home_for_good or report.check_in == @filed.plan.days.size - 1)
  }

  plan = @filed.plan
  if @is_home() { return :team_is_home }
  if report.logged_at is some(logged_at) and time_refusal(plan, report.at, logged_at) is some(why) {
    return why
  }

  if report.liters is some(liters) and liters > plan.capacity() { return :too_much_fuel }
  if report.point is none and not is_named(report.note) { return :no_whereabouts }
  if report.is_home_for_good and not is_at(report.point, plan.river.base_name) {
    return :not_at_base
  }

  nightly = check_ins(plan)
  latest = answerable(nightly, @answered(), minutes_into(plan, report.at))
  if report.check_in is not none and report.check_in != latest { return :wrong_check_in }
  if report.logged_at is none or not report.is_homecoming(plan) { return none }
  since = @calls.filter(
    call => whole_minutes(call.at) > whole_minutes(report.at)
      and not call.is_from_base(plan, nightly)
  )
  :called_since(try since.max_by(call => call.at))
}

// Only a check-in has to wait for its hour. Only a time that was entered has to be in the trip, and
// for a homecoming, no earlier than any call from the river.
spec fn can_log(watch: Watch, report: Report) -> Bool {
  plan = watch.filed.plan
  not watch.is_home()
    and (if report.logged_at is some(logged_at) { plan.moment(0, 0) <= report.at <= logged_at })
    and (report.point is not none or is_named(report.note))
    and (report.liters else 0) <= plan.capacity()
    and (is_at(report.point, plan.river.base_name) or not report.is_home_for_good)
    and (if report.logged_at is not none and report.is_homecoming(plan) {
      every call in watch.calls {
        not is_from_the_river(plan, call) or whole_minutes(call.at) <= whole_minutes(report.at)
      }
    })
    and if report.check_in is some(day) {
      day >= watch.answered()
        and is_latest_to_come(check_ins(plan), day, minutes_into(plan, report.at))
    }
}

// Returns whether the call was logged.
pub fn Watch.log(edit self, report: Report) -> Bool {
  spec plan = old @filed.plan
  claim identical(@filed, old @filed)
  claim result == can_log(old self, report)
  claim if result {
    @calls.last() is some(call) and @calls == old @calls + [call] and records(plan, call, report)
  } else {
    @calls == old @calls
  }

  // A call that's neither the check-in nor a homecoming never delays or ends an alarm.
  claim if report.check_in is none and not report.is_home_for_good {
    every now: Moment { @status(now) == (old self).status(now) }
  }

  // However late it's logged, a call answers no check-in that was over two hours off when it came,
  // unless the team was home for good.
  claim if not report.is_home_for_good and @answered() > old @answered() {
    last = @answered() - 1
    last * 1440 + minute_of(plan.days[last].check_in) <= minutes_into(plan, report.at) + 2 * 60
  }

  // A homecoming is just what brings the team home, and it's never put before a call from the
  // river.
  claim if result { report.is_homecoming(plan) == @is_home() }
  claim if result and @is_home() {
    @calls.last() is some(homecoming) and every call in old @calls {
      not (is_from_the_river(plan, call) and came_before(homecoming, call))
    }
  }

  // A call for help always raises the alarm, and no call ends that unless it brings the team home.
  claim if result and report.needs_help { @needs_help() }
  claim if old @needs_help() and not @is_home() { @needs_help() }

  // News that the team was home never silences a call for help that it has made since.
  claim every call in old @calls {
    if call.needs_help
        and call.stood_down is none
        and result
        and report.logged_at is not none
        and whole_minutes(call.at) > whole_minutes(report.at) {
      @needs_help()
    }
  }

  if @refusal(report) is not none { return false }
  day = report.check_in else @answered()
  camp = @filed.plan.river.name(check_ins(@filed.plan)[day].place)
  @calls.push(Call {
    day,
    at: report.at,
    logged_at: report.logged_at,
    note: report.note,
    is_off_plan: report.check_in is none or not is_at(report.point, camp),
    point: report.point,
    liters: report.liters,
    is_check_in: report.check_in is not none,
    is_home_for_good: report.is_home_for_good,
    needs_help: report.needs_help,
  })

  true
}

// The same team's watch under an amended plan, or none if that plan can't take over its calls.
pub fn Watch.amended(self, filed: Filed) -> Watch? {
  claim (result is not none) == can_amend(self, filed.plan)
  claim if result is some(after) { identical(after.filed, filed) }

  // No call is lost, or changed from how it was logged.
  claim if result is some(after) {
    after.calls.size == @calls.size and every i, call in @calls {
      Call { ..after.calls[i], was_due_home: call.was_due_home } == call
    }
  }

  // No check-in is answered or reopened, and the team is still expected to call.
  claim if result is some(after) { after.answered() == @answered() and not after.is_home() }

  // That holds call by call, so taking one back later reopens just what it answered.
  claim if result is some(after) {
    every i, call in @calls {
      after.calls[i].answers(filed.plan) == call.answers(@filed.plan)
    }
  }

  claim if result is some(after) { after.needs_help() == @needs_help() }

  if not obstacles(self, filed.plan).is_empty() { return none }
  calls = @calls.map(call => Call { ..call, was_due_home: call.is_for_last_day(@filed.plan) })
  Watch { filed, calls }
}

pub fn Watch.take_back_last_call(edit self) {
  claim identical(@filed, old @filed)
  claim @calls == (old @calls)[..max(0, old @calls.size - 1)]

  // Taking back one call doesn't end another's call for help.
  claim if any call in @calls { call.needs_help and call.stood_down is none } { @needs_help() }

  _ = @calls.pop()
}

// The latest call for help whose alarm is still up.
pub fn Watch.call_for_help(self) -> Call? {
  claim if result is some(call) { @calls.has(call) and call.needs_help }

  // Nothing can be logged once the team is home, so its homecoming is the call that was logged
  // last.
  (is_home, last) = (@is_home(), @calls.size - 1)
  found = try in_order(@calls).last_where(
    i => @calls[i].is_asking_for_help()
      and (not is_home or i == last or came_before(@calls[last], @calls[i]))
  )
  @calls[found]
}

pub fn Watch.needs_help(self) -> Bool {
  // The alarm is up just when a call for help hasn't been stood down, and no later call has brought
  // the team home. One that was only logged later doesn't count.
  claim result == any i, call in @calls {
    call.needs_help and call.stood_down is none and every later in @calls[i + 1..] {
      not brings_home(@filed.plan, later) or came_before(later, call)
    }
  }

  @call_for_help() is not none
}

pub fn Watch.stand_down(edit self, at: Moment) {
  claim identical(@filed, old @filed) and not @needs_help()

  // It's logged against each call that it ends, and nothing else changes.
  claim @calls.size == old @calls.size and every i, was in old @calls {
    @calls[i]
      == if was.needs_help and was.stood_down is none {
        Call { ..was, stood_down: at }
      } else {
        was
      }
  }

  // A team that's overdue stays overdue.
  claim every now: Moment { @status(now) == (old self).status(now) }

  @calls = @calls.map(call => if call.is_asking_for_help() {
    Call { ..call, stood_down: at }
  } else {
    call
  })
}
