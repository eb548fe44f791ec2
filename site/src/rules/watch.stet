// The home office's side: which check-ins have come, and whether the team is overdue.
import json { Json }
import ./amending { can_amend, obstacles }
import ./nights { CheckIn, check_ins }
import ./plan { Plan, minute_of }
import ./review { review }

// A call any earlier than this mustn't count as a check-in, or a team that rang at breakfast
// wouldn't be missed that night.
pub const earliest_call_minutes = 120

// A call from the team, for the check-in of `day`. `is_off_plan` says that it didn't come from the
// place at which that day was to end, and then `note` says where it did come from.
// `was_due_home` says that this was the last day, under a plan that has since been amended.
pub data Call is Json {
  day: Size,
  at: Moment,
  note: Text,
  is_off_plan: Bool = false,
  was_due_home: Bool = false,
}

fn Call.is_for_last_day(self, plan: Plan) -> Bool { @was_due_home or @day + 1 == plan.days.size }

// How many check-ins a call answers: its own, and any missed ones before it. But nobody expects a
// call after the last, so that one can only be answered from the base.
fn Call.answers(self, plan: Plan) -> Int {
  if @is_off_plan and @is_for_last_day(plan) { @day } else { @day + 1 }
}

// A plan that passed by the rules of the day on which it was filed. Its team may be on the river
// when the rules change, so loading it must never depend on `review`.
pub type Filed { pub readonly plan: Plan } where not plan.days.is_empty()

pub Filed is Json

pub fn file(plan: Plan) -> Filed? {
  claim (result is not none) == review(plan).passes()
  claim if result is some(filed) { identical(filed.plan, plan) }

  if review(plan).passes() { Filed { plan } } else { none }
}

// No verdict on a plan, today's or a later version's, keeps it from being on file.
pub proof fn any_trip_can_be_on_file(plan: Plan) {
  require not plan.days.is_empty()
  claim identical(Filed { plan }.plan, plan)
}

// Other files can't write the log, so a check-in is only ever answered through `log`.
pub type Watch { pub readonly filed: Filed, pub readonly calls: List<Call> = [] }
  claim every i, call in @calls {
    call.day < @filed.plan.days.size and (i == 0 or @calls[i - 1].answers(@filed.plan) <= call.day)
  }

pub Watch is Json

pub fn Watch.new(filed: Filed) -> Watch {
  claim identical(result.filed, filed) and result.calls.is_empty()

  Watch { filed }
}

// How many of the check-ins, from the first, are no longer expected.
pub fn Watch.answered(self) -> Int {
  claim 0 <= result <= @filed.plan.days.size
  claim every day in 0..@filed.plan.days.size {
    (day < result) == any call in @calls { lets_off(@filed.plan, call, day) }
  }

  if @calls.last() is some(call) { call.answers(@filed.plan) } else { 0 }
}

// A check-in is only let off by a call for that day or a later one. The last is only let off from
// the base, and adding days afterward doesn't change that.
spec fn lets_off(plan: Plan, call: Call, day: Int) -> Bool {
  was_last = day == plan.days.size - 1 or (day == call.day and call.was_due_home)
  call.day >= day and not (was_last and call.is_off_plan)
}

// How many days, from the first, end at or before the last planned camp that the team called from.
pub fn Watch.days_kept_to(self) -> Size {
  claim result <= @answered()
  claim every day: Size {
    (day < result) == any call in @calls { call.day >= day and not call.is_off_plan }
  }

  if @calls.last_where(call => not call.is_off_plan) is some(call) { call.day + 1 } else { 0 }
}

// Each case but the last has the day of the first check-in that hasn't been answered.
pub type Status = waiting(day: Size) | late(day: Size) | overdue(day: Size) | home

// From here on, times are in minutes since the start of the trip's first day.
pub fn minutes_into(plan: Plan, now: Moment) -> Int {
  (now - plan.moment(0, 0)).ms().floor_div(60_000)
}

pub fn due_at(check_in: CheckIn) -> Int { check_in.day * 1440 + check_in.due }

pub fn overdue_at(check_in: CheckIn) -> Int { check_in.day * 1440 + check_in.overdue }

pub fn status_at(check_ins: [CheckIn], answered: Size, now: Int) -> Status {
  // The team is overdue exactly when some unanswered check-in has run out of time.
  claim (result is :overdue(_)) == any missed in check_ins[min(answered, check_ins.size)..] {
    missed.day * 1440 + missed.overdue <= now
  }

  // Until then it's late from the minute that the next one is due.
  claim if result is :late(day) {
    day == answered and check_ins[day].day * 1440 + check_ins[day].due <= now
  }

  claim if result is :waiting(day) {
    day == answered and now < check_ins[day].day * 1440 + check_ins[day].due
  }

  // The search is for the first check-in that was missed, and not for a later one.
  claim if result is :overdue(day) { day == answered }

  // Silence never brings the team home, however long it lasts.
  claim (result == :home) == (answered >= check_ins.size)

  if answered >= check_ins.size { return :home }
  unanswered = check_ins[answered..]
  if unanswered.any(check_in => overdue_at(check_in) <= now) { return :overdue(answered) }
  if due_at(unanswered[0]) <= now { :late(answered) } else { :waiting(answered) }
}

pub fn Watch.status(self, now: Moment) -> Status {
  // The alarm is up just when a day's check-in time and the grace have passed, and no call has
  // let it off.
  spec plan = @filed.plan
  claim (result is :overdue(_)) == any day, planned in plan.days {
    day * 1440 + minute_of(planned.check_in) + plan.grace_minutes <= minutes_into(plan, now)
      and every call in @calls { not lets_off(plan, call, day) }
  }

  // The team is home just when it has called from the base on the last day.
  claim (result == :home)
    == any call in @calls { call.day == plan.days.size - 1 and not call.is_off_plan }

  // Whatever else has been heard, a team that isn't back is overdue once its trip is over.
  claim if result != :home
      and minutes_into(plan, now) >= plan.days.size * 1440 + plan.grace_minutes {
    result is :overdue(_)
  }

  status_at(check_ins(@filed.plan), @answered(), minutes_into(@filed.plan, now))
}

// Whether the check-in is past due, or due within two hours.
spec fn has_come(check_in: CheckIn, now: Int) -> Bool {
  check_in.day * 1440 + check_in.due <= now + 2 * 60
}

spec fn is_latest_to_come(check_ins: [CheckIn], day: Int, now: Int) -> Bool {
  0 <= day < check_ins.size
    and has_come(check_ins[day], now)
    and every later in day + 1..check_ins.size { not has_come(check_ins[later], now) }
}

// The check-in that a call would answer now, which is the latest whose time has come.
pub fn answerable(check_ins: [CheckIn], answered: Size, now: Int) -> Size? {
  // A call never answers a check-in that's still hours away.
  claim if result is some(day) { answered <= day and is_latest_to_come(check_ins, day, now) }

  // A check-in whose time has come can always be answered, and then none is left that was due.
  claim every day in answered..check_ins.size {
    if has_come(check_ins[day], now) { result is some(latest) and latest >= day }
  }

  latest =
    try check_ins.find_last_where(check_in => due_at(check_in) - now <= earliest_call_minutes)
  if latest >= answered { latest } else { none }
}

// Ignores a call for any check-in but the one that can be answered at its time.
pub fn Watch.log(edit self, call: Call) {
  spec plan = old @filed.plan
  spec counts = call.day >= old @answered()
    and is_latest_to_come(check_ins(plan), call.day, minutes_into(plan, call.at))
  claim identical(@filed, old @filed)
  claim @calls == if counts { old @calls + [call] } else { old @calls }

  now = minutes_into(@filed.plan, call.at)
  latest = answerable(check_ins(@filed.plan), @answered(), now) else return
  if call.day == latest { @calls.push(call) }
}

// The same team's watch under an amended plan, or none if that plan can't take over its calls.
pub fn Watch.amended(self, filed: Filed) -> Watch? {
  claim (result is not none) == can_amend(self, filed.plan)
  claim if result is some(after) { identical(after.filed, filed) }

  // No call is lost, or changed from how it was logged.
  claim if result is some(after) {
    after.calls.size == @calls.size and every i, call in @calls {
      kept = after.calls[i]
      (kept.day, kept.at, kept.is_off_plan) == (call.day, call.at, call.is_off_plan)
        and kept.note == call.note
    }
  }

  // No check-in is answered or reopened, and the team is still expected to call.
  claim if result is some(after) { after.answered() == @answered() < filed.plan.days.size }

  // That holds call by call, so taking one back later reopens just what it answered.
  claim if result is some(after) {
    every i, call in @calls {
      after.calls[i].answers(filed.plan) == call.answers(@filed.plan)
    }
  }

  if not obstacles(self, filed.plan).is_empty() { return none }
  calls = @calls.map(call => Call { ..call, was_due_home: call.is_for_last_day(@filed.plan) })
  Watch { filed, calls }
}

pub fn Watch.take_back_last_call(edit self) {
  claim identical(@filed, old @filed)
  claim @calls == (old @calls)[..max(0, old @calls.size - 1)]

  _ = @calls.pop()
}
