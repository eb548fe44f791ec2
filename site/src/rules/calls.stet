// A call from the team: what the office reports of it, and what the log keeps.
import json { Json }
import ./nights { CheckIn, check_ins }
import ./plan { Plan }
import ./points { CallPoint, is_at }
import ./river { Liters, base }

// What the office enters about a call. `check_in` has the day of the one that it's meant for, and
// the times are as in a Call.
pub data Report {
  at: Moment,
  logged_at: Moment? = none,
  point: CallPoint? = none,
  note: Text = "",
  liters: Liters? = none,
  needs_help: Bool = false,
  check_in: Size? = none,
  is_home_for_good: Bool = false,
}

pub fn Report.is_homecoming(self, plan: Plan) -> Bool {
  last = check_ins(plan).last() else return false
  @is_home_for_good or (@check_in == last.day and is_at(@point, plan.river.name(last.place)))
}

// A call as it's saved. Several fields only mean something together, so code in other files asks
// `purpose` and `origin`. Claims read the fields themselves, and so don't rest on those two.
pub data Call is Json {
  // The day of the check-in that this is, or else of the next one that was unanswered.
  day: Size,
  // When it came.
  at: Moment,
  note: Text,
  // This is true of all but a check-in from the planned place. So it's true of any other call, even
  // one from that very place.
  is_off_plan: Bool = false,
  // Whether `day` was the last, under a plan that has since been amended.
  was_due_home: Bool = false,
  point: CallPoint? = none,
  liters: Liters? = none,
  is_check_in: Bool = true,
  is_home_for_good: Bool = false,
  needs_help: Bool = false,
  stood_down: Moment? = none,
  // It has this if the office entered its time, and otherwise it was logged as it came.
  logged_at: Moment? = none,
} where (is_check_in or is_off_plan) and at <= (logged_at else at)

// A call of any of these kinds can also ask for help, or say that the team is home for good.
pub type Purpose = planned_check_in(day: Size) | check_in_from_elsewhere(day: Size) | not_a_check_in

pub fn Call.purpose(self) -> Purpose {
  if not @is_check_in { return :not_a_check_in }
  if @is_off_plan { :check_in_from_elsewhere(@day) } else { :planned_check_in(@day) }
}

pub fn Call.is_planned_check_in(self) -> Bool { @purpose() is :planned_check_in(_) }

// Where a call came from. `planned_place` is for a check-in that was saved before calls had a
// point.
pub type Origin = point(CallPoint) | only_a_note | planned_place(day: Size)

pub fn Call.origin(self) -> Origin {
  if @point is some(point) { return :point(point) }
  if @is_off_plan { :only_a_note } else { :planned_place(@day) }
}

pub fn Call.is_for_last_day(self, plan: Plan) -> Bool {
  @was_due_home or @day + 1 == plan.days.size
}

// How many check-ins stand answered after a call. A check-in answers its own, and any missed ones
// before it. But nobody expects a call after the last, so that one can only be answered from the
// base.
pub fn Call.answers(self, plan: Plan) -> Int {
  if @is_home_for_good { return plan.days.size }
  if not @is_check_in or (@is_off_plan and @is_for_last_day(plan)) { @day } else { @day + 1 }
}

pub fn Call.is_from_base(self, plan: Plan, nightly: [CheckIn]) -> Bool {
  match @origin() {
    :point(point) => is_at(point, plan.river.base_name)
    :only_a_note => false
    :planned_place(day) => nightly[day].place == base
  }
}

pub fn Call.is_asking_for_help(self) -> Bool { @needs_help and @stood_down is none }

// Watch.answered and Watch.days_kept_to, for a log or the first part of one.
pub fn answered_by(plan: Plan, calls: [Call]) -> Int {
  if calls.last() is some(call) { call.answers(plan) } else { 0 }
}

pub fn days_kept_to_by(calls: [Call]) -> Size {
  found = calls.last_where(call => call.is_planned_check_in())
  if found?.purpose() is some(:planned_check_in(day)) { day + 1 } else { 0 }
}

// A check-in is only let off by one for that day or a later one, or by the team's coming home. The
// last is only let off from the base, and adding days afterward doesn't change that.
pub spec fn lets_off(plan: Plan, call: Call, day: Int) -> Bool {
  was_last = day == plan.days.size - 1 or (day == call.day and call.was_due_home)
  call.is_home_for_good
    or (call.is_check_in and call.day >= day and not (was_last and call.is_off_plan))
}

pub spec fn brings_home(plan: Plan, call: Call) -> Bool {
  call.is_home_for_good or (call.day == plan.days.size - 1 and not call.is_off_plan)
}

// Anywhere but the base counts, and so does a call with only a note. A check-in from the planned
// place has no point if it was saved before calls had one.
pub spec fn is_from_the_river(plan: Plan, call: Call) -> Bool {
  if call.point is none and not call.is_off_plan {
    return call.day < plan.days.size and check_ins(plan)[call.day].place != base
  }

  not is_at(call.point, plan.river.base_name)
}

// Whether the call has all that was reported. Any point but the planned place is off the plan.
pub spec fn records(plan: Plan, call: Call, report: Report) -> Bool {
  (call.at, call.logged_at, call.liters) == (report.at, report.logged_at, report.liters)
    and call.point == report.point
    and call.note == report.note
    and call.is_home_for_good == report.is_home_for_good
    and call.needs_help == report.needs_help
    and call.stood_down is none
    and not call.was_due_home
    and report.check_in == (if call.is_check_in { some(call.day) } else { none })
    and call.day < plan.days.size
    and call.is_off_plan
      != (call.is_check_in and is_at(call.point, plan.river.name(check_ins(plan)[call.day].place)))
}
