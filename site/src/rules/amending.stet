// Whether a new plan can take over the watch of a team that's away, along with its calls.
import ./calls { Call }
import ./filing { Filed }
import ./help { needs_help }
import ./names { key_of }
import ./nights { check_ins }
import ./plan { Plan }
import ./watch { Watch }

// `night_changed` has the first night that did, and where it was and would be spent.
pub type Obstacle =
  | team_is_home
  | first_day_changed
  | clock_changed
  | night_changed(day: Size, was: Text, now: Text)
  | no_check_in_left

// The same team's watch under an amended plan, or none if that plan can't take over its calls.
pub fn amended(watch: Watch, filed: Filed) -> Watch? {
  claim (result is not none) == can_amend(watch, filed.plan)
  claim if result is some(after) { identical(after.filed, filed) }

  // No call is lost, or changed from how it was logged.
  claim if result is some(after) {
    after.calls.size == watch.calls.size and every i, call in watch.calls {
      Call { ..after.calls[i], was_due_home: call.was_due_home } == call
    }
  }

  // No check-in is answered or reopened, and the team is still expected to call.
  claim if result is some(after) { after.answered() == watch.answered() and not after.is_home() }

  // That holds call by call, so taking one back later reopens just what it answered.
  claim if result is some(after) {
    every i, call in watch.calls {
      after.calls[i].answers(filed.plan) == call.answers(watch.filed.plan)
    }
  }

  claim if result is some(after) { needs_help(after) == needs_help(watch) }

  if obstacles(watch, filed.plan).is_empty() { watch.under(filed) } else { none }
}

pub fn obstacles(watch: Watch, plan: Plan) -> List<Obstacle> {
  claim result.is_empty() == can_amend(watch, plan)

  filed = watch.filed.plan
  if watch.is_home() { return [:team_is_home] }

  var found = List<Obstacle>()
  if plan.start != filed.start { found.push(:first_day_changed) }
  if plan.zone != filed.zone { found.push(:clock_changed) }
  if first_changed_night(filed, plan, watch.days_kept_to()) is some(night) { found.push(night) }
  if watch.answered() >= plan.days.size { found.push(:no_check_in_left) }
  found
}

// Looks at the first `count` nights, as far as both plans go.
fn first_changed_night(filed: Plan, plan: Plan, count: Int) -> Obstacle? {
  claim (result is none) == every day in 0..min(count, min(filed.days.size, plan.days.size)) {
    is_same_night(filed, plan, day)
  }

  (before, after) = (check_ins(filed), check_ins(plan))
  for day in 0..min(count, min(before.size, after.size)) {
    (was, now) = (filed.river.name(before[day].place), plan.river.name(after[day].place))
    if key_of(was) != key_of(now) { return :night_changed(day, was, now) }
  }

  none
}

pub spec fn can_amend(watch: Watch, plan: Plan) -> Bool {
  filed = watch.filed.plan
  not watch.is_home()
    and plan.start == filed.start
    and plan.zone == filed.zone
    and watch.answered() < plan.days.size
    and every call in watch.calls {
      call.is_off_plan or every day in 0..=call.day { is_same_night(filed, plan, day) }
    }
}

// Places go by name, since an edit to the river can renumber them.
spec fn is_same_night(filed: Plan, plan: Plan, day: Int) -> Bool {
  0 <= day < min(filed.days.size, plan.days.size)
    and key_of(filed.river.name(check_ins(filed)[day].place))
      == key_of(plan.river.name(check_ins(plan)[day].place))
}
