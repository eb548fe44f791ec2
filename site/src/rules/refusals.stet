// Which calls can be logged, and which check-in each can answer.
import ./call_order { whole_minutes }
import ./calls { Call, Report, is_from_the_river }
import ./names { is_named }
import ./nights { CheckIn, check_ins }
import ./plan { Plan }
import ./points { is_at }
import ./trip_clock { due_at, minutes_into }
import ./watch { Watch }

// A call any earlier than this mustn't count as a check-in, or a team that rang at breakfast
// wouldn't be missed that night.
pub const earliest_call_minutes = 120

// `called_since` has the latest call from the river, which a homecoming can't come before.
pub type Refusal =
  | team_is_home
  | still_to_come
  | before_the_trip
  | no_whereabouts
  | too_much_fuel
  | not_at_base
  | wrong_check_in
  | called_since(Call)

// Why a call can't be logged, or none if it can.
pub fn refusal_for(watch: Watch, report: Report) -> Refusal? {
  claim (result is none) == can_log(watch, report)

  // Only a call that would bring the team home is refused for what came after it.
  claim if result is some(:called_since(call)) {
    watch.calls.has(call)
      and is_from_the_river(watch.filed.plan, call)
      and (report.is_home_for_good or report.check_in == watch.filed.plan.days.size - 1)
  }

  plan = watch.filed.plan
  if watch.is_home() { return :team_is_home }
  if report.logged_at is some(logged_at) and time_refusal(plan, report.at, logged_at) is some(why) {
    return why
  }

  if report.liters is some(liters) and liters > plan.capacity() { return :too_much_fuel }
  if report.point is none and not is_named(report.note) { return :no_whereabouts }
  if report.is_home_for_good and not is_at(report.point, plan.river.base_name) {
    return :not_at_base
  }

  nightly = check_ins(plan)
  latest = answerable(nightly, watch.answered(), minutes_into(plan, report.at))
  if report.check_in is not none and report.check_in != latest { return :wrong_check_in }
  if report.logged_at is none or not report.is_homecoming(plan) { return none }
  since = watch.calls.filter(
    call => whole_minutes(call.at) > whole_minutes(report.at)
      and not call.is_from_base(plan, nightly)
  )
  :called_since(try since.max_by(call => call.at))
}

// Why the office can't say, at `logged_at`, that a call came `at`, or none if it can.
pub fn time_refusal(plan: Plan, at: Moment, logged_at: Moment) -> Refusal? {
  if at > logged_at { return :still_to_come }
  if at < plan.moment(0, 0) { :before_the_trip } else { none }
}

// The check-in that a call would answer at minute `now` of the trip, which is the latest whose time
// has come.
pub fn answerable(check_ins: [CheckIn], answered: Size, now: Int) -> Size? {
  // A call never answers a check-in that's still hours away.
  claim if result is some(day) { answered <= day and is_latest_to_come(check_ins, day, now) }

  // A check-in whose time has come can always be answered, and then none is left that was due.
  claim every day in answered..check_ins.size {
    if has_come(check_ins[day], now) { result is some(latest) and latest >= day }
  }

  latest =
    try check_ins.find_last_where(check_in => due_at(check_in) - now <= earliest_call_minutes)
  if latest >= answered { latest } else { none }
}

// Only a check-in has to wait for its hour. Only a time that was entered has to be in the trip, and
// for a homecoming, no earlier than any call from the river.
pub spec fn can_log(watch: Watch, report: Report) -> Bool {
  plan = watch.filed.plan
  not watch.is_home()
    and (if report.logged_at is some(logged_at) { plan.moment(0, 0) <= report.at <= logged_at })
    and (report.point is not none or is_named(report.note))
    and (report.liters else 0) <= plan.capacity()
    and (is_at(report.point, plan.river.base_name) or not report.is_home_for_good)
    and (if report.logged_at is not none and report.is_homecoming(plan) {
      every call in watch.calls {
        not is_from_the_river(plan, call) or whole_minutes(call.at) <= whole_minutes(report.at)
      }
    })
    and if report.check_in is some(day) {
      day >= watch.answered()
        and is_latest_to_come(check_ins(plan), day, minutes_into(plan, report.at))
    }
}

spec fn is_latest_to_come(check_ins: [CheckIn], day: Int, now: Int) -> Bool {
  0 <= day < check_ins.size
    and has_come(check_ins[day], now)
    and every later in day + 1..check_ins.size { not has_come(check_ins[later], now) }
}

// Whether the check-in is past due, or due within two hours.
spec fn has_come(check_in: CheckIn, now: Int) -> Bool {
  check_in.day * 1440 + check_in.due <= now + 2 * 60
}
