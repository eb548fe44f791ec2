// A minute of the trip counts from 00:00 on its first day, on the plan's clock. It's negative
// before then.
import ./nights { CheckIn }
import ./plan { Plan }

pub fn minutes_into(plan: Plan, at: Moment) -> Int {
  (at - plan.moment(0, 0)).ms().floor_div(60_000)
}

pub fn due_at(check_in: CheckIn) -> Int { check_in.day * 1440 + check_in.due }

pub fn overdue_at(check_in: CheckIn) -> Int { check_in.day * 1440 + check_in.overdue }
