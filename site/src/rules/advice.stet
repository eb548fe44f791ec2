// What to tell a team that has called from the river: to carry on, or to turn back.
import ./call_order { latest }
import ./nights { check_ins }
import ./plan { Plan }
import ./points { Fix, is_on, locate }
import ./trip_clock { minutes_into }
import ./voyage { Leg, load_after, promised }
import ./watch { Watch }
import ./ways {
  Stage, going_home, going_on, keeps_the_reserve, least_for, load_at_end_of, minutes_on, offered_at,
  route, still_to_collect,
}

pub table Decision | label: Str {
  carry_on         | "Carry on"
  turn_back        | "Turn back"
  no_safe_way      | "No safe way home"
}

// `least` is the fewest liters that would do, or none if no amount would.
pub data Way { stages: List<Stage>, least: Int? }

// `minute` is after the start of the day.
pub data Arrival { minute: Int, is_after_sunset: Bool, is_after_check_in: Bool }

// `day` is that of the next unanswered check-in, or of the call if that's later, but never past the
// trip's last. There's an `arrival` if the call came on that day, and the boat can reach its camp.
pub data Advice {
  from: Fix,
  liters: Size,
  day: Size,
  going_on: Way,
  going_home: Way,
  decision: Decision,
  arrival: Arrival?,
}

pub fn advice_for(watch: Watch) -> Advice? {
  spec plan = watch.filed.plan

  // There's advice just when the team is away, and its latest call has liters and a point that's
  // still on the plan. No plan was ever filed without its legs.
  claim (result is not none)
    == (not watch.is_home()
      and voyage.legs(plan) succeeds
      and latest(watch.calls) is some(call)
      and call.liters is not none
      and call.point is some(point)
      and locate(plan.river, point) is not none)

  // It's for that call, under the plan that's now on file.
  claim if result is some(advice)
      and latest(watch.calls) is some(call)
      and call.point is some(point) {
    call.liters == advice.liters
      and locate(plan.river, point) == advice.from
      and advice.day < plan.days.size
      and every day in 0..plan.days.size {
        (day <= advice.day)
          == (day <= watch.answered() or day * 1440 <= minutes_into(plan, call.at))
      }
  }

  claim if result is some(advice) and voyage.legs(plan) returns legs {
    advice.going_on.stages == going_on(plan, legs, advice.day, advice.from)
      and advice.going_home.stages
        == going_home(plan, advice.going_on.stages, advice.day, advice.from)
  }

  // The team is told to carry on, or else to turn back, just when that keeps the reserve.
  claim if result is some(advice) {
    can_go_on = keeps_the_reserve(plan, advice.liters, advice.going_on.stages)
    can_go_home = keeps_the_reserve(plan, advice.liters, advice.going_home.stages)
    (advice.decision == :carry_on) == can_go_on
      and (advice.decision == :turn_back) == (can_go_home and not can_go_on)
  }

  claim if result is some(advice) {
    advice.going_on.least == least_for(plan, advice.going_on.stages)
      and advice.going_home.least == least_for(plan, advice.going_home.stages)
  }

  // Neither way counts on unconfirmed fuel, or on more from a stop than was promised there.
  claim if result is some(advice) {
    every place in 0..plan.river.place_count() {
      offered_at(advice.going_on.stages, place) <= promised(plan.river, place)
        and offered_at(advice.going_home.stages, place) <= promised(plan.river, place)
    }
  }

  // However many check-ins were missed, neither way leaves out samples, or counts on fuel, that
  // were to be collected before a day that has begun.
  claim if result is some(advice)
      and voyage.legs(plan) returns legs
      and latest(watch.calls) is some(call) {
    every day in 0..plan.days.size {
      if day <= watch.answered() or day * 1440 <= minutes_into(plan, call.at) {
        load_at_end_of(plan, advice.day) >= load_after(plan, check_ins(plan)[..day])
          and every place: Size {
            offered_at(advice.going_on.stages, place) <= still_to_collect(legs, day, place)
              and offered_at(advice.going_home.stages, place) <= still_to_collect(legs, day, place)
          }
      }
    }
  }

  if watch.is_home() { return none }
  (filed, call) = (watch.filed.plan, try latest(watch.calls))
  came = minutes_into(filed, call.at)
  day: Size = came.floor_div(1440).clamp(watch.answered(), filed.days.size - 1)
  (liters, from) = (try call.liters, try locate(filed.river, try call.point))
  legs = voyage.legs(filed) catch _ { return none }
  onward = way(filed, going_on(filed, legs, day, from))
  home = way(filed, going_home(filed, onward.stages, day, from))
  decision: Decision = if onward.can_do_with(liters) {
    :carry_on
  } else if home.can_do_with(liters) {
    :turn_back
  } else {
    :no_safe_way
  }

  leaves = came - day * 1440
  arrival = if 0 <= leaves < 1440 { arrival_at_camp(filed, legs, day, from, leaves) } else { none }
  Advice { from, liters, day, going_on: onward, going_home: home, decision, arrival }
}

fn way(plan: Plan, stages: [Stage]) -> Way { Way { stages, least: least_for(plan, stages) } }

pub fn Way.can_do_with(self, liters: Int) -> Bool { @least is some(least) and liters >= least }

// As in the plan, a stop on the way takes time if that day hopes for fuel there, confirmed or not.
fn arrival_at_camp(plan: Plan, legs: [Leg], day: Size, from: Fix, leaves: Int) -> Arrival? {
  proved require day < plan.days.size and is_on(plan.river, from)

  (check_in, load) = (check_ins(plan)[day], load_at_end_of(plan, day))
  fueling = legs.filter(leg => leg.run.day == day and leg.step.offered(:stops_stocked) > 0)
  var minute = leaves
  for i, move in route(plan.river, from, check_in.place) {
    if i > 0 and fueling.any(leg => leg.run.hop.from == move.hop.from) {
      minute += plan.refuel_minutes
    }

    minute += try minutes_on(plan, move, load)
  }

  Arrival {
    minute,
    is_after_sunset: minute > plan.daylight(day, check_in.place).sunset,
    is_after_check_in: minute > check_in.due,
  }
}
