// Where to look for a team that has missed a check-in, or called for help.
import ./call_order { in_order, latest }
import ./calls { Call, answered_by, days_kept_to_by }
import ./help { needs_help }
import ./plan { Plan }
import ./review { Review }
import ./status { status_at }
import ./trip_clock { minutes_into }
import ./voyage { Leg }
import ./watch { Watch }

// The planned route of the days from `first` to `last`, which follows `legs` from `begin_at`.
// `doubtful` has the unconfirmed fuel stops on the way, at which the team may be waiting or have
// turned back. Unless its latest call was a check-in from the planned place, `stray` is that call,
// and comes before all.
pub data Search {
  first: Size,
  last: Size,
  begin_at: Size,
  legs: List<Leg>,
  doubtful: List<Size>,
  stray: Call? = none,
}

// The team has been silent since the morning of day `first`, and it's now day `last`.
pub fn search(review: Review, first: Size, last: Size) -> Search {
  require first <= last < review.check_ins.size
  claim result.first == first and result.last == last and result.stray is none
  claim result.begin_at == review.check_ins[first].woke_at

  // No water that the team planned to cover in that time is left out, and no other is added.
  claim every leg in review.legs {
    if first <= leg.run.day <= last and not leg.run.is_local() { result.legs.has(leg) }
  }

  claim every leg in result.legs { review.legs.has(leg) and first <= leg.run.day <= last }

  // Every unconfirmed stop that the team was hoping on in that time is a lead, and nothing else is.
  claim every place: Size {
    result.doubtful.has(place) == any leg in review.legs {
      first <= leg.run.day <= last and leg.run.hop.from == place and leg.step.unconfirmed > 0
    }
  }

  legs = review.legs.filter(leg => first <= leg.run.day <= last)
  doubtful = legs.filter(leg => leg.step.unconfirmed > 0).map(leg => leg.run.hop.from)
  Search {
    first,
    last,
    begin_at: review.check_ins[first].woke_at,
    legs: legs.filter(leg => not leg.run.is_local()),
    doubtful: Set.of(doubtful).keys(),
  }
}

// Where to look for the team that's being watched, or none if no search is on. `now` is a minute of
// the trip.
pub fn search_for(watch: Watch, review: Review, now: Int) -> Search? {
  require review.check_ins.size == watch.filed.plan.days.size

  // While the team is away, there's a search just when it's overdue or needs help.
  claim if not watch.is_home() {
    (result is not none)
      == (status_at(review.check_ins, watch.answered(), now) is :overdue(_) or needs_help(watch))
  }

  // Once it's home, there's only one if it needs help, and a call came after its homecoming. The
  // search is then what it was before the homecoming was logged.
  spec heard = watch.calls_while_away()
  claim if watch.is_home() {
    (result is not none) == (needs_help(watch) and in_order(watch.calls).last() != heard.size)
  }

  // A day's route is only left out if the team has called from where that day, or a later one, was
  // to end.
  claim if result is some(area) {
    every day in 0..review.check_ins.size {
      (day < area.first) == any call in heard { call.day >= day and not call.is_off_plan }
    }
  }

  claim if result is some(area) {
    area.last == last_day_to_search(review, answered_by(watch.filed.plan, heard), now)
      and area == Search { ..search(review, area.first, area.last), stray: area.stray }
  }

  // Nobody is sent to a planned camp first if the team has since said that it's somewhere else.
  claim if result is some(area) {
    if latest(heard) is some(call) and call.is_off_plan {
      area.stray == call
    } else {
      area.stray is none
    }
  }

  is_overdue = status_at(review.check_ins, watch.answered(), now) is :overdue(_)
  if not is_overdue and not needs_help(watch) { return none }
  if watch.is_home() and in_order(watch.calls).last() == watch.calls.size - 1 { return none }

  calls = watch.calls_while_away()
  last = last_day_to_search(review, answered_by(watch.filed.plan, calls), now)
  var area = search(review, days_kept_to_by(calls), last)
  if latest(calls) is some(call) and not call.is_planned_check_in() { area.stray = call }
  area
}

// A team whose phone has failed may have carried on, so a search reaches as far as today. `now` is
// a minute of the trip.
pub fn last_day_to_search(review: Review, first: Size, now: Int) -> Size {
  require first < review.check_ins.size
  claim first <= result < review.check_ins.size
  claim every day in first + 1..review.check_ins.size { (day <= result) == (day * 1440 <= now) }

  (now / 1440).clamp(first, review.check_ins.size - 1)
}

// Whether the boat could have lost power at this minute of the trip: as it set off on one of the
// search's days, or as soon as it had called from off the plan. A working day's engine time has no
// hour, so it may begin at sunrise.
spec fn could_lose_power(plan: Plan, review: Review, area: Search, minute: Int) -> Bool {
  if area.stray is some(call) { return minute == minutes_into(plan, call.at) }
  any leg in review.legs {
    (day, hop) = (leg.run.day, leg.run.hop)
    start = if hop.from == hop.to { plan.daylight(day, hop.from).sunrise } else { leg.departs }
    area.first <= day <= area.last and minute == day * 1440 + start
  }
}

// How far the current could carry a boat without power, by minute `until` of the trip.
pub fn drift_km(plan: Plan, review: Review, area: Search, until: Int) -> Int {
  require every leg in review.legs { leg.run.hop.from < plan.river.place_count() }

  // A drifting boat doesn't keep to its route, so no current in the plan takes it any further.
  claim every minute: Int {
    if minute <= until and could_lose_power(plan, review, area, minute) {
      every reach in plan.river.reaches { (until - minute) * reach.current.units <= result * 600 }
    }
  }

  since = afloat_since(plan, review, area) else return 0
  fastest = plan.river.reaches.map(reach => reach.current.units).max() else return 0
  (max(0, until - since) * fastest).ceil_div(600)
}

fn afloat_since(plan: Plan, review: Review, area: Search) -> Int? {
  claim if result is some(since) { could_lose_power(plan, review, area, since) }
  claim every minute: Int {
    if could_lose_power(plan, review, area, minute) { result is some(since) and since <= minute }
  }

  if area.stray is some(call) { return minutes_into(plan, call.at) }
  legs = review.legs.filter(leg => area.first <= leg.run.day <= area.last)
  legs.map(leg => leg.run.day * 1440 + earliest_start(plan, leg)).min()
}

fn earliest_start(plan: Plan, leg: Leg) -> Int {
  if leg.run.is_local() {
    plan.daylight(leg.run.day, leg.run.hop.from).sunrise
  } else {
    leg.departs
  }
}
