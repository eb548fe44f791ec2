// Where to look for a team that has missed a check-in.
import ./plan { Plan, minute_of }
import ./review { Review }
import ./voyage { Leg }

// The search begins where the team was last heard from, and follows `legs` from there. `doubtful`
// has the unconfirmed fuel stops on the way, at which the team may be waiting or have turned back.
pub data Search { begin_at: Size, legs: List<Leg>, doubtful: List<Size> }

// The team has been silent since the morning of day `first`, and it's now day `last`.
pub fn search(review: Review, first: Size, last: Size) -> Search {
  require first <= last < review.check_ins.size
  claim result.begin_at == review.check_ins[first].woke_at

  // No water that the team planned to cover in that time is left out, and no other is added.
  claim every leg in review.legs {
    if first <= leg.run.day <= last and not leg.run.is_local() { result.legs.has(leg) }
  }

  claim every leg in result.legs { review.legs.has(leg) and first <= leg.run.day <= last }

  // Every unconfirmed stop that the team was hoping on in that time is a lead, and nothing else is.
  claim every place: Size {
    result.doubtful.has(place) == any leg in review.legs {
      first <= leg.run.day <= last and leg.run.hop.from == place and leg.step.unconfirmed > 0
    }
  }

  legs = review.legs.filter(leg => first <= leg.run.day <= last)
  doubtful = legs.filter(leg => leg.step.unconfirmed > 0).map(leg => leg.run.hop.from)
  Search {
    begin_at: review.check_ins[first].woke_at,
    legs: legs.filter(leg => not leg.run.is_local()),
    doubtful: Set.of(doubtful).keys(),
  }
}

// A team whose phone has failed may have carried on, so a search reaches as far as today. `now` is
// in minutes since the start of the trip's first day.
pub fn last_day_to_search(review: Review, first: Size, now: Int) -> Size {
  require first < review.check_ins.size
  claim first <= result < review.check_ins.size
  claim every day in first + 1..review.check_ins.size { (day <= result) == (day * 1440 <= now) }

  (now / 1440).clamp(first, review.check_ins.size - 1)
}

// How far the day's fastest current could carry a boat whose engine failed as it set off, by the
// time that the team is overdue.
pub fn drift_km(plan: Plan, review: Review, day: Size) -> Int {
  legs = search(review, day, day).legs
  fastest = legs.map(leg => plan.river.reach_of(leg.run.hop).current.units).max() else return 0
  minutes = review.check_ins[day].overdue - minute_of(plan.days[day].departure)
  (max(0, minutes) * fastest).ceil_div(600)
}
