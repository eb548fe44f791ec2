// The two ways from the point of a call: going on with the trip, and going straight home. Neither
// counts on unconfirmed fuel.
import ./boat { minutes_for }
import ./fuel { Step, lasts }
import ./nights { check_ins }
import ./plan { Plan }
import ./points { Fix, is_on }
import ./river { Hop, River, base, leads }
import ./voyage { Leg, confirmed_at, ground_speed, load_after, pace_on }

// The last `km` of a hop, which may be all of it.
pub data Move { hop: Hop, km: Size }

// The way by water from a point to a place.
pub fn route(river: River, from: Fix, to: Size) -> List<Move> {
  proved require is_on(river, from) and to < river.place_count()
  claim goes_straight(river, result, from, to)

  match from {
    :at(place) => whole(river, river.path(place, to))
    :along(hop, km) => {
      onward = river.path(hop.to, to)
      if onward.first() == hop.reversed() {
        [Move { hop: hop.reversed(), km }] + whole(river, onward[1..])
      } else {
        [Move { hop, km: river.reach_of(hop).km - km }] + whole(river, onward)
      }
    }
  }
}

fn whole(river: River, hops: [Hop]) -> List<Move> {
  hops.map(hop => Move { hop, km: river.reach_of(hop).km })
}

// Whether the moves cover all the water from the point to the place, and never double back.
pub spec fn goes_straight(river: River, moves: [Move], from: Fix, to: Size) -> Bool {
  first = moves.first() else return from == :at(to)
  length = river.reach_of(first.hop).km
  starts_there = match from {
    :at(place) => first.hop.from == place and first.km == length
    :along(hop, km) => (first.hop == hop and first.km == length - km)
      or (first.hop == Hop { from: hop.to, to: hop.from } and first.km == km)
  }

  starts_there
    and leads(moves.map(move => move.hop), first.hop.from, to)
    and (every move in moves { river.joins(move.hop) })
    and every i in 1..moves.size {
      moves[i].km == river.reach_of(moves[i].hop).km and moves[i].hop.to != moves[i - 1].hop.from
    }
}

// A part of a leg is rounded as a leg is. It's none if the boat makes no headway.
pub fn minutes_on(plan: Plan, move: Move, load: Size) -> Size? {
  spec speed = ground_speed(plan, move.hop, load)
  claim if plan.river.joins(move.hop) {
    if result is some(minutes) {
      (minutes - 1) * speed < move.km * 600 <= minutes * speed
    } else {
      speed <= 0
    }
  }

  minutes_for(move.km, try pace_on(plan, move.hop, load))
}

pub fn load_at_end_of(plan: Plan, day: Size) -> Size {
  require day < plan.days.size
  claim result == load_after(plan, check_ins(plan)[..day + 1])

  done = check_ins(plan)[..day + 1]
  plan.starting_load()
    + done.sum(it => if it.is_working_day() { plan.days[it.day].samples } else { 0 })
}

// One run of the engine, with the confirmed fuel that's offered before it. `burn` is none if the
// boat makes no headway.
pub data Stage { day: Size, hop: Hop, offered: Size, burn: Size? }

fn stage_of(plan: Plan, day: Size, load: Size, move: Move, offered: Size) -> Stage {
  burn = minutes_on(plan, move, load).map(minutes => plan.boat.liters_for(minutes))
  Stage { day, hop: move.hop, offered, burn }
}

// Straight to the camp of `day`, then that day's engine time, and then the later days as planned.
pub fn going_on(plan: Plan, legs: [Leg], day: Size, from: Fix) -> List<Stage> {
  proved require day < plan.days.size and is_on(plan.river, from)

  load = load_at_end_of(plan, day)
  travel = legs.filter(leg => leg.run.day == day and not leg.run.is_local())
  to_camp = route(plan.river, from, check_ins(plan)[day].place).map(move => {
    offered =
      travel.sum(leg => if leg.run.hop.from == move.hop.from { leg.step.confirmed } else { 0 })
    stage_of(plan, day, load, move, offered)
  })

  later = legs.filter(leg => leg.run.day > day or (leg.run.day == day and leg.run.is_local()))
  as_planned = later.map(leg => Stage {
    day: leg.run.day,
    hop: leg.run.hop,
    offered: leg.step.confirmed,
    burn: leg.step.burn,
  })

  once_it_has_left(to_camp + as_planned)
}

// Straight to the base. A stop gives whatever going on, which is `onward`, would be offered there.
pub fn going_home(plan: Plan, onward: [Stage], day: Size, from: Fix) -> List<Stage> {
  proved require day < plan.days.size and is_on(plan.river, from)

  load = load_at_end_of(plan, day)
  moves = route(plan.river, from, base)
  once_it_has_left(
    moves.map(move => stage_of(plan, day, load, move, offered_at(onward, move.hop.from)))
  )
}

pub fn offered_at(stages: [Stage], place: Size) -> Size {
  stages.sum(stage => if stage.hop.from == place { stage.offered } else { 0 })
}

// A call's liters include any that the team takes on at its point, so none is added until the boat
// has been somewhere else. Engine time at a camp takes it nowhere.
fn once_it_has_left(stages: [Stage]) -> List<Stage> {
  leaving = stages.find_where(stage => stage.hop.from != stage.hop.to) else stages.size
  List.filled_by(stages.size, i => if i <= leaving {
    Stage { ..stages[i], offered: 0 }
  } else {
    stages[i]
  })
}

// Whether a boat that sets off with these liters finishes every stage with its reserve whole.
pub spec fn keeps_the_reserve(plan: Plan, liters: Int, stages: [Stage]) -> Bool {
  liters >= plan.reserve
    and (every stage in stages { stage.burn is not none })
    and lasts(plan.tanks(), liters, stages.map(stage => Step {
      confirmed: stage.offered,
      burn: stage.burn else 0,
    }))
}

// The least liters that would do, or none if no amount would.
pub fn least_for(plan: Plan, stages: [Stage]) -> Int? {
  claim every liters: Int {
    (result is some(least) and liters >= least) == keeps_the_reserve(plan, liters, stages)
  }

  var steps = List<Step>()
  for stage in stages {
    steps.push(Step { confirmed: stage.offered, burn: try stage.burn })
  }

  fuel.least_needed(plan.tanks(), steps)
}
