// The two ways from the point of a call: going on with the trip, and going straight home. Neither
// counts on unconfirmed fuel. voyage.stet says how all the pieces of a trip relate.
import ./boat { minutes_for }
import ./fuel { Step, lasts }
import ./nights { check_ins }
import ./plan { Plan }
import ./points { Fix, is_on }
import ./river { Hop, River, base, leads }
import ./voyage { Leg, confirmed_at, ground_speed, load_after, pace_on }

// The last `km` of a hop, which may be all of it.
pub data Move { hop: Hop, km: Size }

// The way by water from a point to a place.
pub fn route(river: River, from: Fix, to: Size) -> List<Move> {
  proved require is_on(river, from) and to < river.place_count()
  claim goes_straight(river, result, from, to)

  // After the first, which may begin in mid-leg, no two moves leave the same place.
  claim every place: Size {
    result[min(1, result.size)..].count(move => move.hop.from == place) <= 1
  }

  match from {
    :at(place) => whole(river, river.path(place, to))
    :along(hop, km) => {
      onward = river.path(hop.to, to)
      if onward.first() == hop.reversed() {
        [Move { hop: hop.reversed(), km }] + whole(river, onward[1..])
      } else {
        [Move { hop, km: river.reach_of(hop).km - km }] + whole(river, onward)
      }
    }
  }
}

fn whole(river: River, hops: [Hop]) -> List<Move> {
  hops.map(hop => Move { hop, km: river.reach_of(hop).km })
}

// Whether the moves cover all the water from the point to the place, and never double back.
pub spec fn goes_straight(river: River, moves: [Move], from: Fix, to: Size) -> Bool {
  first = moves.first() else return from == :at(to)
  length = river.reach_of(first.hop).km
  starts_there = match from {
    :at(place) => first.hop.from == place and first.km == length
    :along(hop, km) => (first.hop == hop and first.km == length - km)
      or (first.hop == Hop { from: hop.to, to: hop.from } and first.km == km)
  }

  starts_there
    and leads(moves.map(move => move.hop), first.hop.from, to)
    and (every move in moves { river.joins(move.hop) })
    and every i in 1..moves.size {
      moves[i].km == river.reach_of(moves[i].hop).km and moves[i].hop.to != moves[i - 1].hop.from
    }
}

// A part of a leg is rounded as a leg is. It's none if the boat makes no headway.
pub fn minutes_on(plan: Plan, move: Move, load: Size) -> Size? {
  spec speed = ground_speed(plan, move.hop, load)
  claim if plan.river.joins(move.hop) {
    if result is some(minutes) {
      (minutes - 1) * speed < move.km * 600 <= minutes * speed
    } else {
      speed <= 0
    }
  }

  minutes_for(move.km, try pace_on(plan, move.hop, load))
}

pub fn load_at_end_of(plan: Plan, day: Size) -> Size {
  require day < plan.days.size
  claim result == load_after(plan, check_ins(plan)[..day + 1])
  claim every earlier in 0..=day { result >= load_after(plan, check_ins(plan)[..earlier]) }

  done = check_ins(plan)[..day + 1]
  plan.starting_load()
    + done.sum(it => if it.is_working_day() { plan.days[it.day].samples } else { 0 })
}

// One run of the engine, with the confirmed fuel that's offered before it. `burn` is none if the
// boat makes no headway.
pub data Stage { day: Size, hop: Hop, offered: Size, burn: Size? }

fn stage_of(plan: Plan, day: Size, load: Size, move: Move, offered: Size) -> Stage {
  burn = minutes_on(plan, move, load).map(minutes => plan.boat.liters_for(minutes))
  Stage { day, hop: move.hop, offered, burn }
}

// Whether the stages make these moves at this load, with the fuel for all of each one's time.
spec fn makes(plan: Plan, stages: [Stage], moves: [Move], load: Int) -> Bool {
  load >= 0 and stages.size == moves.size and every i, move in moves {
    stages[i].hop == move.hop
      and if minutes_on(plan, move, load) is some(minutes) {
        stages[i].burn == plan.boat.liters_for(minutes)
      } else {
        stages[i].burn is none
      }
  }
}

// Whether the boat has been anywhere but the call's point, once these stages are over.
spec fn has_left(stages: [Stage]) -> Bool {
  any stage in stages { stage.hop.from != stage.hop.to }
}

// Straight to the camp of `day`, then that day's engine time, and then the later days as planned.
pub fn going_on(plan: Plan, legs: [Leg], day: Size, from: Fix) -> List<Stage> {
  proved require day < plan.days.size and is_on(plan.river, from)
  spec moves = route(plan.river, from, check_ins(plan)[day].place)
  spec rest = legs.filter(leg => leg.run.day > day or (leg.run.day == day and leg.run.is_local()))
  claim result.size == moves.size + rest.size
  claim makes(plan, result[..moves.size], moves, load_at_end_of(plan, day))

  // A stop gives its confirmed fuel on the day planned, once the boat has left the call's point.
  claim every i, move in moves {
    planned =
      confirmed_at(legs.filter(leg => leg.run.day == day and not leg.run.is_local()), move.hop.from)
    result[i].offered == if has_left(result[..i]) { planned } else { 0 }
  }

  claim every i, leg in rest {
    (stage, before) = (result[moves.size + i], result[..moves.size + i])
    stage.hop == leg.run.hop
      and stage.burn == leg.step.burn
      and stage.offered == if has_left(before) { leg.step.confirmed } else { 0 }
  }

  // No fuel is counted twice, or unless the plan has it confirmed for this day or a later one.
  claim every place: Size {
    offered_at(result, place) <= still_to_collect(legs, day, place)
  }

  load = load_at_end_of(plan, day)
  travel = legs.filter(leg => leg.run.day == day and not leg.run.is_local())
  to_camp = route(plan.river, from, check_ins(plan)[day].place).map(move => {
    offered =
      travel.sum(leg => if leg.run.hop.from == move.hop.from { leg.step.confirmed } else { 0 })
    stage_of(plan, day, load, move, offered)
  })

  later = legs.filter(leg => leg.run.day > day or (leg.run.day == day and leg.run.is_local()))
  as_planned = later.map(leg => Stage {
    day: leg.run.day,
    hop: leg.run.hop,
    offered: leg.step.confirmed,
    burn: leg.step.burn,
  })

  stages = once_it_has_left(to_camp + as_planned)
  prove every place: Size {
    offered_at(stages, place) <= still_to_collect(legs, day, place)
  } by {
    (first, count) = (min(1, moves.size), moves.size)
    is_offered_once(moves[first..], stages[first..count], place, confirmed_at(travel, place))
    is_offered_as_planned(later, stages[count..], place)
    prove offered_at(stages[..first], place) == 0
    prove stages == stages[..first] + stages[first..count] + stages[count..]
    prove confirmed_at(travel, place) + confirmed_at(later, place)
      <= still_to_collect(legs, day, place)
  }

  stages
}

// Straight to the base. A stop gives whatever going on, which is `onward`, would be offered there.
// The call's own point gives none, since the call's liters include it. `way_home` in turning.stet
// is for the plan's turning point, and does count the fuel where it starts.
pub fn going_home(plan: Plan, onward: [Stage], day: Size, from: Fix) -> List<Stage> {
  proved require day < plan.days.size and is_on(plan.river, from)
  claim makes(plan, result, route(plan.river, from, base), load_at_end_of(plan, day))
  claim every i, stage in result {
    stage.offered == if has_left(result[..i]) { offered_at(onward, stage.hop.from) } else { 0 }
  }

  claim every place: Size { offered_at(result, place) <= offered_at(onward, place) }

  load = load_at_end_of(plan, day)
  moves = route(plan.river, from, base)
  stages = once_it_has_left(moves.map(move => {
    offered = onward.sum(stage => if stage.hop.from == move.hop.from { stage.offered } else { 0 })
    stage_of(plan, day, load, move, offered)
  }))

  prove every place: Size { offered_at(stages, place) <= offered_at(onward, place) } by {
    first = min(1, moves.size)
    is_offered_once(moves[first..], stages[first..], place, offered_at(onward, place))
    prove offered_at(stages[..first], place) == 0
    prove stages == stages[..first] + stages[first..]
  }

  stages
}

pub spec fn offered_at(stages: [Stage], place: Int) -> Int {
  stages.sum(stage => if stage.hop.from == place { stage.offered } else { 0 })
}

// The confirmed fuel that the plan collects at a place, from the start of `day` on.
pub spec fn still_to_collect(legs: [Leg], day: Int, place: Int) -> Int {
  legs.sum(leg => if leg.run.day >= day and leg.run.hop.from == place {
    leg.step.confirmed
  } else {
    0
  })
}

// A call's liters include any that the team takes on at its point, so none is added until the boat
// has been somewhere else. Engine time at a camp takes it nowhere.
fn once_it_has_left(stages: [Stage]) -> List<Stage> {
  claim result.size == stages.size and every i, stage in stages {
    result[i] == if has_left(stages[..i]) { stage } else { Stage { ..stage, offered: 0 } }
  }

  leaving = stages.find_where(stage => stage.hop.from != stage.hop.to) else stages.size
  List.filled_by(stages.size, i => if i <= leaving {
    Stage { ..stages[i], offered: 0 }
  } else {
    stages[i]
  })
}

// Whether a boat that sets off with these liters finishes every stage with its reserve whole.
pub spec fn keeps_the_reserve(plan: Plan, liters: Int, stages: [Stage]) -> Bool {
  liters >= plan.reserve
    and (every stage in stages { stage.burn is not none })
    and lasts(plan.tanks(), liters, stages.map(stage => Step {
      confirmed: stage.offered,
      burn: stage.burn else 0,
    }))
}

// The least liters that would do, or none if no amount would.
pub fn least_for(plan: Plan, stages: [Stage]) -> Int? {
  claim every liters: Int {
    (result is some(least) and liters >= least) == keeps_the_reserve(plan, liters, stages)
  }

  var steps = List<Step>()
  for stage in stages {
    steps.push(Step { confirmed: stage.offered, burn: try stage.burn })
  }

  fuel.least_needed(plan.tanks(), steps)
}

// A route that leaves a place at most once gets its fuel at most once.
proof fn is_offered_once(moves: [Move], stages: [Stage], place: Size, most: Int) {
  require most >= 0 and stages.size == moves.size
  require every i, stage in stages {
    stage.hop == moves[i].hop and (stage.hop.from != place or stage.offered <= most)
  }

  spec visits = moves.count(move => move.hop.from == place)
  claim if visits <= 1 {
    offered_at(stages, place) <= if visits == 0 { 0 } else { most }
  }

  if not moves.is_empty() { is_offered_once(moves[1..], stages[1..], place, most) }
}

proof fn is_offered_as_planned(legs: [Leg], stages: [Stage], place: Size) {
  require stages.size == legs.size
  require every i, stage in stages {
    stage.hop == legs[i].run.hop and stage.offered <= legs[i].step.confirmed
  }

  claim offered_at(stages, place) <= confirmed_at(legs, place)

  if not legs.is_empty() { is_offered_as_planned(legs[1..], stages[1..], place) }
}
