// Whether the team can give up and go straight home. All of this assumes that every unconfirmed
// fuel stop is empty.
import ./boat { Boat, Pace, minutes_for }
import ./fuel { Level, Step, Tanks, lasts }
import ./plan { Plan }
import ./points { Fix, fix_along }
import ./river { Hop, base }
import ./voyage { Leg, Run, confirmed_at, ground_speed, pace_on, steps_of }

// The team's position just before a leg, when it hasn't yet taken on any fuel there. `needed` is
// the least fuel that gets it home with the reserve whole, or none if no amount would.
pub data Halt { leg: Size, aboard: Int, needed: Int?, can_finish: Bool }

pub fn Halt.can_turn_back(self) -> Bool { @needed is some(liters) and @aboard >= liters }

// Whether a team at this place, with this much aboard, gets straight home with its reserve whole.
spec fn gets_home(plan: Plan, place: Size, load: Size, aboard: Int, remaining: [Leg]) -> Bool {
  aboard >= plan.reserve
    and way_home(plan, place, load, remaining) is some(steps)
    and lasts(plan.tanks(), aboard, steps)
}

spec fn levels_of(plan: Plan, legs: [Leg]) -> [Level] {
  fuel.levels(plan.tanks(), legs.map(leg => leg.step), :stops_empty)
}

spec fn aboard_before(plan: Plan, legs: [Leg], index: Size) -> Int {
  if index == 0 { plan.tanks().loaded() } else { levels_of(plan, legs)[index - 1].arrival }
}

spec fn can_turn_before(plan: Plan, legs: [Leg], index: Size) -> Bool {
  if index >= legs.size { return false }
  run = legs[index].run
  gets_home(plan, run.hop.from, run.load, aboard_before(plan, legs, index), legs[index..])
}

pub fn halts(plan: Plan, legs: [Leg]) -> List<Halt> {
  claim result.size == legs.size
  claim every index, halt in result {
    halt.leg == index and halt.aboard == aboard_before(plan, legs, index)
  }

  // The team is told that it can go home, or carry on, just when doing so keeps the reserve.
  claim every index, halt in result { halt.can_turn_back() == can_turn_before(plan, legs, index) }
  claim every index, halt in result {
    halt.can_finish
      == (halt.aboard >= plan.reserve
        and lasts(plan.tanks(), halt.aboard, legs.map(leg => leg.step)[index..]))
  }

  // The fuel that it's told it needs is the least that gets it home.
  claim every index, halt in result {
    run = legs[index].run
    every liters: Int {
      (halt.needed is some(needed) and liters >= needed)
        == gets_home(plan, run.hop.from, run.load, liters, legs[index..])
    }
  }

  (tanks, steps) = (plan.tanks(), steps_of(legs))
  var found = List<Halt>(), aboard: Int = tanks.loaded()
  for index, level in fuel.levels(tanks, steps, :stops_empty) {
    run = legs[index].run
    home = way_home(plan, run.hop.from, run.load, legs[index..])
    found.push(assess(tanks, index, aboard, home, steps[index..]))
    aboard = level.arrival
  }

  found
}

fn assess(tanks: Tanks, leg: Size, aboard: Int, home: List<Step>?, onward: [Step]) -> Halt {
  // The team is told that it can turn back just when doing so keeps the reserve on every leg.
  claim result.can_turn_back()
    == (aboard >= tanks.reserve and home is some(steps) and lasts(tanks, aboard, steps))
  claim result.can_finish == (aboard >= tanks.reserve and lasts(tanks, aboard, onward))

  needed = if home is some(steps) { fuel.least_needed(tanks, steps) } else { none }
  can_finish = aboard >= tanks.reserve and fuel.first_shortfall(tanks, aboard, onward) is none
  Halt { leg, aboard, needed, can_finish }
}

// The way to the base from a place on the planned route. It collects the confirmed fuel that the
// `remaining` legs would have, wherever it passes, and that includes the place where it starts.
// `going_home` in ways.stet is for a call, and leaves that place's fuel out.
fn way_home(plan: Plan, place: Size, load: Size, remaining: [Leg]) -> List<Step>? {
  spec hops = plan.river.path(place, base)
  claim (result is none) == any hop in hops { ground_speed(plan, hop, load) <= 0 }
  claim if result is some(steps) {
    steps.size == hops.size and every i, hop in hops {
      steps[i].confirmed == confirmed_at(remaining, hop.from)
        and burn_along(plan, hop, load, plan.river.reach_of(hop).km) == steps[i].burn
    }
  }

  var steps = List<Step>()
  for hop in plan.river.path(place, base) {
    pace = try pace_on(plan, hop, load)
    burn = plan.boat.liters_for(minutes_for(plan.river.reach_of(hop).km, pace))
    waiting = remaining.filter(later => later.run.hop.from == hop.from)
    steps.push(Step { confirmed: waiting.sum(later => later.step.confirmed), burn })
  }

  steps
}

// What it takes to cover some of a reach, or none if the boat makes no headway.
spec fn burn_along(plan: Plan, hop: Hop, load: Size, km: Size) -> Size? {
  pace = try pace_on(plan, hop, load)
  plan.boat.liters_for(minutes_for(km, pace))
}

// Whether a team that gives up this far into a leg gets home. One that's heading away from the base
// turns around, and any other finishes the leg first.
spec fn can_turn_at(plan: Plan, legs: [Leg], index: Size, km: Size) -> Bool {
  if index >= legs.size { return false }
  (run, level, remaining) = (legs[index].run, levels_of(plan, legs)[index], legs[index + 1..])
  if run.hop.to <= run.hop.from {
    return gets_home(plan, run.hop.to, run.load, level.arrival, remaining)
  }

  can_turn_around(plan, run, km, level.departure, remaining)
}

spec fn can_turn_around(plan: Plan, run: Run, km: Size, aboard: Int, remaining: [Leg]) -> Bool {
  out = burn_along(plan, run.hop, run.load, km) else return false
  back =
    burn_along(plan, Hop { from: run.hop.to, to: run.hop.from }, run.load, km) else return false
  gets_home(plan, run.hop.from, run.load, aboard - out - back, remaining)
}

spec fn can_turn_up_to(plan: Plan, legs: [Leg], index: Size, km: Size) -> Bool {
  can_turn_before(plan, legs, index) and every at in 1..=km { can_turn_at(plan, legs, index, at) }
}

// A working day's leg has no kilometers, so it's tested once its engine time is over.
spec fn can_turn_anywhere_on(plan: Plan, legs: [Leg], index: Size) -> Bool {
  index < legs.size
    and can_turn_up_to(plan, legs, index, legs[index].km)
    and (not legs[index].run.is_local() or can_turn_at(plan, legs, index, 0))
}

// A point on the trip, `km` along one of its legs.
pub data TurningPoint { leg: Size, km: Size }

pub fn TurningPoint.fix(self, legs: [Leg]) -> Fix {
  fix_along(legs[@leg].run.hop, legs[@leg].km, @km)
}

// The last point before the team first loses the option of going straight home. It's none if that
// never happens.
pub fn turning_point(plan: Plan, legs: [Leg]) -> TurningPoint? {
  // "The team can turn back anywhere" holds at every kilometer of every leg.
  claim if result is none {
    every index in 0..legs.size { can_turn_anywhere_on(plan, legs, index) }
  }

  // It can turn back anywhere up to the turning point, unless it sets out with less than the
  // reserve.
  claim if result is some(point) {
    point.leg < legs.size
      and point.km <= legs[point.leg].km
      and every index in 0..point.leg { can_turn_anywhere_on(plan, legs, index) }
  }

  claim if result is some(point) and can_turn_before(plan, legs, 0) {
    can_turn_up_to(plan, legs, point.leg, point.km)
  }

  // The point is no earlier than it has to be, since the next one along is too far.
  claim if result is some(point) and can_turn_before(plan, legs, 0) {
    if point.km < legs[point.leg].km {
      not can_turn_at(plan, legs, point.leg, point.km + 1)
    } else {
      not can_turn_at(plan, legs, point.leg, point.km)
        or (point.leg + 1 < legs.size and not can_turn_before(plan, legs, point.leg + 1))
    }
  }

  levels = fuel.levels(plan.tanks(), steps_of(legs), :stops_empty)
  var last_safe = TurningPoint { leg: 0, km: 0 }
  for index, halt in halts(plan, legs) {
    if not halt.can_turn_back() { return last_safe }
    (leg, level, remaining) = (legs[index], levels[index], legs[index + 1..])
    if leg.run.hop.is_outward() {
      last_safe = TurningPoint { leg: index, km: safe_km(plan, leg, remaining, level.departure) }
      if last_safe.km < leg.km { return last_safe }
    } else if can_go_on_home(plan, leg, remaining, level.arrival) {
      last_safe = TurningPoint { leg: index, km: leg.km }
    } else {
      return TurningPoint { leg: index, km: 0 }
    }
  }

  none
}

// A team that's heading toward the base, or using the engine at a camp, finishes that leg first.
fn can_go_on_home(plan: Plan, leg: Leg, remaining: [Leg], aboard: Int) -> Bool {
  claim result == gets_home(plan, leg.run.hop.to, leg.run.load, aboard, remaining)

  home = way_home(plan, leg.run.hop.to, leg.run.load, remaining) else return false
  fuel.least_needed(plan.tanks(), home) is some(needed) and aboard >= needed
}

// How far along an outward leg the boat can go and still get home.
fn safe_km(plan: Plan, leg: Leg, remaining: [Leg], aboard: Int) -> Size {
  claim result <= leg.km
  claim every km in 1..=result { can_turn_around(plan, leg.run, km, aboard, remaining) }
  claim result == leg.km or not can_turn_around(plan, leg.run, result + 1, aboard, remaining)

  out = pace_on(plan, leg.run.hop, leg.run.load) else return 0
  back = pace_on(plan, leg.run.hop.reversed(), leg.run.load) else return 0
  home = way_home(plan, leg.run.hop.from, leg.run.load, remaining) else return 0
  needed = fuel.least_needed(plan.tanks(), home) else return 0
  furthest(plan.boat, out, back, leg.km, aboard - needed)
}

fn there_and_back(boat: Boat, out: Pace, back: Pace, km: Size) -> Int {
  boat.liters_for(minutes_for(km, out)) + boat.liters_for(minutes_for(km, back))
}

fn furthest(boat: Boat, out: Pace, back: Pace, length: Size, spare: Int) -> Size {
  // The spare fuel covers going that far and coming back, and wouldn't cover one kilometer more.
  claim result <= length
  claim every km in 1..=result { there_and_back(boat, out, back, km) <= spare }
  claim result == length or there_and_back(boat, out, back, result + 1) > spare

  var km: Size = 0
  while km < length and there_and_back(boat, out, back, km + 1) <= spare { km += 1 }
  km
}
