// Whether the team can give up and go straight home. All of this assumes that every unconfirmed
// fuel stop is empty.
import ./boat { Boat, Pace, minutes_for }
import ./fuel { Step, Tanks, lasts }
import ./plan { Plan }
import ./river { base }
import ./voyage { Leg, pace_on, steps_of }

// The team's position just before a leg, when it hasn't yet taken on any fuel there. `needed` is
// the least fuel that gets it home with the reserve whole, or none if no amount would.
pub data Halt { leg: Size, aboard: Int, needed: Int?, can_finish: Bool }

pub fn Halt.can_turn_back(self) -> Bool { @needed is some(liters) and @aboard >= liters }

// There's one for each leg.
pub fn halts(plan: Plan, legs: [Leg]) -> List<Halt> {
  (tanks, steps) = (plan.tanks(), steps_of(legs))
  var found = List<Halt>(), aboard: Int = tanks.loaded()
  for index, level in fuel.levels(tanks, steps, :stops_empty) {
    run = legs[index].run
    home = way_home(plan, run.hop.from, run.load, legs[index..])
    found.push(assess(tanks, index, aboard, home, steps[index..]))
    aboard = level.arrival
  }

  found
}

fn assess(tanks: Tanks, leg: Size, aboard: Int, home: List<Step>?, onward: [Step]) -> Halt {
  // The team is told that it can turn back just when doing so keeps the reserve on every leg.
  claim result.can_turn_back()
    == (aboard >= tanks.reserve and home is some(steps) and lasts(tanks, aboard, steps))
  claim result.can_finish == (aboard >= tanks.reserve and lasts(tanks, aboard, onward))

  needed = if home is some(steps) { fuel.least_needed(tanks, steps) } else { none }
  can_finish = aboard >= tanks.reserve and fuel.first_shortfall(tanks, aboard, onward) is none
  Halt { leg, aboard, needed, can_finish }
}

// The way to the base from a place. It collects the confirmed fuel that the `remaining` legs would
// have, at the places that it passes.
fn way_home(plan: Plan, place: Size, load: Size, remaining: [Leg]) -> List<Step>? {
  var steps = List<Step>()
  for hop in plan.river.path(place, base) {
    pace = try pace_on(plan, hop, load)
    burn = plan.boat.liters_for(minutes_for(plan.river.reach_of(hop).km, pace))
    waiting = remaining.filter(later => later.run.hop.from == hop.from)
    steps.push(Step { confirmed: waiting.sum(later => later.step.confirmed), burn })
  }

  steps
}

// A point on the trip, `km` along one of its legs.
pub data TurningPoint { leg: Size, km: Size }

// The last point before the team first loses the option of going straight home. It's none if that
// never happens.
pub fn turning_point(plan: Plan, legs: [Leg]) -> TurningPoint? {
  levels = fuel.levels(plan.tanks(), steps_of(legs), :stops_empty)
  var last_safe = TurningPoint { leg: 0, km: 0 }
  for index, halt in halts(plan, legs) {
    if not halt.can_turn_back() { return last_safe }
    (leg, level, remaining) = (legs[index], levels[index], legs[index + 1..])
    if leg.run.hop.is_outward() {
      last_safe = TurningPoint { leg: index, km: safe_km(plan, leg, remaining, level.departure) }
      if last_safe.km < leg.km { return last_safe }
    } else if can_go_on_home(plan, leg, remaining, level.arrival) {
      last_safe = TurningPoint { leg: index, km: leg.km }
    } else {
      return TurningPoint { leg: index, km: 0 }
    }
  }

  none
}

// A team that's heading toward the base, or using the engine at a camp, finishes that leg first.
fn can_go_on_home(plan: Plan, leg: Leg, remaining: [Leg], aboard: Int) -> Bool {
  home = way_home(plan, leg.run.hop.to, leg.run.load, remaining) else return false
  fuel.least_needed(plan.tanks(), home) is some(needed) and aboard >= needed
}

// How far along an outward leg the boat can go and still get home.
fn safe_km(plan: Plan, leg: Leg, remaining: [Leg], aboard: Int) -> Size {
  out = pace_on(plan, leg.run.hop, leg.run.load) else return 0
  back = pace_on(plan, leg.run.hop.reversed(), leg.run.load) else return 0
  home = way_home(plan, leg.run.hop.from, leg.run.load, remaining) else return 0
  needed = fuel.least_needed(plan.tanks(), home) else return 0
  furthest(plan.boat, out, back, leg.km, aboard - needed)
}

fn there_and_back(boat: Boat, out: Pace, back: Pace, km: Size) -> Int {
  boat.liters_for(minutes_for(km, out)) + boat.liters_for(minutes_for(km, back))
}

fn furthest(boat: Boat, out: Pace, back: Pace, length: Size, spare: Int) -> Size {
  // The spare fuel covers going that far and coming back, and wouldn't cover one kilometer more.
  claim result <= length
  claim result == 0 or there_and_back(boat, out, back, result) <= spare
  claim result == length or there_and_back(boat, out, back, result + 1) > spare

  var km: Size = 0
  while km < length and there_and_back(boat, out, back, km + 1) <= spare { km += 1 }
  km
}
