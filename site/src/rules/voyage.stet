// Turns a plan's days into legs, each with its times and its fuel.
import ./boat { Pace, minutes_for }
import ./fuel { Step }
import ./nights { check_ins }
import ./plan { Plan, minute_of }
import ./river { Hop, River, base, leads }

// One run of the engine that the plan calls for. On a working day it's the boat's local use, and
// its hop ends where it starts.
pub data Run { day: Size, hop: Hop, load: Size }

pub fn Run.is_local(self) -> Bool { @hop.from == @hop.to }

// A run with its figures. The times are in minutes after the start of its day.
pub data Leg { run: Run, km: Size, minutes: Size, departs: Int, step: Step }

pub fn Leg.arrives(self) -> Int { @departs + @minutes }

pub data NoHeadway { run: Run }

pub fn runs(plan: Plan) -> List<Run> {
  // They lead from the base to where the last day ends, and skip no stretch of river.
  claim leads(result.map(run => run.hop), base, check_ins(plan).last()?.place else base)
  claim every run in result { run.is_local() or plan.river.joins(run.hop) }

  var found = List<Run>(), load = plan.starting_load()
  nightly = check_ins(plan)
  for day, check_in in nightly {
    invariant leads(found.map(run => run.hop), base, nightly[..day].last()?.place else base)

    (from, to) = (check_in.woke_at, check_in.place)
    found += plan.river.path(from, to).map(hop => Run { day, hop, load })
    if check_in.is_working_day() {
      load += plan.days[day].samples
      if plan.days[day].engine_hours > 0 { found.push(Run { day, hop: Hop { from, to }, load }) }
    }
  }

  found
}

// Fails at the first run on which the current is as fast as the boat.
pub fn legs(plan: Plan) -> List<Leg> {
  claim if succeeds { result.map(leg => leg.run) == runs(plan) }
  claim if succeeds {
    every leg in result { is_fully_costed(plan, leg) }
  }

  // Fuel only ever counts as confirmed at a stop that the plan marks as confirmed.
  claim if succeeds {
    every leg in result { is_backed(plan.river, leg.run.hop.from, leg.step) }
  }

  all_runs = runs(plan)
  var found = List<Leg>()
  for index, run in all_runs {
    (km, minutes) = measure(plan, run)
    step = Step { ..pickup(plan.river, all_runs, index), burn: plan.boat.liters_for(minutes) }
    departs = departure(plan, run.day, step, found.last())
    found.push(Leg { run, km, minutes, departs, step })
  }

  found
}

pub fn steps_of(legs: [Leg]) -> List<Step> { legs.map(leg => leg.step) }

pub fn pace_on(plan: Plan, hop: Hop, load: Size) -> Pace? {
  plan.boat.pace(load, plan.river.reach_of(hop).current, plan.river.heading_of(hop))
}

// Returns a run's kilometers and minutes.
fn measure(plan: Plan, run: Run) -> (Size, Size) {
  if run.is_local() { return (0, plan.days[run.day].engine_hours.units * 6) }
  pace = pace_on(plan, run.hop, run.load) else fail NoHeadway { run }
  km = plan.river.reach_of(run.hop).km
  (km, minutes_for(km, pace))
}

// Fuel that's collected at a camp is loaded before the day begins. On the way, it takes time, and
// so does finding that there's none.
fn departure(plan: Plan, day: Size, step: Step, previous: Leg?) -> Int {
  if previous is some(before) and before.run.day == day {
    return before.arrives() + if step.offered(:stops_stocked) > 0 { plan.refuel_minutes } else { 0 }
  }

  minute_of(plan.days[day].departure)
}

// Whether the leg has the time for its whole reach, at the pace for its own load and direction, and
// the fuel for all of that time. Paces and burn rates are in tenths an hour, hence the 600.
spec fn is_fully_costed(plan: Plan, leg: Leg) -> Bool {
  if leg.step.burn * 600 < leg.minutes * plan.boat.burn_rate.units { return false }
  if leg.run.is_local() {
    return leg.minutes == plan.days[leg.run.day].engine_hours.units * 6
  }

  pace = pace_on(plan, leg.run.hop, leg.run.load) else return false
  leg.minutes * pace >= plan.river.reach_of(leg.run.hop).km * 600
}

// Whether the step's confirmed fuel is no more than was promised at this place.
pub spec fn is_backed(river: River, place: Size, step: Step) -> Bool {
  step.confirmed == 0
    or (river.place(place).fuel is some(stop)
      and stop.is_confirmed
      and step.confirmed <= stop.outward + stop.homeward)
}

// The fuel that's waiting at the start of one run. Each amount is collected once, however often
// the team passes.
fn pickup(river: River, all_runs: [Run], index: Size) -> Step {
  place = all_runs[index].hop.from
  stop = river.place(place).fuel else return Step { burn: 0 }
  is_first = not all_runs[..index].any(run => run.hop.from == place)
  is_last = not all_runs[index + 1..].any(run => run.hop.from == place)
  liters = (if is_first { stop.outward } else { 0 }) + (if is_last { stop.homeward } else { 0 })
  if stop.is_confirmed {
    Step { confirmed: liters, burn: 0 }
  } else {
    Step { unconfirmed: liters, burn: 0 }
  }
}
