// Turns a plan's days into legs, each with its times and its fuel.
//
// A piece of a trip has seven names. From the river up to the plan:
// - A Reach (river.stet) is the water between two neighboring places, as it's entered on the form.
// - A Hop (river.stet) is a reach in one direction, by the numbers of its two places.
// - A Run is a hop on one day, with that day's load. A working day's ends where it starts.
// - A Step (fuel.stet) is a run's fuel alone: what's offered before it, and what it burns.
// - A Leg is a run with its kilometers, its times and its step. The page calls a reach a leg too.
//
// The advice starts from a call's point, which may be in mid-reach, so it has two more:
// - A Move (ways.stet) is the last so many kilometers of a hop, which may be all of it.
// - A Stage (ways.stet) is a move, or a leg that's still to come, with its day and its fuel.
import ./boat { Pace, minutes_for }
import ./fuel { Step }
import ./nights { CheckIn, check_ins }
import ./plan { Plan, minute_of }
import ./river { Hop, River, base, leads }

// One run of the engine that the plan calls for. On a working day it's the boat's local use, and
// its hop ends where it starts.
pub data Run { day: Size, hop: Hop, load: Size }

pub fn Run.is_local(self) -> Bool { @hop.from == @hop.to }

// A run with its figures. The times are in minutes after the start of its day.
pub data Leg { run: Run, km: Size, minutes: Size, departs: Int, step: Step }

pub fn Leg.arrives(self) -> Int { @departs + @minutes }

pub data NoHeadway { run: Run }

pub fn runs(plan: Plan) -> List<Run> {
  // They lead from the base to where the last day ends, and skip no stretch of river.
  claim leads(result.map(run => run.hop), base, check_ins(plan).last()?.place else base)
  claim every run in result { run.is_local() or plan.river.joins(run.hop) }

  // They're in order of day, and each day has just the runs that it calls for.
  claim every i, run in result {
    run.day < plan.days.size and (i == 0 or result[i - 1].day <= run.day)
  }

  claim every day, check_in in check_ins(plan) { keeps_to(plan, check_in, hops_on(result, day)) }
  claim every run in result { run.is_local() == check_ins(plan)[run.day].is_working_day() }

  // The load is what the team set out with, and the samples of every working day so far.
  claim every run in result { run.load == load_after(plan, check_ins(plan)[..run.day + 1]) }

  var found = List<Run>(), load = plan.starting_load()
  nightly = check_ins(plan)
  for day, check_in in nightly {
    invariant leads(found.map(run => run.hop), base, nightly[..day].last()?.place else base)
    invariant load == load_after(plan, nightly[..day])
    invariant every run in found {
      run.day < day and run.load == load_after(plan, nightly[..run.day + 1])
    }

    invariant every done in 0..day { keeps_to(plan, nightly[done], hops_on(found, done)) }

    spec earlier = found

    (from, to) = (check_in.woke_at, check_in.place)
    found += plan.river.path(from, to).map(hop => Run { day, hop, load })
    if check_in.is_working_day() {
      load += plan.days[day].samples
      if plan.days[day].engine_hours > 0 { found.push(Run { day, hop: Hop { from, to }, load }) }
    }

    prove every done in 0..day { hops_on(found, done) == hops_on(earlier, done) }
    prove hops_on(earlier, day) == []
    prove hops_on(found, day) == found[earlier.size..].map(run => run.hop)
    prove keeps_to(plan, check_in, hops_on(found, day))
  }

  found
}

pub spec fn hops_on(all_runs: [Run], day: Int) -> [Hop] {
  all_runs.filter(run => run.day == day).map(run => run.hop)
}

// Whether a day's hops take the team from that morning's camp to that night's. A working day has
// one if it uses the engine, and otherwise none.
pub spec fn keeps_to(plan: Plan, check_in: CheckIn, hops: [Hop]) -> Bool {
  if check_in.day >= plan.days.size or not leads(hops, check_in.woke_at, check_in.place) {
    return false
  }

  check_in.woke_at != check_in.place
    or hops.size == (if plan.days[check_in.day].engine_hours > 0 { 1 } else { 0 })
}

pub spec fn load_after(plan: Plan, days_done: [CheckIn]) -> Int {
  plan.starting_load() + days_done.sum(done => samples_of(plan, done))
}

spec fn samples_of(plan: Plan, check_in: CheckIn) -> Int {
  if check_in.woke_at == check_in.place and check_in.day < plan.days.size {
    plan.days[check_in.day].samples
  } else {
    0
  }
}

// Fails at the first run on which the current is as fast as the boat.
pub fn legs(plan: Plan) -> List<Leg> {
  claim succeeds
    == every run in runs(plan) { run.is_local() or ground_speed(plan, run.hop, run.load) > 0 }
  claim if succeeds { result.map(leg => leg.run) == runs(plan) }
  claim if succeeds {
    every leg in result { is_fully_costed(plan, leg) }
  }

  // A day's first leg leaves at the planned time. Each other leaves once the one before has
  // arrived, and the team has had time for any fuel that it hopes to find.
  claim if succeeds {
    every i, leg in result {
      if i > 0 and result[i - 1].run.day == leg.run.day {
        stop = if leg.step.confirmed + leg.step.unconfirmed > 0 { plan.refuel_minutes } else { 0 }
        leg.departs == result[i - 1].departs + result[i - 1].minutes + stop
      } else {
        leg.departs == minute_of(plan.days[leg.run.day].departure)
      }
    }
  }

  // A stop gives its outward fuel the first time that the team leaves it, and its homeward fuel the
  // last. That only counts as confirmed if the plan marks the stop as confirmed.
  claim if succeeds {
    every i, leg in result { collects_its_share(plan.river, runs(plan), i, leg.step) }
  }

  // No fuel is counted twice. The whole trip relies on no more from a place than was promised
  // there.
  claim if succeeds {
    every place in 0..plan.river.place_count() {
      confirmed_at(result, place) <= promised(plan.river, place)
    }
  }

  all_runs = runs(plan)
  var found = List<Leg>()
  for index, run in all_runs {
    (km, minutes) = measure(plan, run)
    step = Step { ..pickup(plan.river, all_runs, index), burn: plan.boat.liters_for(minutes) }
    departs = departure(plan, run.day, step, found.last())
    found.push(Leg { run, km, minutes, departs, step })
  }

  prove every place in 0..plan.river.place_count() {
    confirmed_at(found, place) <= promised(plan.river, place)
  } by {
    is_collected_once(plan.river, all_runs, found, place, found.size)
  }

  found
}

pub fn steps_of(legs: [Leg]) -> List<Step> { legs.map(leg => leg.step) }

// Over the ground, in tenths of a km/h. It's 0 or less if the boat makes no headway, which is also
// so of a boat that's too laden to move by itself, and could only drift.
pub spec fn ground_speed(plan: Plan, hop: Hop, load: Size) -> Int {
  (still, current) = (plan.boat.water_speed(load), plan.river.reach_of(hop).current.units)
  if still <= 0 { return 0 }
  if plan.river.is_against_current(hop) { still - current } else { still + current }
}

pub fn pace_on(plan: Plan, hop: Hop, load: Size) -> Pace? {
  claim if plan.river.joins(hop) { (result else 0) == max(0, ground_speed(plan, hop, load)) }

  plan.boat.pace(load, plan.river.reach_of(hop).current, plan.river.heading_of(hop))
}

// Returns a run's kilometers and minutes.
fn measure(plan: Plan, run: Run) -> (Size, Size) {
  if run.is_local() { return (0, plan.days[run.day].engine_hours.units * 6) }
  pace = pace_on(plan, run.hop, run.load) else fail NoHeadway { run }
  km = plan.river.reach_of(run.hop).km
  (km, minutes_for(km, pace))
}

// Fuel that's collected at a camp is loaded before the day begins. On the way, it takes time, and
// so does finding that there's none.
fn departure(plan: Plan, day: Size, step: Step, previous: Leg?) -> Int {
  if previous is some(before) and before.run.day == day {
    return before.arrives() + if step.offered(:stops_stocked) > 0 { plan.refuel_minutes } else { 0 }
  }

  minute_of(plan.days[day].departure)
}

// Whether the leg has the time for its whole reach, at the speed for its own load and direction,
// and the fuel for all of that time. Neither has a whole minute or liter too many. Speeds and burn
// rates are in tenths an hour, hence the 600.
spec fn is_fully_costed(plan: Plan, leg: Leg) -> Bool {
  if not (leg.step.burn - 1) * 600
      < leg.minutes * plan.boat.burn_rate.units
      <= leg.step.burn * 600 {
    return false
  }

  if leg.run.is_local() {
    return leg.km == 0 and leg.minutes == plan.days[leg.run.day].engine_hours.units * 6
  }

  speed = ground_speed(plan, leg.run.hop, leg.run.load)
  leg.km == plan.river.reach_of(leg.run.hop).km
    and (leg.minutes - 1) * speed < leg.km * 600 <= leg.minutes * speed
}

// All the confirmed fuel that these legs collect at a place.
pub spec fn confirmed_at(legs: [Leg], place: Int) -> Int {
  legs.sum(leg => if leg.run.hop.from == place { leg.step.confirmed } else { 0 })
}

pub spec fn promised(river: River, place: Size) -> Int {
  if river.place(place).fuel is some(stop) and stop.is_confirmed {
    stop.outward + stop.homeward
  } else {
    0
  }
}

spec fn collects_its_share(river: River, all_runs: [Run], index: Int, step: Step) -> Bool {
  if not 0 <= index < all_runs.size { return false }
  place = all_runs[index].hop.from
  stop = river.place(place).fuel else return step.confirmed == 0 and step.unconfirmed == 0
  outward = if leaves(all_runs[..index], place) { 0 } else { stop.outward }
  homeward = if leaves(all_runs[index + 1..], place) { 0 } else { stop.homeward }
  step.confirmed + step.unconfirmed == outward + homeward
    and if stop.is_confirmed { step.unconfirmed == 0 } else { step.confirmed == 0 }
}

spec fn leaves(some_runs: [Run], place: Int) -> Bool {
  any run in some_runs { run.hop.from == place }
}

// The fuel that's waiting at the start of one run. Each amount is collected once, however often
// the team passes.
fn pickup(river: River, all_runs: [Run], index: Size) -> Step {
  claim collects_its_share(river, all_runs, index, result)

  place = all_runs[index].hop.from
  stop = river.place(place).fuel else return Step { burn: 0 }
  is_first = not all_runs[..index].any(run => run.hop.from == place)
  is_last = not all_runs[index + 1..].any(run => run.hop.from == place)
  liters = (if is_first { stop.outward } else { 0 }) + (if is_last { stop.homeward } else { 0 })
  if stop.is_confirmed {
    Step { confirmed: liters, burn: 0 }
  } else {
    Step { unconfirmed: liters, burn: 0 }
  }
}

// The first `count` legs have collected nothing from a place until they've left it, and only its
// outward fuel while they're still to leave it again.
proof fn is_collected_once(river: River, all_runs: [Run], legs: [Leg], place: Size, count: Size) {
  require place < river.place_count() and count <= legs.size and legs.size == all_runs.size
  require every i, leg in legs {
    leg.run == all_runs[i] and collects_its_share(river, all_runs, i, leg.step)
  }

  spec so_far = confirmed_at(legs[..count], place)
  claim so_far <= promised(river, place)
  claim if not leaves(all_runs[..count], place) { so_far == 0 }
  claim if leaves(all_runs[count..], place) and river.place(place).fuel is some(stop) {
    so_far <= stop.outward
  }

  if count > 0 { is_collected_once(river, all_runs, legs, place, count - 1) }
}
