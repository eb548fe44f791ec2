// How much fuel is aboard, leg by leg. Everything here is in whole liters.

// The start may be more than the containers hold, and then only what fits is counted.
pub data Tanks { capacity: Size, start: Size, reserve: Size }

// One leg: the fuel that's offered before it begins, and what the engine then burns.
pub data Step { confirmed: Size = 0, unconfirmed: Size = 0, burn: Size }

// Whether the unconfirmed fuel stops turn out to have any fuel.
pub type Outlook = stops_empty | stops_stocked

// The fuel aboard at both ends of a leg. Below zero, it's how far short the boat has fallen.
pub data Level { taken_on: Int, departure: Int, arrival: Int }

pub fn Step.offered(self, outlook: Outlook) -> Int {
  if outlook == :stops_stocked { @confirmed + @unconfirmed } else { @confirmed }
}

pub fn Tanks.loaded(self) -> Size { min(@start, @capacity) }

// The rule itself: starting with `aboard`, and with confirmed fuel alone, every leg ends with the
// reserve untouched.
pub spec fn lasts(tanks: Tanks, aboard: Int, steps: [Step]) -> Bool {
  step = steps.first() else return true
  left = min(tanks.capacity, aboard + step.confirmed) - step.burn
  left >= tanks.reserve and lasts(tanks, left, steps[1..])
}

pub fn levels(tanks: Tanks, steps: [Step], outlook: Outlook) -> List<Level> {
  claim result.size == steps.size

  // Fuel aboard never exceeds the containers' capacity.
  claim every level in result { level.arrival <= level.departure <= tanks.capacity }
  claim every level in result { 0 <= level.taken_on <= tanks.capacity }

  // A boat that has run dry never has fuel again, since it doesn't reach the next stop.
  claim every later, level in result {
    every earlier in result[..later] { earlier.arrival >= 0 or level.departure < 0 }
  }

  // No fuel appears from nowhere, and none is left behind while there's room for it.
  claim every i, level in result {
    before = if i == 0 { tanks.loaded() } else { result[i - 1].arrival }
    room = if before < 0 { 0 } else { tanks.capacity - before }
    level.taken_on == min(steps[i].offered(outlook), room)
      and level.departure == before + level.taken_on
      and level.arrival == level.departure - steps[i].burn
  }

  var found = List<Level>(), aboard: Int = tanks.loaded()
  for step in steps {
    taken_on = if aboard < 0 { 0 } else { min(step.offered(outlook), tanks.capacity - aboard) }
    departure = aboard + taken_on
    aboard = departure - step.burn
    found.push(Level { taken_on, departure, arrival: aboard })
  }

  found
}

// Returns the first leg that cuts into the reserve, if every unconfirmed stop is empty.
pub fn first_shortfall(tanks: Tanks, aboard: Int, steps: [Step]) -> Size? {
  claim (result is none) == lasts(tanks, aboard, steps)
  claim if result is some(leg) { leg < steps.size }

  var left = aboard
  for leg, step in steps {
    left = min(tanks.capacity, left + step.confirmed) - step.burn
    if left < tanks.reserve { return leg }
  }

  none
}

// Returns the least fuel to start with that keeps the reserve whole, on confirmed fuel alone. It's
// none if even full containers wouldn't do.
pub fn least_needed(tanks: Tanks, steps: [Step]) -> Int? {
  claim if result is some(needed) { needed >= tanks.reserve }
  claim every aboard: Int {
    if aboard >= tanks.reserve {
      lasts(tanks, aboard, steps) == (result is some(needed) and aboard >= needed)
    }
  }

  var needed: Int = tanks.reserve, fits = true
  for step in reverse steps {
    if needed + step.burn > tanks.capacity { fits = false }
    needed = max(tanks.reserve, needed + step.burn - step.confirmed)
  }

  if fits { needed } else { none }
}

// Like `lasts`, but before each leg the team also finds the matching amount in `finds`.
spec fn lasts_with(tanks: Tanks, aboard: Int, steps: [Step], finds: [Size]) -> Bool {
  step = steps.first() else return true
  left = min(tanks.capacity, aboard + step.confirmed + (finds.first() else 0)) - step.burn
  left >= tanks.reserve and lasts_with(tanks, left, steps[1..], finds[min(1, finds.size)..])
}

// Testing with every unconfirmed stop empty covers every other outcome too: some of them stocked,
// some half stocked, or more fuel aboard at the start.
pub proof fn empty_stops_are_the_worst_case(
  tanks: Tanks,
  aboard: Int,
  actually_aboard: Int,
  steps: [Step],
  finds: [Size],
) {
  require lasts(tanks, aboard, steps) and actually_aboard >= aboard
  claim lasts_with(tanks, actually_aboard, steps, finds)

  step = steps.first() else return
  empty_stops_are_the_worst_case(
    tanks,
    min(tanks.capacity, aboard + step.confirmed) - step.burn,
    min(tanks.capacity, actually_aboard + step.confirmed + (finds.first() else 0)) - step.burn,
    steps[1..],
    finds[min(1, finds.size)..],
  )
}

// A trip that keeps the rule never burns more than it set out with and was promised, less the
// reserve.
pub proof fn confirmed_fuel_covers_the_burn(tanks: Tanks, aboard: Int, steps: [Step]) {
  require lasts(tanks, aboard, steps) and not steps.is_empty()
  claim steps.sum(step => step.burn) + tanks.reserve <= aboard + steps.sum(step => step.confirmed)

  if steps.size == 1 { return }
  left = min(tanks.capacity, aboard + steps[0].confirmed) - steps[0].burn
  confirmed_fuel_covers_the_burn(tanks, left, steps[1..])
}
