// How fast the boat goes and what it burns. Every figure is rounded against the team, so a trip
// never looks quicker or cheaper than its inputs say.
import json { Json }

pub type Tenths = Decimal(1)
pub type Speed = Tenths where 1 <= it <= 100, "Enter 1 to 100 km/h."
pub type Current = Tenths where 0 <= it <= 30, "Enter 0 to 30 km/h."
pub type BurnRate = Tenths where 0.1 <= it <= 500, "Enter 0.1 to 500 liters an hour."
pub type MaxLoad = Int where 1 <= it <= 100_000, "Enter 1 to 100,000 kg, in whole kilograms."

pub table Heading | label: Str {
  upstream        | "upstream"
  downstream      | "downstream"
}

pub Heading is Json

pub table Heading.reversed(self) -> Heading {
  :upstream   => :downstream
  :downstream => :upstream
}

// The speeds are through still water, at the cruising throttle that `burn_rate` was measured at.
pub data Boat is Json {
  name: Text,
  light_speed: Speed,
  laden_speed: Speed,
  max_load: MaxLoad,
  burn_rate: BurnRate,
}

// A speed over the ground, in tenths of a km/h.
pub type Pace = Int where it >= 1

// The speed through the water, in tenths of a km/h. It falls evenly from the light speed to the
// laden one, and goes on falling if the boat is overloaded.
pub fn Boat.water_speed(self, load: Size) -> Int {
  claim result <= @light_speed.units

  // The speed that's lost is the load's share of what a full load loses, rounded up.
  spec lost = @light_speed.units - result
  spec share = max(0, @light_speed.units - @laden_speed.units) * load
  claim (lost - 1) * @max_load < share <= lost * @max_load

  lost_when_laden = max(0, @light_speed.units - @laden_speed.units)
  @light_speed.units - (lost_when_laden * load).ceil_div(@max_load)
}

// Returns none if the boat can't make headway.
pub fn Boat.pace(self, load: Size, current: Current, heading: Heading) -> Pace? {
  spec still = @water_speed(load)
  claim if heading == :upstream { (result is none) == (still <= current.units) }
  claim if heading == :downstream { (result is none) == (still <= 0) }
  claim if result is some(pace) {
    pace == if heading == :upstream { still - current.units } else { still + current.units }
  }

  through_water = @water_speed(load)
  if through_water <= 0 { return none }
  match heading {
    :upstream => Pace.of(through_water - current.units)
    :downstream => Pace.of(through_water + current.units)
  }
}

pub fn minutes_for(km: Size, pace: Pace) -> Size {
  // It's the first whole minute by which the distance has been covered.
  claim (result - 1) * pace < km * 600 <= result * pace

  (km * 600).ceil_div(pace)
}

pub fn Boat.liters_for(self, minutes: Size) -> Size {
  // It's the least whole number of liters that runs the engine for that long.
  claim (result - 1) * 600 < minutes * @burn_rate.units <= result * 600

  (minutes * @burn_rate.units).ceil_div(600)
}
