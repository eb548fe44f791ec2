// Trips in which everything varies. They're close enough to the limits that some pass, and the
// others fail for every kind of reason.
import random
import ./boat { Boat, Heading, Tenths }
import ./fixtures { day_to, small_trip }
import ./plan { Container, Day, Load, Plan, clock_at }
import ./river { FuelStop, Place, Reach, base }
import ./sun { Position }

pub fn trip_numbered(seed: u32) -> Plan {
  var rng = random.new(seed), trip = Plan { ..small_trip(), days: [] }
  trip.start = trip.date_of(rng.below(365))
  trip.boat = Boat {
    name: "Skiff",
    light_speed: Tenths.units(180 + rng.below(120)),
    laden_speed: Tenths.units(80 + rng.below(120)),
    max_load: 500 + rng.below(500),
    burn_rate: Tenths.units(60 + rng.below(80)),
  }

  trip.containers.push(Container { count: 1 + rng.below(3), liters: rng.below(26) })
  trip.cargo.push(Load { kg: rng.below(60) })
  trip.starting_fuel = 30 + rng.below(120)
  trip.reserve = rng.below(30)
  trip.refuel_minutes = rng.below(60)
  trip.river.reaches = List.filled_by(1 + rng.below(6), index => reach_to(edit rng, index + 1))
  for id in 0..1 + rng.below(6) {
    destination: Size? = if rng.below(3) > 0 { rng.below(trip.river.place_count()) } else { none }
    trip.days.push(day_of(edit rng, id, destination))
  }

  // Most trips come home, and some of those go on working at the base.
  if rng.below(6) > 0 { trip.days.push(day_of(edit rng, 98, base)) }
  if rng.below(6) == 0 { trip.days.push(day_of(edit rng, 99, none)) }

  // Some have the boat out for about as long as a working day lasts.
  if rng.below(8) == 0 {
    for edit day in trip.days { day.engine_hours = Tenths.units(90 + rng.below(31)) }
  }

  // Some have a check-in at about sunrise.
  if rng.below(20) == 0 {
    trip.days[rng.below(trip.days.size)].check_in = clock_at(5 + rng.below(2), rng.below(60))
  }

  trip
}

fn reach_to(edit rng: random.Rng, number: Int) -> Reach {
  var to = Place { name: "Place {number}" }
  if rng.below(2) == 0 {
    to.fuel = FuelStop {
      outward: rng.below(3) * rng.below(30),
      homeward: rng.below(3) * rng.below(30),
      is_confirmed: rng.below(3) > 0,
    }
  }

  if rng.below(3) == 0 {
    to.position = Position { latitude: -3, longitude: if rng.below(2) == 0 { -55 } else { -65 } }
  }

  Reach {
    from: max(rng.below(number), rng.below(number)),
    to,
    km: 1 + rng.below(50),
    current: Tenths.units(rng.below(if rng.below(10) == 0 { 250 } else { 70 })),
    heading: Heading.all[rng.below(2)],
  }
}

fn day_of(edit rng: random.Rng, id: Int, destination: Size?) -> Day {
  Day {
    ..day_to(id, destination),
    departure: clock_at(6 + rng.below(8), rng.below(60)),
    check_in: clock_at(15 + rng.below(8), rng.below(60)),
    engine_hours: Tenths.units(rng.below(2) * rng.below(40)),
    samples: rng.below(2) * rng.below(300),
  }
}
