// Generated trips, checked against a slow model that knows nothing of legs, paths or steps.
import ./boat { Heading }
import ./fixtures { day_to, small_trip }
import ./plan { Plan }
import ./review { review }
import ./river { FuelStop, Place, Reach }
import ./turning

data PlacePick { from: u8, km: u8, current: u8, heading: Heading, fuel: (u8, u8, Bool)? }
data DayPick { to: u8?, engine_hours: u8, samples: u8 }

fn trip_from(places: [PlacePick], days: [DayPick], starting_fuel: u8) -> Plan {
  var trip = Plan { ..small_trip(), starting_fuel, days: [] }
  trip.containers[0].count = 13
  for pick in places[..min(6, places.size)] {
    stop = pick.fuel.map(it => FuelStop { outward: it.0, homeward: it.1, is_confirmed: it.2 })
    trip.river.reaches.push(Reach {
      from: pick.from % trip.river.place_count(),
      to: Place { name: "Place", fuel: stop },
      km: 1 + pick.km % 40,
      current: boat.Tenths.units(pick.current % 80),
      heading: pick.heading,
    })
  }

  for id, pick in days[..min(8, days.size)] {
    var day = day_to(id, pick.to.map(to => to % trip.river.place_count()))
    (day.engine_hours, day.samples) = (boat.Tenths.units(pick.engine_hours % 20), pick.samples % 40)
    trip.days.push(day)
  }

  trip.days.push(day_to(99, 0))
  trip
}

fn is_on_way_home(trip: Plan, place: Int, from: Int) -> Bool {
  place == from or (from > 0 and is_on_way_home(trip, place, trip.river.reaches[from - 1].from))
}

// Each time that the engine starts: the place, and the liters that it then burns.
fn engine_starts(trip: Plan) -> List<(Int, Int)> {
  var starts = List<(Int, Int)>(), here = 0, load = 310 + 195
  for day in trip.days {
    goal = day.destination else here
    if goal == here {
      load += day.samples
      if day.engine_hours > 0 { starts.push((here, day.engine_hours.units)) }
    }

    while here != goal {
      onward = List
        .filled_by(trip.river.reaches.size, index => index + 1)
        .first_where(
          next => trip.river.reaches[next - 1].from == here and is_on_way_home(trip, next, goal)
        )
      reach = trip.river.reaches[(onward else here) - 1]
      is_against = (reach.heading == :upstream) == (onward is not none)
      tenths = 240
        - (load + 9) / 10
        + if is_against { -reach.current.units } else { reach.current.units }
      var minutes = 0
      while minutes * tenths < reach.km * 600 { minutes += 1 }
      starts.push((here, (minutes + 5) / 6))
      here = onward else reach.from
    }
  }

  starts
}

fn keeps_reserve(trip: Plan) -> Bool {
  starts = engine_starts(trip)
  var aboard: Int = trip.starting_fuel
  for index, (place, burn) in starts {
    if trip.river.place(place).fuel is some(stop) and stop.is_confirmed {
      if starts.find_where(it => it.0 == place) == index { aboard += stop.outward }
      if starts.find_last_where(it => it.0 == place) == index { aboard += stop.homeward }
    }

    aboard = min(aboard, 260) - burn
    if aboard < 20 { return false }
  }

  true
}

test "the fuel burned and the verdict on the reserve match the model" (
  places: List<PlacePick>,
  days: List<DayPick>,
  starting_fuel: u8,
) {
  trip = trip_from(places, days, starting_fuel)
  found = review(trip)
  expect found.legs.map(leg => (Int(leg.run.hop.from), Int(leg.step.burn))) == engine_starts(trip)
  expect found.problems.any(it => it is :reserve_broken(_)) == not keeps_reserve(trip)
}

test "a trip that keeps its reserve can always be finished from an empty stop" (
  places: List<PlacePick>,
  days: List<DayPick>,
  starting_fuel: u8,
) {
  trip = trip_from(places, days, max(20, starting_fuel))
  halts = turning.halts(trip, review(trip).legs)
  expect halts.all(halt => halt.can_finish) == keeps_reserve(trip)
}
