// The trips, times and calls that tests share. Days are counted from 0, as in the rules.
import json
import time
import ./boat { Boat }
import ./calls { Call, Report }
import ./filing { Filed, file }
import ./nights { check_ins }
import ./plan { Contact, Container, Day, Load, Plan, clock_at }
import ./points { CallPoint, PartWay }
import ./river { FuelStop, Place, Reach, River }
import ./sun { Position }
import ./watch { Watch }

pub fn day_to(id: Int, destination: Size?) -> Day {
  Day { id, destination, departure: clock_at(7, 0), check_in: clock_at(18, 0), contact_id: 1 }
}

// A three-day trip that passes, with figures that are easy to work by hand.
//
//     Base --60 km-- Village --30 km-- Plot, upstream all the way out, against 5 km/h
//
// The load is 400 kg, at which the boat makes 20 km/h: 15 upstream and 25 downstream. It burns 10
// liters an hour, so the legs take 40, 20, 12 and 24 liters, and 120 at the start leaves 24.
pub fn small_trip() -> Plan {
  Plan {
    title: "Small trip",
    start: time.Date { year: 2027, month: 2, day: 11 },
    zone: :central,
    river: River {
      base_name: "Base",
      base_position: Position { latitude: -3.119, longitude: -60.0217 },
      reaches: [
        Reach { from: 0, to: Place { name: "Village" }, km: 60, current: 5, heading: :upstream },
        Reach { from: 1, to: Place { name: "Plot" }, km: 30, current: 5, heading: :upstream },
      ],
    },
    days: [day_to(1, 2), day_to(2, none), day_to(3, 0)],
    boat: Boat { name: "Skiff", light_speed: 24, laden_speed: 16, max_load: 800, burn_rate: 10 },
    containers: [Container { name: "Jerrycan", count: 6, liters: 20 }],
    starting_fuel: 120,
    reserve: 20,
    refuel_minutes: 30,
    crew: [Load { name: "Ana", kg: 60 }, Load { name: "Beto", kg: 80 }],
    cargo: [Load { name: "Gear", kg: 170 }],
    contacts: [
      Contact { id: 1, name: "Marta", phone: "555 0101" },
      Contact { id: 2, name: "Davi" },
    ],
    device: "Satellite phone",
    grace_minutes: 120,
  }
}

// The same trip with less fuel at the start, and a fuel stop at the village.
pub fn trip_with_stop(starting_fuel: river.Liters, stop: FuelStop) -> Plan {
  var trip = Plan { ..small_trip(), starting_fuel }
  trip.river.reaches[0].to.fuel = stop
  trip
}

// A five-day trip that passes, and gets home with 59 liters. It begins on the Monday on which a
// page test's clock does. The days are: to Village, to Plot, work at Plot, to Village, to Base.
pub fn march_trip() -> Plan {
  village = Place {
    name: "Village",
    fuel: FuelStop { outward: 40, homeward: 0, is_confirmed: false },
  }

  usual = Day { id: 0, departure: clock_at(7, 30), check_in: clock_at(19, 0), contact_id: 1 }
  Plan {
    ..small_trip(),
    title: "March trip",
    start: time.Date { year: 2027, month: 3, day: 1 },
    river: River {
      base_name: "Base",
      base_position: Position { latitude: -3.354, longitude: -64.711 },
      reaches: [
        Reach { from: 0, to: village, km: 100, current: 4, heading: :upstream },
        Reach { from: 1, to: Place { name: "Plot" }, km: 90, current: 4, heading: :upstream },
      ],
    },
    days: [
      Day { ..usual, id: 1, destination: 1 },
      Day { ..usual, id: 2, destination: 2 },
      Day { ..usual, id: 3 },
      Day { ..usual, id: 4, destination: 1 },
      Day { ..usual, id: 5, destination: 0, check_in: clock_at(13, 0) },
    ],
    boat: Boat { name: "Skiff", light_speed: 30, laden_speed: 20, max_load: 900, burn_rate: 11 },
    containers: [Container { name: "Can", count: 12, liters: 20 }],
    starting_fuel: 240,
    reserve: 35,
    crew: [Load { name: "Ana", kg: 70 }, Load { name: "Rui", kg: 80 }],
    cargo: [Load { name: "Gear", kg: 200 }],
    contacts: [Contact { id: 1, name: "Marta" }],
  }
}

// The March trip, with 40 L at Village on the way out and 30 L on the way back.
pub fn stocked_march_trip(is_confirmed: Bool) -> Plan {
  var trip = march_trip()
  trip.river.reaches[0].to.fuel = FuelStop { outward: 40, homeward: 30, is_confirmed }
  trip
}

// A trip among fifteen places whose long names begin alike. `forks` has where each is reached from.
pub fn crowded_trip(forks: [Size]) -> Plan {
  var trip = Plan { ..march_trip(), starting_fuel: 100 }
  trip.river.reaches = List.filled_by(14, index => {
    saint = ["José", "Francisco do Aranapu", "João"][index % 3]
    fuel: FuelStop? = if index % 4 == 0 {
      FuelStop { outward: 5, homeward: 0, is_confirmed: index > 0 }
    } else {
      none
    }

    to = Place { name: "Comunidade de São {saint} {index + 1}", fuel }
    Reach { from: forks[index], to, km: 8 + index, current: 4, heading: :upstream }
  })

  trip.days = [day_to(1, 3), day_to(2, 8), day_to(3, none), day_to(4, 14), day_to(5, 0)]
  trip
}

pub const one_river: List<Size> = [0, 1, 2, 3, 4, 5, 6, 7, 8, 9, 10, 11, 12, 13]
pub const many_branches: List<Size> = [0, 1, 2, 3, 4, 5, 6, 7, 2, 9, 10, 5, 5, 7]

// A time on the March trip's clock.
pub fn march(day: Size, hour: Int, minute: Int = 0) -> Moment {
  march_trip().moment(day, hour * 60 + minute)
}

// A point on the March trip's first leg.
pub fn the_bend() -> CallPoint {
  :along(PartWay { from: "Base", to: "Village", length: 100, km: 60 })
}

// A day's check-in, from the planned place or with just a note.
pub fn checking_in(trip: Plan, day: Size, at: Moment, is_off_plan: Bool = false) -> Report {
  camp = CallPoint.at(trip.river.name(check_ins(trip)[day].place))
  Report { at, point: if is_off_plan { none } else { camp }, note: "Call {day}", check_in: day }
}

pub fn on_file(trip: Plan) -> Filed { file(trip) else panic("the trip passes") }

// A trip's watch, whose first `answered` check-ins have come from their planned places at 19:00.
pub fn watching(trip: Plan, answered: Size = 0) -> Watch {
  var kept = Watch(on_file(trip))
  for day in 0..answered {
    expect kept.log(checking_in(trip, day, trip.moment(day, 19 * 60)))
  }

  kept
}

// The watch that the page would load, had this plan and these calls been saved.
pub fn loaded_watch(trip: Plan, calls: [Call]) -> Watch {
  json.decode<Watch>(json.fill(`{"filed": {"plan": ?}, "calls": ?}`, trip, calls))
}
