// The two plans that someone can start from.
import time { Date }
import ./boat { Boat }
import ./plan { Contact, Container, Day, Load, Plan, clock_at }
import ./river { FuelStop, Place, Reach, River }
import ./sun { Position }

// Only the institute's base and boat are filled in.
pub fn blank(start: Date) -> Plan {
  Plan {
    title: "",
    start,
    zone: :central,
    river: River {
      base_name: "Tefé station",
      base_position: Position { latitude: -3.354, longitude: -64.711 },
    },
    days: [],
    boat: Boat {
      name: "Curupira, 8 m aluminum hull, green canopy",
      light_speed: 30,
      laden_speed: 20,
      max_load: 900,
      burn_rate: 11,
    },
    containers: [
      Container { name: "Built-in tank", liters: 60 },
      Container { name: "Jerrycan", count: 9, liters: 20 },
    ],
    starting_fuel: 240,
    reserve: 35,
    refuel_minutes: 30,
    crew: [Load {}],
    cargo: [],
    contacts: [Contact { id: 1 }],
    device: "",
    grace_minutes: 120,
  }
}

// An invented trip. It has two faults on purpose, so that the first screen shows what the checks
// do.
pub fn example(start: Date) -> Plan {
  var trip = Plan {
    ..blank(start),
    title: "Japurá forest plot census",
    crew: [
      Load { name: "Iara Nogueira", kg: 62 },
      Load { name: "Raimundo Batista", kg: 78 },
      Load { name: "Tomás Quispe", kg: 71 },
      Load { name: "Hanna Lind", kg: 66 },
    ],
    cargo: [Load { name: "Camp and food", kg: 140 }, Load { name: "Survey gear", kg: 65 }],
    contacts: [
      Contact { id: 1, name: "Marta Ribeiro", phone: "+55 97 5550 0101" },
      Contact { id: 2, name: "Davi Costa", phone: "+55 97 5550 0102" },
    ],
    device: "Satellite phone, +8816 5550 0199",
  }

  trip.river.reaches = example_reaches()
  trip.days = example_days()
  trip
}

fn example_reaches() -> List<Reach> {
  town = Place {
    name: "Alvarães",
    landmark: "Floating fuel station below the church",
    position: Position { latitude: -3.221, longitude: -64.804 },
    fuel: FuelStop { outward: 15, homeward: 30, is_confirmed: true },
  }

  mouth = Place { name: "Boca do Japurá", landmark: "Ranger post on the east bank" }
  village = Place {
    name: "Vila Aurora",
    landmark: "Blue schoolhouse. Ask for Dona Célia",
    position: Position { latitude: -2.712, longitude: -65.021 },
    fuel: FuelStop { outward: 50, homeward: 40, is_confirmed: false },
  }

  beach = Place { name: "Praia do Boto", landmark: "Long sandbar at the creek mouth" }
  upland = Place {
    name: "Castanhal plot",
    landmark: "Orange tarp, 200 m up the trail from the landing",
    position: Position { latitude: -2.218, longitude: -65.302 },
  }

  lake = Place {
    name: "Lago Preto plot",
    landmark: "Floating house at the north end of the lake",
    position: Position { latitude: -2.741, longitude: -64.793 },
  }

  [
    Reach { from: 0, to: town, river: "Solimões", km: 26, current: 5, heading: :upstream },
    Reach { from: 1, to: mouth, river: "Solimões", km: 22, current: 5.5, heading: :upstream },
    Reach { from: 2, to: village, river: "Japurá", km: 64, current: 4, heading: :upstream },
    Reach { from: 3, to: beach, river: "Japurá", km: 58, current: 4, heading: :upstream },
    Reach { from: 4, to: upland, river: "Igarapé Azul", km: 34, current: 2, heading: :upstream },
    Reach { from: 3, to: lake, river: "Paraná Preto", km: 31, current: 1.5, heading: :downstream },
  ]
}

fn example_days() -> List<Day> {
  usual = Day { id: 0, departure: clock_at(7, 30), check_in: clock_at(19, 0), contact_id: 1 }
  [
    Day { ..usual, id: 1, destination: 3 },
    Day { ..usual, id: 2, destination: 5, departure: clock_at(14, 0) },
    Day { ..usual, id: 3, activity: "Tree census on the east trail", samples: 15 },
    Day { ..usual, id: 4, activity: "Soil cores", samples: 45, contact_id: 2 },
    Day { ..usual, id: 5, destination: 6, contact_id: 2 },
    Day { ..usual, id: 6, activity: "Flooded forest transects", engine_hours: 1.5, samples: 10 },
    Day { ..usual, id: 7, destination: 0, check_in: clock_at(16, 0) },
  ]
}
