// Everything that the team enters on the form.
import json { Json }
import time { Date, TimeOfDay }
import ./boat { Boat, Tenths }
import ./fuel { Tanks }
import ./river { Liters, River }
import ./sun { Zone }

// Gasoline weighs about this many grams a liter.
const fuel_density = 750

pub type Kg = Int where 0 <= it <= 100_000, "Enter 0 to 100,000 kg, in whole kilograms."
pub type Count = Int where 1 <= it <= 999, "Enter 1 to 999."
pub type Wait = Int where 0 <= it <= 1440, "Enter 0 to 1,440 minutes."
pub type EngineHours = Tenths where 0 <= it <= 12, "Enter 0 to 12 hours."

pub data Load is Json { name: Text = "", kg: Kg = 0 }
pub data Container is Json { name: Text = "", count: Count = 1, liters: Liters = 0 }

// Someone who stays behind and expects to hear from the team.
pub data Contact is Json { key id: Int, name: Text = "", phone: Text = "" }

// A day with no destination is a working day, which ends where the day before did. `departure`
// only counts on a day of travel, and `engine_hours` and `samples` only on a working day.
pub data Day is Json {
  key id: Int,
  destination: Size? = none,
  departure: TimeOfDay,
  activity: Text = "",
  engine_hours: EngineHours = 0,
  samples: Kg = 0,
  check_in: TimeOfDay,
  contact_id: Int? = none,
}

pub data Plan is Json {
  title: Text,
  start: Date,
  zone: Zone,
  river: River,
  days: List<Day>,
  boat: Boat,
  containers: List<Container>,
  starting_fuel: Liters,
  reserve: Liters,
  refuel_minutes: Wait,
  crew: List<Load>,
  cargo: List<Load>,
  contacts: List<Contact>,
  device: Text,
  grace_minutes: Wait,
}
  where (every day in days { (day.destination else 0) <= river.reaches.size })
    and are_distinct(days.map(day => day.id))
    and are_distinct(contacts.map(contact => contact.id))

fn are_distinct(ids: [Int]) -> Bool { Set.of(ids).size == ids.size }

fn unused_id(ids: [Int]) -> Int {
  var id = 1
  while ids.has(id) { id += 1 }
  id
}

pub fn minute_of(clock: TimeOfDay) -> Int {
  claim 0 <= result < 1440 and result / 60 == clock.hour and result % 60 == clock.minute

  clock.hour * 60 + clock.minute
}

pub fn clock_at(hour: Int, minute: Int) -> TimeOfDay {
  TimeOfDay.of(hour, minute, 0) else panic("not a time of day")
}

pub fn Plan.capacity(self) -> Size { @containers.sum(kind => kind.count * kind.liters) }

pub fn Plan.tanks(self) -> Tanks {
  claim result.capacity == @capacity()
    and result.start == @starting_fuel
    and result.reserve == @reserve

  Tanks { capacity: @capacity(), start: @starting_fuel, reserve: @reserve }
}

// The containers always count as full, so that finding more fuel can never slow the boat.
pub fn Plan.fuel_weight(self) -> Size { (@capacity() * fuel_density).ceil_div(1000) }

pub fn Plan.starting_load(self) -> Size {
  // It's everyone aboard, all the cargo, and 3 kg for each 4 liters that the containers hold.
  spec fuel = result - @crew.sum(person => person.kg) - @cargo.sum(item => item.kg)
  claim (fuel - 1) * 4 < @capacity() * 3 <= fuel * 4

  @crew.sum(person => person.kg) + @cargo.sum(item => item.kg) + @fuel_weight()
}

// Days are counted from 0 here, and from 1 on the page.
pub fn Plan.date_of(self, day: Int) -> Date { time.date(@start.start_of_day() + 24h * day) }

// The instant at which the plan's clock shows this many minutes after the start of a day.
pub fn Plan.moment(self, day: Size, minute: Int) -> Moment {
  @start.start_of_day() + 24h * day + 1m * minute + 1h * @zone.hours_behind_utc
}

// The same, for any date.
pub fn Plan.moment_on(self, date: Date, clock: TimeOfDay) -> Moment {
  @moment(0, time.days_between(@start, date) * 1440 + minute_of(clock))
}

pub fn Plan.daylight(self, day: Size, place: Size) -> sun.Daylight {
  sun.daylight(@river.position_near(place), @date_of(day), @zone)
}

// A new day takes its check-in arrangements from the day before it.
pub fn Plan.insert_day(edit self, at: Size, destination: Size?) {
  before = @days[..at].last()
  day = Day {
    id: unused_id(@days.map(it => it.id)),
    destination,
    departure: clock_at(7, 30),
    check_in: before?.check_in else clock_at(19, 0),
    contact_id: if before is some(last) { last.contact_id } else { @contacts.first()?.id },
  }

  @days.insert(at, day)
}

// A removed contact's id isn't reused while a day refers to it, so those days stay unattended
// until someone is chosen for them.
pub fn Plan.add_contact(edit self) {
  @contacts.push(Contact {
    id: unused_id(@contacts.map(it => it.id) + @days.filter_map(it => it.contact_id)),
  })
}
