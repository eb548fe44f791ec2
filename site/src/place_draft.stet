// A place while it's being typed in, when any part of it may still be missing.
import unicode
import ./rules/boat { Current, Heading }
import ./rules/names { is_named }
import ./rules/river { FuelStop, Km, Liters, Name, Place, Reach, River }
import ./rules/river_edits { is_name_taken }
import ./rules/sun { Latitude, Longitude, Position }

pub table Supply | label: Str {
  no_fuel        | "None"
  unconfirmed    | "Unconfirmed"
  confirmed      | "Confirmed"
}

pub data Mistake { message: Text }

pub data Draft {
  name: Text = "",
  landmark: Text = "",
  from: Size,
  river: Text = "",
  km: Km? = none,
  current: Current? = none,
  heading: Heading = :upstream,
  supply: Supply = :no_fuel,
  outward: Liters? = none,
  homeward: Liters? = none,
  latitude: Latitude? = none,
  longitude: Longitude? = none,
}

// A new place carries on from the last one, along the same river.
pub fn Draft.of(river: River, place: Size?) -> Draft {
  if place is some(number) { return Draft.of_reach(river.reaches[number - 1]) }
  last = river.reaches.last() else return Draft { from: 0 }
  Draft { from: river.reaches.size, river: last.river, heading: last.heading }
}

fn Draft.of_reach(reach: Reach) -> Draft {
  place = reach.to
  Draft {
    name: place.name,
    landmark: place.landmark,
    from: reach.from,
    river: reach.river,
    km: reach.km,
    current: reach.current,
    heading: reach.heading,
    supply: match place.fuel?.is_confirmed {
      some(true) => :confirmed
      some(false) => :unconfirmed
      none => :no_fuel
    },
    outward: place.fuel?.outward,
    homeward: place.fuel?.homeward,
    latitude: place.position?.latitude,
    longitude: place.position?.longitude,
  }
}

pub fn Draft.finish(self, river: River, place: Size?) -> Reach {
  name = checked_name(river, @name, place)
  km = @km else fail Mistake { message: "Enter the distance by river." }
  current = @current else fail Mistake { message: "Enter the current, or 0 for still water." }
  to = Place {
    name,
    landmark: @landmark.trim(),
    fuel: @fuel_stop(),
    position: position(@latitude, @longitude),
  }

  Reach { from: @from, to, river: @river.trim(), km, current, heading: @heading }
}

fn Draft.fuel_stop(self) -> FuelStop? {
  if @supply == :no_fuel { return none }
  (outward, homeward) = (@outward else 0, @homeward else 0)
  if outward + homeward == 0 {
    fail Mistake { message: "Enter how much fuel you'll take on." }
  }

  FuelStop { outward, homeward, is_confirmed: @supply == :confirmed }
}

pub fn checked_name(river: River, typed: Str, place: Size?) -> Name {
  named = if is_named(typed) { Name.of(unicode.trim(typed)) } else { none }
  name = named else fail Mistake { message: "Give the place a name." }
  if is_name_taken(river, name, place) { fail Mistake { message: "Another place has that name." } }
  name
}

pub fn position(latitude: Latitude?, longitude: Longitude?) -> Position? {
  match (latitude, longitude) {
    (some(north), some(east)) => Position { latitude: north, longitude: east }
    (none, none) => none
    else => fail Mistake { message: "Enter both the latitude and the longitude." }
  }
}
