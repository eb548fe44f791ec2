// Where a call came from. A point is kept in words, since an amendment can renumber the places, or
// do away with one.
import json { Json }
import ./names { key_of }
import ./river { Hop, Km, River }

// `km` past one end of a leg, toward the other. `length` is the whole leg's.
pub data PartWay { from: Text, to: Text, length: Km, km: Km } where km < length

pub type CallPoint = at(place: Text) | along(PartWay)

pub CallPoint is Json

pub fn is_at(point: CallPoint?, name: Str) -> Bool {
  point is some(:at(place)) and key_of(place) == key_of(name)
}

// A point on one plan's river, by the numbers of its places.
pub type Fix = at(place: Size) | along(hop: Hop, km: Size)

// The spot that's `km` along a hop of this length. Either end counts as the place that's there.
pub fn fix_along(hop: Hop, length: Size, km: Size) -> Fix {
  if km == 0 { return :at(hop.from) }
  if km == length { :at(hop.to) } else { :along(hop, km) }
}

// The same spot by its names. `locate` goes the other way.
pub fn Fix.named(self, river: River) -> CallPoint {
  match self {
    :at(place) => :at(river.name(place))
    :along(hop, km) => {
      (from, to, length) = (river.name(hop.from), river.name(hop.to), river.reach_of(hop).km)
      :along(PartWay { from, to, length, km })
    }
  }
}

// It's none beyond the leg's ends.
pub fn point_along(river: River, hop: Hop, km: Int) -> CallPoint? {
  claim (result is not none) == (0 <= km <= river.reach_of(hop).km)

  length = river.reach_of(hop).km
  if 0 <= km <= length { fix_along(hop, length, km).named(river) } else { none }
}

pub spec fn is_on(river: River, fix: Fix) -> Bool {
  match fix {
    :at(place) => place < river.place_count()
    :along(hop, km) => river.joins(hop) and 0 < km < river.reach_of(hop).km
  }
}

// Whether the words mean that spot: the names are the same, and so is the leg's length.
pub spec fn means(river: River, point: CallPoint, fix: Fix) -> Bool {
  is_on(river, fix) and match (point, fix) {
    (:at(name), :at(place)) => is_only_one_named(river, place, name)
    (:along(way), :along(hop, km)) => is_only_one_named(river, hop.from, way.from)
      and is_only_one_named(river, hop.to, way.to)
      and (river.reach_of(hop).km, km) == (way.length, way.km)
    else => false
  }
}

spec fn is_only_one_named(river: River, place: Int, name: Str) -> Bool {
  0 <= place < river.place_count() and every other in 0..river.place_count() {
    (key_of(river.name(other)) == key_of(name)) == (other == place)
  }
}

// It's none if the place is gone, or the leg's ends or length have changed.
pub fn locate(river: River, point: CallPoint) -> Fix? {
  claim if result is some(fix) { means(river, point, fix) }
  claim every fix: Fix {
    if means(river, point, fix) { result == fix }
  }

  match point {
    :at(name) => :at(try place_named(river, name))
    :along(way) => {
      hop = Hop { from: try place_named(river, way.from), to: try place_named(river, way.to) }
      if hop.from == hop.to { return none }
      reach = river.reach_of(hop)
      if reach.from != min(hop.from, hop.to) or reach.km != way.length { return none }
      :along(hop, way.km)
    }
  }
}

// A plan that was filed before names were checked can have two places of one name. Neither is
// picked then.
fn place_named(river: River, name: Str) -> Size? {
  claim if result is some(place) { is_only_one_named(river, place, name) }
  claim if result is none {
    every place in 0..river.place_count() { not is_only_one_named(river, place, name) }
  }

  keys = List.filled_by(river.place_count(), place => key_of(river.name(place)))
  key = key_of(name)
  first = try keys.find(key)
  if keys[first + 1..].has(key) { none } else { first }
}
