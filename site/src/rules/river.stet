// The places that a trip can visit, and the water between them. Rivers branch, so they make a tree
// with the base at its root. Place 0 is the base, and place n is where `reaches[n - 1]` leads.
import json { Json }
import ./boat { Current, Heading }
import ./sun { Position }

pub const base = 0

pub type Name = Text where not it.is_blank(), "Enter a name."
pub type Km = Int where 1 <= it <= 7000, "Enter 1 to 7,000 km, in whole kilometers."
pub type Liters = Int where 0 <= it <= 100_000, "Enter 0 to 100,000, in whole liters."

// `outward` is collected the first time that the team leaves the place, and `homeward` the last.
pub data FuelStop is Json { outward: Liters, homeward: Liters, is_confirmed: Bool }

pub data Place is Json {
  name: Name,
  landmark: Text = "",
  position: Position? = none,
  fuel: FuelStop? = none,
}

// A stretch of river that leads away from the base. `heading` is for a boat that's going that way.
pub data Reach is Json {
  from: Size,
  to: Place,
  river: Text = "",
  km: Km,
  current: Current,
  heading: Heading,
}

// Each reach starts at an earlier place, so every place has exactly one way home.
pub data River is Json { base_name: Name, base_position: Position, reaches: List<Reach> = [] }
  where every i, reach in reaches { reach.from <= i }

pub fn River.place_count(self) -> Int { @reaches.size + 1 }

pub fn River.place(self, number: Size) -> Place {
  if number == base { return Place { name: @base_name, position: @base_position } }
  @reaches[number - 1].to
}

pub fn River.name(self, number: Size) -> Text { @place(number).name }

// A place with no position of its own borrows that of the nearest one on its way home.
pub fn River.position_near(self, number: Size) -> Position {
  for hop in @path(number, base) {
    if @place(hop.from).position is some(position) { return position }
  }

  @base_position
}

pub fn River.km_from_base(self, number: Size) -> Int {
  @path(number, base).sum(hop => @reach_of(hop).km)
}

// A reach, in either direction. voyage.stet says how all the pieces of a trip relate.
pub data Hop { from: Size, to: Size }

pub fn Hop.is_outward(self) -> Bool { @to > @from }

pub fn Hop.reversed(self) -> Hop { Hop { from: @to, to: @from } }

pub fn River.reach_of(self, hop: Hop) -> Reach { @reaches[max(hop.from, hop.to) - 1] }

// Whether a boat on this hop has the current against it. The reach's heading is as it was entered,
// for a boat that sets out from the reach's own start, and is the opposite for one that comes back.
pub spec fn River.is_against_current(self, hop: Hop) -> Bool {
  reach = @reaches[max(hop.from, hop.to) - 1]
  if hop.from == reach.from { reach.heading == :upstream } else { reach.heading == :downstream }
}

pub fn River.heading_of(self, hop: Hop) -> Heading {
  claim if @joins(hop) { (result == :upstream) == @is_against_current(hop) }

  outward = @reach_of(hop).heading
  if hop.is_outward() { outward } else { outward.reversed() }
}

pub spec fn River.joins(self, hop: Hop) -> Bool {
  far = max(hop.from, hop.to)
  1 <= far <= @reaches.size and @reaches[far - 1].from == min(hop.from, hop.to)
}

// Whether the hops lead from `start` to `end` with no gap.
pub spec fn leads(hops: [Hop], start: Int, end: Int) -> Bool {
  if hops.is_empty() { return start == end }
  hops[0].from == start
    and hops[hops.size - 1].to == end
    and every i in 1..hops.size { hops[i].from == hops[i - 1].to }
}

// The way by water from one place to another.
pub fn River.path(self, start: Size, end: Size) -> List<Hop> {
  require start <= @reaches.size and end <= @reaches.size
  claim leads(result, start, end)
  claim every hop in result { @joins(hop) }
  claim result.is_empty() == (start == end)

  // The way home never turns away from the base, and no way doubles back.
  claim if end == base {
    every hop in result { hop.to < hop.from }
  }

  claim every i in 1..result.size { result[i].to != result[i - 1].from }

  // No place is left twice.
  claim every place: Size { result.count(hop => hop.from == place) <= 1 }

  // Both ends step toward the base, the later place first, until they meet.
  var going = List<Hop>(), coming = List<Hop>(), near = start, far = end
  while near != far {
    invariant leads(going, start, near) and leads(coming, far, end)
    invariant every hop in going { hop.to < hop.from and hop.from > far }
    invariant every hop in coming { hop.from < hop.to and hop.to > near }
    invariant going.is_empty() or coming.is_empty() or going[going.size - 1].from != coming[0].to
    invariant every hop in going { hop.from > near }
    invariant every hop in coming { hop.from >= far }
    invariant every place: Size { (going + coming).count(hop => hop.from == place) <= 1 }
    decreases near + far

    if near > far {
      going.push(Hop { from: near, to: @reaches[near - 1].from })
      near = @reaches[near - 1].from
    } else {
      coming.insert(0, Hop { from: @reaches[far - 1].from, to: far })
      far = @reaches[far - 1].from
    }
  }

  going + coming
}

// The current can't help a boat both ways.
pub proof fn the_way_back_is_opposite(river: River, hop: Hop) {
  require river.joins(hop)
  claim river.heading_of(hop) != river.heading_of(hop.reversed())
}
