// Where things go on the sketch map. The longest river runs along the top from the base at the
// left, and each branch hangs below it.
import ./rules/river { River }

const pi = 3.141592653589793
const margin = 80.0
const top = 80.0
const lane_height = 96.0
const least_width = 1200.0

// This is room for a place's name.
const least_gap = 135.0

pub data Point { x: F64, y: F64 }
pub data Spot { at: Point, lane: Int }
pub data Layout { spots: List<Spot>, width: F64, height: F64 }

pub fn lay_out(river: River) -> Layout {
  (depths, kms) = (per_place(river, _ => 1), per_place(river, reach => reach.km))
  width = max(least_width, 2.0 * margin + least_gap * 1.2 * F64(depths.max() else 0))

  // Every reach gets the least gap, and the room that's left is shared out by distance.
  scales = List.filled_by(river.reaches.size, index => {
    (width - 2.0 * margin - least_gap * F64(depths[index + 1])) / F64(kms[index + 1])
  })

  scale = scales.min() else 0.0
  lanes = lanes_of(river, kms)
  spots = List.filled_by(river.place_count(), place => {
    x = margin + least_gap * F64(depths[place]) + scale * F64(kms[place])
    y = top + lane_height * F64(lanes[place]) + 9.0 * (2.3 * F64(place)).sin()
    Spot { at: Point { x, y }, lane: lanes[place] }
  })

  last_lane = lanes.max() else 0
  Layout { spots, width, height: top + lane_height * F64(last_lane) + 76.0 }
}

// Adds up something about the reaches, along the way from the base to each place.
fn per_place(river: River, amount: fn(river.Reach) -> Int) -> List<Int> {
  var totals: List<Int> = [0]
  for reach in river.reaches { totals.push(totals[reach.from] + amount(reach)) }
  totals
}

// At each fork, the branch that goes furthest stays in its lane, and the others take those below.
fn lanes_of(river: River, kms: [Int]) -> List<Int> {
  var furthest: List<Int> = kms, ends = List.filled(kms.size, 0)
  for index, reach in reverse river.reaches {
    furthest[reach.from] = max(furthest[reach.from], furthest[index + 1])
    ends[reach.from] += max(1, ends[index + 1])
  }

  places = List.filled_by(river.reaches.size, index => index + 1)
  var lanes = List.filled(kms.size, 0)
  for fork in 0..kms.size {
    var lane = lanes[fork]
    branches = places.filter(place => river.reaches[place - 1].from == fork)
    for place in branches.sorted_by(place => -furthest[place]) {
      lanes[place] = lane
      lane += max(1, ends[place])
    }
  }

  lanes
}

// A point on the reach that leads to `place`, from 0 at its start to 1 at its end. The bends are
// only for looks, and die away at both ends.
pub fn Layout.along(self, river: River, place: Size, fraction: F64) -> Point {
  (from, to) = (@spots[river.reaches[place - 1].from].at, @spots[place].at)
  drop = 1.0 - (1.0 - fraction).powi(3)
  turn = fraction * (to.x - from.x) / 17.0 + 1.9 * F64(place)
  swing = (pi * fraction).sin()
  Point {
    x: from.x + (to.x - from.x) * fraction - 7.0 * swing * (2.0 * turn).sin(),
    y: from.y + (to.y - from.y) * drop + 14.0 * swing * turn.sin(),
  }
}

pub fn Layout.course(self, river: River, place: Size) -> Text {
  polyline(List.filled_by(81, step => @along(river, place, F64(step) / 80.0)))
}

pub fn Point.text(self) -> Text { "{@x.to_fixed(1)},{@y.to_fixed(1)}" }

pub fn polyline(points: [Point]) -> Text { points.map(point => point.text()).join(" ") }
