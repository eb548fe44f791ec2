// Where things go on the sketch map, in pixels. The longest river runs from the base at the left,
// and each branch has a lane beside it. Where the width runs out, they all bend round and run back
// in a new band, so that nothing has to shrink. Each lane of each band is a row.
import ./rules/points { Fix }
import ./rules/river { River }
import ./wrapping { wrapped }

const pi = 3.141592653589793

// These are the widths of a place's column, and of each river that bends round at the side.
const usual_column = 140.0
const least_column = 120.0
const bend_width = 16.0
const margin = 7.0
const corner = 16.0

// The sizes of the type, as in river_map.css.
const name_size = 14.0
const note_size = 12.0
pub const line_height = 17.0

// A place's label begins this far from the river, beyond the legs' lengths.
pub const label_gap = 32.0

pub data Point { x: F64, y: F64 }

// A place's name and its note, line by line.
pub data Label { name: List<Text>, note: List<Text> }

pub fn Label.height(self) -> F64 { line_height * F64(@name.size + @note.size) }

// `is_above` says which side of the river the labels of its row are on. Pumps and flags are on the
// other. If the river bends round on its way here, `bend` is the x at which it does.
pub data Spot { at: Point, label: Label, is_above: Bool, bend: F64? }

pub data Layout { spots: List<Spot>, width: F64, height: F64, column_width: F64 }

// It's only wider than `room` if two columns wouldn't fit. Each place has one of the `notes`, which
// may be empty.
pub fn lay_out(river: River, room: F64, notes: [Text], flag: Fix? = none) -> Layout {
  grid = grid_of(river, max(2, ((room - 48.0) / usual_column).floor().to_int() else 2))
  (left, right) = (grid.gutter(is_right: false), grid.gutter(is_right: true))
  column_width = max(least_column, (room - left - right) / F64(grid.columns))
  width = left + column_width * F64(grid.columns) + right
  labels = List.filled_by(river.place_count(), place => Label {
    name: wrapped(river.name(place), (column_width - 8.0) / name_size),
    note: wrapped(notes[place], (column_width - 8.0) / note_size),
  })

  var ys = List.filled(labels.size, 0.0), sides = List.filled(labels.size, true), height = margin
  for row in grid.rows {
    // In a band that runs back, the branches leave upward.
    is_above = grid.bands[row[0]] % 2 == 0 or not row.any(place => grid.forks_in_band[place])
    label_side = label_gap + (row.map(place => labels[place].height()).max() else 0.0) + 10.0
    other_side = row.map(place => room_opposite(river, grid, place, flag)).max() else 0.0
    for place in row {
      (ys[place], sides[place]) =
        (height + if is_above { label_side } else { other_side }, is_above)
    }

    height += label_side + other_side
  }

  spots = List.filled_by(labels.size, place => {
    bend = grid.bend_before(river, place).map(nth => {
      out = bend_width * F64(nth + 1)
      if grid.bands[place] % 2 == 1 { width - right + out } else { left - out }
    })

    x = left + column_width * (F64(grid.column_of(place)) + 0.5)
    Spot { at: Point { x, y: ys[place] }, label: labels[place], is_above: sides[place], bend }
  })

  Layout { spots, width, height, column_width }
}

// The room that a place needs on the side that its label isn't on.
fn room_opposite(river: River, grid: Grid, place: Size, flag: Fix?) -> F64 {
  is_flagged = match flag {
    some(:at(flagged)) => flagged == place
    some(:along(hop, _)) => place == max(hop.from, hop.to)
      or (place == min(hop.from, hop.to) and grid.bands[hop.from] != grid.bands[hop.to])
    none => false
  }

  if is_flagged { 72.0 } else if river.place(place).fuel is not none { 46.0 } else { 24.0 }
}

// `rows` has the places of each, from the top. `bends` has, for each band, the places from which
// the river goes on into the next, from the innermost out. The other lists are by place.
data Grid {
  columns: Int,
  depths: List<Int>,
  bands: List<Int>,
  forks_in_band: List<Bool>,
  rows: List<List<Size>>,
  bends: List<List<Size>>,
}

fn grid_of(river: River, most_columns: Int) -> Grid {
  depths = per_place(river, _ => 1)
  lanes = lanes_of(river, per_place(river, reach => reach.km))
  length = (depths.max() else 0) + 1
  band_count = length.ceil_div(most_columns)
  columns = length.ceil_div(band_count)
  bands = depths.map(depth => depth / columns)

  var forks_in_band = List.filled(depths.size, false), goes_on = List.filled(depths.size, false)
  for index, reach in river.reaches {
    if bands[index + 1] != bands[reach.from] {
      goes_on[reach.from] = true
    } else if lanes[index + 1] != lanes[reach.from] {
      forks_in_band[reach.from] = true
    }
  }

  // A band that runs back has its lanes in the opposite order, so that no two bends cross.
  places = List.filled_by(depths.size, place => Size(place))
  row_keys = places.map(
    place => (bands[place], if bands[place] % 2 == 0 { lanes[place] } else { -lanes[place] })
  )
  var rows = List<List<Size>>(), bends = List.filled(band_count, List<Size>())
  for place in places.sorted_by(place => row_keys[place]) {
    if edit rows.last() is some(row) and row_keys[row[0]] == row_keys[place] {
      row.push(place)
    } else {
      rows.push([place])
    }

    if goes_on[place] { bends[bands[place]].insert(0, place) }
  }

  Grid { columns, depths, bands, forks_in_band, rows, bends }
}

fn Grid.column_of(self, place: Size) -> Int {
  step = @depths[place] % @columns
  if @bands[place] % 2 == 0 { step } else { @columns - 1 - step }
}

// The room at one side for the rivers that bend round there.
fn Grid.gutter(self, is_right: Bool) -> F64 {
  var most = 0
  for band, places in @bends {
    if (band % 2 == 0) == is_right { most = max(most, places.size) }
  }

  if most == 0 { margin } else { 2.0 * margin + bend_width * F64(most) }
}

// Which bend, from the innermost, leads to this place. It's none if none does.
fn Grid.bend_before(self, river: River, place: Size) -> Size? {
  if place == 0 { return none }
  from = river.reaches[place - 1].from
  @bends[@bands[from]].find(from)
}

// Adds up something about the reaches, along the way from the base to each place.
fn per_place(river: River, amount: fn(river.Reach) -> Int) -> List<Int> {
  var totals: List<Int> = [0]
  for reach in river.reaches { totals.push(totals[reach.from] + amount(reach)) }
  totals
}

// At each fork, the branch that goes furthest stays in its lane, and the others take those below.
fn lanes_of(river: River, kms: [Int]) -> List<Int> {
  var furthest: List<Int> = kms, ends = List.filled(kms.size, 0)
  for index, reach in reverse river.reaches {
    furthest[reach.from] = max(furthest[reach.from], furthest[index + 1])
    ends[reach.from] += max(1, ends[index + 1])
  }

  places = List.filled_by(river.reaches.size, index => index + 1)
  var lanes = List.filled(kms.size, 0)
  for fork in 0..kms.size {
    var lane = lanes[fork]
    branches = places.filter(place => river.reaches[place - 1].from == fork)
    for place in branches.sorted_by(place => -furthest[place]) {
      lanes[place] = lane
      lane += max(1, ends[place])
    }
  }

  lanes
}

// A stretch of river that runs across the map.
data Level { from: Point, to: Point }

// The meanders are only for looks, and die away at both ends.
fn Level.along(self, fraction: F64) -> Point {
  turn = fraction * (@to.x - @from.x).abs() / 13.0 + (@from.x + @from.y) / 50.0
  swing = (pi * fraction).sin() * min(1.0, (@to.x - @from.x).abs() / 140.0)
  Point { x: @from.x + (@to.x - @from.x) * fraction, y: @from.y + 8.0 * swing * turn.sin() }
}

fn Level.points(self) -> List<Point> { List.filled_by(81, step => @along(F64(step) / 80.0)) }

fn toward(from: F64, to: F64) -> F64 {
  if to > from { from + corner } else { from - corner }
}

// The stretch on which a reach arrives at `place`, and the one on which it leaves the place before,
// if it bends round in between.
fn Layout.levels(self, river: River, place: Size) -> (Level?, Level) {
  (from, to) = (@spots[river.reaches[place - 1].from].at, @spots[place].at)
  bend = @spots[place].bend else {
    start = if from.y == to.y { from } else { Point { x: toward(from.x, to.x), y: to.y } }
    return (none, Level { from: start, to })
  }

  x = toward(bend, to.x)
  (Level { from, to: Point { x, y: from.y } }, Level { from: Point { x, y: to.y }, to })
}

pub fn Layout.course(self, river: River, place: Size) -> List<Point> {
  (from, to) = (@spots[river.reaches[place - 1].from].at, @spots[place].at)
  (leaving, arriving) = @levels(river, place)
  if from.y == to.y { return arriving.points() }
  x = @spots[place].bend else from.x
  start = if leaving is some(level) {
    level.points() + rounded(level.to, Point { x, y: from.y }, Point { x, y: toward(from.y, to.y) })
  } else {
    [from]
  }

  start
    + rounded(Point { x, y: toward(to.y, from.y) }, Point { x, y: to.y }, arriving.from)
    + arriving.points()
}

fn rounded(from: Point, tip: Point, to: Point) -> List<Point> {
  List.filled_by(7, step => {
    (done, rest) = (F64(step) / 6.0, 1.0 - F64(step) / 6.0)
    Point {
      x: rest * rest * from.x + 2.0 * rest * done * tip.x + done * done * to.x,
      y: rest * rest * from.y + 2.0 * rest * done * tip.y + done * done * to.y,
    }
  })
}

// Where the length of the reach that leads to `place` is written, and whether the river runs to the
// right there.
pub fn Layout.milepost(self, river: River, place: Size) -> (Point, Bool) {
  (spot, runs_right) = (@spots[place], @levels(river, place).1.from.x < @spots[place].at.x)
  back = @column_width / 2.0 - if spot.bend is none { 0.0 } else { 26.0 }
  x = if runs_right { spot.at.x - back } else { spot.at.x + back }
  (Point { x, y: spot.at.y + if spot.is_above { -18.0 } else { 27.0 } }, runs_right)
}

// Where a point is drawn, and whether that row's labels are above it. It's always on a stretch that
// runs across the map, since only those have room for a flag.
pub fn Layout.pin(self, river: River, fix: Fix) -> (Point, Bool) {
  match fix {
    :at(place) => (@spots[place].at, @spots[place].is_above)
    :along(hop, km) => {
      (near, far) = (min(hop.from, hop.to), max(hop.from, hop.to))
      length = river.reach_of(hop).km
      share = F64(if hop.is_outward() { km } else { length - km }) / F64(length)
      match @levels(river, far) {
        (none, arriving) => (arriving.along(share), @spots[far].is_above)
        (some(leaving), _) if share < 0.5 => (leaving.along(2.0 * share), @spots[near].is_above)
        (some(_), arriving) => (arriving.along(2.0 * share - 1.0), @spots[far].is_above)
      }
    }
  }
}

pub fn Point.text(self) -> Text { "{@x.to_fixed(1)},{@y.to_fixed(1)}" }

pub fn polyline(points: [Point]) -> Text { points.map(point => point.text()).join(" ") }
