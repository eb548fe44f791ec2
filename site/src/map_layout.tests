import ./rules/fixtures { small_trip }
import ./rules/river { Hop, Km, Place, Reach }

data Area { left: F64, top: F64, right: F64, bottom: F64 }

fn Area.overlaps(self, other: Area) -> Bool {
  @left < other.right and other.left < @right and @top < other.bottom and other.top < @bottom
}

fn around(at: Point, radius: F64) -> Area {
  Area { left: at.x - radius, top: at.y - radius, right: at.x + radius, bottom: at.y + radius }
}

// All the room that the place's label may take.
fn label_area(layout: Layout, spot: Spot) -> Area {
  (half, height) = (layout.column_width / 2.0 - 4.0, spot.label.height())
  top = if spot.is_above { spot.at.y - label_gap - height } else { spot.at.y + label_gap }
  Area { left: spot.at.x - half, top, right: spot.at.x + half, bottom: top + height }
}

fn river_of(picks: [(u8, Km)]) -> River {
  var drawn = River { ..small_trip().river, reaches: [] }
  for (from, km) in picks {
    // Half of them go on from the place before, so that some rivers are long.
    drawn.reaches.push(Reach {
      from: if from < 128 { drawn.reaches.size } else { from % drawn.place_count() },
      to: Place { name: "Place ".repeat(1 + km % 9) },
      km,
      current: 1,
      heading: :upstream,
    })
  }

  drawn
}

test "however the river branches, no label leaves the map, or meets a place, a label or the water" (
  picks: List<(u8, Km)>,
  spare: u8,
) {
  drawn = river_of(picks)
  layout = lay_out(drawn, 260.0 + 4.0 * F64(spare), List.filled(drawn.place_count(), "Night 1"))
  courses = List.filled_by(picks.size, index => layout.course(drawn, index + 1))
  for i, spot in layout.spots {
    label = label_area(layout, spot)
    expect label.left > 0.0 and label.right < layout.width
    expect label.top > 0.0 and label.bottom < layout.height
    for other in layout.spots { expect not label.overlaps(around(other.at, 21.0)) }
    for other in layout.spots[..i] {
      expect not label.overlaps(label_area(layout, other))
      expect not around(spot.at, 21.0).overlaps(around(other.at, 21.0))
    }

    for index, course in courses {
      is_its_own = i == index + 1 or i == drawn.reaches[index].from
      for step in 1..course.size {
        (a, b) = (course[step - 1], course[step])
        water = Area {
          left: min(a.x, b.x) - 5.0,
          top: min(a.y, b.y) - 5.0,
          right: max(a.x, b.x) + 5.0,
          bottom: max(a.y, b.y) + 5.0,
        }

        expect not water.overlaps(label)
          and (is_its_own or not water.overlaps(around(spot.at, 21.0)))
      }
    }
  }
}

test "one long river bends to fit its room, and every point of it is pinned to its water" {
  drawn = river_of(List.filled(14, (u8(0), Km(10))))
  room = each(302.0, 680.0, 1130.0)
  layout = lay_out(drawn, room, List.filled(15, ""))
  expect layout.width.round() == room
  for place in 1..15 {
    (hop, course) = (Hop { from: place - 1, to: place }, layout.course(drawn, place))
    var reached = 0
    for km in 1..10 {
      (at, _) = layout.pin(drawn, :along(hop, km))
      expect at == layout.pin(drawn, :along(hop.reversed(), 10 - km)).0
      step = course.find_where(point => around(point, 0.5).overlaps(around(at, 0.5)))
      expect step is some(further) and further > reached
      reached = step else 0
    }
  }
}
