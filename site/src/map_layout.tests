import ./rules/fixtures { small_trip }
import ./rules/river { Km, Place, Reach }

test "however the river branches, no two places overlap or leave the map" (picks: List<(u8, Km)>) {
  var drawn = River { ..small_trip().river, reaches: [] }
  for (from, km) in picks {
    to = Place { name: "Place" }
    drawn.reaches.push(Reach {
      from: from % drawn.place_count(),
      to,
      km,
      current: 1,
      heading: :upstream,
    })
  }

  layout = lay_out(drawn)
  for i, spot in layout.spots {
    expect 0.0 < spot.at.x < layout.width and 0.0 < spot.at.y < layout.height
    for other in layout.spots[..i] {
      expect other.lane != spot.lane or (other.at.x - spot.at.x).abs() >= least_gap
    }
  }
}
