const tanks = Tanks { capacity: 100, start: 80, reserve: 20 }

test "only what fits is taken on" {
  steps = [Step { burn: 30 }, Step { confirmed: 70, burn: 45 }]
  expect levels(tanks, steps, :stops_empty) == [
    Level { taken_on: 0, departure: 80, arrival: 50 },
    Level { taken_on: 50, departure: 100, arrival: 55 },
  ]
}

test "a start that's more than the containers hold isn't counted" {
  overfilled = Tanks { ..tanks, start: 500 }
  expect levels(overfilled, [Step { burn: 10 }], :stops_empty)[0].departure == 100
}

test "unconfirmed fuel can't save a trip" {
  steps = [Step { burn: 40 }, Step { unconfirmed: 60, burn: 40 }]
  expect levels(tanks, steps, :stops_stocked)[1].arrival == 60
  expect levels(tanks, steps, :stops_empty)[1].arrival == 0
  expect first_shortfall(tanks, 80, steps) == 1
}

test "the reserve may be reached, but not dipped into, even just before a fuel stop" {
  expect first_shortfall(tanks, 80, [Step { burn: 60 }]) is none
  expect first_shortfall(tanks, 80, [Step { burn: 61 }, Step { confirmed: 90, burn: 1 }]) == 0
}

test "the least fuel needed allows for confirmed stops, and for the containers' size" {
  expect least_needed(tanks, []) == 20
  expect least_needed(tanks, [Step { burn: 30 }, Step { confirmed: 25, burn: 40 }]) == 65
  expect least_needed(tanks, [Step { burn: 30 }, Step { confirmed: 900, burn: 40 }]) == 50
  expect least_needed(tanks, [Step { confirmed: 900, burn: 81 }]) is none
}

test "the shortfall is on the first leg that shows less than the reserve" (
  sizes: (u8, u8, u8),
  legs: List<(u8, u8, u8)>,
) {
  drawn = Tanks { capacity: sizes.0, start: sizes.1, reserve: sizes.2 }
  steps = legs.map(leg => Step { confirmed: leg.0, unconfirmed: leg.1, burn: leg.2 })
  shown = levels(drawn, steps, :stops_empty).find_where(level => level.arrival < drawn.reserve)
  expect first_shortfall(drawn, drawn.loaded(), steps) == shown
}
