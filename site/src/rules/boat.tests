const boat = Boat { name: "Test", light_speed: 24, laden_speed: 16, max_load: 800, burn_rate: 9.5 }

test "a load slows the boat evenly, and an overload slows it further" {
  expect [0, 1, 400, 800, 1000].map(load => boat.water_speed(load)) == [240, 239, 200, 160, 140]
}

test "a laden speed above the light one is never used" {
  expect Boat { ..boat, laden_speed: 30 }.water_speed(800) == 240
}

test "the current is against the boat upstream, and with it downstream" {
  expect boat.pace(400, 5, :upstream) == 150
  expect boat.pace(400, 5, :downstream) == 250
  expect boat.pace(400, 20, :upstream) is none
}

test "time and fuel are rounded up" {
  expect minutes_for(30, 150) == 120 and minutes_for(31, 250) == 75
  expect boat.liters_for(120) == 19 and boat.liters_for(121) == 20
}
