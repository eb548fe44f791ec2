fn is_near(minute: Int, hour: Int, past: Int) -> Bool { (minute - hour * 60 - past).abs() <= 2 }

// The expected times were worked out separately, by the sunrise equation in Meeus's form.
test "sunrise and sunset agree with another method, across the basin and the year" {
  manaus = Position { latitude: -3.119, longitude: -60.0217 }
  puerto_maldonado = Position { latitude: -12.5933, longitude: -69.1891 }
  belem = Position { latitude: -1.4558, longitude: -48.4902 }
  for (position, zone, date, rise, set) in [
    (manaus, Zone.central, "2027-02-11", (6, 8), (18, 21)),
    (manaus, Zone.central, "2027-11-03", (5, 37), (17, 50)),
    (puerto_maldonado, Zone.western, "2027-06-21", (5, 57), (17, 20)),
    (puerto_maldonado, Zone.western, "2027-12-21", (5, 9), (18, 1)),
    (belem, Zone.eastern, "2027-03-20", (6, 18), (18, 25)),
  ] {
    found = daylight(position, time.Date.parse(date) else panic("not a date"), zone)
    expect is_near(found.sunrise, rise.0, rise.1)
    expect is_near(found.sunset, set.0, set.1)
  }
}

test "every day in the basin has 10 to 14 hours of light" (
  position: Position,
  date: time.Date,
  zone: Zone,
) {
  found = daylight(position, date, zone)
  expect 600 <= found.sunset - found.sunrise <= 840
}
