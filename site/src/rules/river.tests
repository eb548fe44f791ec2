const manaus = Position { latitude: -3.119, longitude: -60.0217 }
const fork = Position { latitude: -3.5, longitude: -61 }

fn reach(from: Size, to: Place, km: Km, heading: Heading) -> Reach {
  Reach { from, to, km, current: 3, heading }
}

// The base leads to a fork, which has a plot on each branch.
fn forked() -> River {
  River {
    base_name: "Base",
    base_position: manaus,
    reaches: [
      reach(0, Place { name: "Fork", position: fork }, 40, :downstream),
      reach(1, Place { name: "North" }, 25, :upstream),
      reach(1, Place { name: "South" }, 10, :upstream),
    ],
  }
}

test "the way from one branch to another goes by the fork" {
  expect forked().path(2, 3) == [Hop { from: 2, to: 1 }, Hop { from: 1, to: 3 }]
  expect forked().path(0, 3) == [Hop { from: 0, to: 1 }, Hop { from: 1, to: 3 }]
  expect forked().path(2, 2).is_empty()
}

test "a reach that's upstream on the way out is downstream on the way home" {
  river = forked()
  expect river.path(0, 2).map(hop => river.heading_of(hop)) == [:downstream, :upstream]
  expect river.path(2, 0).map(hop => river.heading_of(hop)) == [:downstream, :upstream]
  expect river.heading_of(Hop { from: 1, to: 0 }) == :upstream
}

test "distances and positions follow the way home" {
  expect [0, 1, 2, 3].map(place => forked().km_from_base(place)) == [0, 40, 65, 50]
  expect forked().position_near(3) == fork and forked().position_near(0) == manaus
}

test "a saved river that runs in a circle isn't loaded" {
  saved = json.encode(forked())
  expect json.try_decode<River>(saved) == forked()
  expect json.try_decode<River>(saved.replace(`"from":0`, `"from":2`)) is none
}
