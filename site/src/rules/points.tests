import ./fixtures { march_trip, the_bend }
import ./river { Place }
import ./river_edits { with_stop_before }

const first_leg = Hop { from: 0, to: 1 }

fn along_first_leg(km: Int) -> CallPoint? { point_along(march_trip().river, first_leg, km) }

test "a leg's ends are its places, and there's no point beyond them" {
  expect along_first_leg(60) == the_bend()
  expect along_first_leg(0) == :at("Base") and along_first_leg(100) == :at("Village")
  expect along_first_leg(-1) is none and along_first_leg(101) is none
}

test "a point can be counted from either end of its leg" {
  river = march_trip().river
  homeward = point_along(river, first_leg.reversed(), 40) else panic("it's on the leg")
  expect locate(river, the_bend()) == :along(first_leg, 60)
  expect locate(river, homeward) == :along(first_leg.reversed(), 40)
}

test "a point goes by its names, when the places are renumbered or respelled" {
  var river = with_stop_before(march_trip(), 2, Place { name: "Beach" }, 10).river
  river.reaches[0].to.name = "VILLAGE"
  expect locate(river, :at("Plot")) == :at(3) and locate(river, the_bend()) == :along(first_leg, 60)
}

test "a point is lost when its place is gone, or its leg's ends or length have changed" {
  var trip = march_trip()
  match each(0..4) {
    0 => trip.river.reaches[0].km = 110
    1 => trip.river.reaches[0].to.name = "Town"
    2 => trip.river.base_name = "Station"
    else => {
      trip = with_stop_before(trip, 1, Place { name: "Beach" }, 10)
      trip.river.reaches[1].km = 100
    }
  }

  expect locate(trip.river, the_bend()) is none and locate(trip.river, :at("Lake")) is none
}

test "a name that two places share means neither" {
  var river = march_trip().river
  river.reaches[1].to.name = "Village"
  expect locate(river, :at("Village")) is none and locate(river, the_bend()) is none
}
