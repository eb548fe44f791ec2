import ./calls { Report }
import ./fixtures { march, march_trip, stocked_march_trip, the_bend, watching }
import ./points { CallPoint, PartWay }
import ./river { FuelStop, Liters }

fn advised(take kept: Watch, report: Report) -> Advice {
  expect kept.log(report)
  advice_for(kept) else panic("there's advice")
}

fn from(point: CallPoint, at: Moment, liters: Liters = 205) -> Report {
  Report { at, point, liters }
}

// As in "113: 40 + 30", for the least liters and the fuel that's counted on.
fn summary(way: Way) -> Text {
  offers = way.stages.filter(stage => stage.offered > 0).map(stage => "{stage.offered}")
  "{way.least else -1}: {offers.join(" + ")}".trim()
}

fn ways_of(advice: Advice) -> List<Text> { [summary(advice.going_on), summary(advice.going_home)] }

test "the advice changes at the very liter that each way takes" {
  (liters, decision) = each<(Liters, Decision)>(
    (240, :carry_on),
    (183, :carry_on),
    (182, :turn_back),
    (59, :turn_back),
    (58, :no_safe_way),
    (0, :no_safe_way),
  )
  advice = advised(watching(march_trip()), from(the_bend(), march(0, 11), liters))
  expect advice.decision == decision and ways_of(advice) == ["183:", "59:"]
}

test "a point gives the same advice from either end of its leg" {
  point = CallPoint.along(PartWay { from: "Village", to: "Base", length: 100, km: 40 })
  expect ways_of(advised(watching(march_trip()), from(point, march(0, 11)))) == ["183:", "59:"]
}

test "confirmed fuel counts once the boat has left the call's point, on the day planned" {
  trip = stocked_march_trip(true)
  expect ways_of(advised(watching(trip), from(the_bend(), march(0, 11)))) == ["113: 40 + 30", "59:"]
  at_village = Report { ..from(:at("Village"), march(0, 19)), check_in: 0 }
  expect ways_of(advised(watching(trip), at_village)) == ["131: 30", "75:"]

  past = from(:along(PartWay { from: "Village", to: "Plot", length: 90, km: 30 }), march(1, 9))
  expect ways_of(advised(watching(trip, 1), past)) == ["114: 30", "57: 30"]
  expect ways_of(advised(watching(stocked_march_trip(false), 1), past)) == ["144:", "87:"]
}

test "that day's engine time and samples count in full, until its check-in" {
  var trip = march_trip()
  (trip.days[2].engine_hours, trip.days[2].samples) = (1, 200)
  noon = advised(watching(trip, 2), from(:at("Plot"), march(2, 12), 120))
  expect noon.decision == :turn_back and ways_of(noon) == ["128:", "117:"]
  evening =
    advised(watching(trip, 2), Report { ..from(:at("Plot"), march(2, 19), 120), check_in: 2 })
  expect evening.decision == :carry_on and ways_of(evening) == ["117:", "117:"]
}

test "a camp's fuel isn't added to what the team will leave it with, even after its engine time" {
  var trip = march_trip()
  trip.days[2].engine_hours = 1
  trip.river.reaches[1].to.fuel = FuelStop { outward: 20, homeward: 50, is_confirmed: true }
  expect ways_of(advised(watching(trip, 2), from(:at("Plot"), march(2, 8)))) == ["122:", "111:"]
}

test "no amount would do for a way that takes more than the containers hold" {
  var trip = march_trip()
  trip.days[0].destination = none
  trip.days[1].destination = 1
  trip.days[2].destination = 2

  // The team is at Plot on a day that it was to spend at Base, so going on takes 76 + 181 + 35 L.
  advice = advised(watching(trip), from(:at("Plot"), march(0, 11), 240))
  expect advice.going_on.least is none and advice.decision == :turn_back
}

test "arriving on the minute of sunset or the check-in gets no warning" {
  sunset = march_trip().daylight(0, 1).sunset
  (minute, is_after_sunset, is_after_check_in) = each(
    (13 * 60, false, false),
    (sunset, false, false),
    (sunset + 1, true, false),
    (1140, true, false),
    (1141, true, true),
    (1500, true, true),
  )
  expect advised(watching(march_trip()), from(the_bend(), march(0, 0, minute - 120))).arrival
    == Arrival { minute, is_after_sunset, is_after_check_in }
}

test "a team that's a day behind spends the usual time at a stop that it has yet to pass" {
  trip = stocked_march_trip(each(false, true))

  // It's 120 minutes to Village, 30 there, and 269 on to Plot.
  expect advised(watching(trip, 1), from(the_bend(), march(1, 8))).arrival?.minute == 480 + 419
  expect advised(watching(trip, 1), from(:at("Village"), march(1, 8))).arrival?.minute == 480 + 269
}

test "the advice is for the call that came last, and its arrival counts from when it came" {
  var kept = watching(march_trip())
  late = Report { ..from(the_bend(), march(0, 11), 100), logged_at: march(0, 15, 30) }
  expect advised(kept, late).arrival?.minute == 13 * 60
  expect kept.log(from(:at("Village"), march(0, 15), 185))
  expect advised(kept, late).decision == :carry_on
  expect advised(kept, Report { ..late, at: march(0, 15) }).decision == :turn_back
}

test "that day is the later of the next unanswered check-in's and the call's, up to the last" {
  (answered, at, day) = each(
    (0, march(0, -1), 0),
    (1, march(0, 23, 59), 1),
    (1, march(1, 23, 59), 1),
    (1, march(2, 0), 2),
    (1, march(4, 0), 4),
    (1, march(36_500, 0), 4),
  )
  expect advised(watching(march_trip(), answered), from(the_bend(), at)).day == day
}

test "there's no time of arrival for a call before that day, or after the trip's last" {
  at = each(march(0, 23, 59), march(5, 0))
  expect advised(watching(march_trip(), 1), from(the_bend(), at)).arrival is none
}

test "there's no advice without both a point and liters in the latest call, or once it's home" {
  var kept = watching(march_trip())
  expect advice_for(kept) is none
  expect kept.log(from(the_bend(), march(0, 11))) and advice_for(kept) is not none
  expect kept.log(
    each(
      Report { at: march(0, 12), point: the_bend() },
      Report { at: march(0, 12), note: "In a creek", liters: 200 },
      Report { ..from(:at("Base"), march(0, 12)), is_home_for_good: true },
    )
  )
  expect advice_for(kept) is none
}
