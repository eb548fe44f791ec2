import json
import ./calls { Report }
import ./fixtures { checking_in, day_to, march, march_trip, on_file, watching }
import ./river { Place }
import ./river_edits { with_stop_before }

// The March trip's watch. Each call has its day, and whether it came from somewhere else.
fn heard(calls: [(Size, Bool)]) -> Watch {
  var kept = watching(march_trip())
  for (day, is_off_plan) in calls {
    _ = kept.log(checking_in(march_trip(), day, march(day, 19), is_off_plan))
  }

  expect kept.calls.size == calls.size
  kept
}

// The March trip with other days. 0 is Base, 1 is Village and 2 is Plot.
fn camping_at(places: [Size]) -> Plan {
  Plan { ..march_trip(), days: List.filled_by(places.size, id => day_to(id, places[id])) }
}

test "the first day and the clock have to stay, and each obstacle is given" {
  trip = march_trip()
  expect obstacles(heard([]), trip) == []
  expect obstacles(heard([]), Plan { ..trip, start: trip.date_of(1) }) == [:first_day_changed]
  expect obstacles(heard([]), Plan { ..trip, zone: :western }) == [:clock_changed]
  expect obstacles(heard([(2, false)]), Plan { ..camping_at([1, 0]), zone: :western })
    == [:clock_changed, :night_changed(1, "Plot", "Base"), :no_check_in_left]
}

test "every night up to the last call from a planned place has to stay, called from or not" {
  later = camping_at([1, 1, 2, 1, 0])
  moved: List<Obstacle> = [:night_changed(1, "Plot", "Village")]
  expect obstacles(heard([(1, false)]), later) == moved
  expect obstacles(heard([(2, false)]), later) == moved
  expect obstacles(heard([(1, true), (2, false), (3, true)]), later) == moved
  expect obstacles(heard([(0, false), (1, true)]), later) == []
}

test "a night's place goes by its name, and not by its number" {
  kept = heard([(1, false)])
  expect obstacles(kept, with_stop_before(march_trip(), 1, Place { name: "Beach" }, 10)) == []
  var renamed = march_trip()
  renamed.river.reaches[1].to.name = "PLOT"
  expect obstacles(kept, renamed) == []
  renamed.river.reaches[1].to.name = "Lake"
  expect obstacles(kept, renamed) == [:night_changed(1, "Plot", "Lake")]
}

test "a trip can't be cut back to a day that's been answered, from wherever" {
  kept = heard([(0, false), (2, true)])
  expect obstacles(kept, camping_at([1, 2, 0])) == [:no_check_in_left]
  expect amended(kept, on_file(camping_at([1, 2, 0]))) is none
  expect amended(kept, on_file(camping_at([1, 2, 1, 0])))?.answered() == 3
}

test "a team that's home can't be sent out again by an amendment" {
  expect obstacles(heard([(4, false)]), camping_at([1, 2, 2, 1, 0, 1, 0])) == [:team_is_home]
}

test "a late team's calls don't answer the night that's then added, however often it's amended" {
  var kept = heard([(3, false), (4, true), (4, true)])
  longer = camping_at([1, 2, 2, 1, 1, 0])
  for trip in [longer, march_trip(), longer] {
    kept =
      json.decode<Watch>(json.encode(amended(kept, on_file(trip)) else panic("it can be amended")))
    expect kept.calls.size == 3 and kept.answered() == 4
  }

  expect kept.log(checking_in(longer, 4, longer.moment(4, 18 * 60), is_off_plan: true))
  expect kept.answered() == 5
  for _ in 0..2 {
    kept.take_back_last_call()
    expect kept.answered() == 4
  }
}

type Step = call(days_on: u8, is_off_plan: Bool) | ring(day: u8) | amend(last_day: u8) | take_back

// The model notes how many check-ins stood answered after each call, as it was logged.
test "calls, amendments and calls taken back match a model" (steps: List<Step>) {
  var kept = watching(camping_at([1, 1, 0])), answered = List<Int>(), days = 3
  for step in steps {
    so_far = answered.last() else 0
    match step {
      :call(days_on, is_off_plan) if so_far < days => {
        day = min(so_far + days_on % 2, days - 1)
        expect kept.log(checking_in(kept.filed.plan, day, march(day, 18), is_off_plan))
        answered.push(if is_off_plan and day == days - 1 { day } else { day + 1 })
      }
      :call(_, _) => {}
      :ring(day) => {
        is_logged = kept.log(Report { at: march(day, 18), point: :at("Base") })
        expect is_logged == (so_far < days)
        if is_logged { answered.push(so_far) }
      }
      :amend(last_day) => {
        nights = List.filled(1 + last_day % 6, Size(1))
        after = amended(kept, on_file(camping_at(nights + [0])))
        expect (after is not none) == (so_far < days and so_far <= nights.size)
        if after is some(next) {
          (kept, days) = (json.decode<Watch>(json.encode(next)), nights.size + 1)
        }
      }
      :take_back => {
        kept.take_back_last_call()
        _ = answered.pop()
      }
    }

    expect kept.calls.size == answered.size and kept.answered() == (answered.last() else 0)
  }
}
