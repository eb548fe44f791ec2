import ./calls { Report }
import ./fixtures {
  checking_in, day_to, march, march_trip, small_trip, the_bend, trip_with_stop, watching,
}
import ./river { FuelStop }

fn places(found: Search) -> List<Size> { [found.begin_at] + found.legs.map(leg => leg.run.hop.to) }

test "a search follows the day's route from the place of the night before" {
  checked = review.review(small_trip())
  expect places(search(checked, 0, 0)) == [0, 1, 2]
  expect places(search(checked, 1, 1)) == [2]
  expect places(search(checked, 2, 2)) == [2, 1, 0]
  expect search(checked, 2, 2).legs.sum(leg => leg.km) == 90
}

test "after several silent days, it begins where the team was last heard from" {
  var trip = small_trip()
  trip.days = [day_to(1, 1), day_to(2, 2), day_to(3, 1), day_to(4, 0)]
  expect places(search(review.review(trip), 1, 2)) == [1, 2, 1]
}

test "an unconfirmed stop is named once, and only on the days that count on it" {
  checked =
    review.review(trip_with_stop(120, FuelStop { outward: 9, homeward: 9, is_confirmed: false }))
  expect search(checked, 0, 2).doubtful == [1]
  expect search(checked, 1, 1).doubtful == []
}

test "a boat can drift from the start of the day until it's overdue" {
  var trip = small_trip()
  trip.river.reaches[1].current = 5.5

  // That's 13 hours, from 07:00 to 20:00, at 5.5 km/h.
  checked = review.review(trip)
  expect drift_km(trip, checked, search(checked, 0, 0), 1200) == 72
  expect drift_km(trip, checked, search(checked, 1, 1), 1440 + 1200) == 0
}

test "a search takes in each new day from midnight, until the trip's last" {
  checked = review.review(small_trip())
  expect [1200, 1439, 1440, 2880, 99_999].map(now => last_day_to_search(checked, 0, now))
    == [0, 0, 1, 2, 2]
}

test "a search goes back to the last call from a planned camp" {
  var trip = small_trip()
  trip.days = [day_to(1, 1), day_to(2, 2), day_to(3, 1), day_to(4, 0)]
  (off_plan, route) = each(
    ([false, false, false], "1 0"),
    ([true, true, false], "1 0"),
    ([false, true, true], "1 2 1 0"),
    ([true, false, true], "2 1 0"),
  )
  var kept = watching(trip)
  for day, is_off_plan in off_plan {
    expect kept.log(checking_in(trip, day, trip.moment(day, 1080), is_off_plan))
  }

  found = search_for(kept, review.review(trip), 3 * 1440 + 1200) else panic("a search is on")
  expect places(found).map(place => "{place}").join(" ") == route
  expect found.stray?.note == if off_plan[2] { some("Call 2") } else { none }
}

test "a search goes by the call that came last, whichever was logged last" {
  trip = small_trip()
  (minute, stray) = each<(Int, Text?)>((1079, none), (1081, "Adrift"))
  check_in = checking_in(trip, 0, trip.moment(0, 1080))
  other = Report { at: trip.moment(0, minute), note: "Adrift" }
  var kept = watching(trip)
  for report in each([check_in, other], [other, check_in]) {
    expect kept.log(Report { ..report, logged_at: trip.moment(1, 480) })
  }

  found = search_for(kept, review.review(trip), 1440 + 1200) else panic("a search is on")
  expect found.stray?.note == stray and found.begin_at == 2
}

test "a search is on from the minute that the team is overdue, or calls for help" {
  (trip, needs_help) = (march_trip(), each(false, true))
  var kept = watching(trip)
  expect kept.log(Report { at: march(0, 11), point: the_bend(), needs_help })
  expect [1259, 1260].map(now => search_for(kept, review.review(trip), now) is not none)
    == [needs_help, true]
}

test "a homecoming that came before a call for help leaves its search as it was" {
  (checked, now) = (review.review(march_trip()), 2 * 1440)
  var kept = watching(march_trip(), 1)
  expect kept.log(Report { at: march(1, 11), point: :at("Base"), needs_help: true })
  before = search_for(kept, checked, now) else panic("a search is on")
  is_earlier = each(true, false)
  expect kept.log(Report {
    at: march(1, if is_earlier { 10 } else { 11 }),
    logged_at: march(1, 12),
    point: :at("Base"),
    needs_help: each(false, true),
    is_home_for_good: true,
  })

  expect search_for(kept, checked, now) == if is_earlier { some(before) } else { none }
}
