import time
import ./fixtures { checking_in, small_trip, watching }
import ./plan { Plan, clock_at }
import ./sun { Zone }

test "a silent team is late when its check-in is due, and overdue when the grace has run out" {
  // Every check-in is due at 18:00, which is minute 1080, and is overdue two hours later.
  nightly = check_ins(small_trip())
  seen = [-9999, 1079, 1080, 1199, 1200, 999_999].map(now => status_at(nightly, 0, now))
  expect seen == [:waiting(0), :waiting(0), :late(0), :late(0), :overdue(0), :overdue(0)]
  expect status_at(nightly, 1, 1200) == :waiting(1)
  expect status_at(nightly, 3, 999_999) == :home
}

test "the alarm goes up at the right instant in each zone, and a call puts it off for a day" {
  // That's 20:00 on the plan's clock.
  (zone, utc) = each(
    (Zone.eastern, "2027-02-11T23:00:00Z"),
    (Zone.central, "2027-02-12T00:00:00Z"),
    (Zone.western, "2027-02-12T01:00:00Z"),
  )
  deadline = time.parse(utc) else panic("not a time")
  var trip = Plan { ..small_trip(), zone }
  for edit day in trip.days { day.departure = clock_at(8, 0) }
  var kept = watching(trip)
  expect (status_of(kept, deadline - 1ms), status_of(kept, deadline)) == (:late(0), :overdue(0))
  expect kept.log(checking_in(trip, 0, deadline))
  expect (status_of(kept, deadline + 24h - 1ms), status_of(kept, deadline + 24h))
    == (:late(1), :overdue(1))
  expect status_of(kept, deadline + 24h * 36_500) == :overdue(1)
}
