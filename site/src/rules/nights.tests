import ./fixtures { small_trip }

test "a working day ends where the day before did" {
  found = check_ins(small_trip())
  expect found.map(it => (it.woke_at, it.place)) == [(0, 2), (2, 2), (2, 0)]
  expect found.map(it => it.is_working_day()) == [false, true, false]
}

test "a contact who is gone or has no name is nobody" {
  var trip = small_trip()
  trip.contacts[1].name = " \u{a0}"
  trip.days[1].contact_id = 2
  trip.days[2].contact_id = 7
  expect check_ins(trip).map(it => it.contact?.name else "nobody") == ["Marta", "nobody", "nobody"]
}

test "the overdue time is on the plan's clock, and can fall after midnight" {
  trip = Plan { ..small_trip(), grace_minutes: 420 }
  second = check_ins(trip)[1]
  expect "{trip.moment(second.day, second.due)}" == "2027-02-12T22:00:00.000Z"
  expect "{trip.moment(second.day, second.overdue)}" == "2027-02-13T05:00:00.000Z"
}
