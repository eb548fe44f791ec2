import ./fixtures { march, march_trip, the_bend, watching }

test "a logged call says whether it's the check-in, and where it came from" {
  var kept = watching(march_trip())
  (point, check_in, purpose) = each<(CallPoint?, Size?, Purpose)>(
    (:at("Village"), 0, :planned_check_in(0)),
    (the_bend(), 0, :check_in_from_elsewhere(0)),
    (none, 0, :check_in_from_elsewhere(0)),
    (:at("Village"), none, :not_a_check_in),
    (none, none, :not_a_check_in),
  )
  expect kept.log(Report { at: march(0, 19), point, note: "Camped", check_in })
  expect kept.calls[0].purpose() == purpose
  expect kept.calls[0].origin() == (point.map(it => Origin.point(it)) else :only_a_note)
}

test "a check-in that was saved before calls had a point isn't taken for a note" {
  call = Call { day: 2, at: march(2, 19), note: "All well" }
  expect call.purpose() == :planned_check_in(2) and call.origin() == :planned_place(2)
}
