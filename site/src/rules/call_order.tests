import ./fixtures { march }

fn second(count: Int) -> Moment { march(0, 0) + 1s * count }

fn left_blank(at: Int) -> Call { Call { day: 0, at: second(at), note: "" } }

fn entered(at: Int) -> Call { Call { ..left_blank(at), logged_at: second(max(at, 9000)) } }

test "of two calls in the same minute, the one logged later is the later" {
  expect in_order([left_blank(119), entered(60)]) == [0, 1]
  expect in_order([left_blank(120), entered(60)]) == [1, 0]
  expect in_order([entered(120), entered(60), entered(120), entered(60)]) == [1, 3, 0, 2]
  expect in_order([]) == [] and latest([]) is none
}

test "a call that's dated by a clock that was fast doesn't stay the latest" {
  calls = [left_blank(6000), left_blank(60), entered(120), entered(0)]
  expect in_order(calls) == [3, 0, 1, 2] and latest(calls) == entered(120)
}

test "while the clock runs forward, the order is a stable sort by minute" (steps: List<(u8, u8?)>) {
  var calls = List<Call>(), now = 0
  for (seconds, minutes_ago) in steps {
    now += seconds
    calls.push(
      if minutes_ago is some(ago) { entered((now / 60 - ago % 8) * 60) } else { left_blank(now) }
    )
  }

  expect in_order(calls).map(index => calls[index])
    == calls.sorted_by(call => call.at.round_down(1m))
}
