// The order in which calls came. A watch keeps them in the order in which they were logged.
import ./calls { Call }

pub fn whole_minutes(at: Moment) -> Int {
  claim result * 60_000 <= at.ms() < (result + 1) * 60_000

  at.ms().floor_div(60_000)
}

// Whether a call came before one that was logged ahead of it. One that was logged as it came never
// did, whatever has been done to the device's clock.
pub fn came_before(call: Call, logged_ahead: Call) -> Bool {
  call.logged_at is not none and whole_minutes(call.at) < whole_minutes(logged_ahead.at)
}

// This holds unless the device's clock was set back between two calls.
spec fn is_clock_steady(calls: [Call]) -> Bool {
  every index, call in calls {
    call.logged_at is not none
      or every ahead in 0..index { whole_minutes(calls[ahead].at) <= whole_minutes(call.at) }
  }
}

// Whether one call came in an earlier minute than another, or else was logged first in the same.
spec fn is_earlier(calls: [Call], one: Int, other: Int) -> Bool {
  0 <= one < calls.size
    and 0 <= other < calls.size
    and (whole_minutes(calls[one].at) < whole_minutes(calls[other].at)
      or (whole_minutes(calls[one].at) == whole_minutes(calls[other].at) and one < other))
}

// The calls' positions, from the first that came to the latest.
pub fn in_order(calls: [Call]) -> List<Size> {
  claim result.size == calls.size and every index in result { index < calls.size }
  claim every index in 0..calls.size { result.has(index) }
  claim if is_clock_steady(calls) {
    every later in 0..result.size {
      every earlier in 0..later { is_earlier(calls, result[earlier], result[later]) }
    }
  }

  // A watch that was saved before a time could be entered keeps its order, whatever its times are.
  claim if every call in calls { call.logged_at is none } {
    every place, index in result { index == place }
  }

  var order = List<Size>()
  for index, call in calls {
    invariant order.size == index and every placed in order { placed < index }

    var place = order.size
    while place > 0 and came_before(call, calls[order[place - 1]]) { place -= 1 }

    // The call follows the one at which the loop stopped, and so all that are before that one.
    prove if is_clock_steady(calls) and place > 0 { is_earlier(calls, order[place - 1], index) }

    order.insert(place, index)
  }

  order
}

pub fn latest(calls: [Call]) -> Call? {
  claim (result is none) == calls.is_empty()
  claim if result is some(found) and is_clock_steady(calls) {
    any index, call in calls {
      call == found
        and every other in 0..calls.size { other == index or is_earlier(calls, other, index) }
    }
  }

  calls[try in_order(calls).last()]
}
