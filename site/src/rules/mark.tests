import ./calls { Report }
import ./fixtures { checking_in, march, march_trip, watching }

test "a search only begins at the mark if that's the latest call, and no planned check-in" {
  var kept = watching(march_trip())
  expect latest_mark(kept, true) is none
  expect kept.log(checking_in(march_trip(), 0, march(0, 19)))
  expect latest_mark(kept, true) == Mark { fix: :at(1), kind: :latest_call }
  expect kept.log(Report { at: march(1, 9), point: :at("Plot") })
  expect latest_mark(kept, false) == Mark { fix: :at(2), kind: :latest_call }
  expect latest_mark(kept, true) == Mark { fix: :at(2), kind: :begin_here }
  expect kept.log(Report { at: march(1, 10), note: "Up a creek" })
  expect latest_mark(kept, true) == Mark { fix: :at(2), kind: :earlier_call }
}
