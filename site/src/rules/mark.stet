// Which call the office's map marks, and what its flag says.
import ./call_order { in_order }
import ./points { Fix, locate }
import ./watch { Watch }

pub table MarkKind | label: Str {
  begin_here       | "Begin here"
  latest_call      | "Latest call"
  earlier_call     | "Earlier call"
}

pub data Mark { fix: Fix, kind: MarkKind }

// The latest point that a call gave, unless an amendment has done away with it.
pub fn latest_mark(watch: Watch, is_searching: Bool) -> Mark? {
  order = in_order(watch.calls)
  index = try order.last_where(it => watch.calls[it].point is not none)
  call = watch.calls[index]
  fix = try locate(watch.filed.plan.river, try call.point)
  if order.last() != index { return Mark { fix, kind: :earlier_call } }
  is_start = is_searching and not call.is_planned_check_in()
  Mark { fix, kind: if is_start { :begin_here } else { :latest_call } }
}
