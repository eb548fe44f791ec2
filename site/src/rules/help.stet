// The alarm that a call for help raises. Watch.stand_down ends it.
import ./call_order { came_before, in_order }
import ./calls { Call, brings_home }
import ./watch { Watch }

pub fn needs_help(watch: Watch) -> Bool {
  // The alarm is up just when a call for help hasn't been stood down, and no later call has brought
  // the team home. One that was only logged later doesn't count.
  claim result == any i, call in watch.calls {
    call.needs_help and call.stood_down is none and every later in watch.calls[i + 1..] {
      not brings_home(watch.filed.plan, later) or came_before(later, call)
    }
  }

  latest_call_for_help(watch) is not none
}

// The latest call for help whose alarm is still up.
pub fn latest_call_for_help(watch: Watch) -> Call? {
  claim if result is some(call) { watch.calls.has(call) and call.needs_help }

  // Nothing can be logged once the team is home, so its homecoming is the call that was logged
  // last.
  (is_home, last) = (watch.is_home(), watch.calls.size - 1)
  found = try in_order(watch.calls).last_where(
    i => watch.calls[i].is_asking_for_help()
      and (not is_home or i == last or came_before(watch.calls[last], watch.calls[i]))
  )
  watch.calls[found]
}
