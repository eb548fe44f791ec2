// A filed plan and its log of calls, with the four ways in which that log can change. What follows
// from it is in status.stet, help.stet, search.stet and advice.stet.
import json { Json }
import ./amending { can_amend }
import ./call_order { came_before, whole_minutes }
import ./calls {
  Call, Report, answered_by, brings_home, days_kept_to_by, is_from_the_river, lets_off, records,
}
import ./filing { Filed }
import ./help { needs_help }
import ./nights { check_ins }
import ./plan { minute_of }
import ./points { is_at }
import ./refusals { can_log, refusal_for }
import ./status { status_of }
import ./trip_clock { minutes_into }

// Other files can't write the log, so a check-in is only ever answered through `log`. The calls are
// in the order in which they were logged, and call_order has the one in which they came.
pub type Watch { pub readonly filed: Filed, pub readonly calls: List<Call> = [] }
  claim every i, call in @calls {
    call.day < @filed.plan.days.size and (i == 0 or @calls[i - 1].answers(@filed.plan) <= call.day)
  }
  claim every i, call in @calls {
    call.is_check_in or call.day == if i == 0 { 0 } else { @calls[i - 1].answers(@filed.plan) }
  }

pub Watch is Json

pub fn Watch.new(filed: Filed) -> Watch {
  claim identical(result.filed, filed) and result.calls.is_empty()

  Watch { filed }
}

// How many of the check-ins, from the first, are no longer expected.
pub fn Watch.answered(self) -> Int {
  claim 0 <= result <= @filed.plan.days.size
  claim every day in 0..@filed.plan.days.size {
    (day < result) == any call in @calls { lets_off(@filed.plan, call, day) }
  }

  answered_by(@filed.plan, @calls)
}

// The team is home just when it has made its last check-in from the base, or is home for good.
pub fn Watch.is_home(self) -> Bool {
  claim result == any call in @calls { brings_home(@filed.plan, call) }

  @answered() == @filed.plan.days.size
}

// The log without its homecoming. Nothing can be logged once the team is home, so that's the last.
pub fn Watch.calls_while_away(self) -> [Call] {
  claim result.size <= @calls.size and result == @calls[..result.size]
  claim every i, call in @calls { (i < result.size) == not brings_home(@filed.plan, call) }

  if @is_home() { @calls[..@calls.size - 1] } else { @calls[..] }
}

// How many days, from the first, end at or before the last planned camp that the team called from.
pub fn Watch.days_kept_to(self) -> Size {
  claim result <= @answered()
  claim every day: Size {
    (day < result) == any call in @calls { call.day >= day and not call.is_off_plan }
  }

  days_kept_to_by(@calls)
}

// Returns whether the call was logged.
pub fn Watch.log(edit self, report: Report) -> Bool {
  spec plan = old @filed.plan
  claim identical(@filed, old @filed)
  claim result == can_log(old self, report)
  claim if result {
    @calls.last() is some(call) and @calls == old @calls + [call] and records(plan, call, report)
  } else {
    @calls == old @calls
  }

  // A call that's neither the check-in nor a homecoming never delays or ends an alarm.
  claim if report.check_in is none and not report.is_home_for_good {
    every now: Moment { status_of(self, now) == status_of(old self, now) }
  }

  // However late it's logged, a call answers no check-in that was over two hours off when it came,
  // unless the team was home for good.
  claim if not report.is_home_for_good and @answered() > old @answered() {
    last = @answered() - 1
    last * 1440 + minute_of(plan.days[last].check_in) <= minutes_into(plan, report.at) + 2 * 60
  }

  // A homecoming is just what brings the team home, and it's never put before a call from the
  // river.
  claim if result { report.is_homecoming(plan) == @is_home() }
  claim if result and @is_home() {
    @calls.last() is some(homecoming) and every call in old @calls {
      not (is_from_the_river(plan, call) and came_before(homecoming, call))
    }
  }

  // A call for help always raises the alarm, and no call ends that unless it brings the team home.
  claim if result and report.needs_help { needs_help(self) }
  claim if needs_help(old self) and not @is_home() { needs_help(self) }

  // News that the team was home never silences a call for help that it has made since.
  claim every call in old @calls {
    if call.needs_help
        and call.stood_down is none
        and result
        and report.logged_at is not none
        and whole_minutes(call.at) > whole_minutes(report.at) {
      needs_help(self)
    }
  }

  if refusal_for(self, report) is not none { return false }
  day = report.check_in else @answered()
  camp = @filed.plan.river.name(check_ins(@filed.plan)[day].place)
  @calls.push(Call {
    day,
    at: report.at,
    logged_at: report.logged_at,
    note: report.note,
    is_off_plan: report.check_in is none or not is_at(report.point, camp),
    point: report.point,
    liters: report.liters,
    is_check_in: report.check_in is not none,
    is_home_for_good: report.is_home_for_good,
    needs_help: report.needs_help,
  })

  true
}

// The same calls under an amended plan. This is only the writing, for amending.stet.
pub fn Watch.under(self, filed: Filed) -> Watch {
  proved require can_amend(self, filed.plan)

  calls = @calls.map(call => Call { ..call, was_due_home: call.is_for_last_day(@filed.plan) })
  Watch { filed, calls }
}

pub fn Watch.take_back_last_call(edit self) {
  claim identical(@filed, old @filed)
  claim @calls == (old @calls)[..max(0, old @calls.size - 1)]

  // Taking back one call doesn't end another's call for help.
  claim if any call in @calls { call.needs_help and call.stood_down is none } { needs_help(self) }

  _ = @calls.pop()
}

pub fn Watch.stand_down(edit self, at: Moment) {
  claim identical(@filed, old @filed) and not needs_help(self)

  // It's logged against each call that it ends, and nothing else changes.
  claim @calls.size == old @calls.size and every i, was in old @calls {
    @calls[i]
      == if was.needs_help and was.stood_down is none {
        Call { ..was, stood_down: at }
      } else {
        was
      }
  }

  // A team that's overdue stays overdue.
  claim every now: Moment { status_of(self, now) == status_of(old self, now) }

  @calls = @calls.map(call => if call.is_asking_for_help() {
    Call { ..call, stood_down: at }
  } else {
    call
  })
}
