// A call while it's being entered, when any part of it may still be missing.
import time { Date, TimeOfDay }
import ./rules/calls { Report }
import ./rules/plan { Plan }
import ./rules/points { CallPoint, is_at, point_along }
import ./rules/refusals { Refusal, answerable, refusal_for, time_refusal }
import ./rules/review { Review }
import ./rules/river { Hop, Liters, River }
import ./rules/trip_clock { minutes_into }
import ./rules/watch { Watch }

pub type Whereabouts = at(place: Size) | along(Hop) | elsewhere

// Each leg is offered both ways, so that the office can enter the kilometers as it hears them.
pub fn choices_on(river: River) -> List<Whereabouts> {
  legs = List.filled_by(river.reaches.size, i => Hop { from: river.reaches[i].from, to: i + 1 })
  List.filled_by(river.place_count(), place => Whereabouts.at(place))
    + legs.flat_map(hop => [Whereabouts.along(hop), :along(hop.reversed())])
    + [Whereabouts.elsewhere]
}

pub fn Whereabouts.label(self, river: River) -> Text {
  match self {
    :at(place) => "At {river.name(place)}"
    :along(hop) => "Past {river.name(hop.from)} toward {river.name(hop.to)}"
    :elsewhere => "Somewhere else"
  }
}

fn Whereabouts.point(self, river: River, km: Int?) -> CallPoint? {
  match self {
    :at(place) => :at(river.name(place))
    :along(hop) => point_along(river, hop, try km)
    :elsewhere => none
  }
}

// Whether the call is this day's check-in. It's asked again if another day's comes up meanwhile.
pub data Answer { day: Size, is_check_in: Bool }

// Nothing is chosen to begin with, so that nobody is taken to have arrived without being asked.
// With no `date` or `clock`, the call counts as coming when it's logged.
pub data Draft {
  date: Date? = none,
  clock: TimeOfDay? = none,
  choice: Size? = none,
  km: Int? = none,
  liters: Liters? = none,
  needs_help: Bool = false,
  answer: Answer? = none,
  is_home_for_good: Bool = false,
  note: Text = "",
}

pub type Timing = blank | half_entered | refused(Refusal) | entered

// What the date and the time come to. `at` is the present until both have been entered.
pub data Came { timing: Timing, at: Moment }

pub fn Draft.came(self, plan: Plan, now: Moment) -> Came {
  if @date is none and @clock is none { return Came { timing: :blank, at: now } }
  (some(date), some(clock)) = (@date, @clock) else return Came { timing: :half_entered, at: now }
  at = plan.moment_on(date, clock)
  Came {
    timing: if time_refusal(plan, at, now) is some(why) { :refused(why) } else { :entered },
    at,
  }
}

fn Came.is_usable(self) -> Bool { @timing is :blank | :entered }

// The day of the check-in that the call could be, which the office is asked about.
pub fn Came.open_day(self, watch: Watch, review: Review) -> Size? {
  if not @is_usable() { return none }
  answerable(review.check_ins, watch.answered(), minutes_into(watch.filed.plan, @at))
}

// The question is asked again once a usable time has changed which check-in the call could be.
pub fn Draft.drop_stale_answer(edit self, came: Came, open_day: Size?) {
  if came.is_usable() and @answer?.day != open_day { @answer = none }
}

// What a whole draft comes to. `refusal` says why `report` can't be logged.
pub data Reading {
  whereabouts: Whereabouts?,
  can_be_home_early: Bool,
  report: Report,
  refusal: Refusal?,
  is_complete: Bool,
}

// `choices` are those that the form offers.
pub fn Draft.read(
  self,
  watch: Watch,
  choices: [Whereabouts],
  came: Came,
  open_day: Size?,
  now: Moment,
) -> Reading {
  plan = watch.filed.plan
  whereabouts = @choice.map(index => choices[index])
  point = if whereabouts is some(chosen) { chosen.point(plan.river, @km) } else { none }
  is_answered = open_day is none or @answer?.day == open_day
  check_in = if is_answered and @answer?.is_check_in == true { open_day } else { none }

  // The last check-in from the base brings the team home by itself.
  can_be_home_early = is_at(point, plan.river.base_name) and check_in != plan.days.size - 1
  report = Report {
    at: came.at,
    logged_at: if came.timing == :blank { none } else { now },
    point,
    note: @note.trim(),
    liters: @liters,
    needs_help: @needs_help,
    check_in,
    is_home_for_good: can_be_home_early and @is_home_for_good,
  }

  refusal = refusal_for(watch, report)
  is_placed = report.point is not none or whereabouts == :elsewhere
  is_complete = is_placed and came.is_usable() and is_answered and refusal is none
  Reading { whereabouts, can_be_home_early, report, refusal, is_complete }
}

// The report, as it's logged at this very moment.
pub fn Reading.stamped(self, now: Moment) -> Report {
  if @report.logged_at is none {
    Report { ..@report, at: now }
  } else {
    Report { ..@report, logged_at: now }
  }
}
