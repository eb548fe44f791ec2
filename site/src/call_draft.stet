// A call while it's being entered, when any part of it may still be missing.
import time { Date, TimeOfDay }
import ./rules/calls { Report }
import ./rules/plan { Plan }
import ./rules/points { CallPoint, is_at, point_along }
import ./rules/refusals { Refusal, answerable, refusal_for, time_refusal }
import ./rules/review { Review }
import ./rules/river { Hop, Liters, River }
import ./rules/trip_clock { minutes_into }
import ./rules/watch { Watch }

pub type Whereabouts = at(place: Size) | along(Hop) | elsewhere

// Each leg is offered both ways, so that the office can enter the kilometers as it hears them.
pub fn choices_on(river: River) -> List<Whereabouts> {
  legs = List.filled_by(river.reaches.size, i => Hop { from: river.reaches[i].from, to: i + 1 })
  List.filled_by(river.place_count(), place => Whereabouts.at(place))
    + legs.flat_map(hop => [Whereabouts.along(hop), :along(hop.reversed())])
    + [Whereabouts.elsewhere]
}

pub fn Whereabouts.label(self, river: River) -> Text {
  match self {
    :at(place) => "At {river.name(place)}"
    :along(hop) => "Past {river.name(hop.from)} toward {river.name(hop.to)}"
    :elsewhere => "Somewhere else"
  }
}

fn Whereabouts.point(self, river: River, km: Int?) -> CallPoint? {
  match self {
    :at(place) => :at(river.name(place))
    :along(hop) => point_along(river, hop, try km)
    :elsewhere => none
  }
}

// Whether the call is this day's check-in. It's asked again if another day's comes up meanwhile.
pub data Answer { day: Size, is_check_in: Bool }

// Nothing is chosen to begin with, so that nobody is taken to have arrived without being asked.
// With no `date` or `clock`, the call counts as coming when it's logged.
pub data Draft {
  date: Date? = none,
  clock: TimeOfDay? = none,
  choice: Size? = none,
  km: Int? = none,
  liters: Liters? = none,
  needs_help: Bool = false,
  answer: Answer? = none,
  is_home_for_good: Bool = false,
  note: Text = "",
}

// What the date and the time come to.
pub type Timing = blank | half_entered | refused(Refusal) | entered

// What a draft comes to. `open_day` has the check-in that the call could be, which the office is
// asked about, and `refusal` says why `report` can't be logged.
pub data Reading {
  whereabouts: Whereabouts?,
  timing: Timing,
  open_day: Size?,
  can_be_home_early: Bool,
  report: Report,
  refusal: Refusal?,
  is_complete: Bool,
}

// `choices` are those that the form offers.
pub fn Draft.read(
  self,
  choices: [Whereabouts],
  watch: Watch,
  review: Review,
  now: Moment,
) -> Reading {
  plan = watch.filed.plan
  whereabouts = @choice.map(index => choices[index])
  point = if whereabouts is some(chosen) { chosen.point(plan.river, @km) } else { none }
  (timing, at) = @time_it_came(plan, now)
  open_day = if timing.is_usable() {
    answerable(review.check_ins, watch.answered(), minutes_into(plan, at))
  } else {
    none
  }

  is_answered = open_day is none or @answer?.day == open_day
  check_in = if is_answered and @answer?.is_check_in == true { open_day } else { none }

  // The last check-in from the base brings the team home by itself.
  can_be_home_early = is_at(point, plan.river.base_name) and check_in != plan.days.size - 1
  report = Report {
    at,
    logged_at: if timing == :blank { none } else { now },
    point,
    note: @note.trim(),
    liters: @liters,
    needs_help: @needs_help,
    check_in,
    is_home_for_good: can_be_home_early and @is_home_for_good,
  }

  refusal = refusal_for(watch, report)
  is_placed = report.point is not none or whereabouts == :elsewhere
  is_complete = is_placed and timing.is_usable() and is_answered and refusal is none
  Reading { whereabouts, timing, open_day, can_be_home_early, report, refusal, is_complete }
}

// The time is `now` until both the date and the clock have been entered.
fn Draft.time_it_came(self, plan: Plan, now: Moment) -> (Timing, Moment) {
  match (@date, @clock) {
    (none, none) => (:blank, now)
    (some(date), some(clock)) => {
      at = plan.moment_on(date, clock)
      if time_refusal(plan, at, now) is some(why) { (:refused(why), at) } else { (:entered, at) }
    }
    else => (:half_entered, now)
  }
}

fn Timing.is_usable(self) -> Bool { self is :blank | :entered }

// Whether the answer was given for another check-in than the one that the call could now be.
pub fn Reading.outdates(self, answer: Answer?) -> Bool {
  @timing.is_usable() and answer is some(given) and given.day != @open_day
}

// The report, as it's logged at this very moment.
pub fn Reading.stamped(self, now: Moment) -> Report {
  if @timing == :blank {
    Report { ..@report, at: now }
  } else {
    Report { ..@report, logged_at: now }
  }
}
