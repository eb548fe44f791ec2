// The form on which the office logs a call, at any hour.
import icons { Icon }
import time { Date, TimeOfDay }
import ../office
import ../rules/calls { Call, Report }
import ../rules/plan { Plan }
import ../rules/points { CallPoint, is_at, point_along }
import ../rules/refusals { answerable, earliest_call_minutes, refusal_for, time_refusal }
import ../rules/review { Review }
import ../rules/river { Hop, Liters, River }
import ../rules/trip_clock { minutes_into }
import ../rules/watch { Watch }
import ../words
import ./parts { Measure }

type Whereabouts = at(place: Size) | along(Hop) | elsewhere

// Each leg is offered both ways, so that the office can enter the kilometers as it hears them.
fn choices_on(river: River) -> List<Whereabouts> {
  legs = List.filled_by(river.reaches.size, i => Hop { from: river.reaches[i].from, to: i + 1 })
  List.filled_by(river.place_count(), place => Whereabouts.at(place))
    + legs.flat_map(hop => [Whereabouts.along(hop), :along(hop.reversed())])
    + [Whereabouts.elsewhere]
}

fn Whereabouts.label(self, river: River) -> Text {
  match self {
    :at(place) => "At {river.name(place)}"
    :along(hop) => "Past {river.name(hop.from)} toward {river.name(hop.to)}"
    :elsewhere => "Somewhere else"
  }
}

fn Whereabouts.point(self, river: River, km: Int?) -> CallPoint? {
  match self {
    :at(place) => :at(river.name(place))
    :along(hop) => point_along(river, hop, try km)
    :elsewhere => none
  }
}

// Whether the call is this day's check-in. It's asked again if another day's comes up meanwhile.
data Answer { day: Size, is_check_in: Bool }

// Nothing is chosen to begin with, so that nobody is taken to have arrived without being asked.
// With no `date` or `clock`, the call counts as coming when it's logged.
data Draft {
  date: Date? = none,
  clock: TimeOfDay? = none,
  choice: Size? = none,
  km: Int? = none,
  liters: Liters? = none,
  needs_help: Bool = false,
  answer: Answer? = none,
  is_home_for_good: Bool = false,
  note: Text = "",
}

pub view CallForm(watch: Watch, review: Review) {
  var draft = Draft {}
  var clearings = 0
  live plan = watch.filed.plan
  live choices = choices_on(@plan.river)
  live whereabouts = @draft.choice.map(index => @choices[index])
  live point = if @whereabouts is some(chosen) {
    chosen.point(@plan.river, @draft.km)
  } else {
    none
  }

  live is_timed = @draft.date is not none or @draft.clock is not none
  live entered = if (@draft.date, @draft.clock) is (some(date), some(clock)) {
    @plan.moment_on(date, clock)
  } else {
    none
  }

  live bad_time = if @entered is some(at) { time_refusal(@plan, at, office.now) } else { none }

  // It's none while the time is half entered, or refused.
  live came: Moment? = if not @is_timed {
    office.now
  } else if @bad_time is none {
    @entered
  } else {
    none
  }

  live open_day = if @came is some(at) {
    answerable(review.check_ins, watch.answered(), minutes_into(@plan, at))
  } else {
    none
  }

  live is_answered = @open_day is none or @draft.answer?.day == @open_day
  live check_in = if @is_answered and @draft.answer?.is_check_in == true { @open_day } else { none }

  // The last check-in from the base brings the team home by itself.
  live can_be_home_early = is_at(@point, @plan.river.base_name) and @check_in != @plan.days.size - 1
  live report = Report {
    at: @entered else office.now,
    logged_at: if @is_timed { office.now } else { none },
    point: @point,
    note: @draft.note.trim(),
    liters: @draft.liters,
    needs_help: @draft.needs_help,
    check_in: @check_in,
    is_home_for_good: @can_be_home_early and @draft.is_home_for_good,
  }

  live refusal = refusal_for(watch, @report)
  live is_complete = (@point is not none or @whereabouts == :elsewhere)
    and @came is not none
    and @is_answered
    and @refusal is none

  // The page's clock can be seconds behind, and would then refuse the minute that has just begun.
  fn notice_new_time() {
    office.read_clock()
    if @came is not none and @draft.answer?.day != @open_day { @draft.answer = none }
  }

  // What's half typed in a field isn't in the draft, so the fields start over too.
  fn clear_time() {
    @clearings += 1
    (@draft.date, @draft.clock) = (none, none)
    notice_new_time()
  }

  fn submit() {
    now = Clock.now()
    stamped = if @is_timed {
      Report { ..@report, logged_at: now }
    } else {
      Report { ..@report, at: now }
    }

    if office.log_call(stamped) { @draft = Draft {} }
  }

  <form class="call" on.submit={submit()}>
    <h2>"Log a call"</h2>
    <div class="fields">
      <label>
        "Where is the team?"
        <select value={edit @draft.choice}>
          <option value="">"Choose…"</option>
          for index, choice in @choices key index {
            <option value={index}>{choice.label(@plan.river)}</option>
          }
        </select>
      </label>
      if @whereabouts is some(:along(hop)) {
        <Measure label="How far past {@plan.river.name(hop.from)}" unit="km">
          <input inputmode="numeric" value={edit @draft.km}/>
        </Measure>
      }
      <Measure label="Fuel it will leave there with, if known" unit="L">
        <input inputmode="numeric" value={edit @draft.liters}/>
      </Measure>
    </div>
    if @whereabouts is some(:along(hop)) and @draft.km is not none and @point is none {
      <p class="danger" role="alert">
        "That leg is {@plan.river.reach_of(hop).km} km long, so that point isn't on it."
      </p>
    }
    if @refusal == :too_much_fuel {
      <p class="danger" role="alert">
        "The containers only hold {words.liters(@plan.capacity())}."
      </p>
    }
    <div class="when">
      <label>
        "Date it came"
        <input type="date" key={@clearings} value={edit @draft.date} on.input={notice_new_time()}/>
      </label>
      <label>
        "Time it came, {words.zone(@plan)}"
        <input type="time" key={@clearings} value={edit @draft.clock} on.input={notice_new_time()}/>
      </label>
      <button type="button" on.click={clear_time()}>"Clear the time"</button>
      if @bad_time == :still_to_come {
        <p class="danger" role="alert">
          "That time is still to come. It's now {words.moment(@plan, office.now)} {words.zone(@plan)}."
        </p>
      } else if @bad_time == :before_the_trip {
        <p class="danger" role="alert">
          "That's before the trip's first day, {words.date(@plan.start)} {@plan.start.year}."
        </p>
      } else if @came is none {
        <p role="status">"Enter both the date and the time, or leave both blank."</p>
      } else if @refusal is some(:called_since(call)) {
        <p class="danger" role="alert">
          "The team can't have been home by then, since it called on {described(@plan, review, call)}."
        </p>
      } else if not @is_timed {
        <p class="muted">"Leave these blank if the call has just come."</p>
      }
    </div>
    <label class="tick">
      <input type="checkbox" checked={edit @draft.needs_help}/>"It needs help"
    </label>
    if @open_day is some(day) {
      camp = @plan.river.name(review.check_ins[day].place)
      <CheckInQuestion day={day} answer={edit @draft.answer}>
        if day + 1 == @plan.days.size {
          "Until it's at {camp}, it can still fall overdue. For another night away, file an amended plan."
        } else if not is_at(@point, camp) and not @report.is_home_for_good {
          "It's due at {camp}. If it's still on its way, choose No, and have it call again once it has stopped for the night."
        }
      </CheckInQuestion>
    }
    if @can_be_home_early {
      <label class="tick">
        <input type="checkbox" checked={edit @draft.is_home_for_good}/>"It's home for good"
      </label>
    }
    <label>
      if @whereabouts == :elsewhere {
        "Where it is, and anything that it said"
      } else {
        "Anything that it said"
      }
      <input value={edit @draft.note}/>
    </label>
    <button class="primary" disabled={not @is_complete}>
      <Icon name={icons.phone_incoming}/>
      if @check_in is some(day) { "Log day {day + 1}'s check-in" } else { "Log the call" }
    </button>
    if @open_day is none and @is_timed and @came is not none {
      <p class="muted">"A call at that time can't be a check-in that's still unanswered."</p>
    } else if @open_day is none and not @is_timed {
      <p class="muted">
        "A check-in can be logged from {words.span(earliest_call_minutes)} before it's due. Keep this page open, or work from the printed sheet."
      </p>
    }
  </form>
}

fn described(plan: Plan, review: Review, call: Call) -> Text {
  when = words.moment(plan, call.at)
  match call.origin() {
    :point(point) => "{when}, from {words.point(point)}"
    :only_a_note => "{when}, saying “{call.note}”"
    :planned_place(day) => "{when}, from {plan.river.name(review.check_ins[day].place)}"
  }
}

view CheckInQuestion(day: Size, edit answer: Answer?, children: view()) {
  <fieldset>
    <legend>"Is this day {day + 1}'s check-in?"</legend>
    for is_check_in in [true, false] {
      <label>
        <input
          type="radio"
          name="is-check-in"
          checked={@answer == Answer { day, is_check_in }}
          on.change={@answer = Answer { day, is_check_in }}
        />
        if is_check_in { "Yes" } else { "No" }
      </label>
    }
    <small>children()</small>
  </fieldset>
}
