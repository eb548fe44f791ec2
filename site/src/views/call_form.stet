// The form on which the office logs a call, at any hour.
import icons { Icon }
import ../call_draft { Answer, Draft, Reading, Timing, Whereabouts, choices_on }
import ../office
import ../rules/calls { Call, Report }
import ../rules/nights { CheckIn }
import ../rules/plan { Plan }
import ../rules/points { is_at }
import ../rules/refusals { Refusal, earliest_call_minutes }
import ../rules/review { Review }
import ../rules/watch { Watch }
import ../words
import ./parts { Measure }

pub view CallForm(watch: Watch, review: Review) {
  var draft = Draft {}
  live plan = watch.filed.plan
  live choices = choices_on(@plan.river)
  live came = @draft.came(@plan, office.now)
  live open_day = @came.open_day(watch, review)
  live reading = @draft.read(watch, @choices, @came, @open_day, office.now)

  // The page's clock can be seconds behind, and would then refuse the minute that has just begun.
  fn notice_new_time() {
    office.read_clock()
    @draft.drop_stale_answer(@came, @open_day)
  }

  fn submit() {
    if office.log_call(@reading.stamped(Clock.now())) { @draft = Draft {} }
  }

  <form class="call" on.submit={submit()}>
    <h2>"Log a call"</h2>
    <div class="fields">
      <WhereField plan={@plan} choices={@choices} choice={edit @draft.choice}/>
      if @reading.whereabouts is some(:along(hop)) {
        <Measure label="How far past {@plan.river.name(hop.from)}" unit="km">
          <input inputmode="numeric" value={edit @draft.km}/>
        </Measure>
      }
      <Measure label="Fuel it will leave there with, if known" unit="L">
        <input inputmode="numeric" value={edit @draft.liters}/>
      </Measure>
    </div>
    <FigureMessages plan={@plan} reading={@reading} km={@draft.km}/>
    <WhenFields plan={@plan} draft={edit @draft} on.retime={notice_new_time()}>
      <TimeMessage plan={@plan} review={review} timing={@came.timing} refusal={@reading.refusal}/>
    </WhenFields>
    <label class="tick">
      <input type="checkbox" checked={edit @draft.needs_help}/>"It needs help"
    </label>
    if @open_day is some(day) {
      <CheckInQuestion day={day} answer={edit @draft.answer}>
        <CheckInHint plan={@plan} check_in={review.check_ins[day]} report={@reading.report}/>
      </CheckInQuestion>
    }
    if @reading.can_be_home_early {
      <label class="tick">
        <input type="checkbox" checked={edit @draft.is_home_for_good}/>"It's home for good"
      </label>
    }
    <label>
      if @reading.whereabouts == :elsewhere {
        "Where it is, and anything that it said"
      } else {
        "Anything that it said"
      }
      <input value={edit @draft.note}/>
    </label>
    <button class="primary" disabled={not @reading.is_complete}>
      <Icon name={icons.phone_incoming}/>
      if @reading.report.check_in is some(day) {
        "Log day {day + 1}'s check-in"
      } else {
        "Log the call"
      }
    </button>
    if @open_day is none { <WhyNoCheckIn timing={@came.timing}/> }
  </form>
}

view WhereField(plan: Plan, choices: List<Whereabouts>, edit choice: Size?) {
  <label>
    "Where is the team?"
    <select value={edit @choice}>
      <option value="">"Choose…"</option>
      for index, offered in choices key index {
        <option value={index}>{offered.label(plan.river)}</option>
      }
    </select>
  </label>
}

view FigureMessages(plan: Plan, reading: Reading, km: Int?) {
  if reading.whereabouts is some(:along(hop)) and km is not none and reading.report.point is none {
    <p class="danger" role="alert">
      "That leg is {plan.river.reach_of(hop).km} km long, so that point isn't on it."
    </p>
  }
  if reading.refusal == :too_much_fuel {
    <p class="danger" role="alert">"The containers only hold {words.liters(plan.capacity())}."</p>
  }
}

view WhenFields(plan: Plan, edit draft: Draft, children: view(), on.retime) {
  var clearings = 0

  // What's half typed in a field isn't in the draft, so the fields start over too.
  fn clear_time() {
    @clearings += 1
    (@draft.date, @draft.clock) = (none, none)
    on.retime()
  }

  <div class="when">
    <label>
      "Date it came"
      <input type="date" key={@clearings} value={edit @draft.date} on.input={on.retime()}/>
    </label>
    <label>
      "Time it came, {words.zone(plan)}"
      <input type="time" key={@clearings} value={edit @draft.clock} on.input={on.retime()}/>
    </label>
    <button type="button" on.click={clear_time()}>"Clear the time"</button>
    children()
  </div>
}

view TimeMessage(plan: Plan, review: Review, timing: Timing, refusal: Refusal?) {
  if timing == :refused(:still_to_come) {
    <p class="danger" role="alert">
      "That time is still to come. It's now {words.moment(plan, office.now)} {words.zone(plan)}."
    </p>
  } else if timing == :refused(:before_the_trip) {
    <p class="danger" role="alert">
      "That's before the trip's first day, {words.date(plan.start)} {plan.start.year}."
    </p>
  } else if timing == :half_entered {
    <p role="status">"Enter both the date and the time, or leave both blank."</p>
  } else if refusal is some(:called_since(call)) {
    <p class="danger" role="alert">
      "The team can't have been home by then, since it called on {described(plan, review, call)}."
    </p>
  } else if timing == :blank {
    <p class="muted">"Leave these blank if the call has just come."</p>
  }
}

fn described(plan: Plan, review: Review, call: Call) -> Text {
  when = words.moment(plan, call.at)
  match call.origin() {
    :point(point) => "{when}, from {words.point(point)}"
    :only_a_note => "{when}, saying “{call.note}”"
    :planned_place(day) => "{when}, from {plan.river.name(review.check_ins[day].place)}"
  }
}

view CheckInQuestion(day: Size, edit answer: Answer?, children: view()) {
  <fieldset>
    <legend>"Is this day {day + 1}'s check-in?"</legend>
    for is_check_in in [true, false] {
      <label>
        <input
          type="radio"
          name="is-check-in"
          checked={@answer == Answer { day, is_check_in }}
          on.change={@answer = Answer { day, is_check_in }}
        />
        if is_check_in { "Yes" } else { "No" }
      </label>
    }
    <small>children()</small>
  </fieldset>
}

view CheckInHint(plan: Plan, check_in: CheckIn, report: Report) {
  camp = plan.river.name(check_in.place)

  if check_in.day + 1 == plan.days.size {
    "Until it's at {camp}, it can still fall overdue. For another night away, file an amended plan."
  } else if not is_at(report.point, camp) and not report.is_home_for_good {
    "It's due at {camp}. If it's still on its way, choose No, and have it call again once it has stopped for the night."
  }
}

view WhyNoCheckIn(timing: Timing) {
  if timing == :entered {
    <p class="muted">"A call at that time can't be a check-in that's still unanswered."</p>
  } else if timing == :blank {
    <p class="muted">
      "A check-in can be logged from {words.span(earliest_call_minutes)} before it's due. Keep this page open, or work from the printed sheet."
    </p>
  }
}
