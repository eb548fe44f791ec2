// The home office's screen: whether the team is overdue, the log of its calls, and the search
// sheet.
import icons { Icon }
import ../desk
import ../office
import ../rules/names { is_named }
import ../rules/nights { CheckIn }
import ../rules/plan { Plan }
import ../rules/review { Review }
import ../rules/search { search_for }
import ../rules/watch {
  Status, Watch, answerable, due_at, earliest_call_minutes, minutes_into, overdue_at,
}
import ../words { date_and_clock, span }
import ./river_map { RiverMap }
import ./search_sheet { Directions, SearchSheet }

pub view HomeOffice() {
  if (office.watch, office.checked, office.status) is (some(watch), some(review), some(status)) {
    <WatchPanel watch={watch} review={review} status={status}/>
    <SearchSheet plan={watch.filed.plan} review={review}/>
  } else {
    <p class="alert warning screen-only">
      "No plan is filed, so nobody is being watched. This is the sheet for the form as it stands."
    </p>
    <SearchSheet plan={desk.plan} review={desk.checked}/>
  }
}

view WatchPanel(watch: Watch, review: Review, status: Status) {
  plan = watch.filed.plan
  now = minutes_into(plan, office.now)

  <section
    class="panel watch screen-only"
    class.late={status is :late(_)}
    class.overdue={status is :overdue(_)}
  >
    <header>
      <Headline watch={watch} review={review} status={status} now={now}/>
      <button class="ghost small" on.click={office.end_watch()}>"End the watch"</button>
    </header>
    if status is :overdue(_) {
      area = search_for(watch, review, now)
      <div class="forest">
        <RiverMap plan={plan} review={review} search={copy area}/>
      </div>
      <Directions plan={plan} review={review} area={area} now={now}/>
    }
    if answerable(review.check_ins, watch.answered(), now) is some(day) {
      check_in = review.check_ins[day]
      camp = plan.river.name(check_in.place)
      <CallForm key={(day, camp, watch.calls.size)} plan={plan} check_in={check_in}/>
    } else if status != :home {
      <p class="muted">
        "A call can be logged from {span(earliest_call_minutes)} before it's due. Keep this page open, or work from the printed sheet."
      </p>
    }
    <CallLog watch={watch}/>
  </section>
}

view Headline(watch: Watch, review: Review, status: Status, now: Int) {
  plan = watch.filed.plan

  <hgroup>
    match status {
      :waiting(day) => {
        next = review.check_ins[day]
        <h1>"Next check-in in {span(due_at(next) - now)}"</h1>
        <p>
          "{next.contact?.name else ""} expects a call from {plan.river.name(next.place)} on {date_and_clock(plan, day, next.due)} {words.zone(plan)}."
        </p>
      }
      :late(day) => {
        missed = review.check_ins[day]
        <h1>"Day {day + 1}'s check-in is due"</h1>
        <p>"Try the team on: {plan.device}. It's overdue in {span(overdue_at(missed) - now)}."</p>
      }
      :overdue(day) => {
        missed = review.check_ins[day]
        <h1>"Overdue: start the search"</h1>
        <p>
          "The team has been overdue since {date_and_clock(plan, day, missed.overdue)} {words.zone(plan)}. {missed.contact?.name else ""} expected its call."
        </p>
      }
      :home => {
        <h1>"The team is home"</h1>
        <p>"It has made its last check-in, from {plan.river.base_name}."</p>
      }
    }
  </hgroup>
}

type Whereabouts = as_planned | elsewhere

view CallForm(plan: Plan, check_in: CheckIn) {
  // Neither is chosen to begin with, so that nobody is taken to have arrived without being asked.
  var whereabouts: Whereabouts? = none
  var note = ""
  live is_off_plan = @whereabouts == :elsewhere
  live is_complete = @whereabouts is not none and (is_named(@note) or not @is_off_plan)

  place = plan.river.name(check_in.place)
  is_last = check_in.day + 1 == plan.days.size

  <form class="call" on.submit={office.log_call(check_in.day, @note, @is_off_plan)}>
    <fieldset>
      <legend>"Where is the team?"</legend>
      <label>
        <input
          type="radio"
          name="whereabouts"
          checked={@whereabouts == :as_planned}
          on.change={@whereabouts = :as_planned}
        />
        "At {place}"
      </label>
      <label>
        <input
          type="radio"
          name="whereabouts"
          checked={@is_off_plan}
          on.change={@whereabouts = :elsewhere}
        />
        "Somewhere else"
      </label>
      <small>
        if is_last {
          "Until it's at {place}, it can still fall overdue. For another night away, file an amended plan."
        } else {
          "If it's still on its way, don't log this call. Have it call again once it has stopped for the night."
        }
      </small>
    </fieldset>
    <label>
      if @is_off_plan { "Where it is, and anything that it said" } else { "Anything that it said" }
      <input value={edit @note}/>
    </label>
    <button class="primary" disabled={not @is_complete}>
      <Icon name={icons.phone_incoming}/>"Log day {check_in.day + 1}'s check-in"
    </button>
  </form>
}

view CallLog(watch: Watch) {
  plan = watch.filed.plan

  <ol class="calls" tabindex="-1">
    for i, call in reverse watch.calls key i {
      <li>
        <Icon name={icons.check}/>
        <span>
          <strong>"Day {call.day + 1}"</strong>
          ", heard {date_and_clock(plan, 0, minutes_into(plan, call.at))}"
          if call.is_off_plan { ", away from the planned place" }
          if not call.note.is_empty() { ": {call.note}" }
        </span>
        if i + 1 == watch.calls.size {
          <button class="link" on.click={office.take_back_last_call()}>"Take back"</button>
        }
      </li>
    }
  </ol>
}

// This shows on every screen, so that nobody has to be on the right one to hear of it.
pub view Alarm() {
  if office.is_unreadable {
    <p class="alert danger screen-only" role="alert">
      "The filed plan couldn't be read, so nobody is being watched. File it again."
    </p>
  }
  if office.status is some(:overdue(day)) {
    <p class="alarm screen-only" role="alert">
      <Icon name={icons.siren}/>
      <span>
        if office.watch is some(watch)
            and day + 1 == watch.filed.plan.days.size
            and watch.calls.last()?.day == day {
          "The team has called, but isn't back at the base, and is overdue."
        } else {
          "The team missed day {day + 1}'s check-in, and is overdue."
        }
      </span>
      if desk.screen != :office {
        <button class="small" on.click={desk.show(:office)}>"Where to look"</button>
      }
    </p>
  }
}
