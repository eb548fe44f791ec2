// The home office's screen: whether the team is overdue, the log of its calls, and the search
// sheet.
import icons { Icon }
import ../desk
import ../office
import ../rules/call_order { in_order, whole_minutes }
import ../rules/calls { Call }
import ../rules/mark { latest_mark }
import ../rules/plan { Plan }
import ../rules/review { Review }
import ../rules/search { search_for }
import ../rules/status { Status, is_home_for_good }
import ../rules/trip_clock { due_at, minutes_into, overdue_at }
import ../rules/watch { Watch }
import ../words { date_and_clock, span }
import ./call_advice { CallAdvice }
import ./call_form { CallForm }
import ./river_map { RiverMap }
import ./search_sheet { Directions, SearchSheet }
import ./verdict { CopyToForm }

pub view HomeOffice() {
  if (office.watch, office.checked, office.status) is (some(watch), some(review), some(status)) {
    <WatchPanel watch={watch} review={review} status={status}/>
    if not office.is_draft_filed {
      <div class="row screen-only">
        <span class="muted">"The form has a different plan from the one on file."</span>
        <CopyToForm/>
      </div>
    }
    <SearchSheet plan={watch.filed.plan} review={review}/>
  } else {
    <p class="alert warning screen-only">
      "No plan is filed, so nobody is being watched. This is the sheet for the form as it stands."
    </p>
    <SearchSheet plan={desk.plan} review={desk.checked}/>
  }
}

view WatchPanel(watch: Watch, review: Review, status: Status) {
  plan = watch.filed.plan
  now = minutes_into(plan, office.now)
  search = search_for(watch, review, now)
  mark = latest_mark(watch, search is not none)

  <section
    class="panel watch screen-only"
    class.late={status is :late(_)}
    class.overdue={status is :overdue(_)}
    class.help={office.call_for_help is not none}
  >
    if office.call_for_help is some(call) { <HelpHeadline plan={plan} call={call}/> }
    <header>
      <Headline watch={watch} review={review} status={status} now={now}/>
      <button class="ghost small" on.click={office.end_watch()}>"End the watch"</button>
    </header>
    if search is some(area) {
      <div class="forest">
        <RiverMap plan={plan} review={review} search={copy area} mark={mark}/>
      </div>
      <Directions plan={plan} review={review} area={area} now={now}/>
    }
    <CallAdvice watch={watch} review={review}/>
    if status != :home {
      <CallForm key={plan} watch={watch} review={review}/>
    }
    <CallLog watch={watch}/>
    if mark is not none and search is none {
      <div class="forest"><RiverMap plan={plan} review={review} mark={mark}/></div>
    }
  </section>
}

view HelpHeadline(plan: Plan, call: Call) {
  <header>
    <hgroup>
      <h1>"The team needs help"</h1>
      <p>
        "It called for help on {words.moment(plan, call.at)} {words.zone(plan)}"
        if call.point is some(point) { ", from {words.point(point)}" }
        if call.note.is_empty() { "." } else { ": {call.note}" }
      </p>
    </hgroup>
    <button on.click={office.stand_down()}>"Stand down"</button>
  </header>
}

view Headline(watch: Watch, review: Review, status: Status, now: Int) {
  plan = watch.filed.plan

  <hgroup>
    match status {
      :waiting(day) => {
        next = review.check_ins[day]
        <h1>"Next check-in in {span(due_at(next) - now)}"</h1>
        <p>
          "{next.contact?.name else ""} expects a call from {plan.river.name(next.place)} on {date_and_clock(plan, day, next.due)} {words.zone(plan)}."
        </p>
      }
      :late(day) => {
        missed = review.check_ins[day]
        <h1>"Day {day + 1}'s check-in is due"</h1>
        <p>"Try the team on: {plan.device}. It's overdue in {span(overdue_at(missed) - now)}."</p>
      }
      :overdue(day) => {
        missed = review.check_ins[day]
        <h1>"Overdue: start the search"</h1>
        <p>
          "The team has been overdue since {date_and_clock(plan, day, missed.overdue)} {words.zone(plan)}. {missed.contact?.name else ""} expected its call."
        </p>
      }
      :home => {
        <h1>"The team is home"</h1>
        if is_home_for_good(watch) {
          <p>"It has called from {plan.river.base_name}, and is home for good."</p>
        } else {
          <p>"It has made its last check-in, from {plan.river.base_name}."</p>
        }
      }
    }
  </hgroup>
}

view CallLog(watch: Watch) {
  plan = watch.filed.plan

  <ol class="calls" tabindex="-1">
    for i in reverse in_order(watch.calls) key i {
      call = watch.calls[i]
      purpose = call.purpose()
      <li>
        <Icon name={if purpose == :not_a_check_in { icons.phone_incoming } else { icons.check }}/>
        <span>
          <strong>
            match purpose {
              :planned_check_in(day) | :check_in_from_elsewhere(day) => "Day {day + 1}"
              :not_a_check_in => "Not a check-in"
            }
          </strong>
          ", heard {words.moment(plan, call.at)}"
          if call.logged_at is some(at) and whole_minutes(at) > whole_minutes(call.at) {
            " (logged {words.moment(plan, at)})"
          }
          if call.point is some(point) { ", from {words.point(point)}" }
          if purpose is :check_in_from_elsewhere(_) { ", away from the planned place" }
          if call.liters is some(aboard) { ", with {words.liters(aboard)}" }
          if call.is_home_for_good { ", home for good" }
          if call.needs_help { ", " <strong class="danger">"needs help"</strong> }
          if call.stood_down is some(at) { " (stood down {words.moment(plan, at)})" }
          if not call.note.is_empty() { ": {call.note}" }
        </span>
        if i + 1 == watch.calls.size {
          <button class="link" on.click={office.take_back_last_call()}>"Take back"</button>
        }
      </li>
    }
  </ol>
}
