// The sheet that says where to begin looking after each missed check-in.
import icons { Icon }
import ../rules/calls { Call }
import ../rules/nights { CheckIn }
import ../rules/plan { Plan }
import ../rules/points { locate }
import ../rules/review { Review }
import ../rules/river { Place }
import ../rules/search { Search, drift_km, search }
import ../rules/trip_clock { overdue_at }
import ../rules/voyage { Leg }
import ../words { clock, date_and_clock }
import ./document { Document, Particulars }
import ./river_map { RiverMap }

pub view SearchSheet(plan: Plan, review: Review) {
  <Document kind="Search sheet" plan={plan} passes={review.passes()}>
    <Particulars plan={plan}/>
    <div class="forest"><RiverMap plan={plan} review={review}/></div>
    <p>
      "When a check-in is missed, keep calling the team. At the overdue time, start the search. If the team calls for help, start it at once. "
      "If several are missed in a row, begin with the first of them. "
      "If the team last called from somewhere other than its planned camp, or between check-ins, begin there, and then search from the last planned camp at which it checked in. "
      "The last check-in only counts if the team is back at {plan.river.base_name}."
    </p>
    if review.check_ins.is_empty() { <p class="empty">"The plan has no days yet."</p> }
    <ol class="entries">
      for check_in in review.check_ins {
        <Entry plan={plan} review={review} check_in={check_in}/>
      }
    </ol>
  </Document>
}

view Entry(plan: Plan, review: Review, check_in: CheckIn) {
  var shows_map = false
  live area = search(review, check_in.day, check_in.day)

  day = check_in.day

  <li class="entry">
    <div class="when">
      <h2>"Day {day + 1}"</h2>
      <dl>
        <dt>"Check-in due"</dt>
        <dd>{date_and_clock(plan, day, check_in.due)}</dd>
        <dt>"Overdue from"</dt>
        <dd class="danger"><strong>{date_and_clock(plan, day, check_in.overdue)}</strong></dd>
        <dt>"Expected by"</dt>
        <dd>
          "{check_in.contact?.name else "Nobody"} " <small>{check_in.contact?.phone else ""}</small>
        </dd>
      </dl>
    </div>
    <Directions plan={plan} review={review} area={@area}/>
    <button
      class="ghost small screen-only"
      aria-label="Map for day {day + 1}"
      aria-expanded={@shows_map}
      on.click={@shows_map = not @shows_map}
    >
      <Icon name={icons.map}/>
      "Map"
    </button>
    if @shows_map {
      <div class="forest">
        <RiverMap plan={plan} review={review} search={@area}/>
      </div>
    }
  </li>
}

// `now` is the minute of the trip, if the search is under way.
pub view Directions(plan: Plan, review: Review, area: Search, now: Int? = none) {
  start = plan.river.place(area.begin_at)
  drift = drift_km(plan, review, area, now else overdue_at(review.check_ins[area.last]))
  deadline = if now is none { "the overdue time" } else { "now" }

  <div class="directions">
    <ol>
      if area.stray is some(call) { <LatestCall plan={plan} call={call}/> }
      <li class.begin={area.stray is none}>
        if area.stray is none {
          <strong>"Begin at {start.name}"</strong>
        } else {
          <span>"Then the planned route, from " <strong>{start.name}</strong></span>
        }
        <Signs place={start}/>
        if review.check_ins[area.first].is_working_day() {
          <Work plan={plan} check_in={review.check_ins[area.first]}/>
        }
      </li>
      for day in area.first..=area.last {
        for i, leg in area.legs if leg.run.day == day key i { <Stretch plan={plan} leg={leg}/> }
        if day > area.first and review.check_ins[day].is_working_day() {
          <li><Work plan={plan} check_in={review.check_ins[day]}/></li>
        }
      }
    </ol>
    for place in area.doubtful {
      <p class="lead">
        <Icon name={icons.fuel}/>
        "Fuel at {plan.river.name(place)} was unconfirmed. The team may be waiting there, or heading home."
      </p>
    }
    if drift > 0 {
      <p class="lead">
        <Icon name={icons.waves}/>
        "A boat without power could be {drift} km downstream by {deadline}."
      </p>
    }
  </div>
}

// It's never a check-in from the planned place, so it has a point or else a note.
view LatestCall(plan: Plan, call: Call) {
  heard = words.moment(plan, call.at)

  <li class="begin">
    if call.origin() is :point(point) {
      <strong>"Begin at {words.point(point)}"</strong>
      <span>
        "The team called from there on {heard}"
        if not call.note.is_empty() { ": {call.note}" }
      </span>
      if locate(plan.river, point) is some(:at(place)) { <Signs place={plan.river.place(place)}/> }
    } else {
      <strong>"Begin where the team last called from"</strong>
      <span>"{heard}: {call.note}"</span>
    }
  </li>
}

view Stretch(plan: Plan, leg: Leg) {
  hop = leg.run.hop
  river = plan.river.reach_of(hop).river
  along = if river.is_blank() { "" } else { " on the {river}" }

  <li>
    <span>
      "Then {leg.km} km {plan.river.heading_of(hop).label}{along} to "
      <strong>{plan.river.name(hop.to)}</strong>
      ", due {clock(leg.arrives())} on day {leg.run.day + 1}"
    </span>
    <Signs place={plan.river.place(hop.to)}/>
  </li>
}

view Signs(place: Place) {
  signs =
    [place.landmark, place.position.map(words.position) else ""].filter(it => not it.is_blank())

  if not signs.is_empty() { <small>{signs.join(" · ")}</small> }
}

view Work(plan: Plan, check_in: CheckIn) {
  hours = plan.days[check_in.day].engine_hours
  boat = if hours > 0 {
    "The boat was to be out for {hours} h."
  } else {
    "The boat was to stay at camp."
  }

  <span>"Then the work site: {words.doing(plan, check_in)}. {boat}"</span>
}
