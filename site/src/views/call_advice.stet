// What to tell the team after its latest call.
import icons { Icon }
import ../office
import ../rules/advice { Arrival, Way }
import ../rules/call_order { latest }
import ../rules/nights { CheckIn }
import ../rules/plan { Plan }
import ../rules/points { locate }
import ../rules/review { Review }
import ../rules/watch { Watch }
import ../words { clock, liters }

const caveat = "This goes by fuel alone. Ask whether the team has already taken any that's counted on. Going home counts on it being there early."

pub view CallAdvice(watch: Watch, review: Review) {
  plan = watch.filed.plan
  call = latest(watch.calls) else return
  point = call.point else return

  if office.advice is some(advice) {
    check_in = review.check_ins[advice.day]
    camp = plan.river.name(check_in.place)
    <section class="advice" aria-label="Advice" data-decision={advice.decision.name}>
      <hgroup>
        <h2>{advice.decision.label}</h2>
        <p>
          "From {words.point(point)}, with {liters(advice.liters)}, as of {words.moment(plan, call.at)}."
        </p>
      </hgroup>
      <ul>
        <li class.enough={advice.going_on.can_do_with(advice.liters)}>
          <strong>{what_it_takes("Going on", advice.going_on)}</strong>
          <small>"That's to day {advice.day + 1}'s camp at {camp}, and the rest as planned."</small>
          <small class="supplies">{supplies(plan, advice.going_on, is_dated: true)}</small>
        </li>
        <li class.enough={advice.going_home.can_do_with(advice.liters)}>
          <strong>{what_it_takes("Going home", advice.going_home)}</strong>
          <small>"That's straight to {plan.river.base_name}."</small>
          <small class="supplies">{supplies(plan, advice.going_home, is_dated: false)}</small>
        </li>
      </ul>
      if advice.arrival is some(arrival) {
        if advice.from == :at(check_in.place) {
          <p class="arrival">"The team is already at {camp}."</p>
        } else {
          <Timing plan={plan} check_in={check_in} arrival={arrival}/>
        }
      }
      <small>{caveat}</small>
    </section>
  } else if locate(plan.river, point) is none {
    <p class="muted">
      "The filed plan no longer has the latest call's point, so there's no mark and no advice."
    </p>
  }
}

fn what_it_takes(name: Str, way: Way) -> Text {
  least = way.least else return "{name}: no amount of fuel would do."
  "{name} takes {liters(least)} with the reserve."
}

fn supplies(plan: Plan, way: Way, is_dated: Bool) -> Text {
  named = way.stages.filter(stage => stage.offered > 0).map(stage => {
    when = if is_dated { " on day {stage.day + 1}" } else { "" }
    "{liters(stage.offered)} at {plan.river.name(stage.hop.from)}{when}"
  })

  "It counts on {if named.is_empty() { "no fuel on the way" } else { named.join(", and ") }}."
}

view Timing(plan: Plan, check_in: CheckIn, arrival: Arrival) {
  sunset = plan.daylight(check_in.day, check_in.place).sunset

  <p class="arrival">
    "Going on at once, the team would reach {plan.river.name(check_in.place)} at {clock(arrival.minute)}."
  </p>
  if arrival.is_after_sunset {
    <p class="arrival late">
      <Icon name={icons.sunset}/>"That's after sunset, at {clock(sunset)}."
    </p>
  }
  if arrival.is_after_check_in {
    <p class="arrival late">
      <Icon name={icons.clock}/>"That's after the check-in, at {clock(check_in.due)}."
    </p>
  }
}
