// The turning point, and what happens at each unconfirmed stop if it's empty.
import icons { Icon }
import ../rules/plan { Plan }
import ../rules/river { base }
import ../rules/turning { Halt, TurningPoint, halts, turning_point }
import ../rules/voyage { Leg }
import ../words { liters }

const caveat = "Turning back ignores daylight, and counts on confirmed fuel being there early."

pub view TurningBack(plan: Plan, legs: List<Leg>) {
  <ul class="turning-back">
    if turning_point(plan, legs) is some(point) {
      <li class="bad">
        <Icon name={icons.flag}/>
        <p>
          <strong>"Turning point: {whereabouts(plan, legs, point)}"</strong>
          <small>
            "Past it, the team can't go straight home on confirmed fuel and keep its reserve."
          </small>
          <small>{caveat}</small>
        </p>
      </li>
    } else if legs.last()?.run.hop.to == base {
      // A trip that stops short of home may yet use up its way back, so it gets no such promise.
      <li class="good">
        <Icon name={icons.undo_2}/>
        <p>
          <strong>"The team can turn back anywhere"</strong>
          <small>"Going straight home on confirmed fuel always keeps the reserve."</small>
          <small>{caveat}</small>
        </p>
      </li>
    }
    for halt in halts(plan, legs) if legs[halt.leg].step.unconfirmed > 0 key halt.leg {
      run = legs[halt.leg].run
      <li
        class={
          if halt.can_finish { "good" } else if halt.can_turn_back() { "doubt" } else { "bad" }
        }
      >
        <Icon name={icons.fuel}/>
        <p>
          <strong>
            "If {plan.river.name(run.hop.from)} is empty on day {run.day + 1}: {decision(halt)}"
          </strong>
          <small>{figures(halt)}</small>
        </p>
      </li>
    }
  </ul>
}

fn whereabouts(plan: Plan, legs: [Leg], point: TurningPoint) -> Text {
  run = legs[point.leg].run
  when = if run.is_local() { "before using the engine on" } else { "on" }
  "{words.point(point.fix(legs).named(plan.river))}, {when} day {run.day + 1}"
}

fn decision(halt: Halt) -> Str {
  if halt.can_finish {
    "carry on"
  } else if halt.can_turn_back() {
    "cut the trip short"
  } else {
    "there's no safe way home"
  }
}

fn figures(halt: Halt) -> Text {
  if halt.aboard < 0 { return "The fuel has run out before then." }
  home = if halt.needed is some(needed) {
    "going straight home takes {liters(needed)} with the reserve"
  } else {
    "even full containers wouldn't get it straight home"
  }

  "The boat has {liters(halt.aboard)}, and {home}."
}
