// What the trip plan and the search sheet have in common.
import icons { Icon }
import ../office
import ../rules/names { is_named }
import ../rules/plan { Plan }
import ../words

// The stamp is printed too, so that a failing plan can't be mistaken for a good one on paper.
pub view Document(kind: Str, plan: Plan, passes: Bool, children: view()) {
  <article class="panel document">
    <header>
      <hgroup>
        <p class="kind">{kind}</p>
        <h1>{words.title(plan)}</h1>
        <p>"{words.dates(plan)} · all times are {words.zone(plan)}"</p>
      </hgroup>
      <p class="stamp" class.failing={not passes}>{stamp(plan, passes)}</p>
      <button class="screen-only" on.click={Window.print()}>
        <Icon name={icons.printer}/>"Print"
      </button>
    </header>
    children()
  </article>
}

fn stamp(plan: Plan, passes: Bool) -> Str {
  if not passes { return "Draft: does not pass" }
  if office.watch?.filed.plan == plan { "Filed" } else { "Passes, not filed" }
}

pub view Particulars(plan: Plan) {
  crew = plan.crew.map(person => if is_named(person.name) { person.name } else { "(unnamed)" })

  <dl class="particulars">
    <div><dt>"Aboard ({crew.size})"</dt><dd>{crew.join(", ")}</dd></div>
    <div><dt>"Boat"</dt><dd>{plan.boat.name}</dd></div>
    <div><dt>"Calls in on"</dt><dd>{plan.device}</dd></div>
    <div><dt>"Overdue"</dt><dd>"{words.span(plan.grace_minutes)} after a missed check-in"</dd></div>
  </dl>
}
