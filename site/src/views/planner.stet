// The screen on which a plan is written: the form, beside what the checks make of it.
import widgets/tabs
import ../desk
import ../findings { Section }
import ../words
import ./boat_form { BoatForm }
import ./days_form { DaysForm }
import ./fuel_chart { FuelChart }
import ./river_form { RiverForm }
import ./river_map { RiverMap }
import ./team_form { TeamForm }
import ./turning_back { TurningBack }
import ./verdict { Verdict }

pub view Planner() {
  <Overview/>
  <div class="planner">
    <section class="panel" aria-label="The form">
      <tabs.Tabs
        id="sections"
        aria-label="Parts of the form"
        items={Section.all}
        selected={desk.section}
        on.select={desk.show_section(value)}
      >
        view label(section) { {section.label} }
      </tabs.Tabs>
      <tabs.Panel id="sections" class="stack form-part">
        match desk.section {
          :river => <RiverForm/>
          :days => <DaysForm/>
          :boat => <BoatForm/>
          :team => <TeamForm/>
        }
      </tabs.Panel>
    </section>
    <aside class="stack checks" aria-label="The checks">
      <Verdict/>
      if not desk.checked.legs.is_empty() {
        <section class="panel stack">
          <h2>"Fuel and the way back"</h2>
          <FuelChart plan={desk.plan} legs={desk.checked.legs}/>
          <TurningBack plan={desk.plan} legs={desk.checked.legs}/>
        </section>
      }
    </aside>
  </div>
}

view Overview() {
  legs = desk.checked.legs
  (km, burn) = (legs.sum(leg => leg.km), legs.sum(leg => leg.step.burn))

  <section class="forest" aria-label="Overview">
    <header>
      <div class="title">
        <h1>
          <input
            aria-label="Trip name"
            placeholder="Name this trip"
            value={desk.plan.title}
            on.change={desk.change(it => it.title = value)}
          />
        </h1>
        <p>
          "Check the fuel, the daylight and the way back before you take the boat."
          if not desk.has_saved_work { " This trip is an example: mend it, or choose New." }
        </p>
      </div>
      <dl>
        <div><dt>"Days"</dt><dd>{desk.plan.days.size}</dd></div>
        <div>
          <dt>"By river"</dt>
          <dd>
            {if legs.is_empty() { "–" } else { "{km.with_commas()} km" }}
          </dd>
        </div>
        <div>
          <dt>"Fuel burned"</dt>
          <dd>
            {if legs.is_empty() { "–" } else { words.liters(burn) }}
          </dd>
        </div>
      </dl>
    </header>
    <RiverMap plan={desk.plan} review={desk.checked}/>
    <small>
      if desk.plan.river.reaches.is_empty() {
        "The river is drawn here as you add places."
      } else {
        "Not to scale. Arrows show the current, and a dashed pump is unconfirmed fuel."
      }
    </small>
  </section>
}
