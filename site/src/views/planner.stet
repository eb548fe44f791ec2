// The screen on which a plan is written: the form, beside what the checks make of it.
import widgets/tabs
import ../advice { Section }
import ../desk
import ./boat_form { BoatForm }
import ./days_form { DaysForm }
import ./river_form { RiverForm }
import ./team_form { TeamForm }
import ./verdict { Verdict }

pub view Planner() {
  <div class="planner">
    <section class="panel" aria-label="The form">
      <tabs.Tabs
        id="sections"
        aria-label="Parts of the form"
        items={Section.all}
        selected={desk.section}
        on.select={desk.show_section(value)}
      >
        view label(section) { {section.label} }
      </tabs.Tabs>
      <tabs.Panel id="sections" class="stack form-part">
        match desk.section {
          :river => <RiverForm/>
          :days => <DaysForm/>
          :boat => <BoatForm/>
          :team => <TeamForm/>
        }
      </tabs.Panel>
    </section>
    <aside class="stack checks" aria-label="The checks">
      <Verdict/>
    </aside>
  </div>
}
