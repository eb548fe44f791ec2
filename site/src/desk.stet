// The plan that's being written, which is saved in the browser, and what's worked out from it.
import storage
import time
import extra/undo
import widgets/toasts
import ./earlier_saves
import ./findings { Section }
import ./rules/plan { Plan }
import ./rules/review { review }
import ./rules/templates

pub var usual_start = time.date(Clock.now() + 24h * 7)
var history = undo.History<Plan>.new(max_steps: 200)

// Whether the latest change to the plan was another tab's.
pub var is_changed_elsewhere = false

live saved = storage.slot(
  "plan",
  templates.example(@usual_start),
  area: :unsent,
  on.outside_change: hear_other_tab(),
)

// Undo is forgotten when another tab saves, since it would erase that tab's work.
fn hear_other_tab() {
  @history.clear()
  @is_changed_elsewhere = true
}

task carry_over { earlier_saves.carry_over("plan") }

pub table Screen | label: Str {
  planner        | "Form"
  trip_plan      | "Trip plan"
  office         | "Home office"
}

pub var screen = Screen.planner
pub var section = Section.river

pub live plan = @saved.value
pub live checked = review(@plan)
pub live has_saved_work = @saved.found is not none
pub live is_unreadable = @saved.is_unreadable
pub live can_undo = @history.can_undo()
pub live can_redo = @history.can_redo()

pub fn show(chosen: Screen) {
  @screen = chosen
  Window.scroll_to("top")
}

pub fn show_section(chosen: Section) { @section = chosen }

// Makes one change, which is one step for Undo.
pub fn change(make_change: pure fn(edit Plan)) {
  before = copy @plan

  // Another tab may have saved so lately that this one hasn't drawn it, and moved the row.
  is_made = @saved.change(it => {
    if it != before { return false }
    make_change(edit it)
    true
  })

  if not is_made { return report_dropped_entry() }
  if @plan != before { @history.record(before) }
  @is_changed_elsewhere = false
}

// It stays until it's dismissed, since whoever was typing may be looking at the other tab.
pub fn report_dropped_entry() {
  toasts.show(
    "The plan was changed in another tab, so your entry was dropped.",
    kind: :error,
    duration: 0s,
  )
}

pub fn replace_plan(replacement: Plan) {
  change(it => it = replacement)
  @section = :river
  show(:planner)
}

pub fn undo_change() {
  var restored = copy @plan
  if @history.undo(edit restored) { @saved.set(restored) }
}

pub fn redo_change() {
  var restored = copy @plan
  if @history.redo(edit restored) { @saved.set(restored) }
}
