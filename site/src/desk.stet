// The plan that's being written, which is saved in the browser, and what's worked out from it.
import storage
import time
import extra/undo
import ./advice { Section }
import ./earlier_saves
import ./rules/plan { Plan }
import ./rules/review { review }
import ./rules/templates

pub var usual_start = time.date(Clock.now() + 24h * 7)
var history = undo.History<Plan>.new(max_steps: 200)

// Undo is forgotten when another tab saves, since it would erase that tab's work.
live saved = storage.slot(
  "plan",
  templates.example(@usual_start),
  area: :unsent,
  on.outside_change: @history.clear(),
)

task carry_over { earlier_saves.carry_over("plan") }

pub table Screen | label: Str {
  planner        | "Form"
  trip_plan      | "Trip plan"
  office         | "Home office"
}

pub var screen = Screen.planner
pub var section = Section.river

pub live plan = @saved.value
pub live checked = review(@plan)
pub live has_saved_work = @saved.found is not none
pub live is_unreadable = @saved.is_unreadable
pub live can_undo = @history.can_undo()
pub live can_redo = @history.can_redo()

pub fn show(chosen: Screen) {
  @screen = chosen
  Window.scroll_to("top")
}

pub fn show_section(chosen: Section) { @section = chosen }

// Makes one change, which is one step for Undo.
pub fn change(make_change: pure fn(edit Plan)) {
  before = copy @plan
  @saved.change(make_change)
  if @plan != before { @history.record(before) }
}

pub fn replace_plan(replacement: Plan) {
  change(it => it = replacement)
  @section = :river
  show(:planner)
}

pub fn undo_change() {
  var restored = copy @plan
  if @history.undo(edit restored) { @saved.set(restored) }
}

pub fn redo_change() {
  var restored = copy @plan
  if @history.redo(edit restored) { @saved.set(restored) }
}
