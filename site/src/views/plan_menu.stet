// Starting a plan afresh, and passing one to someone else as a file.
import browser
import icons { Icon }
import json
import uploads
import widgets/dialog
import widgets/menus
import widgets/toasts
import ../desk
import ../rules/plan { Plan }
import ../rules/templates

// A plan of a hundred days is well under this.
const largest_file = 1_000_000

pub view PlanMenu() {
  <uploads.FileButton
    class="ghost"
    aria-label="Open a plan"
    accept=".json,application/json"
    multiple={false}
    on.files={for file in value { open_file(file) }}
  >
    <Icon name={icons.folder_open}/>
    <span class="wide-only">"Open"</span>
  </uploads.FileButton>
  <button class="ghost" aria-label="Download the plan" on.click={download()}>
    <Icon name={icons.download}/>
    <span class="wide-only">"Download"</span>
  </button>
  <menus.Menu class="ghost" aria-label="New plan">
    view label() {
      <Icon name={icons.file_plus}/><span class="wide-only">"New"</span>
    }
    <menus.MenuItem on.click={start_from(templates.blank(desk.usual_start))}>
      "Blank plan"
    </menus.MenuItem>
    <menus.MenuItem on.click={start_from(templates.example(desk.usual_start))}>
      "Example trip"
    </menus.MenuItem>
  </menus.Menu>
}

action start_from(plan: Plan) {
  skip if running

  detail = "Undo brings it back until you close the page. To keep it for longer, download it first."
  if desk.has_saved_work
      and not await dialog.confirm(
        "Replace the plan in the form?",
        detail: detail,
        accept: "Replace",
      ) {
    return
  }

  desk.replace_plan(plan)
}

fn download() {
  Files.download(File([json.pretty(json.encode(desk.plan))], "river-plan-{desk.plan.start}.json"))
}

action open_file(file: File) {
  queue if running

  text = if Files.size(file) <= largest_file { await Files.read_text(file) } else { none }
  plan = json.try_decode<Plan>(text else "") else {
    toasts.show("That file isn't a plan from this page.", kind: :error)
    return
  }

  start_from(plan)
}
