// The frame of the page.
import icons { Icon }
import widgets/toasts
import widgets/tooltips
import ./desk
import ./views/planner { Planner }

view Page() {
  <div class="shell">
    <header>
      <span class="brand"><Icon name={icons.waves}/>"River Fieldwork Travel Plan"</span>
      <div class="row end">
        <button
          class="ghost icon"
          aria-label="Undo"
          disabled={not desk.can_undo}
          on.click={desk.undo_change()}
        >
          <Icon name={icons.undo_2}/>
        </button>
        <button
          class="ghost icon"
          aria-label="Redo"
          disabled={not desk.can_redo}
          on.click={desk.redo_change()}
        >
          <Icon name={icons.redo_2}/>
        </button>
      </div>
    </header>
    <main>
      if desk.is_unreadable {
        <p class="alert danger" role="alert">
          "The saved plan couldn't be read, so this is the example."
        </p>
      }
      <Planner/>
    </main>
    <toasts.ToastList/>
    <tooltips.Tooltips/>
  </div>
}
