// The frame of the page.
import icons { Icon }
import widgets/dialog
import widgets/tabs
import widgets/toasts
import widgets/tooltips
import ./desk { Screen }
import ./office
import ./rules/watch { Watch }
import ./views/alarm { Alarm }
import ./views/filing_dialog { FilingDialog }
import ./views/home_office { HomeOffice }
import ./views/plan_menu { PlanMenu }
import ./views/planner { Planner }
import ./views/trip_plan { TripPlan }
import ./words

// Whichever screen does it, a call for help is only stood down after a yes.
claim before Watch.stand_down { dialog.confirm returned true }

view Page() {
  <div class="shell" id="top">
    <header>
      <span class="brand"><Icon name={icons.waves}/>{words.page_name}</span>
      <tabs.Tabs
        id="screens"
        class="screens"
        aria-label="Screens"
        items={Screen.all}
        selected={desk.screen}
        on.select={desk.show(value)}
      >
        view label(screen) { {screen.label} }
      </tabs.Tabs>
      <div class="row end tools">
        <button
          class="ghost icon"
          aria-label="Undo"
          disabled={not desk.can_undo}
          on.click={desk.undo_change()}
        >
          <Icon name={icons.undo_2}/>
        </button>
        <button
          class="ghost icon"
          aria-label="Redo"
          disabled={not desk.can_redo}
          on.click={desk.redo_change()}
        >
          <Icon name={icons.redo_2}/>
        </button>
        <PlanMenu/>
      </div>
    </header>
    <Alarm/>
    <main>
      if office.is_unreadable {
        <p class="alert danger screen-only" role="alert">
          "The filed plan couldn't be read, so nobody is being watched. File it again."
        </p>
      }
      if desk.is_unreadable {
        <p class="alert danger" role="alert">
          "The saved plan couldn't be read, so this is the example."
        </p>
      }
      <tabs.Panel id="screens" class="screen">
        match desk.screen {
          :planner => <Planner/>
          :trip_plan => <TripPlan/>
          :office => <HomeOffice/>
        }
      </tabs.Panel>
    </main>
    <FilingDialog/>
    <dialog.ConfirmDialog/>
    <toasts.ToastList/>
    <tooltips.Tooltips/>
  </div>
}
