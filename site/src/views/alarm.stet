// The alarms stay in sight on every screen, and in the tab's title, so that nobody has to be
// looking in the right place to hear of them.
import browser
import icons { Icon }
import page
import ../desk
import ../office
import ../rules/status { is_late_getting_back }
import ../words

pub view Alarm() {
  live needs_help = office.call_for_help is not none
  live overdue = if (office.watch, office.status) is (some(watch), some(:overdue(day))) {
    if is_late_getting_back(watch) {
      "The team has called, but isn't back at the base, and is overdue."
    } else {
      "The team missed day {day + 1}'s check-in, and is overdue."
    }
  } else {
    none
  }

  // style.css keeps the focus from moving under an alarm, but one can go up over a field that
  // already has it.
  task uncover_the_focus {
    run while @needs_help or @overdue is not none
    restart on @needs_help, @overdue

    await next_draw()
    field = page.rect("main :is(input, select):focus-within") else return
    if page.rect(".alarms") is some(alarms) and alarms.overlaps(field) {
      document.active_element?.scroll_into_view(block: :nearest)
    }
  }

  if @needs_help or @overdue is not none {
    <title>"{if @needs_help { "Help needed" } else { "Overdue" }} – {words.page_name}"</title>
    <div class="alarms screen-only">
      if @needs_help { <Siren>"The team has called for help."</Siren> }
      if @overdue is some(message) { <Siren>{message}</Siren> }
    </div>
  }
}

view Siren(children: view()) {
  <p class="alarm" role="alert">
    <Icon name={icons.siren}/>
    <span>children()</span>
    if desk.screen != :office {
      <button class="small" on.click={desk.show(:office)}>"Where to look"</button>
    }
  </p>
}
