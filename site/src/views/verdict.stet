// Whether the plan passes, and what's left to mend.
import icons { Icon }
import ../advice { Note }
import ../desk

pub view Verdict() {
  live problems = advice.problems(desk.plan, desk.checked)
  live cautions = advice.cautions(desk.plan, desk.checked)

  <section class="panel verdict" class.passes={desk.checked.passes()}>
    <header>
      <h2 role="status">
        if desk.checked.passes() {
          <Icon name={icons.circle_check}/>
          "This plan passes"
        } else {
          <Icon name={icons.octagon_alert}/>
          "{@problems.size.with_noun("thing", "things")} to mend before you go"
        }
      </h2>
    </header>
    if desk.checked.passes() {
      <p>
        "The reserve holds on confirmed fuel alone, the boat travels in daylight, and someone expects a call every night."
      </p>
    }
    <ul>
      for i, note in @problems key i { <NoteRow note={note} class="problem"/> }
      for i, note in @cautions key i { <NoteRow note={note} class="caution"/> }
    </ul>
  </section>
}

view NoteRow(note: Note, ...li) {
  fn open_section() {
    desk.show_section(note.section)
    Window.scroll_into_view("sections")
  }

  <li ...>
    <button class="plain" on.click={open_section()}>
      <span><strong>{note.headline}</strong><small>{note.remedy}</small></span>
      <Icon name={icons.chevron_right}/>
    </button>
  </li>
}
