// Whether the plan passes, and what's left to mend.
import icons { Icon }
import ../desk
import ../findings { Finding }
import ../office

pub view Verdict() {
  live problems = findings.problems(desk.plan, desk.checked)
  live cautions = findings.cautions(desk.plan, desk.checked)

  <section class="panel verdict" class.passes={desk.checked.passes()}>
    <header>
      <h2 role="status">
        if desk.checked.passes() {
          <Icon name={icons.circle_check}/>
          "This plan passes"
        } else {
          <Icon name={icons.octagon_alert}/>
          "{@problems.size.with_noun("thing", "things")} to mend before you go"
        }
      </h2>
      if office.is_draft_filed {
        <span class="badge success">"Filed"</span>
      } else {
        <button class="primary" disabled={not desk.checked.passes()} on.click={office.file_draft()}>
          "File this plan"
        </button>
      }
    </header>
    if desk.checked.passes() {
      <p>
        "The reserve holds on confirmed fuel alone, the boat travels in daylight, and someone expects a call every night."
      </p>
      <p class="muted">
        "Filing starts the watch in this browser only. For an office on another computer, download the plan, and have it opened and filed there."
      </p>
    }
    if office.watch is not none and not office.is_draft_filed {
      <p class="warning">
        "The home office has a different plan. It won't see this one until it's filed."
      </p>
      <CopyToForm/>
    }
    <ul>
      for i, finding in @problems key i { <FindingRow finding={finding} class="problem"/> }
      for i, finding in @cautions key i { <FindingRow finding={finding} class="caution"/> }
    </ul>
  </section>
}

pub view CopyToForm() {
  <button class="small add" on.click={office.copy_to_form()}>
    <Icon name={icons.clipboard_copy}/>"Copy the filed plan to the form"
  </button>
}

view FindingRow(finding: Finding, ...li) {
  fn open_section() {
    desk.show_section(finding.section)
    Window.scroll_into_view("sections")
  }

  <li ...>
    <button class="plain" on.click={open_section()}>
      <span><strong>{finding.headline}</strong><small>{finding.remedy}</small></span>
      <Icon name={icons.chevron_right}/>
    </button>
  </li>
}
