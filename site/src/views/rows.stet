// One row of a list in the form. Rows go by position, or by an id that another plan may use too, so
// another tab can put a different row under someone's hands.
import ../desk

// If another tab changes `identity`, this may no longer be the same row, so its fields start over.
// Two rows can look the same, so for one that has no id, `identity` includes the size of its list.
pub view Row<T: Equal + Copy + Owned>(identity: T, children: view()) {
  var seen = identity
  var restarts = 0

  task notice_other_tabs {
    restart on identity

    if desk.is_changed_elsewhere and identity != @seen { @restarts += 1 }
    @seen = identity
  }

  <Fields key={@restarts}>children()</Fields>
}

// A field that's taken away gets no `on.change`, so what was being typed in it is dropped.
view Fields(children: view()) {
  var is_typing = false

  task report_dropped_entry {
    report = on_exit(() => if @is_typing { desk.report_dropped_entry() })
    await until false
  }

  <div
    style.display="contents"
    on.input={@is_typing = true}
    on.change={@is_typing = false}
    on.focusout={@is_typing = false}
  >
    children()
  </div>
}
