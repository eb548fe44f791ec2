// A list of names and weights, which serves for the crew and for the cargo.
import ../rules/plan { Load }
import ./parts { AddButton, RemoveButton }
import ./rows { Row }

// `noun` names one row, as in "Person".
pub view LoadList(loads: List<Load>, noun: Str, add_label: Str, on.change: List<Load>) {
  fn change(make_change: fn(edit List<Load>)) {
    var changed = loads
    make_change(edit changed)
    on.change(changed)
  }

  <ul class="lines" tabindex="-1">
    for i, load in loads key i {
      <li>
        <Row identity={(load, loads.size)}>
          <input
            aria-label="{noun} {i + 1}"
            placeholder="Name"
            value={load.name}
            on.change={change(it => it[i].name = value)}
          />
          <span class="input short">
            <input
              aria-label="{noun} {i + 1} weight"
              inputmode="numeric"
              value={load.kg}
              on.change={change(it => it[i].kg = value)}
            />
            <span>"kg"</span>
          </span>
          <RemoveButton
            aria-label="Remove {noun.lower_ascii()} {i + 1}"
            on.click={change(it => _ = it.remove(i))}
          />
        </Row>
      </li>
    }
  </ul>
  <AddButton on.click={change(it => it.push(Load {}))}>{add_label}</AddButton>
}
