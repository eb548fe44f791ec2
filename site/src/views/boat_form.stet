// The boat, its fuel and its cargo.
import ../desk { change }
import ../rules/plan { Container }
import ../words
import ./load_list { LoadList }
import ./parts { AddButton, Group, Measure, RemoveButton }
import ./rows { Row }

pub view BoatForm() {
  <Fuel/>
  <Containers/>
  <Group title="Cargo" hint="It's counted for the whole trip. Samples are added on working days.">
    <LoadList
      loads={desk.plan.cargo}
      noun="Cargo"
      add_label="Add cargo"
      on.change={change(it => it.cargo = value)}
    />
    <Weight/>
  </Group>
  <Boat/>
}

view Fuel() {
  <Group title="Fuel">
    <div class="fields">
      <Measure label="Aboard at the start" unit="L">
        <input
          inputmode="numeric"
          value={desk.plan.starting_fuel}
          on.change={change(it => it.starting_fuel = value)}
        />
      </Measure>
      <Measure label="Reserve" unit="L">
        <input
          inputmode="numeric"
          value={desk.plan.reserve}
          on.change={change(it => it.reserve = value)}
        />
      </Measure>
      <Measure label="Time at a fuel stop" unit="min">
        <input
          inputmode="numeric"
          value={desk.plan.refuel_minutes}
          on.change={change(it => it.refuel_minutes = value)}
        />
      </Measure>
    </div>
  </Group>
}

view Containers() {
  <Group title="Containers" hint="Together they hold {words.liters(desk.plan.capacity())}.">
    <ul class="lines" tabindex="-1">
      for i, kind in desk.plan.containers key i {
        <li>
          <Row identity={(kind, desk.plan.containers.size)}>
            <input
              class="kind"
              aria-label="Container {i + 1}"
              placeholder="Kind"
              value={kind.name}
              on.change={change(it => it.containers[i].name = value)}
            />
            <span class="input shortest">
              <input
                aria-label="Container {i + 1} count"
                inputmode="numeric"
                value={kind.count}
                on.change={change(it => it.containers[i].count = value)}
              />
              <span>"×"</span>
            </span>
            <span class="input short">
              <input
                aria-label="Container {i + 1} size"
                inputmode="numeric"
                value={kind.liters}
                on.change={change(it => it.containers[i].liters = value)}
              />
              <span>"L"</span>
            </span>
            <RemoveButton
              aria-label="Remove container {i + 1}"
              on.click={change(it => _ = it.containers.remove(i))}
            />
          </Row>
        </li>
      }
    </ul>
    <AddButton on.click={change(it => it.containers.push(Container {}))}>
      "Add a container"
    </AddButton>
  </Group>
}

view Weight() {
  plan = desk.plan
  (crew, cargo) = (plan.crew.sum(it => it.kg), plan.cargo.sum(it => it.kg))

  <p class="weight">
    <meter aria-label="Load" max={plan.boat.max_load} value={plan.starting_load()}></meter>
    <span>
      <strong>"{plan.starting_load()} of {plan.boat.max_load} kg"</strong>
      " at the start: crew {crew}, cargo {cargo}, full containers {plan.fuel_weight()}"
    </span>
  </p>
}

view Boat() {
  live boat = desk.plan.boat

  <Group title="Boat" hint="Give speeds in still water, at the throttle that you cruise at.">
    <label>
      "Name and description"
      <input value={@boat.name} on.change={change(it => it.boat.name = value)}/>
    </label>
    <div class="fields">
      <Measure label="Speed when empty" unit="km/h">
        <input
          inputmode="decimal"
          value={@boat.light_speed}
          on.change={change(it => it.boat.light_speed = value)}
        />
      </Measure>
      <Measure label="Speed at full load" unit="km/h">
        <input
          inputmode="decimal"
          value={@boat.laden_speed}
          on.change={change(it => it.boat.laden_speed = value)}
        />
      </Measure>
      <Measure label="Full load" unit="kg">
        <input
          inputmode="numeric"
          value={@boat.max_load}
          on.change={change(it => it.boat.max_load = value)}
        />
      </Measure>
      <Measure label="Fuel burn" unit="L/h">
        <input
          inputmode="decimal"
          value={@boat.burn_rate}
          on.change={change(it => it.boat.burn_rate = value)}
        />
      </Measure>
    </div>
  </Group>
}
