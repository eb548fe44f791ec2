// The list of places, each with the reach of river that leads to it.
import icons { Icon }
import widgets/toasts
import ../desk { change }
import ../rules/river { FuelStop, Reach, base }
import ../rules/river_edits { is_visited, leads_further, without_place }
import ../words
import ./parts { AddButton, Group, RemoveButton }
import ./place_dialogs { BaseDialog, PlaceDialog, SplitDialog }

type Editing = adding | editing(place: Size) | splitting(place: Size)

var open_dialog: Editing? = none

pub view RiverForm() {
  live river = desk.plan.river

  <Group
    title="Places and river legs"
    hint="List each camp, plot and fuel stop, and start a new leg wherever the current changes."
  >
    <ol class="places" tabindex="-1">
      <li>
        <Icon name={icons.house}/>
        <div>
          <strong>{@river.base_name}</strong>
          <small>"Base · {words.position(@river.base_position)}"</small>
        </div>
        <EditButton place={base}/>
      </li>
      for i, reach in @river.reaches key i { <PlaceRow place={i + 1} reach={reach}/> }
    </ol>
    <AddButton on.click={@open_dialog = :adding}>"Add a place"</AddButton>
  </Group>
  if @open_dialog is some(editing) {
    match editing {
      :adding => <PlaceDialog place={none} on.close={@open_dialog = none}/>
      :editing(0) => <BaseDialog on.close={@open_dialog = none}/>
      :editing(place) => <PlaceDialog place={place} on.close={@open_dialog = none}/>
      :splitting(place) => <SplitDialog place={place} on.close={@open_dialog = none}/>
    }
  }
}

view PlaceRow(place: Size, reach: Reach) {
  name = reach.to.name
  on_river = if reach.river.is_blank() { "" } else { " · {reach.river}" }

  <li>
    <Icon name={icons.map_pin}/>
    <div>
      <strong>{name}</strong>
      <small>
        "{reach.km} km {reach.heading.label} from {desk.plan.river.name(reach.from)} · current {reach.current} km/h{on_river}"
      </small>
      if reach.to.fuel is some(stop) {
        <FuelLine key={name} place={place} name={name} stop={stop}/>
      }
    </div>
    <button
      class="ghost icon small"
      aria-label="Add a stop before {name}"
      data-tip="Add a stop on this leg"
      disabled={reach.km < 2}
      on.click={@open_dialog = :splitting(place)}
    >
      <Icon name={icons.map_pin_plus}/>
    </button>
    <EditButton place={place}/>
    <RemoveButton aria-label="Remove {name}" data-tip="Remove" on.click={remove(place)}/>
  </li>
}

view EditButton(place: Size) {
  <button
    class="ghost icon small"
    aria-label="Edit {desk.plan.river.name(place)}"
    data-tip="Edit"
    on.click={@open_dialog = :editing(place)}
  >
    <Icon name={icons.pencil}/>
  </button>
}

view FuelLine(place: Size, name: Str, stop: FuelStop) {
  <p class="fuel" class.confirmed={stop.is_confirmed}>
    <span>
      <Icon name={icons.fuel}/>
      "{words.liters(stop.outward)} out, {words.liters(stop.homeward)} back"
    </span>
    <label>
      <input
        type="checkbox"
        role="switch"
        aria-label="Fuel at {name} is confirmed"
        checked={stop.is_confirmed}
        on.change={change(it => it.river.reaches[place - 1].to.fuel = FuelStop {
          ..stop,
          is_confirmed: checked,
        })}
      />
      if stop.is_confirmed { "Confirmed" } else { "Unconfirmed" }
    </label>
  </p>
}

fn remove(place: Size) {
  name = desk.plan.river.name(place)
  if is_visited(desk.plan, place) {
    toasts.show("A day ends at {name}. Change that day first.", kind: :warning)
  } else if leads_further(desk.plan.river, place) {
    toasts.show("Other places are reached from {name}. Change those first.", kind: :warning)
  } else {
    change(it => it = without_place(it, place))
  }
}
