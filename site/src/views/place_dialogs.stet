// The dialogs that add or change a place. Nothing reaches the plan until the whole form is valid.
import widgets/dialog
import ../desk { change }
import ../place_draft { Draft, Mistake, Supply, checked_name }
import ../rules/boat { Heading }
import ../rules/plan { Plan }
import ../rules/river { Km, Place, Reach, base }
import ../rules/river_edits { with_stop_before }
import ../rules/sun { Latitude, Longitude, Position }
import ./parts { Measure }

fn store_reach(place: Size?, reach: Reach) {
  match place {
    some(number) => change(it => it.river.reaches[number - 1] = reach)
    none => change(it => it.river.reaches.push(reach))
  }
}

fn add_stop(place: Size, stop: Place, km: Km) {
  change(it => it = with_stop_before(it, place, stop, km))
}

// `place` is none for a new one.
pub view PlaceDialog(place: Size?, on.close) {
  var river = desk.plan.river
  var draft = Draft.of(desk.plan.river, place)
  var problem = ""

  fn save() {
    reach = @draft.finish(@river, place) catch mistake {
      @problem = mistake.message
      return
    }

    store_reach(place, reach)
    on.close()
  }

  <Frame
    title={if place is none { "Add a place" } else { "Edit a place" }}
    problem={@problem}
    on.save={save()}
    on.close={on.close()}
  >
    <label>"Name" <input autofocus value={edit @draft.name}/></label>
    <div class="fields">
      <label>
        "Reached from"
        <select value={edit @draft.from}>
          for earlier in 0..(place else @river.place_count()) {
            <option value={earlier}>{@river.name(earlier)}</option>
          }
        </select>
      </label>
      <label>"River" <input value={edit @draft.river}/></label>
    </div>
    <LegFields draft={edit @draft}/>
    <FuelFields draft={edit @draft}/>
    <label>
      "How searchers will recognize it (optional)" <input value={edit @draft.landmark}/>
    </label>
    <PositionFields latitude={edit @draft.latitude} longitude={edit @draft.longitude}/>
    <small class="muted">
      "The position is optional. Without one, daylight is that of the nearest place toward the base."
    </small>
  </Frame>
}

view LegFields(edit draft: Draft) {
  <div class="fields">
    <Measure label="Distance by river" unit="km">
      <input inputmode="numeric" value={edit @draft.km}/>
    </Measure>
    <Measure label="Current" unit="km/h">
      <input inputmode="decimal" value={edit @draft.current}/>
    </Measure>
    <label>
      "The way out is"
      <select value={edit @draft.heading}>
        for heading in Heading.all { <option value={heading.name}>{heading.label}</option> }
      </select>
    </label>
  </div>
}

view FuelFields(edit draft: Draft) {
  <div class="fields">
    <label>
      "Fuel here"
      <select value={edit @draft.supply}>
        for supply in Supply.all { <option value={supply.name}>{supply.label}</option> }
      </select>
    </label>
    if @draft.supply != :no_fuel {
      <Measure label="On the way out" unit="L">
        <input inputmode="numeric" value={edit @draft.outward}/>
      </Measure>
      <Measure label="On the way back" unit="L">
        <input inputmode="numeric" value={edit @draft.homeward}/>
      </Measure>
    }
  </div>
}

view PositionFields(edit latitude: Latitude?, edit longitude: Longitude?) {
  <div class="fields">
    <Measure label="Latitude" unit="°">
      <input placeholder="As in -3.3540" value={edit @latitude}/>
    </Measure>
    <Measure label="Longitude" unit="°">
      <input placeholder="As in -64.7110" value={edit @longitude}/>
    </Measure>
  </div>
}

pub view BaseDialog(on.close) {
  var name: Text = desk.plan.river.base_name
  var latitude: Latitude? = desk.plan.river.base_position.latitude
  var longitude: Longitude? = desk.plan.river.base_position.longitude
  var problem = ""

  fn save() {
    {
      base_name = checked_name(desk.plan.river, @name, base)
      position = place_draft.position(@latitude, @longitude)
        else fail Mistake { message: "Sunrise and sunset need the base's position." }
      change(it => (it.river.base_name, it.river.base_position) = (base_name, position))
      on.close()
    } catch mistake {
      @problem = mistake.message
    }
  }

  <Frame title="Edit the base" problem={@problem} on.save={save()} on.close={on.close()}>
    <label>"Name" <input autofocus value={edit @name}/></label>
    <PositionFields latitude={edit @latitude} longitude={edit @longitude}/>
  </Frame>
}

pub view SplitDialog(place: Size, on.close) {
  var river = desk.plan.river
  var name = ""
  var km: Km? = none
  var problem = ""
  live whole = @river.reaches[place - 1]

  fn save() {
    {
      stop = Place { name: checked_name(@river, @name, none) }
      distance = @km else @whole.km
      if distance >= @whole.km {
        fail Mistake { message: "Enter a distance from 1 to {@whole.km - 1} km." }
      }

      add_stop(place, stop, distance)
      on.close()
    } catch mistake {
      @problem = mistake.message
    }
  }

  <Frame title="Add a stop on this leg" problem={@problem} on.save={save()} on.close={on.close()}>
    <p>"It's {@whole.km} km from {@river.name(@whole.from)} to {@whole.to.name}."</p>
    <label>"Name" <input autofocus value={edit @name}/></label>
    <Measure label="Distance from {@river.name(@whole.from)}" unit="km">
      <input inputmode="numeric" value={edit @km}/>
    </Measure>
  </Frame>
}

// Places go by number, so a form mustn't be saved once another tab may have renumbered them.
view Frame(title: Str, problem: Str, on.save, on.close, children: view()) {
  var river_at_opening = desk.plan.river
  live is_stale = desk.plan.river != @river_at_opening

  <dialog.AlertDialog class="place-dialog" aria-label={title} on.close={on.close()}>
    <form on.submit={if not @is_stale { on.save() }}>
      <h2>{title}</h2>
      children()
      if @is_stale {
        <p class="alert danger" role="alert">
          "The river was changed in another tab. Cancel, and start again."
        </p>
      } else if not problem.is_empty() {
        <p class="alert danger" role="alert">{problem}</p>
      }
      <footer>
        <button type="button" on.click={on.close()}>"Cancel"</button>
        <button class="primary" disabled={@is_stale}>"Save"</button>
      </footer>
    </form>
  </dialog.AlertDialog>
}
