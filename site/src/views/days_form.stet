// The trip day by day: where the team goes, what it does, and how it checks in.
import icons { Icon }
import extra/sortable { Sortable }
import ../desk { change }
import ../rules/names { is_named }
import ../rules/nights { CheckIn }
import ../rules/plan { Day }
import ../rules/river { base }
import ../rules/sun { Zone }
import ../words
import ./daylight_bar { DaylightBar }
import ./parts { AddButton, Group, Measure, RemoveButton }
import ./rows { Row }

pub view DaysForm() {
  <Group title="Days" hint="Each day ends at one place, with a call to one person.">
    <div class="fields">
      <label>
        "First day"
        <input type="date" value={desk.plan.start} on.change={change(it => it.start = value)}/>
      </label>
      <label>
        "Clock"
        <select value={desk.plan.zone} on.change={change(it => it.zone = value)}>
          for zone in Zone.all { <option value={zone.name}>{zone.label}</option> }
        </select>
      </label>
    </div>
    if desk.plan.days.is_empty() {
      <p class="empty">
        if desk.plan.river.reaches.is_empty() {
          "Add a place under River, and then a day of travel to it."
        } else {
          "There are no days yet."
        }
      </p>
    }
    <Sortable
      items={desk.plan.days}
      id={day => day.id}
      name={day => "Day {number_of(day) + 1}"}
      label="Days"
      by_handle_only={true}
      class="days"
      on.move={change(it => value.apply(edit it.days, day => day.id))}
    >
      view row(day) {
        check_in = desk.checked.check_ins.get(number_of(day)) else return
        <Row identity={(day, check_in.is_working_day())}>
          <DayCard day={day} check_in={check_in}/>
        </Row>
      }
    </Sortable>
    <div class="row">
      <AddButton disabled={desk.plan.river.reaches.is_empty()} on.click={add_travel()}>
        "Add a day of travel"
      </AddButton>
      <AddButton on.click={change(it => it.insert_day(it.days.size, none))}>
        "Add a working day"
      </AddButton>
    </div>
  </Group>
}

fn number_of(day: Day) -> Size {
  desk.plan.days.find_where(other => other.id == day.id) else desk.plan.days.size
}

// From the base, the likeliest trip is to the last place listed. From anywhere else, it's home.
fn add_travel() {
  is_home = (desk.checked.check_ins.last()?.place else base) == base
  change(it => it.insert_day(it.days.size, if is_home { it.river.reaches.size } else { base }))
}

view DayCard(day: Day, check_in: CheckIn) {
  index = check_in.day
  river = desk.plan.river

  <article class="day" aria-label="Day {index + 1}">
    <header>
      <h4>"Day {index + 1}" <small>{words.date(desk.plan.date_of(index))}</small></h4>
      <select
        aria-label="Plan for day {index + 1}"
        value={day.destination}
        on.change={change(it => it.days[index].destination = value)}
      >
        <option value="">"Work at {river.name(check_in.woke_at)}"</option>
        for place in 0..river.place_count() {
          <option value={place}>
            if place == check_in.woke_at {
              "Stay at {river.name(place)}"
            } else {
              "Travel to {river.name(place)}"
            }
          </option>
        }
      </select>
      <button
        class="ghost icon small"
        aria-label="Add a day after day {index + 1}"
        data-tip="Add a day after this"
        on.click={change(it => it.insert_day(index + 1, none))}
      >
        <Icon name={icons.calendar_plus}/>
      </button>
      <RemoveButton
        aria-label="Remove day {index + 1}"
        data-tip="Remove"
        on.click={change(it => _ = it.days.remove(index))}
      />
    </header>
    if check_in.is_working_day() {
      <WorkFields day={day} index={index}/>
    } else {
      <DaylightBar check_in={check_in}/>
    }
    <div class="fields">
      if not check_in.is_working_day() {
        <label>
          "Leave at"
          <input
            type="time"
            aria-label="Leave at, day {index + 1}"
            value={day.departure}
            on.change={change(it => it.days[index].departure = value)}
          />
        </label>
      }
      <CheckInFields day={day} check_in={check_in}/>
    </div>
    <Night check_in={check_in}/>
  </article>
}

view WorkFields(day: Day, index: Size) {
  <div class="work">
    <label>
      "Work"
      <input
        aria-label="Work, day {index + 1}"
        placeholder="What, and where"
        value={day.activity}
        on.change={change(it => it.days[index].activity = value)}
      />
    </label>
    <Measure label="Engine time" unit="h">
      <input
        aria-label="Engine time, day {index + 1}"
        inputmode="decimal"
        value={day.engine_hours}
        on.change={change(it => it.days[index].engine_hours = value)}
      />
    </Measure>
    <Measure label="Samples" unit="kg">
      <input
        aria-label="Samples, day {index + 1}"
        inputmode="numeric"
        value={day.samples}
        on.change={change(it => it.days[index].samples = value)}
      />
    </Measure>
  </div>
}

view CheckInFields(day: Day, check_in: CheckIn) {
  index = check_in.day

  <label>
    "Check in at"
    <input
      type="time"
      aria-label="Check in at, day {index + 1}"
      value={day.check_in}
      on.change={change(it => it.days[index].check_in = value)}
    />
  </label>
  <label>
    "Expected by"
    <select
      aria-label="Expected by, day {index + 1}"
      aria-invalid={check_in.contact is none}
      value={check_in.contact?.id}
      on.change={change(it => it.days[index].contact_id = value)}
    >
      <option value="">"Nobody yet"</option>
      for contact in desk.plan.contacts if is_named(contact.name) {
        <option value={contact.id}>{contact.name}</option>
      }
    </select>
  </label>
}

view Night(check_in: CheckIn) {
  place = desk.plan.river.name(check_in.place)

  <footer>
    if check_in.day + 1 < desk.plan.days.size {
      <Icon name={icons.moon}/>
      "Night {check_in.day + 1} at {place}"
    } else if check_in.place == base {
      <Icon name={icons.house}/>
      "Home at {place}"
    } else {
      <span class="danger">"Still at {place}, with no way home planned"</span>
    }
  </footer>
}
