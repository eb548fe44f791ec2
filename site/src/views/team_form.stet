// Who goes, who stays behind, and how they keep in touch.
import ../desk { change }
import ./load_list { LoadList }
import ./parts { AddButton, Group, Measure, RemoveButton }
import ./rows { Row }

pub view TeamForm() {
  <Group title="Aboard" hint="Searchers need every name, and the boat needs every weight.">
    <LoadList
      loads={desk.plan.crew}
      noun="Person"
      add_label="Add a person"
      on.change={change(it => it.crew = value)}
    />
  </Group>
  <Contacts/>
  <Group title="Checking in">
    <label>
      "The team calls in on"
      <input
        placeholder="As in a satellite phone and its number"
        value={desk.plan.device}
        on.change={change(it => it.device = value)}
      />
    </label>
    <Measure
      label="Overdue after"
      unit="min"
      hint="How long the office waits past a missed check-in before it starts a search."
    >
      <input
        aria-label="Overdue after"
        inputmode="numeric"
        value={desk.plan.grace_minutes}
        on.change={change(it => it.grace_minutes = value)}
      />
    </Measure>
  </Group>
}

view Contacts() {
  <Group title="At the home office" hint="Choose one of these people for each night, under Days.">
    <ul class="lines" tabindex="-1">
      for i, contact in desk.plan.contacts {
        <li>
          <Row identity={contact}>
            <input
              aria-label="Contact {i + 1}"
              placeholder="Name"
              value={contact.name}
              on.change={change(it => it.contacts[i].name = value)}
            />
            <input
              aria-label="Contact {i + 1} phone"
              type="tel"
              placeholder="Phone"
              value={contact.phone}
              on.change={change(it => it.contacts[i].phone = value)}
            />
            <RemoveButton
              aria-label="Remove contact {i + 1}"
              on.click={change(it => _ = it.contacts.remove(i))}
            />
          </Row>
        </li>
      }
    </ul>
    <AddButton on.click={change(it => it.add_contact())}>"Add a contact"</AddButton>
  </Group>
}
