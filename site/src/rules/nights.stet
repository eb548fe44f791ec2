// Where the team spends each night, and who is waiting to hear from it.
import ./names { is_named }
import ./plan { Contact, Plan, minute_of }
import ./river { base }

// Every day ends with a check-in. On the last it says that the team is home, and on the others it
// stands for a night away. `due` and `overdue` are in minutes after the start of that day.
pub data CheckIn {
  key day: Size,
  woke_at: Size,
  place: Size,
  contact: Contact?,
  due: Int,
  overdue: Int,
}

pub fn CheckIn.is_working_day(self) -> Bool { @woke_at == @place }

pub fn check_ins(plan: Plan) -> List<CheckIn> {
  // Each day has exactly one, so each night has exactly one location.
  claim result.size == plan.days.size
  claim every day, check_in in result {
    check_in.day == day
      and check_in.woke_at <= plan.river.reaches.size
      and check_in.place <= plan.river.reaches.size
  }

  // The team wakes where it slept, and only moves on a day that names a destination.
  claim every day, check_in in result {
    check_in.woke_at == (if day == 0 { base } else { result[day - 1].place })
      and check_in.place == (plan.days[day].destination else check_in.woke_at)
  }

  claim every day, check_in in result {
    check_in.contact == named_contact(plan.contacts, plan.days[day].contact_id)
      and check_in.due == minute_of(plan.days[day].check_in)
      and check_in.overdue == check_in.due + plan.grace_minutes
  }

  var found = List<CheckIn>(), woke_at: Size = base
  for number, day in plan.days {
    place = day.destination else woke_at
    due = minute_of(day.check_in)
    contact = named_contact(plan.contacts, day.contact_id)
    found.push(CheckIn {
      day: number,
      woke_at,
      place,
      contact,
      due,
      overdue: due + plan.grace_minutes,
    })

    woke_at = place
  }

  found
}

// A contact who has been removed, or who has no name, counts as nobody.
pub fn named_contact(contacts: [Contact], id: Int?) -> Contact? {
  claim (result is not none)
    == any contact in contacts { id == contact.id and is_named(contact.name) }
  claim if result is some(contact) {
    id == contact.id and is_named(contact.name) and contacts.has(contact)
  }

  contacts.first_where(contact => id == contact.id and is_named(contact.name))
}
