// Changes to the river that renumber its places. The days refer to places by number, so these have
// to move every reference along too, or a night would silently move to another camp.
import ./names { key_of }
import ./plan { Day, Plan }
import ./river { Place, Reach, River }

// Whether every day of `after` leads to the same place that it did in `before`.
spec fn keeps_the_camps(before: Plan, after: Plan) -> Bool {
  after.days.size == before.days.size and every i, day in before.days {
    match (day.destination, after.days[i].destination) {
      (some(was), some(now)) => after.river.place(now) == before.river.place(was)
      (none, none) => true
      else => false
    }
  }
}

pub fn is_visited(plan: Plan, place: Size) -> Bool {
  plan.days.any(day => day.destination == place)
}

pub fn leads_further(river: River, place: Size) -> Bool {
  river.reaches.any(reach => reach.from == place)
}

// Two places with one name would leave searchers unsure which was meant.
pub fn is_name_taken(river: River, name: Str, except: Size?) -> Bool {
  for number in 0..river.place_count() {
    if except != number and key_of(river.name(number)) == key_of(name) { return true }
  }

  false
}

pub fn without_place(plan: Plan, place: Size) -> Plan {
  require 1 <= place <= plan.river.reaches.size
  require not is_visited(plan, place) and not leads_further(plan.river, place)
  claim keeps_the_camps(plan, result)
  claim result.river.reaches.size == plan.river.reaches.size - 1

  var reaches =
    plan.river.reaches.map(reach => Reach { ..reach, from: closed_up(reach.from, place) })
  _ = reaches.remove(place - 1)
  days = plan.days.map(day => Day {
    ..day,
    destination: day.destination.map(to => closed_up(to, place)),
  })

  Plan { ..copy plan, river: River { ..plan.river, reaches }, days }
}

// Puts `stop` on the reach that leads to `place`, this many kilometers from its start.
pub fn with_stop_before(plan: Plan, place: Size, stop: Place, km: Int) -> Plan {
  require 1 <= place <= plan.river.reaches.size and 1 <= km < plan.river.reaches[place - 1].km
  claim keeps_the_camps(plan, result)
  claim result.river.reaches[place - 1].km + result.river.reaches[place].km
    == plan.river.reaches[place - 1].km

  whole = plan.river.reaches[place - 1]
  var reaches =
    plan.river.reaches.map(reach => Reach { ..reach, from: moved_up(reach.from, place) })
  reaches[place - 1] = Reach { ..whole, from: place, km: whole.km - km }
  reaches.insert(place - 1, Reach { ..whole, to: stop, km })
  days =
    plan.days.map(day => Day { ..day, destination: day.destination.map(to => moved_up(to, place)) })
  Plan { ..copy plan, river: River { ..plan.river, reaches }, days }
}

fn closed_up(number: Size, removed: Size) -> Size {
  if number > removed { number - 1 } else { number }
}

fn moved_up(number: Size, inserted: Size) -> Size {
  if number >= inserted { number + 1 } else { number }
}
