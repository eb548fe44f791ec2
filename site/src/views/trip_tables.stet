// The trip plan's tables: one row for each leg, and one for each check-in.
import fields
import extra/data_table { column }
import ../rules/fuel { Level }
import ../rules/plan { Plan }
import ../rules/review { Review, arrives_in_dark }
import ../rules/voyage { Leg, pace_on, steps_of }
import ../words { clock, liters }

data LegRow {
  number: Int,
  day: Text,
  leg: Text,
  water: Text,
  load: Text,
  leaves: Text,
  arrives: Text,
  taken_on: Text,
  burn: Text,
  left: Text,
  is_dark: Bool,
  is_short: Bool,
}

LegRow is fields.Fields

fn leg_rows(plan: Plan, legs: [Leg]) -> List<LegRow> {
  levels = fuel.levels(plan.tanks(), steps_of(legs), :stops_empty)
  List.filled_by(legs.size, index => {
    (leg, level) = (legs[index], levels[index])
    (from, to) = (plan.river.name(leg.run.hop.from), plan.river.name(leg.run.hop.to))
    is_local = leg.run.is_local()
    LegRow {
      number: index,
      day: "Day {leg.run.day + 1}",
      leg: if is_local { "Around {from}" } else { "{from} → {to}" },
      water: water(plan, leg),
      load: "{leg.run.load} kg",
      leaves: if is_local { "–" } else { clock(leg.departs) },
      arrives: if is_local { "–" } else { clock(leg.arrives()) },
      taken_on: if level.taken_on > 0 { liters(level.taken_on) } else { "–" },
      burn: liters(leg.step.burn),
      left: if level.arrival < 0 { "Empty" } else { liters(level.arrival) },
      is_dark: arrives_in_dark(plan, leg),
      is_short: level.arrival < plan.reserve,
    }
  })
}

fn water(plan: Plan, leg: Leg) -> Text {
  if leg.run.is_local() { return "{words.span(leg.minutes)} of engine time" }
  pace = pace_on(plan, leg.run.hop, leg.run.load) else panic("a leg has headway")
  "{leg.km} km {plan.river.heading_of(leg.run.hop).label} at {pace / 10}.{pace % 10} km/h"
}

// The rows are in the order of the trip, and would mean little in any other.
fn words_column(field: Str, label: Str) -> data_table.Column {
  column(field, label, sortable: false)
}

fn number_column(field: Str, label: Str) -> data_table.Column {
  column(field, label, sortable: false, numeric: true)
}

pub view LegTable(plan: Plan, review: Review) {
  live columns = [
    words_column("day", "Day"),
    words_column("leg", "Leg"),
    number_column("load", "Load"),
    number_column("leaves", "Leaves"),
    number_column("arrives", "Arrives"),
    number_column("taken_on", "Takes on"),
    number_column("burn", "Burns"),
    number_column("left", "Left"),
  ]

  live table =
    data_table.table(leg_rows(plan, review.legs), row => "{row.number}", @columns, is_paged: false)

  <data_table.Table
    table={@table}
    label="Legs"
    empty="There are no legs to show."
    class="document-table legs"
  >
    view cell(row, field) {
      match field {
        "leg" => <span>"{row.leg} " <small>{row.water}</small></span>
        "arrives" if row.is_dark => <strong class="danger">"{row.arrives}, dark"</strong>
        "left" if row.is_short => <strong class="danger">"{row.left} ⚠"</strong>
        else => "{@table.cell_text(row, field)}"
      }
    }
  </data_table.Table>
}

data NightRow { day: Text, date: Text, place: Text, work: Text, due: Text, contact: Text }
NightRow is fields.Fields

fn night_rows(plan: Plan, review: Review) -> List<NightRow> {
  review.check_ins.map(check_in => NightRow {
    day: "Day {check_in.day + 1}",
    date: words.date(plan.date_of(check_in.day)),
    place: plan.river.name(check_in.place),
    work: words.doing(plan, check_in),
    due: clock(check_in.due),
    contact: words.contact(check_in.contact),
  })
}

pub view NightTable(plan: Plan, review: Review) {
  live columns = [
    words_column("day", "Day"),
    words_column("date", "Date"),
    words_column("work", "Doing"),
    words_column("place", "Ends at"),
    words_column("due", "Check-in"),
    words_column("contact", "Expected by"),
  ]

  live table = data_table.table(night_rows(plan, review), row => row.day, @columns, is_paged: false)

  <data_table.Table
    table={@table}
    label="Nights and check-ins"
    empty="There are no days yet."
    class="document-table nightly"
  />
}
