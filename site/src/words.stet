// How figures are written. Times and dates are always the plan's own, whatever the device's zone.
import time
import ./rules/amending { Obstacle }
import ./rules/nights { CheckIn }
import ./rules/plan { Contact, Plan }
import ./rules/points { CallPoint }
import ./rules/sun { Position }
import ./rules/trip_clock { minutes_into }
import ./rules/voyage { Run }

pub const page_name = "River Fieldwork Travel Plan"

const weekdays: List<Text> = ["Mon", "Tue", "Wed", "Thu", "Fri", "Sat", "Sun"]

// A time that's given in minutes after the start of a day, which it may run past.
pub fn clock(minute: Int) -> Text {
  face = "{(minute / 60 % 24).zero_pad(2)}:{(minute % 60).zero_pad(2)}"
  match minute / 1440 {
    0 => face
    1 => "{face} next day"
    days => "{face}, {days} days later"
  }
}

pub fn span(minutes: Int) -> Text {
  if minutes < 60 { return "{minutes} min" }
  if minutes >= 48 * 60 { return "{minutes / 1440} days {minutes / 60 % 24} h" }
  if minutes % 60 == 0 { "{minutes / 60} h" } else { "{minutes / 60} h {minutes % 60} min" }
}

pub fn date(day: time.Date) -> Text {
  "{weekdays[day.weekday() - 1]} {day.day} {time.month_names[day.month - 1].first_bytes(3)}"
}

pub fn date_and_clock(plan: Plan, day: Size, minute: Int) -> Text {
  "{date(plan.date_of(day + minute.floor_div(1440)))}, {clock(minute.floor_mod(1440))}"
}

pub fn moment(plan: Plan, at: Moment) -> Text { date_and_clock(plan, 0, minutes_into(plan, at)) }

pub fn zone(plan: Plan) -> Text { "UTC−{plan.zone.hours_behind_utc}" }

pub fn title(plan: Plan) -> Text {
  if plan.title.is_blank() { "Untitled trip" } else { plan.title }
}

pub fn liters(amount: Int) -> Text { "{amount.with_commas()} L" }

pub fn position(at: Position) -> Text {
  north = if at.latitude < 0 { "S" } else { "N" }
  "{at.latitude.abs()}° {north}, {at.longitude.abs()}° W"
}

// As in "between Base and Village", or "at Plot" for a working day.
pub fn stretch(plan: Plan, run: Run) -> Text {
  (from, to) = (plan.river.name(run.hop.from), plan.river.name(run.hop.to))
  if run.is_local() { "at {from}" } else { "between {from} and {to}" }
}

pub fn point(called_from: CallPoint) -> Text {
  match called_from {
    :at(place) => place
    :along(way) => "{way.km} km past {way.from} toward {way.to}"
  }
}

// Runs of nights are joined up, as in "Nights 1, 3–5".
pub fn nights(numbers: [Int]) -> Text {
  var runs = List<(Int, Int)>()
  for number in numbers {
    if edit runs.last() is some(run) and run.1 + 1 == number {
      run.1 = number
    } else {
      runs.push((number, number))
    }
  }

  listed =
    runs.map(((first, last)) => if first == last { "{first}" } else { "{first}–{last}" }).join(", ")
  match numbers.size {
    0 => ""
    1 => "Night {listed}"
    else => "Nights {listed}"
  }
}

pub fn contact(who: Contact?) -> Text {
  named = who else return "Nobody"
  if named.phone.is_blank() { named.name } else { "{named.name}, {named.phone}" }
}

pub fn doing(plan: Plan, check_in: CheckIn) -> Text {
  if not check_in.is_working_day() { return "Travel from {plan.river.name(check_in.woke_at)}" }
  activity = plan.days[check_in.day].activity
  if activity.is_blank() { "Fieldwork" } else { activity }
}

pub fn dates(plan: Plan) -> Text {
  last = plan.date_of(max(0, plan.days.size - 1))
  "{date(plan.start)} to {date(last)} {last.year}"
}

// Why a filed plan can't be amended, to follow "since".
pub fn obstacle(reason: Obstacle) -> Text {
  match reason {
    :team_is_home => "its team is home"
    :first_day_changed => "the first day has changed"
    :clock_changed => "the clock has changed"
    :night_changed(day, was, now) => "night {day + 1} has changed from {was} to {now}"
    :no_check_in_left => "the new plan leaves no check-in unanswered"
  }
}
