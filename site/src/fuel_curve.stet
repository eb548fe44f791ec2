// The fuel aboard over a whole trip, as a line to draw.
import ./rules/fuel { Outlook, Tanks }
import ./rules/voyage { Leg, steps_of }

// `minute` counts only the time for which the engine has run.
pub data Reading { minute: Int, liters: Int }

// The line stops where the fuel runs out, since the boat does too.
pub fn curve(tanks: Tanks, legs: [Leg], outlook: Outlook) -> List<Reading> {
  var line = List<Reading>(), minute = 0
  for index, level in fuel.levels(tanks, steps_of(legs), outlook) {
    leg = legs[index]
    if index == 0 or level.taken_on > 0 { line.push(Reading { minute, liters: level.departure }) }
    if level.arrival < 0 {
      line.push(Reading {
        minute: minute + leg.minutes * level.departure / leg.step.burn,
        liters: 0,
      })

      break
    }

    minute += leg.minutes
    line.push(Reading { minute, liters: level.arrival })
  }

  line
}

// The engine minutes during which one day's legs are run.
pub data DaySpan { key day: Size, from: Int, to: Int }

pub fn day_spans(legs: [Leg]) -> List<DaySpan> {
  var spans = List<DaySpan>(), minute = 0
  for leg in legs {
    if spans.last()?.day != leg.run.day {
      spans.push(DaySpan { day: leg.run.day, from: minute, to: minute })
    }

    minute += leg.minutes
    spans[spans.size - 1].to = minute
  }

  spans
}
