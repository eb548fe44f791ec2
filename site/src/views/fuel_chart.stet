// The fuel aboard through the trip, against the reserve and the containers' capacity.
import ../fuel_curve { Reading, curve, day_spans }
import ../map_layout { Point, polyline }
import ../rules/plan { Plan }
import ../rules/voyage { Leg }
import ../words

const left = 4.0
const width = 500.0
const top = 22.0
const height = 150.0

// What the chart's full width and height stand for.
data Scale { minutes: Int, liters: Int }

fn Scale.x(self, minute: Int) -> F64 { (left + width * F64(minute) / F64(@minutes)).round_to(1) }

fn Scale.y(self, liters: Int) -> F64 {
  (top + height * (1.0 - F64(liters) / F64(@liters))).round_to(1)
}

fn Scale.points(self, line: [Reading]) -> Text {
  polyline(line.map(reading => Point { x: @x(reading.minute), y: @y(reading.liters) }))
}

pub view FuelChart(plan: Plan, legs: List<Leg>) {
  tanks = plan.tanks()
  scale = Scale {
    minutes: max(1, legs.sum(leg => leg.minutes)),
    liters: max(1, max(tanks.capacity, tanks.reserve)),
  }

  sure = curve(tanks, legs, :stops_empty)
  lowest = sure.min_by(reading => reading.liters) else return
  has_doubts = legs.any(leg => leg.step.unconfirmed > 0)
  floor = [
    Reading { minute: sure.last()?.minute else 0, liters: 0 },
    Reading { minute: 0, liters: 0 },
  ]

  <figure class="fuel-chart" class.short={lowest.liters < tanks.reserve}>
    <svg
      viewBox="0 0 508 194"
      role="img"
      aria-label="Fuel aboard over the hours that the engine runs"
    >
      <Days legs={legs} scale={scale}/>
      <polygon class="area" points="{scale.points(sure)} {scale.points(floor)}"/>
      <Limits capacity={tanks.capacity} reserve={tanks.reserve} scale={scale}/>
      if has_doubts {
        <polyline class="hoped" points={scale.points(curve(tanks, legs, :stops_stocked))}/>
      }
      <polyline class="sure" points={scale.points(sure)}/>
      <circle class="lowest" cx={scale.x(lowest.minute)} cy={scale.y(lowest.liters)} r="4.5"/>
    </svg>
    <figcaption>
      <span class="key">
        "Confirmed fuel only: "
        <strong>
          if lowest.liters == 0 { "runs out" } else { "lowest {words.liters(lowest.liters)}" }
        </strong>
      </span>
      if has_doubts {
        <span class="key dashed">"If the unconfirmed fuel is there"</span>
      }
    </figcaption>
  </figure>
}

view Days(legs: List<Leg>, scale: Scale) {
  for span in day_spans(legs) {
    (from, to) = (scale.x(span.from), scale.x(span.to))
    <line class="grid" x1={to} x2={to} y1={top} y2={top + height + 5.0}/>
    if to - from > 14.0 {
      <text class="day" x={(from + to) / 2.0} y={top + height + 16.0}>
        if to - from > 44.0 { "Day {span.day + 1}" } else { "{span.day + 1}" }
      </text>
    }
  }
}

view Limits(capacity: Int, reserve: Int, scale: Scale) {
  (full, low) = (scale.y(capacity), scale.y(reserve))

  <rect class="reserve" x={left} y={low} width={width} height={(top + height - low).round_to(1)}/>
  <line class="reserve-line" x1={left} x2={left + width} y1={low} y2={low}/>
  <text class="limit reserve-label" x={left + 6.0} y={low - 5.0}>
    "Reserve {words.liters(reserve)}"
  </text>
  <line class="grid" x1={left} x2={left + width} y1={full} y2={full}/>
  <text class="limit full-label" x={left + width} y={full - 7.0}>
    "Containers hold {words.liters(capacity)}"
  </text>
}
