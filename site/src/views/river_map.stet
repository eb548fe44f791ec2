// A sketch of the rivers, with the camps, the fuel stops and the turning point.
import icons { Icon }
import extra/zoomable { Zoomable }
import ../map_layout { Layout, Spot, label_gap, lay_out, line_height, polyline }
import ../map_room
import ../rules/mark { Mark }
import ../rules/plan { Plan }
import ../rules/points { Fix }
import ../rules/review { Review }
import ../rules/river { base }
import ../rules/search { Search }
import ../rules/turning { turning_point }
import ../words

// With a `search`, the map picks out the water to search and the place to begin. With that or a
// `mark`, it leaves out the turning point.
pub view RiverMap(plan: Plan, review: Review, search: Search? = none, mark: Mark? = none) {
  live legs = if search is some(area) { area.legs } else { review.legs }
  live used = Set.of(
    @legs.filter(leg => not leg.run.is_local()).map(leg => max(leg.run.hop.from, leg.run.hop.to))
  )
  live start: Size? = if search is some(area) and area.stray is none { area.begin_at } else { none }
  live nights = nights_at(review, plan.river.place_count())
  live notes = List.filled_by(@nights.size, place => if @start == place {
    "Begin here"
  } else {
    words.nights(@nights[place])
  })

  live turning = if search is none and mark is none {
    turning_point(plan, review.legs)?.fix(review.legs)
  } else {
    none
  }

  live layout = lay_out(
    plan.river,
    map_room.width,
    @notes,
    flag: if mark is some(called) { called.fix } else { @turning },
  )

  // Branches share some water, so those that are used are drawn last.
  reached =
    List.filled_by(plan.river.reaches.size, index => index + 1).sorted_by(place => @used.has(place))

  <Zoomable label="Sketch map, not to scale" class="map">
    <svg
      viewBox="0 0 {@layout.width} {@layout.height}"
      class="sketch"
      class.searching={search is not none}
    >
      for place in reached {
        <Water plan={plan} layout={@layout} place={place} is_used={@used.has(place)}/>
      }
      for place, spot in @layout.spots key place {
        <Marker
          plan={plan}
          place={place}
          spot={spot}
          is_camp={not @nights[place].is_empty()}
          is_start={@start == place}
        />
      }
      if @turning is some(fix) {
        <Flag class="flag turning" plan={plan} layout={@layout} fix={fix} label="Turning point"/>
      }
      if mark is some(called) {
        <Flag
          class="flag mark"
          plan={plan}
          layout={@layout}
          fix={called.fix}
          label={called.kind.label}
        />
      }
    </svg>
  </Zoomable>
}

// The numbers of the nights that are spent at each place.
fn nights_at(review: Review, place_count: Size) -> List<List<Int>> {
  var nights = List.filled(place_count, List<Int>())
  for night in review.check_ins[..max(0, review.check_ins.size - 1)] {
    nights[night.place].push(night.day + 1)
  }

  nights
}

view Water(plan: Plan, layout: Layout, place: Size, is_used: Bool) {
  reach = plan.river.reaches[place - 1]
  course = polyline(layout.course(plan.river, place))
  (milepost, runs_right) = layout.milepost(plan.river, place)

  <g class="reach" class.used={is_used} data-place={place} data-heading={reach.heading.name}>
    <polyline class="bank" points={course}/>
    <polyline class="water" points={course}/>
    <polyline class="current" points={course}/>
    <text x={milepost.x.round()} y={milepost.y.round()}>
      if (reach.heading == :upstream) == runs_right { "← {reach.km} km" } else { "{reach.km} km →" }
    </text>
  </g>
}

view Marker(plan: Plan, place: Size, spot: Spot, is_camp: Bool, is_start: Bool) {
  top = if spot.is_above { -label_gap - spot.label.height() } else { label_gap }

  <g
    class="place"
    class.start={is_start}
    data-place={place}
    transform="translate({spot.at.text()})"
  >
    if is_start { <circle class="halo" r="21"/> }
    if place == base or is_camp {
      <circle class="camp" r="15"/>
      <Glyph icon={if place == base { icons.house } else { icons.tent }}/>
    } else {
      <circle class="camp" r="6"/>
    }
    if plan.river.place(place).fuel is some(stop) {
      <g
        class="fuel"
        class.confirmed={stop.is_confirmed}
        transform={if spot.is_above { "translate(-22,27)" } else { "translate(-22,-27)" }}
      >
        <circle r="13"/>
        <Glyph icon={icons.fuel}/>
      </g>
    }
    <text class="name"><Lines lines={spot.label.name} top={top}/></text>
    <text class="nights">
      <Lines lines={spot.label.note} top={top + line_height * F64(spot.label.name.size)}/>
    </text>
  </g>
}

view Lines(lines: List<Text>, top: F64) {
  for i, line in lines key i {
    <tspan x="0" y={top + line_height * F64(i) + 13.0}>{line}</tspan>
  }
}

view Glyph(icon: icons.Drawing) {
  <g class="glyph" transform="translate(-8,-8)"><Icon name={icon} width="16" height="16"/></g>
}

view Flag(plan: Plan, layout: Layout, fix: Fix, label: Str, ...g) {
  (at, is_above) = layout.pin(plan.river, fix)

  // The flag goes on the side that the names aren't on, and keeps clear of the map's edges.
  y = if is_above { 56 } else { -56 }
  x = (at.x.clamp(56.0, layout.width - 56.0) - at.x).round()

  <g transform="translate({at.text()})" ...>
    <line y2={y}/>
    <circle r="5"/>
    <rect x={x - 54.0} y={y - 11} width="108" height="22" rx="5"/>
    <text x={x} y={y + 4}>{label}</text>
  </g>
}
