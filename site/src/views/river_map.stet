// A sketch of the rivers, with the camps, the fuel stops and the turning point.
import icons { Icon }
import extra/zoomable { Zoomable }
import ../map_layout { Layout, Point, Spot, lay_out }
import ../rules/plan { Plan }
import ../rules/review { Review }
import ../rules/river { base }
import ../rules/search { Search }
import ../rules/turning { turning_point }
import ../words

// With a `search`, the map picks out the water to search and the place to begin.
pub view RiverMap(plan: Plan, review: Review, search: Search? = none) {
  live layout = lay_out(plan.river)
  live legs = if search is some(area) { area.legs } else { review.legs }

  <Zoomable label="Sketch map, not to scale" class="map">
    <svg
      viewBox="0 0 {@layout.width} {@layout.height}"
      class="sketch"
      class.searching={search is not none}
    >
      for index, _ in plan.river.reaches key index {
        is_used = @legs.any(
          leg => not leg.run.is_local() and max(leg.run.hop.from, leg.run.hop.to) == index + 1
        )
        <Water plan={plan} layout={@layout} place={index + 1} is_used={is_used}/>
      }
      for place, spot in @layout.spots key place {
        <Marker
          plan={plan}
          review={review}
          place={place}
          spot={spot}
          is_start={search is some(area) and area.stray is none and area.begin_at == place}
        />
      }
      if search is none {
        <TurningFlag plan={plan} review={review} layout={@layout}/>
      }
    </svg>
  </Zoomable>
}

view Water(plan: Plan, layout: Layout, place: Size, is_used: Bool) {
  reach = plan.river.reaches[place - 1]
  course = layout.course(plan.river, place)
  middle = layout.along(plan.river, place, 0.5)
  level = (layout.spots[reach.from].at.y + layout.spots[place].at.y) / 2.0
  label_y = if layout.spots[place].lane == layout.spots[reach.from].lane {
    level - 30.0
  } else {
    middle.y + 32.0
  }

  <g class="reach" class.used={is_used} data-place={place} data-heading={reach.heading.name}>
    <polyline class="bank" points={course}/>
    <polyline class="water" points={course}/>
    <polyline class="current" points={course}/>
    <text x={middle.x.round()} y={label_y.round()}>
      if reach.heading == :upstream { "← {reach.km} km" } else { "{reach.km} km →" }
    </text>
  </g>
}

view Marker(plan: Plan, review: Review, place: Size, spot: Spot, is_start: Bool) {
  found = plan.river.place(place)
  away = review.check_ins[..max(0, review.check_ins.size - 1)]
  nights = away.filter(night => night.place == place).map(night => night.day + 1)
  is_above = spot.lane == 0

  <g class="place" class.start={is_start} transform="translate({spot.at.text()})">
    if is_start { <circle class="halo" r="21"/> }
    if place == base or not nights.is_empty() {
      <circle class="camp" r="15"/>
      <Glyph icon={if place == base { icons.house } else { icons.tent }}/>
    } else {
      <circle class="camp" r="6"/>
    }
    if found.fuel is some(stop) {
      <g
        class="fuel"
        class.confirmed={stop.is_confirmed}
        transform={if is_above { "translate(-14,29)" } else { "translate(-14,-29)" }}
      >
        <circle r="13"/>
        <Glyph icon={icons.fuel}/>
      </g>
    }
    <text class="name" y={if is_above { -42 } else { 36 }}>
      {words.shortened(found.name, 18)}
    </text>
    <text class="nights" y={if is_above { -25 } else { 53 }}>
      if is_start { "Begin here" } else { {words.nights(nights)} }
    </text>
  </g>
}

view Glyph(icon: icons.Drawing) {
  <g class="glyph" transform="translate(-8,-8)"><Icon name={icon} width="16" height="16"/></g>
}

view TurningFlag(plan: Plan, review: Review, layout: Layout) {
  point = turning_point(plan, review.legs) else return
  leg = review.legs[point.leg]
  at = if point.km == 0 {
    layout.spots[leg.run.hop.from].at
  } else if point.km == leg.km {
    layout.spots[leg.run.hop.to].at
  } else {
    layout.along(plan.river, leg.run.hop.to, F64(point.km) / F64(leg.km))
  }

  // The flag goes on the side that the names aren't on.
  y = if layout.spots[leg.run.hop.to].lane == 0 { 56 } else { -32 }

  <g class="turning" transform="translate({at.text()})">
    <line y2={y}/>
    <circle r="5"/>
    <rect x="-50" y={y - 11} width="100" height="22" rx="5"/>
    <text y={y + 4}>"Turning point"</text>
  </g>
}
