// One day of travel, drawn from midnight to midnight against the hours of light.
import ../desk
import ../rules/nights { CheckIn }
import ../rules/review { arrives_in_dark, leaves_in_dark }
import ../words { clock }

fn percent(minute: Int) -> F64 { (F64(minute.clamp(0, 1440)) / 14.4).round_to(2) }

view Stretch(from: Int, to: Int, ...span) {
  <span style.left="{percent(from)}%" style.right="{(100.0 - percent(to)).round_to(2)}%" ...></span>
}

pub view DaylightBar(check_in: CheckIn) {
  legs = desk.checked.legs_on(check_in.day)
  last = legs.last() else return
  sunrise = desk.plan.daylight(check_in.day, check_in.woke_at).sunrise
  sunset = desk.plan.daylight(check_in.day, check_in.place).sunset

  <figure class="daylight">
    <div class="bar" aria-hidden="true">
      <Stretch from={sunrise} to={sunset} class="light"/>
      for i, leg in legs key i {
        is_dark = leaves_in_dark(desk.plan, leg) or arrives_in_dark(desk.plan, leg)
        <Stretch from={leg.departs} to={leg.arrives()} class="leg" class.in-dark={is_dark}/>
      }
      <span class="call" style.left="{percent(check_in.due)}%"></span>
    </div>
    <figcaption>
      <span class="totals">
        <strong class.danger={arrives_in_dark(desk.plan, last)}>
          "Arrives {clock(last.arrives())}"
        </strong>
        " · {legs.sum(leg => leg.km)} km · {words.liters(legs.sum(leg => leg.step.burn))}"
      </span>
      <span class="muted sun">"Daylight {clock(sunrise)} to {clock(sunset)}"</span>
    </figcaption>
  </figure>
}
