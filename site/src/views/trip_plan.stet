// The plan as a document, to print and take along.
import ../desk
import ../words { liters }
import ./document { Document, Particulars }
import ./fuel_chart { FuelChart }
import ./river_map { RiverMap }
import ./trip_tables { LegTable, NightTable }
import ./turning_back { TurningBack }

pub view TripPlan() {
  (plan, review) = (desk.plan, desk.checked)

  <Document kind="Trip plan" plan={plan} passes={review.passes()}>
    <div class="forest"><RiverMap plan={plan} review={review}/></div>
    <Particulars plan={plan}/>
    <section class="stack">
      <hgroup>
        <h2>"Legs"</h2>
        <p>
          "Setting out with {liters(plan.tanks().loaded())}, and keeping {liters(plan.reserve)} in reserve. Only confirmed fuel is counted."
        </p>
      </hgroup>
      <LegTable plan={plan} review={review}/>
    </section>
    if not review.legs.is_empty() {
      <section class="stack unbroken">
        <h2>"Fuel and the way back"</h2>
        <div class="columns">
          <FuelChart plan={plan} legs={review.legs}/>
          <TurningBack plan={plan} legs={review.legs}/>
        </div>
      </section>
    }
    <section class="stack">
      <h2>"Nights and check-ins"</h2>
      <NightTable plan={plan} review={review}/>
    </section>
  </Document>
}
