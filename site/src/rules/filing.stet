// Which plans the home office can have on file.
import json { Json }
import ./plan { Plan }
import ./review { review }

// A plan that passed by the rules of the day on which it was filed. Its team may be on the river
// when the rules change, so loading it must never depend on `review`.
pub type Filed { pub readonly plan: Plan } where not plan.days.is_empty()

pub Filed is Json

pub fn file(plan: Plan) -> Filed? {
  claim (result is not none) == review(plan).passes()
  claim if result is some(filed) { identical(filed.plan, plan) }

  if review(plan).passes() { Filed { plan } } else { none }
}

// No verdict on a plan, today's or a later version's, keeps it from being on file.
pub proof fn any_trip_can_be_on_file(plan: Plan) {
  require not plan.days.is_empty()
  claim identical(Filed { plan }.plan, plan)
}
