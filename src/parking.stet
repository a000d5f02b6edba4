// Checks that a finished plan leaves the cranes at their parking places.
import ./plan { Leg, Plan }
import ./yard { Crane, Yard }

pub fn passes_check(yard: Yard, plan: Plan) -> Bool {
  claim result == ends_parked(yard, plan)

  crane_passes(yard.cranes.sea, plan.timelines.sea)
    and crane_passes(yard.cranes.land, plan.timelines.land)
}

// A crane that has a parking place ends the plan there, with no box on it.
pub spec fn ends_parked(yard: Yard, plan: Plan) -> Bool {
  ends_in_place(yard, plan)
    and (yard.cranes.sea.parking is none or ends_empty(plan.timelines.sea))
    and (yard.cranes.land.parking is none or ends_empty(plan.timelines.land))
}

pub spec fn ends_in_place(yard: Yard, plan: Plan) -> Bool {
  is_in_place(yard.cranes.sea, plan.timelines.sea)
    and is_in_place(yard.cranes.land, plan.timelines.land)
}

spec fn is_in_place(crane: Crane, legs: [Leg]) -> Bool {
  end = if legs.size == 0 { crane.home } else { legs[legs.size - 1].to }
  if crane.parking is some(place) { end == place }
}

spec fn ends_empty(legs: [Leg]) -> Bool {
  if legs.last() is some(leg) { leg.load is none or leg.action is :set_down(_) }
}

fn crane_passes(crane: Crane, legs: [Leg]) -> Bool {
  place = crane.parking else return true
  last = legs.last() else return crane.home == place
  is_loaded = last.load is not none and last.action is not :set_down(_)
  last.to == place and not is_loaded
}
