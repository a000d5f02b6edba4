// Checks that a finished plan leaves the cranes at their parking places.
import ./plan { Leg, Plan }
import ./yard { Crane, Yard }

pub fn is_kept(yard: Yard, plan: Plan) -> Bool {
  claim result == ends_parked(yard, plan)

  is_kept_by(yard.cranes.sea, plan.timelines.sea)
    and is_kept_by(yard.cranes.land, plan.timelines.land)
}

// A crane that has a parking place ends the plan there, with no box on it.
pub spec fn ends_parked(yard: Yard, plan: Plan) -> Bool {
  is_parked(yard.cranes.sea, plan.timelines.sea)
    and is_parked(yard.cranes.land, plan.timelines.land)
}

spec fn is_parked(crane: Crane, legs: [Leg]) -> Bool {
  if crane.parking is none { return true }
  if legs.size == 0 { return crane.parking == crane.home }
  leg = legs[legs.size - 1]
  crane.parking == leg.to and (leg.load is none or leg.action is :set_down(_))
}

fn is_kept_by(crane: Crane, legs: [Leg]) -> Bool {
  place = crane.parking else return true
  last = legs.last() else return crane.home == place
  is_loaded = last.load is not none and last.action is not :set_down(_)
  last.to == place and not is_loaded
}
