// Keeps a box on the ground while its crane has a long wait for the other.
//
// The crane stands in the same place either way, and leaves at the same time. So nothing else in
// the plan changes, and the search needn't know.
part hanging_proofs

import ./motion
import ./parking
import ./plan { Leg, Plan }
import ./yard { PerCrane, Side, Yard }

// Where a crane would lift a box and then have a long wait with it, it waits first.
pub fn lift_just_in_time(yard: Yard, plan: Plan) -> Plan {
  proved require motion.moves_safely(yard, plan)
  claim motion.moves_safely(yard, result)
  claim parking.ends_in_place(yard, result) == parking.ends_in_place(yard, plan)

  proof unbroken_is_timeline(plan.timelines.land, yard.start, yard.cranes.land.home, plan.finish)
  sea = with_late_lifts(yard, :sea, plan.timelines.sea, plan.timelines.land)
  land = with_late_lifts(yard, :land, plan.timelines.land, sea)
  Plan { timelines: PerCrane { sea, land }, finish: plan.finish }
}

// `others` is the other crane's timeline.
fn with_late_lifts(yard: Yard, side: Side, legs: [Leg], others: [Leg]) -> List<Leg> {
  proved require keeps_motion_rules(yard, side, legs, others) and is_timeline(others)
  claim keeps_motion_rules(yard, side, result, others)
    and time_and_place(yard, side, result) == time_and_place(yard, side, legs)

  var mended = List<Leg>()
  for at, leg in legs {
    invariant keeps_motion_rules(yard, side, mended, others)
    invariant time_and_place(yard, side, mended) == time_and_place(yard, side, legs[..at])

    if leg.is_long_wait() and mended.last() is some(last) and may_put_off(last, others) {
      lift = mended.pop() else never
      start = leg.end - yard.cranes.of(side).lift_time
      wait = Leg { ..leg, start: lift.start, end: start, load: none }
      late_lift = Leg { ..lift, start, end: leg.end }
      proof may_stand(yard, side, lift, leg, wait, others)
      proof may_stand(yard, side, lift, leg, late_lift, others)
      add_wait(edit mended, wait)
      mended.push(late_lift)
    } else {
      mended.push(leg)
    }
  }

  mended
}

// Whether the leg is a lift, and the other crane is busy for all of it. This crane will wait at
// that time instead, and the two must never both wait.
//
// The other crane isn't expected to be idle then. But that isn't proved, so it's tested here.
fn may_put_off(leg: Leg, others: [Leg]) -> Bool {
  proved require is_timeline(others)
  claim if result {
    leg.action is :lift(_) and every other in others { is_busy_during(other, leg) }
  }

  if leg.action is not :lift(_) { return false }
  later = others[others.partition_point(other => other.end <= leg.start)..]
  during = later[..later.partition_point(other => other.start < leg.end)]
  not during.any(other => other.is_stalled())
}

// A wait that follows another makes one row with it.
fn add_wait(edit legs: List<Leg>, wait: Leg) {
  claim every yard: Yard, side: Side, others: List<Leg> {
    if may_add_wait(yard, side, old legs, wait, others) {
      keeps_motion_rules(yard, side, legs, others)
        and time_and_place(yard, side, legs) == (wait.end, wait.to)
    }
  } by {
    if (old legs).last() is some(before) and before.action is :wait {
      may_stand(yard, side, before, wait, Leg { ..before, end: wait.end }, others)
    }
  }

  if edit legs.last() is some(before) and before.action is :wait {
    before.end = wait.end
  } else {
    legs.push(wait)
  }
}
