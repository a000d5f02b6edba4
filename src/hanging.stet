// Keeps a box on the ground while its crane has a long wait for the other.
//
// The crane stands in the same place either way, and leaves at the same time. So nothing else in
// the plan changes, and the search needn't know.
import ./plan { Leg, Plan }
import ./yard { PerCrane }

// Where a crane would lift a box and then have a long wait with it, it waits first.
pub fn lift_just_in_time(take plan: Plan) -> Plan {
  sea = with_late_lifts(plan.timelines.sea, plan.timelines.land)
  land = with_late_lifts(plan.timelines.land, sea)
  Plan { timelines: PerCrane { sea, land }, finish: plan.finish }
}

// `others` is the other crane's timeline.
fn with_late_lifts(legs: [Leg], others: [Leg]) -> List<Leg> {
  var mended = List<Leg>()
  for leg in legs {
    if leg.is_long_wait() and mended.last() is some(lift) and may_put_off(lift, others) {
      _ = mended.pop()
      start = leg.end - lift.duration()
      add_wait(edit mended, Leg { ..leg, start: lift.start, end: start, load: none })
      mended.push(Leg { ..lift, start, end: leg.end })
    } else {
      mended.push(leg)
    }
  }

  mended
}

// The cranes must never both wait. The track doesn't have one wait through a lift that the other
// then stays at, but the proof of that rule doesn't rely on it.
fn may_put_off(leg: Leg, others: [Leg]) -> Bool {
  if leg.action is not :lift(_) { return false }
  first = others.partition_point(other => other.end <= leg.start)
  last = others.partition_point(other => other.start < leg.end)
  not others[first..last].any(other => other.is_stalled())
}

// A wait that follows another makes one row with it.
fn add_wait(edit legs: List<Leg>, wait: Leg) {
  if edit legs.last() is some(before) and before.action is :wait {
    before.end = wait.end
  } else {
    legs.push(wait)
  }
}
