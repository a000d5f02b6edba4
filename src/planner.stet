// Makes the plan for a yard. Only a plan that has passed the checks gets this far.
must only panic explicitly

import ./boxes
import ./motion
import ./parking
import ./plan { Plan }
import ./readiness
import ./rounds { better }
import ./rush { plan_rushes_first }
import ./tally { Figures }
import ./yard { Yard }

// `effort` is how many changes to the schedule are tried in each round.
pub fn make_plan(yard: Yard, effort: Size) -> Plan {
  proved require yard.is_plannable()
  claim motion.moves_safely(yard, result)
  claim boxes.handles_safely(yard, result.legs())
  claim readiness.respects_ready_times(yard, result)
  claim parking.ends_parked(yard, result)

  // This check also tests two rules that no spec function states: that no box hangs until its
  // destination is ready, and that a wait to lift ends just when the crane has to leave.
  claim readiness.passes_check(yard, result)

  claim terminates

  // The search sees only a few moves at a time, so it can harm the ones that come after them.
  unsearched = plan_rushes_first(yard, 0)
  if effort == 0 { return unsearched.plan }
  better(plan_rushes_first(yard, effort), unsearched).plan
}

// No effort gives a plan that's later in total than with no search, or as late and finished later.
pub proof fn searching_never_hurts(yard: Yard, effort: Size) {
  require yard.is_plannable()

  claim if make_plan(yard, effort) returns searched {
    if make_plan(yard, 0) returns unsearched {
      (Figures.of(yard, searched).total_lateness, searched.finish)
        <= (Figures.of(yard, unsearched).total_lateness, unsearched.finish)
    }
  }
}
