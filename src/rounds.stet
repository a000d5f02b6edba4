// Plans a yard in rounds, and checks each plan before anyone sees it.
must only panic explicitly

import ./backlog { Backlog }
import ./boxes
import ./dispatch { Dispatcher, Stop, are_feasible, boxes_moved_by }
import ./motion
import ./parking
import ./plan { Plan }
import ./ranking { Cost }
import ./readiness
import ./schedule { Schedule }
import ./search
import ./tally { Figures }
import ./units { ClockTime }
import ./yard { Yard }

// A whole plan that has passed the checks, and the order of its stops.
pub type CheckedPlan {
  pub readonly plan: Plan,
  pub readonly stops: List<Stop>,
  pub readonly figures: Figures,
}

pub spec fn CheckedPlan.is_checked(self, yard: Yard) -> Bool {
  motion.moves_safely(yard, @plan)
    and boxes.handles_safely(yard, @plan.legs())
    and readiness.passes_check(yard, @plan)
    and parking.ends_parked(yard, @plan)
    and @figures == Figures.of(yard, @plan)
}

// The first try keeps both cranes busy. If boxes are late, then less urgent moves may have got in
// their way, so the second holds those back. That can leave a crane idle, so it may do worse.
// Both begin with the stops in `opening`, so its boxes are no reason to try again.
pub fn plan_with_retry(yard: Yard, effort: Size, opening: [Stop]) -> CheckedPlan {
  proved require yard.is_plannable() and are_feasible(opening, yard)
  claim result.is_checked(yard)

  first = check(yard, plan_in_rounds(yard, effort, opening, cutoffs: []))
  settled = boxes_moved_by(opening)
  cutoffs = first.figures.late.filter(entry => not settled.has(entry.box)).map(entry => entry.due)
  if cutoffs.is_empty() { return first }
  better(first, check(yard, plan_in_rounds(yard, effort, opening, cutoffs)))
}

// The first wins a tie.
pub fn better(take first: CheckedPlan, take second: CheckedPlan) -> CheckedPlan {
  if first.cost() <= second.cost() { first } else { second }
}

fn CheckedPlan.cost(self) -> Cost {
  Cost {
    lateness: @figures.total_lateness,
    finish: @plan.finish,
    empty_travel: @figures.total_empty_travel(),
  }
}

// Stops the program if the plan fails any of the four checks.
fn check(yard: Yard, take draft: (Plan, List<Stop>)) -> CheckedPlan {
  (plan, stops) = take draft
  if not motion.passes_check(yard, plan) { panic("the plan doesn't move the cranes safely") }
  if not boxes.passes_check(yard, plan.legs()) { panic("the plan loses track of a box") }
  if not readiness.passes_check(yard, plan) { panic("the plan doesn't keep to a ready time") }
  if not parking.passes_check(yard, plan) { panic("the plan doesn't leave a crane parked") }
  figures = Figures.of(yard, plan)
  CheckedPlan { plan, stops, figures }
}

// Makes a plan that has yet to be checked. Each round adds moves to the schedule, improves it, and
// carries out its first part.
fn plan_in_rounds(
  yard: Yard,
  effort: Size,
  opening: [Stop],
  cutoffs: [ClockTime],
) -> (Plan, List<Stop>) {
  proved require yard.is_plannable() and are_feasible(opening, yard)
  claim motion.moves_safely(yard, result.0) and parking.ends_in_place(yard, result.0)

  var dispatcher = Dispatcher.after(yard, opening)
  var backlog = Backlog.new(yard, dispatcher, cutoffs)
  var queues = Schedule { sea: [], land: [] }
  loop {
    // The schedule is always free of deadlock, so no step finds one.
    invariant dispatcher.can_complete(queues)

    // The real timelines are never shortened, so they keep the rules of motion.
    invariant dispatcher.track.is_sound(yard)
    decreases (backlog.waiting_count(), if backlog.needs_top_up() { 0 } else { 1 })

    backlog.top_up(yard, dispatcher, edit queues)
    queues = search.improve(yard, dispatcher.recent(), queues, effort, backlog.has_more())
    while not backlog.needs_top_up() {
      // Each step keeps both of those true.
      invariant dispatcher.can_complete(queues) and dispatcher.track.is_sound(yard)
      decreases dispatcher.stops_left(queues)

      match dispatcher.step(yard, edit queues) {
        :advanced => backlog.forget_delivered(queues)
        :finished => return dispatcher.finish(yard)
        :deadlocked => never
      }
    }
  }
}
