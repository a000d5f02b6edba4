// Makes the plan for a yard, and checks it before anyone sees it.
must only panic explicitly

import ./backlog { Backlog }
import ./boxes
import ./dispatch { Cost, Dispatcher }
import ./motion
import ./parking
import ./plan { Plan }
import ./readiness
import ./schedule { Schedule }
import ./search
import ./tally { Figures }
import ./units { ClockTime }
import ./yard { Yard }

// A whole plan that has passed the checks.
type Candidate { plan: Plan, figures: Figures }

// `effort` is how many changes to the schedule are tried in each round.
pub fn make_plan(yard: Yard, effort: Size) -> Plan {
  proved require yard.is_plannable()
  claim motion.moves_safely(yard, result)
  claim boxes.handles_safely(yard, result.legs())
  claim readiness.is_kept(yard, result)
  claim parking.ends_parked(yard, result)

  claim terminates

  // The search sees only a few moves at a time, so it can harm the ones that come after them.
  unsearched = plan_with_retry(yard, 0)
  if effort == 0 { return unsearched.plan }
  better(plan_with_retry(yard, effort), unsearched).plan
}

// No effort gives a plan that's later in total than with no search, or as late and finished later.
pub proof fn searching_never_hurts(yard: Yard, effort: Size) {
  require yard.is_plannable()

  claim if make_plan(yard, effort) returns searched {
    if make_plan(yard, 0) returns unsearched {
      (Figures.of(yard, searched).total_lateness, searched.finish)
        <= (Figures.of(yard, unsearched).total_lateness, unsearched.finish)
    }
  }
}

// The first try keeps both cranes busy. If boxes are late, then less urgent moves may have got in
// their way, so the second holds those back. That can leave a crane idle, so it may do worse.
fn plan_with_retry(yard: Yard, effort: Size) -> Candidate {
  proved require yard.is_plannable()

  first = candidate(yard, effort, [])
  if first.figures.late.is_empty() { return first }
  second = candidate(yard, effort, first.figures.late.map(entry => entry.due))
  better(first, second)
}

fn candidate(yard: Yard, effort: Size, cutoffs: [ClockTime]) -> Candidate {
  proved require yard.is_plannable()

  plan = propose(yard, effort, cutoffs)
  if not motion.is_safe(yard, plan) { panic("the plan doesn't move the cranes safely") }
  if not boxes.is_safe(yard, plan.legs()) { panic("the plan loses track of a box") }
  if not readiness.is_kept(yard, plan) { panic("the plan doesn't keep to a ready time") }
  if not parking.is_kept(yard, plan) { panic("the plan doesn't leave a crane parked") }
  Candidate { plan, figures: Figures.of(yard, plan) }
}

// The first wins a tie.
fn better(take first: Candidate, take second: Candidate) -> Candidate {
  if first.cost() <= second.cost() { first } else { second }
}

fn Candidate.cost(self) -> Cost {
  Cost {
    lateness: @figures.total_lateness,
    finish: @plan.finish,
    empty_travel: @figures.total_empty_travel(),
  }
}

// Works in rounds. Each adds moves to the schedule, improves it, and carries out its first part.
fn propose(yard: Yard, effort: Size, cutoffs: [ClockTime]) -> Plan {
  proved require yard.is_plannable()
  claim motion.moves_safely(yard, result) and parking.ends_in_place(yard, result)

  var backlog = Backlog.new(yard, cutoffs), dispatcher = Dispatcher.new(yard)
  var queues = Schedule { sea: [], land: [] }
  loop {
    // The schedule is always free of deadlock, so no step finds one.
    invariant dispatcher.can_complete(queues)

    // The real timelines are never shortened, so they keep the rules of motion.
    invariant dispatcher.track.is_sound(yard)
    decreases (backlog.waiting_count(), if backlog.needs_top_up() { 0 } else { 1 })

    backlog.top_up(yard, dispatcher, edit queues)
    queues = search.improve(yard, dispatcher.recent(), queues, effort, backlog.has_more())
    while not backlog.needs_top_up() {
      // Each step keeps both of those true.
      invariant dispatcher.can_complete(queues) and dispatcher.track.is_sound(yard)
      invariant dispatcher.is_ready(yard, queues) and backlog.is_feasible(yard)
      decreases dispatcher.stops_left(queues)

      match dispatcher.step(yard, edit queues) {
        :advanced => backlog.forget_delivered(queues)
        :finished => return dispatcher.into_plan(yard)
        :deadlocked => never
      }
    }
  }
}
