// Makes the plan for a yard, and checks it before anyone sees it.
must only panic explicitly

import ./backlog { Backlog }
import ./boxes
import ./dispatch { Cost, Dispatcher, Stop }
import ./motion
import ./parking
import ./plan { Plan }
import ./readiness
import ./rush
import ./schedule { Schedule }
import ./search
import ./tally { Figures }
import ./units { ClockTime, TotalLateness }
import ./yard { Yard }

// A whole plan that has passed the checks.
type Candidate { plan: Plan, stops: List<Stop>, figures: Figures }

spec fn Candidate.is_checked(self, yard: Yard) -> Bool {
  motion.moves_safely(yard, @plan)
    and boxes.handles_safely(yard, @plan.legs())
    and readiness.is_kept(yard, @plan)
    and parking.ends_parked(yard, @plan)
    and @figures == Figures.of(yard, @plan)
}

// The moves that are due by some time, as they were planned with no others.
type Rush { due_by: ClockTime, stops: List<Stop> }

// `effort` is how many changes to the schedule are tried in each round.
pub fn make_plan(yard: Yard, effort: Size) -> Plan {
  proved require yard.is_plannable()
  claim motion.moves_safely(yard, result)
  claim boxes.handles_safely(yard, result.legs())
  claim readiness.is_kept(yard, result)
  claim parking.ends_parked(yard, result)

  claim terminates

  // The search sees only a few moves at a time, so it can harm the ones that come after them.
  unsearched = plan_rushes_first(yard, 0)
  if effort == 0 { return unsearched.plan }
  better(plan_rushes_first(yard, effort), unsearched).plan
}

// No effort gives a plan that's later in total than with no search, or as late and finished later.
pub proof fn searching_never_hurts(yard: Yard, effort: Size) {
  require yard.is_plannable()

  claim if make_plan(yard, effort) returns searched {
    if make_plan(yard, 0) returns unsearched {
      (Figures.of(yard, searched).total_lateness, searched.finish)
        <= (Figures.of(yard, unsearched).total_lateness, unsearched.finish)
    }
  }
}

// If boxes are late, moves that could wait may be the cause, even if only by sending the search
// another way. So a rush is also planned just as if the file had nothing else, and the rest follow.
fn plan_rushes_first(yard: Yard, effort: Size, tries_one_end: Bool = false) -> Candidate {
  proved require yard.is_plannable()
  claim result.is_checked(yard)
  claim terminates
  decreases yard.moves.size

  var best = plan_with_retry(yard, effort, none), is_first_end = true
  var earliest: Size = best.late_dues().min() else return best
  while rush.likely_end(yard, earliest) is some(due_by) {
    decreases yard.moves.count(move => move.due >= earliest)

    // A longer rush has the earlier ones in it, and trying them all again would take too long.
    alone = plan_rushes_first(yard.due_by(due_by), effort, tries_one_end or not is_first_end)
    if alone.figures.total_lateness >= best.lateness_by(due_by) { break }

    staged = plan_with_retry(yard, effort, Rush { due_by, stops: take alone.stops })
    if staged.figures.total_lateness < best.figures.total_lateness { best = staged }
    if tries_one_end or not alone.figures.late.is_empty() { break }

    // This much is on time by itself. If boxes are still late, the rush may go on for longer.
    earliest = max(due_by + 1, best.late_dues().max() else break)
    is_first_end = false
  }

  best
}

// The first try keeps both cranes busy. If boxes are late, then less urgent moves may have got in
// their way, so the second holds those back. That can leave a crane idle, so it may do worse.
// Both begin with the stops of any rush that they come `after`.
fn plan_with_retry(yard: Yard, effort: Size, after: Rush?) -> Candidate {
  proved require yard.is_plannable()
  claim result.is_checked(yard)

  first = candidate(yard, effort, [], after)
  cutoffs = first.late_dues().filter(due => due > (after?.due_by else -1))
  if cutoffs.is_empty() { return first }
  better(first, candidate(yard, effort, cutoffs, after))
}

fn candidate(yard: Yard, effort: Size, cutoffs: [ClockTime], after: Rush?) -> Candidate {
  proved require yard.is_plannable()

  (plan, stops) = propose(yard, effort, cutoffs, after)
  if not motion.is_safe(yard, plan) { panic("the plan doesn't move the cranes safely") }
  if not boxes.is_safe(yard, plan.legs()) { panic("the plan loses track of a box") }
  if not readiness.is_kept(yard, plan) { panic("the plan doesn't keep to a ready time") }
  if not parking.is_kept(yard, plan) { panic("the plan doesn't leave a crane parked") }
  Candidate { plan, stops, figures: Figures.of(yard, plan) }
}

// The first wins a tie.
fn better(take first: Candidate, take second: Candidate) -> Candidate {
  if first.cost() <= second.cost() { first } else { second }
}

fn Candidate.cost(self) -> Cost {
  Cost {
    lateness: @figures.total_lateness,
    finish: @plan.finish,
    empty_travel: @figures.total_empty_travel(),
  }
}

fn Candidate.late_dues(self) -> List<ClockTime> { @figures.late.map(entry => entry.due) }

// The total for the boxes that are due by then.
fn Candidate.lateness_by(self, time: ClockTime) -> TotalLateness {
  @figures.late.sum(entry => if entry.due <= time { TotalLateness(entry.lateness) } else { 0 })
}

// Works in rounds. Each adds moves to the schedule, improves it, and carries out its first part.
fn propose(yard: Yard, effort: Size, cutoffs: [ClockTime], after: Rush?) -> (Plan, List<Stop>) {
  proved require yard.is_plannable()
  claim motion.moves_safely(yard, result.0) and parking.ends_in_place(yard, result.0)

  var dispatcher = if after is some(Rush { due_by, stops }) {
    Dispatcher.after_rush(yard, due_by, stops)
  } else {
    Dispatcher.new(yard)
  }

  var backlog = Backlog.new(yard, dispatcher, cutoffs, after?.due_by)
  var queues = Schedule { sea: [], land: [] }
  loop {
    // The schedule is always free of deadlock, so no step finds one.
    invariant dispatcher.can_complete(queues)

    // The real timelines are never shortened, so they keep the rules of motion.
    invariant dispatcher.track.is_sound(yard)
    decreases (backlog.waiting_count(), if backlog.needs_top_up() { 0 } else { 1 })

    backlog.top_up(yard, dispatcher, edit queues)
    queues = search.improve(yard, dispatcher.recent(), queues, effort, backlog.has_more())
    while not backlog.needs_top_up() {
      // Each step keeps both of those true.
      invariant dispatcher.can_complete(queues) and dispatcher.track.is_sound(yard)
      decreases dispatcher.stops_left(queues)

      match dispatcher.step(yard, edit queues) {
        :advanced => backlog.forget_delivered(queues)
        :finished => return dispatcher.finish(yard)
        :deadlocked => never
      }
    }
  }
}
