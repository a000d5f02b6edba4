// Keeps the moves that can wait from making a rush late. A rush is the moves that are due before a
// lull in the due times.
//
// Moves that could wait may be why boxes are late, even if only by sending the search another way.
// So a rush is also planned alone, just as if the file had nothing else, and the rest then follow.
must only panic explicitly

import ./dispatch { Stop, are_feasible }
import ./rounds { CheckedPlan, plan_with_retry }
import ./schedule { Haul }
import ./units { ClockTime, TotalLateness }
import ./yard { Move, Yard }

type Rush {
  end: ClockTime,
  yard: Yard,        // It has only the rush's moves.
  boxes: List<Int>,  // For each of those, its number in the whole yard.
}

// `lull` is for how many seconds after `due` the later moves could still be left alone.
data End { due: ClockTime, lull: Int }

// Tries these plans in turn, and returns the first that has the least lateness:
// - the whole yard at once;
// - if that has late boxes, one that puts the first rush first;
// - while the last rush is on time alone but boxes are still late, one that puts a longer rush
//   first.
pub fn plan_rushes_first(yard: Yard, effort: Size) -> CheckedPlan {
  proved require yard.is_plannable()
  claim result.is_checked(yard)
  claim terminates
  decreases yard.moves.size

  var best = plan_with_retry(yard, effort, opening: [])
  var rush = first_rush(yard, best) else return best
  var alone = plan_rushes_first(rush.yard, effort)
  best = try_rush_first(yard, effort, best, rush, alone)
  while alone.figures.late.is_empty() and longer_rush(yard, best, rush) is some(longer) {
    decreases yard.moves.count(move => move.due > rush.end)

    // A longer rush has the earlier ones in it, and trying them all again would take too long.
    rush = longer
    alone = plan_one_rush_first(rush.yard, effort)
    best = try_rush_first(yard, effort, best, rush, alone)
  }

  best
}

// Tries only the first two of those plans, also for any rush within the rush.
fn plan_one_rush_first(yard: Yard, effort: Size) -> CheckedPlan {
  proved require yard.is_plannable()
  claim result.is_checked(yard)
  claim terminates
  decreases yard.moves.size

  whole = plan_with_retry(yard, effort, opening: [])
  rush = first_rush(yard, whole) else return whole
  try_rush_first(yard, effort, whole, rush, plan_one_rush_first(rush.yard, effort))
}

// If the rush is less late `alone` than in `best`, plans the other moves to follow it. Returns that
// plan if it has less lateness in total, and otherwise `best`.
fn try_rush_first(
  yard: Yard,
  effort: Size,
  take best: CheckedPlan,
  rush: Rush,
  alone: CheckedPlan,
) -> CheckedPlan {
  proved require yard.is_plannable() and best.is_checked(yard)
  claim result.is_checked(yard)

  if alone.figures.total_lateness >= rush.lateness_in(best) { return best }
  staged = plan_with_retry(yard, effort, rush.renumbered(alone.stops, yard))
  if staged.figures.total_lateness < best.figures.total_lateness { staged } else { best }
}

// A rush that includes the most urgent of the plan's late boxes.
fn first_rush(yard: Yard, plan: CheckedPlan) -> Rush? {
  earliest = try plan.figures.late.map(entry => entry.due).min()
  Rush.ending_at(try likely_end(yard, earliest), yard)
}

// A rush that goes on after `shorter`, and includes all of the plan's late boxes.
fn longer_rush(yard: Yard, plan: CheckedPlan, shorter: Rush) -> Rush? {
  latest = try plan.figures.late.map(entry => entry.due).max()
  Rush.ending_at(try likely_end(yard, max(shorter.end + 1, latest)), yard)
}

fn Rush.ending_at(end: ClockTime, whole: Yard) -> Rush {
  claim result.end == end
  claim if whole.is_plannable() { result.yard.is_plannable() }
  claim if any move in whole.moves { move.due > end } { result.yard.moves.size < whole.moves.size }

  var rush = Rush { end, yard: Yard { ..whole, moves: [] }, boxes: [] }
  for box, move in whole.moves {
    if rush.covers(move.due) {
      rush.yard.moves.push(move)
      rush.boxes.push(box)
    }
  }

  rush
}

// Whether a move with this due time is in the rush.
fn Rush.covers(self, due: ClockTime) -> Bool { due <= @end }

// The total for the rush's boxes, in a plan for the whole yard.
fn Rush.lateness_in(self, plan: CheckedPlan) -> TotalLateness {
  plan.figures.late.sum(entry => if @covers(entry.due) { TotalLateness(entry.lateness) } else { 0 })
}

// The stops of a plan for the rush alone, with the whole yard's numbers for their boxes.
fn Rush.renumbered(self, stops: [Stop], whole: Yard) -> List<Stop> {
  claim are_feasible(result, whole)

  var opening = List<Stop>()
  for stop in stops {
    box = @boxes.get(stop.haul.box) else panic("a rush's plan has only the rush's boxes")
    haul = Haul { ..stop.haul, box }
    if not haul.is_feasible(whole, stop.side) { panic("a rush has the same block as its yard") }
    opening.push(Stop { ..stop, haul })
  }

  opening
}

// Of the ends from `earliest` on, the first whose lull is over half the longest. So any rush inside
// this one has at most half the lull, and few of them can be nested.
fn likely_end(yard: Yard, earliest: Size) -> ClockTime? {
  claim if result is some(time) {
    time >= earliest
      and (any move in yard.moves { move.due == time })
      and any move in yard.moves { move.due > time }
  }

  moves = yard.moves.sorted_by(move => move.due)
  var ends = List<End>(), latest_start = Int.max_value()
  for at in reverse 1..moves.size {
    // This is hopeful. The two cranes share the work equally, and never travel empty.
    latest_start = min(latest_start, moves[at].due) - least_time(yard, moves[at]) / 2
    if latest_start <= earliest { break }
    due = moves[at - 1].due
    if earliest <= due < latest_start { ends.push(End { due, lull: latest_start - due }) }
  }

  longest = try ends.map(end => end.lull).max()
  ends.last_where(end => end.lull > longest / 2)?.due
}

// The seconds that the quicker crane needs, from the start of the lift to the end of the set-down.
fn least_time(yard: Yard, move: Move) -> Int {
  claim result >= 0

  sea = yard.cranes.sea
  land = yard.cranes.land
  min(
    sea.time_to_bring(move.from, move.to) + sea.set_down_time,
    land.time_to_bring(move.from, move.to) + land.set_down_time,
  )
}
