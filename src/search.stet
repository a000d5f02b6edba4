// Looks for a better schedule by making small random changes to it.
must only panic explicitly

import random { Rng }
import ./dispatch { Dispatcher }
import ./ranking { forecast, no_more }
import ./schedule { Route, Schedule, add_move, is_feasible }
import ./yard { PerCrane, Side, Yard }

// In one trial. Each change has a chance of one in three of another, so this is as good as no
// limit.
const max_changes = 40

// Returns the best schedule that it finds in `trials` changes, which is never worse than `first`.
// The dispatcher says how things stand beforehand, and `has_more` which cranes have other moves to
// follow.
//
// This is late-acceptance hill climbing: a change is kept if it's no worse than the schedule of
// some trials ago, which lets the search get out of a dead end.
pub fn improve(
  yard: Yard,
  dispatcher: Dispatcher,
  take first: Schedule,
  trials: Size,
  has_more: PerCrane<Bool> = no_more,
) -> Schedule {
  proved require yard.is_plannable() and dispatcher.is_ready(yard, first)
  proved require dispatcher.can_complete(first)
  claim dispatcher.can_complete(result) and is_feasible(result, yard)

  if trials == 0 { return first }
  first_rank = forecast(yard, dispatcher, first, has_more)?.rank() else never
  var rng = random.new(1)  // The seed is fixed, so that the same yard always gets the same plan.
  var best = first, best_rank = first_rank, current = first, current_rank = first_rank
  var history = List.filled(trials / 200 + 1, first_rank)
  for trial in 0..trials {
    invariant is_feasible(current, yard) and is_feasible(best, yard)

    var candidate = current
    for _ in 0..max_changes {
      change(edit candidate, yard, dispatcher, edit rng)
      if rng.below(3) != 0 { break }
    }

    edit earlier_rank = history[trial % history.size]
    if candidate != current
        and forecast(yard, dispatcher, candidate, has_more)?.rank() is some(rank)
        and rank <= max(current_rank, earlier_rank) {
      current = candidate
      current_rank = rank
      if rank < best_rank {
        best = current
        best_rank = rank
      }
    }

    earlier_rank = current_rank
  }

  best
}

// Changes one haul, or does nothing if the change that it draws isn't possible.
fn change(edit schedule: Schedule, yard: Yard, dispatcher: Dispatcher, edit rng: Rng) {
  proved require yard.is_plannable() and is_feasible(schedule, yard)
  claim is_feasible(schedule, yard)

  side = Side.all[rng.below(2)]
  edit queue = schedule.of(side)
  begun = hauls_begun(dispatcher, side)
  if queue.size <= begun { return }
  index = rng.between(begun, queue.size - 1)
  other_index = rng.between(begun, queue.size - 1)
  match rng.below(8) {
    0 => queue[index].has_right_of_way = not queue[index].has_right_of_way
    1 | 2 => queue.swap(index, other_index)
    3 | 4 => {
      haul = queue.remove(index)
      queue.insert(other_index, haul)
    }
    else => if queue[index].from is :slot(_) {
      box = queue[index].box
      reroute(edit schedule, yard, dispatcher, box, edit rng)
    }
  }
}

// A haul that's been lifted has to stay at the head of its queue.
fn hauls_begun(dispatcher: Dispatcher, side: Side) -> Int {
  if dispatcher.is_loaded(side) { 1 } else { 0 }
}

// Gives a box that hasn't been lifted yet a new route, and a new place in the order.
fn reroute(edit schedule: Schedule, yard: Yard, dispatcher: Dispatcher, box: Int, edit rng: Rng) {
  proved require yard.is_plannable() and is_feasible(schedule, yard) and 0 <= box < yard.moves.size
  claim is_feasible(schedule, yard)

  route: Route = if yard.spaces.is_empty() or rng.below(2) == 0 {
    :direct(Side.all[rng.below(2)])
  } else {
    :handover(rng.below(yard.spaces.size))
  }

  if not route.suits(yard, yard.moves[box]) { return }
  for side in Side.all { schedule.of(side).retain(haul => haul.box != box) }

  // The two halves of a handover mostly work best about as far down each queue.
  percent = rng.below(100)
  add_move(edit schedule, yard, box, route, (side, queue) => {
    index = (queue.size + 1) * percent / 100 + rng.between(-1, 1)
    min(max(index, hauls_begun(dispatcher, side)), queue.size)
  })
}
