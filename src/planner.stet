// Makes the plan for a yard, and checks it before anyone sees it.
import ./boxes
import ./dispatch { Dispatcher }
import ./motion
import ./plan { Plan }
import ./schedule { Schedule, append_move, usual_route }
import ./search
import ./yard { Yard }

// The yard has to be one that `yard_file.parse` accepts. `effort` is how many changes to the
// schedule are tried.
pub fn make_plan(yard: Yard, effort: Size) -> Plan {
  claim motion.moves_safely(yard, result)
  claim boxes.handles_safely(yard, result.legs())

  plan = propose(yard, effort)
  if not motion.is_safe(yard, plan) { panic("the plan doesn't move the cranes safely") }
  if not boxes.is_safe(yard, plan.legs()) { panic("the plan loses track of a box") }
  plan
}

// Starts with the moves in the order that they're due, and improves on that.
fn propose(yard: Yard, effort: Size) -> Plan {
  var queues = Schedule { sea: [], land: [] }
  for box in List.filled_by(yard.moves.size, box => box).sorted_by(box => yard.moves[box].due) {
    append_move(edit queues, yard, box, usual_route(yard, yard.moves[box]))
  }

  var dispatcher = Dispatcher.new(yard)
  queues = search.improve(yard, dispatcher, queues, effort)
  if dispatcher.run(yard, edit queues) is :deadlocked { panic("the search keeps no deadlock") }
  dispatcher.track.into_plan()
}
