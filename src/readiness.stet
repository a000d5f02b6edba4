// Checks a finished plan against the moves' ready times. It shares no arithmetic with the planner.
import ./plan { Leg, Plan }
import ./units { Centimeters, Speed }
import ./yard { Crane, Yard }

// Whether no box is lifted too soon, and no crane waits to lift for longer than it has to.
pub fn passes_check(yard: Yard, plan: Plan) -> Bool {
  claim if result { respects_ready_times(yard, plan) }

  crane_passes(yard, yard.cranes.sea, plan.timelines.sea)
    and crane_passes(yard, yard.cranes.land, plan.timelines.land)
}

pub spec fn respects_ready_times(yard: Yard, plan: Plan) -> Bool {
  (every leg in plan.timelines.sea { is_timely(yard, leg) })
    and every leg in plan.timelines.land { is_timely(yard, leg) }
}

// No box is lifted before it's there, or set down at its destination before that's ready. A crane
// waits to lift only while it's empty, and one of the box's ready times is still to come.
spec fn is_timely(yard: Yard, leg: Leg) -> Bool {
  if leg.action is :wait_to_lift(box) {
    awaited = yard.moves.get(box) else return false
    return leg.load is none and any time in [awaited.from_ready, awaited.to_ready] {
      time is some(ready) and leg.end <= ready
    }
  }

  box = leg.load else return true
  move = yard.moves.get(box) else return false
  match leg.action {
    :lift(:slot(_)) => if move.from_ready is some(ready) { leg.start >= ready } else { true }
    :set_down(:slot(_)) => if move.to_ready is some(ready) { leg.start >= ready } else { true }
    else => true
  }
}

fn crane_passes(yard: Yard, crane: Crane, legs: [Leg]) -> Bool {
  claim if result {
    every leg in legs { is_timely(yard, leg) }
  }

  for at, leg in legs {
    if not is_in_time(yard, crane, leg, legs[at + 1..]) { return false }
  }

  true
}

// `later` is the rest of the leg's timeline.
fn is_in_time(yard: Yard, crane: Crane, leg: Leg, later: [Leg]) -> Bool {
  claim if result { is_timely(yard, leg) }

  if leg.action is :wait_to_lift(box) {
    at = later.find_where(next => next.action is :lift(_)) else return false
    lift = later[at]
    earliest = earliest_start(yard, crane, lift, later[at + 1..]) else return false
    arrival = leg.end + trip_time(leg.to, lift.from, crane.empty_speed)
    return leg.load is none and lift.load == box and arrival == earliest
  }

  box = leg.load else return true
  move = yard.moves.get(box) else return false
  match leg.action {
    :lift(_) => leg.start >= (earliest_start(yard, crane, leg, later) else leg.start)
    :set_down(:slot(_)) => leg.start >= (move.to_ready else leg.start)
    else => true
  }
}

// When the lift may begin, or none if no ready time bears on it.
fn earliest_start(yard: Yard, crane: Crane, lift: Leg, later: [Leg]) -> Int? {
  move = try yard.moves.get(try lift.load)
  var earliest: Int? = if lift.action is :lift(:slot(_)) { move.from_ready } else { none }
  if move.to_ready is some(ready)
      and later.first_where(next => next.action is :set_down(_)) is some(set_down)
      and set_down.action is :set_down(:slot(_)) {
    just_in_time = ready - trip_time(lift.from, move.to, crane.loaded_speed) - crane.lift_time
    earliest = max(just_in_time, earliest else just_in_time)
  }

  earliest
}

fn trip_time(from: Centimeters, to: Centimeters, speed: Speed) -> Int {
  (max(from, to) - min(from, to) + speed - 1) / speed
}
