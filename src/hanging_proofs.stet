// Proves that putting a lift off keeps the rules in `motion`.
part of hanging

// One crane's legs keep those rules, beside the other crane's.
spec fn keeps_motion_rules(yard: Yard, side: Side, legs: [Leg], others: [Leg]) -> Bool {
  (finish, _) = time_and_place(yard, side, legs)
  motion.is_unbroken(legs, yard.start, yard.cranes.of(side).home, finish) and every leg in legs {
    leg.crane == side
      and motion.can_perform(yard, yard.cranes.of(side), leg)
      and keeps_clear(yard, side, leg, others)
  }
}

// When and where the legs leave the crane.
spec fn time_and_place(yard: Yard, side: Side, legs: [Leg]) -> (Int, Int) {
  if legs.last() is some(leg) { (leg.end, leg.to) } else { (yard.start, yard.cranes.of(side).home) }
}

spec fn may_add_wait(yard: Yard, side: Side, legs: [Leg], wait: Leg, others: [Leg]) -> Bool {
  keeps_motion_rules(yard, side, legs, others)
    and time_and_place(yard, side, legs) == (wait.start, wait.from)
    and wait.action is :wait
    and wait.crane == side
    and stands(wait, wait.from)
    and wait.to <= yard.length
    and keeps_clear(yard, side, wait, others)
}

spec fn keeps_clear(yard: Yard, side: Side, leg: Leg, others: [Leg]) -> Bool {
  every other in others { motion.can_overlap(yard, side, leg, other) }
}

spec fn is_timeline(legs: [Leg]) -> Bool {
  motion.is_in_order(legs) and every leg in legs { leg.start < leg.end }
}

spec fn is_busy_during(other: Leg, leg: Leg) -> Bool {
  other.end <= leg.start or leg.end <= other.start or motion.is_occupied(other)
}

spec fn stands(leg: Leg, position: Int) -> Bool {
  leg.start < leg.end and leg.from == position and leg.to == position
}

proof fn unbroken_is_timeline(legs: [Leg], start: Int, home: Int, finish: Int) {
  require motion.is_unbroken(legs, start, home, finish)
  claim is_timeline(legs)
}

// A crane that stands in one place for two legs may do anything there within their time, if the
// other crane is busy throughout.
proof fn may_stand(yard: Yard, side: Side, first: Leg, second: Leg, leg: Leg, others: [Leg]) {
  require stands(first, leg.to), stands(second, leg.to), stands(leg, leg.to)
  require first.end == second.start, first.start <= leg.start, leg.end <= second.end
  require keeps_clear(yard, side, first, others), keeps_clear(yard, side, second, others)
  require second.action is :wait
  require first.action is :wait or every other in others { is_busy_during(other, first) }
  claim keeps_clear(yard, side, leg, others)

  prove every other in others { motion.can_overlap(yard, side, leg, other) } by {
    start = max(leg.start, other.start)
    end = min(leg.end, other.end)
    if start < end {
      same_room(yard, side, if start < first.end { first } else { second }, leg, other, start)
      same_room(yard, side, if end <= first.end { first } else { second }, leg, other, end)
      motion.both_ends_are_enough(leg, other, yard.gap)
      motion.both_ends_are_enough(other, leg, yard.gap)
    }
  }
}

// How much room a crane has doesn't depend on how long it stands there.
proof fn same_room(yard: Yard, side: Side, known: Leg, leg: Leg, other: Leg, time: Int) {
  require stands(known, leg.to), stands(leg, leg.to), motion.can_overlap(yard, side, known, other)
  require max(known.start, other.start) < min(known.end, other.end)
  require max(known.start, other.start) <= time <= min(known.end, other.end)
  claim if side is :sea { motion.clearance(leg, other, yard.gap, time, 1) >= 0 }
  claim if side is :land { motion.clearance(other, leg, yard.gap, time, 1) >= 0 }

  if side is :sea {
    prove motion.clearance(leg, other, yard.gap, time, 1) * (known.end - known.start)
      == motion.clearance(known, other, yard.gap, time, 1) * (leg.end - leg.start)
  } else {
    prove motion.clearance(other, leg, yard.gap, time, 1) * (known.end - known.start)
      == motion.clearance(other, known, yard.gap, time, 1) * (leg.end - leg.start)
  }
}
