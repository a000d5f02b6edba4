// Says what a deadlock is, with no times or positions in it, and proves that it doesn't depend on
// which crane goes first. None of this runs. `dispatch` proves that it behaves in the same way.
import ./schedule { Handover, Haul, is_one_move }

// What one crane has still to do.
pub spec data Work {
  hauls: List<Haul>,
  is_loaded: Bool,             // It has lifted the first of those.
  to_collect: List<Handover>,  // The boxes that the other crane has left for it.
}

// Whether the two cranes can take turns in some order that leaves nothing to do.
pub spec fn can_finish(one: Work, other: Work) -> Bool {
  decreases one.stops_left() + other.stops_left()

  (one.is_done() and other.is_done())
    or (one.can_stop(other) and can_finish(one.after_stop(), other.after_stop_by(one)))
    or (other.can_stop(one) and can_finish(one.after_stop_by(other), other.after_stop()))
}

pub spec fn Work.is_done(self) -> Bool {
  @hauls.is_empty() and not @is_loaded and @to_collect.is_empty()
}

pub spec fn Work.stops_left(self) -> Int {
  2 * @hauls.size + if @is_loaded { 0 } else { 1 }
}

// A set-down needs an empty space, and a lift needs its box to be there.
pub spec fn Work.can_stop(self, other: Work) -> Bool {
  haul = @hauls.first() else return false
  if @is_loaded {
    if haul.to is :space(space) { not @is_left(space) and not other.is_left(space) } else { true }
  } else {
    if haul.from is :space(space) {
      @to_collect.has(Handover { space, box: haul.box })
    } else {
      true
    }
  }
}

// Whether a box has been left for this crane in the space.
spec fn Work.is_left(self, space: Int) -> Bool {
  any left in @to_collect { left.space == space }
}

pub spec fn Work.after_stop(self) -> Work {
  haul = @hauls.first() else return self
  if @is_loaded { return Work { ..self, hauls: @hauls[1..], is_loaded: false } }
  :space(space) = haul.from else return Work { ..self, is_loaded: true }
  Work { ..self, is_loaded: true, to_collect: @to_collect.filter(left => left.space != space) }
}

pub spec fn Work.after_stop_by(self, other: Work) -> Work {
  if other.is_loaded and other.hauls.first() is some(haul) and haul.to is :space(space) {
    Work { ..self, to_collect: @to_collect + [Handover { space, box: haul.box }] }
  } else {
    self
  }
}

// No stop that a crane can make leads into a deadlock. So a forecast whose timing lets the other
// crane go first still gives the right answer.
pub proof fn any_stop_will_do(one: Work, other: Work) {
  require one.can_stop(other)
  claim can_finish(one.after_stop(), other.after_stop_by(one)) == can_finish(one, other)
  decreases one.stops_left() + other.stops_left()

  // If the order that finishes begins with the other crane's stop, the two stops can be swapped.
  // The exception is a race for one space, and then there's no such order.
  later = one.after_stop_by(other)
  if other.can_stop(one) and can_finish(later, other.after_stop()) {
    if later.can_stop(other.after_stop()) {
      any_stop_will_do(later, other.after_stop())
      stops_can_be_swapped(one, other)
    } else {
      loser_of_a_race_is_stuck(later, other.after_stop())
    }
  }
}

pub spec fn Work.followed_by(self, hauls: [Haul]) -> Work { Work { ..self, hauls: @hauls + hauls } }

pub spec fn not_begun(hauls: [Haul]) -> Work { Work { hauls, is_loaded: false, to_collect: [] } }

// Work that's free of deadlock by itself can be added to work that's partly done.
pub proof fn more_can_follow(one: Work, other: Work, more: [Haul], other_more: [Haul]) {
  require can_finish(one, other), can_finish(not_begun(more), not_begun(other_more))
  claim can_finish(one.followed_by(more), other.followed_by(other_more))
  decreases one.stops_left() + other.stops_left()

  if one.can_stop(other) and can_finish(one.after_stop(), other.after_stop_by(one)) {
    more_can_follow(one.after_stop(), other.after_stop_by(one), more, other_more)
  } else if other.can_stop(one) {
    more_can_follow(one.after_stop_by(other), other.after_stop(), more, other_more)
  }
}

// One move by itself is free of deadlock.
pub proof fn one_move_can_finish(first: [Haul], second: [Haul]) {
  require is_one_move(first, second)
  claim can_finish(not_begun(first), not_begun(second))
  claim can_finish(not_begun(second), not_begun(first))

  lifted = not_begun(first).after_stop()
  left = not_begun(second).after_stop_by(lifted)
  if not second.is_empty() {
    prove can_finish(lifted.after_stop(), left.after_stop().after_stop())
    prove can_finish(lifted.after_stop(), left.after_stop())
  }

  sides_can_be_swapped(not_begun(first), not_begun(second))
}

proof fn stops_can_be_swapped(one: Work, other: Work) {
  require one.can_stop(other), other.can_stop(one)
  require one.after_stop_by(other).can_stop(other.after_stop())
  claim other.after_stop_by(one).can_stop(one.after_stop())
  claim one.after_stop_by(other).after_stop()
    == one.after_stop().after_stop_by(other.after_stop_by(one))
  claim other.after_stop().after_stop_by(one.after_stop_by(other))
    == other.after_stop_by(one).after_stop()
}

// It can't set its box down until it has collected the winner's, for which it needs an empty hook.
proof fn loser_of_a_race_is_stuck(loser: Work, winner: Work) {
  require loser.is_loaded
  require loser.hauls.first() is some(haul) and haul.to is :space(space) and loser.is_left(space)
  claim not can_finish(loser, winner)
  decreases winner.stops_left()

  if winner.can_stop(loser) {
    loser_of_a_race_is_stuck(loser.after_stop_by(winner), winner.after_stop())
  }
}

pub proof fn sides_can_be_swapped(one: Work, other: Work) {
  claim can_finish(one, other) == can_finish(other, one)
  decreases one.stops_left() + other.stops_left()

  if one.can_stop(other) {
    sides_can_be_swapped(one.after_stop(), other.after_stop_by(one))
  }

  if other.can_stop(one) {
    sides_can_be_swapped(one.after_stop_by(other), other.after_stop())
  }
}
