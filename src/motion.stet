// Checks how the cranes move in a finished plan. It shares no arithmetic with the planner.
import ./plan { Leg, Plan }
import ./units { Centimeters }
import ./yard { Crane, Place, Side, Yard }

// Whether the cranes can drive the plan, keep their distance, and never both stand idle unless one
// is waiting to lift.
pub fn passes_check(yard: Yard, plan: Plan) -> Bool {
  claim result == moves_safely(yard, plan)

  is_drivable(yard, :sea, plan.timelines.sea, plan.finish)
    and is_drivable(yard, :land, plan.timelines.land, plan.finish)
    and share_the_track(plan.timelines.sea, plan.timelines.land, yard.gap)
}

// These rules call none of the program's code, so that one slip can't change both them and the
// check.
pub spec fn moves_safely(yard: Yard, plan: Plan) -> Bool {
  sea = plan.timelines.sea
  land = plan.timelines.land
  is_unbroken(sea, yard.start, yard.cranes.sea.home, plan.finish)
    and is_unbroken(land, yard.start, yard.cranes.land.home, plan.finish)
    and (every leg in sea {
      leg.crane == :sea and can_perform(yard, yard.cranes.sea, leg)
    })
    and (every leg in land {
      leg.crane == :land and can_perform(yard, yard.cranes.land, leg)
    })
    and every a in sea {
      every b in land { are_compatible(a, b, yard.gap) }
    }
}

// The legs cover every moment from `start` to `finish`, and the crane never jumps.
pub spec fn is_unbroken(legs: [Leg], start: Int, home: Int, finish: Int) -> Bool {
  if legs.size == 0 { return start == finish }
  legs[0].start == start
    and legs[0].from == home
    and legs[legs.size - 1].end == finish
    and (every leg in legs { leg.start < leg.end })
    and every i in 1..legs.size {
      legs[i].start == legs[i - 1].end and legs[i].from == legs[i - 1].to
    }
}

// The crane stays in the block and keeps to its speed. It stands over the place of a lift or a
// set-down, and takes its full time. Nothing takes a whole second more than it has to, so a wait
// can't be passed off as slow work.
pub spec fn can_perform(yard: Yard, crane: Crane, leg: Leg) -> Bool {
  seconds = leg.end - leg.start
  distance = max(leg.from, leg.to) - min(leg.from, leg.to)
  speed = if leg.load is not none { crane.loaded_speed } else { crane.empty_speed }
  leg.to <= yard.length and match leg.action {
    :travel | :travel_to_park | :back_away => speed * (seconds - 1) < distance <= speed * seconds
    :wait | :wait_to_lift(_) | :park => distance == 0
    :lift(place) => stands_over(yard, leg, place) and seconds == crane.lift_time
    :set_down(place) => stands_over(yard, leg, place) and seconds == crane.set_down_time
  }
}

spec fn stands_over(yard: Yard, leg: Leg, place: Place) -> Bool {
  leg.from == leg.to and match place {
    :slot(position) => leg.from == position
    :space(index) => yard.spaces.get(index) is some(space) and leg.from == space.position
  }
}

// Whatever the leg is called, the crane is really moving, or it's handling a box or waiting until
// one may be lifted.
pub spec fn is_occupied(leg: Leg) -> Bool {
  leg.from != leg.to or leg.action is :lift(_) | :set_down(_) | :wait_to_lift(_)
}

// If two legs overlap, then one of the cranes is occupied, and they're at least `gap` apart at
// every moment that the legs share. A moment is any fraction of seconds, `ticks / rate`.
pub spec fn are_compatible(sea: Leg, land: Leg, gap: Int) -> Bool {
  first = max(sea.start, land.start)
  last = min(sea.end, land.end)
  if first >= last { return true }
  (is_occupied(sea) or is_occupied(land)) and every ticks: Int, rate: Int {
    if rate > 0 and first * rate <= ticks <= last * rate {
      clearance(sea, land, gap, ticks, rate) >= 0
    }
  }
}

// The same, for a leg of either crane.
pub spec fn can_overlap(yard: Yard, side: Side, leg: Leg, other: Leg) -> Bool {
  if side is :sea {
    are_compatible(leg, other, yard.gap)
  } else {
    are_compatible(other, leg, yard.gap)
  }
}

// The distance between the cranes less the gap, times both durations and the rate. Those are all
// positive, so the sign is the same, and nothing is rounded.
pub spec fn clearance(sea: Leg, land: Leg, gap: Int, ticks: Int, rate: Int) -> Int {
  sea_time = sea.end - sea.start
  land_time = land.end - land.start
  scaled_position(land, ticks, rate) * sea_time
    - scaled_position(sea, ticks, rate) * land_time
    - gap * sea_time * land_time * rate
}

// The crane's position, times the leg's duration and the rate.
spec fn scaled_position(leg: Leg, ticks: Int, rate: Int) -> Int {
  leg.from * (leg.end * rate - ticks) + leg.to * (ticks - leg.start * rate)
}

fn is_drivable(yard: Yard, side: Side, legs: [Leg], finish: Int) -> Bool {
  spec crane = if side is :sea { yard.cranes.sea } else { yard.cranes.land }
  claim result
    == (is_unbroken(legs, yard.start, crane.home, finish)
      and every leg in legs { leg.crane == side and can_perform(yard, crane, leg) })

  var time: Int = yard.start, position = yard.cranes.of(side).home
  for leg in legs {
    if leg.crane != side or leg.start != time or leg.from != position { return false }
    if leg.end <= leg.start or not is_within_limits(yard, leg) { return false }
    time = leg.end
    position = leg.to
  }

  time == finish
}

// Whether the leg stays in the block, and takes just the time that the crane needs for it.
fn is_within_limits(yard: Yard, leg: Leg) -> Bool {
  claim result == can_perform(yard, yard.cranes.of(leg.crane), leg)

  crane = yard.cranes.of(leg.crane)
  speed = if leg.load is none { crane.empty_speed } else { crane.loaded_speed }
  leg.to <= yard.length and match leg.action {
    :travel | :travel_to_park | :back_away => leg.duration() == leg.distance().ceil_div(speed)
    :wait | :wait_to_lift(_) | :park => leg.from == leg.to
    :lift(place) => is_over(yard, leg, place) and leg.duration() == crane.lift_time
    :set_down(place) => is_over(yard, leg, place) and leg.duration() == crane.set_down_time
  }
}

fn is_over(yard: Yard, leg: Leg, place: Place) -> Bool {
  yard.has_place(place) and leg.from == leg.to == yard.position_of(place)
}

pub spec fn is_in_order(legs: [Leg]) -> Bool {
  every j in 0..legs.size {
    every i in 0..j { legs[i].end <= legs[j].start }
  }
}

// Walks along both timelines, and so meets every pair of legs that overlap.
fn share_the_track(sea: [Leg], land: [Leg], gap: Centimeters) -> Bool {
  proved require is_in_order(sea) and is_in_order(land)
  claim result == every a in sea {
    every b in land { are_compatible(a, b, gap) }
  }

  var i = 0, j = 0
  while i < sea.size and j < land.size {
    invariant every a in 0..sea.size {
      every b in 0..land.size {
        if a < i or b < j { are_compatible(sea[a], land[b], gap) }
      }
    }

    if not can_coincide(sea[i], land[j], gap) { return false }
    if sea[i].end <= land[j].end { i += 1 } else { j += 1 }
  }

  true
}

// Both cranes move steadily, so they're closest at one end of the time that their legs share.
fn can_coincide(sea: Leg, land: Leg, gap: Centimeters) -> Bool {
  claim result == are_compatible(sea, land, gap)

  first = max(sea.start, land.start)
  last = min(sea.end, land.end)
  if first >= last { return true }
  if sea.is_stalled() and land.is_stalled() { return false }
  proof both_ends_are_enough(sea, land, gap)
  are_apart_at(sea, land, gap, first) and are_apart_at(sea, land, gap, last)
}

fn are_apart_at(sea: Leg, land: Leg, gap: Centimeters, time: Int) -> Bool {
  claim result == (clearance(sea, land, gap, time, 1) >= 0)

  sea_time = i128(sea.duration())
  land_time = i128(land.duration())
  sea_at = i128(sea.from) * (sea.end - time) + i128(sea.to) * (time - sea.start)
  land_at = i128(land.from) * (land.end - time) + i128(land.to) * (time - land.start)
  land_at * sea_time - sea_at * land_time >= gap * sea_time * land_time
}

pub proof fn both_ends_are_enough(sea: Leg, land: Leg, gap: Int) {
  spec first = max(sea.start, land.start)
  spec last = min(sea.end, land.end)
  spec is_apart =
    clearance(sea, land, gap, first, 1) >= 0 and clearance(sea, land, gap, last, 1) >= 0
  claim if is_apart and (is_occupied(sea) or is_occupied(land)) { are_compatible(sea, land, gap) }

  if first < last and is_apart {
    prove every ticks: Int, rate: Int {
      if rate > 0 and first * rate <= ticks <= last * rate {
        clearance(sea, land, gap, ticks, rate) >= 0
      }
    } by {
      clear_in_between(sea, land, gap, first, last, ticks, rate)
    }
  }
}

// The clearance at a moment is a weighted average of the clearances at `first` and `last`.
proof fn clear_in_between(
  sea: Leg,
  land: Leg,
  gap: Int,
  first: Int,
  last: Int,
  ticks: Int,
  rate: Int,
) {
  require first < last, first * rate <= ticks <= last * rate
  require clearance(sea, land, gap, first, 1) >= 0, clearance(sea, land, gap, last, 1) >= 0
  claim clearance(sea, land, gap, ticks, rate) >= 0

  prove clearance(sea, land, gap, ticks, rate) * (last - first)
    == clearance(sea, land, gap, first, 1) * (last * rate - ticks)
      + clearance(sea, land, gap, last, 1) * (ticks - first * rate)
}
