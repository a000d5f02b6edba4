// Proves that the track only makes plans that keep the rules in `motion`.
part of track

// The timelines keep those rules so far, and would if either crane stood for good where it is. A
// copy from `recent` isn't sound, so the claims in `track` are for a track that was.
pub spec fn Track.is_sound(self, yard: Yard) -> Bool {
  opaque

  claim if result { @ends_apart(yard) and @cranes.land.position <= yard.length }

  @ends_apart(yard)
    and @cranes.land.position <= yard.length
    and @is_driven(yard, :sea)
    and @is_driven(yard, :land)
    and @may_stay(yard, :sea)
    and @may_stay(yard, :land)
    and every a in @timelines.sea {
      every b in @timelines.land { motion.are_compatible(a, b, yard.gap) }
    }
}

spec fn Track.is_driven(self, yard: Yard, side: Side) -> Bool {
  legs = @timelines.of(side)
  crane = yard.cranes.of(side)
  motion.is_unbroken(legs, yard.start, crane.home, @cranes.of(side).time)
    and @cranes.of(side).position == end_position(legs, crane.home)
    and every leg in legs { leg.crane == side and motion.can_perform(yard, crane, leg) }
}

// Where the legs leave a crane that starts at `home`.
pub spec fn end_position(legs: [Leg], home: Int) -> Int {
  if legs.last() is some(leg) { leg.to } else { home }
}

// From the end of this crane's timeline on, the other crane keeps its distance and never waits for
// this one.
spec fn Track.may_stay(self, yard: Yard, side: Side) -> Bool {
  state = @cranes.of(side)
  every leg in @timelines.of(side.other()) {
    paths.leaves_room(limit_of(yard, side, leg), advance(side, state.position), state.time)
      and (leg.end <= state.time or motion.is_occupied(leg))
  }
}

spec fn trip_of(side: Side, leg: Leg) -> Path {
  Path { start: leg.start, end: leg.end, from: advance(side, leg.from), to: advance(side, leg.to) }
}

spec fn Track.trip(self, side: Side, to: Centimeters, start: Int, duration: Int) -> Path {
  Path {
    start,
    end: start + duration,
    from: advance(side, @cranes.of(side).position),
    to: advance(side, to),
  }
}

spec fn limit_of(yard: Yard, side: Side, leg: Leg) -> Path {
  path = trip_of(side, leg)
  Path { ..path, from: path.from - yard.gap, to: path.to - yard.gap }
}

// A trip toward the other crane leaves late enough for this leg of the other crane's.
spec fn is_timed(yard: Yard, side: Side, trip: Path, leg: Leg) -> Bool {
  limit = limit_of(yard, side, leg)
  trip.to <= trip.from
    or (paths.holds_back(trip, limit.to, limit.end) and paths.arrives_after(trip, limit))
}

spec fn Track.may_leave(self, yard: Yard, side: Side, to: Centimeters, duration: Int) -> Bool {
  trip = @trip(side, to, @cranes.of(side).time, duration)
  every leg in @timelines.of(side.other()) { is_timed(yard, side, trip, leg) }
}

pub spec fn Track.is_trip_time(
  self,
  yard: Yard,
  side: Side,
  to: Centimeters,
  seconds: Int,
) -> Bool {
  state = @cranes.of(side)
  crane = yard.cranes.of(side)
  distance = max(to, state.position) - min(to, state.position)
  speed = if state.load is not none { crane.loaded_speed } else { crane.empty_speed }
  seconds >= 0
    and (seconds == 0) == (distance == 0)
    and speed * (seconds - 1) < distance <= speed * seconds
}

// What a new leg has to do for the track to stay sound. Unless it's waiting to lift, a crane may
// only be idle during a time that's already planned for the other, so they never wait for each
// other.
spec fn Track.may_add(self, yard: Yard, side: Side, leg: Leg) -> Bool {
  leg.start < leg.end
    and motion.can_perform(yard, yard.cranes.of(side), leg)
    and @is_clear(yard, side, leg.to)
    and (motion.is_occupied(leg) or leg.end <= @cranes.of(side.other()).time)
    and every other in @timelines.of(side.other()) {
      is_timed(yard, side, trip_of(side, leg), other)
    }
}

proof fn stays_sound(yard: Yard, before: Track, after: Track, side: Side, leg: Leg) {
  require before.is_sound(yard), before.may_add(yard, side, leg)
  require leg.crane == side
  require leg.start == before.cranes.of(side).time, leg.from == before.cranes.of(side).position
  require leg.end == after.cranes.of(side).time, leg.to == after.cranes.of(side).position
  require after.timelines.of(side) == before.timelines.of(side) + [leg]
  require after.timelines.of(side.other()) == before.timelines.of(side.other())
  require after.cranes.of(side.other()) == before.cranes.of(side.other())
  claim after.is_sound(yard)

  others = before.timelines.of(side.other())
  trip = trip_of(side, leg)
  driven_legs_are_in_order(yard, before, side)
  prove every index, other in others { paths.is_clear_of(trip, limit_of(yard, side, other)) } by {
    limit = limit_of(yard, side, other)
    if trip.to <= trip.from {
      paths.retreat_is_clear(trip, limit)
    } else {
      prove index == 0 or is_timed(yard, side, trip, others[index - 1])
      paths.advance_is_clear(trip, limit)
    }
  }

  prove every other in others { motion.can_overlap(yard, side, leg, other) } by {
    behind_is_apart(yard, side, leg, other)
  }

  since = max(leg.start, before.cranes.of(side.other()).time)
  if since < leg.end { paths.is_between(limit_of(yard, side.other(), leg), since) }
  prove after.may_stay(yard, side)
  prove after.may_stay(yard, side.other())
}

proof fn behind_is_apart(yard: Yard, side: Side, leg: Leg, other: Leg) {
  require paths.stays_behind(trip_of(side, leg), limit_of(yard, side, other))
  require other.end <= leg.start or motion.is_occupied(other)
  claim motion.can_overlap(yard, side, leg, other)

  same_clearance(yard, side, leg, other, max(leg.start, other.start))
  same_clearance(yard, side, leg, other, min(leg.end, other.end))
  if side is :sea {
    motion.both_ends_are_enough(leg, other, yard.gap)
  } else {
    motion.both_ends_are_enough(other, leg, yard.gap)
  }
}

proof fn same_clearance(yard: Yard, side: Side, leg: Leg, other: Leg, time: Int) {
  spec is_behind = paths.is_behind_at(trip_of(side, leg), limit_of(yard, side, other), time)
  claim if is_behind and side is :sea { motion.clearance(leg, other, yard.gap, time, 1) >= 0 }
  claim if is_behind and side is :land { motion.clearance(other, leg, yard.gap, time, 1) >= 0 }
}

proof fn driven_legs_are_in_order(yard: Yard, track: Track, side: Side) {
  require track.is_driven(yard, side)

  spec legs = track.timelines.of(side)
  claim yard.start <= track.cranes.of(side).time
  claim every leg in legs { leg.start < leg.end <= track.cranes.of(side).time }
  claim motion.is_in_order(legs)
}
