// The geometry behind `track`'s waits, for its proofs. None of this runs.
//
// It's all as one crane sees it, where more is toward the other crane. The crane's own leg is a
// `trip`. A `limit` is one of the other crane's legs, less the gap: how far this crane may be.

// A steady motion from `from` at `start` to `to` at `end`.
pub spec data Path { start: Int, end: Int, from: Int, to: Int }

pub spec fn Path.duration(self) -> Int { @end - @start }

// The position at that time, times the duration so that nothing is rounded.
pub spec fn Path.at(self, time: Int) -> Int { @from * (@end - time) + @to * (time - @start) }

pub spec fn is_behind_at(trip: Path, limit: Path, time: Int) -> Bool {
  trip.at(time) * limit.duration() <= limit.at(time) * trip.duration()
}

// The crane is within the limit at both ends of the time that the two share.
pub spec fn stays_behind(trip: Path, limit: Path) -> Bool {
  first = max(trip.start, limit.start)
  last = min(trip.end, limit.end)
  first >= last or (is_behind_at(trip, limit, first) and is_behind_at(trip, limit, last))
}

// The crane could stand at `position` for good, from `since` on.
pub spec fn leaves_room(limit: Path, position: Int, since: Int) -> Bool {
  limit.end <= since
    or (position <= limit.to and position * limit.duration() <= limit.at(max(limit.start, since)))
}

// The trip is within the limit, and the crane can stay where it ends.
pub spec fn is_clear_of(trip: Path, limit: Path) -> Bool {
  stays_behind(trip, limit) and leaves_room(limit, trip.to, trip.end)
}

// A trip toward the other crane isn't past `position` before `time`.
pub spec fn holds_back(trip: Path, position: Int, time: Int) -> Bool {
  time <= trip.start
    or trip.to <= position
    or trip.start >= time - (position - trip.from) * trip.duration() / (trip.to - trip.from)
}

// If the limit clears the goal of such a trip, the trip doesn't end before it has.
pub spec fn arrives_after(trip: Path, limit: Path) -> Bool {
  limit.end <= trip.start
    or not (limit.from < trip.to <= limit.to)
    or trip.end
      >= limit.start + ((trip.to - limit.from) * limit.duration()).ceil_div(limit.to - limit.from)
}

// Wherever a crane could have stayed, it can also stand for a while or move toward its own end.
pub proof fn retreat_is_clear(trip: Path, limit: Path) {
  require trip.start < trip.end, limit.start < limit.end, trip.to <= trip.from
  require leaves_room(limit, trip.from, trip.start)
  claim is_clear_of(trip, limit)

  first = max(trip.start, limit.start)
  last = min(trip.end, limit.end)
  if first < last {
    room_lasts(limit, trip.from, trip.start, last)
    behind_a_point(trip, limit, trip.from, first)
    behind_a_point(trip, limit, trip.from, last)
  }
}

// A trip toward the other crane only has to be in time where one of them starts or stops.
pub proof fn advance_is_clear(trip: Path, limit: Path) {
  require trip.start < trip.end, limit.start < limit.end, trip.from < trip.to
  require leaves_room(limit, trip.from, trip.start), arrives_after(trip, limit)
  require holds_back(trip, limit.from, limit.start), holds_back(trip, limit.to, limit.end)
  claim is_clear_of(trip, limit)

  if trip.start < limit.end {
    is_held_back(trip, limit.to, limit.end)
    if trip.end < limit.end { goal_is_cleared(trip, limit) }

    first = max(trip.start, limit.start)
    last = min(trip.end, limit.end)
    if first < last {
      behind_a_point(trip, limit, if first == trip.start { trip.from } else { limit.from }, first)
      behind_a_point(trip, limit, if last == limit.end { limit.to } else { trip.to }, last)
    }
  }
}

pub proof fn is_between(path: Path, time: Int) {
  require path.start <= time <= path.end
  claim min(path.from, path.to) * path.duration() <= path.at(time)
  claim path.at(time) <= max(path.from, path.to) * path.duration()
}

proof fn room_lasts(limit: Path, position: Int, since: Int, time: Int) {
  require leaves_room(limit, position, since), max(limit.start, since) < time <= limit.end
  claim position * limit.duration() <= limit.at(time)
}

proof fn behind_a_point(trip: Path, limit: Path, position: Int, time: Int) {
  require trip.start < trip.end, limit.start < limit.end
  require trip.at(time) <= position * trip.duration(), position * limit.duration() <= limit.at(time)
  claim is_behind_at(trip, limit, time)
}

proof fn is_held_back(trip: Path, position: Int, time: Int) {
  require trip.start < trip.end, trip.from < trip.to, trip.from <= position, trip.start < time
  require holds_back(trip, position, time)
  claim if time <= trip.end { trip.at(time) <= position * trip.duration() }
  claim if time >= trip.end { trip.to <= position }
}

proof fn goal_is_cleared(trip: Path, limit: Path) {
  require trip.start < trip.end < limit.end, limit.start < limit.end, trip.to <= limit.to
  require arrives_after(trip, limit), trip.end > limit.start or trip.to <= limit.from
  claim trip.to * limit.duration() <= limit.at(max(limit.start, trip.end))
}
