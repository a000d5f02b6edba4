// Times the plan again, once every stop is known.
//
// A later round may change which box a crane lifts next, and which is its last. So the stops are
// noted as they're made, and then made again in the same order. This time a crane only sets out for
// a stop that it will make, and the trips to park are among them.
part of dispatch

// Begins with these stops already made. They have to deliver each box that they lift.
pub fn Dispatcher.after(yard: Yard, opening: [Stop]) -> Dispatcher {
  proved require yard.is_plannable() and are_feasible(opening, yard)
  claim result.track.is_sound(yard) and are_feasible(result.stops, yard)
  claim every schedule: Schedule {
    if schedule.sea.is_empty() and schedule.land.is_empty() { result.can_complete(schedule) }
  }

  var dispatcher = Dispatcher.new(yard)
  dispatcher.replay(yard, opening, parks_at: PerCrane { sea: none, land: none })
  nothing = Schedule { sea: [], land: [] }
  if not dispatcher.is_done(nothing, :sea) or not dispatcher.is_done(nothing, :land) {
    panic("an opening delivers all its boxes")
  }

  dispatcher
}

// Ends the plan, once every stop has been made, and returns it with those stops.
pub fn Dispatcher.finish(take self, yard: Yard) -> (Plan, List<Stop>) {
  proved require yard.is_plannable() and are_feasible(@stops, yard)
  claim motion.moves_safely(yard, result.0) and parking.ends_in_place(yard, result.0)

  Dispatcher { track, stops, .. } = take retimed(yard, @into_stops())
  (hanging.lift_just_in_time(yard, track.into_plan()), stops)
}

// Frees the first timelines, so that they needn't be in memory beside the replay's.
fn Dispatcher.into_stops(take self) -> List<Stop> { take @stops }

// Replays the stops as they are, or else in an order that lets a crane catch up.
fn retimed(yard: Yard, take stops: List<Stop>) -> Dispatcher {
  proved require yard.is_plannable() and are_feasible(stops, yard)
  claim result.track.is_sound(yard)
    and result.is_parked(yard, :sea)
    and result.is_parked(yard, :land)

  first = replayed(yard, stops)
  if not first.has_ready_times { return first }  // This only saves time, as nobody waits to lift.
  is_held_up = Side.all.any(side => first.track.timelines.of(side).any(leg => leg.is_long_wait()))
  if not is_held_up { return first }

  // A haul that fits into one wait could still leave its crane in the way of a later stop.
  second = replayed(yard, caught_up(yard, first.stops))
  if second.lateness <= first.lateness { second } else { first }
}

fn replayed(yard: Yard, take stops: List<Stop>) -> Dispatcher {
  proved require yard.is_plannable() and are_feasible(stops, yard)
  claim result.track.is_sound(yard) and are_feasible(result.stops, yard)
  claim result.is_parked(yard, :sea) and result.is_parked(yard, :land)

  var dispatcher = Dispatcher.new(yard)
  dispatcher.stops.reserve(stops.size)
  dispatcher.replay_and_park(yard, stops)
  dispatcher
}

// Makes the stops in this order. A crane leaves to park once `parks_at` of them are over.
fn Dispatcher.replay(edit self, yard: Yard, stops: [Stop], parks_at: PerCrane<Int?>) {
  proved require yard.is_plannable() and @track.ends_apart(yard) and are_feasible(stops, yard)
  claim @track.ends_apart(yard)
  claim if (old @track).is_sound(yard) { @track.is_sound(yard) }
  claim if are_feasible(old @stops, yard) { are_feasible(@stops, yard) }

  var next = PerCrane { sea: next_haul(stops, :sea), land: next_haul(stops, :land) }
  for at, stop in stops {
    Stop { side, haul, .. } = stop
    if parks_at.of(side.other()) == at { @park(yard, side.other(), haul) }
    other_next = if stop.other_may_go_on { next.of(side.other()) } else { none }
    _ = @make_stop(yard, side, haul, other_next)
    next.of(side) = next_haul(stops[at + 1..], side)

    // If the other crane has no stop left, it backs away. That's noted, so that it still does if
    // these stops become another plan's opening.
    if @keeps_stops { @note_stop(side, haul, other_next is not none) }
  }
}

// The haul of the crane's first stop among these.
fn next_haul(stops: [Stop], side: Side) -> Haul? {
  stops.first_where(stop => stop.side == side)?.haul
}
