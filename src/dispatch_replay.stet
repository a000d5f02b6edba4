// Times the plan again, once every stop is known.
//
// A later round may change which box a crane lifts next, and which is its last. So the stops are
// noted as they're made, and then made again in the same order. This time a crane only sets out for
// a stop that it will make, and the trips to park are among them.
part of dispatch

// A stop that was made, and the haul that the other crane may go on to if it's in the way. There's
// none if it backed away, since a longer trip can take a second more to clear the room.
data Visit { side: Side, haul: Haul, position: Centimeters, other_haul: Haul? }

spec fn are_feasible(visits: [Visit], yard: Yard) -> Bool {
  every visit in visits {
    visit.haul.is_feasible(yard, visit.side)
      and if visit.other_haul is some(haul) { haul.is_feasible(yard, visit.side.other()) }
  }
}

spec fn Dispatcher.is_parked(self, yard: Yard, side: Side) -> Bool {
  if yard.cranes.of(side).parking is some(place) { @track.cranes.of(side).position == place }
}

// The order of a plan's stops.
pub type Stops { visits: List<Visit> }

// Starts with the stops of a plan for `yard.due_by(time)`.
pub fn Dispatcher.after_rush(yard: Yard, time: ClockTime, stops: Stops) -> Dispatcher {
  proved require yard.is_plannable()
  claim result.track.is_sound(yard) and are_feasible(result.visits, yard)
  claim every schedule: Schedule {
    if schedule.sea.is_empty() and schedule.land.is_empty() { result.can_complete(schedule) }
  }

  var boxes = List<Int>()
  for box, move in yard.moves {
    if move.due <= time { boxes.push(box) }
  }

  var dispatcher = Dispatcher.new(yard)
  for visit in stops.visits {
    haul = renumbered(yard, boxes, visit.side, visit.haul)
    other_haul = visit.other_haul.map(other => renumbered(yard, boxes, visit.side.other(), other))
    dispatcher.revisit(yard, visit.side, haul, other_haul)
    dispatcher.visits.push(Visit { ..visit, haul, other_haul })
  }

  nothing = Schedule { sea: [], land: [] }
  if not dispatcher.is_done(nothing, :sea) or not dispatcher.is_done(nothing, :land) {
    panic("a rush's plan delivers all its boxes")
  }

  dispatcher
}

// `boxes` has the yard's number for each of the rush's boxes.
fn renumbered(yard: Yard, boxes: [Int], side: Side, haul: Haul) -> Haul {
  claim result.is_feasible(yard, side)

  same = Haul { ..haul, box: boxes[haul.box] }
  if not same.is_feasible(yard, side) { panic("a rush has the same block as its yard") }
  same
}

// Ends the plan, once every stop has been made.
pub fn Dispatcher.finish(take self, yard: Yard) -> (Plan, Stops) {
  proved require yard.is_plannable() and @track.is_sound(yard) and are_feasible(@visits, yard)
  claim motion.moves_safely(yard, result.0) and parking.ends_in_place(yard, result.0)

  Dispatcher { track, visits, .. } = take @retimed(yard)
  (hanging.lift_just_in_time(yard, track.into_plan()), Stops { visits })
}

fn Dispatcher.retimed(take self, yard: Yard) -> Dispatcher {
  proved require yard.is_plannable() and @track.is_sound(yard) and are_feasible(@visits, yard)
  claim result.track.is_sound(yard)
    and result.is_parked(yard, :sea)
    and result.is_parked(yard, :land)

  visits = with_true_hauls(@visits)
  first = if visits == @visits and not yard.has_parking() { self } else { replayed(yard, visits) }
  is_held_up = Side.all.any(side => first.track.timelines.of(side).any(leg => leg.is_long_wait()))
  if not first.has_ready_times or not is_held_up { return first }

  // A haul that fits into one wait could still leave its crane in the way of a later stop.
  second = replayed(yard, with_true_hauls(caught_up(yard, first.visits)))
  if second.lateness <= first.lateness { second } else { first }
}

fn replayed(yard: Yard, take visits: List<Visit>) -> Dispatcher {
  proved require yard.is_plannable() and are_feasible(visits, yard)
  claim result.track.is_sound(yard) and are_feasible(result.visits, yard)
  claim result.is_parked(yard, :sea) and result.is_parked(yard, :land)

  var dispatcher = Dispatcher.new(yard)
  dispatcher.replay_and_park(yard, visits)
  Dispatcher { ..dispatcher, visits }
}

// Where the other crane had a haul to go on to, it gets the one that it really made next.
fn with_true_hauls(take visits: List<Visit>) -> List<Visit> {
  claim every yard: Yard {
    if are_feasible(old visits, yard) { are_feasible(result, yard) }
  }

  var mended = visits, next = PerCrane<Haul?> { sea: none, land: none }
  for edit visit in reverse mended {
    invariant every yard: Yard {
      if are_feasible(old visits, yard) {
        are_feasible(mended, yard) and every side: Side {
          if next.of(side) is some(haul) { haul.is_feasible(yard, side) }
        }
      }
    }

    if visit.other_haul is not none { visit.other_haul = next.of(visit.side.other()) }
    next.of(visit.side) = visit.haul
  }

  mended
}

// `visits` are all the stops that are left.
fn Dispatcher.replay_and_park(edit self, yard: Yard, visits: [Visit]) {
  proved require yard.is_plannable() and @track.ends_apart(yard) and are_feasible(visits, yard)
  claim if (old @track).is_sound(yard) { @track.is_sound(yard) }
  claim @is_parked(yard, :sea) and @is_parked(yard, :land)

  parks_at = PerCrane {
    sea: turn_to_park(yard, :sea, visits),
    land: turn_to_park(yard, :land, visits),
  }

  for at, visit in visits {
    Visit { side, haul, other_haul, .. } = visit
    if parks_at.of(side.other()) == at { @park(yard, side.other(), haul) }
    @revisit(yard, side, haul, other_haul)
  }

  @park(yard, :sea, none)
  @park(yard, :land, none)
}

// Makes the crane's next stop for this haul.
fn Dispatcher.revisit(edit self, yard: Yard, side: Side, haul: Haul, other_haul: Haul?) {
  proved require @track.ends_apart(yard) and haul.is_feasible(yard, side)
  proved require if other_haul is some(next) { next.is_feasible(yard, side.other()) }
  claim @track.ends_apart(yard)
  claim if (old @track).is_sound(yard) { @track.is_sound(yard) }

  position = yard.position_of(@next_place(side, haul))
  if not @track.is_clear(yard, side, position) {
    _ = @give_way(yard, side.other(), other_haul, position)
  }

  @go_and_handle(yard, side, haul, position)
}

// How many of the visits are over when the crane may leave to park. It stays once it has parked, so
// it first lets the other make every stop that needs the room.
fn turn_to_park(yard: Yard, side: Side, visits: [Visit]) -> Int? {
  place = try yard.cranes.of(side).parking
  last_in_way = visits.find_last_where(
    visit => visit.side == side or not has_room(yard, side, place, visit.position)
  ) else -1
  last_in_way + 1
}

// Does nothing if the crane has no parking place, or is there. `other_haul` is the other crane's
// next, or none if its work is done too.
fn Dispatcher.park(edit self, yard: Yard, side: Side, other_haul: Haul?) {
  proved require yard.is_plannable() and @track.ends_apart(yard)
  proved require if other_haul is some(haul) { haul.is_feasible(yard, side.other()) }
  claim if (old @track).is_sound(yard) { @track.is_sound(yard) }
  claim @track.ends_apart(yard) and @is_parked(yard, side)
  claim if other_haul is none and (old self).is_parked(yard, side.other()) {
    @is_parked(yard, side.other())
  }

  place = yard.cranes.of(side).parking else return
  other = side.other()
  if not @track.is_clear(yard, side, place) {
    if other_haul is none and yard.cranes.of(other).parking is some(other_place) {
      @track.travel(yard, other, other_place, action: :travel_to_park)
    } else {
      _ = @give_way(yard, other, other_haul, place)
    }
  }

  @track.travel(yard, side, place, action: :travel_to_park)
}

// How far the cranes that have no more moves are from their parking places. One of them may be done
// many rounds before the other, when it's too soon to time its trip.
fn Dispatcher.distance_to_park(self, yard: Yard, has_more: PerCrane<Bool>) -> Int {
  Side.all.sum(side => if not has_more.of(side) and yard.cranes.of(side).parking is some(place) {
    (place - @track.cranes.of(side).position).abs()
  } else {
    0
  })
}
