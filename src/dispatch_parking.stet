// Sends the cranes to their parking places.
//
// When a crane may leave depends on all the stops that are still to come. So the trips to park are
// only made in a replay, once those are known.
part of dispatch

spec fn Dispatcher.is_parked(self, yard: Yard, side: Side) -> Bool {
  if yard.cranes.of(side).parking is some(place) { @track.cranes.of(side).position == place }
}

// How things would stand once the schedule is done and the cranes have parked, or none if it would
// deadlock. As for a real plan, a first run only finds the order of the stops.
pub inline fn Dispatcher.trial_with_parking(self, yard: Yard, schedule: Schedule) -> Dispatcher? {
  proved require yard.is_plannable() and @is_ready(yard, schedule)
  claim (result is not none) == @can_complete(schedule)

  var first_run = Dispatcher { ..self, keeps_stops: true, stops: [] }, left = copy schedule
  if first_run.run(yard, edit left) is :deadlocked { return none }
  var trial = Dispatcher { ..self, keeps_stops: false, stops: [] }
  trial.replay_and_park(yard, first_run.stops)
  trial
}

// Makes the stops, which are all that are left, with each trip to park as soon as it may be.
fn Dispatcher.replay_and_park(edit self, yard: Yard, stops: [Stop]) {
  proved require yard.is_plannable() and @track.ends_apart(yard) and are_feasible(stops, yard)
  claim if (old @track).is_sound(yard) { @track.is_sound(yard) }
  claim @is_parked(yard, :sea) and @is_parked(yard, :land)

  parks_at = PerCrane {
    sea: turn_to_park(yard, :sea, stops),
    land: turn_to_park(yard, :land, stops),
  }

  @replay(yard, stops, parks_at)
  @park(yard, :sea, none)
  @park(yard, :land, none)
}

// How many of the stops are over when the crane may leave to park. It stays once it has parked, so
// it first lets the other make every stop that needs the room.
fn turn_to_park(yard: Yard, side: Side, stops: [Stop]) -> Int? {
  place = try yard.cranes.of(side).parking
  last_in_way = stops.find_last_where(
    stop => stop.side == side or not has_room(yard, side, place, stop.position)
  ) else -1
  last_in_way + 1
}

// Does nothing if the crane has no parking place, or is there. `other_next` is the other crane's
// next, or none if its work is done too.
fn Dispatcher.park(edit self, yard: Yard, side: Side, other_next: Haul?) {
  proved require yard.is_plannable() and @track.ends_apart(yard)
  proved require if other_next is some(haul) { haul.is_feasible(yard, side.other()) }
  claim if (old @track).is_sound(yard) { @track.is_sound(yard) }
  claim @track.ends_apart(yard) and @is_parked(yard, side)
  claim if other_next is none and (old self).is_parked(yard, side.other()) {
    @is_parked(yard, side.other())
  }

  place = yard.cranes.of(side).parking else return
  other = side.other()
  if not @track.is_clear(yard, side, place) {
    if other_next is none and yard.cranes.of(other).parking is some(other_place) {
      @track.travel(yard, other, other_place, action: :travel_to_park)
    } else {
      _ = @give_way(yard, other, other_next, place)
    }
  }

  @track.travel(yard, side, place, action: :travel_to_park)
}
