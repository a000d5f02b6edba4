// Lets a crane catch up while the other waits to lift.
//
// A crane that gets a move in a later round may have been idle since long before. Its stops still
// come after all that the other has made by then, so it would have to wait for any of those that
// are in its way, and for every ready time that they waited for.
part of dispatch

// The same stops, but with hauls brought forward into the other crane's waits to lift.
fn caught_up(yard: Yard, stops: [Stop]) -> List<Stop> {
  proved require yard.is_plannable() and are_feasible(stops, yard)
  claim are_feasible(result, yard)

  var dispatcher = Dispatcher.new(yard), order = List<Stop>()
  own = PerCrane {
    sea: stops.filter(stop => stop.side is :sea),
    land: stops.filter(stop => stop.side is :land),
  }

  // For each crane, how many of its stops have had their turn, and how many have been made.
  var turns = PerCrane { sea: 0, land: 0 }, made = PerCrane { sea: 0, land: 0 }
  for stop in stops {
    invariant dispatcher.track.ends_apart(yard) and are_feasible(order, yard)

    side = stop.side
    turns.of(side) += 1
    if turns.of(side) <= made.of(side) { continue }

    loop {
      invariant dispatcher.track.ends_apart(yard) and are_feasible(order, yard)
      decreases own.of(side.other()).size - made.of(side.other())

      left = own.of(side.other())[made.of(side.other())..]
      early = left.first_items(if dispatcher.is_loaded(side.other()) { 1 } else { 2 })
      if early.is_empty() or not dispatcher.can_fit(yard, early, before: stop) { break }
      for ahead in early { _ = dispatcher.make_stop(yard, ahead.side, ahead.haul, none) }
      order.extend(early)
      made.of(side.other()) += early.size
    }

    _ = dispatcher.make_stop(yard, side, stop.haul, none)
    order.push(stop)
    made.of(side) += 1
  }

  order
}

// Whether one crane is far behind, and can make these stops while the other waits for its next, a
// lift, which is then no later.
fn Dispatcher.can_fit(self, yard: Yard, stops: [Stop], before: Stop) -> Bool {
  proved require @track.ends_apart(yard) and are_feasible(stops, yard)
  proved require before.haul.is_feasible(yard, before.side)

  side = before.side.other()
  Approach { wait, arrival, .. } = @approach(yard, before.side, before.haul)
  if wait == 0 or arrival - @track.cranes.of(side).time < long_wait { return false }

  var trial = @recent()
  for stop in stops {
    if not trial.can_stop(stop.side, stop.haul) { return false }
    _ = trial.make_stop(yard, stop.side, stop.haul, none)
  }

  if trial.track.cranes.of(side).time > arrival { return false }
  _ = trial.make_stop(yard, before.side, before.haul, none)
  trial.track.cranes.of(before.side).time <= arrival + yard.cranes.of(before.side).lift_time
}
