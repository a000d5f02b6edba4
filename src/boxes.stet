// Follows every box through a finished plan.
import ./plan { Leg }
import ./yard { PerCrane, Place, Side, Yard }

// A box that's delivered is at its destination, and can't be lifted again.
type Location = resting(Place) | on_crane(Side) | delivered

// Whether the legs, which are both cranes' in order of their starts, keep track of every box and
// deliver it.
pub fn passes_check(yard: Yard, legs: [Leg]) -> Bool {
  claim if result { handles_safely(yard, legs) }

  var ledger = Ledger.new(yard)
  for at, leg in legs {
    invariant ledger.agrees_with(yard, legs[..at])

    if not ledger.allows(yard, leg) { return false }
    ledger.record(leg)
  }

  ledger.locations.all(spot => spot is :delivered)
}

pub spec fn handles_safely(yard: Yard, legs: [Leg]) -> Bool {
  (every i in 0..legs.size { may_follow(yard, legs[..i], legs[i]) })
    and every box in 0..yard.moves.size { location(yard, legs, box) == :delivered }
}

// The leg ends the box's move.
pub spec fn delivers(leg: Leg, box: Int) -> Bool {
  leg.load == box and leg.action is :set_down(:slot(_))
}

// No box is forgotten, or delivered twice, or delivered to the wrong place.
pub proof fn each_box_is_delivered_once(yard: Yard, legs: [Leg], box: Int) {
  require handles_safely(yard, legs), 0 <= box < yard.moves.size
  claim legs.count(leg => delivers(leg, box)) == 1
  claim every leg in legs {
    if delivers(leg, box) { leg.action == :set_down(:slot(yard.moves[box].to)) }
  }

  deliveries_so_far(yard, legs, box, legs.size)
}

// No crane reaches for a handover that isn't there yet.
pub proof fn handover_is_set_down_first(yard: Yard, legs: [Leg], lift: Leg, space: Int) {
  require handles_safely(yard, legs), legs.has(lift), lift.action == :lift(:space(space))
  claim any leg in legs {
    leg.action == :set_down(:space(space)) and leg.load == lift.load and leg.end <= lift.start
  }
}

// The one place where a box is after these legs.
spec fn location(yard: Yard, legs: [Leg], box: Int) -> Location {
  last = legs.last() else return :resting(:slot(yard.moves.get(box).map(move => move.from) else 0))
  if last.load != box { return location(yard, legs[..legs.size - 1], box) }
  match last.action {
    :set_down(:slot(_)) => :delivered
    :set_down(place) => :resting(place)
    else => :on_crane(last.crane)
  }
}

spec fn is_vacant(yard: Yard, legs: [Leg], spot: Location) -> Bool {
  every box in 0..yard.moves.size { location(yard, legs, box) != spot }
}

spec fn may_follow(yard: Yard, earlier: [Leg], leg: Leg) -> Bool {
  hook: Location = :on_crane(leg.crane)
  box = leg.load
    else return leg.action is not :lift(_) | :set_down(_) and is_vacant(yard, earlier, hook)

  // Everything else that's been done with this box is over, including setting it down.
  is_free = every other in earlier {
    if other.load == box { other.end <= leg.start }
  }

  0 <= box < yard.moves.size and is_free and match leg.action {
    :lift(place) =>
      location(yard, earlier, box) == :resting(place) and is_vacant(yard, earlier, hook)
    :set_down(:space(space)) =>
      location(yard, earlier, box) == hook and is_vacant(yard, earlier, :resting(:space(space)))
    :set_down(:slot(position)) =>
      location(yard, earlier, box) == hook and position == yard.moves[box].to
    :travel | :travel_to_park | :back_away | :wait | :wait_to_lift(_) | :park =>
      location(yard, earlier, box) == hook
  }
}

type Ledger {
  locations: List<Location>,  // For each box.
  busy_until: List<Int>,      // For each box.
  hooks: PerCrane<Int?>,      // The box that each crane holds.
  spaces: List<Int?>,         // The box that each space holds.
}

fn Ledger.new(yard: Yard) -> Ledger {
  Ledger {
    locations: yard.moves.map(move => :resting(:slot(move.from))),
    busy_until: List.filled(yard.moves.size, Int.min_value()),
    hooks: PerCrane { sea: none, land: none },
    spaces: List.filled(yard.spaces.size, none),
  }
}

spec fn Ledger.agrees_with(self, yard: Yard, legs: [Leg]) -> Bool {
  @locations.size == yard.moves.size
    and @busy_until.size == yard.moves.size
    and (every box in 0..yard.moves.size { @locations[box] == location(yard, legs, box) })
    and (every box, spot in @locations {
      if spot is :on_crane(side) { @hooks.of(side) == box }
    })
    and (every box, spot in @locations {
      if spot is :resting(:space(space)) { 0 <= space < @spaces.size and @spaces[space] == box }
    })
    and every leg in legs {
      if leg.load is some(box) { 0 <= box < @busy_until.size and leg.end <= @busy_until[box] }
    }
}

fn Ledger.allows(self, yard: Yard, leg: Leg) -> Bool {
  is_hook_empty = @hooks.of(leg.crane) is none
  box = leg.load else return leg.action is not :lift(_) | :set_down(_) and is_hook_empty
  spot = @locations.get(box) else return false
  is_held = spot == :on_crane(leg.crane)
  @busy_until[box] <= leg.start <= leg.end and match leg.action {
    :lift(place) => spot == :resting(place) and is_hook_empty
    :set_down(:space(space)) => is_held and @spaces.get(space) is some(none)
    :set_down(:slot(position)) => is_held and position == yard.moves[box].to
    :travel | :travel_to_park | :back_away | :wait | :wait_to_lift(_) | :park => is_held
  }
}

fn Ledger.record(edit self, leg: Leg) {
  box = leg.load else return
  @busy_until[box] = leg.end
  match leg.action {
    :lift(place) => {
      @locations[box] = :on_crane(leg.crane)
      @hooks.of(leg.crane) = box
      if place is :space(space) { @spaces[space] = none }
    }
    :set_down(place) => {
      @locations[box] = if place is :slot(_) { :delivered } else { :resting(place) }
      @hooks.of(leg.crane) = none
      if place is :space(space) { @spaces[space] = box }
    }
    :travel | :travel_to_park | :back_away | :wait | :wait_to_lift(_) | :park => {}
  }
}

proof fn deliveries_so_far(yard: Yard, legs: [Leg], box: Int, done: Int) {
  require handles_safely(yard, legs), 0 <= done <= legs.size
  claim legs[..done].count(leg => delivers(leg, box))
    == if location(yard, legs[..done], box) == :delivered { 1 } else { 0 }

  if done > 0 { deliveries_so_far(yard, legs, box, done - 1) }
}
