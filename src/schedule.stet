// Which crane carries which box, and in what order. A schedule has no times in it.
must only panic explicitly

import ./yard { Move, PerCrane, Place, Side, Yard }

// One lift and one set-down. A move is one haul, or two if it's handed over.
pub data Haul {
  box: Int,
  from: Place,
  to: Place,
  has_right_of_way: Bool = false,  // It goes first even if the other crane could get there sooner.
}

// The box has to be there. And if this haul delivers it, it mustn't get there before its
// destination is ready.
pub fn Haul.earliest_lift(self, yard: Yard, side: Side) -> Int {
  proved require @is_feasible(yard, side)

  move = yard.moves[@box]
  var earliest: Int = yard.start
  if @from is :slot(_) and move.from_ready is some(ready) { earliest = max(earliest, ready) }
  if @to is :slot(to) and move.to_ready is some(ready) {
    earliest =
      max(earliest, ready - yard.cranes.of(side).time_to_bring(yard.position_of(@from), to))
  }

  earliest
}

// The hauls that each crane has still to finish, in order.
pub type Schedule = PerCrane<List<Haul>>

// Every haul is of one of the yard's boxes, between places that its crane can reach.
pub spec fn is_feasible(schedule: Schedule, yard: Yard) -> Bool {
  (every haul in schedule.sea { haul.is_feasible(yard, :sea) })
    and every haul in schedule.land { haul.is_feasible(yard, :land) }
}

pub fn Haul.is_feasible(self, yard: Yard, side: Side) -> Bool {
  0 <= @box < yard.moves.size and can_serve(yard, side, @from) and can_serve(yard, side, @to)
}

fn can_serve(yard: Yard, side: Side, place: Place) -> Bool {
  yard.has_place(place) and yard.reaches(side, yard.position_of(place))
}

// A box that's been left in a space for the other crane.
pub data Handover { space: Int, box: Int }

// A handover names its space, by the index in `Yard.spaces`.
pub type Route = direct(Side) | handover(Int)

// The crane that lifts the box from where it starts.
pub fn Route.first_crane(self, move: Move) -> Side {
  match self {
    :direct(side) => side
    :handover(_) => if move.from < move.to { :sea } else { :land }
  }
}

// The box is one of the yard's, and each crane can reach its part of the route.
pub spec fn Route.is_feasible(self, yard: Yard, box: Int) -> Bool {
  move = yard.moves.get(box) else return false
  first = @first_crane(move)
  yard.reaches(first, move.from) and match self {
    :direct(_) => yard.reaches(first, move.to)
    :handover(space) => yard.has_place(:space(space)) and yard.reaches(first.other(), move.to)
  }
}

// A handover is only of use if its space is on the way.
pub fn Route.suits(self, yard: Yard, move: Move) -> Bool {
  proved require if self is :handover(space) { yard.has_place(:space(space)) }

  match self {
    :direct(side) => yard.can_do_alone(side, move)
    :handover(space) =>
      min(move.from, move.to) < yard.spaces[space].position < max(move.from, move.to)
  }
}

// The soonest that the move can begin and then go straight through, with no wait for a ready time.
pub fn Route.earliest_start(self, yard: Yard, box: Int) -> Int {
  proved require yard.is_plannable() and @is_feasible(yard, box)

  move = yard.moves[box]
  first = @first_crane(move)
  whole = Haul { box, from: :slot(move.from), to: :slot(move.to) }
  :handover(space) = self else return whole.earliest_lift(yard, first)
  crane = yard.cranes.of(first)
  lead = crane.time_to_bring(move.from, yard.spaces[space].position) + crane.set_down_time
  max(
    Haul { ..whole, to: :space(space) }.earliest_lift(yard, first),
    Haul { ..whole, from: :space(space) }.earliest_lift(yard, first.other()) - lead,
  )
}

// A first guess, which avoids a handover if it can. It gives the move to the crane whose end of the
// block is nearer, or else uses the space that's nearest to the middle.
pub fn usual_route(yard: Yard, move: Move) -> Route {
  proved require yard.is_plannable() and yard.moves.has(move)
  claim every box, listed in yard.moves {
    if listed == move { result.is_feasible(yard, box) }
  }

  nearer: Side = if move.from + move.to <= yard.length { :sea } else { :land }
  for side in [nearer, nearer.other()] {
    if yard.can_do_alone(side, move) { return :direct(side) }
  }

  middle = yard.spaces.find_min_by(space => (2 * space.position - yard.length).abs())
  :handover(middle else never)
}

// Puts the move's hauls in the cranes' queues. `choose_index` is given each queue that gets one,
// and says where in it the haul goes.
pub inline fn add_move(
  edit schedule: Schedule,
  yard: Yard,
  box: Int,
  route: Route,
  choose_index: fn(Side, [Haul]) -> Int,
) {
  move = yard.moves[box]
  first = route.first_crane(move)
  var haul = Haul { box, from: :slot(move.from), to: :slot(move.to) }
  if route is :handover(space) {
    edit second_queue = schedule.of(first.other())
    second_queue.insert(choose_index(first.other(), second_queue), Haul {
      ..haul,
      from: :space(space),
    })

    haul.to = :space(space)
  }

  edit queue = schedule.of(first)
  queue.insert(choose_index(first, queue), haul)
}

// The hauls of one move: the first crane's, and the other's if there's a handover.
pub spec fn is_one_move(first: [Haul], second: [Haul]) -> Bool {
  [haul] = first else return false
  haul.from is :slot(_) and match haul.to {
    :slot(_) => second.is_empty()
    :space(_) => second is [onward]
      and onward.box == haul.box
      and onward.from == haul.to
      and onward.to is :slot(_)
  }
}

pub fn append_move(edit schedule: Schedule, yard: Yard, box: Int, route: Route) {
  proved require yard.is_plannable() and route.is_feasible(yard, box)
  claim if is_feasible(old schedule, yard) { is_feasible(schedule, yard) }
  spec side = route.first_crane(yard.moves[box])
  claim (old schedule.sea).is_prefix_of(schedule.sea)
    and (old schedule.land).is_prefix_of(schedule.land)
  claim is_one_move(
    schedule.of(side)[(old schedule).of(side).size..],
    schedule.of(side.other())[(old schedule).of(side.other()).size..],
  )

  add_move(edit schedule, yard, box, route, (_, queue) => queue.size)
}
