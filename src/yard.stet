// What the yard planner supplies: the block, its two cranes, the handover spaces and the moves.
//
// A position is a distance along the track. Ships are served at 0 and trucks at the block's length,
// so the sea crane is always at a lower position than the land crane.
import ./units { Centimeters, ClockTime, HandlingTime, Speed }

pub type Side = sea | land

pub fn Side.other(self) -> Side {
  if self is :sea { :land } else { :sea }
}

// One value for each crane.
pub data PerCrane<T> { sea: T, land: T }

pub fn PerCrane.of(self, side: Side) -> edit T {
  if side is :sea { @sea } else { @land }
}

pub data Crane {
  home: Centimeters,  // Where it stands at the start.
  empty_speed: Speed,
  loaded_speed: Speed,
  lift_time: HandlingTime,
  set_down_time: HandlingTime,
  parking: Centimeters? = none,  // Where it goes when its work is done.
}

// The whole seconds that the crane needs to lift a box and carry it that far.
pub fn Crane.time_to_bring(self, from: Centimeters, to: Centimeters) -> Int {
  @lift_time + (to - from).abs().ceil_div(@loaded_speed)
}

// A free space where one crane can leave one box for the other.
pub data Space { name: Text, position: Centimeters }

// A place with no ready time is ready from the start.
pub data Move {
  box: Text,
  from: Centimeters,
  to: Centimeters,
  due: ClockTime,
  from_ready: ClockTime? = none,  // When the box is there to be lifted.
  to_ready: ClockTime? = none,    // When its destination can take it.
}

pub fn Move.last_ready(self) -> ClockTime? {
  claim result == @from_ready or result == @to_ready
  claim every time in [@from_ready, @to_ready] {
    if time is some(ready) { result is some(last) and last >= ready }
  }

  first = @from_ready else return @to_ready
  max(first, @to_ready else first)
}

// Each box has one move, so the rest of the program refers to a box by its index in `moves`.
pub data Yard {
  length: Centimeters,
  gap: Centimeters,  // The minimum distance between the cranes.
  start: ClockTime,
  cranes: PerCrane<Crane>,
  spaces: List<Space>,
  moves: List<Move>,
}

pub fn Yard.has_parking(self) -> Bool {
  @cranes.sea.parking is not none or @cranes.land.parking is not none
}

// Somewhere that a box can rest. A space is given by its index in `Yard.spaces`.
pub type Place = slot(Centimeters) | space(Int)

pub fn Yard.has_place(self, place: Place) -> Bool {
  if place is :space(index) { 0 <= index < @spaces.size } else { true }
}

pub fn Yard.position_of(self, place: Place) -> Centimeters {
  proved require @has_place(place)

  match place {
    :slot(position) => position
    :space(index) => @spaces[index].position
  }
}

// A crane reaches a position if that leaves room on the track for the other crane.
pub fn Yard.reaches(self, side: Side, position: Centimeters) -> Bool {
  match side {
    :sea => position <= @length - @gap
    :land => @gap <= position <= @length
  }
}

// Whether one crane can do the whole move.
pub fn Yard.can_do_alone(self, side: Side, move: Move) -> Bool {
  @reaches(side, move.from) and @reaches(side, move.to)
}

pub fn Yard.needs_handover(self, move: Move) -> Bool {
  not @can_do_alone(:sea, move) and not @can_do_alone(:land, move)
}

// What the planner relies on. It doesn't use the functions above, so that it checks them.
pub spec fn Yard.is_plannable(self) -> Bool {
  @has_valid_block()
    and @has_valid_parking(@cranes.sea.parking, @cranes.land.parking)
    and @has_valid_spaces(@spaces)
    and every move in @moves { @is_possible(move) }
}

pub spec fn Yard.has_valid_block(self) -> Bool {
  @gap > 0 and @cranes.sea.home + @gap <= @cranes.land.home <= @length
}

// The cranes can both be parked at once. One with no parking place can go as far as its own end.
pub spec fn Yard.has_valid_parking(self, sea: Centimeters?, land: Centimeters?) -> Bool {
  (sea else 0) + @gap <= (land else @length) <= @length
}

pub spec fn Yard.has_valid_spaces(self, spaces: [Space]) -> Bool {
  every space in spaces { @gap <= space.position <= @length - @gap }
}

// One crane reaches both ends of the move, or else there's a space where the two can meet.
pub spec fn Yard.is_possible(self, move: Move) -> Bool {
  low = min(move.from, move.to)
  high = max(move.from, move.to)
  high <= @length and (high + @gap <= @length or low >= @gap or not @spaces.is_empty())
}
