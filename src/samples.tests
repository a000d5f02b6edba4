// Yards and legs that several modules' tests share.
import ./plan { Action, Leg }
import ./yard { Side, Yard }
import ./yard_file

// A block of 100 m with a gap of 10 m and a space in the middle. The cranes start at its ends,
// travel at 2 m/s or at 1 m/s with a box, and take 10 s to lift it or set it down.
pub fn small_yard(moves: Str) -> Yard {
  block = """
    block 100 gap 10
    sea at ship empty 2 loaded 1 lift 10 set 10
    land at truck empty 2 loaded 1 lift 10 set 10
    space H at 50
    """
  yard_file.parse("{block}\n{moves}")
}

// The file for a block of 300 m, which has a space only if these lines give it one. They begin at
// line 5, after the block, the start and the cranes.
pub fn usual_file(
  lines: [Text],
  start: Str = "08:00",
  sea_at: Str = "ship",
  loaded_speed: Str = "3",
  land_lift_time: Int = 25,
) -> Text {
  """
    block 300 gap 30
    start {start}
    sea at {sea_at} empty 4 loaded {loaded_speed} lift 25 set 20
    land at truck empty 4 loaded {loaded_speed} lift {land_lift_time} set 20
    {lines.join("\n")}
    """
}

pub fn usual_yard(lines: [Text]) -> Yard { yard_file.parse(usual_file(lines)) }

// The lines for boxes that all make one move, and are named by the prefix and a number from 1.
pub fn same_moves(prefix: Str, count: Size, move: Str) -> Text {
  List.filled_by(count, index => "move {prefix}{index + 1} {move}").join("\n")
}

// One leg of a timeline that's written by hand: what the crane does, until when, where that leaves
// it in meters, and the box that it holds.
pub type Step = (Action, Int, Int, Int?)

pub fn timeline(yard: Yard, crane: Side, steps: [Step]) -> List<Leg> {
  var legs = List<Leg>(), start: Int = yard.start, from = yard.cranes.of(crane).home
  for (action, end, meters, load) in steps {
    legs.push(Leg { crane, action, start, end, from, to: meters * 100, load })
    start = end
    from = meters * 100
  }

  legs
}

type Tenths = Int where 0 <= it <= 10
type Pace = Int where 3 <= it <= 50  // In tenths of a meter per second, or in seconds.
type Minutes = Int where 0 <= it <= 20

// A generated yard of 100 m. Its places are coarse, so that the cranes often want the same one.
pub data Sketch {
  gap: Tenths,
  homes: [Tenths; 2],
  paces: [Pace; 8],
  spaces: List<Tenths>,
  moves: List<(Tenths, Tenths, Minutes)>,
  ready_times: List<[Minutes?; 2]>?,  // The moves take these in turn.
  parking: [Tenths?; 2],
}

// The sketch as a planner's file. The gap is at most half the block, so every move can be done.
pub fn Sketch.text(self) -> Text {
  gap = max(@gap * 5, 1)
  slack = 100 - gap
  sea_home = slack * min(@homes[0], @homes[1]) / 10
  land_home = gap + slack * max(@homes[0], @homes[1]) / 10
  var text = "block 100 gap {gap}\nstart 0:01\n"
  text += "sea at {sea_home} {crane_text(@paces[..4])}\n"
  text += "land at {land_home} {crane_text(@paces[4..])}\n"
  if @parking[0] is some(tenths) {
    text += "park sea at {slack * min(tenths, @parking[1] else 10) / 10}\n"
  }

  if @parking[1] is some(tenths) {
    text += "park land at {gap + slack * max(tenths, @parking[0] else 0) / 10}\n"
  }

  for index, tenths in if @spaces.is_empty() { [5] } else { @spaces } {
    text += "space H{index} at {gap + (100 - 2 * gap) * tenths / 10}\n"
  }

  for index, (from, to, due) in @moves {
    ready = in_turn(@ready_times, index)
      .map(time => if time is some(minutes) { " ready 0:{minutes.zero_pad(2)}" } else { "" })
    path = "{from * 10}{ready[0]} to {to * 10}{ready[1]}"
    text += "move B{index} from {path} due 0:{due.zero_pad(2)}\n"
  }

  text
}

// The two ready times of the move with this index.
pub fn in_turn<T: Copy>(ready_times: List<[T?; 2]>?, index: Int) -> [T?; 2] {
  if ready_times is some(list) and list.size > 0 { list[index % list.size] } else { [none, none] }
}

fn crane_text(paces: [Pace]) -> Text {
  "empty {F64(paces[0]) / 10.0} loaded {F64(paces[1]) / 10.0} lift {paces[2]} set {paces[3]}"
}
