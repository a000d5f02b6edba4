// Generates yards from the whole of the ranges that README.md gives. The limits are written out
// here, and the text is made without the program's code, so that a slip there isn't repeated.
import ./samples { in_turn }
import ./yard { Side }

// A number from a range, which is mostly at one of its ends or next to one.
pub type Pick = lowest | next_to_lowest | middle | next_to_highest | highest | other(u32)

fn Pick.within(self, low: Int, high: Int) -> Int {
  match self {
    :lowest => low
    :next_to_lowest => min(low + 1, high)
    :middle => (low + high) / 2
    :next_to_highest => max(high - 1, low)
    :highest => high
    :other(number) => low + Int(number) * 7919 % (high - low + 1)
  }
}

// A position that both cranes reach, or that only the crane of this side does.
pub data Spot { side: Side, is_shared: Bool, pick: Pick }

pub data Extreme {
  length: Pick,
  gap: Pick,
  is_gap_narrow: Bool,  // It's at most half the block, which leaves room for spaces.
  start: Pick,
  homes: [Pick; 2],
  paces: [Pick; 8],
  spaces: List<Pick>,
  moves: List<(Spot, Spot, Pick)>,
  ready_times: List<[Pick?; 2]>?,  // The moves take these in turn.
  parking: [Pick?; 2],
}

const last_time = 10_000 * 3600 - 1

// The yard as a planner's file, in which every move can be done.
pub fn Extreme.text(self) -> Text {
  length = @length.within(1, 1_000_000)
  gap = @gap.within(1, if @is_gap_narrow { max(length / 2, 1) } else { length })
  sea_home = @homes[0].within(0, length - gap)
  land_home = @homes[1].within(sea_home + gap, length)
  start = @start.within(0, last_time)
  earliest = max(start - 12 * 3600, 0)
  var text = "block {hundredths(length)} gap {hundredths(gap)}\nstart {clock(start)}\n"
  text += "sea at {hundredths(sea_home)} {crane_text(@paces[..4])}\n"
  text += "land at {hundredths(land_home)} {crane_text(@paces[4..])}\n"

  sea_parking = @parking[0].map(pick => pick.within(0, length - gap))
  if sea_parking is some(place) { text += "park sea at {hundredths(place)}\n" }
  if @parking[1] is some(pick) {
    text += "park land at {hundredths(pick.within((sea_parking else 0) + gap, length))}\n"
  }

  has_spaces = 2 * gap <= length and not @spaces.is_empty()
  for index, pick in @spaces {
    if has_spaces {
      text += "space H{index} at {hundredths(pick.within(gap, length - gap))}\n"
    }
  }

  for index, (from, to, due) in @moves {
    goal = if has_spaces { to } else { Spot { ..to, side: from.side } }
    due_time = due.within(earliest, last_time)
    latest = min(due_time + 12 * 3600, last_time)
    ready = in_turn(@ready_times, index).map(time => if time is some(pick) {
      " ready {clock(pick.within(earliest, latest))}"
    } else {
      ""
    })

    path = "{from.text_in(length, gap)}{ready[0]} to {goal.text_in(length, gap)}{ready[1]}"
    text += "move B{index} from {path} due {clock(due_time)}\n"
  }

  text
}

fn Spot.text_in(self, length: Int, gap: Int) -> Text {
  if @is_shared and 2 * gap <= length { return hundredths(@pick.within(gap, length - gap)) }
  from_own_end = @pick.within(0, min(gap - 1, length - gap))
  hundredths(if @side is :sea { from_own_end } else { length - from_own_end })
}

fn crane_text(paces: [Pick]) -> Text {
  speeds = paces[..2].map(pick => hundredths(pick.within(1, 10_000)))
  times = paces[2..].map(pick => pick.within(1, 86_400))
  "empty {speeds[0]} loaded {speeds[1]} lift {times[0]} set {times[1]}"
}

fn hundredths(number: Int) -> Text { "{number / 100}.{(number % 100).zero_pad(2)}" }

fn clock(time: Int) -> Text {
  "{time / 3600}:{(time / 60 % 60).zero_pad(2)}:{(time % 60).zero_pad(2)}"
}
