// Plans shifts that take many rounds, in which the search often changes its mind about a move.
import random { Rng }
import ./planner { make_plan }
import ./playback
import ./report
import ./tally { Figures }
import ./units { format_time }
import ./yard_file

const start = 8 * 3600

// A block of 300 m whose cranes may be slow, and may have parking places.
fn drawn_block(edit rng: Rng) -> Text {
  var text = "block 300 gap 30\nstart 08:00\n"
  for (crane, home, parking) in [("sea", 0, 130), ("land", 300, 200)] {
    pace = "empty {rng.between(2, 4)} loaded {rng.between(1, 3)} lift {rng.between(20, 60)} set 20"
    text += "{crane} at {home} {pace}\n"
    if rng.below(3) == 0 { text += "park {crane} at {parking}\n" }
  }

  text
}

// A move's line, up to its due time. Its ship or truck is there at `ready`.
fn drawn_move(edit rng: Rng, box: Str, end: Int, ready: Int) -> Text {
  slot = rng.between(3, 27) * 10
  vehicle = if ready > start { "{end} ready {format_time(ready)}" } else { "{end}" }
  path = if rng.below(2) == 0 { "{vehicle} to {slot}" } else { "{slot} to {vehicle}" }
  "move {box} from {path}"
}

// Moves for both cranes, of which some or none have ready times.
fn drawn_shift(edit rng: Rng) -> Text {
  var text = drawn_block(edit rng) + "space H at 150\n"
  hours = rng.between(1, 8)
  timed_share = rng.below(3)
  for box in 0..rng.between(20, 60) {
    time = start + rng.below(hours * 3600)
    end = if rng.below(4) == 0 { 300 } else { 0 }
    move =
      drawn_move(edit rng, "B{box}", end, if rng.below(3) < timed_share { time } else { start })
    text += "{move} due {format_time(time + if rng.below(4) == 0 { 24 * 3600 } else { 900 })}\n"
  }

  text
}

fn printed_plan(input: Str, effort: Size) -> Text {
  yard = yard_file.parse(input)
  plan = make_plan(yard, effort)
  report.render(yard, plan, Figures.of(yard, plan))
}

test "nothing is wasted in a long shift" {
  var rng = random.new(each(0..150))
  input = drawn_shift(edit rng)
  playback.check_nothing_is_wasted(input, printed_plan(input, each(0, 100)))
}
