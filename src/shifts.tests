// Plans shifts that take many rounds, in which the search often changes its mind about a move.
// rush.tests draws its yards by the same helpers.
import random { Rng }
import ./plan { Leg }
import ./planner { make_plan }
import ./playback
import ./report
import ./tally { Figures }
import ./units { format_time }
import ./yard { Side, Yard }
import ./yard_file

pub const start = 8 * 3600

// A block of 300 m whose cranes may be slow, and may have parking places.
pub fn drawn_block(edit rng: Rng) -> Text {
  var text = "block 300 gap 30\nstart 08:00\n"
  for (crane, home, parking) in [("sea", 0, 130), ("land", 300, 200)] {
    pace = "empty {rng.between(2, 4)} loaded {rng.between(1, 3)} lift {rng.between(20, 60)} set 20"
    text += "{crane} at {home} {pace}\n"
    if rng.below(3) == 0 { text += "park {crane} at {parking}\n" }
  }

  text
}

// A move's line, up to its due time. Its ship or truck is there at `ready`.
pub fn drawn_move(edit rng: Rng, box: Str, end: Int, ready: Int) -> Text {
  slot = rng.between(3, 27) * 10
  vehicle = if ready > start { "{end} ready {format_time(ready)}" } else { "{end}" }
  path = if rng.below(2) == 0 { "{vehicle} to {slot}" } else { "{slot} to {vehicle}" }
  "move {box} from {path}"
}

// Moves for both cranes, of which some or none have ready times.
fn drawn_shift(edit rng: Rng) -> Text {
  var text = drawn_block(edit rng) + "space H at 150\n"
  hours = rng.between(1, 8)
  timed_share = rng.below(3)
  for box in 0..rng.between(20, 60) {
    time = start + rng.below(hours * 3600)
    end = if rng.below(4) == 0 { 300 } else { 0 }
    move =
      drawn_move(edit rng, "B{box}", end, if rng.below(3) < timed_share { time } else { start })
    text += "{move} due {format_time(time + if rng.below(4) == 0 { 24 * 3600 } else { 900 })}\n"
  }

  text
}

fn printed_plan(input: Str, effort: Size) -> Text {
  yard = yard_file.parse(input)
  plan = make_plan(yard, effort)
  report.render(yard, plan, Figures.of(yard, plan))
}

test "nothing is wasted in a long shift" {
  var rng = random.new(each(0..150))
  input = drawn_shift(edit rng)
  playback.check_nothing_is_wasted(input, printed_plan(input, each(0, 100)))
}

// One crane has a box every half hour or so. The other has a few that are ready from the start.
fn drawn_quiet_shift(edit rng: Rng) -> Text {
  var text = drawn_block(edit rng), time = start
  end = rng.below(2) * 300
  for box in 0..rng.between(17, 20) {
    slot = if rng.below(3) == 0 { rng.between(15, 27) * 10 } else { 60 }
    path = "from {end} ready {format_time(time)} to {(end - slot).abs()}"
    text += "move S{box} {path} due {format_time(time + 600)}\n"
    time += rng.between(5, 60) * 60
  }

  for box in 0..rng.between(1, 3) {
    places = List.filled_by(2, _ => (end - rng.between(15, 27) * 10).abs())
    text += "move L{box} from {places[0]} to {places[1]} due 48:00\n"
  }

  text
}

// Any move in these yards can be done in less than this many seconds, with the trips to make room.
pub const time_for_a_move = 1200

test "a crane isn't held up while the other just stands waiting to lift" {
  set_time_limit(120s)
  var rng = random.new(each(0..100))
  input = if each(true, false) { drawn_quiet_shift(edit rng) } else { drawn_shift(edit rng) }
  yard = yard_file.parse(input)
  plan = make_plan(yard, each(0, 1000))
  for side in Side.all {
    legs = plan.timelines.of(side)
    others = plan.timelines.of(side.other())
    for at, leg in legs {
      for other_at, other in others {
        shared_time = min(leg.end, other.end) - max(leg.start, other.start)
        if leg.action is :wait
            and other.action is :wait_to_lift(_)
            and shared_time >= time_for_a_move {
          expect needs_other_crane(yard, legs[at + 1..], others[other_at..])
        }
      }
    }
  }
}

// The crane's next haul is half of a handover, or it's to park where the other has yet to stop.
fn needs_other_crane(yard: Yard, legs: [Leg], others: [Leg]) -> Bool {
  if legs.find_where(leg => leg.action is :set_down(_)) is some(last) {
    return legs[..last + 1].any(leg => leg.action is :lift(:space(_)) | :set_down(:space(_)))
  }

  trip = legs[0]
  toward = if trip.crane is :sea { 1 } else { -1 }
  others.any(
    other => other.action is :lift(_) | :set_down(_) and (other.to - trip.to) * toward < yard.gap
  )
}
