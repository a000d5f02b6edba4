// Tests where a rush is taken to end, and that boxes which can wait don't make one late.
import random { Rng }
import server/scenarios
import ./main { plan_for }
import ./planner { late_boxes, make_plan }
import ./samples { same_moves, small_yard, usual_file }
import ./shifts { drawn_block, drawn_move, start, time_for_a_move }
import ./units { format_time }
import ./yard_file { parse }

// Each move takes 20 s, so the two cranes might do one in 10.
fn end_among(dues: [Str], earliest: Size = 0) -> ClockTime? {
  moves = List.filled_by(dues.size, box => "move B{box} from 0 to 0 due {dues[box]}")
  likely_end(small_yard(moves.join("\n")), earliest)
}

test "a rush can't end unless there are later moves, with time for all of them" {
  expect end_among([]) is none
  expect end_among(["1:00", "1:00"]) is none
  expect end_among(["1:00:20", "1:00", "1:00:20"]) is none
  expect end_among(["1:00:21", "1:00", "1:00:21"]) == 3600
}

test "a rush ends at the first lull that's over half the longest" {
  expect end_among(["1:00", "2:00:10", "4:00:20"]) == 2 * 3600 + 10
  expect end_among(["1:00", "2:00:11", "4:00:21"]) == 3600
}

test "an earlier end is passed over, however long its lull" {
  expect end_among(["1:00", "9:00", "9:05"], 3600) == 3600
  expect end_among(["1:00", "9:00", "9:05"], 3601) == 9 * 3600
}

test "tomorrow's boxes don't make a ship late" with scenarios {
  (count, rush, later) = each(
    (16, "from ship to 270 due 09:22", "from truck to 30 due 32:00"),
    (16, "from ship to 270 due 09:17", "from truck to 30 due 32:00"),
    (12, "from ship to 250 due 08:54", "from truck to 60 due 32:00"),
  )
  input = usual_file([same_moves("S", count, rush), same_moves("T", 4, later)], loaded_speed: "1.5")
  expect plan_for(input, each("", "--effort 0")).contains("No late boxes")
}

test "with no search, tomorrow's box doesn't delay a ship that has no time to spare"
    with scenarios {
  input = usual_file(
    [
      "move S1 from ship to 240 due 08:05:09",
      "move S2 from ship to 240 due 08:05:10",
      "move T1 from 40 to truck due 32:00",
    ],
    land_lift_time: 60,
  )
  expect plan_for(input, "--effort 0") == """
    Sea crane
      08:00:00-08:00:25  0 m            lift S1 from the ship end
      08:00:25-08:01:45  0 m -> 240 m   carry S1
      08:01:45-08:02:05  240 m          set down S1 at the stack
      08:02:05-08:03:05  240 m -> 0 m   travel empty
      08:03:05-08:03:30  0 m            lift S2 from the ship end
      08:03:30-08:04:50  0 m -> 240 m   carry S2
      08:04:50-08:05:10  240 m          set down S2 at the stack
      08:05:10-08:06:08  240 m -> 10 m  back away for the land crane
      08:06:08-08:08:55  10 m           park
    Empty travel: 470 m, including 230 m to back away

    Land crane
      08:00:00-08:05:03  300 m          wait for the sea crane
      08:05:03-08:06:08  300 m -> 40 m  travel empty
      08:06:08-08:07:08  40 m           lift T1 from the stack
      08:07:08-08:08:35  40 m -> 300 m  carry T1
      08:08:35-08:08:55  300 m          set down T1 at the truck end
    Empty travel: 260 m

    No late boxes

    3 moves, 0 handovers, finished at 08:08:55

    """
}

test "the search doesn't make boxes late that are on time without it" {
  ship = same_moves("S", 30, "from ship to 20 due 0:26")
  later = same_moves("L", 20, "from truck to 20 due 24:00")
  expect late_boxes(small_yard("{ship}\n{later}"), each(0, 200)) == []
}

test "handovers that aren't due until tomorrow don't make a ship's boxes late" {
  ship = same_moves("S", 40, "from ship to 20 due 0:35")
  later = same_moves("L", 20, "from truck to ship due 24:00")
  expect late_boxes(small_yard("{ship}\n{later}"), each(0, 200)) == []
}

// Parts of the small yard, in meters.
table Zone  | low: Int | high: Int {
  ship      | 0        | 0
  sea_half  | 10       | 50
  land_half | 50       | 90
  truck     | 100      | 100
}

// The lines, up to their due times, for boxes that all go from one zone to another.
fn moves_between(prefix: Str, count: Size, from: Zone, to: Zone) -> List<Text> {
  var rng = random.new(1)
  List.filled_by(count, box => {
    path = "from {rng.between(from.low, from.high)} to {rng.between(to.low, to.high)}"
    "move {prefix}{box} {path}"
  })
}

fn due_at(moves: [Text], due: Int) -> Text {
  moves.map(move => "{move} due {format_time(due)}\n").join("")
}

test "a rush that has 5 minutes to spare isn't made late by any work that's due tomorrow" {
  rush = moves_between("R", 60, each(Zone.all), each(Zone.all))
  later = moves_between("L", 30, each(Zone.all), each(Zone.all))
  cutoff = make_plan(small_yard(due_at(rush, 0)), 0).finish + 300
  expect late_boxes(small_yard(due_at(rush, cutoff) + due_at(later, 24 * 3600)), 50) == []
}

// A rush with little or nothing to spare, and when it's over. Its boxes share one due time, or each
// is due about when a first plan delivered it.
fn drawn_rush(edit rng: Rng, effort: Size) -> (Text, Int) {
  var text = drawn_block(edit rng) + "space H at 150\n"
  is_timed = rng.below(3) == 0
  moves = List.filled_by(rng.between(2, 30), box => {
    ready = if is_timed { start + rng.below(7200) } else { start }
    drawn_move(edit rng, "R{box}", if rng.below(5) == 0 { 300 } else { 0 }, ready)
  })

  deliveries = late_boxes(parse(text + due_at(moves, start)), effort)
  over = deliveries.map(entry => entry.delivered).max() else panic("every box is late")
  spare = [0, 5, 60][rng.below(3)]
  is_shared = rng.below(2) == 0
  for entry in deliveries {
    due = spare + if is_shared { over } else { entry.delivered }
    text += "{moves[entry.box]} due {format_time(due)}\n"
  }

  (text, over + spare)
}

test "a rush that's on time by itself stays so, with any boxes that can wait until it's over" {
  set_time_limit(120s)
  effort = each(0, 100)
  var rng = random.new(1), tried = 0
  for _ in 0..200 {
    (rush, over) = drawn_rush(edit rng, effort)
    if not late_boxes(parse(rush), effort).is_empty() { continue }

    // They're due soon after the rush, or tomorrow, or further and further apart.
    var later = "", due = over + rng.below(2) * 24 * 3600
    growth = rng.between(1, 2)
    for box in 0..rng.between(1, 8) {
      due += time_for_a_move * growth.pow(box)
      move = drawn_move(edit rng, "L{box}", rng.below(2) * 300, start + rng.below(2) * 600)
      later += "{move} due {format_time(due)}\n"
    }

    expect late_boxes(parse(later + rush), effort) == []
    tried += 1
  }

  expect tried > 50
}
