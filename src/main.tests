// These tests run the real main on a simulated machine.
import random
import server/scenarios { CommandResult, run_command, start_command }
import ./extremes { Extreme }
import ./playback
import ./samples { Sketch, same_moves, usual_file }

const yard_text = """
  block 300 gap 30
  start 08:00
  sea at ship empty 4 loaded 3 lift 20 set 20
  land at truck empty 4 loaded 3 lift 20 set 20
  space H1 at 150
  move A from ship to truck due 08:03
  """

const plan_text = """
  Sea crane
    08:00:00-08:00:20  0 m             lift A from the ship end
    08:00:20-08:01:10  0 m -> 150 m    carry A
    08:01:10-08:01:30  150 m           set down A at space H1
    08:01:30-08:01:38  150 m -> 120 m  back away for the land crane
    08:01:38-08:03:08  120 m           park
  Empty travel: 30 m, including 30 m to back away

  Land crane
    08:00:00-08:01:00  300 m           wait for the sea crane
    08:01:00-08:01:38  300 m -> 150 m  travel empty
    08:01:38-08:01:58  150 m           lift A from space H1
    08:01:58-08:02:48  150 m -> 300 m  carry A
    08:02:48-08:03:08  300 m           set down A at the truck end
  Empty travel: 150 m

  Late boxes
    A  due 08:03:00  delivered 08:03:08  late by 00:00:08
  1 box late, by 00:00:08 in total

  1 move, 1 handover, finished at 08:03:08

  """

fn with_tool(scene: fn()) {
  scenarios.run(main, autostart: false, files: [("yard", yard_text)], scene)
}

// Runs the tool with this text on its standard input.
pub fn run_yard(input: Str, args: Str = "") -> CommandResult {
  var result = CommandResult {}
  with_tool(() => { result = run_command(args, input: input) })
  result
}

// What that prints, for a yard that has to be accepted.
pub fn plan_for(input: Str, args: Str = "") -> Text {
  result = run_yard(input, args)
  expect result.exit_code == 0 and result.stderr == ""
  result.stdout
}

// A plan's lines, with single spaces between their words.
pub fn rows_of(plan: Str) -> List<Text> { plan.lines().map(line => line.words().list().join(" ")) }

test "the yard comes from a file or from standard input" with scenarios {
  with_tool(() => {
    expected = CommandResult { stdout: plan_text }
    expect run_command("yard") == expected
    expect run_command("", input: yard_text) == expected
    expect run_command("-", input: yard_text) == expected
  })
}

test "a mistake in the yard exits with 1" with scenarios {
  expect run_yard(yard_text + "\nmove A from 1 to 2 due 9:00")
    == refusal("line 7: A already has a move")
  expect run_yard("") == refusal("a line is missing: block METERS gap METERS")
  with_tool(() => {
    scenarios.write_file("binary", [u8(0xff)])
    expect run_command("binary") == refusal("the input isn't UTF-8 text")
  })
}

fn refusal(message: Str) -> CommandResult {
  CommandResult { exit_code: 1, stderr: "cranes: {message}\n" }
}

test "a due time from the wrong day is refused" with scenarios {
  why = "is more than 12 hours before the start; "
    + "after midnight, keep counting, so that 01:30 is 25:30"
  expect run_yard(usual_file(["move A from ship to 90 due 00:30"], start: "23:55"))
    == refusal("line 5: due 00:30:00 {why}")
  moves = "move A from ship to 90 due 48:30\nmove B from truck to 210 due 35:54:59\n"
  expect run_yard(moves + usual_file([], start: "47:55")) == refusal("line 2: due 35:54:59 {why}")
}

test "a ready time from the wrong day is refused" with scenarios {
  advice = "after midnight, keep counting, so that 01:30 is 25:30"
  expect run_yard(usual_file(["move A from 210 to truck ready 00:20 due 24:30"], start: "23:55"))
    == refusal("line 5: ready 00:20:00 is more than 12 hours before the start; {advice}")
  expect run_yard(usual_file(["move A from truck ready 23:50 to 210 due 00:30"]))
    == refusal("line 5: due 00:30:00 is more than 12 hours before its ready time; {advice}")
}

test "a park line that's repeated or wrong is refused" with scenarios {
  expect run_yard(usual_file(["park sea at 20", "park sea at 20"]))
    == refusal("line 6: there's already a park line for the sea crane")
  expect run_yard(usual_file(["park both at 20"]))
    == refusal("line 5: expected: park sea|land at PLACE")
  expect run_yard(usual_file(["park land at 301"]))
    == refusal("line 5: '301' isn't ship, truck or a place from 0 to 300 m, with up to 2 decimals")
}

test "a box may be due after midnight, or be overdue by up to 12 hours" with scenarios {
  overdue = """
    Late boxes
      A  due 11:55:00  delivered 23:56:15  late by 12:01:15
    1 box late, by 12:01:15 in total
    """
  (due, late_section) = each(("24:30", "No late boxes"), ("11:55", overdue))
  expect plan_for(usual_file(["move A from ship to 90 due {due}"], start: "23:55")) == """
    Sea crane
      23:55:00-23:55:25  0 m          lift A from the ship end
      23:55:25-23:55:55  0 m -> 90 m  carry A
      23:55:55-23:56:15  90 m         set down A at the stack
    Empty travel: 0 m

    Land crane
      23:55:00-23:56:15  300 m  park
    Empty travel: 0 m

    {late_section}

    1 move, 0 handovers, finished at 23:56:15

    """
}

test "a name can't be used again with other capitals" with scenarios {
  (first, second, message) = each(
    (
      "move MSKU101 from ship to 90 due 24:30",
      "move msku101 from truck to 210 due 24:30",
      "msku101 already has a move",
    ),
    ("space h1 at 150", "space H1 at 160", "there's already a space named H1"),
    (
      "move \u{c5}SA1 from ship to 90 due 24:30",
      "move a\u{30a}sa\u{200b}1 from truck to 210 due 24:30",
      "\u{e5}sa1 already has a move",
    ),
  )
  expect run_yard(usual_file([first, second], start: "23:55")) == refusal("line 6: {message}")
}

test "names are printed as written, also for a box that's overdue from yesterday" with scenarios {
  input = usual_file(
    ["move Msku101 from ship to 90 due 23:50", "move msKU102 from 90 to ship due 25:30"],
    start: "24:10",
  )
  expect plan_for(input) == """
    Sea crane
      24:10:00-24:10:25  0 m          lift Msku101 from the ship end
      24:10:25-24:10:55  0 m -> 90 m  carry Msku101
      24:10:55-24:11:15  90 m         set down Msku101 at the stack
      24:11:15-24:11:40  90 m         lift msKU102 from the stack
      24:11:40-24:12:10  90 m -> 0 m  carry msKU102
      24:12:10-24:12:30  0 m          set down msKU102 at the ship end
    Empty travel: 0 m

    Land crane
      24:10:00-24:12:30  300 m  park
    Empty travel: 0 m

    Late boxes
      Msku101  due 23:50:00  delivered 24:11:15  late by 00:21:15
    1 box late, by 00:21:15 in total

    2 moves, 0 handovers, finished at 24:12:30

    """
}

test "a missing file or a wrong option exits with 2" with scenarios {
  with_tool(() => {
    expect run_command("x")
      == CommandResult { exit_code: 2, stderr: "cranes: \"x\": no such file or folder\n" }
    expect run_command("--fast yard").exit_code == 2
    expect run_command("--help").stdout.contains("usage")
  })
}

test "a reader that goes away ends the tool with 141" with scenarios {
  with_tool(() => {
    process = start_command("yard")
    process.close_output()
    expect process.wait_for_exit(1m) == 141
  })
}

test "--effort 0 keeps to due order, and the search does better" with scenarios {
  input = yard_text.replace("ship to truck", "9 to ship") + "\nmove B from ship to 9 due 08:04"
  expect plan_for(input, "--effort 0").contains("finished at 08:01:29")
  expect plan_for(input).contains("finished at 08:01:26")
  expect run_yard(input, "--effort -1").exit_code == 2
}

test "the printed plan keeps every rule, when it's acted out" (sketch: Sketch) with scenarios {
  playback.check(sketch.text(), plan_for(sketch.text(), "--effort 30"))
}

// Generated lists are mostly too short for a crane to be done before the last round.
test "the plan for a long list keeps every rule, when it's acted out" (sketch: Sketch, seed: u16)
    with scenarios {
  var rng = random.new(seed), long = copy sketch
  end = rng.below(2) * 10
  for _ in 0..25 { long.moves.push((end, rng.below(11), rng.below(21))) }
  playback.check(long.text(), plan_for(long.text(), "--effort 10"))
}

test "the plan for a yard of any size, pace and gap keeps every rule" (extreme: Extreme)
    with scenarios {
  playback.check(extreme.text(), plan_for(extreme.text(), "--effort 30"))
}

test "the plan for a yard that's at every limit at once keeps every rule" with scenarios {
  slow = "empty 0.01 loaded 0.01 lift 86400 set 86400"
  fast = "empty 100 loaded 100 lift 1 set 1"
  input = """
    block 10000 gap {each("0.01", "5000")}
    start 9999:59:59
    sea at 0 {each(slow, fast)}
    land at 10000 {each(slow, fast)}
    space H at 5000
    move A from 0 to 10000 due 9987:59:59
    move B from 10000 to 0 due 9999:59:59
    move C from 9999.99 to 0.01 due 9999:59:59
    move D from 5000 to 5000 due 9987:59:59
    """
  playback.check(input, plan_for(input, "--effort 30"))
}

test "a box isn't lifted before its truck has brought it" with scenarios {
  input = usual_file(["move A from truck ready 08:10 to 210 due 08:15"])
  expect plan_for(input) == """
    Sea crane
      08:00:00-08:11:15  0 m  park
    Empty travel: 0 m

    Land crane
      08:00:00-08:10:00  300 m           wait to lift A
      08:10:00-08:10:25  300 m           lift A from the truck end
      08:10:25-08:10:55  300 m -> 210 m  carry A
      08:10:55-08:11:15  210 m           set down A at the stack
    Empty travel: 0 m

    No late boxes

    1 move, 0 handovers, finished at 08:11:15

    """
}

test "a box is lifted just in time for the truck that collects it" with scenarios {
  input = usual_file(["move A from 210 to truck ready 08:10 due 08:15"])
  expect plan_for(input) == """
    Sea crane
      08:00:00-08:10:20  0 m  park
    Empty travel: 0 m

    Land crane
      08:00:00-08:08:42  300 m           wait to lift A
      08:08:42-08:09:05  300 m -> 210 m  travel empty
      08:09:05-08:09:30  210 m           lift A from the stack
      08:09:30-08:10:00  210 m -> 300 m  carry A
      08:10:00-08:10:20  300 m           set down A at the truck end
    Empty travel: 90 m

    No late boxes

    1 move, 0 handovers, finished at 08:10:20

    """
}

test "a move that's ready is done while a more urgent one is awaited" with scenarios {
  input = usual_file([
    "move A from truck ready 08:10 to 210 due 08:15",
    "move B from truck to 240 due 08:30",
  ])
  expect plan_for(input) == """
    Sea crane
      08:00:00-08:11:15  0 m  park
    Empty travel: 0 m

    Land crane
      08:00:00-08:00:25  300 m           lift B from the truck end
      08:00:25-08:00:45  300 m -> 240 m  carry B
      08:00:45-08:01:05  240 m           set down B at the stack
      08:01:05-08:09:45  240 m           wait to lift A
      08:09:45-08:10:00  240 m -> 300 m  travel empty
      08:10:00-08:10:25  300 m           lift A from the truck end
      08:10:25-08:10:55  300 m -> 210 m  carry A
      08:10:55-08:11:15  210 m           set down A at the stack
    Empty travel: 60 m

    No late boxes

    2 moves, 0 handovers, finished at 08:11:15

    """
}

test "a handover sits in its space until its truck has come" with scenarios {
  input =
    usual_file(["space H at 150", "move A from ship ready 08:05 to truck ready 08:20 due 08:25"])
  expect plan_for(input) == """
    Sea crane
      08:00:00-08:05:00  0 m             wait to lift A
      08:05:00-08:05:25  0 m             lift A from the ship end
      08:05:25-08:06:15  0 m -> 150 m    carry A
      08:06:15-08:06:35  150 m           set down A at space H
      08:06:35-08:06:43  150 m -> 120 m  back away for the land crane
      08:06:43-08:20:20  120 m           park
    Empty travel: 30 m, including 30 m to back away

    Land crane
      08:00:00-08:18:07  300 m           wait to lift A
      08:18:07-08:18:45  300 m -> 150 m  travel empty
      08:18:45-08:19:10  150 m           lift A from space H
      08:19:10-08:20:00  150 m -> 300 m  carry A
      08:20:00-08:20:20  300 m           set down A at the truck end
    Empty travel: 150 m

    No late boxes

    1 move, 1 handover, finished at 08:20:20

    """
}

test "a crane with a wait ahead of it backs away for the other" with scenarios {
  input = usual_file(
    ["move A from 200 ready 08:30 to ship due 08:35", "move B from 120 to truck due 08:40"],
    sea_at: "200",
  )
  expect plan_for(input) == """
    Sea crane
      08:00:00-08:00:28  200 m -> 90 m  back away for the land crane
      08:00:28-08:29:32  90 m           wait to lift A
      08:29:32-08:30:00  90 m -> 200 m  travel empty
      08:30:00-08:30:25  200 m          lift A from the stack
      08:30:25-08:31:32  200 m -> 0 m   carry A
      08:31:32-08:31:52  0 m            set down A at the ship end
    Empty travel: 220 m, including 110 m to back away

    Land crane
      08:00:00-08:00:45  300 m -> 120 m  travel empty
      08:00:45-08:01:10  120 m           lift B from the stack
      08:01:10-08:02:10  120 m -> 300 m  carry B
      08:02:10-08:02:30  300 m           set down B at the truck end
      08:02:30-08:31:52  300 m           park
    Empty travel: 180 m

    No late boxes

    2 moves, 0 handovers, finished at 08:31:52

    """
}

test "a late box's row has its later ready time, if it has any" with scenarios {
  input = usual_file([
    "move A from ship ready 08:10 to 90 ready 08:02 due 08:05",
    "move B from truck to 210 due 08:01",
    "move C from 210 ready 07:30 to truck ready 08:06 due 08:06",
  ])
  expect plan_for(input) == """
    Sea crane
      08:00:00-08:10:00  0 m          wait to lift A
      08:10:00-08:10:25  0 m          lift A from the ship end
      08:10:25-08:10:55  0 m -> 90 m  carry A
      08:10:55-08:11:15  90 m         set down A at the stack
    Empty travel: 0 m

    Land crane
      08:00:00-08:00:25  300 m           lift B from the truck end
      08:00:25-08:00:55  300 m -> 210 m  carry B
      08:00:55-08:01:15  210 m           set down B at the stack
      08:01:15-08:05:05  210 m           wait to lift C
      08:05:05-08:05:30  210 m           lift C from the stack
      08:05:30-08:06:00  210 m -> 300 m  carry C
      08:06:00-08:06:20  300 m           set down C at the truck end
      08:06:20-08:11:15  300 m           park
    Empty travel: 0 m

    Late boxes
      B  due 08:01:00  delivered 08:01:15  late by 00:00:15
      C  due 08:06:00  delivered 08:06:20  late by 00:00:20  ready 08:06:00
      A  due 08:05:00  delivered 08:11:15  late by 00:06:15  ready 08:10:00
    3 boxes late, by 00:06:50 in total

    3 moves, 0 handovers, finished at 08:11:15

    """
}

test "the trip to park counts in the empty travel and the finish" with scenarios {
  input = usual_file([
    "park sea at ship",
    "move A from ship to 90 due 09:00",
    "move B from truck to 150 due 09:00",
  ])
  expect plan_for(input) == """
    Sea crane
      08:00:00-08:00:25  0 m          lift A from the ship end
      08:00:25-08:00:55  0 m -> 90 m  carry A
      08:00:55-08:01:15  90 m         set down A at the stack
      08:01:15-08:01:38  90 m -> 0 m  travel empty to park
    Empty travel: 90 m

    Land crane
      08:00:00-08:00:25  300 m           lift B from the truck end
      08:00:25-08:01:15  300 m -> 150 m  carry B
      08:01:15-08:01:35  150 m           set down B at the stack
      08:01:35-08:01:38  150 m           park
    Empty travel: 0 m

    No late boxes

    2 moves, 0 handovers, finished at 08:01:38

    """
}

test "a crane stays where it has parked, and has no trip if it's there already" with scenarios {
  input = "park land at truck\n" + usual_file([
    "move A from ship to 60 due 09:00",
    "move B from 180 to truck due 09:00",
    "park sea at 20",
  ])
  expect plan_for(input) == """
    Sea crane
      08:00:00-08:00:25  0 m           lift A from the ship end
      08:00:25-08:00:45  0 m -> 60 m   carry A
      08:00:45-08:01:05  60 m          set down A at the stack
      08:01:05-08:01:15  60 m -> 20 m  travel empty to park
      08:01:15-08:01:55  20 m          park
    Empty travel: 40 m

    Land crane
      08:00:00-08:00:30  300 m -> 180 m  travel empty
      08:00:30-08:00:55  180 m           lift B from the stack
      08:00:55-08:01:35  180 m -> 300 m  carry B
      08:01:35-08:01:55  300 m           set down B at the truck end
    Empty travel: 120 m

    No late boxes

    2 moves, 0 handovers, finished at 08:01:55

    """
}

test "a crane with no moves goes to park at the start" with scenarios {
  input = usual_file(["park sea at 50", "park land at 200"])
  expect plan_for(input) == """
    Sea crane
      08:00:00-08:00:13  0 m -> 50 m  travel empty to park
      08:00:13-08:00:25  50 m         park
    Empty travel: 50 m

    Land crane
      08:00:00-08:00:25  300 m -> 200 m  travel empty to park
    Empty travel: 100 m

    No late boxes

    0 moves, 0 handovers, finished at 08:00:25

    """
}

test "the trip to park doesn't make a box any later" with scenarios {
  input = usual_file(["park land at truck", "move A from truck ready 08:10 to 210 due 08:11"])
  expect plan_for(input) == """
    Sea crane
      08:00:00-08:11:38  0 m  park
    Empty travel: 0 m

    Land crane
      08:00:00-08:10:00  300 m           wait to lift A
      08:10:00-08:10:25  300 m           lift A from the truck end
      08:10:25-08:10:55  300 m -> 210 m  carry A
      08:10:55-08:11:15  210 m           set down A at the stack
      08:11:15-08:11:38  210 m -> 300 m  travel empty to park
    Empty travel: 90 m

    Late boxes
      A  due 08:11:00  delivered 08:11:15  late by 00:00:15  ready 08:10:00
    1 box late, by 00:00:15 in total

    1 move, 0 handovers, finished at 08:11:38

    """
}

test "the moves are ordered so as to end near the parking place" with scenarios {
  input = usual_file([
    "park sea at ship",
    "move A from 40 to ship due 09:00",
    "move B from ship to 200 due 09:00",
  ])
  expect plan_for(input) == """
    Sea crane
      08:00:00-08:00:25  0 m            lift B from the ship end
      08:00:25-08:01:32  0 m -> 200 m   carry B
      08:01:32-08:01:52  200 m          set down B at the stack
      08:01:52-08:02:32  200 m -> 40 m  travel empty
      08:02:32-08:02:57  40 m           lift A from the stack
      08:02:57-08:03:11  40 m -> 0 m    carry A
      08:03:11-08:03:31  0 m            set down A at the ship end
    Empty travel: 160 m

    Land crane
      08:00:00-08:03:31  300 m  park
    Empty travel: 0 m

    No late boxes

    2 moves, 0 handovers, finished at 08:03:31

    """
}

test "a crane goes directly to its next lift, though the search first chose another"
    with scenarios {
  moves = Map.of_pairs([
    ('A', "120 to 0 due 14:45"),
    ('B', "110 to 0 due 17:00"),
    ('D', "300 ready 08:20 to 0 due 08:35"),
    ('E', "0 ready 09:45 to 200 due 21:00"),
    ('I', "0 ready 10:30 to 40 due 21:00"),
    ('J', "150 to 0 due 16:05"),
    ('K', "240 to 0 due 17:40"),
    ('L', "100 to 0 due 15:10"),
    ('P', "90 to 0 due 17:45"),
    ('Q', "90 to 0 due 08:50"),
  ])
  var lines: List<Text> = ["space H1 at 150"]
  for box in "ABCDEFGHIJKLMNOPQR".chars {
    lines.push("move {box} from {moves.get(box) else "0 to 300 due 21:00"}")
  }

  rows = rows_of(plan_for(usual_file(lines)))
  expect rows.has("08:08:14-08:08:27 150 m -> 100 m travel empty")
  expect rows.has("08:08:27-08:08:52 100 m lift L from the stack")
}

test "a box stays on the ground while a rush goes by" with scenarios {
  input = usual_file([
    same_moves("S", 60, "from ship to 250 due 10:00"),
    "move T1 from truck to 40 due 32:00",
  ])
  expect not plan_for(input, each("", "--effort 0")).contains("holding T1")
}

// A box that has to cross the block waits about 11 minutes for these.
const overdue_ship = """
  move S1 from ship to 220 due 08:00
  move S2 from ship to 230 due 08:00
  move S3 from ship to 240 due 08:00
  move S4 from ship to 250 due 08:00
  """

test "a crane waits empty if its box would hang for 10 minutes, but not for less" with scenarios {
  (lift_time, first_rows) = each(
    (
      25,
      """
        08:00:00-08:10:37  300 m          wait for the sea crane
          08:10:37-08:11:02  300 m          lift T1 from the truck end
        """,
    ),
    (
      62,
      """
        08:00:00-08:10:00  300 m          wait for the sea crane
          08:10:00-08:11:02  300 m          lift T1 from the truck end
        """,
    ),
    (
      63,
      """
        08:00:00-08:01:03  300 m          lift T1 from the truck end
          08:01:03-08:11:02  300 m          wait for the sea crane, holding T1
        """,
    ),
  )
  input =
    usual_file([overdue_ship, "move T1 from truck to 40 due 32:00"], land_lift_time: lift_time)
  expect plan_for(input) == """
    Sea crane
      08:00:00-08:00:25  0 m            lift S1 from the ship end
      08:00:25-08:01:39  0 m -> 220 m   carry S1
      08:01:39-08:01:59  220 m          set down S1 at the stack
      08:01:59-08:02:54  220 m -> 0 m   travel empty
      08:02:54-08:03:19  0 m            lift S2 from the ship end
      08:03:19-08:04:36  0 m -> 230 m   carry S2
      08:04:36-08:04:56  230 m          set down S2 at the stack
      08:04:56-08:05:54  230 m -> 0 m   travel empty
      08:05:54-08:06:19  0 m            lift S3 from the ship end
      08:06:19-08:07:39  0 m -> 240 m   carry S3
      08:07:39-08:07:59  240 m          set down S3 at the stack
      08:07:59-08:08:59  240 m -> 0 m   travel empty
      08:08:59-08:09:24  0 m            lift S4 from the ship end
      08:09:24-08:10:48  0 m -> 250 m   carry S4
      08:10:48-08:11:08  250 m          set down S4 at the stack
      08:11:08-08:12:08  250 m -> 10 m  back away for the land crane
      08:12:08-08:12:49  10 m           park
    Empty travel: 930 m, including 240 m to back away

    Land crane
      {first_rows}
      08:11:02-08:12:29  300 m -> 40 m  carry T1
      08:12:29-08:12:49  40 m           set down T1 at the stack
    Empty travel: 0 m

    Late boxes
      S1  due 08:00:00  delivered 08:01:59  late by 00:01:59
      S2  due 08:00:00  delivered 08:04:56  late by 00:04:56
      S3  due 08:00:00  delivered 08:07:59  late by 00:07:59
      S4  due 08:00:00  delivered 08:11:08  late by 00:11:08
    4 boxes late, by 00:26:02 in total

    5 moves, 0 handovers, finished at 08:12:49

    """
}

test "the sea crane waits empty if its box would hang for 10 minutes" with scenarios {
  rush = [80, 70, 60, 50].map(slot => "move S{slot} from truck to {slot} due 08:00")
  input = usual_file(rush + ["move T1 from ship to 260 due 32:00"])
  expect rows_of(plan_for(input))[1..5].join("\n") == """
    08:00:00-08:10:37 0 m wait for the land crane
    08:10:37-08:11:02 0 m lift T1 from the ship end
    08:11:02-08:12:29 0 m -> 260 m carry T1
    08:12:29-08:12:49 260 m set down T1 at the stack
    """
}

// A box from the ship each hour. They go to 60 m, but the one at `far_hour` goes to 180 m.
fn hourly(far_hour: Int) -> List<Text> {
  List.filled_by(17, index => {
    hour = index + 8
    slot = if hour == far_hour { 180 } else { 60 }
    "move S{hour} from ship ready {hour}:00 to {slot} due {hour}:10"
  })
}

test "a box whose way is clear is delivered during the other crane's first wait" with scenarios {
  input = usual_file(hourly(11) + ["move L from 270 to 200 due 26:00"])
  plan = plan_for(input)
  expect plan == plan_for(input, "--effort 0")
  expect rows_of(plan).join("\n").ends_with("""
    Land crane
    08:00:00-08:00:08 300 m -> 270 m travel empty
    08:00:08-08:00:33 270 m lift L from the stack
    08:00:33-08:00:57 270 m -> 200 m carry L
    08:00:57-08:01:17 200 m set down L at the stack
    08:01:17-08:01:20 200 m -> 210 m back away for the sea crane
    08:01:20-24:01:05 210 m park
    Empty travel: 40 m, including 10 m to back away

    No late boxes

    18 moves, 0 handovers, finished at 24:01:05
    """)
}

test "a crane that only stands in the way backs off for the other to park" with scenarios {
  lines = hourly(9)
    + ["park land at 200", "move L from 230 to 220 due 26:00", "move M from 260 to 220 due 26:00"]
  plan = rows_of(plan_for(usual_file(lines))).join("\n")
  expect plan.contains("""
    09:01:25-09:01:45 180 m set down S9 at the stack
    09:01:45-09:01:48 180 m -> 170 m back away for the land crane
    09:01:48-09:59:17 170 m wait to lift S10
    """)
  expect plan.ends_with("""
    08:01:41-08:02:01 220 m set down L at the stack
    08:02:01-09:01:43 220 m wait for the sea crane
    09:01:43-09:01:48 220 m -> 200 m travel empty to park
    09:01:48-24:01:05 200 m park
    Empty travel: 70 m

    No late boxes

    19 moves, 0 handovers, finished at 24:01:05
    """)
}

test "tomorrow's boxes don't make a ship late" with scenarios {
  (count, rush, later) = each(
    (16, "from ship to 270 due 09:22", "from truck to 30 due 32:00"),
    (16, "from ship to 270 due 09:17", "from truck to 30 due 32:00"),
    (12, "from ship to 250 due 08:54", "from truck to 60 due 32:00"),
  )
  input = usual_file([same_moves("S", count, rush), same_moves("T", 4, later)], loaded_speed: "1.5")
  expect plan_for(input, each("", "--effort 0")).contains("No late boxes")
}

test "with no search, tomorrow's box doesn't delay a ship that has no time to spare"
    with scenarios {
  input = usual_file(
    [
      "move S1 from ship to 240 due 08:05:09",
      "move S2 from ship to 240 due 08:05:10",
      "move T1 from 40 to truck due 32:00",
    ],
    land_lift_time: 60,
  )
  expect plan_for(input, "--effort 0") == """
    Sea crane
      08:00:00-08:00:25  0 m            lift S1 from the ship end
      08:00:25-08:01:45  0 m -> 240 m   carry S1
      08:01:45-08:02:05  240 m          set down S1 at the stack
      08:02:05-08:03:05  240 m -> 0 m   travel empty
      08:03:05-08:03:30  0 m            lift S2 from the ship end
      08:03:30-08:04:50  0 m -> 240 m   carry S2
      08:04:50-08:05:10  240 m          set down S2 at the stack
      08:05:10-08:06:08  240 m -> 10 m  back away for the land crane
      08:06:08-08:08:55  10 m           park
    Empty travel: 470 m, including 230 m to back away

    Land crane
      08:00:00-08:05:03  300 m          wait for the sea crane
      08:05:03-08:06:08  300 m -> 40 m  travel empty
      08:06:08-08:07:08  40 m           lift T1 from the stack
      08:07:08-08:08:35  40 m -> 300 m  carry T1
      08:08:35-08:08:55  300 m          set down T1 at the truck end
    Empty travel: 260 m

    No late boxes

    3 moves, 0 handovers, finished at 08:08:55

    """
}

test "a crane may wait for its box to be ready, and then over it for the other crane"
    with scenarios {
  input = usual_file([overdue_ship, "move T1 from 290 ready 08:00:10 to 40 due 32:00"])
  stdout = plan_for(input)
  expect stdout.contains("""
    08:00:00-08:00:07  300 m           wait to lift T1
      08:00:07-08:00:10  300 m -> 290 m  travel empty
      08:00:10-08:10:40  290 m           wait for the sea crane
      08:10:40-08:11:05  290 m           lift T1 from the stack
    """)
  playback.check(input, stdout)
}
