// Runs the real main on a simulated machine, to try its command line, its refusals and its exit
// codes. The tests in plans/ and rush.tests run it too, by `plan_for`.
import server/scenarios { CommandResult, run_command, start_command }
import ./samples { usual_file }

const yard_text = """
  block 300 gap 30
  start 08:00
  sea at ship empty 4 loaded 3 lift 20 set 20
  land at truck empty 4 loaded 3 lift 20 set 20
  space H1 at 150
  move A from ship to truck due 08:03
  """

const plan_text = """
  Sea crane
    08:00:00-08:00:20  0 m             lift A from the ship end
    08:00:20-08:01:10  0 m -> 150 m    carry A
    08:01:10-08:01:30  150 m           set down A at space H1
    08:01:30-08:01:38  150 m -> 120 m  back away for the land crane
    08:01:38-08:03:08  120 m           park
  Empty travel: 30 m, including 30 m to back away

  Land crane
    08:00:00-08:01:00  300 m           wait for the sea crane
    08:01:00-08:01:38  300 m -> 150 m  travel empty
    08:01:38-08:01:58  150 m           lift A from space H1
    08:01:58-08:02:48  150 m -> 300 m  carry A
    08:02:48-08:03:08  300 m           set down A at the truck end
  Empty travel: 150 m

  Late boxes
    A  due 08:03:00  delivered 08:03:08  late by 00:00:08
  1 box late, by 00:00:08 in total

  1 move, 1 handover, finished at 08:03:08

  """

fn with_tool(scene: fn()) {
  scenarios.run(main, autostart: false, files: [("yard", yard_text)], scene)
}

// Runs the tool with this text on its standard input.
pub fn run_yard(input: Str, args: Str = "") -> CommandResult {
  var result = CommandResult {}
  with_tool(() => { result = run_command(args, input: input) })
  result
}

// What that prints, for a yard that has to be accepted.
pub fn plan_for(input: Str, args: Str = "") -> Text {
  result = run_yard(input, args)
  expect result.exit_code == 0 and result.stderr == ""
  result.stdout
}

// A plan's lines, with single spaces between their words.
pub fn rows_of(plan: Str) -> List<Text> { plan.lines().map(line => line.words().list().join(" ")) }

fn refusal(message: Str) -> CommandResult {
  CommandResult { exit_code: 1, stderr: "cranes: {message}\n" }
}

test "the yard comes from a file or from standard input" with scenarios {
  with_tool(() => {
    expected = CommandResult { stdout: plan_text }
    expect run_command("yard") == expected
    expect run_command("", input: yard_text) == expected
    expect run_command("-", input: yard_text) == expected
  })
}

test "--effort 0 keeps to due order, and the search does better" with scenarios {
  input = yard_text.replace("ship to truck", "9 to ship") + "\nmove B from ship to 9 due 08:04"
  expect plan_for(input, "--effort 0").contains("finished at 08:01:29")
  expect plan_for(input).contains("finished at 08:01:26")
  expect run_yard(input, "--effort -1").exit_code == 2
}

test "a missing file or a wrong option exits with 2" with scenarios {
  with_tool(() => {
    expect run_command("missing.yard") == CommandResult {
      exit_code: 2,
      stderr: "cranes: \"missing.yard\": no such file or folder\n",
    }

    expect run_command("--fast yard").exit_code == 2
    expect run_command("--help").stdout.contains("usage")
  })
}

test "a reader that goes away ends the tool with 141" with scenarios {
  with_tool(() => {
    process = start_command("yard")
    process.close_output()
    expect process.wait_for_exit(1m) == 141
  })
}

test "a mistake in the yard exits with 1" with scenarios {
  expect run_yard(yard_text + "\nmove A from 1 to 2 due 9:00")
    == refusal("line 7: A already has a move")
  expect run_yard("") == refusal("a line is missing: block METERS gap METERS")
  with_tool(() => {
    scenarios.write_file("binary", [u8(0xff)])
    expect run_command("binary") == refusal("the input isn't UTF-8 text")
  })
}

test "a move that's just too long for one crane is refused if there's no space" with scenarios {
  expect run_yard(usual_file(["move A from 29.99 to 270.01 due 09:00"]))
    == refusal("line 5: A needs both cranes, but there's no space to hand it over")
}

test "a due time from the wrong day is refused" with scenarios {
  why = "is more than 12 hours before the start; "
    + "after midnight, keep counting, so that 01:30 is 25:30"
  expect run_yard(usual_file(["move A from ship to 90 due 00:30"], start: "23:55"))
    == refusal("line 5: due 00:30:00 {why}")
  moves = "move A from ship to 90 due 48:30\nmove B from truck to 210 due 35:54:59\n"
  expect run_yard(moves + usual_file([], start: "47:55")) == refusal("line 2: due 35:54:59 {why}")
}

test "a ready time from the wrong day is refused" with scenarios {
  advice = "after midnight, keep counting, so that 01:30 is 25:30"
  expect run_yard(usual_file(["move A from 210 to truck ready 00:20 due 24:30"], start: "23:55"))
    == refusal("line 5: ready 00:20:00 is more than 12 hours before the start; {advice}")
  expect run_yard(usual_file(["move A from truck ready 23:50 to 210 due 00:30"]))
    == refusal("line 5: due 00:30:00 is more than 12 hours before its ready time; {advice}")
}

test "a park line that's repeated or wrong is refused" with scenarios {
  expect run_yard(usual_file(["park sea at 20", "park sea at 20"]))
    == refusal("line 6: there's already a park line for the sea crane")
  expect run_yard(usual_file(["park both at 20"]))
    == refusal("line 5: expected: park sea|land at PLACE")
  expect run_yard(usual_file(["park land at 301"]))
    == refusal("line 5: '301' isn't ship, truck or a place from 0 to 300 m, with up to 2 decimals")
}

test "parking places that are less than the gap apart are refused" with scenarios {
  expect run_yard(usual_file(["park land at 129.99", "park sea at 100"]))
    == refusal("line 6: the land crane has to park at least 30 m past the sea crane")
}

test "a name can't be used again with other capitals" with scenarios {
  (first, second, message) = each(
    (
      "move MSKU101 from ship to 90 due 24:30",
      "move msku101 from truck to 210 due 24:30",
      "msku101 already has a move",
    ),
    ("space h1 at 150", "space H1 at 160", "there's already a space named H1"),
    (
      "move \u{c5}SA1 from ship to 90 due 24:30",
      "move a\u{30a}sa\u{200b}1 from truck to 210 due 24:30",
      "\u{e5}sa1 already has a move",
    ),
  )
  expect run_yard(usual_file([first, second], start: "23:55")) == refusal("line 6: {message}")
}

test "a box may be due after midnight, or be overdue by up to 12 hours" with scenarios {
  overdue = """
    Late boxes
      A  due 11:55:00  delivered 23:56:15  late by 12:01:15
    1 box late, by 12:01:15 in total
    """
  (due, late_section) = each(("24:30", "No late boxes"), ("11:55", overdue))
  expect plan_for(usual_file(["move A from ship to 90 due {due}"], start: "23:55")) == """
    Sea crane
      23:55:00-23:55:25  0 m          lift A from the ship end
      23:55:25-23:55:55  0 m -> 90 m  carry A
      23:55:55-23:56:15  90 m         set down A at the stack
    Empty travel: 0 m

    Land crane
      23:55:00-23:56:15  300 m  park
    Empty travel: 0 m

    {late_section}

    1 move, 0 handovers, finished at 23:56:15

    """
}

test "names are printed as written, also for a box that's overdue from yesterday" with scenarios {
  input = usual_file(
    ["move Msku101 from ship to 90 due 23:50", "move msKU102 from 90 to ship due 25:30"],
    start: "24:10",
  )
  expect plan_for(input) == """
    Sea crane
      24:10:00-24:10:25  0 m          lift Msku101 from the ship end
      24:10:25-24:10:55  0 m -> 90 m  carry Msku101
      24:10:55-24:11:15  90 m         set down Msku101 at the stack
      24:11:15-24:11:40  90 m         lift msKU102 from the stack
      24:11:40-24:12:10  90 m -> 0 m  carry msKU102
      24:12:10-24:12:30  0 m          set down msKU102 at the ship end
    Empty travel: 0 m

    Land crane
      24:10:00-24:12:30  300 m  park
    Empty travel: 0 m

    Late boxes
      Msku101  due 23:50:00  delivered 24:11:15  late by 00:21:15
    1 box late, by 00:21:15 in total

    2 moves, 0 handovers, finished at 24:12:30

    """
}

test "a file in fractions of a meter, with unlike cranes, is planned to the second" with scenarios {
  input = """
    block 120.5 gap 20.25
    start 22:00
    sea at 10 empty 2.5 loaded 1.25 lift 30 set 15
    land at truck empty 5 loaded 2 lift 20 set 10
    space Mid at 60.5
    move TGHU1 from truck to ship due 22:02

    """
  stdout = """
    Sea crane
      22:00:00-22:00:48  10 m            wait for the land crane
      22:00:48-22:01:09  10 m -> 60.5 m  travel empty
      22:01:09-22:01:39  60.5 m          lift TGHU1 from space Mid
      22:01:39-22:02:28  60.5 m -> 0 m   carry TGHU1
      22:02:28-22:02:43  0 m             set down TGHU1 at the ship end
    Empty travel: 50.5 m

    Land crane
      22:00:00-22:00:20  120.5 m            lift TGHU1 from the truck end
      22:00:20-22:00:50  120.5 m -> 60.5 m  carry TGHU1
      22:00:50-22:01:00  60.5 m             set down TGHU1 at space Mid
      22:01:00-22:01:05  60.5 m -> 80.75 m  back away for the sea crane
      22:01:05-22:02:43  80.75 m            park
    Empty travel: 20.25 m, including 20.25 m to back away

    Late boxes
      TGHU1  due 22:02:00  delivered 22:02:43  late by 00:00:43
    1 box late, by 00:00:43 in total

    1 move, 1 handover, finished at 22:02:43

    """
  with_tool(() => {
    scenarios.write_file("night.yard", input)
    expect run_command("night.yard") == CommandResult { stdout }
  })
}

test "a plan starts at 00:00 by default, and a move may follow a comment that ends in CR"
    with scenarios {
  input =
    usual_file(["# restack\rmove A from 250 to 250 due 00:00:58\r\n"]).replace("start 08:00\n", "")
  expect plan_for(input, "-") == """
    Sea crane
      00:00:00-00:00:58  0 m  park
    Empty travel: 0 m

    Land crane
      00:00:00-00:00:13  300 m -> 250 m  travel empty
      00:00:13-00:00:38  250 m           lift A from the stack
      00:00:38-00:00:58  250 m           set down A at the stack
    Empty travel: 50 m

    No late boxes

    1 move, 0 handovers, finished at 00:00:58

    """
}

test "a yard with no moves gets a plan with no rows" with scenarios {
  expect plan_for(usual_file([])) == """
    Sea crane
    Empty travel: 0 m

    Land crane
    Empty travel: 0 m

    No late boxes

    0 moves, 0 handovers, finished at 08:00:00

    """
}
