// The plans that the tool prints when one crane has to wait, or make room, for the other.
import server/scenarios
import /src/main { plan_for, rows_of }
import /src/playback
import /src/samples { same_moves, usual_file }

test "a crane goes directly to its next lift, though the search first chose another"
    with scenarios {
  moves = Map.of_pairs([
    ('A', "120 to 0 due 14:45"),
    ('B', "110 to 0 due 17:00"),
    ('D', "300 ready 08:20 to 0 due 08:35"),
    ('E', "0 ready 09:45 to 200 due 21:00"),
    ('I', "0 ready 10:30 to 40 due 21:00"),
    ('J', "150 to 0 due 16:05"),
    ('K', "240 to 0 due 17:40"),
    ('L', "100 to 0 due 15:10"),
    ('P', "90 to 0 due 17:45"),
    ('Q', "90 to 0 due 08:50"),
  ])
  var lines: List<Text> = ["space H1 at 150"]
  for box in "ABCDEFGHIJKLMNOPQR".chars {
    lines.push("move {box} from {moves.get(box) else "0 to 300 due 21:00"}")
  }

  rows = rows_of(plan_for(usual_file(lines)))
  expect rows.has("08:08:14-08:08:27 150 m -> 100 m travel empty")
  expect rows.has("08:08:27-08:08:52 100 m lift L from the stack")
}

test "a crane that backs away with a box doesn't count that as empty travel" with scenarios {
  input = usual_file(
    ["move A from ship to 190 due 09:00", "move B from 210 to 95 due 09:00"],
    land_lift_time: 40,
  )
  expect plan_for(input, "--effort 0") == """
    Sea crane
      08:00:00-08:00:25  0 m            lift A from the ship end
      08:00:25-08:01:29  0 m -> 190 m   carry A
      08:01:29-08:01:49  190 m          set down A at the stack
      08:01:49-08:02:21  190 m -> 65 m  back away for the land crane
      08:02:21-08:02:51  65 m           park
    Empty travel: 125 m, including 125 m to back away

    Land crane
      08:00:00-08:00:23  300 m -> 210 m  travel empty
      08:00:23-08:01:03  210 m           lift B from the stack
      08:01:03-08:01:07  210 m -> 220 m  back away for the sea crane, holding B
      08:01:07-08:01:49  220 m           wait for the sea crane, holding B
      08:01:49-08:02:31  220 m -> 95 m   carry B
      08:02:31-08:02:51  95 m            set down B at the stack
    Empty travel: 90 m

    No late boxes

    2 moves, 0 handovers, finished at 08:02:51

    """
}

test "a box stays on the ground while a rush goes by" with scenarios {
  input = usual_file([
    same_moves("S", 60, "from ship to 250 due 10:00"),
    "move T1 from truck to 40 due 32:00",
  ])
  expect not plan_for(input, each("", "--effort 0")).contains("holding T1")
}

// A box that has to cross the block waits about 11 minutes for these.
const overdue_ship = """
  move S1 from ship to 220 due 08:00
  move S2 from ship to 230 due 08:00
  move S3 from ship to 240 due 08:00
  move S4 from ship to 250 due 08:00
  """

test "a crane waits empty if its box would hang for 10 minutes, but not for less" with scenarios {
  (lift_time, first_rows) = each(
    (
      25,
      """
        08:00:00-08:10:37  300 m          wait for the sea crane
          08:10:37-08:11:02  300 m          lift T1 from the truck end
        """,
    ),
    (
      62,
      """
        08:00:00-08:10:00  300 m          wait for the sea crane
          08:10:00-08:11:02  300 m          lift T1 from the truck end
        """,
    ),
    (
      63,
      """
        08:00:00-08:01:03  300 m          lift T1 from the truck end
          08:01:03-08:11:02  300 m          wait for the sea crane, holding T1
        """,
    ),
  )
  input =
    usual_file([overdue_ship, "move T1 from truck to 40 due 32:00"], land_lift_time: lift_time)
  expect plan_for(input) == """
    Sea crane
      08:00:00-08:00:25  0 m            lift S1 from the ship end
      08:00:25-08:01:39  0 m -> 220 m   carry S1
      08:01:39-08:01:59  220 m          set down S1 at the stack
      08:01:59-08:02:54  220 m -> 0 m   travel empty
      08:02:54-08:03:19  0 m            lift S2 from the ship end
      08:03:19-08:04:36  0 m -> 230 m   carry S2
      08:04:36-08:04:56  230 m          set down S2 at the stack
      08:04:56-08:05:54  230 m -> 0 m   travel empty
      08:05:54-08:06:19  0 m            lift S3 from the ship end
      08:06:19-08:07:39  0 m -> 240 m   carry S3
      08:07:39-08:07:59  240 m          set down S3 at the stack
      08:07:59-08:08:59  240 m -> 0 m   travel empty
      08:08:59-08:09:24  0 m            lift S4 from the ship end
      08:09:24-08:10:48  0 m -> 250 m   carry S4
      08:10:48-08:11:08  250 m          set down S4 at the stack
      08:11:08-08:12:08  250 m -> 10 m  back away for the land crane
      08:12:08-08:12:49  10 m           park
    Empty travel: 930 m, including 240 m to back away

    Land crane
      {first_rows}
      08:11:02-08:12:29  300 m -> 40 m  carry T1
      08:12:29-08:12:49  40 m           set down T1 at the stack
    Empty travel: 0 m

    Late boxes
      S1  due 08:00:00  delivered 08:01:59  late by 00:01:59
      S2  due 08:00:00  delivered 08:04:56  late by 00:04:56
      S3  due 08:00:00  delivered 08:07:59  late by 00:07:59
      S4  due 08:00:00  delivered 08:11:08  late by 00:11:08
    4 boxes late, by 00:26:02 in total

    5 moves, 0 handovers, finished at 08:12:49

    """
}

test "the sea crane waits empty if its box would hang for 10 minutes" with scenarios {
  rush = [80, 70, 60, 50].map(slot => "move S{slot} from truck to {slot} due 08:00")
  input = usual_file(rush + ["move T1 from ship to 260 due 32:00"])
  expect rows_of(plan_for(input))[1..5].join("\n") == """
    08:00:00-08:10:37 0 m wait for the land crane
    08:10:37-08:11:02 0 m lift T1 from the ship end
    08:11:02-08:12:29 0 m -> 260 m carry T1
    08:12:29-08:12:49 260 m set down T1 at the stack
    """
}

test "a crane may wait for its box to be ready, and then over it for the other crane"
    with scenarios {
  input = usual_file([overdue_ship, "move T1 from 290 ready 08:00:10 to 40 due 32:00"])
  stdout = plan_for(input)
  expect stdout.contains("""
    08:00:00-08:00:07  300 m           wait to lift T1
      08:00:07-08:00:10  300 m -> 290 m  travel empty
      08:00:10-08:10:40  290 m           wait for the sea crane
      08:10:40-08:11:05  290 m           lift T1 from the stack
    """)
  playback.check(input, stdout)
}

// A box from the ship each hour. They go to 60 m, but the one at `far_hour` goes to 180 m.
fn hourly(far_hour: Int) -> List<Text> {
  List.filled_by(17, index => {
    hour = index + 8
    slot = if hour == far_hour { 180 } else { 60 }
    "move S{hour} from ship ready {hour}:00 to {slot} due {hour}:10"
  })
}

test "a box whose way is clear is delivered during the other crane's first wait" with scenarios {
  input = usual_file(hourly(11) + ["move L from 270 to 200 due 26:00"])
  plan = plan_for(input)
  expect plan == plan_for(input, "--effort 0")
  expect rows_of(plan).join("\n").ends_with("""
    Land crane
    08:00:00-08:00:08 300 m -> 270 m travel empty
    08:00:08-08:00:33 270 m lift L from the stack
    08:00:33-08:00:57 270 m -> 200 m carry L
    08:00:57-08:01:17 200 m set down L at the stack
    08:01:17-08:01:20 200 m -> 210 m back away for the sea crane
    08:01:20-24:01:05 210 m park
    Empty travel: 40 m, including 10 m to back away

    No late boxes

    18 moves, 0 handovers, finished at 24:01:05
    """)
}

test "a crane that only stands in the way backs off for the other to park" with scenarios {
  lines = hourly(9)
    + ["park land at 200", "move L from 230 to 220 due 26:00", "move M from 260 to 220 due 26:00"]
  plan = rows_of(plan_for(usual_file(lines))).join("\n")
  expect plan.contains("""
    09:01:25-09:01:45 180 m set down S9 at the stack
    09:01:45-09:01:48 180 m -> 170 m back away for the land crane
    09:01:48-09:59:17 170 m wait to lift S10
    """)
  expect plan.ends_with("""
    08:01:41-08:02:01 220 m set down L at the stack
    08:02:01-09:01:43 220 m wait for the sea crane
    09:01:43-09:01:48 220 m -> 200 m travel empty to park
    09:01:48-24:01:05 200 m park
    Empty travel: 70 m

    No late boxes

    19 moves, 0 handovers, finished at 24:01:05
    """)
}
