// The plans that the tool prints for moves with ready times.
import server/scenarios
import /src/main { plan_for }
import /src/samples { usual_file }

test "a box isn't lifted before its truck has brought it" with scenarios {
  input = usual_file(["move A from truck ready 08:10 to 210 due 08:15"])
  expect plan_for(input) == """
    Sea crane
      08:00:00-08:11:15  0 m  park
    Empty travel: 0 m

    Land crane
      08:00:00-08:10:00  300 m           wait to lift A
      08:10:00-08:10:25  300 m           lift A from the truck end
      08:10:25-08:10:55  300 m -> 210 m  carry A
      08:10:55-08:11:15  210 m           set down A at the stack
    Empty travel: 0 m

    No late boxes

    1 move, 0 handovers, finished at 08:11:15

    """
}

test "a box is lifted just in time for the truck that collects it" with scenarios {
  input = usual_file(["move A from 210 to truck ready 08:10 due 08:15"])
  expect plan_for(input) == """
    Sea crane
      08:00:00-08:10:20  0 m  park
    Empty travel: 0 m

    Land crane
      08:00:00-08:08:42  300 m           wait to lift A
      08:08:42-08:09:05  300 m -> 210 m  travel empty
      08:09:05-08:09:30  210 m           lift A from the stack
      08:09:30-08:10:00  210 m -> 300 m  carry A
      08:10:00-08:10:20  300 m           set down A at the truck end
    Empty travel: 90 m

    No late boxes

    1 move, 0 handovers, finished at 08:10:20

    """
}

test "a move that's ready is done while a more urgent one is awaited" with scenarios {
  input = usual_file([
    "move A from truck ready 08:10 to 210 due 08:15",
    "move B from truck to 240 due 08:30",
  ])
  expect plan_for(input) == """
    Sea crane
      08:00:00-08:11:15  0 m  park
    Empty travel: 0 m

    Land crane
      08:00:00-08:00:25  300 m           lift B from the truck end
      08:00:25-08:00:45  300 m -> 240 m  carry B
      08:00:45-08:01:05  240 m           set down B at the stack
      08:01:05-08:09:45  240 m           wait to lift A
      08:09:45-08:10:00  240 m -> 300 m  travel empty
      08:10:00-08:10:25  300 m           lift A from the truck end
      08:10:25-08:10:55  300 m -> 210 m  carry A
      08:10:55-08:11:15  210 m           set down A at the stack
    Empty travel: 60 m

    No late boxes

    2 moves, 0 handovers, finished at 08:11:15

    """
}

test "a handover sits in its space until its truck has come" with scenarios {
  input =
    usual_file(["space H at 150", "move A from ship ready 08:05 to truck ready 08:20 due 08:25"])
  expect plan_for(input) == """
    Sea crane
      08:00:00-08:05:00  0 m             wait to lift A
      08:05:00-08:05:25  0 m             lift A from the ship end
      08:05:25-08:06:15  0 m -> 150 m    carry A
      08:06:15-08:06:35  150 m           set down A at space H
      08:06:35-08:06:43  150 m -> 120 m  back away for the land crane
      08:06:43-08:20:20  120 m           park
    Empty travel: 30 m, including 30 m to back away

    Land crane
      08:00:00-08:18:07  300 m           wait to lift A
      08:18:07-08:18:45  300 m -> 150 m  travel empty
      08:18:45-08:19:10  150 m           lift A from space H
      08:19:10-08:20:00  150 m -> 300 m  carry A
      08:20:00-08:20:20  300 m           set down A at the truck end
    Empty travel: 150 m

    No late boxes

    1 move, 1 handover, finished at 08:20:20

    """
}

test "a crane with a wait ahead of it backs away for the other" with scenarios {
  input = usual_file(
    ["move A from 200 ready 08:30 to ship due 08:35", "move B from 120 to truck due 08:40"],
    sea_at: "200",
  )
  expect plan_for(input) == """
    Sea crane
      08:00:00-08:00:28  200 m -> 90 m  back away for the land crane
      08:00:28-08:29:32  90 m           wait to lift A
      08:29:32-08:30:00  90 m -> 200 m  travel empty
      08:30:00-08:30:25  200 m          lift A from the stack
      08:30:25-08:31:32  200 m -> 0 m   carry A
      08:31:32-08:31:52  0 m            set down A at the ship end
    Empty travel: 220 m, including 110 m to back away

    Land crane
      08:00:00-08:00:45  300 m -> 120 m  travel empty
      08:00:45-08:01:10  120 m           lift B from the stack
      08:01:10-08:02:10  120 m -> 300 m  carry B
      08:02:10-08:02:30  300 m           set down B at the truck end
      08:02:30-08:31:52  300 m           park
    Empty travel: 180 m

    No late boxes

    2 moves, 0 handovers, finished at 08:31:52

    """
}

test "a late box's row has its later ready time, if it has any" with scenarios {
  input = usual_file([
    "move A from ship ready 08:10 to 90 ready 08:02 due 08:05",
    "move B from truck to 210 due 08:01",
    "move C from 210 ready 07:30 to truck ready 08:06 due 08:06",
  ])
  expect plan_for(input) == """
    Sea crane
      08:00:00-08:10:00  0 m          wait to lift A
      08:10:00-08:10:25  0 m          lift A from the ship end
      08:10:25-08:10:55  0 m -> 90 m  carry A
      08:10:55-08:11:15  90 m         set down A at the stack
    Empty travel: 0 m

    Land crane
      08:00:00-08:00:25  300 m           lift B from the truck end
      08:00:25-08:00:55  300 m -> 210 m  carry B
      08:00:55-08:01:15  210 m           set down B at the stack
      08:01:15-08:05:05  210 m           wait to lift C
      08:05:05-08:05:30  210 m           lift C from the stack
      08:05:30-08:06:00  210 m -> 300 m  carry C
      08:06:00-08:06:20  300 m           set down C at the truck end
      08:06:20-08:11:15  300 m           park
    Empty travel: 0 m

    Late boxes
      B  due 08:01:00  delivered 08:01:15  late by 00:00:15
      C  due 08:06:00  delivered 08:06:20  late by 00:00:20  ready 08:06:00
      A  due 08:05:00  delivered 08:11:15  late by 00:06:15  ready 08:10:00
    3 boxes late, by 00:06:50 in total

    3 moves, 0 handovers, finished at 08:11:15

    """
}
