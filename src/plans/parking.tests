// The plans that the tool prints for files with park lines.
import server/scenarios
import /src/main { plan_for }
import /src/samples { usual_file }

test "the trip to park counts in the empty travel and the finish" with scenarios {
  input = usual_file([
    "park sea at ship",
    "move A from ship to 90 due 09:00",
    "move B from truck to 150 due 09:00",
  ])
  expect plan_for(input) == """
    Sea crane
      08:00:00-08:00:25  0 m          lift A from the ship end
      08:00:25-08:00:55  0 m -> 90 m  carry A
      08:00:55-08:01:15  90 m         set down A at the stack
      08:01:15-08:01:38  90 m -> 0 m  travel empty to park
    Empty travel: 90 m

    Land crane
      08:00:00-08:00:25  300 m           lift B from the truck end
      08:00:25-08:01:15  300 m -> 150 m  carry B
      08:01:15-08:01:35  150 m           set down B at the stack
      08:01:35-08:01:38  150 m           park
    Empty travel: 0 m

    No late boxes

    2 moves, 0 handovers, finished at 08:01:38

    """
}

test "a crane stays where it has parked, and has no trip if it's there already" with scenarios {
  input = "park land at truck\n" + usual_file([
    "move A from ship to 60 due 09:00",
    "move B from 180 to truck due 09:00",
    "park sea at 20",
  ])
  expect plan_for(input) == """
    Sea crane
      08:00:00-08:00:25  0 m           lift A from the ship end
      08:00:25-08:00:45  0 m -> 60 m   carry A
      08:00:45-08:01:05  60 m          set down A at the stack
      08:01:05-08:01:15  60 m -> 20 m  travel empty to park
      08:01:15-08:01:55  20 m          park
    Empty travel: 40 m

    Land crane
      08:00:00-08:00:30  300 m -> 180 m  travel empty
      08:00:30-08:00:55  180 m           lift B from the stack
      08:00:55-08:01:35  180 m -> 300 m  carry B
      08:01:35-08:01:55  300 m           set down B at the truck end
    Empty travel: 120 m

    No late boxes

    2 moves, 0 handovers, finished at 08:01:55

    """
}

test "a crane with no moves goes to park at the start" with scenarios {
  input = usual_file(["park sea at 50", "park land at 200"])
  expect plan_for(input) == """
    Sea crane
      08:00:00-08:00:13  0 m -> 50 m  travel empty to park
      08:00:13-08:00:25  50 m         park
    Empty travel: 50 m

    Land crane
      08:00:00-08:00:25  300 m -> 200 m  travel empty to park
    Empty travel: 100 m

    No late boxes

    0 moves, 0 handovers, finished at 08:00:25

    """
}

test "a crane reaches its parking place just as the other backs away from its last stop"
    with scenarios {
  input = usual_file(["park land at 150", "move A from ship to 130 due 09:00"])
  expect plan_for(input) == """
    Sea crane
      08:00:00-08:00:25  0 m             lift A from the ship end
      08:00:25-08:01:09  0 m -> 130 m    carry A
      08:01:09-08:01:29  130 m           set down A at the stack
      08:01:29-08:01:32  130 m -> 120 m  back away for the land crane
    Empty travel: 10 m, including 10 m to back away

    Land crane
      08:00:00-08:00:54  300 m           wait for the sea crane
      08:00:54-08:01:32  300 m -> 150 m  travel empty to park
    Empty travel: 150 m

    No late boxes

    1 move, 0 handovers, finished at 08:01:32

    """
}

test "the trip to park doesn't make a box any later" with scenarios {
  input = usual_file(["park land at truck", "move A from truck ready 08:10 to 210 due 08:11"])
  expect plan_for(input) == """
    Sea crane
      08:00:00-08:11:38  0 m  park
    Empty travel: 0 m

    Land crane
      08:00:00-08:10:00  300 m           wait to lift A
      08:10:00-08:10:25  300 m           lift A from the truck end
      08:10:25-08:10:55  300 m -> 210 m  carry A
      08:10:55-08:11:15  210 m           set down A at the stack
      08:11:15-08:11:38  210 m -> 300 m  travel empty to park
    Empty travel: 90 m

    Late boxes
      A  due 08:11:00  delivered 08:11:15  late by 00:00:15  ready 08:10:00
    1 box late, by 00:00:15 in total

    1 move, 0 handovers, finished at 08:11:38

    """
}

test "the moves are ordered so as to end near the parking place" with scenarios {
  input = usual_file([
    "park sea at ship",
    "move A from 40 to ship due 09:00",
    "move B from ship to 200 due 09:00",
  ])
  expect plan_for(input) == """
    Sea crane
      08:00:00-08:00:25  0 m            lift B from the ship end
      08:00:25-08:01:32  0 m -> 200 m   carry B
      08:01:32-08:01:52  200 m          set down B at the stack
      08:01:52-08:02:32  200 m -> 40 m  travel empty
      08:02:32-08:02:57  40 m           lift A from the stack
      08:02:57-08:03:11  40 m -> 0 m    carry A
      08:03:11-08:03:31  0 m            set down A at the ship end
    Empty travel: 160 m

    Land crane
      08:00:00-08:03:31  300 m  park
    Empty travel: 0 m

    No late boxes

    2 moves, 0 handovers, finished at 08:03:31

    """
}
