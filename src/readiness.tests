import ./samples { Step, small_yard, timeline }
import ./yard { PerCrane }

fn accepts(moves: Str, sea: [Step], land: [Step]) -> Bool {
  yard = small_yard(moves)
  timelines = PerCrane { sea: timeline(yard, :sea, sea), land: timeline(yard, :land, land) }
  passes_check(yard, Plan { timelines, finish: 0 })
}

// The sea crane waits for 30 s, and then takes a box from 10 m to 30 m. Its lift begins at 35 s,
// and its set-down at 65 s.
fn direct(wait: Step) -> List<Step> {
  [
    wait,
    (:travel, 35, 10, none),
    (:lift(:slot(1000)), 45, 10, 0),
    (:travel, 65, 30, 0),
    (:set_down(:slot(3000)), 75, 30, 0),
  ]
}

test "a box isn't lifted before it's there" {
  ready = each(34, 35, 36)
  move = "move A from 10 ready 0:00:{ready} to 30 due 1:00"
  expect accepts(move, direct((:wait, 30, 0, none)), []) == (ready <= 35)
}

test "a box isn't lifted so soon that it would hang until its destination is ready" {
  ready = each(4, 5, 6)
  var sea = direct((:wait, 30, 0, none))
  sea[4].1 = 110
  sea.insert(4, (:wait, 100, 30, 0))
  expect accepts("move A from 10 to 30 ready 0:01:0{ready} due 1:00", sea, []) == (ready <= 5)
}

test "a set-down doesn't begin early, however the box got there" {
  sea: List<Step> = [(:wait, 30, 0, 0), (:set_down(:slot(0)), 40, 0, 0)]
  ready = each(30, 31)
  expect accepts("move A from 0 to 0 ready 0:00:{ready} due 1:00", sea, []) == (ready == 30)
}

test "a wait to lift ends just when the crane has to leave" {
  sea = direct((:wait_to_lift(0), 30, 0, none))
  expect accepts("move A from 10 ready 0:00:35 to 30 ready 0:01:04 due 1:00", sea, [])
  expect accepts("move A from 10 ready 0:00:34 to 30 ready 0:01:05 due 1:00", sea, [])
  expect not accepts("move A from 10 ready 0:00:34 to 30 ready 0:01:04 due 1:00", sea, [])
  expect not accepts("move A from 10 to 30 due 1:00", sea, [])
}

test "a crane waits to lift with no box on it, and lifts the one that it waited for" {
  moves = "move A from 10 ready 0:00:35 to 30 due 1:00\nmove B from 10 ready 0:00:35 to 30 due 1:00"
  expect not accepts(moves, direct((:wait_to_lift(each(1, 2)), 30, 0, none)), [])
  expect not accepts(moves, direct((:wait_to_lift(0), 30, 0, 1)), [])
  expect not accepts(moves, [(:wait_to_lift(0), 30, 0, none)], [])
}

test "only the second crane of a handover waits for the destination" {
  sea: List<Step> = [(:lift(:slot(0)), 10, 0, 0), (:set_down(:space(0)), 20, 50, 0)]
  land: List<Step> = [
    (:wait, 60, 50, none),
    (:lift(:space(0)), 70, 50, 0),
    (:wait, 200, 100, 0),
    (:set_down(:slot(10_000)), 210, 100, 0),
  ]

  ready = each(0, 1)
  expect accepts("move A from 0 to 100 ready 0:02:0{ready} due 1:00", sea, land) == (ready == 0)
}
