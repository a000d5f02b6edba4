import ./plan { Plan }
import ./samples { Step, small_yard, timeline }

const one_box = "move A from 0 to 100 due 1:00"
const two_boxes = "{one_box}\nmove B from 0 to 100 due 1:00"

// Only the boxes matter here, so these timelines leave out the trips.
fn accepts(moves: Str, sea: [Step], land: [Step]) -> Bool {
  yard = small_yard(moves)
  timelines = PerCrane { sea: timeline(yard, :sea, sea), land: timeline(yard, :land, land) }
  passes_check(yard, Plan { timelines, finish: 0 }.legs())
}

// The sea crane's half of a handover, which ends at `time`.
fn leave(box: Int, time: Int) -> List<Step> {
  [(:lift(:slot(0)), time - 10, 0, box), (:set_down(:space(0)), time, 50, box)]
}

// The land crane's half, which begins at `time`.
fn collect(box: Int, time: Int) -> List<Step> {
  [
    (:wait, time, 50, none),
    (:lift(:space(0)), time + 10, 50, box),
    (:set_down(:slot(10_000)), time + 20, 100, box),
  ]
}

test "a handover can't be lifted until its set-down has finished" {
  expect accepts(one_box, leave(0, 20), collect(0, 20))
  expect not accepts(one_box, leave(0, 20), collect(0, each(5, 10, 19)))
  expect not accepts(one_box, [], collect(0, 20))
}

test "a space holds one box, and can then be used again" {
  land = collect(0, 40) + collect(1, 80)
  expect accepts(two_boxes, leave(0, 20) + leave(1, 60), land)
  expect not accepts(two_boxes, leave(0, 20) + leave(1, 40), land)
}

test "every box has to end at its destination" {
  expect not accepts(one_box, leave(0, 20), [])
  expect not accepts(two_boxes, leave(0, 20), collect(0, 20))
  expect not accepts("move A from 0 to 99 due 1:00", leave(0, 20), collect(0, 20))
}

test "a box is lifted from where it is" {
  expect not accepts("move A from 1 to 100 due 1:00", leave(0, 20), collect(0, 20))
}

test "a box can't be handed over anywhere but in a space" {
  var sea = leave(0, 20), land = collect(0, 20)
  sea[1].0 = :set_down(:slot(5000))
  land[1].0 = :lift(:slot(5000))
  expect not accepts(one_box, sea, land)
}

test "a crane holds its one box from the lift to the set-down" {
  fine: Step = (:travel, 15, 50, 0)
  wrong: List<Step> = [
    (:travel, 15, 50, none),
    (:travel, 15, 50, 1),
    (:travel, 15, 50, 2),
    (:lift(:slot(0)), 15, 0, 1),
  ]

  var sea = leave(0, 20) + leave(1, 60)
  land = collect(0, 20) + collect(1, 60)
  sea.insert(1, fine)
  expect accepts(two_boxes, sea, land)
  sea[1] = each(wrong)
  expect not accepts(two_boxes, sea, land)
}

test "both cranes can't hold the same box" {
  land: List<Step> = [(:travel, 10, 90, none), (:travel, 15, 90, 0)]
  expect not accepts(one_box, leave(0, 20), land + collect(0, 20))
}

test "a box that's been delivered isn't lifted again" {
  again: List<Step> = [(:lift(:slot(10_000)), 50, 100, 0), (:set_down(:slot(10_000)), 60, 100, 0)]
  expect not accepts(one_box, leave(0, 20), collect(0, 20) + again)
}

test "a move that ends where it starts still has to be made" {
  in_place = "move A from 0 to 0 due 1:00"
  expect accepts(in_place, [(:lift(:slot(0)), 10, 0, 0), (:set_down(:slot(0)), 20, 0, 0)], [])
  expect not accepts(in_place, [], [])
}
