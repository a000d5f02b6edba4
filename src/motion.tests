import ./samples { Step, small_yard, timeline }
import ./yard { PerCrane }

fn plan_of(sea: [Step], land: [Step]) -> Plan {
  yard = small_yard("")
  timelines = PerCrane { sea: timeline(yard, :sea, sea), land: timeline(yard, :land, land) }
  Plan { timelines, finish: sea[sea.size - 1].1 }
}

fn accepts(sea: [Step], land: [Step]) -> Bool { passes_check(small_yard(""), plan_of(sea, land)) }

// Tries one leg of the sea crane's, while the land crane is parked.
fn accepts_alone(step: Step) -> Bool { accepts([step], [(:park, step.1, 100, none)]) }

test "the cranes may come to exactly the gap, and no closer" {
  expect accepts_alone((:travel, 45, 90, none))
  expect not accepts_alone((:travel, 46, 91, none))
}

test "a crane that's too close only in the middle of its trip is caught" {
  sea: List<Step> = [(:travel, 80, 80, 0)]
  there: Step = (:travel, 25, 50, none)
  expect accepts(sea, [
    there,
    (:wait, 40, 50, none),
    (:back_away, 60, 90, none),
    (:park, 80, 90, none),
  ])
  expect not accepts(sea, [
    there,
    (:wait, 41, 50, none),
    (:back_away, 61, 90, none),
    (:park, 80, 90, none),
  ])
}

test "a shortfall of less than a centimeter is caught" {
  sea = Leg { crane: :sea, action: :travel, start: 0, end: 1000, from: 0, to: 1, load: none }
  land = Leg { ..sea, crane: :land, end: 1, from: 1000, to: 1000 }
  expect not can_coincide(sea, land, 1000)
  expect can_coincide(sea, land, 999)
}

test "the cranes can't both be idle" {
  sea: List<Step> = [(:wait, 10, 0, none), (:travel, 20, 20, none)]
  expect accepts(sea, [(:travel, 10, 80, none), (:wait, 20, 80, none)])
  expect not accepts(sea, [(:travel, 9, 82, none), (each(:wait, :park), 20, 82, none)])
}

test "both cranes may be idle while one waits to lift, which it does standing still" {
  expect accepts([(:wait_to_lift(0), 60, 0, none)], [(each(:wait, :park), 60, 100, none)])
  expect not accepts_alone((:wait_to_lift(0), 60, 1, none))
}

test "a trip that goes nowhere isn't work" {
  expect not accepts_alone((each(:travel, :back_away), each(1, 60), 0, none))
  expect not accepts([(:travel, 60, 0, none)], [(:back_away, 60, 100, none)])
}

test "a wait can't be passed off as a slow trip, lift or set-down" {
  expect accepts_alone((:travel, 10, 19, none))
  expect not accepts_alone((each(:travel, :back_away), 10, each(1, 18), none))
  expect not accepts_alone((each(:lift(:slot(0)), :set_down(:slot(0))), 11, 0, 0))
}

test "a crane is held to its speed, which is lower with a box" {
  expect accepts_alone((:travel, 10, 20, none)) and not accepts_alone((:travel, 10, 21, none))
  expect accepts_alone((:back_away, 10, 10, 0)) and not accepts_alone((:back_away, 10, 11, 0))
}

test "a lift or a set-down takes its full time, standing over its place" {
  expect accepts_alone((each(:lift(:slot(0)), :set_down(:slot(0))), 10, 0, 0))
  expect not accepts_alone((each(:lift(:slot(0)), :set_down(:slot(0))), 9, 0, 0))
  expect not accepts_alone((each(:lift(:space(0)), :set_down(:slot(100))), 10, each(0, 1, 50), 0))
}

expect not accepts_alone((:lift(:space(each(-1, 1))), 10, 0, 0))

test "a crane can't drift while it waits, or leave the block" {
  sea: List<Step> = [(:travel, 1, 2, none)]
  expect accepts(sea, [(:travel, 1, 99, none)])
  expect not accepts(sea, [(:wait, 1, 99, none)])
  expect not accepts(sea, [(:back_away, 1, 101, none)])
}

test "a timeline can't have a hole, a jump or the other crane's leg" {
  var plan = plan_of([(:travel, 10, 20, none), (:travel, 20, 39, none)], [(:park, 20, 100, none)])
  expect passes_check(small_yard(""), plan)
  match each(0..4) {
    0 => plan.timelines.sea[1] = Leg { ..plan.timelines.sea[1], start: 11, to: 3800 }
    1 => plan.timelines.sea[1].from = 2001
    2 => plan.timelines.sea[1].crane = :land
    else => plan.timelines.land[0].end = 19
  }

  expect not passes_check(small_yard(""), plan)
}
