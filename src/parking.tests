import ./samples { Step, small_yard, timeline }
import ./yard { PerCrane, Side }

// Tries one crane's timeline, with its parking place at that many meters.
fn accepts(side: Side, place: Int, steps: [Step]) -> Bool {
  yard = small_yard("park {side.name} at {place}")
  var plan = Plan { timelines: PerCrane { sea: [], land: [] }, finish: 0 }
  plan.timelines.of(side) = timeline(yard, side, steps)
  passes_check(yard, plan)
}

test "a crane has to end at its parking place, and not just have been there" {
  side = each(Side.all)
  there: Step = (:travel_to_park, 25, 50, none)
  expect accepts(side, 50, [there]) and not accepts(side, 51, [there])
  expect not accepts(side, 50, [there, (:back_away, 30, 40, none)])
}

test "a crane that never moves has to have started there" {
  expect accepts(:sea, 0, []) and accepts(:land, 100, [])
  expect not accepts(each(Side.all), 50, [])
}

test "a crane may end with a set-down, but not with a box on it" {
  expect accepts(:sea, 0, [(:set_down(:slot(0)), 10, 0, 0)])
  expect not accepts(:sea, 0, [(each(:lift(:slot(0)), :park), 10, 0, 0)])
}
