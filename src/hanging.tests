import ./samples { Step, small_yard, timeline }

fn mended(sea: [Step], land: [Step]) -> List<Leg> {
  yard = small_yard("")
  with_late_lifts(yard, :sea, timeline(yard, :sea, sea), timeline(yard, :land, land))
}

fn sea_legs(steps: [Step]) -> List<Leg> { timeline(small_yard(""), :sea, steps) }

const busy: List<Step> = [(:travel, 1000, 50, none)]

test "a crane that has traveled to a box waits over it" {
  expect mended(
    [(:travel, 5, 10, none), (:lift(:slot(1000)), 15, 10, 0), (:wait, 615, 10, 0)],
    busy,
  ) == sea_legs([(:travel, 5, 10, none), (:wait, 605, 10, none), (:lift(:slot(1000)), 615, 10, 0)])
}

test "the wait joins an earlier one for the other crane, but not one for a ready time" {
  rest: List<Step> = [(:lift(:slot(0)), 15, 0, 0), (:wait, 615, 0, 0)]
  late: List<Step> = [(:wait, 605, 0, none), (:lift(:slot(0)), 615, 0, 0)]
  for_crane: List<Step> = [(:wait, 5, 0, none)]
  for_box: List<Step> = [(:wait_to_lift(0), 5, 0, none)]
  expect mended(for_crane + rest, busy) == sea_legs(late)
  expect mended(for_box + rest, busy) == sea_legs(for_box + late)
}

test "a lift stays where it is if the crane backs away before it waits" {
  steps: List<Step> = [(:lift(:slot(0)), 10, 0, 0), (:back_away, 20, 0, 0), (:wait, 900, 0, 0)]
  expect mended(steps, busy) == sea_legs(steps)
}

test "a lift stays where it is if both cranes would be waiting without it" {
  steps: List<Step> = [(:lift(:slot(0)), 10, 0, 0), (:wait, 900, 0, 0)]
  expect mended(steps, [(:wait, 1, 100, none), (:travel, 1000, 50, none)]) == sea_legs(steps)
}
