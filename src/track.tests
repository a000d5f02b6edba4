import ./motion
import ./samples { small_yard, timeline }

test "a crane waits for a lift to finish, and then follows the other out" {
  yard = small_yard("")
  var track = Track.new(yard)
  track.travel(yard, :land, 4000)
  track.lift(yard, :land, 0, :slot(4000))
  track.back_away(yard, :land, 6000)
  track.travel(yard, :sea, 6000)
  plan = track.into_plan()

  // The land crane is slower with its box, so it's the sea crane's arrival that decides the wait.
  expect plan.timelines.sea == timeline(yard, :sea, [(:wait, 40, 0, none), (:travel, 70, 60, none)])
  expect plan.timelines.land == timeline(yard, :land, [
    (:travel, 30, 40, none),
    (:lift(:slot(4000)), 40, 40, 0),
    (:back_away, 70, 70, 0),
  ])
}

test "a trip is rounded up to a whole second, and the crane that's done parks" {
  yard = small_yard("")
  var track = Track.new(yard)
  track.travel(yard, :sea, 500)
  plan = track.into_plan()
  expect plan.timelines.sea == timeline(yard, :sea, [(:travel, 3, 5, none)])
  expect plan.timelines.land == timeline(yard, :land, [(:park, 3, 100, none)])
}

type Reach = Int where 0 <= it <= 9000
type SmallSpeed = Int where 30 <= it <= 700

// A crane goes this far from its own end, and may lift or set down a box there.
data Visit { side: Side, reach: Reach, is_handling: Bool }

test "any visits are safe, and no wait could be a second shorter" (
  visits: List<Visit>,
  speeds: [SmallSpeed; 4],
) {
  var yard = small_yard("")
  yard.cranes.sea.empty_speed = speeds[0]
  yard.cranes.sea.loaded_speed = speeds[1]
  yard.cranes.land.empty_speed = speeds[2]
  yard.cranes.land.loaded_speed = speeds[3]

  var track = Track.new(yard)
  for Visit { side, reach, is_handling } in visits {
    to = if side is :sea { reach } else { yard.length - reach }
    if not track.is_clear(yard, side, to) { track.back_away(yard, side.other(), to) }

    duration = track.trip_time(yard, side, to)
    state = track.cranes.of(side)
    wait = track.earliest_departure(yard, side, to, duration, state.time) - state.time
    if wait > 0 {
      var hasty = copy track
      hasty.add(side, :wait, wait - 1, state.position)
      hasty.add(side, :travel, duration, to)
      expect not motion.passes_check(yard, hasty.into_plan())
    }

    track.travel(yard, side, to)
    if not is_handling { continue }
    if state.load is none {
      track.lift(yard, side, 0, :slot(to))
    } else {
      track.set_down(yard, side, :slot(to))
    }
  }

  expect motion.passes_check(yard, track.into_plan())
}
