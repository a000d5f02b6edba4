import ./plan { Plan }
import ./ranking
import ./samples { Step, small_yard, timeline }
import ./schedule { Route, append_move, usual_route }

fn schedule_of(yard: Yard, routes: [Route]) -> Schedule {
  var queues = Schedule { sea: [], land: [] }
  for box, route in routes { append_move(edit queues, yard, box, route) }
  queues
}

fn carry_out(yard: Yard, take queues: Schedule) -> Plan? {
  var dispatcher = Dispatcher.new(yard), left = queues
  if dispatcher.run(yard, edit left) is :deadlocked { return none }
  dispatcher.finish(yard).0
}

test "the sea crane leaves a handover and backs away, and the land crane follows it in" {
  yard = small_yard("move A from ship to truck due 1:00")
  plan = carry_out(yard, schedule_of(yard, [:handover(0)])) else panic("it deadlocked")
  expect plan.timelines.sea == timeline(yard, :sea, [
    (:lift(:slot(0)), 10, 0, 0),
    (:travel, 60, 50, 0),
    (:set_down(:space(0)), 70, 50, 0),
    (:back_away, 75, 40, none),
    (:park, 145, 40, none),
  ])
  expect plan.timelines.land == timeline(yard, :land, [
    (:wait, 50, 100, none),
    (:travel, 75, 50, none),
    (:lift(:space(0)), 85, 50, 0),
    (:travel, 135, 100, 0),
    (:set_down(:slot(10_000)), 145, 100, 0),
  ])
}

test "the crane that can arrive first goes first, unless the other has right of way" {
  yard = small_yard("move A from 48 to 0 due 1:00\nmove B from 50 to 100 due 1:00")
  var queues = schedule_of(yard, [:direct(:sea), :direct(:land)])
  is_land_first = each(false, true)
  queues.land[0].has_right_of_way = is_land_first
  plan = carry_out(yard, queues) else panic("it deadlocked")
  expect (plan.timelines.sea[0].action is :wait) == is_land_first
  expect (plan.timelines.land[0].action is :wait) != is_land_first

  // The first crane clears the way by going about its own work.
  expect not plan.legs().any(leg => leg.action is :back_away)
}

test "a crane that's too early waits to lift, and then for the other crane if it has to" {
  yard = small_yard("move A from ship to truck ready 0:01:50 due 1:00")
  plan = carry_out(yard, schedule_of(yard, [:handover(0)])) else panic("it deadlocked")
  expect plan.timelines.land[..3] == timeline(yard, :land, [
    (:wait_to_lift(0), 25, 100, none),
    (:wait, 50, 100, none),
    (:travel, 75, 50, none),
  ])
}

test "a crane that's in the way goes to its own next stop only if it wouldn't be too early" {
  ready = each(20, 21)
  var yard =
    small_yard("move A from 0 ready 0:00:{ready} to 5 due 1:00\nmove B from 40 to 100 due 1:00")
  yard.cranes.sea.home = 4000
  yard.cranes.land.home = 5000
  plan =
    carry_out(yard, schedule_of(yard, [:direct(:sea), :direct(:land)])) else panic("it deadlocked")
  steps: List<Step> = if ready == 20 {
    [(:travel, 20, 0, none)]
  } else {
    [(:back_away, 5, 30, none), (:wait_to_lift(0), 6, 30, none), (:travel, 21, 0, none)]
  }

  expect plan.timelines.sea[..steps.size] == timeline(yard, :sea, steps)
}

test "a crane that's waiting to lift has right of way only if the other could hold it up" {
  // The land crane's lift would end at 35 s, and it would then need 10 s to get clear.
  ready = each(44, 45)
  yard =
    small_yard("move A from 50 ready 0:00:{ready} to 0 due 1:00\nmove B from 50 to 100 due 1:00")
  var queues = schedule_of(yard, [:direct(:sea), :direct(:land)])
  queues.sea[0].has_right_of_way = true
  plan = carry_out(yard, queues) else panic("it deadlocked")
  lifts = plan.legs().filter(leg => leg.action is :lift(_))
  expect lifts.map(leg => leg.load else -1) == if ready == 44 { [0, 1] } else { [1, 0] }
  expect lifts.any(leg => leg.load == 0 and leg.start == ready)
}

test "a box isn't lifted for a space that stays taken until a truck comes" {
  yard = small_yard("""
    move A from ship to truck ready 1:00 due 2:00
    move B from ship to truck ready 1:30 due 2:00
    """)
  plan =
    carry_out(yard, schedule_of(yard, [:handover(0), :handover(0)])) else panic("it deadlocked")
  expect plan.timelines.land[..1] == timeline(yard, :land, [(:wait_to_lift(0), 3515, 100, none)])
  expect plan.timelines.sea[..8] == timeline(yard, :sea, [
    (:lift(:slot(0)), 10, 0, 0),
    (:travel, 60, 50, 0),
    (:set_down(:space(0)), 70, 50, 0),
    (:travel, 95, 0, none),
    (:wait, 3455, 0, none),
    (:lift(:slot(0)), 3465, 0, 1),
    (:wait, 3510, 0, 1),
    (:travel, 3560, 50, 1),
  ])
}

test "two boxes that would cross in one space are a deadlock" {
  yard = small_yard("move A from ship to truck due 1:00\nmove B from truck to ship due 1:00")
  var queues = schedule_of(yard, [:handover(0), :handover(0)])
  expect carry_out(yard, queues) is not none

  // Either each crane brings a box to the one space, or each waits for the other's box.
  queues.of(each(Side.all)).swap(0, 1)
  expect carry_out(yard, queues) is none
}

test "the total lateness may be more than an Int holds" {
  yard = small_yard("move A from 0 to 20 due 0:00")
  dispatcher = Dispatcher { ..Dispatcher.new(yard), lateness: Int.max_value() }
  forecast = ranking.forecast(yard, dispatcher, schedule_of(yard, [:direct(:sea)]))
  expect forecast?.cost.lateness == i128(Int.max_value()) + 40
}

test "a box that's left in a space for good is a deadlock" {
  yard = small_yard("move A from ship to truck due 1:00")
  var queues = schedule_of(yard, [:handover(0)])
  haul = queues.land.remove(0)
  expect carry_out(yard, queues) is none

  // Only the other crane collects a handover.
  queues.sea.push(Haul { ..haul, to: :slot(0) })
  expect carry_out(yard, queues) is none
}

fn usual_plan(yard: Yard) -> Plan {
  routes = yard.moves.map(move => usual_route(yard, move))
  carry_out(yard, schedule_of(yard, routes)) else panic("it deadlocked")
}

test "a crane that's done and in the way goes straight to park, and the other follows it in" {
  yard = small_yard("park sea at 10\nmove A from ship to truck due 1:00")
  plan = usual_plan(yard)
  expect plan.timelines.sea == timeline(yard, :sea, [
    (:lift(:slot(0)), 10, 0, 0),
    (:travel, 60, 50, 0),
    (:set_down(:space(0)), 70, 50, 0),
    (:travel_to_park, 90, 10, none),
    (:park, 145, 10, none),
  ])
  expect plan.timelines.land[..2]
    == timeline(yard, :land, [(:wait, 50, 100, none), (:travel, 75, 50, none)])
}

test "a crane doesn't park until the other has made its last stop that needs the room" {
  place = each(50, 51)
  yard = small_yard(
    "park sea at {place}\nmove A from truck to 60 due 1:00\nmove B from 90 to 95 due 1:00"
  )
  steps: List<Step> = if place == 50 {
    [(:travel_to_park, 25, 50, none), (:park, 100, 50, none)]
  } else {
    [(:wait, 35, 0, none), (:travel_to_park, 61, 51, none), (:park, 100, 51, none)]
  }

  expect usual_plan(yard).timelines.sea == timeline(yard, :sea, steps)
}

test "a crane that's at its parking place too soon backs away, and comes back" {
  var yard = small_yard("park sea at 60\nmove A from 50 to truck due 1:00")
  yard.cranes.sea.home = 6000
  expect usual_plan(yard).timelines.sea == timeline(yard, :sea, [
    (:back_away, 10, 40, none),
    (:wait, 45, 40, none),
    (:travel_to_park, 55, 60, none),
    (:park, 95, 60, none),
  ])
}

test "a crane that's done makes room for the other to park, by parking too if it can" {
  has_place = each(false, true)
  var yard = small_yard("park sea at 60\n" + if has_place { "park land at 80" } else { "" })
  yard.cranes.land.home = 5000
  plan = usual_plan(yard)
  expect plan.timelines.sea == timeline(yard, :sea, [(:travel_to_park, 30, 60, none)])
  step: Step = if has_place { (:travel_to_park, 15, 80, none) } else { (:back_away, 10, 70, none) }
  expect plan.timelines.land == timeline(yard, :land, [step, (:park, 30, step.2, none)])
}

test "a crane with a wait ahead of it backs away for the other to park" {
  var yard = small_yard("park sea at 60\nmove A from truck ready 1:00 to 90 due 2:00")
  yard.cranes.land.home = 5000
  plan = usual_plan(yard)
  expect plan.timelines.sea[..1] == timeline(yard, :sea, [(:travel_to_park, 30, 60, none)])
  expect plan.timelines.land[..3] == timeline(yard, :land, [
    (:back_away, 10, 70, none),
    (:wait_to_lift(0), 3585, 70, none),
    (:travel, 3600, 100, none),
  ])
}

test "a crane goes straight to park, if the move that it set out for is then given to the other" {
  var yard =
    small_yard("park sea at 0\nmove A from 60 to 90 due 1:00\nmove B from 20 to 30 due 1:00")
  yard.cranes.sea.home = 6000
  yard.cranes.land.home = 7000
  var dispatcher = Dispatcher.new(yard), queues = schedule_of(yard, [:direct(:land), :direct(:sea)])
  expect dispatcher.step(yard, edit queues) is :advanced
  expect dispatcher.track.cranes.sea.position == 2000

  queues.land.push(queues.sea.remove(0))
  expect dispatcher.run(yard, edit queues) is :finished
  expect dispatcher.finish(yard).0.timelines.sea.map(leg => leg.action) == [:travel_to_park, :park]
}

test "a crane that backed away in an opening still does, though it's given a move afterward" {
  var yard = small_yard("""
    move A from 60 to 90 due 1:00
    move B from 20 to 30 due 1:00
    move C from 0 to 5 due 2:00
    """)
  yard.cranes.sea.home = 6000
  yard.cranes.land.home = 7000

  // The sea crane sets out for B, which is then given to the land crane.
  var first = Dispatcher.new(yard), queues = schedule_of(yard, [:direct(:land), :direct(:sea)])
  expect first.step(yard, edit queues) is :advanced
  queues.land.push(queues.sea.remove(0))
  expect first.run(yard, edit queues) is :finished
  (alone, opening) = first.finish(yard)
  expect alone.timelines.sea[..1] == timeline(yard, :sea, [(:back_away, 5, 50, none)])

  var second = Dispatcher.after(yard, opening)
  append_move(edit queues, yard, 2, :direct(:sea))
  expect second.run(yard, edit queues) is :finished
  expect second.finish(yard).0.timelines.sea[0] == alone.timelines.sea[0]
}

// The sea crane is given L only after the land crane has waited an hour for A, and crossed the
// block with it. Returns when L is delivered.
fn delivery_of_late_arrival(yard: Yard) -> Int? {
  var dispatcher = Dispatcher.new(yard), queues = Schedule { sea: [], land: [] }
  for box, side in [Side.land, :sea, :land] {
    append_move(edit queues, yard, box, :direct(side))
    expect dispatcher.run(yard, edit queues) is :finished
  }

  dispatcher.finish(yard).0.timelines.sea.first_where(leg => leg.action is :set_down(_))?.end
}

const late_arrival = """
  move A from truck ready 1:00 to 10 due 1:02
  move L from 45 to 45 due 9:00
  move B from truck ready 3:00 to 30 due 9:00
  """

test "a crane catches up during the other's wait, even if its trip to park is then longer" {
  expect delivery_of_late_arrival(small_yard(late_arrival + each("", "\npark sea at 40"))) == 43
}

test "a crane doesn't catch up if it's so slow to get out of the way that a box would be late" {
  var yard = small_yard(late_arrival)
  yard.cranes.sea.empty_speed = 2
  expect delivery_of_late_arrival(yard) is some(time) and time > 3600
}
