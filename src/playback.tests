// Acts out a printed plan, and expects it to keep the rules in NOTES.md. It works from the text
// that goes in and the text that comes out, and calls none of the program's code.
import ./playback_text { Job, Machine, Printout, Row, Setup, read_printout, read_setup }

// Floats may be off by this many meters.
const tolerance = 0.000001

// It goes a second at a time. But a trip can take days, so if no row ends within this many seconds,
// it goes halfway to the next that does.
const longest_walk = 400

// No crane waits for this many seconds with a box that it has just lifted.
const long_wait = 600

// One crane, with its timeline. `toward` is the sign of the way to the other crane.
type Driver { machine: Machine, rows: List<Row>, toward: F64 }

type Place = slot(F64) | space(Text) | on_crane

// How things stand at one moment of the acting out.
type World {
  positions: List<F64>,  // For each crane.
  loads: List<Text?>,    // For each crane.
  places: Map<Text, Place>,
  delivered_at: Map<Text, Int>,
}

// Expects the plan to keep every rule.
pub fn check(input: Str, output: Str) {
  setup = read_setup(input)
  printout = read_printout(output)
  drivers = drivers_of(setup, printout)
  world = act_out(setup, drivers, printout.finish)
  for box, job in setup.jobs { expect world.places[box] == :slot(job.to) }
  check_late_boxes(setup, printout, world)
  for index, crane in drivers {
    check_empty_travel(crane, printout.timelines[index].empty_travel)
    check_ready_times(setup, crane)
    if crane.machine.parking is some(place) {
      expect world.positions[index] == place and world.loads[index] is none
    }

    check_trip_to_park(setup, crane, drivers[1 - index])
  }

  check_waste(setup, drivers)
}

// Only the rules against needless trips and waits, which are quick even for a long shift.
pub fn check_nothing_is_wasted(input: Str, output: Str) {
  setup = read_setup(input)
  check_waste(setup, drivers_of(setup, read_printout(output)))
}

fn drivers_of(setup: Setup, printout: Printout) -> [Driver; 2] {
  [
    Driver { machine: setup.machines[0], rows: printout.timelines[0].rows, toward: 1.0 },
    Driver { machine: setup.machines[1], rows: printout.timelines[1].rows, toward: -1.0 },
  ]
}

// Follows the cranes and the boxes from the start, and returns how things stand at the finish.
fn act_out(setup: Setup, drivers: [Driver], finish: Int) -> World {
  expect drivers.all(crane => crane.rows.all(row => setup.start <= row.start < row.end <= finish))
  var world = World {
    positions: drivers.map(crane => crane.machine.home),
    loads: [none, none],
    places: Map.of_pairs(setup.jobs.map((box, job) => (box, Place.slot(job.from)))),
    delivered_at: Map(),
  }

  var second = setup.start
  while second < finish {
    rows = drivers.map(crane => row_at(crane, second))
    left = min(rows[0].end, rows[1].end) - second
    stride = if left > longest_walk { left / 2 } else { 1 }
    expect rows.any(row => row.activity is not :wait_for_crane | :park)
    for index, row in rows {
      if row.start == second {
        check_pace(drivers[index].machine, row)
        world.begin(setup, index, row)
      }
    }

    for index, row in rows {
      if row.end == second + stride { world.end(setup, index, row) }
    }

    for fraction in [0.0, 0.5, 1.0] {
      check_room(setup, rows, F64(second) + fraction * F64(stride))
    }

    second += stride
  }

  world
}

fn row_at(crane: Driver, second: Int) -> Row {
  rows = crane.rows.filter(row => row.start <= second < row.end)
  expect rows.size == 1
  rows[0]
}

// The row takes just the time that the crane needs.
fn check_pace(machine: Machine, row: Row) {
  speed = if row.load is none { machine.empty_speed } else { machine.loaded_speed }
  match row.activity {
    :lift(_) => expect distance(row) == 0.0 and duration(row) == machine.lift_time
    :set_down(_) => expect distance(row) == 0.0 and duration(row) == machine.set_down_time
    :wait_for_crane | :wait_to_lift(_) | :park => expect distance(row) == 0.0
    :carry | :travel_empty | :travel_to_park | :back_away => {
      expect distance(row) <= speed * F64(duration(row)) + tolerance
      expect distance(row) > speed * F64(duration(row) - 1) + tolerance
    }
  }
}

// At that time in their rows, the cranes are in the block and the gap apart.
fn check_room(setup: Setup, rows: [Row], time: F64) {
  sea = position_at(rows[0], time)
  land = position_at(rows[1], time)
  expect sea >= 0.0 and land <= setup.length
  expect land - sea >= setup.gap - tolerance
}

fn position_at(row: Row, time: F64) -> F64 {
  // Rounding could put the end of a trip just past where the row says that it is.
  if time == F64(row.end) { return row.to }
  row.from + (row.to - row.from) * (time - F64(row.start)) / F64(duration(row))
}

fn World.begin(edit self, setup: Setup, crane: Int, row: Row) {
  expect row.from == @positions[crane]
  if row.activity is :lift(space) {
    box = box_of(row)
    expect @loads[crane] is none and @places[box] == place_of(setup, row, space)
    @places[box] = :on_crane
    @loads[crane] = box
  }

  expect @loads[crane] == row.load
  if row.activity is :set_down(some(space)) {
    expect not @places.values().has(place_of(setup, row, space))
  }
}

fn World.end(edit self, setup: Setup, crane: Int, row: Row) {
  @positions[crane] = row.to
  if row.activity is :set_down(space) {
    @places[box_of(row)] = place_of(setup, row, space)
    @delivered_at[box_of(row)] = row.end
    @loads[crane] = none
  }
}

// Where a lift or a set-down is, given any space that it names.
fn place_of(setup: Setup, row: Row, space: Text?) -> Place {
  name = space else return :slot(row.from)
  expect setup.spaces[name] == row.from
  :space(name)
}

// Each late box has one row, with its lateness and the later of any ready times, and no other has.
fn check_late_boxes(setup: Setup, printout: Printout, world: World) {
  for box, job in setup.jobs {
    lateness = world.delivered_at[box] - job.due
    ready = [job.from_ready, job.to_ready].filter_map(time => time).max()
    reported = printout.late.filter(row => row.box == box).map(row => (row.lateness, row.ready))
    expect reported == if lateness > 0 { [(lateness, ready)] } else { [] }
  }
}

fn check_empty_travel(crane: Driver, reported: F64) {
  empty = crane.rows.filter(row => row.load is none).sum(row => distance(row))
  expect (reported - empty).abs() < tolerance
}

// Nothing is lifted or delivered too soon, and a wait to lift ends just when the crane has to
// leave.
fn check_ready_times(setup: Setup, crane: Driver) {
  for at, row in crane.rows {
    match row.activity {
      :lift(_) => expect row.start >= earliest_lift(setup, crane, at)
      :set_down(none) => expect row.start >= (job_of(setup, row).to_ready else 0)
      :wait_to_lift(box) => {
        lift_at = next_lift(crane, at)
        lift = crane.rows[lift_at]
        expect lift.load == box
        expect row.end + trip_time(row.to, lift.from, crane.machine.empty_speed)
          == earliest_lift(setup, crane, lift_at)
      }
      else => {}
    }
  }
}

// When the ready times allow the lift in that row to begin.
fn earliest_lift(setup: Setup, crane: Driver, at: Int) -> Int {
  lift = crane.rows[at]
  job = job_of(setup, lift)
  there = if lift.activity is :lift(none) { job.from_ready else 0 } else { 0 }
  set_down = crane.rows[at..].first_where(row => row.activity is :set_down(_))
    else panic("it never sets down")
  if set_down.activity is :set_down(some(_)) { return there }
  lead = duration(lift) + trip_time(lift.from, job.to, crane.machine.loaded_speed)
  max(there, (job.to_ready else 0) - lead)
}

// A crane makes one trip to park at most, and only the other crane's need for the room may come
// between its last box and that trip.
fn check_trip_to_park(setup: Setup, crane: Driver, other: Driver) {
  trips = crane.rows.count(row => row.activity is :travel_to_park)
  expect trips <= if crane.machine.parking is none { 0 } else { 1 }

  place = crane.machine.parking else return
  done = crane.rows.last_where(row => row.activity is :set_down(_))?.end else setup.start
  in_way = other.rows.filter(
    row => row.end > done
      and [row.from, row.to].any(at => (at - place) * crane.toward < setup.gap - tolerance)
  )

  var rest = crane.rows.filter(row => row.start >= done).map(row => row.activity)
  if in_way.any(row => row.activity is :lift(_) | :set_down(_)) {
    while rest is [:back_away, ..] { _ = rest.remove(0) }
  }

  if not in_way.is_empty() and rest is [:wait_for_crane, ..] { _ = rest.remove(0) }
  expect rest is [] | [:park] | [:travel_to_park] | [:travel_to_park, :park]
}

fn check_waste(setup: Setup, drivers: [Driver]) {
  for index, crane in drivers {
    check_empty_trips(setup, crane, drivers[1 - index])
    check_waits(crane)
  }
}

// A trip ends at the crane's next lift, or just the gap from where the other crane goes on to stop.
fn check_empty_trips(setup: Setup, crane: Driver, other: Driver) {
  for at, row in crane.rows {
    match row.activity {
      :travel_empty => expect crane.rows[next_lift(crane, at)].from == row.to
      :back_away => expect other.rows.any(
        stop => stop.activity is :lift(_) | :set_down(_) | :travel_to_park | :park
          and stop.end >= row.start
          and ((stop.to - row.to).abs() - setup.gap).abs() < tolerance
      )
      else => {}
    }
  }
}

// However a wait for the other crane came about, it's one row, and it's short if it follows a lift.
// After a wait to lift, the crane goes straight to its box.
fn check_waits(crane: Driver) {
  for at, row in crane.rows {
    match row.activity {
      :wait_for_crane => {
        expect crane.rows[at + 1].activity is not :wait_for_crane | :wait_to_lift(_)
        if at > 0 and crane.rows[at - 1].activity is :lift(_) { expect duration(row) < long_wait }
      }
      :wait_to_lift(_) => expect goes_straight_to_box(crane.rows[at + 1..next_lift(crane, at)])
      else => {}
    }
  }
}

// The crane may wait for the other before its trip. It waits after the trip, over the box, only if
// the box would otherwise hang for long.
fn goes_straight_to_box(rows: [Row]) -> Bool {
  match rows.map(row => row.activity) {
    [] | [:wait_for_crane] | [:travel_empty] | [:wait_for_crane, :travel_empty] => true
    [:travel_empty, :wait_for_crane] | [:wait_for_crane, :travel_empty, :wait_for_crane] =>
      duration(rows[rows.size - 1]) >= long_wait
    else => false
  }
}

// The index of the crane's first lift from this row on.
fn next_lift(crane: Driver, at: Int) -> Int {
  at + (crane.rows[at..].find_where(row => row.activity is :lift(_)) else panic("it never lifts"))
}

fn box_of(row: Row) -> Text { row.load else panic("the row names no box") }

fn job_of(setup: Setup, row: Row) -> Job { setup.jobs[box_of(row)] }

fn duration(row: Row) -> Int { row.end - row.start }

fn distance(row: Row) -> F64 { (row.to - row.from).abs() }

fn trip_time(from: F64, to: F64, speed: F64) -> Int {
  hundredths((to - from).abs()).ceil_div(hundredths(speed))
}

fn hundredths(value: F64) -> Int {
  (value * 100.0).round().to_int() else panic("it's too large")
}
