// Acts out a printed plan, and expects it to keep the rules in NOTES.md. It works from the text
// that goes in and the text that comes out, and calls none of the program's code.

// Floats may be off by this many meters.
const tolerance = 0.000001

// It goes a second at a time. But a trip can take days, so if no row ends within this many seconds,
// it goes halfway to the next that does.
const longest_walk = 400

// A line of a timeline. `from` and `to` are in meters.
type Row { start: Int, end: Int, from: F64, to: F64, words: List<Text> }

type Driver { settings: List<Text>, rows: List<Row>, holding: Text = "", position: F64 }

// A line of the file. A ready time is 0 if it has none.
type Job { from: F64, from_ready: Int, to: F64, to_ready: Int, due: Int, is_timed: Bool }

// A box's place is "slot 20", "space H1" or "crane".
type World { places: Map<Text, Text>, spaces: Map<Text, F64>, delivered_at: Map<Text, Int> }

pub fn check(input: Str, output: Str) {
  sections = output.split_text("\n\n").list()
  block = lines_of(input, "block")[0]
  jobs = Map.of(lines_of(input, "move"), words => (words[1], parse_job(words)))
  var drivers = [driver(input, "sea", sections[0]), driver(input, "land", sections[1])]
  var world = World {
    places: Map.of_pairs(jobs.map((box, job) => (box, "slot {job.from}"))),
    spaces: Map.of(lines_of(input, "space"), space => (space[1], number(space[3]))),
    delivered_at: Map(),
  }

  start = seconds(lines_of(input, "start")[0][1])
  finish = seconds(words_of(sections[3]).last() else panic("there's no summary"))
  var second = start
  while second < finish {
    rows = drivers.map(crane => row_at(crane, second))
    left = min(rows[0].end, rows[1].end) - second
    stride = if left > longest_walk { left / 2 } else { 1 }
    expect rows.any(row => row.words[0] is not "wait" | "park" or row.words is [_, "to", "lift", _])
    for index, row in rows {
      if row.start == second { begin(edit world, edit drivers[index], row) }
    }

    for index, row in rows {
      if row.end == second + stride { end(edit world, edit drivers[index], row) }
    }

    for fraction in [0.0, 0.5, 1.0] {
      at = rows.map(row => position_at(row, F64(second) + fraction * F64(stride)))
      expect at[0] >= 0.0 and at[1] <= number(block[1])
      expect at[1] - at[0] >= number(block[3]) - tolerance
    }

    second += stride
  }

  for index, crane in drivers {
    expect crane.rows.all(row => start <= row.start < row.end <= finish)
    empty = crane.rows.filter(row => is_empty_trip(row)).sum(row => (row.to - row.from).abs())
    expect (number(lines_of(sections[index], "Empty")[0][2]) - empty).abs() < tolerance
    check_ready_times(jobs, crane)
    check_parking(input, crane, drivers[1 - index], start)
  }

  for box, job in jobs {
    expect world.places[box] == "slot {job.to}"
    lateness = world.delivered_at[box] - job.due
    reported = lines_of(sections[2], box)
    expect reported.map(words => seconds(words[7])) == if lateness > 0 { [lateness] } else { [] }
    if reported is [words] {
      expect words.size == if job.is_timed { 10 } else { 8 }
      expect not job.is_timed or seconds(words[9]) == max(job.from_ready, job.to_ready)
    }
  }

  check_nothing_is_wasted(input, output)
}

// The rules that need no acting out, so they're quick even for a long shift.
pub fn check_nothing_is_wasted(input: Str, output: Str) {
  sections = output.split_text("\n\n").list()
  drivers = [driver(input, "sea", sections[0]), driver(input, "land", sections[1])]
  gap = number(lines_of(input, "block")[0][3])
  for index, crane in drivers {
    check_empty_trips(crane, drivers[1 - index], gap)
    check_waits(crane)
  }
}

// A crane that has lifted a box moves off, or sets it down, in under 10 minutes. However a wait for
// the other crane came about, it's one row.
fn check_waits(crane: Driver) {
  for at, row in crane.rows {
    if row.words is not ["wait", "for", ..] { continue }
    expect crane.rows[at + 1].words[0] != "wait"
    if at > 0 and crane.rows[at - 1].words[0] == "lift" { expect row.end - row.start < 600 }
  }
}

// A trip ends at the crane's next lift, or just the gap from where the other crane goes on to stop.
fn check_empty_trips(crane: Driver, other: Driver, gap: F64) {
  for at, row in crane.rows {
    match row.words {
      ["travel", "empty"] =>
        expect crane.rows[at..].first_where(next => next.words[0] == "lift")?.from == row.to
      ["back", "away", ..] => expect other.rows.any(
        stop => (stop.words[0] is "lift" | "set" or stop.words.last() == "park")
          and stop.end >= row.start
          and ((stop.to - row.to).abs() - gap).abs() < tolerance
      )
      else => {}
    }
  }
}

fn check_parking(input: Str, crane: Driver, other: Driver, start: Int) {
  side = crane.settings[0]
  trips = crane.rows.count(row => row.words is ["travel", "empty", "to", "park"])
  line = lines_of(input, "park").first_where(words => words[1] == side) else {
    expect trips == 0
    return
  }

  place = number(line[3])
  expect crane.position == place and crane.holding == "" and trips <= 1

  // Only the other crane's need for the room may come between its last box and its trip.
  last_box = crane.rows.find_last_where(row => row.words[0] == "set")
  done = last_box.map(at => crane.rows[at].end) else start
  gap = number(lines_of(input, "block")[0][3])
  toward = if side == "sea" { 1.0 } else { -1.0 }
  in_way = other.rows.filter(
    row => row.end > done and [row.from, row.to].any(at => (at - place) * toward < gap - tolerance)
  )

  var rest = crane.rows.filter(row => row.start >= done).map(row => row.words.join(" "))
  if in_way.any(row => row.words[0] is "lift" | "set") {
    while rest.first() is some(row) and row.starts_with("back away") { _ = rest.remove(0) }
  }

  if not in_way.is_empty() and rest.first() is some(row) and row.starts_with("wait for") {
    _ = rest.remove(0)
  }

  expect rest.join(", ") is "" | "park" | "travel empty to park" | "travel empty to park, park"
}

fn check_ready_times(jobs: Map<Text, Job>, crane: Driver) {
  for at, row in crane.rows {
    later = crane.rows[at + 1..]
    match row.words {
      ["lift", ..] => expect row.start >= earliest_lift(jobs, crane, row, later)
      ["set", "down", box, "at", "the", ..] => expect row.start >= jobs[box].to_ready
      ["wait", "to", "lift", box] => {
        // Only a wait for the other crane, and the trip, may come before the lift.
        lift_at = later.find_where(next => next.words[0] == "lift") else panic("it never lifts")
        lift = later[lift_at]
        var between = later[..lift_at]
        if between is [.., trip, wait]
            and trip.words[0] == "travel"
            and wait.end - wait.start >= 600 {
          // It then waits over a box that would otherwise hang.
          expect wait.words is ["wait", "for", ..]
          between = between[..lift_at - 1]
        }

        steps = between.map(next => next.words[..2].join(" ")).join(", ")
        expect lift.words[1] == box
        expect steps is "" | "wait for" | "travel empty" | "wait for, travel empty"
        expect row.end + trip_time(row.to, lift.from, crane.settings[4])
          == earliest_lift(jobs, crane, lift, later[lift_at + 1..])
      }
      else => {}
    }
  }
}

fn earliest_lift(jobs: Map<Text, Job>, crane: Driver, lift: Row, later: [Row]) -> Int {
  job = jobs[lift.words[1]]
  set_down = later.first_where(row => row.words[0] == "set") else panic("it never sets down")
  there = if lift.words[3] == "space" { 0 } else { job.from_ready }
  if set_down.words[4] == "space" { return there }
  max(
    there,
    job.to_ready - trip_time(lift.from, job.to, crane.settings[6]) - (lift.end - lift.start),
  )
}

fn trip_time(from: F64, to: F64, speed: Str) -> Int {
  hundredths((to - from).abs()).ceil_div(hundredths(number(speed)))
}

fn hundredths(value: F64) -> Int {
  (value * 100.0).round().to_int() else panic("it's too large")
}

fn begin(edit world: World, edit crane: Driver, row: Row) {
  duration = F64(row.end - row.start)
  expect row.from == crane.position
  match row.words {
    ["lift", box, ..] => {
      expect row.to == row.from and duration == number(crane.settings[8])
      expect crane.holding == "" and world.places[box] == place_of(world, row)
      world.places[box] = "crane"
      crane.holding = box
    }
    ["set", "down", box, ..] => {
      expect row.to == row.from and duration == number(crane.settings[10])
      expect crane.holding == box
      place = place_of(world, row)
      expect place.starts_with("slot") or not world.places.values().has(place)
    }
    else => {
      is_loaded = row.words[0] == "carry" or row.words.has("holding")
      expect crane.holding == if is_loaded { row.words[row.words.size - 1] } else { "" }
      speed = number(crane.settings[if is_loaded { 6 } else { 4 }])
      distance = (row.to - row.from).abs()
      expect distance <= speed * duration + tolerance
      if row.words[0] is "wait" | "park" {
        expect distance == 0.0
      } else {
        expect distance > speed * (duration - 1.0) + tolerance
      }
    }
  }
}

fn end(edit world: World, edit crane: Driver, row: Row) {
  crane.position = row.to
  if row.words is ["set", "down", box, ..] {
    world.places[box] = place_of(world, row)
    world.delivered_at[box] = row.end
    crane.holding = ""
  }
}

fn place_of(world: World, row: Row) -> Text {
  [.., "space", name] = row.words else return "slot {row.from}"
  expect world.spaces[name] == row.from
  "space {name}"
}

fn is_empty_trip(row: Row) -> Bool { row.words[0] != "carry" and not row.words.has("holding") }

fn row_at(crane: Driver, second: Int) -> Row {
  rows = crane.rows.filter(row => row.start <= second < row.end)
  expect rows.size == 1
  rows[0]
}

fn position_at(row: Row, time: F64) -> F64 {
  // Rounding could put the end of a trip just past where the row says that it is.
  if time == F64(row.end) { return row.to }
  row.from + (row.to - row.from) * (time - F64(row.start)) / F64(row.end - row.start)
}

fn driver(input: Str, side: Str, section: Str) -> Driver {
  settings = lines_of(input, side)[0]
  rows = section.lines().filter(line => line.starts_with(" ")).map(line => parse_row(line))
  Driver { settings, rows, position: number(settings[2]) }
}

fn parse_job(words: [Text]) -> Job {
  to_at = if words[4] == "ready" { 7 } else { 5 }
  Job {
    from: number(words[3]),
    from_ready: if words[4] == "ready" { seconds(words[5]) } else { 0 },
    to: number(words[to_at]),
    to_ready: if words[to_at + 1] == "ready" { seconds(words[to_at + 2]) } else { 0 },
    due: seconds(words[words.size - 1]),
    is_timed: words.size > 8,
  }
}

fn parse_row(line: Str) -> Row {
  words = words_of(line.replace(" m ", " "))
  times = words[0].split('-').map(time => seconds(time))
  last = if words[2] == "->" { 3 } else { 1 }
  Row {
    start: times[0],
    end: times[1],
    from: number(words[1]),
    to: number(words[last]),
    words: copy words[last + 1..],
  }
}

fn words_of(line: Str) -> List<Text> { line.words().map(word => "{word}") }

fn lines_of(text: Str, first_word: Str) -> List<List<Text>> {
  text.lines()
    .map(line => words_of(line))
    .filter(words => words.size > 0 and words[0] == first_word)
}

fn number(word: Str) -> F64 { word.to_float() else panic("'{word}' isn't a number") }

fn seconds(time: Str) -> Int {
  parts = time.split(':').map(part => part.to_int() else panic("'{time}' isn't a time"))
  parts[0] * 3600 + parts[1] * 60 + (parts.get(2) else 0)
}
