// Reads a yard's file and its printed plan for `playback`, with none of the program's code.
// Distances are in meters, and times are in seconds. Of two cranes, the sea crane is first.

pub data Setup {
  length: F64,
  gap: F64,
  start: Int,
  machines: [Machine; 2],
  spaces: Map<Text, F64>,
  jobs: Map<Text, Job>,  // By the box's name.
}

// What the file says of one crane.
pub data Machine {
  home: F64,
  empty_speed: F64,
  loaded_speed: F64,
  lift_time: Int,
  set_down_time: Int,
  parking: F64?,
}

pub data Job { from: F64, from_ready: Int?, to: F64, to_ready: Int?, due: Int }

pub data Printout { timelines: [Timeline; 2], late: List<LateRow>, finish: Int }

pub data Timeline { rows: List<Row>, empty_travel: F64 }

// `load` is the box that the row says is on the crane.
pub data Row { start: Int, end: Int, from: F64, to: F64, activity: Activity, load: Text? }

// A lift or a set-down names its space, if it's at one.
pub type Activity =
  | lift(space: Text?)
  | set_down(space: Text?)
  | carry
  | travel_empty
  | travel_to_park
  | back_away
  | wait_for_crane
  | wait_to_lift(box: Text)
  | park

pub data LateRow { box: Text, lateness: Int, ready: Int? }

pub fn read_setup(input: Str) -> Setup {
  [[_, length_word, "gap", gap]] = lines_of(input, "block") else panic("there's no block line")
  length = number(length_word)
  Setup {
    length,
    gap: number(gap),
    start: if lines_of(input, "start") is [[_, time]] { seconds(time) } else { 0 },
    machines: [read_machine(input, "sea", length), read_machine(input, "land", length)],
    spaces: Map.of(lines_of(input, "space"), words => read_space(words)),
    jobs: Map.of(lines_of(input, "move"), words => read_job(words, length)),
  }
}

fn read_machine(input: Str, side: Str, length: F64) -> Machine {
  [[_, "at", home, "empty", empty, "loaded", loaded, "lift", lift, "set", set_down]] =
    lines_of(input, side) else panic("there's no {side} line")
  var parking: F64? = none
  for words in lines_of(input, "park") {
    if words is [_, crane, "at", word] and crane == side { parking = place(word, length) }
  }

  Machine {
    home: place(home, length),
    empty_speed: number(empty),
    loaded_speed: number(loaded),
    lift_time: whole_number(lift),
    set_down_time: whole_number(set_down),
    parking,
  }
}

fn read_space(words: [Text]) -> (Text, F64) {
  [_, name, "at", meters] = words else panic("{words} isn't a space")
  (name, number(meters))
}

fn read_job(words: [Text], length: F64) -> (Text, Job) {
  [_, box, "from", from, .., "due", due] = words else panic("{words} isn't a move")
  (to, to_ready): (Str, Int?) = match words {
    [.., "to", word, "ready", time, "due", _] => (word, seconds(time))
    [.., "to", word, "due", _] => (word, none)
    else => panic("{words} has no destination")
  }

  job = Job {
    from: place(from, length),
    from_ready: if words is [_, _, "from", _, "ready", time, ..] { seconds(time) } else { none },
    to: place(to, length),
    to_ready,
    due: seconds(due),
  }

  (box, job)
}

pub fn read_printout(output: Str) -> Printout {
  [sea, land, late, summary] = output.split_text("\n\n").list() else panic("it isn't in four parts")
  [.., "finished", "at", finish] = words_of(summary) else panic("there's no finish")
  Printout {
    timelines: [read_timeline(sea), read_timeline(land)],
    late: table_rows(late).map(line => read_late_row(line)),
    finish: seconds(finish),
  }
}

fn read_timeline(section: Str) -> Timeline {
  [[_, "travel:", meters, ..]] = lines_of(section, "Empty") else panic("there's no empty travel")
  Timeline { rows: table_rows(section).map(line => read_row(line)), empty_travel: number(meters) }
}

fn read_row(line: Str) -> Row {
  [times, path, description] = cells_of(line) else panic("'{line}' isn't a row")
  [start, end] = times.split('-').list() else panic("'{times}' isn't a start and an end")
  (from, to) = match words_of(path) {
    [at, "m"] => (number(at), number(at))
    [first, "m", "->", last, "m"] => (number(first), number(last))
    else => panic("'{path}' isn't a path")
  }

  (activity, load) = read_activity(words_of(description))
  Row { start: seconds(start), end: seconds(end), from, to, activity, load }
}

fn read_activity(words: [Text]) -> (Activity, Text?) {
  space: Text? = if words is [.., "space", name] { name } else { none }
  holding: Text? = if words is [.., "holding", held] { held } else { none }
  match words {
    ["lift", box, "from", ..] => (:lift(space), box)
    ["set", "down", box, "at", ..] => (:set_down(space), box)
    ["carry", box] => (:carry, box)
    ["travel", "empty"] => (:travel_empty, none)
    ["travel", "empty", "to", "park"] => (:travel_to_park, none)
    ["back", "away", "for", ..] => (:back_away, holding)
    ["wait", "for", ..] => (:wait_for_crane, holding)
    ["wait", "to", "lift", box] => (:wait_to_lift(box), none)
    ["park"] => (:park, none)
    else => panic("no crane does {words}")
  }
}

fn read_late_row(line: Str) -> LateRow {
  match words_of(line) {
    [box, "due", _, "delivered", _, "late", "by", lateness] => LateRow {
      box,
      lateness: seconds(lateness),
      ready: none,
    }
    [box, "due", _, "delivered", _, "late", "by", lateness, "ready", ready] => LateRow {
      box,
      lateness: seconds(lateness),
      ready: seconds(ready),
    }
    else => panic("'{line}' isn't a late box")
  }
}

// Only a table's rows are indented.
fn table_rows(section: Str) -> List<Str> { section.lines().filter(line => line.starts_with(" ")) }

// Cells are at least two spaces apart.
fn cells_of(row: Str) -> List<Str> {
  row.split_text("  ").map(cell => cell.trim()).filter(cell => not cell.is_empty())
}

// The words of each line that begins with this one.
fn lines_of(text: Str, first_word: Str) -> List<List<Text>> {
  text.lines().map(line => words_of(line)).filter(words => words.first() == first_word)
}

fn words_of(line: Str) -> List<Text> { line.words().map(word => "{word}") }

fn place(word: Str, length: F64) -> F64 {
  match word {
    "ship" => 0.0
    "truck" => length
    else => number(word)
  }
}

fn number(word: Str) -> F64 { word.to_float() else panic("'{word}' isn't a number") }

fn whole_number(word: Str) -> Int { word.to_int() else panic("'{word}' isn't a whole number") }

fn seconds(time: Str) -> Int {
  match time.split(':').map(part => whole_number(part)) {
    [hour, minute] => hour * 3600 + minute * 60
    [hour, minute, second] => hour * 3600 + minute * 60 + second
    else => panic("'{time}' isn't a time")
  }
}
