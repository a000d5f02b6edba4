// Reads the planner's file, which README.md describes. It refuses any yard that can't be planned.
import unicode
import ./units { Centimeters, ClockTime, HandlingTime, Speed, format_meters, format_time }
import ./yard { Crane, Move, PerCrane, Side, Space, Yard }

// A time that's further than this before one that it should follow was probably meant for the next
// day.
const max_hours_before = 12

// A mistake in the file. It has no line number if something is missing.
pub data Mistake { line_number: Int?, message: Text }

// A line that isn't blank, without its comment.
type Line { number: Int, words: List<Str> }

// A name as it's compared, by one of the two ways to pair capitals with small letters.
type NameKey = usual(Text) | turkish(Text)

table Keyword | usage: Str {
  block       | "block METERS gap METERS"
  start       | "start TIME"
  sea         | "sea at PLACE empty SPEED loaded SPEED lift SECONDS set SECONDS"
  land        | "land at PLACE empty SPEED loaded SPEED lift SECONDS set SECONDS"
  space       | "space NAME at METERS"
  move        | "move BOX from PLACE [ready TIME] to PLACE [ready TIME] due TIME"
  park        | "park sea|land at PLACE"
}

pub fn parse(text: Str) -> Yard {
  claim if succeeds { result.is_plannable() and has_unique_boxes(result.moves) }
  claim if succeeds { has_unique_spaces(result.spaces) }
  claim if succeeds { has_no_wrong_day(result.moves, result.start) }

  lines = split_lines(text)
  (length, gap) = parse_block(required_line(lines, :block))
  start = if optional_line(lines, :start) is some(line) { parse_start(line) } else { 0 }
  sea = parse_crane(required_line(lines, :sea), :sea, length)
  land_line = required_line(lines, :land)
  land = parse_crane(land_line, :land, length)
  if land.home - sea.home < gap {
    fail land_line.mistake(
      "the land crane has to start at least {format_meters(gap)} past the sea crane"
    )
  }

  var yard = Yard { length, gap, start, cranes: PerCrane { sea, land }, spaces: [], moves: [] }
  parking = parse_parking(lines, yard)
  yard.cranes.sea.parking = parking.sea
  yard.cranes.land.parking = parking.land
  yard.spaces = parse_spaces(lines, yard)
  yard.moves = parse_moves(lines, yard)
  yard
}

spec fn has_unique_boxes(moves: [Move]) -> Bool {
  every j in 0..moves.size {
    every i in 0..j { are_different(moves[i].box, moves[j].box) }
  }
}

spec fn has_unique_spaces(spaces: [Space]) -> Bool {
  every j in 0..spaces.size {
    every i in 0..j { are_different(spaces[i].name, spaces[j].name) }
  }
}

spec fn are_different(first: Str, second: Str) -> Bool {
  first != second and every key in name_keys(first) { not name_keys(second).has(key) }
}

spec fn has_no_wrong_day(moves: [Move], start: ClockTime) -> Bool {
  every move in moves { is_on_right_day(move, start) }
}

spec fn is_on_right_day(move: Move, start: ClockTime) -> Bool {
  limit = max_hours_before * 3600
  start - move.due <= limit and every time in [move.from_ready, move.to_ready] {
    if time is some(ready) { start - ready <= limit and ready - move.due <= limit }
  }
}

fn split_lines(text: Str) -> List<Line> {
  var lines = List<Line>()
  for index, content in lines_as_shown(text.trim_prefix("\u{feff}")) {
    line = Line { number: index + 1, words: content.cut('#').0.words().list() }
    first = line.words.first() else continue
    if Keyword.from_name(first) is none {
      fail line.mistake(
        "expected block, start, sea, land, space, move or park, but found '{first}'"
      )
    }

    lines.push(line)
  }

  lines
}

// An editor may show any of these as the end of a line, so a comment mustn't run on past one.
fn lines_as_shown(text: Str) -> List<Str> {
  text.lines().flat_map(
    line => unicode.split_where(line, c => c is '\r' | '\u{85}' | '\u{2028}' | '\u{2029}')
  )
}

fn optional_line(lines: [Line], keyword: Keyword) -> Line? {
  found = lines.filter(line => line.begins_with(keyword))
  if found.size > 1 {
    fail found[1].mistake("there's already a {keyword.name} line")
  }

  found.first()
}

fn required_line(lines: [Line], keyword: Keyword) -> Line {
  optional_line(lines, keyword)
    else fail Mistake { line_number: none, message: "a line is missing: {keyword.usage}" }
}

fn parse_block(line: Line) -> (Centimeters, Centimeters) {
  [_, length_word, "gap", gap_word] = line.words else fail line.misshapen(:block)
  length = line.meters(length_word)
  gap = line.meters(gap_word)
  if gap == 0 or gap > length {
    fail line.mistake("the gap has to be more than 0, and no more than the block's length")
  }

  (length, gap)
}

fn parse_start(line: Line) -> ClockTime {
  [_, time] = line.words else fail line.misshapen(:start)
  line.time(time)
}

fn parse_crane(line: Line, keyword: Keyword, length: Centimeters) -> Crane {
  [_, "at", home, "empty", empty, "loaded", loaded, "lift", lift, "set", set_down] =
    line.words else fail line.misshapen(keyword)
  Crane {
    home: line.place(home, length),
    empty_speed: line.speed(empty),
    loaded_speed: line.speed(loaded),
    lift_time: line.handling_time(lift),
    set_down_time: line.handling_time(set_down),
  }
}

fn parse_parking(lines: [Line], yard: Yard) -> PerCrane<Centimeters?> {
  proved require yard.has_valid_block()
  claim if succeeds { yard.has_valid_parking(result.sea, result.land) }

  var parking: PerCrane<Centimeters?> = PerCrane { sea: none, land: none }
  for line in lines {
    if not line.begins_with(:park) { continue }
    [_, name, "at", place] = line.words else fail line.misshapen(:park)
    side = Side.from_name(name) else fail line.misshapen(:park)
    if parking.of(side) is not none {
      fail line.mistake("there's already a park line for the {name} crane")
    }

    position = line.place(place, yard.length)
    if not yard.reaches(side, position) {
      fail line.mistake("the {name} crane can't reach {format_meters(position)} and keep the gap")
    }

    parking.of(side) = position
    if parking.sea is some(sea) and parking.land is some(land) and land - sea < yard.gap {
      fail line.mistake(
        "the land crane has to park at least {format_meters(yard.gap)} past the sea crane"
      )
    }
  }

  parking
}

fn parse_spaces(lines: [Line], yard: Yard) -> List<Space> {
  claim if succeeds { yard.has_valid_spaces(result) and has_unique_spaces(result) }

  var spaces = List<Space>(), names = Set<NameKey>()
  for line in lines {
    invariant every space in spaces {
      every key in name_keys(space.name) { names.has(key) }
    }

    if not line.begins_with(:space) { continue }
    [_, name, "at", meters] = line.words else fail line.misshapen(:space)
    position = line.meters(meters)
    keys = name_keys(name)
    if keys.any(key => names.has(key)) {
      fail line.mistake("there's already a space named {name_as_shown(name)}")
    }

    if Side.all.find_where(side => not yard.reaches(side, position)) is some(at) {
      fail line.mistake("the {Side.all[at].name} crane can't reach space {name}")
    }

    names.extend(keys)
    spaces.push(Space { name, position })
  }

  spaces
}

fn parse_moves(lines: [Line], yard: Yard) -> List<Move> {
  claim if succeeds {
    has_unique_boxes(result) and every move in result { yard.is_possible(move) }
  }

  claim if succeeds { has_no_wrong_day(result, yard.start) }

  var moves = List<Move>(), boxes = Set<NameKey>()
  for line in lines {
    invariant every move in moves { yard.is_possible(move) }
    invariant every move in moves {
      every key in name_keys(move.box) { boxes.has(key) }
    }

    if not line.begins_with(:move) { continue }
    move = parse_move(line, yard.length)
    box = move.box
    keys = name_keys(box)
    if keys.any(key => boxes.has(key)) {
      fail line.mistake("{name_as_shown(box)} already has a move")
    }

    for position in [move.from, move.to] {
      if not Side.all.any(side => yard.reaches(side, position)) {
        fail line.mistake("neither crane can reach {format_meters(position)} and keep the gap")
      }
    }

    if yard.needs_handover(move) and yard.spaces.is_empty() {
      fail line.mistake("{box} needs both cranes, but there's no space to hand it over")
    }

    check_days(line, move, yard.start)
    boxes.extend(keys)
    moves.push(move)
  }

  moves
}

fn parse_move(line: Line, length: Centimeters) -> Move {
  [_, box, "from", from, ..] = line.words else fail line.misshapen(:move)
  (from_ready, rest) = split_ready(line.words[4..])
  ["to", to, ..] = rest else fail line.misshapen(:move)
  (to_ready, ["due", due]) = split_ready(rest[2..]) else fail line.misshapen(:move)
  Move {
    box,
    from: line.place(from, length),
    from_ready: from_ready.map(word => line.time(word)),
    to: line.place(to, length),
    to_ready: to_ready.map(word => line.time(word)),
    due: line.time(due),
  }
}

// The TIME, if the words begin with `ready TIME`, and the rest of them.
fn split_ready(words: [Str]) -> (Str?, [Str]) {
  if words is ["ready", time, ..] { (time, words[2..]) } else { (none, words) }
}

fn check_days(line: Line, move: Move, start: ClockTime) {
  claim succeeds == is_on_right_day(move, start)

  line.check_day("due", move.due, "the start", start)
  if move.from_ready is some(ready) { line.check_day("ready", ready, "the start", start) }
  if move.to_ready is some(ready) { line.check_day("ready", ready, "the start", start) }
  if move.last_ready() is some(ready) { line.check_day("due", move.due, "its ready time", ready) }
}

fn Line.check_day(self, name: Str, time: ClockTime, other_name: Str, other: ClockTime) {
  if other - time > max_hours_before * 3600 {
    fail @mistake(
      "{name} {format_time(time)} is more than {max_hours_before} hours before {other_name}; "
        + "after midnight, keep counting, so that 01:30 is 25:30"
    )
  }
}

// Two names are the same if they share a key. It takes two, because I is the capital of i in most
// alphabets, but in Turkish the capital of i is İ, and I is that of ı.
fn name_keys(name: Str) -> [NameKey; 2] {
  shown = name_as_shown(name)
  [:usual(fold_case(shown)), :turkish(fold_case(shown.replace("I", "ı").replace("İ", "i")))]
}

// Accents are split off first, since some accented letters have no capital that's one character.
// Unicode would fold the accent in ᾳ to the letter ι, so that one is left alone.
fn fold_case(name: Str) -> Text {
  var folded = ""
  for c in unicode.nfd(name).chars {
    folded.push_char(if c == '\u{345}' { c } else { unicode.fold_char(c) })
  }

  folded
}

// The name without anything that nobody can see, and with its accents encoded in one way.
fn name_as_shown(name: Str) -> Text {
  var shown = ""
  for c in name.chars {
    if unicode.is_printable(c) and not unicode.is_default_ignorable(c) { shown.push_char(c) }
  }

  unicode.nfc(shown)
}

fn Line.begins_with(self, keyword: Keyword) -> Bool { @words[0] == keyword.name }

fn Line.mistake(self, message: Str) -> Mistake { Mistake { line_number: @number, message } }

fn Line.misshapen(self, keyword: Keyword) -> Mistake { @mistake("expected: {keyword.usage}") }

fn Line.meters(self, word: Str) -> Centimeters {
  units.parse_meters(word)
    else fail @mistake("'{word}' isn't a distance from 0 to 10000 meters, with up to 2 decimals")
}

fn Line.place(self, word: Str, length: Centimeters) -> Centimeters {
  if word == "ship" { return 0 }
  if word == "truck" { return length }
  if units.parse_meters(word) is some(position) and position <= length { return position }
  fail @mistake(
    "'{word}' isn't ship, truck or a place from 0 to {format_meters(length)}, with up to 2 decimals"
  )
}

fn Line.speed(self, word: Str) -> Speed {
  units.parse_speed(word)
    else fail @mistake("'{word}' isn't a speed from 0.01 to 100 m/s, with up to 2 decimals")
}

fn Line.handling_time(self, word: Str) -> HandlingTime {
  units.parse_handling_time(word)
    else fail @mistake("'{word}' isn't a whole number of seconds from 1 to 86400")
}

fn Line.time(self, word: Str) -> ClockTime {
  units.parse_time(word) else fail @mistake("'{word}' isn't a time such as 08:30 or 25:10:30")
}
