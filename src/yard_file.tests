const sample = """
  block 300 gap 30  # meters
  start 08:00

  sea at ship empty 4 loaded 2.5 lift 20 set 15
  land at 290 empty 5 loaded 3 lift 25 set 10
  space H1 at 150
  move A from ship to truck due 08:05:30
  """

// The line number and message for the sample, after one piece of it is replaced.
fn mistake_after(piece: Str, replacement: Str) -> Text {
  _ = parse(sample.replace(piece, replacement)) catch e {
    return "{e.line_number else 0}: {e.message}"
  }

  "accepted"
}

test "every field is read" {
  expect parse(sample) == Yard {
    length: 30_000,
    gap: 3000,
    start: 28_800,
    cranes: PerCrane {
      sea: Crane { home: 0, empty_speed: 400, loaded_speed: 250, lift_time: 20, set_down_time: 15 },
      land: Crane {
        home: 29_000,
        empty_speed: 500,
        loaded_speed: 300,
        lift_time: 25,
        set_down_time: 10,
      },
    },
    spaces: [Space { name: "H1", position: 15_000 }],
    moves: [Move { box: "A", from: 0, to: 30_000, due: 29_130 }],
  }
}

test "lines may come in any order, with CR LF and a byte-order mark" {
  expect parse("\u{feff}" + sample.lines().reversed().join("\r\n")) == parse(sample)
}

test "a comment ends at a lone CR" {
  export = "# today's moves\rmove B from 1 to 2 due 9:00\r"
  expect parse("{sample}\n{export}").moves.size == 2
}

table Ending          | text: Str {
  lf                  | "\n"
  cr_lf               | "\r\n"
  cr                  | "\r"
  next_line           | "\u{85}"
  line_separator      | "\u{2028}"
  paragraph_separator | "\u{2029}"
}

test "every line is read and counted, however the lines end" (lines: List<(Bool, Ending)>) {
  var text = "{sample}\n", boxes: List<Text> = ["A"]
  for index, (is_move, ending) in lines {
    if is_move {
      text += "move B{index} from 1 to 2 due 9:00 "
      boxes.push("B{index}")
    }

    text += "# a comment{ending.text}"
  }

  expect parse(text).moves.map(move => move.box) == boxes
  expect parse(text + "oops") fails Mistake { line_number: 8 + lines.size, .. }
}

expect parse(sample.replace("start 08:00", "")).start == 0

const misshapen_move =
  "7: expected: move BOX from PLACE [ready TIME] to PLACE [ready TIME] due TIME"

test "a line that's missing, repeated or misshapen is refused" {
  expect mistake_after("block", "#") == "0: a line is missing: block METERS gap METERS"
  expect mistake_after("land", "sea") == "5: there's already a sea line"
  expect mistake_after(" due", "") == misshapen_move
  expect mistake_after(" gap", "") == "1: expected: block METERS gap METERS"
  expect mistake_after("08:00", "08:00 am") == "2: expected: start TIME"
  expect mistake_after(" set 10", "").starts_with("5: expected: land at PLACE empty SPEED")
  expect mistake_after("H1 ", "") == "6: expected: space NAME at METERS"
  expect mistake_after("space", "spot")
    == "6: expected block, start, sea, land, space, move or park, but found 'spot'"
}

test "a number that's out of range is refused" {
  expect mistake_after("gap 30", each("gap 0", "gap 301")).starts_with("1: the gap has to be")
  expect mistake_after("300", "10001").starts_with("1: '10001' isn't a distance")
  expect mistake_after("2.5", "0").starts_with("4: '0' isn't a speed")
  expect mistake_after("lift 25", "lift 0").starts_with("5: '0' isn't a whole number of seconds")
  expect mistake_after("truck", "300.01").starts_with("7: '300.01' isn't ship, truck or a place")
  expect mistake_after("08:05:30", "soon").starts_with("7: 'soon' isn't a time")
}

test "the cranes have to start in order, and the gap apart" {
  expect mistake_after("at 290", "at 30") == "accepted"
  message = "5: the land crane has to start at least 30 m past the sea crane"
  expect mistake_after("at 290", "at 29.99") == message
  expect mistake_after("at ship", "at truck") == message
}

test "both cranes have to reach a space" {
  expect mistake_after("150", each("30", "270")) == "accepted"
  expect mistake_after("150", "29.99") == "6: the land crane can't reach space H1"
  expect mistake_after("150", "270.01") == "6: the sea crane can't reach space H1"
}

test "either crane, or both, may have a park line, anywhere in the file" {
  (sea_line, sea) =
    each(("", none), ("park sea at ship", some(0)), ("park sea at 20.5", some(2050)))
  (land_line, land) = each(("", none), ("park land at truck", some(30_000)))
  cranes = parse("{land_line}\n{sample}\n{sea_line}").cranes
  expect cranes.sea.parking == sea and cranes.land.parking == land
}

test "a park line that's misshapen is refused" {
  line =
    each("park", "park sea", "park sea 20", "park sea to 20", "park Sea at 2", "park sea at 2 m")
  expect mistake_after("start 08:00", line) == "2: expected: park sea|land at PLACE"
}

test "a crane has one park line at most" {
  side = each("sea", "land")
  expect mistake_after("start 08:00", "park {side} at 90\npark {side} at 100")
    == "3: there's already a park line for the {side} crane"
}

test "a crane has to reach its parking place" {
  expect mistake_after("start 08:00", each("park sea at 270", "park land at 30")) == "accepted"
  expect mistake_after("start 08:00", "park sea at 270.01")
    == "2: the sea crane can't reach 270.01 m and keep the gap"
  expect mistake_after("start 08:00", "park land at 29.99")
    == "2: the land crane can't reach 29.99 m and keep the gap"
}

test "the cranes have to park in order, and the gap apart" {
  land = each("130", "129.99", "100", "70")
  var lines = ["park sea at 100", "park land at {land}"]
  if each(false, true) { lines.reverse() }
  message = "3: the land crane has to park at least 30 m past the sea crane"
  expect mistake_after("start 08:00", lines.join("\n"))
    == if land == "130" { "accepted" } else { message }
}

test "a move that can't be done is refused" {
  expect mistake_after("space", "#")
    == "7: A needs both cranes, but there's no space to hand it over"
  narrow = sample.replace("gap 30", "gap 200").replace("space", "#").replace("truck", "150")
  expect parse(narrow) fails Mistake {
    line_number: 7,
    message: "neither crane can reach 150 m and keep the gap",
  }
}

test "a file is refused just if a box is due over 12 hours before its start, on any day" {
  start = each(0, 43_200, 43_201, 86_100, 87_000, 172_500, 35_999_999)
  overdue = each(-86_400, 0, 1, 43_199, 43_200, 43_201, 86_400, 90_000, start)
  due = ClockTime.of(start - overdue) else return
  var lines = List.filled_by(3, box => "move B{box} from 1 to 2 due {format_time(start)}")
  move_at = each(0..3)
  lines[move_at] = "move A from 1 to 2 due {format_time(due)}"
  start_at = each(0..=3)
  lines.insert(start_at, "start {format_time(start)}")
  text = lines.join("\n") + "\n" + sample.replace("start", "#").replace("move", "#")
  if overdue <= 43_200 {
    expect parse(text).moves[move_at].due == due
  } else {
    lines_above = if start_at <= move_at { move_at + 1 } else { move_at }
    expect parse(text) fails Mistake { line_number: lines_above + 1, .. }
  }
}

test "either place, or both, may have a ready time" {
  from_ready: ClockTime? = each(none, 27_000)
  to_ready: ClockTime? = each(none, 32_401)
  from = if from_ready is none { "ship" } else { "ship ready 7:30" }
  to = if to_ready is none { "truck" } else { "truck ready 9:00:01" }
  expect parse(sample.replace("A from ship to truck", "ready from {from} to {to}")).moves
    == [Move { box: "ready", from: 0, to: 30_000, due: 29_130, from_ready, to_ready }]
}

test "a ready time that's misplaced or isn't a time is refused" {
  expect mistake_after(
    "ship to truck due 08:05:30",
    each(
      "ship ready to truck due 9:00",
      "ship to truck ready due 9:00",
      "ship to truck ready 9:00",
      "ship to truck due 9:00 ready 9:00",
      "ready 9:00 ship to truck due 9:00",
      "ship ready 9:00 ready 9:00 to truck due 9:00",
      "ship READY 9:00 to truck due 9:00",
      "ship ready soon to truck",
    ),
  ) == misshapen_move
  expect mistake_after("ship to truck", each("0 ready soon to 9", "0 to 9 ready soon"))
    .starts_with("7: 'soon' isn't a time")
}

// The start of the message for a move with these times, in a file that starts at 24:00.
fn day_mistake(from_ready: Str, to_ready: Str, due: Str) -> Text {
  move = "move A from 1 ready {from_ready} to 2 ready {to_ready} due {due}"
  _ = parse(sample.replace("move", "#").replace("08:00", "24:00") + "\n{move}") catch e {
    return e.message.cut(';').0
  }

  "accepted"
}

test "a ready time may be up to 12 hours before the start, or after the due time" {
  expect day_mistake(each("12:00", "37:00"), each("12:00", "37:00"), "25:00") == "accepted"
  (from, to) = each(("11:59:59", "24:00"), ("24:00", "11:59:59"))
  expect day_mistake(from, to, "25:00") == "ready 11:59:59 is more than 12 hours before the start"
  (late_from, late_to) = each(("37:00:01", "24:00"), ("24:00", "37:00:01"))
  expect day_mistake(late_from, late_to, "25:00")
    == "due 25:00:00 is more than 12 hours before its ready time"
}

test "of several times from the wrong day, the due time is compared with the start first" {
  expect day_mistake("1:00", "40:00", "2:00")
    .starts_with("due 02:00:00 is more than 12 hours before the")
  expect day_mistake("40:00", "1:00", "25:00").starts_with("ready 01:00:00")
  expect day_mistake("2:00", "1:00", "25:00").starts_with("ready 02:00:00")
}

test "a name can't be used twice" {
  expect mistake_after("start 08:00", "space H1 at 99") == "6: there's already a space named H1"
  expect mistake_after("start 08:00", "move A from 1 to 2 due 9:00") == "7: A already has a move"
}

test "a no-break space after its name doesn't let a box have two moves" {
  expect mistake_after("start 08:00", "move A\u{a0} from 1 to 2 due 9:00")
    == "7: A already has a move"
}

// Spaces, format characters, fillers and control characters, none of which a reader can make out.
const unseen: List<Text> = [
  "",
  "\u{a0}",
  "\u{2009}",
  "\u{3000}",
  "\u{ad}",
  "\u{200b}",
  "\u{200e}",
  "\u{feff}",
  "\u{3164}",
  "\u{1}",
  "\u{7f}",
]

// Expects two boxes, or two spaces, to be refused in either order just if the names are the same.
fn check_names(first: Str, second: Str, are_same: Bool) {
  for (keyword, rest) in [("move", "from 1 to 2 due 9:00"), ("space", "at 99")] {
    for (earlier, later) in [(first, second), (second, first)] {
      text = "{sample}\n{keyword} {earlier} {rest}\n{keyword} {later} {rest}"
      if are_same {
        expect parse(text) fails Mistake { line_number: 9, .. }
      } else {
        expect parse(text) succeeds
      }
    }
  }
}

test "two names are refused just if they read the same, whatever their capitals" {
  letter = each("\u{c5}", "A\u{30a}", "\u{e5}", "a\u{30a}", "A", "a")  // Four have a ring above.
  extra = each(unseen)
  name = each("{extra}{letter}1", "{letter}{extra}1", "{letter}1{extra}")
  check_names("\u{c5}1", name, are_same: letter is not "A" | "a")
}

test "every letter of every alphabet is the same as its capital, however it's encoded" {
  for code in 0..=0x10ffff {
    c = Char.of(u32(code)) else continue
    if c == '\u{345}' { continue }  // This is the accent in ᾳ, and not a letter.
    for other in [unicode.upper_char(c), unicode.lower_char(c), unicode.title_char(c)] {
      if other == c { continue }
      check_names("{c}2", "{other}2", are_same: true)
      check_names("{c}2", unicode.nfd("{other}2"), are_same: true)
    }
  }
}

test "capitals are matched in whole words, where a letter has several forms" {
  (first, second) = each(
    ("ΟΔΟΣ", "οδος"),
    ("STRAẞE", "straße"),
    ("J\u{30c}", "ǰ"),  // Only the small letter has a character of its own.
    ("İ", "i\u{307}"),
    ("KIRIKKALE-İÎ", "kırıkkale-iî"),  // In Turkish, the capitals of ı and i are I and İ.
  )
  check_names(first, second, are_same: true)
}

test "names with different letters or accents aren't the same" {
  (first, second) = each(
    ("STRASSE", "straße"),
    ("FF", "ﬀ"),
    ("É", "e"),
    ("É", "è"),
    ("ᾳ", "αι"),
    ("ı", "i"),
    ("İ", "I"),
    ("İ", "ı"),
    ("ıI", "Iİ"),
  )
  check_names(first, second, are_same: false)
}

test "a box may have a space's name" {
  expect mistake_after("move A", each("move H1", "move h1")) == "accepted"
}

test "keywords, ship and truck are in lower case only" {
  word =
    each("block", "gap", "start", "sea", "land", "space", "move", "from", "due", "ship", "truck")
  expect mistake_after(word, word.upper_ascii()) != "accepted"
}

// The sea crane reaches 0 to 4 m less the gap, and the land crane from the gap to 4 m.
test "in a small block with no space, a move is accepted just if one crane reaches both its ends" {
  gap = each(1..=4)
  from = each(0..=4)
  to = each(0..=4)
  pace = "empty 1 loaded 1 lift 1 set 1"
  text = "block 4 gap {gap}\nsea at 0 {pace}\nland at 4 {pace}\nmove A from {from} to {to} due 0:00"
  if max(from, to) <= 4 - gap or min(from, to) >= gap {
    expect parse(text) succeeds
  } else {
    expect parse(text) fails Mistake { line_number: 4, .. }
  }
}
