// Distances, speeds and times, and how people write them. All of them are whole numbers inside the
// program, so that nothing about safety depends on rounding.

// The limits are far beyond any real yard. They keep the arithmetic from overflowing.
pub type Centimeters = Int where 0 <= it <= 1_000_000
pub type Speed = Int where 1 <= it <= 10_000            // In centimeters per second.
pub type HandlingTime = Int where 1 <= it <= 86_400     // In seconds.
pub type ClockTime = Int where 0 <= it < 10_000 * 3600  // In seconds after the first midnight.

// In seconds. It grows with the square of the number of moves, so a few million can fill an Int.
pub type TotalLateness = i128

type Meters = Decimal(2)

pub fn parse_meters(text: Str) -> Centimeters? { Centimeters.of((try Meters.read(text)).units) }

pub fn parse_speed(text: Str) -> Speed? { Speed.of((try Meters.read(text)).units) }

pub fn parse_handling_time(text: Str) -> HandlingTime? { HandlingTime.of(try text.to_int()) }

// Reads HH:MM or HH:MM:SS. The hours go on past 23 for later days.
pub fn parse_time(text: Str) -> ClockTime? {
  match text.split(':').list() {
    [hours, minutes] => time_of(hours, minutes, "00")
    [hours, minutes, seconds] => time_of(hours, minutes, seconds)
    else => none
  }
}

fn time_of(hours: Str, minutes: Str, seconds: Str) -> ClockTime? {
  hour = try u16.of(try hours.parse_digits(10))
  ClockTime.of(Int(hour) * 3600 + (try sixtieths(minutes)) * 60 + (try sixtieths(seconds)))
}

fn sixtieths(digits: Str) -> Int? {
  number = try digits.parse_digits(10)
  if digits.size == 2 and number < 60 { Int(number) } else { none }
}

pub fn format_meters(centimeters: Int) -> Text {
  "{Meters.units(centimeters).text().without_trailing_zeros()} m"
}

// Writes a time of day or a length of time as HH:MM:SS.
pub fn format_time(seconds: i128) -> Text {
  "{two_digits(seconds / 3600)}:{two_digits(seconds / 60 % 60)}:{two_digits(seconds % 60)}"
}

fn two_digits(number: i128) -> Text {
  if number < 10 { "0{number}" } else { "{number}" }
}
