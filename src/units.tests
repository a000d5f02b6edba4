test "meters are read to the centimeter" {
  expect parse_meters("0") == 0
  expect parse_meters("12.5") == 1250
  expect parse_meters("10000") == 1_000_000
  expect parse_meters(each("", "-1", "0.001", "10000.01", "12m", "99999999999999999999")) is none
}

test "a speed or a handling time can't be zero" {
  expect parse_speed("0.01") == 1
  expect parse_speed(each("0", "100.01")) is none
  expect parse_handling_time("25") == 25
  expect parse_handling_time(each("0", "2.5", "86401")) is none
}

test "times may leave out the seconds, and run past midnight" {
  expect parse_time("8:05") == 29_100
  expect parse_time("25:00:01") == 90_001
  expect parse_time(each("8", "8:5", "8:60", "8:00:60", "-1:00", ":00", "1:00:00:00")) is none
  expect parse_time(each("10000:00", "18446744073709551615:00")) is none
}

expect format_meters(1250) == "12.5 m" and format_meters(10_000) == "100 m"
expect format_meters(0) == "0 m" and format_time(29_101) == "08:05:01"

test "what's written reads back" (time: ClockTime, distance: Centimeters) {
  expect parse_time(format_time(time)) == time
  expect parse_meters(format_meters(distance).trim_suffix(" m")) == distance
}
