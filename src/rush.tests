import ./samples { small_yard }

// Each move takes 20 s, so the two cranes might do one in 10.
fn end_among(dues: [Str], earliest: Size = 0) -> ClockTime? {
  moves = List.filled_by(dues.size, box => "move B{box} from 0 to 0 due {dues[box]}")
  likely_end(small_yard(moves.join("\n")), earliest)
}

test "a rush can't end unless there are later moves, with time for all of them" {
  expect end_among([]) is none
  expect end_among(["1:00", "1:00"]) is none
  expect end_among(["1:00:20", "1:00", "1:00:20"]) is none
  expect end_among(["1:00:21", "1:00", "1:00:21"]) == 3600
}

test "a rush ends at the first lull that's over half the longest" {
  expect end_among(["1:00", "2:00:10", "4:00:20"]) == 2 * 3600 + 10
  expect end_among(["1:00", "2:00:11", "4:00:21"]) == 3600
}

test "an earlier end is passed over, however long its lull" {
  expect end_among(["1:00", "9:00", "9:05"], 3600) == 3600
  expect end_among(["1:00", "9:00", "9:05"], 3601) == 9 * 3600
}
