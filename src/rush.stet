// Finds where a rush is likely to end: at a due time after which all the other moves can wait.
must only panic explicitly

import ./units { ClockTime }
import ./yard { Move, Yard }

// `lull` is for how many seconds after `due` the later moves could still be left alone.
data End { due: ClockTime, lull: Int }

// Of the ends from `earliest` on, the first whose lull is over half the longest. So any rush inside
// this one has at most half the lull, and few of them can be nested.
pub fn likely_end(yard: Yard, earliest: Size) -> ClockTime? {
  claim if result is some(time) {
    time >= earliest
      and (any move in yard.moves { move.due == time })
      and any move in yard.moves { move.due > time }
  }

  moves = yard.moves.sorted_by(move => move.due)
  var ends = List<End>(), latest_start = Int.max_value()
  for at in reverse 1..moves.size {
    // This is hopeful. The two cranes share the work equally, and never travel empty.
    latest_start = min(latest_start, moves[at].due) - least_time(yard, moves[at]) / 2
    if latest_start <= earliest { break }
    due = moves[at - 1].due
    if earliest <= due < latest_start { ends.push(End { due, lull: latest_start - due }) }
  }

  longest = try ends.map(end => end.lull).max()
  ends.last_where(end => end.lull > longest / 2)?.due
}

// The seconds that the quicker crane needs, from the start of the lift to the end of the set-down.
fn least_time(yard: Yard, move: Move) -> Int {
  claim result >= 0

  sea = yard.cranes.sea
  land = yard.cranes.land
  min(
    sea.time_to_bring(move.from, move.to) + sea.set_down_time,
    land.time_to_bring(move.from, move.to) + land.set_down_time,
  )
}
