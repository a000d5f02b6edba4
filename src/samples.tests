// Yards and legs that several modules' tests share.
import ./plan { Action, Leg }
import ./yard { Side, Yard }
import ./yard_file

// A block of 100 m with a gap of 10 m and a space in the middle. The cranes start at its ends,
// travel at 2 m/s or at 1 m/s with a box, and take 10 s to lift it or set it down.
pub fn small_yard(moves: Str) -> Yard {
  block = """
    block 100 gap 10
    sea at ship empty 2 loaded 1 lift 10 set 10
    land at truck empty 2 loaded 1 lift 10 set 10
    space H at 50
    """
  yard_file.parse("{block}\n{moves}")
}

// One leg of a timeline that's written by hand: what the crane does, until when, where that leaves
// it in meters, and the box that it holds.
pub type Step = (Action, Int, Int, Int?)

pub fn timeline(yard: Yard, crane: Side, steps: [Step]) -> List<Leg> {
  var legs = List<Leg>(), start: Int = yard.start, from = yard.cranes.of(crane).home
  for (action, end, meters, load) in steps {
    legs.push(Leg { crane, action, start, end, from, to: meters * 100, load })
    start = end
    from = meters * 100
  }

  legs
}
