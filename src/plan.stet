// A plan says what each crane is doing at every moment.
import ./units { Centimeters }
import ./yard { PerCrane, Place, Side }

// In seconds. A crane shouldn't wait this long for the other with a box that it has just lifted, or
// while it has work that's ready.
pub const long_wait = 600

pub type Action =
  | travel             // On the way to a lift or a set-down.
  | travel_to_park     // On the way to its parking place, for good.
  | back_away          // Making room for the other crane.
  | wait               // Held up by the other crane.
  | wait_to_lift(Int)  // Held back by a ready time of this box's.
  | park               // Nothing is left to do.
  | lift(Place)
  | set_down(Place)

// One line of a timeline. The crane goes from `from` to `to` at a steady speed, or stands still if
// they're the same. Times are in seconds.
pub data Leg {
  crane: Side,
  action: Action,
  start: Int,
  end: Int,
  from: Centimeters,
  to: Centimeters,
  load: Int?,  // The box that's on the crane, which includes while it's lifted and set down.
}

pub fn Leg.duration(self) -> Int { @end - @start }

pub fn Leg.distance(self) -> Int { (@to - @from).abs() }

pub fn Leg.is_long_wait(self) -> Bool { @action is :wait and @duration() >= long_wait }

// The crane stands idle, and not because of a ready time.
pub fn Leg.is_stalled(self) -> Bool {
  @from == @to and @action is not :lift(_) | :set_down(_) | :wait_to_lift(_)
}

// Both timelines run from the yard's start to `finish`.
pub data Plan { timelines: PerCrane<List<Leg>>, finish: Int }

// Both cranes' legs, in order of their starts.
pub fn Plan.legs(self) -> List<Leg> {
  claim is_permutation(result, @timelines.sea + @timelines.land)
  claim every i in 1..result.size { result[i - 1].start <= result[i].start }

  (@timelines.sea + @timelines.land).sorted_by(leg => leg.start)
}
