// Says which of two plans is better, and which of two schedules the search should prefer.
import ./dispatch { Dispatcher }
import ./plan { long_wait }
import ./schedule { Schedule }
import ./track { Track }
import ./units { TotalLateness }
import ./yard { PerCrane, Side, Yard }

// The owner's ranking of plans. Lower is better, and the fields are compared in this order.
pub data Cost { lateness: TotalLateness, finish: Int, empty_travel: Int }

pub Cost is Ordered

// What keeps the search from saving empty travel by putting work off until after a wait to lift.
// It's no part of a finished plan's cost.
pub data Delays {
  lifts_held_up: Int = 0,

  // When the crane that's done first is done, if more moves follow the schedule. That crane could
  // put work off with no effect on the finish, but would take the time from those moves.
  first_finish: Int = 0,
}

pub data Forecast { cost: Cost, delays: Delays = Delays {} }

// The search prefers the lower. Delays count for less than the finish, but more than empty travel.
pub fn Forecast.rank(self) -> (TotalLateness, Int, Int, Int, Int) {
  (@cost.lateness, @cost.finish, @delays.lifts_held_up, @delays.first_finish, @cost.empty_travel)
}

// Neither crane has any moves but those in the schedule.
pub const no_more = PerCrane { sea: false, land: false }

// How the plan would turn out with this schedule for the rest of it, or none if it would deadlock.
// `now` says how things stand, and `has_more` which cranes have other moves to follow.
pub fn forecast(
  yard: Yard,
  now: Dispatcher,
  schedule: Schedule,
  has_more: PerCrane<Bool> = no_more,
) -> Forecast? {
  proved require yard.is_plannable() and now.is_ready(yard, schedule)
  claim (result is not none) == now.can_complete(schedule)

  is_last = has_more == no_more
  trial = try if is_last and yard.has_parking() {
    now.trial_with_parking(yard, schedule)
  } else {
    now.trial(yard, schedule)
  }

  cost = Cost {
    lateness: trial.lateness,
    finish: trial.track.finish_time(),
    empty_travel: trial.track.empty_travel + distance_to_park(yard, trial.track, has_more),
  }

  // With no ready times, the search goes by the cost alone. That changes the plan.
  if not now.has_ready_times { return Forecast { cost } }
  delays = Delays {
    lifts_held_up: lifts_held_up(yard, trial.track, since: now.track),
    first_finish: if is_last {
      0
    } else {
      min(trial.track.cranes.sea.time, trial.track.cranes.land.time)
    },
  }

  Forecast { cost, delays }
}

// How far the cranes that have no more moves are from their parking places. One of them may be done
// many rounds before the other, when it's too soon to time its trip.
fn distance_to_park(yard: Yard, track: Track, has_more: PerCrane<Bool>) -> Int {
  Side.all.sum(side => if not has_more.of(side) and yard.cranes.of(side).parking is some(place) {
    (place - track.cranes.of(side).position).abs()
  } else {
    0
  })
}

// How many lifts come after a long wait for the other crane, though their moves had long been
// ready.
fn lifts_held_up(yard: Yard, track: Track, since: Track) -> Int {
  var count = 0
  for side in Side.all {
    var cutoff: Int? = none
    for leg in track.timelines.of(side) {
      if leg.start < since.cranes.of(side).time { continue }
      if leg.is_long_wait() { cutoff = leg.end - long_wait }
      if cutoff is some(time) and leg.action is :lift(_) and leg.load is some(box) {
        move = yard.moves.get(box) else panic("a crane lifts only the yard's boxes")
        if (move.last_ready() else yard.start) <= time { count += 1 }
      }
    }
  }

  count
}
