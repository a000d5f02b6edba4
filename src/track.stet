// Builds the two timelines a leg at a time, and works out how long each trip has to wait.
//
// The timelines may end at different times. The track keeps one thing true: the cranes stay apart
// throughout, even if each stands forever where its timeline ends. So a crane can always wait where
// it is or move toward its own end of the block, and it can go anywhere that the other crane has
// left clear. That's why the cranes can't trap each other.
part track_proofs

import ./motion
import ./paths { Path }
import ./plan { Action, Leg, Plan }
import ./units { Centimeters }
import ./yard { PerCrane, Place, Side, Yard }

const recent_legs = 32

// How things stand at the end of a crane's timeline.
pub data CraneState {
  time: Int,
  position: Centimeters,
  load: Int?,
  held_until: Int,  // When its last wait to lift ended, or else the start.
} where held_until <= time

pub type Track {
  pub readonly cranes: PerCrane<CraneState>,
  pub readonly empty_travel: Int = 0,  // By both cranes, in centimeters.
  pub readonly timelines: PerCrane<List<Leg>>,
}

pub fn Track.new(yard: Yard) -> Track {
  claim if yard.is_plannable() { result.is_sound(yard) }

  start = yard.start
  sea = CraneState { time: start, position: yard.cranes.sea.home, load: none, held_until: start }
  land = CraneState { ..sea, position: yard.cranes.land.home }
  Track { cranes: PerCrane { sea, land }, timelines: PerCrane { sea: [], land: [] } }
}

// The cranes are apart where their timelines end.
pub spec fn Track.ends_apart(self, yard: Yard) -> Bool {
  @cranes.sea.position + yard.gap <= @cranes.land.position
}

// Whether there's room for one crane at `position` while the other is at `other_position`.
pub fn has_room(
  yard: Yard,
  side: Side,
  position: Centimeters,
  other_position: Centimeters,
) -> Bool {
  overlap(yard, side, position, other_position) <= 0
}

// How much closer than the gap the cranes would be there.
pub fn overlap(yard: Yard, side: Side, position: Centimeters, other_position: Centimeters) -> Int {
  advance(side, position) - advance(side, other_position) + yard.gap
}

// A position as a crane sees it, where more is always toward the other crane.
fn advance(side: Side, position: Centimeters) -> Int {
  if side is :sea { position } else { -position }
}

pub fn Track.is_clear(self, yard: Yard, side: Side, position: Centimeters) -> Bool {
  has_room(yard, side, position, @cranes.of(side.other()).position)
}

// The seconds that the crane needs to get to `to`, with its present load.
pub fn Track.trip_time(self, yard: Yard, side: Side, to: Centimeters) -> Int {
  claim @is_trip_time(yard, side, to, result)

  crane = yard.cranes.of(side)
  state = @cranes.of(side)
  speed = if state.load is none { crane.empty_speed } else { crane.loaded_speed }
  (to - state.position).abs().ceil_div(speed)
}

// Keeps the crane where it is for that many seconds, because it's too early for the box.
pub fn Track.wait_to_lift(edit self, side: Side, box: Int, duration: Int) {
  proved require duration >= 0
  claim every yard: Yard {
    if (old self).is_sound(yard) { @is_sound(yard) }
  }

  @add(side, :wait_to_lift(box), duration, @cranes.of(side).position)
}

// Sends the crane to `to`. It first waits where it is until it can get there without stopping,
// and without arriving sooner than any `not_before`.
pub fn Track.travel(
  edit self,
  yard: Yard,
  side: Side,
  to: Centimeters,
  not_before: Int? = none,
  action: Action = :travel,
) {
  proved require action is :travel | :travel_to_park
  proved require @is_clear(yard, side, to) and yard.reaches(side, to)
  proved require if not_before is some(time) { time <= @cranes.of(side.other()).time }
  claim if (old self).is_sound(yard) { @is_sound(yard) }

  duration = @trip_time(yard, side, to)
  now = @cranes.of(side).time
  soonest = if not_before is some(time) { max(time - duration, now) } else { now }
  @wait_for_room(yard, side, to, duration, soonest)
  @drive(yard, side, action, to, duration)
}

fn Track.wait_for_room(
  edit self,
  yard: Yard,
  side: Side,
  to: Centimeters,
  duration: Int,
  soonest: Int,
) {
  proved require duration >= 0 and @cranes.of(side).time <= soonest <= @finish_time()
  claim if (old self).is_sound(yard) { @is_sound(yard) and @may_leave(yard, side, to, duration) }

  state = @cranes.of(side)
  departure = @earliest_departure(yard, side, to, duration, soonest)
  @add(side, :wait, departure - state.time, state.position)
}

fn Track.drive(edit self, yard: Yard, side: Side, action: Action, to: Centimeters, duration: Int) {
  proved require action is :travel | :travel_to_park | :back_away
  proved require @is_trip_time(yard, side, to, duration) and @is_clear(yard, side, to)
  claim if (old self).is_sound(yard)
      and to <= yard.length
      and (old self).may_leave(yard, side, to, duration) {
    @is_sound(yard)
  }

  @add(side, action, duration, to)
}

// Moves the crane just far enough for the other crane to stand at `wanted`.
pub fn Track.back_away(edit self, yard: Yard, side: Side, wanted: Centimeters) {
  proved require @ends_apart(yard)
  proved require yard.reaches(side.other(), wanted) and not @is_clear(yard, side.other(), wanted)
  claim if (old self).is_sound(yard) { @is_sound(yard) }

  to = if side is :sea { wanted - yard.gap } else { wanted + yard.gap }
  @drive(yard, side, :back_away, to, @trip_time(yard, side, to))
}

// This, `set_down` and `add` are inline because the search is about 5% slower otherwise.
pub inline fn Track.lift(edit self, yard: Yard, side: Side, box: Int, place: Place) {
  proved require yard.has_place(place) and @cranes.of(side).position == yard.position_of(place)
  claim if (old self).is_sound(yard) { @is_sound(yard) }

  @cranes.of(side).load = box
  @add(side, :lift(place), yard.cranes.of(side).lift_time, @cranes.of(side).position)
}

pub inline fn Track.set_down(edit self, yard: Yard, side: Side, place: Place) {
  proved require yard.has_place(place) and @cranes.of(side).position == yard.position_of(place)
  claim if (old self).is_sound(yard) { @is_sound(yard) }

  @add(side, :set_down(place), yard.cranes.of(side).set_down_time, @cranes.of(side).position)
  @cranes.of(side).load = none
}

pub fn Track.finish_time(self) -> Int { max(@cranes.sea.time, @cranes.land.time) }

// A copy that's cheap to try things on, because it has only the last few legs. Its times are too
// hopeful for a crane that's further behind than that, so it mustn't become a plan.
pub fn Track.recent(self) -> Track {
  timelines = PerCrane {
    sea: copy @timelines.sea.last_items(recent_legs),
    land: copy @timelines.land.last_items(recent_legs),
  }

  Track { cranes: @cranes, empty_travel: @empty_travel, timelines }
}

// Parks the crane that's done first, so that both timelines end together.
pub fn Track.into_plan(take self) -> Plan {
  claim every yard: Yard {
    if (old self).is_sound(yard) { motion.moves_safely(yard, result) }
  }

  claim every yard: Yard, side: Side {
    if (old self).is_sound(yard) {
      (old self).cranes.of(side).position
        == end_position(result.timelines.of(side), yard.cranes.of(side).home)
    }
  }

  var track = self
  finish = track.finish_time()
  for side in Side.all {
    state = track.cranes.of(side)
    track.add(side, :park, finish - state.time, state.position)
  }

  Plan { timelines: take track.timelines, finish }
}

// Adds a leg, unless it takes no time.
inline fn Track.add(edit self, side: Side, action: Action, duration: Int, to: Centimeters) {
  claim every yard: Yard {
    if duration != 0
        and @timelines.of(side).last() is some(leg)
        and (old self).is_sound(yard)
        and (old self).may_add(yard, side, leg) {
      @is_sound(yard)
    }
  } by {
    stays_sound(yard, old self, self, side, @timelines.of(side)[@timelines.of(side).size - 1])
  }

  if duration == 0 { return }
  CraneState { time, position, load, .. } = @cranes.of(side)
  if load is none { @empty_travel += (to - position).abs() }
  end = time + duration
  @timelines.of(side).push(Leg { crane: side, action, start: time, end, from: position, to, load })
  edit state = @cranes.of(side)
  state.time = end
  state.position = to
  if action is :wait_to_lift(_) { state.held_until = end }
}

// The first second from `soonest` on at which the crane can leave on a trip of `duration`, and stay
// at its end. The cranes can only be closest where one of them starts or stops, so those are the
// moments to try.
fn Track.earliest_departure(
  self,
  yard: Yard,
  side: Side,
  to: Centimeters,
  duration: Int,
  soonest: Int,
) -> Int {
  proved require @cranes.of(side).time <= soonest <= @finish_time()
  spec now = @cranes.of(side).time
  spec others = @timelines.of(side.other())
  claim result >= now
  claim if @is_sound(yard) and duration >= 0 {
    result <= max(now, @cranes.of(side.other()).time)
      and every leg in others { is_timed(yard, side, @trip(side, to, result, duration), leg) }
  }

  proof if @is_sound(yard) { driven_legs_are_in_order(yard, self, side.other()) }
  origin = advance(side, @cranes.of(side).position)
  goal = advance(side, to)
  var departure = soonest
  if goal <= origin { return departure }

  for at, leg in reverse @timelines.of(side.other()) {
    invariant departure >= now
    invariant if @is_sound(yard) and duration >= 0 {
      departure <= max(now, @cranes.of(side.other()).time) and every done in at..others.size {
        is_timed(yard, side, @trip(side, to, departure, duration), others[done])
      }
    }

    if leg.end <= departure { break }

    // How far this crane may be when the other crane's leg starts, and when it ends.
    limit_before = advance(side, leg.from) - yard.gap
    limit_after = advance(side, leg.to) - yard.gap
    if limit_after < goal {
      // It mustn't get past the limit before this leg ends.
      time_to_limit = (limit_after - origin) * duration / (goal - origin)
      departure = max(departure, leg.end - time_to_limit)
    } else if limit_before < goal {
      // It mustn't arrive before this leg has cleared the goal.
      time_to_clear = ((goal - limit_before) * leg.duration()).ceil_div(limit_after - limit_before)
      departure = max(departure, leg.start + time_to_clear - duration)
    }
  }

  departure
}
