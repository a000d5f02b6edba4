// Carries out a schedule one stop at a time, and decides who goes first and who backs away. A stop
// is a lift or a set-down.
//
// Only the order of the stops at a space is tracked here, and not their times. The track keeps a
// crane away from a space until the other crane has finished there and left.
part dispatch_catching_up, dispatch_parking, dispatch_replay

import ./deadlock { Work, can_finish }
import ./hanging
import ./motion
import ./parking
import ./plan { Plan, long_wait }
import ./schedule { Handover, Haul, Schedule, is_feasible }
import ./track { Track, has_room }
import ./units { Centimeters, TotalLateness }
import ./yard { PerCrane, Place, Side, Yard }

pub type Dispatcher {
  pub track: Track,
  pub readonly stops: List<Stop> = [],       // Those that have been made.
  pub readonly lateness: TotalLateness = 0,  // For the boxes delivered so far.

  // Some move has one that's after the start. `space_ahead` and `ranking.forecast` choose by this,
  // so there it changes the plan. Every other test of it only saves time.
  pub readonly has_ready_times: Bool,

  keeps_stops: Bool = true,  // A trial is quicker without them.
  to_collect: PerCrane<List<Handover>> = PerCrane { sea: [], land: [] },
}

pub type Progress = advanced | finished | deadlocked

// A lift or a set-down that a crane has made.
pub data Stop {
  side: Side,
  haul: Haul,
  position: Centimeters,

  // Whether the other crane, if it's in the way when this is replayed, may make room by going on to
  // its own next stop. It may not if it had none, or if it backed away, since the longer trip can
  // take a second more to clear the room.
  other_may_go_on: Bool,
}

pub spec fn are_feasible(stops: [Stop], yard: Yard) -> Bool {
  every stop in stops { stop.haul.is_feasible(yard, stop.side) }
}

pub fn boxes_moved_by(stops: [Stop]) -> Set<Int> { Set.of(stops.map(stop => stop.haul.box)) }

// How a crane would get to its next stop if the other crane weren't there. If it's too early for a
// lift, it waits for `wait` seconds before it leaves.
data Approach { position: Centimeters, wait: Int, arrival: Int }

// Who goes first is decided by this, and then by who can arrive first.
type Turn = first | usual | last

pub fn Dispatcher.new(yard: Yard) -> Dispatcher {
  has_ready_times = yard.moves.any(move => move.last_ready() is some(time) and time > yard.start)
  Dispatcher { track: Track.new(yard), has_ready_times }
}

pub spec fn Dispatcher.work(self, schedule: Schedule, side: Side) -> Work {
  Work {
    hauls: schedule.of(side),
    is_loaded: @track.cranes.of(side).load is not none,
    to_collect: @to_collect.of(side),
  }
}

// Whether the schedule is free of deadlock, from how things stand.
pub spec fn Dispatcher.can_complete(self, schedule: Schedule) -> Bool {
  can_finish(@work(schedule, :sea), @work(schedule, :land))
}

// What each step relies on, and keeps true.
pub spec fn Dispatcher.is_ready(self, yard: Yard, schedule: Schedule) -> Bool {
  @track.ends_apart(yard) and is_feasible(schedule, yard) and are_feasible(@stops, yard)
}

pub spec fn Dispatcher.stops_left(self, schedule: Schedule) -> Int {
  @work(schedule, :sea).stops_left() + @work(schedule, :land).stops_left()
}

// Makes one crane's next stop. A haul leaves the schedule once it's set down.
//
// The search spends most of its time here, which is why this and its helpers are inline.
pub inline fn Dispatcher.step(edit self, yard: Yard, edit schedule: Schedule) -> Progress {
  proved require @is_ready(yard, schedule)
  claim @is_ready(yard, schedule)
  claim if (old @track).is_sound(yard) { @track.is_sound(yard) }
  claim @can_complete(schedule) == (old self).can_complete(old schedule)
  claim result is :advanced or (result is :finished) == @can_complete(schedule)
  claim if result is :advanced { @stops_left(schedule) < (old self).stops_left(old schedule) }

  side = @next_crane(yard, schedule) else {
    return if @is_done(schedule, :sea) and @is_done(schedule, :land) {
      :finished
    } else {
      :deadlocked
    }
  }

  spec one = @work(schedule, side)
  spec other = @work(schedule, side.other())
  proof deadlock.any_stop_will_do(one, other)
  proof deadlock.sides_can_be_swapped(one, other)

  @advance(yard, edit schedule, side)
  :advanced
}

// Makes the next stop in this crane's part of the schedule.
inline fn Dispatcher.advance(edit self, yard: Yard, edit schedule: Schedule, side: Side) {
  proved require @is_ready(yard, schedule) and not schedule.of(side).is_empty()
  claim @is_ready(yard, schedule)
  claim if (old @track).is_sound(yard) { @track.is_sound(yard) }
  spec one = (old self).work(old schedule, side)
  spec other = (old self).work(old schedule, side.other())
  claim @work(schedule, side) == one.after_stop()
  claim @work(schedule, side.other()) == other.after_stop_by(one)

  haul = schedule.of(side)[0]
  others = schedule.of(side.other())
  other_backed_away = @make_stop(yard, side, haul, others.first())
  if @keeps_stops {
    @note_stop(side, haul, not others.is_empty() and not other_backed_away)
  }

  if not @is_loaded(side) { _ = schedule.of(side).remove(0) }
}

// Takes the crane to the haul's next stop, and lifts or sets down there. If the other crane is in
// the way, it may go on to its own next stop, for `other_next`. Returns whether it backed away.
inline fn Dispatcher.make_stop(
  edit self,
  yard: Yard,
  side: Side,
  haul: Haul,
  other_next: read Haul?,
) -> Bool {
  proved require @track.ends_apart(yard) and haul.is_feasible(yard, side)
  proved require if other_next is some(next) { next.is_feasible(yard, side.other()) }
  claim @track.ends_apart(yard)
  claim if (old @track).is_sound(yard) { @track.is_sound(yard) }

  position = yard.position_of(@next_place(side, haul))
  var other_backed_away = false
  if not @track.is_clear(yard, side, position) {
    other_backed_away = @give_way(yard, side.other(), other_next, position)
  }

  // With no ready times the wait is always 0, so this test only saves time.
  if @has_ready_times {
    @track.wait_to_lift(side, haul.box, @approach(yard, side, haul).wait)
  }

  @track.travel(yard, side, position, not_before: @useful_arrival(yard, side, haul))
  @handle_box(yard, side, haul)
  other_backed_away
}

// Adds the stop that the crane has just made.
fn Dispatcher.note_stop(edit self, side: Side, haul: Haul, other_may_go_on: Bool) {
  @stops.push(Stop { side, haul, position: @track.cranes.of(side).position, other_may_go_on })
}

// Lifts the haul's box or sets it down, where the crane now stands.
inline fn Dispatcher.handle_box(edit self, yard: Yard, side: Side, haul: Haul) {
  if @is_loaded(side) {
    @track.set_down(yard, side, haul.to)
    match haul.to {
      :space(space) => @to_collect.of(side.other()).push(Handover { space, box: haul.box })
      :slot(_) => @lateness += max(@track.cranes.of(side).time - yard.moves[haul.box].due, 0)
    }
  } else {
    @track.lift(yard, side, haul.box, haul.from)
    if haul.from is :space(space) { @to_collect.of(side).retain(left => left.space != space) }
  }
}

// Makes stops until the schedule is finished or deadlocked.
pub fn Dispatcher.run(edit self, yard: Yard, edit schedule: Schedule) -> Progress {
  proved require @is_ready(yard, schedule)
  claim @is_ready(yard, schedule)
  claim result == if (old self).can_complete(old schedule) { :finished } else { :deadlocked }

  loop {
    // Whichever crane the timing puts first, the answer doesn't change.
    invariant @can_complete(schedule) == (old self).can_complete(old schedule)
    decreases @stops_left(schedule)

    progress = @step(yard, edit schedule)
    if progress is not :advanced { return progress }
  }
}

// A copy for forecasts, whose size doesn't grow with the plan.
pub fn Dispatcher.recent(self) -> Dispatcher {
  // Its times may be wrong, but it deadlocks on just the same schedules.
  claim every schedule: Schedule { result.can_complete(schedule) == @can_complete(schedule) }

  Dispatcher { ..self, track: @track.recent(), keeps_stops: false, stops: [] }
}

// How things would stand once the schedule is done, or none if it would deadlock.
pub inline fn Dispatcher.trial(self, yard: Yard, schedule: Schedule) -> Dispatcher? {
  proved require @is_ready(yard, schedule)
  claim (result is not none) == @can_complete(schedule)

  var trial = Dispatcher { ..self, keeps_stops: false, stops: [] }, left = copy schedule
  if trial.run(yard, edit left) is :deadlocked { return none }
  trial
}

// When each crane is expected to have finished its part of the schedule.
pub fn Dispatcher.free_times(self, yard: Yard, schedule: Schedule) -> PerCrane<Int> {
  proved require @is_ready(yard, schedule)

  var trial = @recent(), left = copy schedule
  _ = trial.run(yard, edit left)
  PerCrane { sea: trial.track.cranes.sea.time, land: trial.track.cranes.land.time }
}

pub fn Dispatcher.is_loaded(self, side: Side) -> Bool { @track.cranes.of(side).load is not none }

fn Dispatcher.is_done(self, schedule: Schedule, side: Side) -> Bool {
  schedule.of(side).is_empty() and not @is_loaded(side) and @to_collect.of(side).is_empty()
}

fn Dispatcher.next_place(self, side: Side, haul: Haul) -> Place {
  if @is_loaded(side) { haul.to } else { haul.from }
}

inline fn Dispatcher.approach(self, yard: Yard, side: Side, haul: Haul) -> Approach {
  proved require haul.is_feasible(yard, side)

  position = yard.position_of(@next_place(side, haul))
  soonest = @track.cranes.of(side).time + @track.trip_time(yard, side, position)
  may_be_early = @has_ready_times and not @is_loaded(side)  // The first test only saves time.
  wait = if may_be_early { max(haul.earliest_lift(yard, side) - soonest, 0) } else { 0 }
  Approach { position, wait, arrival: soonest + wait }
}

// The space that the crane's next lift is for, if a ready time could keep it taken. With no ready
// times it's soon free again, so the crane keeps its usual turn. That changes the plan.
fn Dispatcher.space_ahead(self, side: Side, haul: Haul) -> Int? {
  if @has_ready_times and not @is_loaded(side) and haul.to is :space(space) { space } else { none }
}

// The space may stay taken for as long as the other crane waits to lift. A box that's lifted for it
// before this time could hang on the crane until then.
fn Dispatcher.useful_arrival(self, yard: Yard, side: Side, haul: Haul) -> Int? {
  proved require haul.is_feasible(yard, side)

  space = yard.spaces[try @space_ahead(side, haul)]
  lead = yard.cranes.of(side).time_to_bring(yard.position_of(haul.from), space.position)
  @track.cranes.of(side.other()).held_until - lead
}

// Of the cranes that can make a stop, the one that has right of way or else can arrive first.
inline fn Dispatcher.next_crane(self, yard: Yard, schedule: Schedule) -> Side? {
  proved require @is_ready(yard, schedule)

  sea = @rank(yard, schedule, :sea)
  land = @rank(yard, schedule, :land) else return sea.map(_ => Side.sea)
  if sea is some(rank) and rank <= land { :sea } else { :land }
}

// The lower rank goes first. A crane has none if it can't make a stop yet.
inline fn Dispatcher.rank(self, yard: Yard, schedule: Schedule, side: Side) -> (Int, Int)? {
  proved require @is_ready(yard, schedule)
  claim (result is not none) == @work(schedule, side).can_stop(@work(schedule, side.other()))

  haul = try schedule.of(side).first()
  if not @can_stop(side, haul) { return none }
  approach = @approach(yard, side, haul)

  // `useful_arrival` has to know the other crane's waits, up to when it clears the space.
  turn: Turn = if @space_ahead(side, haul) is some(space) and not @is_free(space) {
    :last
  } else if approach.wait > 0 and @can_let_past(yard, schedule, side, approach) {
    :usual
  } else {
    if haul.has_right_of_way { :first } else { :usual }
  }

  (Int(turn), approach.arrival)
}

// Whether the other crane could make its next stop, and get clear, before this one is allowed to
// lift. Right of way would then only hold up the other crane.
fn Dispatcher.can_let_past(
  self,
  yard: Yard,
  schedule: Schedule,
  side: Side,
  own: Approach,
) -> Bool {
  proved require @is_ready(yard, schedule)

  haul = schedule.of(side.other()).first() else return false
  other_approach = @approach(yard, side.other(), haul)
  other = yard.cranes.of(side.other())
  overlap = max(track.overlap(yard, side, own.position, other_approach.position), 0)
  slowest = min(yard.cranes.of(side).empty_speed, min(other.empty_speed, other.loaded_speed))
  handling = if @is_loaded(side.other()) { other.set_down_time } else { other.lift_time }
  other_approach.arrival + handling + overlap.ceil_div(slowest) <= own.arrival
}

// At a space, a set-down needs it to be empty, and a lift needs its box to be there.
inline fn Dispatcher.can_stop(self, side: Side, haul: Haul) -> Bool {
  :space(space) = @next_place(side, haul) else return true
  if @is_loaded(side) { return @is_free(space) }
  @to_collect.of(side).has(Handover { space, box: haul.box })
}

fn Dispatcher.is_free(self, space: Int) -> Bool {
  not @to_collect.sea.any(left => left.space == space)
    and not @to_collect.land.any(left => left.space == space)
}

// Gets a crane out of the way of `wanted`. If its own next stop is far enough, and it wouldn't be
// too early, it just goes there. Otherwise it backs away, and the result is true.
fn Dispatcher.give_way(
  edit self,
  yard: Yard,
  side: Side,
  next: Haul?,
  wanted: Centimeters,
) -> Bool {
  proved require @track.ends_apart(yard) and yard.reaches(side.other(), wanted)
  proved require if next is some(haul) { haul.is_feasible(yard, side) }
  proved require not @track.is_clear(yard, side.other(), wanted)
  claim if (old @track).is_sound(yard) { @track.is_sound(yard) }
  claim @track.ends_apart(yard) and @track.is_clear(yard, side.other(), wanted)

  if next is some(haul) {
    Approach { position, wait, .. } = @approach(yard, side, haul)
    if wait == 0 and has_room(yard, side, position, wanted) {
      @track.travel(yard, side, position)
      return false
    }
  }

  @track.back_away(yard, side, wanted)
  true
}
