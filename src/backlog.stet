// Feeds the moves into the schedule a few at a time, in the order that they're due. A search over a
// short schedule finds much more than one over a whole shift, and a long day then takes time in
// proportion to its moves.
//
// Each crane has a backlog of its own, so that a rush for one doesn't leave the other idle. A move
// counts against the crane that would usually lift it, whichever route it's given later.
//
// That lets one crane's moves get ahead of the other's more urgent ones, and perhaps in their way.
// Cut-offs prevent it, by dividing the moves into waves that enter the schedule in turn.
//
// Ready times come before all of that. A move that won't be ready when its crane is free stays out
// until neither crane has one that could start sooner, so it takes no room from those, and they
// don't queue up behind its wait.
must only panic explicitly

import ./deadlock
import ./dispatch { Dispatcher, boxes_moved_by }
import ./schedule { Route, Schedule, append_move, is_feasible, usual_route }
import ./units { ClockTime }
import ./yard { PerCrane, Side, Yard }

// Each crane has up to `window` moves in the schedule, and is topped up when it's down to
// `low_mark`.
const window = 16
const low_mark = 12

type Entry { box: Int, route: Route, wave: Int, due: ClockTime, earliest_start: Int }

// One crane's moves that aren't in the schedule yet.
type Pool {
  free_at: Int,          // When the crane is expected to have finished what's in the schedule.
  ready: Heap<Entry>,    // Those that can start by then.
  coming: Deque<Entry>,  // The others, by their earliest starts and then their due times.
}

pub type Backlog {
  waiting: PerCrane<Pool>,
  scheduled: PerCrane<List<Int>>,  // The boxes that are in the schedule, and not yet delivered.
}

pub spec fn Backlog.is_feasible(self, yard: Yard) -> Bool {
  @waiting.sea.is_feasible(yard) and @waiting.land.is_feasible(yard)
}

// A move that's due after a cut-off stays out of the schedule until all that are due by then are
// in. `now` says how things stand, and any boxes that it has moved are left out.
pub fn Backlog.new(yard: Yard, now: Dispatcher, cutoffs: [ClockTime]) -> Backlog {
  proved require yard.is_plannable()
  claim result.is_feasible(yard)

  in_order = cutoffs.sorted()
  moved = boxes_moved_by(now.stops)
  var entries = List<Entry>()
  for box, move in yard.moves {
    invariant every entry in entries { entry.route.is_feasible(yard, entry.box) }

    if moved.has(box) { continue }
    route = usual_route(yard, move)
    wave = in_order.partition_point(cutoff => cutoff < move.due)
    earliest_start = route.earliest_start(yard, box)
    entries.push(Entry { box, route, wave, due: move.due, earliest_start })
  }

  entries.sort_by(entry => (entry.earliest_start, entry.due))
  empty = Pool { free_at: yard.start, ready: Heap(), coming: Deque() }
  var waiting = PerCrane { sea: empty, land: empty }
  for entry in entries {
    waiting.of(entry.route.first_crane(yard.moves[entry.box])).coming.push_back(entry)
  }

  for side in Side.all {
    waiting.of(side).expect_free_at(now.track.cranes.of(side).time)
  }

  Backlog { waiting, scheduled: PerCrane { sea: [], land: [] } }
}

pub spec fn Backlog.waiting_count(self) -> Int { @waiting.sea.count() + @waiting.land.count() }

// Whether each crane has moves that aren't in the schedule yet.
pub fn Backlog.has_more(self) -> PerCrane<Bool> {
  PerCrane { sea: @waiting.sea.next() is not none, land: @waiting.land.next() is not none }
}

// Adds moves to the end of the schedule, until each crane has its fill or has none that may enter.
// `now` says how things stand before the schedule.
pub fn Backlog.top_up(edit self, yard: Yard, now: Dispatcher, edit schedule: Schedule) {
  proved require yard.is_plannable() and @is_feasible(yard) and now.is_ready(yard, schedule)
  claim @is_feasible(yard) and is_feasible(schedule, yard)

  // This can't cause a deadlock, however much of the schedule has been carried out.
  claim every dispatcher: Dispatcher {
    if dispatcher.can_complete(old schedule) { dispatcher.can_complete(schedule) }
  }

  claim @waiting_count()
    <= (old self).waiting_count() - if (old self).needs_top_up() { 1 } else { 0 }

  loop {
    decreases @waiting_count()
    invariant @is_feasible(yard) and is_feasible(schedule, yard)
    invariant identical(self, old self) or @waiting_count() < (old self).waiting_count()

    side = Side.all
        .filter(side => @scheduled.of(side).size < window and @may_enter(side))
        .min_by(side => (@waiting.of(side).next() else never).due)
      else return
    Entry { box, route, .. } = @waiting.of(side).take_next()
    spec before = schedule
    append_move(edit schedule, yard, box, route)
    prove every dispatcher: Dispatcher {
      if dispatcher.can_complete(before) { dispatcher.can_complete(schedule) }
    } by {
      sea = schedule.sea[before.sea.size..]
      land = schedule.land[before.land.size..]
      if route.first_crane(yard.moves[box]) is :sea {
        deadlock.one_move_can_finish(sea, land)
      } else {
        deadlock.one_move_can_finish(land, sea)
      }

      deadlock.more_can_follow(
        dispatcher.work(before, :sea),
        dispatcher.work(before, :land),
        sea,
        land,
      )
    }

    @scheduled.of(side).push(box)
    if Side.all.any(crane => not @waiting.of(crane).coming.is_empty()) {
      times = now.free_times(yard, schedule)
      for crane in Side.all { @waiting.of(crane).expect_free_at(times.of(crane)) }
    }
  }
}

pub fn Backlog.forget_delivered(edit self, schedule: Schedule) {
  for side in Side.all {
    @scheduled.of(side)
      .retain(box => Side.all.any(crane => schedule.of(crane).any(haul => haul.box == box)))
  }
}

pub fn Backlog.needs_top_up(self) -> Bool {
  // The two cranes' moves never hold each other back.
  claim if @scheduled.sea.is_empty() and @scheduled.land.is_empty() {
    result == (@waiting_count() > 0)
  }

  Side.all.any(side => @scheduled.of(side).size <= low_mark and @may_enter(side))
}

// Whether the crane has a move waiting, and the other crane's next one doesn't have to go in first.
fn Backlog.may_enter(self, side: Side) -> Bool {
  pool = @waiting.of(side)
  other_pool = @waiting.of(side.other())
  next = pool.next() else return false
  other = other_pool.next() else return true
  if pool.waits_past(other_pool) { return false }
  other_pool.waits_past(pool) or next.wave <= other.wave
}

spec fn Pool.is_feasible(self, yard: Yard) -> Bool {
  (every entry in @ready.items() { entry.route.is_feasible(yard, entry.box) })
    and every entry in @coming { entry.route.is_feasible(yard, entry.box) }
}

spec fn Pool.count(self) -> Int { @ready.size + @coming.size }

// The most urgent move that's ready, or else the one that will be ready first.
fn Pool.next(self) -> Entry? {
  if @ready.peek() is some(entry) { entry } else { @coming.first() }
}

fn Pool.take_next(edit self) -> Entry {
  proved require @count() > 0
  claim @count() == (old self).count() - 1
  claim every yard: Yard {
    if (old self).is_feasible(yard) {
      @is_feasible(yard) and result.route.is_feasible(yard, result.box)
    }
  }

  @ready.pop(is_more_urgent) else @coming.pop_front() else never
}

// Whether this crane has no move that's ready until after the other could start its next.
fn Pool.waits_past(self, other: Pool) -> Bool {
  @ready.is_empty()
    and @next() is some(entry)
    and other.next() is some(rival)
    and entry.earliest_start > max(rival.earliest_start, other.free_at)
}

fn Pool.expect_free_at(edit self, time: Int) {
  claim @count() == (old self).count()
  claim every yard: Yard {
    if (old self).is_feasible(yard) { @is_feasible(yard) }
  }

  @free_at = time
  while @coming.first() is some(entry) and entry.earliest_start <= time {
    decreases @coming.size

    @ready.push(@coming.pop_front() else never, is_more_urgent)
  }
}

fn is_more_urgent(a: Entry, b: Entry) -> Bool { (a.due, a.box) < (b.due, b.box) }
