// Feeds the moves into the schedule a few at a time, in the order that they're due. A search over a
// short schedule finds much more than one over a whole shift, and a long day then takes time in
// proportion to its moves.
//
// Each crane has a backlog of its own, so that a rush for one doesn't leave the other idle. A move
// counts against the crane that would usually lift it, whichever route it's given later.
//
// That lets one crane's moves get ahead of the other's more urgent ones, and perhaps in their way.
// Cut-offs prevent it, by dividing the moves into waves that enter the schedule in turn.
must only panic explicitly

import ./deadlock
import ./dispatch { Dispatcher }
import ./schedule { Route, Schedule, append_move, is_feasible, usual_route }
import ./units { ClockTime }
import ./yard { PerCrane, Side, Yard }

// Each crane has up to `window` moves in the schedule, and is topped up when it's down to
// `low_mark`.
const window = 16
const low_mark = 12

type Entry { box: Int, route: Route, wave: Int }

pub type Backlog {
  waiting: PerCrane<Deque<Entry>>,
  scheduled: PerCrane<List<Int>>,  // The boxes that are in the schedule, and not yet delivered.
}

pub spec fn Backlog.is_feasible(self, yard: Yard) -> Bool {
  (every entry in @waiting.sea { entry.route.is_feasible(yard, entry.box) })
    and every entry in @waiting.land { entry.route.is_feasible(yard, entry.box) }
}

// A move that's due after a cut-off stays out of the schedule until all that are due by then are
// in.
pub fn Backlog.new(yard: Yard, cutoffs: [ClockTime]) -> Backlog {
  proved require yard.is_plannable()
  claim result.is_feasible(yard)

  in_order = cutoffs.sorted()
  var waiting = PerCrane { sea: Deque<Entry>(), land: Deque<Entry>() }
  for box in List.filled_by(yard.moves.size, box => box).sorted_by(box => yard.moves[box].due) {
    move = yard.moves[box]
    route = usual_route(yard, move)
    wave = in_order.partition_point(cutoff => cutoff < move.due)
    waiting.of(route.first_crane(move)).push_back(Entry { box, route, wave })
  }

  Backlog { waiting, scheduled: PerCrane { sea: [], land: [] } }
}

pub spec fn Backlog.waiting_count(self) -> Int { @waiting.sea.size + @waiting.land.size }

// Adds moves to the end of the schedule, until each crane has its fill or has none that may enter.
pub fn Backlog.top_up(edit self, yard: Yard, edit schedule: Schedule) {
  proved require yard.is_plannable() and @is_feasible(yard) and is_feasible(schedule, yard)
  claim @is_feasible(yard) and is_feasible(schedule, yard)

  // This can't cause a deadlock, however much of the schedule has been carried out.
  claim every dispatcher: Dispatcher {
    if dispatcher.can_complete(old schedule) { dispatcher.can_complete(schedule) }
  }

  claim @waiting_count()
    <= (old self).waiting_count() - if (old self).needs_top_up() { 1 } else { 0 }

  loop {
    decreases @waiting_count()
    invariant @is_feasible(yard) and is_feasible(schedule, yard)
    invariant identical(self, old self) or @waiting_count() < (old self).waiting_count()

    side = Side.all
        .filter(side => @scheduled.of(side).size < window and @has_move_ready(side))
        .min_by(side => yard.moves[@waiting.of(side)[0].box].due)
      else return
    Entry { box, route, .. } = @waiting.of(side).pop_front() else never
    spec before = schedule
    append_move(edit schedule, yard, box, route)
    prove every dispatcher: Dispatcher {
      if dispatcher.can_complete(before) { dispatcher.can_complete(schedule) }
    } by {
      sea = schedule.sea[before.sea.size..]
      land = schedule.land[before.land.size..]
      if route.first_crane(yard.moves[box]) is :sea {
        deadlock.one_move_can_finish(sea, land)
      } else {
        deadlock.one_move_can_finish(land, sea)
      }

      deadlock.more_can_follow(
        dispatcher.work(before, :sea),
        dispatcher.work(before, :land),
        sea,
        land,
      )
    }

    @scheduled.of(side).push(box)
  }
}

pub fn Backlog.forget_delivered(edit self, schedule: Schedule) {
  for side in Side.all {
    @scheduled.of(side)
      .retain(box => Side.all.any(crane => schedule.of(crane).any(haul => haul.box == box)))
  }
}

pub fn Backlog.needs_top_up(self) -> Bool {
  // The two cranes' moves never hold each other back.
  claim if @scheduled.sea.is_empty() and @scheduled.land.is_empty() {
    result == (@waiting_count() > 0)
  }

  Side.all.any(side => @scheduled.of(side).size <= low_mark and @has_move_ready(side))
}

// Whether the crane has a move waiting, in the earliest wave that has any.
fn Backlog.has_move_ready(self, side: Side) -> Bool {
  next = @waiting.of(side).first() else return false
  other = @waiting.of(side.other()).first() else return true
  next.wave <= other.wave
}
