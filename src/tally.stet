// Works out the figures that the report gives for a plan.
import ./boxes { delivers, handles_safely }
import ./plan { Leg, Plan }
import ./units { ClockTime, TotalLateness }
import ./yard { PerCrane, Yard }

pub data Figures {
  empty_travel: PerCrane<EmptyTravel>,
  late: List<LateBox>,
  total_lateness: TotalLateness,
  handovers: Int,
}

// In centimeters. The total includes the backing away.
pub data EmptyTravel { total: Int, backing_away: Int }

// A box is delivered when its set-down at its destination ends.
pub data LateBox { box: Int, due: ClockTime, delivered: Int, lateness: Int }

pub fn Figures.of(yard: Yard, plan: Plan) -> Figures {
  proved require handles_safely(yard, plan.legs())
  claim result.are_true_of(yard, plan, plan.legs())

  legs = plan.legs()
  late = late_boxes(yard, legs)
  Figures {
    empty_travel: PerCrane {
      sea: empty_travel(plan.timelines.sea),
      land: empty_travel(plan.timelines.land),
    },
    late,
    total_lateness: late.sum(entry => TotalLateness(entry.lateness)),
    handovers: legs.count(leg => leg.action is :set_down(:space(_))),
  }
}

pub fn Figures.total_empty_travel(self) -> Int {
  @empty_travel.sea.total + @empty_travel.land.total
}

// `legs` are both cranes'.
pub spec fn Figures.are_true_of(self, yard: Yard, plan: Plan, legs: [Leg]) -> Bool {
  measures(@empty_travel.sea, plan.timelines.sea)
    and measures(@empty_travel.land, plan.timelines.land)
    and lists_late_boxes(@late, yard, legs)
    and @total_lateness == @late.sum(entry => entry.lateness)
    and @handovers == legs.count(leg => leg.action is :set_down(:space(_)))
}

spec fn measures(travel: EmptyTravel, timeline: [Leg]) -> Bool {
  travel.total == timeline.sum(leg => empty_distance(leg))
    and travel.backing_away
      == timeline.sum(leg => if leg.action is :back_away { empty_distance(leg) } else { 0 })
}

spec fn empty_distance(leg: Leg) -> Int {
  if leg.load is not none { 0 } else { max(leg.from, leg.to) - min(leg.from, leg.to) }
}

// A box that's delivered after its due time is listed once, with the right times, and no other is.
spec fn lists_late_boxes(late: [LateBox], yard: Yard, legs: [Leg]) -> Bool {
  (every entry in late { is_accurate(entry, yard, legs) }) and every box, move in yard.moves {
    is_late = any leg in legs { delivers(leg, box) and leg.end > move.due }
    late.count(entry => entry.box == box) == if is_late { 1 } else { 0 }
  }
}

spec fn is_accurate(entry: LateBox, yard: Yard, legs: [Leg]) -> Bool {
  yard.moves.get(entry.box) is some(move)
    and entry.due == move.due
    and (any leg in legs { delivers(leg, entry.box) and leg.end == entry.delivered })
    and entry.lateness == entry.delivered - entry.due
}

fn empty_travel(timeline: [Leg]) -> EmptyTravel {
  claim measures(result, timeline)

  empty_legs = timeline.filter(leg => leg.load is none)
  EmptyTravel {
    total: empty_legs.sum(leg => leg.distance()),
    backing_away: empty_legs.sum(leg => if leg.action is :back_away { leg.distance() } else { 0 }),
  }
}

fn late_boxes(yard: Yard, legs: [Leg]) -> List<LateBox> {
  proved require handles_safely(yard, legs)
  claim lists_late_boxes(result, yard, legs)

  var late = List<LateBox>()
  for at, leg in legs {
    invariant every entry in late { is_accurate(entry, yard, legs) }
    invariant every box, move in yard.moves {
      late.count(entry => entry.box == box)
        == legs[..at].count(done => delivers(done, box) and done.end > move.due)
    }

    if leg.action is :set_down(:slot(_)) and leg.load is some(box) {
      due = yard.moves[box].due
      if leg.end > due {
        late.push(LateBox { box, due, delivered: leg.end, lateness: leg.end - due })
      }
    }
  }

  prove every box, move in yard.moves {
    legs.count(leg => delivers(leg, box) and leg.end > move.due) <= 1
  } by {
    boxes.each_box_is_delivered_once(yard, legs, box)
  }

  late
}
