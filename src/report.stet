// Writes a plan for people to read.
import unicode
import ./plan { Leg, Plan }
import ./units { TotalLateness, format_meters, format_time }
import ./yard { Move, Place, Yard }

pub fn render(yard: Yard, plan: Plan) -> Text {
  legs = plan.legs()
  handovers = legs.count(leg => leg.action is :set_down(:space(_)))
  summary = "{yard.moves.size.with_noun("move", "moves")}, {handovers.with_noun("handover", "handovers")}, finished at {format_time(plan.finish)}\n"
  [
    crane_section(yard, "Sea crane", plan.timelines.sea),
    crane_section(yard, "Land crane", plan.timelines.land),
    late_section(late_boxes(yard, legs)),
    summary,
  ].join("\n")
}

fn crane_section(yard: Yard, title: Str, legs: [Leg]) -> Text {
  rows = legs.map(leg => timeline_row(yard, leg))
  empty_legs = legs.filter(leg => leg.load is none)
  empty = empty_legs.sum(leg => leg.distance())
  backing = empty_legs.sum(leg => if leg.action is :back_away { leg.distance() } else { 0 })
  note = if backing > 0 { ", including {format_meters(backing)} to back away" } else { "" }
  "{title}\n{unicode.format_table(rows, [])}Empty travel: {format_meters(empty)}{note}\n"
}

// The first cell is empty, to indent the row.
fn timeline_row(yard: Yard, leg: Leg) -> List<Text> {
  var path = format_meters(leg.from)
  if leg.to != leg.from { path += " -> {format_meters(leg.to)}" }
  ["", "{format_time(leg.start)}-{format_time(leg.end)}", path, describe(yard, leg)]
}

fn describe(yard: Yard, leg: Leg) -> Text {
  box = if leg.load is some(index) { yard.moves[index].box } else { "" }
  holding = if leg.load is none { "" } else { ", holding {box}" }
  other = "the {leg.crane.other().name} crane"
  match leg.action {
    :travel => if leg.load is none { "travel empty" } else { "carry {box}" }
    :back_away => "back away for {other}{holding}"
    :wait => "wait for {other}{holding}"
    :park => "park"
    :lift(place) => "lift {box} from {place_name(yard, place)}"
    :set_down(place) => "set down {box} at {place_name(yard, place)}"
  }
}

fn place_name(yard: Yard, place: Place) -> Text {
  match place {
    :space(index) => "space {yard.spaces[index].name}"
    :slot(0) => "the ship end"
    :slot(position) => if position == yard.length { "the truck end" } else { "the stack" }
  }
}

// A box is delivered when its set-down at its destination ends.
data Delivery { move: Move, time: Int }

fn Delivery.lateness(self) -> Int { @time - @move.due }

spec fn delivers(yard: Yard, leg: Leg, delivery: Delivery) -> Bool {
  leg.action is :set_down(:slot(_))
    and leg.load is some(box)
    and yard.moves.get(box) == delivery.move
    and leg.end == delivery.time
}

fn late_boxes(yard: Yard, legs: [Leg]) -> List<Delivery> {
  claim every delivery: Delivery {
    result.has(delivery)
      == (delivery.time > delivery.move.due and any leg in legs { delivers(yard, leg, delivery) })
  }

  var late = List<Delivery>()
  for leg in legs {
    if leg.action is :set_down(:slot(_)) and leg.load is some(box) {
      delivery = Delivery { move: yard.moves[box], time: leg.end }
      if delivery.lateness() > 0 { late.push(delivery) }
    }
  }

  late
}

fn late_section(late: [Delivery]) -> Text {
  if late.is_empty() { return "No late boxes\n" }
  rows = late.map(delivery => late_row(delivery))
  total = format_time(late.sum(delivery => TotalLateness(delivery.lateness())))
  "Late boxes\n{unicode.format_table(rows, [])}{late.size.with_noun("box", "boxes")} late, by {total} in total\n"
}

fn late_row(delivery: Delivery) -> List<Text> {
  [
    "",
    delivery.move.box,
    "due {format_time(delivery.move.due)}",
    "delivered {format_time(delivery.time)}",
    "late by {format_time(delivery.lateness())}",
  ]
}
