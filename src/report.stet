// Writes a plan for people to read.
import unicode
import ./plan { Leg, Plan }
import ./tally { EmptyTravel, Figures, LateBox }
import ./units { TotalLateness, format_meters, format_time }
import ./yard { Place, Yard }

pub fn render(yard: Yard, plan: Plan, figures: Figures) -> Text {
  // Each crane's timeline has its own empty travel under it, and then come the late boxes.
  spec sea = crane_section(yard, "Sea crane", plan.timelines.sea, figures.empty_travel.sea)
  spec land = crane_section(yard, "Land crane", plan.timelines.land, figures.empty_travel.land)
  spec late = late_section(yard, figures.late, figures.total_lateness)
  claim result.starts_with("{sea}\n{land}\n{late}")

  moves = yard.moves.size.with_noun("move", "moves")
  handovers = figures.handovers.with_noun("handover", "handovers")
  [
    crane_section(yard, "Sea crane", plan.timelines.sea, figures.empty_travel.sea),
    crane_section(yard, "Land crane", plan.timelines.land, figures.empty_travel.land),
    late_section(yard, figures.late, figures.total_lateness),
    "{moves}, {handovers}, finished at {format_time(plan.finish)}\n",
  ].join("\n")
}

fn crane_section(yard: Yard, title: Str, legs: [Leg], empty: EmptyTravel) -> Text {
  claim result.contains("Empty travel: {format_meters(empty.total)}")

  rows = legs.map(leg => timeline_row(yard, leg))
  backing = empty.backing_away
  note = if backing > 0 { ", including {format_meters(backing)} to back away" } else { "" }
  "{title}\n{unicode.format_table(rows, [])}Empty travel: {format_meters(empty.total)}{note}\n"
}

// The first cell is empty, to indent the row.
fn timeline_row(yard: Yard, leg: Leg) -> List<Text> {
  var path = format_meters(leg.from)
  if leg.to != leg.from { path += " -> {format_meters(leg.to)}" }
  ["", "{format_time(leg.start)}-{format_time(leg.end)}", path, describe(yard, leg)]
}

fn describe(yard: Yard, leg: Leg) -> Text {
  box = if leg.load is some(index) { yard.moves[index].box } else { "" }
  holding = if leg.load is none { "" } else { ", holding {box}" }
  other = "the {leg.crane.other().name} crane"
  match leg.action {
    :travel => if leg.load is none { "travel empty" } else { "carry {box}" }
    :travel_to_park => "travel empty to park"
    :back_away => "back away for {other}{holding}"
    :wait => "wait for {other}{holding}"
    :wait_to_lift(index) => "wait to lift {yard.moves[index].box}"
    :park => "park"
    :lift(place) => "lift {box} from {place_name(yard, place)}"
    :set_down(place) => "set down {box} at {place_name(yard, place)}"
  }
}

fn place_name(yard: Yard, place: Place) -> Text {
  match place {
    :space(index) => "space {yard.spaces[index].name}"
    :slot(0) => "the ship end"
    :slot(position) => if position == yard.length { "the truck end" } else { "the stack" }
  }
}

fn late_section(yard: Yard, late: [LateBox], total: TotalLateness) -> Text {
  claim (result == "No late boxes\n") == late.is_empty()
  claim late.is_empty() or result.contains(late_table(yard, late))
  claim late.is_empty() or result.ends_with(" late, by {format_time(total)} in total\n")

  if late.is_empty() { return "No late boxes\n" }
  count = late.size.with_noun("box", "boxes")
  "Late boxes\n{late_table(yard, late)}{count} late, by {format_time(total)} in total\n"
}

fn late_table(yard: Yard, late: [LateBox]) -> Text {
  // Each late box has one row, which has its name, how late it is and any ready time.
  claim any unicode.format_table(rows, _) returned table_text {
    result == table_text and rows.size == late.size and every i, entry in late {
      rows[i].has(yard.moves[entry.box].box)
        and rows[i].has("late by {format_time(entry.lateness)}")
        and if yard.moves[entry.box].last_ready() is some(ready) {
          rows[i].last() == "ready {format_time(ready)}"
        } else {
          rows[i].size == 5
        }
    }
  }

  unicode.format_table(late.map(entry => late_row(yard, entry)), [])
}

fn late_row(yard: Yard, entry: LateBox) -> List<Text> {
  move = yard.moves[entry.box]
  var row: List<Text> = [
    "",
    move.box,
    "due {format_time(entry.due)}",
    "delivered {format_time(entry.delivered)}",
    "late by {format_time(entry.lateness)}",
  ]

  if move.last_ready() is some(ready) { row.push("ready {format_time(ready)}") }
  row
}
