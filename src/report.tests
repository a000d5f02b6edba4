import ./planner
import ./samples { small_yard }
import ./yard { PerCrane }

fn report_for(moves: Str) -> Text {
  yard = small_yard(moves)
  plan = planner.make_plan(yard, 0)
  render(yard, plan, Figures.of(yard, plan))
}

test "a box that's set down at its due time is on time, and one second later is late" {
  expect report_for("move A from 0 to 20 due 0:00:40").contains("No late boxes")
  expect report_for("move A from 0 to 20 due 0:00:39").contains("""
    Late boxes
      A  due 00:00:39  delivered 00:00:40  late by 00:00:01
    1 box late, by 00:00:01 in total
    """)
}

test "a ready time is shown for a late box even if it held nothing up, and only for a late box" {
  moves =
    "start 1:00\nmove A from 0 ready 0:30 to 20 due 1:00\nmove B from 100 ready 1:10 to 80 due 2:00"
  expect report_for(moves).contains("""
    Late boxes
      A  due 01:00:00  delivered 01:00:40  late by 00:00:40  ready 00:30:00
    1 box late
    """)
}

test "a box isn't delivered, or late twice, by being handed over" {
  expect report_for("move A from 0 to 100 due 0:00").contains("1 box late, by 00:02:25 in total")
}

test "backing away with a box isn't empty travel" {
  yard = small_yard("move A from 0 to 20 due 0:00")
  leg = Leg { crane: :sea, action: :back_away, start: 0, end: 5, from: 550, to: 50, load: 0 }
  figures = Figures.of(yard, Plan { timelines: PerCrane { sea: [leg], land: [] }, finish: 5 })
  expect crane_section(yard, "Sea", [leg], figures.empty_travel.sea) == """
    Sea
      00:00:00-00:00:05  5.5 m -> 0.5 m  back away for the land crane, holding A
    Empty travel: 0 m

    """
}

test "a yard with no moves has empty timelines" {
  expect report_for("") == """
    Sea crane
    Empty travel: 0 m

    Land crane
    Empty travel: 0 m

    No late boxes

    0 moves, 0 handovers, finished at 00:00:00

    """
}

expect not report_for("move A\u{1b}[2J from 0 to 20 due 0:00").contains("\u{1b}")

test "the total lateness may be more than an Int holds" {
  yard = small_yard(List.filled_by(4, box => "move B{box} from 0 to 0 due 0:00").join("\n"))
  var plan = planner.make_plan(yard, 0)
  for edit leg in plan.timelines.sea {
    if leg.action is :set_down(_) { leg.end = 3600 * 1_000_000_000_000_000 }
  }

  report = render(yard, plan, Figures.of(yard, plan))
  expect report.contains("4 boxes late, by 4000000000000000:00:00 in total\n")
}
