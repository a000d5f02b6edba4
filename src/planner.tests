import random { Rng }
import ./extremes { Extreme, Pick, Spot }
import ./samples { Sketch, same_moves, small_yard, usual_yard }
import ./tally { LateBox }
import ./units { format_time }
import ./yard { Side }
import ./yard_file

pub fn late_boxes(yard: Yard, effort: Size) -> List<LateBox> {
  Figures.of(yard, make_plan(yard, effort)).late
}

test "every yard that's accepted gets a plan that passes the checks" (sketch: Sketch) {
  _ = make_plan(yard_file.parse(sketch.text()), each(0, 50))
}

test "with no moves, nothing happens" {
  plan = make_plan(small_yard(""), 50)
  expect plan.finish == 0 and plan.legs().is_empty()
}

test "with no search, the move that's due first is done first" {
  plan = make_plan(small_yard("move A from 0 to 20 due 0:09\nmove B from 0 to 20 due 0:01"), 0)
  expect plan.timelines.sea[0].load == 1
}

// Generated lists are mostly too short to need a second round.
test "a long list gets a plan that passes the checks" (sketch: Sketch, seed: u16) {
  var rng = random.new(seed), long = copy sketch
  for _ in 0..50 {
    long.moves.push((rng.below(11), rng.below(11), rng.below(21)))
  }

  _ = make_plan(yard_file.parse(long.text()), 10)
}

test "a long list in a yard of any size gets a plan that passes the checks" (
  extreme: Extreme,
  seed: u16,
) {
  var rng = random.new(seed), long = copy extreme
  for _ in 0..50 {
    long.moves.push((random_spot(edit rng), random_spot(edit rng), random_pick(edit rng)))
  }

  _ = make_plan(yard_file.parse(long.text()), 10)
}

fn random_spot(edit rng: Rng) -> Spot {
  Spot { side: Side.all[rng.below(2)], is_shared: rng.below(3) == 0, pick: random_pick(edit rng) }
}

fn random_pick(edit rng: Rng) -> Pick {
  match rng.below(4) {
    0 => :lowest
    1 => :highest
    else => :other(u32(rng.below(1_000_000)))
  }
}

test "over many rounds, the search rescues boxes that due order would make late" {
  var rng = random.new(1), moves = ""
  for box in 0..80 {
    end = if rng.below(2) == 0 { "ship" } else { "truck" }
    slot = "{rng.between(5, 95)}"
    path = if rng.below(2) == 0 { "{end} to {slot}" } else { "{slot} to {end}" }
    moves += "move B{box} from {path} due {format_time(300 + 47 * box)}\n"
  }

  yard = small_yard(moves)
  expect late_boxes(yard, 0).size > 20
  expect late_boxes(yard, 2000) == []
}

test "moves that aren't ready don't crowd out those that are" {
  yard = usual_yard([
    same_moves("In", 30, "from truck ready 09:00 to 210 due 09:50"),
    same_moves("Out", 30, "from 210 to truck due 09:51"),
  ])
  expect late_boxes(yard, each(0, 20_000)) == []
}

test "one crane's long wait doesn't keep the other from its work" {
  awaited = each(
    "ship ready 12:00 to truck due 13:00",
    "ship to truck ready 12:00 due 13:00",
    "ship ready 12:00 to 200 due 13:00",
  )
  meanwhile = each("210 to truck due 13:01", "truck to 40 due 13:01", "truck to ship due 13:01")
  yard = usual_yard([
    "space H at 150",
    same_moves("A", 20, "from {awaited}"),
    same_moves("M", 40, "from {meanwhile}"),
  ])
  expect late_boxes(yard, each(0, 500)) == []
}

test "one crane's long wait doesn't hold up the other, even to save empty travel" {
  yard = usual_yard([
    "space H1 at 140",
    "space H2 at 170",
    "move A from truck ready 12:35:28 to 220 due 13:35",
    "move B from 252 to truck ready 12:00 due 13:00",
    "move C from ship to 261 due 22:00",
    "move D from truck to ship due 22:00",
    "move E from 52 to 155 due 22:00",
    same_moves("F", 2, "from ship to truck due 22:00"),
    "move G from truck to truck due 22:00",
  ])
  plan = make_plan(yard, 20_000)
  expect not plan.legs().any(leg => leg.action is :wait and leg.duration() > 600)
}

test "a crane backs away during a long wait, even if staying would save empty travel" {
  var yard = usual_yard([
    "move A from 200 ready 08:30 to ship due 08:35",
    "move B from 120 to truck due 12:00",
    "move C from truck ready 11:00 to truck due 12:00",
  ])
  yard.cranes.sea.home = 20_000
  plan = make_plan(yard, 2000)
  expect not plan.timelines.land.any(leg => leg.action is :wait and leg.duration() > 60)
}

test "a crane goes straight to park, though it's in the way many rounds before the last" {
  yard = usual_yard([
    "park sea at ship",
    "move A from 20 to 25 due 08:02",
    same_moves("T", 60, "from truck to 40 due 12:00"),
  ])
  plan = make_plan(yard, each(0, 200))
  expect plan.timelines.sea.last_items(3).map(leg => leg.action)
    == [:set_down(:slot(2500)), :travel_to_park, :park]
}

test "a crane's moves end near its parking place, though the other has many rounds to go" {
  (place, last_box) = each((0, 0), (28, 1))
  yard = usual_yard([
    "park sea at {place}",
    "move A from 10 to ship due 12:00",
    "move B from 0 to 28 due 12:00",
    same_moves("T", 60, "from truck to truck due 12:00"),
  ])
  expect make_plan(yard, 500).timelines.sea.filter_map(leg => leg.load).last() == last_box
}
