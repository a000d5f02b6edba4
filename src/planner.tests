import random { Rng }
import ./extremes { Extreme, Pick, Spot }
import ./samples { Sketch, small_yard }
import ./tally { LateBox }
import ./units { format_time }
import ./yard { Side, Space }
import ./yard_file

pub fn late_boxes(yard: Yard, effort: Size) -> List<LateBox> {
  Figures.of(yard, make_plan(yard, effort)).late
}

test "every yard that's accepted gets a plan that passes the checks" (sketch: Sketch) {
  _ = make_plan(yard_file.parse(sketch.text()), each(0, 50))
}

test "with no moves, nothing happens" {
  plan = make_plan(small_yard(""), 50)
  expect plan.finish == 0 and plan.legs().is_empty()
}

test "with no search, the move that's due first is done first" {
  plan = make_plan(small_yard("move A from 0 to 20 due 0:09\nmove B from 0 to 20 due 0:01"), 0)
  expect plan.timelines.sea[0].load == 1
}

// Generated lists are mostly too short to need a second round.
test "a long list gets a plan that passes the checks" (sketch: Sketch, seed: u16) {
  var rng = random.new(seed), long = copy sketch
  for _ in 0..50 {
    long.moves.push((rng.below(11), rng.below(11), rng.below(21)))
  }

  _ = make_plan(yard_file.parse(long.text()), 10)
}

test "a long list in a yard of any size gets one too" (extreme: Extreme, seed: u16) {
  var rng = random.new(seed), long = copy extreme
  for _ in 0..50 {
    long.moves.push((random_spot(edit rng), random_spot(edit rng), random_pick(edit rng)))
  }

  _ = make_plan(yard_file.parse(long.text()), 10)
}

fn random_spot(edit rng: Rng) -> Spot {
  Spot { side: Side.all[rng.below(2)], is_shared: rng.below(3) == 0, pick: random_pick(edit rng) }
}

fn random_pick(edit rng: Rng) -> Pick {
  match rng.below(4) {
    0 => :lowest
    1 => :highest
    else => :other(u32(rng.below(1_000_000)))
  }
}

test "over many rounds, the search rescues boxes that due order would make late" {
  var rng = random.new(1), moves = ""
  for box in 0..80 {
    end = if rng.below(2) == 0 { "ship" } else { "truck" }
    slot = "{rng.between(5, 95)}"
    path = if rng.below(2) == 0 { "{end} to {slot}" } else { "{slot} to {end}" }
    moves += "move B{box} from {path} due {format_time(300 + 47 * box)}\n"
  }

  yard = small_yard(moves)
  expect late_boxes(yard, 0).size > 20
  expect late_boxes(yard, 2000) == []
}

// A block of 300 m with so many of each move. It has a space if any move is from the ship.
fn yard_with(groups: [(Size, Str)]) -> Yard {
  pace = "empty 4 loaded 3 lift 25 set 20"
  var text = "block 300 gap 30\nstart 08:00\nsea at ship {pace}\nland at truck {pace}\n"
  for group, (count, move) in groups {
    for box in 0..count { text += "move B{group}-{box} from {move}\n" }
  }

  if text.contains("from ship") { text += "space H at 150" }
  yard_file.parse(text)
}

test "moves that aren't ready don't crowd out those that are" {
  yard = yard_with([(30, "truck ready 09:00 to 210 due 09:50"), (30, "210 to truck due 09:51")])
  expect late_boxes(yard, each(0, 20_000)) == []
}

test "the search doesn't put work off until after a wait, when the other crane finishes later" {
  yard = yard_with([
    (30, "truck ready 09:00 to 210 due 09:50"),
    (30, "210 to truck due 09:51"),
    (30, "ship ready 09:00 to 60 due 10:40"),
  ])
  expect Figures.of(yard, propose(yard, 5000, [], none).0).late == []
}

test "one crane's long wait doesn't keep the other from its work" {
  awaited = each(
    "ship ready 12:00 to truck due 13:00",
    "ship to truck ready 12:00 due 13:00",
    "ship ready 12:00 to 200 due 13:00",
  )
  meanwhile = each("210 to truck due 13:01", "truck to 40 due 13:01", "truck to ship due 13:01")
  yard = yard_with([(20, awaited), (40, meanwhile)])
  expect late_boxes(yard, each(0, 500)) == []
}

test "nor does it where putting the work off would save empty travel" {
  var yard = yard_with([
    (1, "truck ready 12:35:28 to 220 due 13:35"),
    (1, "252 to truck ready 12:00 due 13:00"),
    (1, "ship to 261 due 22:00"),
    (1, "truck to ship due 22:00"),
    (1, "52 to 155 due 22:00"),
    (2, "ship to truck due 22:00"),
    (1, "truck to truck due 22:00"),
  ])
  yard.spaces = [Space { name: "H1", position: 14_000 }, Space { name: "H2", position: 17_000 }]
  plan = make_plan(yard, 20_000)
  expect not plan.legs().any(leg => leg.action is :wait and leg.duration() > 600)
}

test "a crane backs away during a long wait, even if staying would save empty travel" {
  var yard = yard_with([
    (1, "200 ready 08:30 to ship due 08:35"),
    (1, "120 to truck due 12:00"),
    (1, "truck ready 11:00 to truck due 12:00"),
  ])
  yard.cranes.sea.home = 20_000
  plan = make_plan(yard, 2000)
  expect not plan.timelines.land.any(leg => leg.action is :wait and leg.duration() > 60)
}

test "a crane goes straight to park, though it's in the way many rounds before the last" {
  var yard = yard_with([(1, "20 to 25 due 08:02"), (60, "truck to 40 due 12:00")])
  yard.cranes.sea.parking = 0
  plan = make_plan(yard, each(0, 200))
  expect plan.timelines.sea.last_items(3).map(leg => leg.action)
    == [:set_down(:slot(2500)), :travel_to_park, :park]
}

test "a crane's moves end near its parking place, though the other has many rounds to go" {
  var yard = yard_with([
    (1, "10 to ship due 12:00"),
    (1, "0 to 28 due 12:00"),
    (60, "truck to truck due 12:00"),
  ])
  (place, last_box) = each((0, 0), (2800, 1))
  yard.cranes.sea.parking = place
  expect make_plan(yard, 500).timelines.sea.filter_map(leg => leg.load).last() == last_box
}
