import random { Rng }
import ./extremes { Extreme, Pick, Spot }
import ./samples { Sketch, small_yard }
import ./units { format_time }
import ./yard { Side }
import ./yard_file

test "every yard that's accepted gets a plan that passes the checks" (sketch: Sketch) {
  _ = make_plan(yard_file.parse(sketch.text()), each(0, 50))
}

test "with no moves, nothing happens" {
  plan = make_plan(small_yard(""), 50)
  expect plan.finish == 0 and plan.legs().is_empty()
}

test "with no search, the move that's due first is done first" {
  plan = make_plan(small_yard("move A from 0 to 20 due 0:09\nmove B from 0 to 20 due 0:01"), 0)
  expect plan.timelines.sea[0].load == 1
}

// Generated lists are mostly too short to need a second round.
test "a long list gets a plan that passes the checks" (sketch: Sketch, seed: u16) {
  var rng = random.new(seed), long = copy sketch
  for _ in 0..50 {
    long.moves.push((rng.below(11), rng.below(11), rng.below(21)))
  }

  _ = make_plan(yard_file.parse(long.text()), 10)
}

test "a long list in a yard of any size gets one too" (extreme: Extreme, seed: u16) {
  var rng = random.new(seed), long = copy extreme
  for _ in 0..50 {
    long.moves.push((random_spot(edit rng), random_spot(edit rng), random_pick(edit rng)))
  }

  _ = make_plan(yard_file.parse(long.text()), 10)
}

fn random_spot(edit rng: Rng) -> Spot {
  Spot { side: Side.all[rng.below(2)], is_shared: rng.below(3) == 0, pick: random_pick(edit rng) }
}

fn random_pick(edit rng: Rng) -> Pick {
  match rng.below(4) {
    0 => :lowest
    1 => :highest
    else => :other(u32(rng.below(1_000_000)))
  }
}

test "over many rounds, the search rescues boxes that due order would make late" {
  var rng = random.new(1), moves = ""
  for box in 0..80 {
    end = if rng.below(2) == 0 { "ship" } else { "truck" }
    slot = "{rng.between(5, 95)}"
    path = if rng.below(2) == 0 { "{end} to {slot}" } else { "{slot} to {end}" }
    moves += "move B{box} from {path} due {format_time(300 + 47 * box)}\n"
  }

  yard = small_yard(moves)
  expect late_count(yard, make_plan(yard, 0)) > 20
  expect late_count(yard, make_plan(yard, 2000)) == 0
}

fn late_count(yard: Yard, plan: Plan) -> Int {
  plan.legs().count(
    leg => leg.action is :set_down(:slot(_))
      and leg.load is some(box)
      and leg.end > yard.moves[box].due
  )
}
