import ./ranking { Cost, Forecast }
import ./samples { Sketch, small_yard }
import ./schedule { append_move, usual_route }
import ./yard_file

fn in_listed_order(yard: Yard) -> Schedule {
  var queues = Schedule { sea: [], land: [] }
  for box, move in yard.moves { append_move(edit queues, yard, box, usual_route(yard, move)) }
  queues
}

fn searched(yard: Yard, trials: Size) -> Schedule {
  improve(yard, Dispatcher.new(yard), in_listed_order(yard), trials)
}

fn forecast_of(yard: Yard, queues: Schedule) -> Forecast? {
  forecast(yard, Dispatcher.new(yard), queues)
}

// With no ready times, a forecast has nothing else.
fn cost_of(yard: Yard, queues: Schedule) -> Cost? {
  outcome = try forecast_of(yard, queues)
  expect outcome == Forecast { cost: outcome.cost }
  outcome.cost
}

test "a box is taken along on what would be an empty trip" {
  yard = small_yard("move A from 8 to 0 due 1:00\nmove B from 0 to 8 due 1:00")
  expect cost_of(yard, searched(yard, 200)) == Cost { lateness: 0, finish: 56, empty_travel: 0 }
}

test "being on time matters more than finishing early" {
  yard = small_yard("move B from 0 to 8 due 1:00\nmove A from 8 to 0 due 0:00:32")
  expect cost_of(yard, searched(yard, 200)) == Cost { lateness: 0, finish: 60, empty_travel: 800 }
}

test "the trip to park counts in the finish and the empty travel, but lateness comes first" {
  (due, cost) = each(
    ("1:00", Cost { lateness: 0, finish: 53, empty_travel: 600 }),
    ("0:00:23", Cost { lateness: 0, finish: 55, empty_travel: 1000 }),
  )
  yard = small_yard("park sea at ship\nmove A from 2 to 0 due {due}\nmove B from 0 to 8 due 1:00")
  expect cost_of(yard, searched(yard, 200)) == cost
}

test "a crane that has nothing to do takes a move from the busy one" {
  yard = small_yard("move A from 0 to 9 due 1:00\nmove B from 40 to 45 due 1:00")
  expect in_listed_order(yard).land.is_empty()
  expect searched(yard, 200).land.map(haul => haul.box) == [1]
}

test "a box that one crane could carry is handed over if that's quicker" {
  var yard = small_yard("move A from 0 to 90 due 1:00")
  expect searched(yard, 200).land.is_empty()
  yard.cranes.sea.loaded_speed = 20
  expect searched(yard, 200).land.map(haul => haul.from) == [:space(0)]
}

test "the search never deadlocks, or does worse than where it began" (sketch: Sketch) {
  yard = yard_file.parse(sketch.text())
  expect forecast_of(yard, searched(yard, 50)) is some(after)
    and forecast_of(yard, in_listed_order(yard)) is some(before)
    and after.rank() <= before.rank()
}

// Tries every route, place in the order and right of way for the moves from `box` on.
fn least_cost(yard: Yard, queues: Schedule, box: Int) -> Cost? {
  move = yard.moves.get(box) else return cost_of(yard, queues)
  var costs = List<Cost>()
  for route in [Route.direct(:sea), :direct(:land), :handover(0)] {
    if not route.suits(yard, move) { continue }
    for sea_index in 0..=queues.sea.size {
      for land_index in 0..=queues.land.size {
        for rights in 0..4 {
          var next = copy queues
          add_move(edit next, yard, box, route, (side, _) => if side is :sea {
            sea_index
          } else {
            land_index
          })

          for edit haul in next.sea {
            if haul.box == box { haul.has_right_of_way = rights % 2 == 1 }
          }

          for edit haul in next.land {
            if haul.box == box { haul.has_right_of_way = rights >= 2 }
          }

          if least_cost(yard, next, box + 1) is some(cost) { costs.push(cost) }
        }
      }
    }
  }

  costs.min()
}

test "on these yards of three moves, the search finds the best schedule there is" {
  var rng = random.new(each(0..20)), moves = ""
  for box in 0..3 {
    moves += "move B{box} from {rng.below(11) * 10} to {rng.below(11) * 10} due 0:0{rng.below(5)}\n"
  }

  yard = small_yard(moves)
  expect cost_of(yard, searched(yard, 20_000))
    == least_cost(yard, Schedule { sea: [], land: [] }, 0)
}
