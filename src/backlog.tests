import ./samples { small_yard }

// Forty moves for the sea crane, listed with the most urgent last, and then one for the land crane.
// The land crane could do the forty too.
fn rush_near_the_ship() -> Yard {
  moves = List.filled_by(40, box => "move S{box} from 10 to 20 due {40 - box}:00")
  small_yard(moves.join("\n") + "\nmove L from truck to 80 due 99:00")
}

test "each crane gets its most urgent moves, however busy the other is" {
  yard = rush_near_the_ship()
  var backlog = Backlog.new(yard, []), queues = Schedule { sea: [], land: [] }
  backlog.top_up(yard, edit queues)
  expect queues.sea.map(haul => haul.box) == List.filled_by(window, index => 39 - index)
  expect queues.land.map(haul => haul.box) == [40]
}

test "a crane is topped up once enough of its moves are delivered, by either crane" {
  yard = rush_near_the_ship()
  var backlog = Backlog.new(yard, []), queues = Schedule { sea: [], land: [] }
  backlog.top_up(yard, edit queues)
  queues.land = replace(edit queues.sea, [])
  backlog.forget_delivered(queues)
  expect not backlog.needs_top_up()

  queues.land.truncate(low_mark)
  backlog.forget_delivered(queues)
  expect backlog.needs_top_up()
  backlog.top_up(yard, edit queues)
  expect queues.sea.size == window - low_mark and not backlog.needs_top_up()
}

test "a move that's due after a cut-off waits until all that are due by then are in" {
  yard = rush_near_the_ship()
  hours = each(16, 17)
  var backlog = Backlog.new(yard, [99 * 3600, hours * 3600])
  var queues = Schedule { sea: [], land: [] }
  backlog.top_up(yard, edit queues)
  expect queues.sea.size == 16 and not backlog.needs_top_up()
  expect queues.land.map(haul => haul.box) == if hours == 16 { [40] } else { [] }
}
