import ./samples { small_yard }

// Forty moves for the sea crane, listed with the most urgent last, and then one for the land crane.
// The land crane could do the forty too.
fn rush_near_the_ship() -> Yard {
  moves = List.filled_by(40, box => "move S{box} from 10 to 20 due {40 - box}:00")
  small_yard(moves.join("\n") + "\nmove L from truck to 80 due 99:00")
}

test "each crane gets its most urgent moves, however busy the other is" {
  yard = rush_near_the_ship()
  var backlog = Backlog.new(yard, Dispatcher.new(yard), []), queues = Schedule { sea: [], land: [] }
  backlog.top_up(yard, Dispatcher.new(yard), edit queues)
  expect queues.sea.map(haul => haul.box) == List.filled_by(window, index => 39 - index)
  expect queues.land.map(haul => haul.box) == [40]
}

test "a crane is topped up once enough of its moves are delivered, by either crane" {
  yard = rush_near_the_ship()
  var backlog = Backlog.new(yard, Dispatcher.new(yard), []), queues = Schedule { sea: [], land: [] }
  backlog.top_up(yard, Dispatcher.new(yard), edit queues)
  queues.land = replace(edit queues.sea, [])
  backlog.forget_delivered(queues)
  expect not backlog.needs_top_up()

  queues.land.truncate(low_mark)
  backlog.forget_delivered(queues)
  expect backlog.needs_top_up()
  backlog.top_up(yard, Dispatcher.new(yard), edit queues)
  expect queues.sea.size == window - low_mark and not backlog.needs_top_up()
}

test "a move that's due after a cut-off waits until all that are due by then are in" {
  yard = rush_near_the_ship()
  hours = each(16, 17)
  var backlog = Backlog.new(yard, Dispatcher.new(yard), [99 * 3600, hours * 3600])
  var queues = Schedule { sea: [], land: [] }
  backlog.top_up(yard, Dispatcher.new(yard), edit queues)
  expect queues.sea.size == 16 and not backlog.needs_top_up()
  expect queues.land.map(haul => haul.box) == if hours == 16 { [40] } else { [] }
}

fn first_round(yard: Yard, cutoffs: [ClockTime]) -> PerCrane<List<Int>> {
  var backlog = Backlog.new(yard, Dispatcher.new(yard), cutoffs)
  var queues = Schedule { sea: [], land: [] }
  backlog.top_up(yard, Dispatcher.new(yard), edit queues)
  PerCrane { sea: queues.sea.map(haul => haul.box), land: queues.land.map(haul => haul.box) }
}

test "a crane that's free gets the most urgent move that's ready, or else the first to be ready" {
  // Each move takes 20 s.
  yard = small_yard("""
    move B0 from 0 to 0 due 5:00
    move B1 from 0 to 0 due 4:00
    move B2 from 0 ready 0:00:21 to 0 due 1:00
    move B3 from 0 to 0 ready 0:00:30 due 2:00
    move B4 from 0 ready 2:00 to 0 due 0:30
    move B5 from 0 ready 1:00 to 0 due 7:00
    move B6 from 0 ready 1:00 to 0 due 6:00
    """)
  expect first_round(yard, []).sea == [1, 3, 2, 0, 6, 5, 4]
}

test "a handover that isn't ready stays out while the other crane has moves that can start sooner" {
  // The land crane has its fill after 320 s. The handover needs 130 s before its last set-down.
  moves = List.filled_by(20, box => "move L{box} from truck to truck due 9:00").join("\n")
  (ready, sea_count) = each(("0:07:30", 1), ("0:07:31", 0))
  yard = small_yard("{moves}\nmove S from ship to truck ready {ready} due 0:10")
  expect first_round(yard, []).sea.size == sea_count
}

test "a cut-off doesn't hold work back for a move that isn't ready" {
  yard = small_yard("move S from ship ready 2:00 to 5 due 1:00\nmove L from truck to ship due 9:00")
  expect first_round(yard, [3600]).sea == [1, 0]
}
