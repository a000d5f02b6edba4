import ./samples { Sketch, small_yard }
import ./yard_file

test "every yard that's accepted gets a plan that passes the checks" (sketch: Sketch) {
  _ = make_plan(yard_file.parse(sketch.text()), each(0, 50))
}

test "with no moves, nothing happens" {
  plan = make_plan(small_yard(""), 50)
  expect plan.finish == 0 and plan.legs().is_empty()
}

test "with no search, the move that's due first is done first" {
  plan = make_plan(small_yard("move A from 0 to 20 due 0:09\nmove B from 0 to 20 due 0:01"), 0)
  expect plan.timelines.sea[0].load == 1
}
