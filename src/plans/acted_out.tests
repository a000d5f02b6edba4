// Has the tool plan generated yards, and acts out what it prints.
import random
import server/scenarios
import /src/extremes { Extreme }
import /src/main { plan_for }
import /src/playback
import /src/samples { Sketch }

test "the printed plan keeps every rule, when it's acted out" (sketch: Sketch) with scenarios {
  playback.check(sketch.text(), plan_for(sketch.text(), "--effort 30"))
}

// Generated lists are mostly too short for a crane to be done before the last round.
test "the plan for a long list keeps every rule, when it's acted out" (sketch: Sketch, seed: u16)
    with scenarios {
  var rng = random.new(seed), long = copy sketch
  end = rng.below(2) * 10
  for _ in 0..25 { long.moves.push((end, rng.below(11), rng.below(21))) }
  playback.check(long.text(), plan_for(long.text(), "--effort 10"))
}

test "the plan for a yard of any size, pace and gap keeps every rule" (extreme: Extreme)
    with scenarios {
  playback.check(extreme.text(), plan_for(extreme.text(), "--effort 30"))
}

test "the plan for a yard that's at every limit at once keeps every rule" with scenarios {
  slow = "empty 0.01 loaded 0.01 lift 86400 set 86400"
  fast = "empty 100 loaded 100 lift 1 set 1"
  input = """
    block 10000 gap {each("0.01", "5000")}
    start 9999:59:59
    sea at 0 {each(slow, fast)}
    land at 10000 {each(slow, fast)}
    space H at 5000
    move A from 0 to 10000 due 9987:59:59
    move B from 10000 to 0 due 9999:59:59
    move C from 9999.99 to 0.01 due 9999:59:59
    move D from 5000 to 5000 due 9987:59:59
    """
  playback.check(input, plan_for(input, "--effort 30"))
}
