#!/bin/sh
# Runs the built program, $PROGRAM, on long lists of moves. It runs in an empty folder.
set -eu

# Prints a yard with $1 moves, one due every $2 seconds, to and from the first $3 meters of stack.
yard() {
  awk -v moves="$1" -v pace="$2" -v depth="$3" 'BEGIN {
    print "block 300 gap 30"
    print "sea at ship empty 4 loaded 3 lift 25 set 25"
    print "land at truck empty 4 loaded 3 lift 25 set 25"
    print "space H1 at 140"
    print "space H2 at 160"
    for (i = 0; i < moves; i++) {
      end = (depth > 150 && i % 5 < 2) ? "truck" : "ship"
      slot = 1 + i * 7919 % depth
      path = (i % 7 < 4) ? end " to " slot : slot " to " end
      due = 900 + i * pace
      printf "move B%d from %s due %d:%02d\n", i, path, due / 3600, due / 60 % 60
    }
  }'
}

# A plan mustn't change unless a rule does.
expect_checksum() {
  [ "$(cksum < plan)" = "$1" ] || { echo "the plan has changed"; exit 1; }
}

# A busy day at the usual effort.
yard 1000 80 299 | "$PROGRAM" > plan
grep -q '^No late boxes' plan
grep -q '^1,000 moves' plan
expect_checksum '2934920702 256836'

# Far more than the cranes can keep up with.
yard 100000 10 299 | "$PROGRAM" --effort 20 > plan
grep -q '^100,000 moves' plan
expect_checksum '2039349854 34657300'

# Nothing that the land crane can reach, so its timeline falls ever further behind.
yard 100000 10 25 | "$PROGRAM" --effort 20 > plan
grep -q '^100,000 moves, 0 handovers' plan

# The longest block and the slowest cranes, starting at the last second that the clock allows. Each
# box is as overdue as it may be and crosses the whole block, and the plan runs for centuries.
awk 'BEGIN {
  print "block 10000 gap 0.01"
  print "start 9999:59:59"
  print "sea at ship empty 0.01 loaded 0.01 lift 86400 set 86400"
  print "land at truck empty 0.01 loaded 0.01 lift 86400 set 86400"
  print "space H1 at 0.01"
  print "space H2 at 9999.99"
  for (i = 0; i < 20000; i++) {
    printf "move B%d from %s due 9987:59:59\n", i, i % 3 ? "ship to truck" : "truck to ship"
  }
}' | "$PROGRAM" --effort 20 > plan
grep -q '^20,000 boxes late' plan
grep -q '^20,000 moves, 20,000 handovers' plan
