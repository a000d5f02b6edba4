#!/bin/sh
# Runs the built program, $PROGRAM, on a very long rush that has nothing to spare. It runs in an
# empty folder.
set -eu

# Plans 50,000 boxes from the ship that are due at $1, and $2 that cross their path but can wait.
plan() {
  awk -v due="$1" -v later="$2" 'BEGIN {
    print "block 300 gap 30"
    print "sea at ship empty 4 loaded 1.5 lift 25 set 20"
    print "land at truck empty 4 loaded 1.5 lift 25 set 20"
    for (i = 0; i < later; i++) printf "move T%d from truck to 30 due 9999:00\n", i
    for (i = 0; i < 50000; i++) printf "move S%d from ship to 270 due %s\n", i, due
  }' | "$PROGRAM" --effort 20 > plan
  grep -q '^No late boxes' plan
}

plan 9000:00 0
finish=$(sed -n 's/.*finished at //p' plan)
plan "$finish" 1000
grep -q '^51,000 moves' plan
grep -q "^  [0-9:]*-$finish .*set down S" plan
