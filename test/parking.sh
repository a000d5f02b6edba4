#!/bin/sh
# Runs the built program, $PROGRAM, on long lists of moves with park lines. It runs in an empty
# folder.
set -eu

# Plans 50,000 moves from the ship to the first $1 meters of stack, with the cranes parking at $2
# and $3.
plan() {
  awk -v depth="$1" -v sea="$2" -v land="$3" 'BEGIN {
    print "block 300 gap 30"
    print "sea at ship empty 4 loaded 3 lift 25 set 25"
    print "land at truck empty 4 loaded 3 lift 25 set 25"
    print "space H1 at 140"
    print "park sea at " sea
    print "park land at " land
    for (i = 0; i < 50000; i++) {
      printf "move B%d from ship to %d due %d:00\n", i, 1 + i * 7919 % depth, 1 + i / 20
    }
  }' | "$PROGRAM" --effort 20 > plan
  grep -q '^50,000 moves' plan
  [ "$(grep -c 'travel empty to park' plan)" = 2 ]
  grep -q -- "-> $2 m  *travel empty to park" plan
  grep -q -- "-> $3 m  *travel empty to park" plan
}

# The land crane has nothing to do, so it parks at the start.
plan 25 100 130
grep -q '^  00:00:00-00:00:43  *300 m -> 130 m  *travel empty to park' plan

# Both parking places are in the way all day, and each crane still makes just one trip to park.
plan 299 135.5 165.5
