#!/bin/sh
# Runs the built program, $PROGRAM, on long lists of moves with ready times. It runs in an empty
# folder.
set -eu

# Prints a yard with $1 moves, one every $2 seconds. Each is due 15 minutes after its ship or its
# truck comes, and one in ten goes from one to the other.
yard() {
  awk -v moves="$1" -v pace="$2" '
    function clock(time) { return sprintf("%d:%02d", time / 3600, time / 60 % 60) }
    BEGIN {
      print "block 300 gap 30"
      print "sea at ship empty 4 loaded 3 lift 25 set 25"
      print "land at truck empty 4 loaded 3 lift 25 set 25"
      print "space H1 at 140"
      print "space H2 at 160"
      for (i = 0; i < moves; i++) {
        end = (i % 5 < 2 ? "truck" : "ship") " ready " clock(i * pace)
        other = i % 10 ? 1 + i * 7919 % 299 : "ship"
        path = (i % 7 < 4) ? end " to " other : other " to " end
        printf "move B%d from %s due %s\n", i, path, clock(i * pace + 900)
      }
    }'
}

# A shift at the usual effort.
yard 400 90 | "$PROGRAM" > plan
grep -q 'wait to lift' plan
grep -q '^No late boxes' plan
grep -q '^400 moves' plan

# A plan mustn't change unless a rule does.
[ "$(cksum < plan)" = '3984138689 115299' ] || { echo "the plan has changed"; exit 1; }

# Far more than the cranes can keep up with, and then so few that they mostly wait.
for pace in 10 300; do
  yard 50000 "$pace" | "$PROGRAM" --effort 20 > plan
  grep -q '^50,000 moves' plan
done
