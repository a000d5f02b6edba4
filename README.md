# Two Cranes, One Track

`cranes` plans a shift for two yard cranes that share one track and can't pass each other. The sea
crane serves ships at one end of a block of containers, and the land crane serves trucks at the
other. You give it a file with the block, the cranes and the boxes to move. It decides which crane
does each move and in what order, where a box is handed over, and who waits or backs away. It then
prints each crane's timeline, its empty travel and any late boxes.

## Running it

Build the program, and run it on an example:

    stet build -o tmp/cranes
    tmp/cranes examples/morning.yard

That file describes a block of 300 m, two spaces where a box can be handed over, and three moves:

    block 300 gap 30
    start 08:00

    sea   at ship   empty 4  loaded 3  lift 25  set 20
    land  at truck  empty 4  loaded 3  lift 25  set 20

    space H1 at 140
    space H2 at 170

    move MSKU101  from ship  to truck  due 08:04     # needs both cranes
    move TGHU202  from 120   to truck  due 08:03
    move CMAU303  from 190   to ship   due 08:05

Its plan is:

    Sea crane
      08:00:00-08:00:25  0 m             lift MSKU101 from the ship end
      08:00:25-08:00:40  0 m             wait for the land crane, holding MSKU101
      08:00:40-08:01:37  0 m -> 170 m    carry MSKU101
      08:01:37-08:01:57  170 m           set down MSKU101 at space H2
      08:01:57-08:02:02  170 m -> 190 m  travel empty
      08:02:02-08:02:27  190 m           lift CMAU303 from the stack
      08:02:27-08:03:31  190 m -> 0 m    carry CMAU303
      08:03:31-08:03:51  0 m             set down CMAU303 at the ship end
      08:03:51-08:04:32  0 m             park
    Empty travel: 20 m

    Land crane
      08:00:00-08:00:45  300 m -> 120 m  travel empty
      08:00:45-08:01:10  120 m           lift TGHU202 from the stack
      08:01:10-08:02:10  120 m -> 300 m  carry TGHU202
      08:02:10-08:02:30  300 m           set down TGHU202 at the truck end
      08:02:30-08:03:03  300 m -> 170 m  travel empty
      08:03:03-08:03:28  170 m           lift MSKU101 from space H2
      08:03:28-08:04:12  170 m -> 300 m  carry MSKU101
      08:04:12-08:04:32  300 m           set down MSKU101 at the truck end
    Empty travel: 310 m

    Late boxes
      MSKU101  due 08:04:00  delivered 08:04:32  late by 00:00:32
    1 box late, by 00:00:32 in total

    3 moves, 1 handover, finished at 08:04:32

Each row gives a span of time, where the crane is, and what it does. Empty travel is all the
distance that a crane goes without a box. A box is delivered when its set-down ends, and it's on
time if that's no later than its due time.

With no file, or with `-`, the program reads standard input. Its one option is `--effort N`, which
trades time for a better plan. The default is 20000. A shift of 400 moves then takes a few seconds,
or typically two to four times as long if boxes are late.

It exits with 0 when it prints a plan, even one with late boxes. It exits with 1 for a mistake in
the file, 2 for a wrong option or a file that can't be read, and 3 if the plan can't be written. A
closed pipe, as with `| head`, ends it quietly with 141.

## Writing the file

A file needs a `block`, a `sea` and a `land` line, and the others are optional. Lines may come in
any order, and `#` starts a comment. Keywords, `ship` and `truck` are in lower case only.

| Line | Meaning |
|-|-|
| `block METERS gap METERS` | The track's length, and the cranes' minimum distance, center to center. |
| `start TIME` | When the plan begins. It's 00:00 if this is left out. |
| `sea at PLACE empty SPEED loaded SPEED lift SECONDS set SECONDS` | The crane that serves ships: where it starts, its speeds in m/s, and how long it takes to lift a box and to set one down. |
| `land at …` | The same, for the crane that serves trucks. |
| `space NAME at METERS` | A free space for one box, which both cranes can reach. There may be any number. |
| `move BOX from PLACE [ready TIME] to PLACE [ready TIME] due TIME` | A box to move. There may be any number. The first ready time says when the box is there to be lifted, and the second when its destination can take it. A place with none is ready from the start. |
| `park sea at PLACE` | Where the sea crane goes when its work is done. Without this line, it stays where it finishes. |
| `park land at PLACE` | The same, for the land crane. |

**Places and numbers.** A PLACE is `ship` (0 m), `truck` (the block's length) or meters from the
ship end. Distances go up to 10,000 m and speeds up to 100 m/s, with two decimals. A lift or a
set-down takes whole seconds, up to a day.

Each crane reaches everything but the last `gap` meters at the other's end. A box that neither crane
can carry all the way is still one move, and the planner adds the handover. The whole file is
refused if a move can't be done, if a space is out of either crane's reach, or if a crane can't
reach its parking place or has two. The land crane has to start, and to park, at least the gap past
the sea crane.

**Names.** A NAME or a BOX is a single word, which the plan prints as it was written. A box has one
move, so the file is refused if two boxes, or two spaces, have the same name. Names are the same if
they differ only in upper and lower case, in characters that can't be seen, such as a no-break
space, or in how an accent is encoded. So `MSKU101` is `msku101`, but `É1` isn't `E1`.

**Times.** A TIME is `HH:MM` or `HH:MM:SS`. After midnight, keep counting, up to hour 9999: half
past one the next morning is `25:30`.
- A due time may be up to 12 hours before the start, and that box is already late.
- A ready time may be up to 12 hours before the start, and up to 12 hours after the due time, as for
  a delayed ship. Lateness still counts from the due time.
- If a time is outside those limits, the whole file is refused, since it can't say which day was
  meant. Any other time is taken as written, with no warning.
- For a box that's overdue from before midnight, count the start on too, as in `start 24:10` with
  `due 23:50`. With `start 00:10`, that box wouldn't be due until the coming night.

## How the cranes wait, make room and park

A crane that has to wait does so where it is, and then makes its trip without stopping. The plan's
rows say why it's waiting or moving.

**`wait to lift` means that a ready time holds the crane back.** A box isn't lifted before it's
there. Nor is it lifted for delivery so soon that it would reach its destination before that's
ready. The crane waits empty, and leaves so as to arrive just when the lift may begin. The first
crane of a handover needn't wait for the destination, so the box then sits in its space, which stays
taken.

**`wait for the sea crane` or `wait for the land crane` means that the other is in the way,** or has
yet to leave a handover or clear its space. This is a row of its own, even straight after a wait to
lift. A crane may wait with a box that it has just lifted, but not for 10 minutes or more. For a
wait that long, it goes to the box, waits over it empty, and lifts just in time to leave.

**`back away` means that the crane is making room.** It does so as soon as it's free, and only as
far as it has to, even if it has a wait to lift ahead of it or has finished. If its own next stop is
far enough away and it wouldn't be too early, it can go there instead. A crane that has to back away
after a lift takes the box with it, and holds it until the other crane's work there is done. That
box can hang for over 10 minutes, as can one on a slow crane's trip.

**`travel empty to park` is a crane's last trip,** if it has a `park` line and isn't there already.
It leaves as soon as it has set down its last box, or at the start if it has no moves. But it never
parks and comes out again. So if the other crane still needs the room for a lift or a set-down, the
trip comes after the last of those, even if that's hours away. Meanwhile the crane waits, and backs
away if it has to. If the other crane only stands in the way, it makes room, and goes to its own
parking place if it has one and is done.

**`park` means that the crane has nothing left to do.** It stays where it is until the plan ends.

### An example with ready times

In examples/trucks.yard, each move says when its truck will be there:

    block 300 gap 30
    start 08:00

    sea   at ship   empty 4  loaded 3  lift 25  set 20
    land  at truck  empty 4  loaded 3  lift 25  set 20

    move MSKU404  from truck ready 08:10  to 210                due 08:15  # a truck brings it
    move TGHU505  from 240                to truck ready 08:20  due 08:20  # a truck collects it

The crane waits empty for each truck, and has the second box there just as its truck comes. That box
is late. A late box's row ends with its ready time, or the later of two, and here that shows that
the truck is why:

    Sea crane
      08:00:00-08:20:20  0 m  park
    Empty travel: 0 m

    Land crane
      08:00:00-08:10:00  300 m           wait to lift MSKU404
      08:10:00-08:10:25  300 m           lift MSKU404 from the truck end
      08:10:25-08:10:55  300 m -> 210 m  carry MSKU404
      08:10:55-08:11:15  210 m           set down MSKU404 at the stack
      08:11:15-08:19:07  210 m           wait to lift TGHU505
      08:19:07-08:19:15  210 m -> 240 m  travel empty
      08:19:15-08:19:40  240 m           lift TGHU505 from the stack
      08:19:40-08:20:00  240 m -> 300 m  carry TGHU505
      08:20:00-08:20:20  300 m           set down TGHU505 at the truck end
    Empty travel: 30 m

    Late boxes
      TGHU505  due 08:20:00  delivered 08:20:20  late by 00:00:20  ready 08:20:00
    1 box late, by 00:00:20 in total

    2 moves, 0 handovers, finished at 08:20:20

### An example with parking

A crane can be left at its ladder, or where the next shift begins, as in examples/parking.yard:

    block 300 gap 30
    start 08:00

    sea   at ship   empty 4  loaded 3  lift 25  set 20
    land  at truck  empty 4  loaded 3  lift 25  set 20

    park sea at ship  # by its ladder

    move MSKU606  from ship   to 90   due 09:00
    move TGHU707  from truck  to 150  due 09:00

Its plan is:

    Sea crane
      08:00:00-08:00:25  0 m          lift MSKU606 from the ship end
      08:00:25-08:00:55  0 m -> 90 m  carry MSKU606
      08:00:55-08:01:15  90 m         set down MSKU606 at the stack
      08:01:15-08:01:38  90 m -> 0 m  travel empty to park
    Empty travel: 90 m

    Land crane
      08:00:00-08:00:25  300 m           lift TGHU707 from the truck end
      08:00:25-08:01:15  300 m -> 150 m  carry TGHU707
      08:01:15-08:01:35  150 m           set down TGHU707 at the stack
      08:01:35-08:01:38  150 m           park
    Empty travel: 0 m

    No late boxes

    2 moves, 0 handovers, finished at 08:01:38

## How good the plan is

The planner looks for the least total lateness, then the earliest finish, then the least empty
travel. The trips to park count in the last two, so a `park` line can change the order of the moves.
The plan is a good one, but it may not be the best. The same file and effort always give the same
plan.

**Boxes that can wait don't make a rush late.** If boxes are late, the planner looks for a lull in
the due times, after which all the other moves can wait. It plans the rush before that lull just as
if the file had nothing else, and has the other moves follow. The rush is then as timely as it is by
itself, however little it has to spare. It's sure to be found if its lull is over twice as long as
any within it, as with boxes for tomorrow. Otherwise the rush is tried a part at a time, which can
now and then miss it.

**A long rush can get much more lateness than it needs to,** when it meets other deadlines, because
the search sees only a few moves ahead. One yard of 200 moves got over 4 hours of lateness in total,
though a plan with 52 minutes exists.

**`--effort 0` skips the search.** Each crane then starts the move that's due first, of its own
moves that are ready when it expects to be free. If none is ready, it takes the one that will be
ready first, and a tie goes to the one that's due first. A move counts as ready once its box is
there and could be carried straight through without reaching its destination early.

## What's proved, checked and tested

The proofs are about the yard as the program has read it, so they wouldn't catch a misread line.

**Proved of the planner,** for every yard that's accepted and every effort:
- The plan never leaves each crane waiting for the other, and planning comes to an end.
- The cranes keep their minimum distance at every moment, including while they travel. This takes
  each trip to be at one steady speed for the whole of its row, which may be a little below the
  crane's top speed.
- Neither timeline has a hole or a jump.
- Until the plan ends, at least one crane is always moving, lifting, setting down or waiting to
  lift. No trip takes a whole second more than it needs.
- Each crane keeps to the block, its speeds and its handling times, and stands over the place of
  each lift and set-down.
- A crane with a `park` line ends the plan at that place.
- The plan is never worse than with `--effort 0`: it has no more lateness in total, and if it has
  the same, it finishes no later.

The rules about how the cranes move are also checked on every run.

**Checked on every run.** That the planner keeps track of the boxes, and keeps to the ready times,
isn't proved. Separate code checks both, and if a check failed, the program would stop with 101 and
print no plan. It's proved that the checks can't be skipped, and that in any plan that passes them:
- Each box is in one place. It's lifted only from where it rests, after any set-down there has
  ended. It stays on that crane until it's set down, in a free space or at its destination. A crane
  holds one box, and so does a space.
- Each box is delivered exactly once, at its destination.
- A crane with a `park` line ends the plan with no box on it.
- No box is lifted before it's there, or set down at its destination before that's ready.
- A crane waits to lift only while it's empty and one of that box's ready times is still to come.

Two more checks run every time, but it's only tested that they work. One is that a box isn't lifted
so soon that it would hang until its destination is ready. The other is that a wait to lift ends
just when the crane has to leave.

**Proved of the input and the report:**
- A file is accepted only if the cranes start the gap apart and can park the gap apart, both reach
  every space, every move can be done, and no two boxes or two spaces have the same name. Which
  different spellings count as the same name is only tested.
- No plan is printed if a due time or a ready time is more than 12 hours before the start, or a due
  time is more than 12 hours before one of its ready times.
- Each box that's delivered after its due time is counted late once, and no other box is. Its
  lateness, the total, the count of handovers and each crane's empty travel are worked out exactly.
- The report prints each crane's own empty travel and the total lateness. It has a row for each late
  box, with its name, its lateness and the later of any ready times.

**Where the proofs stop.** They're about runs that finish, so they don't quite say that a plan is
always printed. One of the checks could fail, or memory could run out: a move takes 2 to 6 KB, and
10 KB has been seen where rushes were planned by themselves. Overflow of times and totals, some
indexes outside the search, and that a rush's plan fits the whole yard are checked as the program
runs, and would stop it with 101.

**Only tested:**
- That the planner passes the checks, and how good its plans are. One test compares the search with
  trying every schedule for three moves. Another tries that moves which aren't ready don't crowd out
  those that are.
- That a rush which is on time by itself stays so when boxes are added that can wait.
- That no crane lifts a box and then waits there with it for 10 minutes or more.
- That a crane travels empty only to lift a box, to park or to make room.
- That one crane's long wait to lift doesn't hold up the other, and that a crane makes one trip to
  park, as soon as it may. A crane is left waiting if going ahead would add lateness.
- That the search counts the trip to park. If a crane is done long before the other in a long list,
  the search counts that trip's distance but not its time. The printed figures always count both.
- That every line of the file is read, that its words and numbers are read rightly, that two names
  which count as the same are refused, and that every valid file is accepted.
- The rest of the text: the timelines' rows, a late box's due and delivery times, the distance spent
  backing away, the summary, how numbers are written and how tables are laid out. One test acts out
  the printed plans for generated yards, from 1 cm to 10 km long and with any gap, speeds and times
  within the limits above.

## The code

All of it is in src/. NOTES.md has the rules that a change has to keep.

| Job | Modules |
|-|-|
| Reading the input | `yard_file` reads a `yard`, in the numbers and times of `units`. |
| Choosing a plan | `planner` compares the plans with and without a search. For each, `rush` tries putting a rush first, and `rounds` makes and checks every plan that's tried. |
| Choosing what to do | In each round, moves go from the `backlog` into a `schedule`, which `search` improves by the `ranking`. |
| Working out when | `dispatch` decides who goes first, and `track` times the trips. `dispatch_replay` makes the stops again once all are known, with `dispatch_parking` and `dispatch_catching_up`. `hanging` then puts off any lift before a long wait, which completes the `plan`. |
| Checking a plan | `motion`, `boxes`, `readiness` and `parking` each have one check. |
| Printing it | `tally` works out the figures for `report`, which `main` prints. |
| Proofs that never run | `deadlock` is about the order of stops, and `paths`, `track_proofs` and `hanging_proofs` are about their timing. |

Each module's tests are beside it. Those in src/plans/ look at whole printed plans, and shifts.tests
tries long generated shifts. `samples` and `extremes` build yards for them, and `playback` acts a
printed plan out. The scripts in test/ run the built program on very long lists. To run everything:

    stet prove --thorough
    stet test --thorough --scripts
