# Notes

## Rules that must always hold
1. The cranes are never closer than their minimum distance, whether they're standing or traveling.
2. Each container is in exactly one place: on the ground or on one crane. A crane carries one box at
   a time, and a handover space holds one. A box is delivered once, and isn't lifted again.
3. A handover is lifted only after it's been set down.
4. The cranes never wait for each other at the same time, and every box reaches its destination.
   They're both idle only while a ready time holds one of them back, in a `wait to lift`.
   A trip that goes nowhere isn't work, and no trip, lift or set-down is drawn out to hide a wait.
5. No crane is asked to leave the block, jump, beat its speed or cut short a lift or a set-down.
6. Every late box is reported once, and no box that's on time is.
7. A crane's empty travel is all the distance that it goes without a box, including to back away.
8. Every yard that's accepted gets a plan.
9. No effort gives a worse plan than effort 0.
10. No plan is printed for a file with a due time or a ready time more than 12 hours before its
    start, or with a due time more than 12 hours before one of its move's ready times.
11. One container never gets two moves, and no two spaces share a name, whatever capitals are used.
12. No box is lifted before it's there, or set down at its destination before that's ready.
13. A box doesn't hang on a crane while its truck is awaited. The crane that delivers it lifts it no
    sooner than the destination's ready time, less that crane's lift time and loaded trip time.
14. A crane with a `park` line ends the plan at that place, with no box on it.
15. A crane travels empty only to lift a box, to park or to make room.
16. No crane lifts a box and then waits there with it for 10 minutes or more.
17. At any effort, a rush that's on time by itself stays on time when boxes are added that can wait
    until it's over, so long as the rush can be found from its due times. It's sure to be found if
    the lull after it is over twice as long as any within it. Otherwise it may be missed.

## Other rules
The owner has decided these:
- Plans are ranked by total lateness, then the finish, then empty travel. So one very late box is
  preferred to two that add up to more.
- A good plan that isn't the best will do, also for a long rush.
- A box has one move in a plan. A box that goes from a ship to a truck is one move, and the planner
  adds the handover.
- A distance is a bay of several stacks. So a box may be set down at a distance from which another
  has yet to be lifted.
- The cranes don't accelerate, and the gap includes any allowance for braking.
- No box is buried under another.
- A crane that's too early waits empty where it is, and leaves so as to arrive just when the lift
  may begin. Any further wait, for the other crane, is a row of its own.
- The first crane of a handover needn't wait for the destination. The box then sits in its space,
  which stays taken.
- Moves that aren't ready mustn't crowd out work that is, and one crane's long wait mustn't keep the
  other from work that it could do meanwhile.
- Work that's ready may be put off until after the crane's own wait to lift, to save empty travel.
  But the search avoids having a crane wait 10 minutes or more for the other while it has a move
  that's ready, even at the cost of empty travel.
- A crane with a `park` line goes there as soon as it has set down its last box, or at the start if
  it has no moves, and stays until the plan ends. One with none stays where it finishes.
- If the other crane still has a lift or a set-down within the gap of a parking place, or beyond it,
  the trip to park comes after the last of those, even if that's hours away. The crane doesn't park
  and come out again.
- A crane with no `park` line that finishes in the way of the other's parking place backs away just
  far enough.
- A file is refused if a crane can't reach its parking place, or if the land crane's isn't at least
  the gap past the sea crane's.
- The trip to park counts in the empty travel and in the finish, also when plans are ranked. It may
  make a box late by a second or two, and in a long list the search may miss its time.
- A time that's within 12 hours of the start, or after it, is taken as written, with no warning that
  another day may have been meant.
- An extra lift costs nothing in the ranking, so a box may be handed over to save a few meters.
- Names in look-alike letters, such as full-width or Cyrillic ones, are different names.

And these also hold:
- A trip is rounded up to a whole second, and the crane goes slightly slower to fill it.
- A box is delivered when its set-down ends. It's on time if that's exactly its due time.
- Boxes may be delivered early. But if a plan has late boxes, a second is made that holds back the
  moves that are due after them, even if a crane then stands idle. The better plan is printed.
- If that still has late boxes, a rush is planned as if the file had no later moves, and those
  follow it. This is done for a late rush too. It's printed only if it has less lateness in total.
- A crane that has to wait does so where it is, and then makes its trip without stopping.
- Where a box would hang for 10 minutes or more straight after its lift, the crane goes to the box as
  before, waits over it empty, and lifts just in time to leave. That row reads as a wait for the
  other crane. A shorter wait is made with the box.
- A crane backs away as soon as it's free, and only as far as it has to. If its own next stop is far
  enough, it goes there instead, unless it would be too early or that stop isn't chosen yet. It may
  back away with a box, which isn't counted as empty travel.
- A box for a handover isn't lifted while a ready time keeps its space taken. Its crane waits empty
  for the other crane, until it could reach the space as that one's last wait to lift ends.
- A box is handed over at most once, at a space between where it starts and its destination. A move
  that one crane could do is handed over too, if that makes a better plan.
- A move that ends where it starts is still a lift and a set-down.
- A space is a slot of its own, so a move may start or end at the same distance along the track.
- The search sees only 16 moves for each crane at a time, which are the next in `--effort 0`'s order.
- A crane that would wait 10 minutes or more for the other makes its next haul during one of that
  crane's waits to lift, if it fits and no lateness is added. That's done even at the cost of empty
  travel or a slightly later finish.
- A crane that's in the way of a trip to park gives way as it would for a lift or a set-down. If its
  own work is done and it has a parking place, it goes there.
- A line, and so a comment, ends at LF, CR LF, CR, U+0085, U+2028 or U+2029, in any mix. A form feed
  or a vertical tab doesn't end one.
- Case is matched letter for letter, so `ß` isn't `SS`. Turkish capitals count too: `İ` matches `i`
  and `I` matches `ı`, but `ı` isn't `i`, and `İ` isn't `I`. Two names have to match throughout by
  either the usual capitals or the Turkish ones.
- The message for a repeated name has the later line's capitals, without its unseen characters.
- The whole file is refused if a space is out of either crane's reach, or if any move can't be done.
