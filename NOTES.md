# Notes

## Rules that must always hold
1. The cranes are never closer than their minimum distance, whether they're standing or traveling.
2. Each container is in exactly one place: on the ground or on one crane. A crane carries one box at
   a time, and a handover space holds one.
3. A handover is lifted only after it's been set down.
4. Every box is delivered once, at its destination, and isn't lifted again.
5. The cranes never wait for each other at the same time. They're both idle only while a ready time
   holds one of them back, in a `wait to lift`. A trip that goes nowhere isn't work, and no trip,
   lift or set-down is drawn out to hide a wait.
6. No crane is asked to leave the block, jump, beat its speed or cut short a lift or a set-down.
7. Every late box is reported once, and no box that's on time is.
8. A crane's empty travel is all the distance that it goes without a box, including to back away.
9. Every yard that's accepted gets a plan.
10. No effort gives a worse plan than effort 0.
11. No plan is printed for a file with a due time or a ready time more than 12 hours before its
    start, or with a due time more than 12 hours before one of its move's ready times.
12. One container never gets two moves, and no two spaces share a name, whatever capitals are used.
13. No box is lifted before it's there, set down at its destination before that's ready, or left to
    hang until then. The crane that delivers it lifts it no sooner than the destination's ready
    time, less that crane's lift time and loaded trip time.
14. A crane with a `park` line ends the plan at that place, with no box on it.
15. A crane travels empty only to lift a box, to park or to make room.
16. No crane lifts a box and then waits there with it for 10 minutes or more.
17. At any effort, a rush that's on time by itself stays on time when boxes are added that can wait
    until it's over. It's enough to find the rush from its due times. It's sure to be found if its
    lull is over twice as long as any within it, and otherwise it can now and then be missed.

## Other rules
README.md has the rest. The owner has decided these:
- A distance is a bay of several stacks, and no box is buried under another. So a box may be set
  down at a distance from which another has yet to be lifted.
- The cranes don't accelerate, and the gap includes any allowance for braking.
- Only the total lateness is ranked, so one very late box is preferred to two that add up to more.
- An extra lift costs nothing in the ranking. So a move that one crane could do is handed over if
  that makes a better plan, even by a few meters.
- Moves that aren't ready mustn't crowd out work that is. That work may still be put off until after
  the crane's own wait to lift, to save empty travel.
- One crane's long wait mustn't keep the other from work that it could do meanwhile. The search
  avoids having a crane wait 10 minutes or more for the other while it has a move that's ready. One
  that still would makes its next haul during one of the other's waits to lift, if it fits and no
  lateness is added. Both may cost empty travel, and the second a slightly later finish.
- A `park` line may make a box late by a second or two.
- Names in look-alike letters, such as full-width or Cyrillic ones, are different names.

And these also hold:
- A trip is rounded up to a whole second, and the crane goes slightly slower to fill it.
- A move that ends where it starts is still a lift and a set-down.
- A space is a slot of its own, so a move may start or end at the same distance along the track.
- A box is handed over at most once, at a space between where it starts and its destination.
- A box for a handover isn't lifted while a ready time keeps its space taken. Its crane waits empty
  for the other crane, until it could reach the space as that one's last wait to lift ends.
- A crane that's in the way before its next stop has been chosen backs away, and doesn't go on to
  it.
- The search sees only 16 moves for each crane at a time, which are the next in `--effort 0`'s
  order.
- Boxes may be delivered early. But if a plan has late boxes, a second is made that holds back the
  moves that are due after them, even if a crane then stands idle. If the better of the two still
  has late boxes, a rush is put first, even one that's late by itself. That plan is printed only if
  it has less lateness in total.
- A line, and so a comment, ends at LF, CR LF, CR, U+0085, U+2028 or U+2029, in any mix. A form feed
  or a vertical tab doesn't end one.
- Case is matched letter for letter, so `ß` isn't `SS`. Turkish capitals count too: `İ` matches `i`
  and `I` matches `ı`, but `ı` isn't `i`, and `İ` isn't `I`. Two names have to match throughout by
  either the usual capitals or the Turkish ones.
- The message for a repeated name has the later line's capitals, without its unseen characters.
