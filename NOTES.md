# Notes

## Open questions
SPEC.md is a short brief. These are the choices that the owner is most likely to want changed.
- **What makes one plan better than another?** Less lateness in total comes first, then finishing
  sooner, then less empty travel. So one very late box is preferred to two that add up to more.
- **May a box have two moves in one plan?** It's refused. A box that goes from a ship to a truck is
  one move, and the planner adds the handover.
- **Is every box ready at the start?** Yes. There are no arrival times for ships or trucks, and no
  box is buried under another. A move's own slots are taken to be usable at any time.
- **Do the cranes accelerate?** No. Each trip is at one steady speed, so the minimum distance that
  the planner supplies has to include any allowance for braking.

## Rules that must always hold
1. The cranes are never closer than their minimum distance, whether they're standing or traveling.
2. Each container is in exactly one place: on the ground or on one crane. A crane carries one box at
   a time, and a handover space holds one.
3. A handover is lifted only after it's been set down.
4. The cranes never wait for each other at the same time, and every box reaches its destination.
5. No crane is asked to leave the block, jump, beat its speed or cut short a lift or a set-down.
6. Every late box is reported, and no box that's on time is.
