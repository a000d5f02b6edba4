# Reviews

The owner has decided all the questions below as the program behaved, and NOTES.md has the rules.
The bugs have been fixed since, except for the form feed in a comment.

## 2027-01-07, at 70482cc

**Tried.** About 35,000 generated yards, with handovers, ready times and park lines, mostly at effort
0 or the default. Separate code read each printed plan, looking for long waits, needless trips and
late parking. Also the edges of the park line, odd numbers and names, the extremes of speed and
handling time, 2,000 spaces, and up to 80,000 moves. Also a file that's cut short, doubled, linked or
in UTF-16, the program piped into itself, and a full disk. Nothing panicked, and every crane with a
`park` line ended at its place.

### Bugs, worst first

All are at the default effort. The first three are rare, and were seen only in lists of over 16
moves. The inputs use these shell functions:

    yard() {
      printf '%s\n' 'block 300 gap 30' 'start 08:00' \
        'sea at ship empty 4 loaded 3 lift 25 set 20' 'land at truck empty 4 loaded 3 lift 25 set 20'
    }
    # 17 boxes from the ship, one an hour. They go to 60 m, but the one at hour $1 goes to 180 m.
    hourly() {
      for h in $(seq 8 24); do
        echo "move S$h from ship ready $h:00 to $((h == $1 ? 180 : 60)) due $h:10"
      done
    }

**1. A box hangs on a crane for three hours, though its way is clear.**

    { yard; hourly 11; echo 'move L from 270 to 200 due 26:00'; } | tmp/main

- Right: the land crane sets L down by 08:01:17, as it does with `--effort 0` or without S24, or else
  leaves L on the ground until it can. The sea crane stays within 60 m of the ship until 11:00.
  NOTES.md says that one crane's long wait mustn't keep the other from work that it could do
  meanwhile.
- Got: `08:00:33-11:01:25  270 m  wait for the sea crane, holding L`.
- Of 12,000 generated shifts of 17 to 30 moves, 7 had a box hang for over 20 minutes while the other
  crane was in a `wait to lift`.

**2. A crane is kept from parking for an hour by one that only stands in its way.**

    { yard; hourly 9; echo 'park land at 200'
      echo 'move L from 230 to 220 due 26:00'; echo 'move M from 260 to 220 due 26:00'; } | tmp/main

- Right: the sea crane's last set-down that needs the room ends at 09:01:45. It then backs away to
  170 m, and the land crane is parked by 09:01:48, as with `--effort 0`. README.md says "If the other
  crane only stands in the way, it makes room", and that a crane in a `wait to lift` still backs away.
- Got: the sea crane has `09:01:45-09:59:15  180 m  wait to lift S10`. The land crane, whose work was
  done at 08:02:01, has `wait for the sea crane` until 09:59:13, and only then goes to park.

**3. A crane travels empty to a place where it does nothing, and turns straight back.**

    { yard; echo 'space H1 at 150'; printf 'move %s\n' \
      'A from 120 to 0 due 14:45' 'B from 110 to 0 due 17:00' 'C from 0 to 300 due 21:00' \
      'D from 300 ready 08:20 to 0 due 08:35' 'E from 0 ready 09:45 to 200 due 21:00' \
      'F from 0 to 300 due 21:00' 'G from 0 to 300 due 21:00' 'H from 0 to 300 due 21:00' \
      'I from 0 ready 10:30 to 40 due 21:00' 'J from 150 to 0 due 16:05' 'K from 240 to 0 due 17:40' \
      'L from 100 to 0 due 15:10' 'M from 0 to 300 due 21:00' 'N from 0 to 300 due 21:00' \
      'O from 0 to 300 due 21:00' 'P from 90 to 0 due 17:45' 'Q from 90 to 0 due 08:50' \
      'R from 0 to 300 due 21:00'; } | tmp/main

- Right: at 08:08:14 the sea crane goes from 150 m to its next lift at 100 m, which also clears the
  space for the land crane. NOTES.md says that a crane backs away only as far as it has to, or goes
  to its own next stop.
- Got: `08:08:14-08:08:52  150 m -> 0 m  travel empty`, and then at once `0 m -> 100 m  travel empty`.
  That wastes 200 m and 50 s. Of the same 12,000 shifts, 10 had a detour like it.

**4. A move is lost without warning after a comment that ends in a form feed.** This is unlikely in
a real file.

    { yard; printf '# note\fmove A from ship to 130 due 09:00\n'; } | tmp/main

- Right: a plan for A, or a refusal. NOTES.md says that a comment ends at "one of Unicode's line
  endings", and those include the form feed and the vertical tab.
- Got: `0 moves`, with exit 0. It's the same with `\v`.

### For the owner to decide

- **One stop near a parking place can keep a crane from it all day.** This is the first open question
  in NOTES.md. With `park land at 150` and only `move A from ship ready 19:00 to 130 due 19:10`, the
  land crane has no moves, but doesn't leave for its ladder until 19:00:54. Should it park at 08:00,
  and step aside by 10 m when it has to?
- **A park line can make a box late by a second or two.** With the sea crane starting at 230 and the
  land crane at 260, `move A from 160 to truck due 08:01:57` is on time. Add `park sea at ship`, and
  the land crane waits a second for the sea crane, so A is listed as late. Is that acceptable, given
  that lateness comes first?
- **On a long list, the ranking can miss the time of the trip to park.** Give the sea crane
  `empty 0.05`, `park sea at 60`, and moves `from ship ready 08:10 to 40` and
  `from 80 ready 08:10 to ship`. Add 40 moves `from truck to 290`, and make all due at 20:00. The plan
  finishes at 08:45:31, though the sea crane's other order is done at 08:35:31, after the land crane.
  This was seen only with a crane that slow.
- **A box from before midnight can be left off the late list,** as README.md warns. With
  `start 00:10`, a box that's `due 23:50` gets `No late boxes` and no warning.

One more thing was seen, at sizes beyond a real shift. With many late moves for one crane, and as many
that are due later for the other, the time at effort 0 grows with the square of the list: 0.5 s for
20,000 moves, and 7 s for 80,000.

## 2027-01-07, at 1feacf2

The code hasn't changed since the review above, so its bugs still stand and aren't repeated here.

**Tried.** Over 100,000 generated yards, most of them with 16 moves or fewer or at effort 0, and some
with unequal cranes or other starting places. None panicked. These found nothing more:
- Yards built from a plan with no late boxes: 3 of 4,800 got any lateness, at most 8 minutes in all.
- Cranes that never meet, against trying every order of up to 7 moves each, with ready times and park
  lines: 1,995 of 2,000 got the best plan. Effort 0 kept to README.md's order in 2,000 longer lists.
- 2,000 files with no park line got the same plan from a build from before there were any, and
  likewise for ready times. Shifting every time by 500 hours, or adding past ready times, did no harm.
- Options, closed input and output, keywords as names, and odd ways to write numbers and times.
  Shifts of 400 moves took at most 8 s.

The bugs came from mixing a ship's rush with a few boxes that cross its path and aren't due until
tomorrow.

### Bugs, worst first

Neither needs a ready time or a park line, and both happen at the default effort and at effort 0. The
inputs use these shell functions:

    # $1 is both cranes' loaded speed.
    yard() {
      printf '%s\n' 'block 300 gap 30' 'start 08:00' \
        "sea at ship empty 4 loaded $1 lift 25 set 20" "land at truck empty 4 loaded $1 lift 25 set 20"
    }
    # $2 boxes, named $1 and a number, that all make the move $3.
    boxes() { for i in $(seq $2); do echo "move $1$i $3"; done; }

**1. Boxes that are due tomorrow make a ship's box late, though it had 5 minutes to spare.**

    { yard 1.5; boxes S 16 'from ship to 270 due 09:22'
      boxes T 4 'from truck to 30 due 32:00'; } | tmp/main

- Right: no late boxes. The ship's boxes alone are done at 09:17:00, and the others can follow. The
  program prints such a plan if they're `from truck ready 09:22`. NOTES.md says that lateness comes
  first, and that if boxes are late, a second plan "holds back the moves that are due after them, even
  if a crane then stands idle". README.md says it's tested that work due tomorrow doesn't make a rush
  late.
- Got: `1 box late, by 00:02:08 in total`. All four T boxes are delivered during the rush.
- With `yard 1` and `due 09:46`, the total is 00:09:53. Of 324 such yards with 5 minutes to spare, 20
  had a late box, all at loaded speeds of 1.5 m/s or less.
- With less to spare, it also happens to faster cranes and in short lists. Try `yard 3`, 60 boxes
  `to 250 due 11:11` and one `to 40` (7 s late), or `yard 1.5`, 12 boxes `to 250 due 08:54` and four
  `to 60` (00:02:54 late).

**2. A box that's due tomorrow is lifted at once, and hangs for hours while a late rush goes by.**

    { yard 3; boxes S 60 'from ship to 250 due 10:00'
      boxes T 1 'from truck to 40 due 32:00'; } | tmp/main

- Right: T1 stays on the ground until the land crane can carry it. NOTES.md says that such a move is
  held back. Lifting it at 10:51:14 would change no delivery, nor the finish or the empty travel.
- Got: `08:00:25-10:51:39  300 m  wait for the sea crane, holding T1`. At effort 0 it hangs until
  10:19:39.
- Unlike bug 1 of the last review, the other crane is busy and the way isn't clear. README.md warns of
  a hanging box only in a list of over 16 moves, but with 15 ship's boxes that are `due 08:00`, T1
  hangs for 46 minutes in a list of 16.

### For the owner to decide

- **A truck that comes after midnight can be ignored without warning.** With `start 08:00`,
  `move A from 250 to truck ready 00:30 due 24:40` is set down at the truck end at 08:01:15, over 16
  hours before the truck that was meant. README.md allows it, since 00:30 is within 12 hours of the
  start. Should a ready time that's before the start, and a day before its due time, be refused?
- **A box is handed over to save a few meters.** Take `space H1 at 60`, and the moves
  `A from ship to 70`, `B from ship to 20` and `C from truck to 60`, due at 09:00, and
  `D from ship ready 10:00 to 10 due 11:00`. The sea crane leaves A 10 m short, and the land crane
  lifts it again. The ranking asks for that, as an extra lift costs nothing in it. Should it?
- **One container can get two moves if its name is typed in look-alike letters.** `MSKU1` is accepted
  beside the full-width `ＭＳＫＵ1`, or beside `МSKU1` with a Cyrillic М. That fits README.md's rule for
  names, though its list of tests says that names which "only look the same are refused".
