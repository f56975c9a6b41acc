# Reviews

## 2027-01-09, at f8f39eb
Found one bug. Every bindings file below begins `switches sip puff left right`, and has `mode walk`
before its bindings. Commas separate the lines of a recording.

### Bug: a finished gesture is lost when a combination falls through
It happens when the gesture ends in a `press`, and another switch then joins that last stroke.

    puff, press right    -> hold dash
    puff, hold right+sip -> tap map

- **Input:** replay `0 puff down, 100 puff up, 200 right down, 230 sip down, 350 sip up, 900 right up`.
- **Right answer:** `puff, press right` fires at 350, as the combination falls through. He finished it
  at 200, and rule 2 of NOTES.md says "A gesture that I finished isn't lost because a longer one, or a
  combination, fell through". README.md says "If a longer one falls through, the shorter one fires".
  It does fire if the second binding is removed, or if the sip begins at 260, too late to join.
- **What it did:** nothing fires, and `waits` says that this gesture waits 60 ms at worst.

      350  (puff at 0)     no match
      350  (right at 200)  no match
      350  (sip at 230)    no match

  With `puff -> tap attack` and `press right -> hold turn` added, he attacks and turns, and doesn't dash.

A finished combination is lost in the same way:

    press left+right     -> hold block
    hold left+right+puff -> tap map

- **Input:** replay `0 left down, 10 right down, 40 puff down, 150 puff up, 900 left up, 900 right up`.
- **Right answer:** `press left+right`, finished at 10, fires at 150, by the same rule. It does fire
  with a sip in place of the puff.
- **What it did:** three lines of `no match` at 150, and he never blocks.

The finer rules in NOTES.md ("one stroke for each switch", "They don't join each other again") describe
what the program does here, but rule 2 is one that must always hold, and makes no such exception.

### For the owner to decide
Each of these follows NOTES.md, but could hurt a player.

1. **Should a `bounce` as long as the hold time or the gap be refused?** It's accepted with no warning.
   With `set bounce 400ms`, `sip -> tap use` and `hold sip -> toggle run`, a 100 ms sip toggles run on,
   and `use` can never fire. With `set bounce 250ms`, `puff, puff` can never fire. `waits` shows `-` for
   both, as it does for a gesture that fires at once.
2. **Should a flutter that lasts exactly the bounce time make a second stroke?** With `set bounce 15ms`,
   `puff` and `puff, puff`, the recording `0 puff down, 150 puff up, 160 puff down, 165 puff up` jumps
   at 180. So does `0 puff down, 10 puff up, 15 puff down, 150 puff up`, at 150. By the ticket each is
   one attack, since the change at 160 or 10 is ignored, and one "exactly that long afterwards counts".
   The program counts the ignored one late, and puts off the other for 15 ms. The open question in
   NOTES.md is about a switch that stays that way, and these don't.
3. **Should a stroke that's shorter than `bounce` overlap the next one?** It's read as still down after
   he has let go. With `set bounce 15ms`, `sip`, `hold sip` and `puff`, the sip is lost in
   `0 sip down, 8 sip up, 12 puff down, 100 puff up`. With `set bounce 50ms`, `left`, `right` and
   `left+right`, the recording `0 left down, 30 left up, 40 right down, 120 right up` fires the
   combination, though the two were never down together. With no `bounce`, both come out as made.
4. **Should a tap that joins a combination still finish the gesture before it?** With `puff, right` and
   `puff, hold right+sip`, nothing fires for
   `0 puff down, 100 puff up, 200 right down, 230 sip down, 300 right up, 350 sip up`. Without the second
   binding, the first fires. This is like the bug, except that he hadn't finished when the sip joined.
5. **Do `left+right` and `left, right` match the same timings?** Each by itself fires on
   `0 left down, 30 right down, 100 left up, 120 right up`. The pair is accepted, and the combination
   wins, so a quick, overlapping `left, right` sets off the other action.

### What else was tried, and held
- 4,000 random files with a player's times, up to three groups and three modes, combinations and a
  `bounce` of 5 to 120 ms, each with a 3,000-event recording. Nothing crashed, no button stuck, and
  nothing waited longer than the list says. Each replay was the same as one with no `bounce` on a
  recording that a separate script had filtered. No `bounce` lengthened a listed wait, and 1 ms changed none.
- Flutter just under, at and over the bounce time, at both ends of a stroke, and after a very short one.
- Odd times and names, a byte order mark, mixed line ends, a file twice over, a recording that's empty
  or cut short, links, pipes, a folder, a full disk, and a table piped in as a recording.
- Morse code, every chord of six switches, and 220 bindings on eight each took under 0.1 s. README.md's
  three largest cases, with `bounce`, took under 6 s and about the memory that it says. A recording of
  1.2 million events replayed in 0.2 s.

## 2027-01-09, at f36c471
Found no new bug. The code hasn't changed since the review above, so its bug and its questions are still
open. This one looked at how one binding affects another, the "alone" waits, and sequences of
combinations. Files begin as above, unless they say otherwise.

### For the owner to decide
Each of these could hurt a player, but follows NOTES.md or a ticket. The numbers carry on from above.

6. **Should a combination that falls through break up the gesture before it?** With
   examples/adventure.bindings, a double puff with a turn comes out as two attacks, at 230 and 300:
   `0 puff down, 100 puff up, 200 puff down, 230 right down, 300 puff up, 900 right up`. It's a jump if the
   turn begins at 260, or if `hold right+puff` is removed. This is close to breaking rule 2. It isn't
   listed as a bug only because the ticket on combinations says "what has already fired stands", which
   NOTES.md doesn't. Unlike in question 4, the combination is no part of the gesture, and wrong actions fire.

   A combination in another mode does it too. Give walk `sip -> mode menu` and `sip, puff -> tap jump`,
   and menu `puff -> tap buy` and `hold puff+left -> tap quit`. Then
   `0 sip down, 100 sip up, 200 puff down, 230 left down, 300 puff up, 350 left up` opens the menu and
   buys. Without the menu's combination, he jumps and stays in walk.
7. **Should the last part of a combination carry on when an earlier switch comes up?** With
   `hold sip -> toggle run`, `press right -> hold turn` and `hold right+sip -> tap map`, a sip of nearly
   1.5 s gets `no match` in `0 right down, 30 sip down, 150 right up, 1500 sip up`. No switch went down
   during it. If it begins at 60, he runs. The ticket asks for this, but it may not have meant to lose a sip.
8. **Should there be a warning when a `hold` action can't hold?** With `press left -> hold turn` and
   `press left, puff -> tap dodge`, the recording `0 left down, 3000 left up` doesn't turn at all for 3 s,
   and then taps `turn` at 3250. Made by itself, that gesture can never hold its button. `waits` says
   "no limit", but not that the hold becomes a tap.
9. **Should a `hold` or `press` survive an overlap with the gesture's next stroke?** With
   `hold left, puff -> tap dodge` and `puff -> tap attack`, he attacks and doesn't dodge in
   `0 left down, 600 puff down, 620 left up, 700 puff up`, though the hold was reached at 400. And
   `0 left down, 100 puff down, 120 left up, 200 puff up` fires `left, puff`, but not `press left, puff`,
   which matches any length. Neither stroke's length was in doubt.
10. **Should an overlapped tap be lost to a hold that it couldn't have become?** With `puff -> tap attack`
    and `press left -> hold turn`, he attacks in `0 puff down, 80 left down, 120 puff up, 500 left up`.
    Add `sip, hold puff -> tap map`, and the puff gets `no match`, though no sip came before it. NOTES.md
    goes by the whole mode, but its reason, "it might have become a hold", doesn't apply.
11. **Should the order of two lines in one millisecond matter?** With examples/adventure.bindings,
    `0 sip down, 100 sip up, 100 puff down, 200 puff up` fires `use`. Swap the two lines at 100, and the
    sip is lost. A recorder that polls its switches in a fixed order could write either.
12. **Is it all right that the orders of a gesture's combinations multiply?** With `switches a b c d e f`,
    a tap binding for each, and `a+b+c+d+e+f, a+b+c+d+e+f -> tap quit`, `compile` took about 20 s and
    10 GB, for 1.4 million states. `waits` had passed 12 GB when it was stopped at 40 s. Five switches take
    0.4 s. The table has no largest size, but README.md's figures only cover one combination at a time.

### What else was tried, and held
- 2,000 random files with two modes, each with six recordings, replayed with and without each binding
  that never fired. Where no strokes overlapped, such a binding never changed which gestures fired. Where
  they did, it often could, and 6, 7 and 10 are of that kind. Only a sample of those cases was read.
- 7,687 bindings in 600 files with two groups, their own times, combinations of up to three switches, and
  often a `bounce`. Each was performed by itself at the edges of its lengths, in 112,501 replays, and only
  that binding fired. The longest wait was the one listed as "alone", which eight of them only reach when
  their own strokes overlap.
- Every pair of chords on four switches, Braille with a number sign, a chord of three switches five times
  over, a chord of seven, and twelve modes whose changes all have to wait. Each compiled and listed its
  waits in under 1 s, also with a `bounce` that's longer than `together`.
- Times with a comma, an exponent, a sign, wide digits or a fraction of a millisecond were read rightly
  or refused. Switches, buttons and modes named `mode`, `set`, `group`, `after`, `up` and `down` worked, as
  did a mode with no bindings.
