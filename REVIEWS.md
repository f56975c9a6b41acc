# Reviews

## 2027-01-09, at f8f39eb
Found one bug. Every bindings file below begins `switches sip puff left right`, and has `mode walk`
before its bindings. Commas separate the lines of a recording.

### Bug: a finished gesture is lost when a combination falls through
It happens when the gesture ends in a `press`, and another switch then joins that last stroke.

    puff, press right    -> hold dash
    puff, hold right+sip -> tap map

- **Input:** replay `0 puff down, 100 puff up, 200 right down, 230 sip down, 350 sip up, 900 right up`.
- **Right answer:** `puff, press right` fires at 350, as the combination falls through. He finished it
  at 200, and rule 2 of NOTES.md says "A gesture that I finished isn't lost because a longer one, or a
  combination, fell through". README.md says "If a longer one falls through, the shorter one fires".
  It does fire if the second binding is removed, or if the sip begins at 260, too late to join.
- **What it did:** nothing fires, and `waits` says that this gesture waits 60 ms at worst.

      350  (puff at 0)     no match
      350  (right at 200)  no match
      350  (sip at 230)    no match

  With `puff -> tap attack` and `press right -> hold turn` added, he attacks and turns, and doesn't dash.

A finished combination is lost in the same way:

    press left+right     -> hold block
    hold left+right+puff -> tap map

- **Input:** replay `0 left down, 10 right down, 40 puff down, 150 puff up, 900 left up, 900 right up`.
- **Right answer:** `press left+right`, finished at 10, fires at 150, by the same rule. It does fire
  with a sip in place of the puff.
- **What it did:** three lines of `no match` at 150, and he never blocks.

The finer rules in NOTES.md ("one stroke for each switch", "They don't join each other again") describe
what the program does here, but rule 2 is one that must always hold, and makes no such exception.

### For the owner to decide
Each of these follows NOTES.md, but could hurt a player.

1. **Should a `bounce` as long as the hold time or the gap be refused?** It's accepted with no warning.
   With `set bounce 400ms`, `sip -> tap use` and `hold sip -> toggle run`, a 100 ms sip toggles run on,
   and `use` can never fire. With `set bounce 250ms`, `puff, puff` can never fire. `waits` shows `-` for
   both, as it does for a gesture that fires at once.
2. **Should a flutter that lasts exactly the bounce time make a second stroke?** With `set bounce 15ms`,
   `puff` and `puff, puff`, the recording `0 puff down, 150 puff up, 160 puff down, 165 puff up` jumps
   at 180. So does `0 puff down, 10 puff up, 15 puff down, 150 puff up`, at 150. By the ticket each is
   one attack, since the change at 160 or 10 is ignored, and one "exactly that long afterwards counts".
   The program counts the ignored one late, and puts off the other for 15 ms. The open question in
   NOTES.md is about a switch that stays that way, and these don't.
3. **Should a stroke that's shorter than `bounce` overlap the next one?** It's read as still down after
   he has let go. With `set bounce 15ms`, `sip`, `hold sip` and `puff`, the sip is lost in
   `0 sip down, 8 sip up, 12 puff down, 100 puff up`. With `set bounce 50ms`, `left`, `right` and
   `left+right`, the recording `0 left down, 30 left up, 40 right down, 120 right up` fires the
   combination, though the two were never down together. With no `bounce`, both come out as made.
4. **Should a tap that joins a combination still finish the gesture before it?** With `puff, right` and
   `puff, hold right+sip`, nothing fires for
   `0 puff down, 100 puff up, 200 right down, 230 sip down, 300 right up, 350 sip up`. Without the second
   binding, the first fires. This is like the bug, except that he hadn't finished when the sip joined.
5. **Do `left+right` and `left, right` match the same timings?** Each by itself fires on
   `0 left down, 30 right down, 100 left up, 120 right up`. The pair is accepted, and the combination
   wins, so a quick, overlapping `left, right` sets off the other action.

### What else was tried, and held
- 4,000 random files with a player's times, up to three groups and three modes, combinations and a
  `bounce` of 5 to 120 ms, each with a 3,000-event recording. Nothing crashed, no button stuck, and
  nothing waited longer than the list says. Each replay was the same as one with no `bounce` on a
  recording that a separate script had filtered. No `bounce` lengthened a listed wait, and 1 ms changed none.
- Flutter just under, at and over the bounce time, at both ends of a stroke, and after a very short one.
- Odd times and names, a byte order mark, mixed line ends, a file twice over, a recording that's empty
  or cut short, links, pipes, a folder, a full disk, and a table piped in as a recording.
- Morse code, every chord of six switches, and 220 bindings on eight each took under 0.1 s. README.md's
  three largest cases, with `bounce`, took under 6 s and about the memory that it says. A recording of
  1.2 million events replayed in 0.2 s.
