# Notes

## Open questions about the spec
None.

## Rules that must always hold
1. My gesture fires as soon as it's finished and no other binding could still match. It fires no
   sooner, unless another group changes the mode.
2. Nothing fires that I didn't do, and no stroke of mine is used twice. A gesture that I finished isn't
   lost because a longer one, or a combination, fell through, because a switch joined its last stroke, or
   because any group changed the mode.
3. Changing modes lets go of every button that the old mode was holding, in every group.
4. No button sticks: one that I hold with a switch, even as part of a combination, comes up when I let go.
5. Two bindings that match the same timings in one mode are refused, with an example that really
   matches both. Bindings that can be told apart are accepted.
6. From when I really finish a gesture, I never wait longer than the list of waits says, with its line for
   bounce. Every wait on it can really happen. The list takes it that another group's change of mode
   can come at any moment.
7. Until the mode changes, nothing that I do with one group alters which gestures fire in another, or
   when.
8. A stroke that flutters within the bounce time, as it begins or ends, fires just what the clean stroke
   would, at the same times.

## Other rules
These add to README.md. With groups, "another switch" means one of the same group.

### Strokes
- If another switch goes down during a stroke and doesn't join it, that stroke is cut short. Anywhere in a
  gesture, it counts as a `press` or a `hold` that it had reached, or as a tap if the mode only ever taps
  its switches. Otherwise it might have become a hold, so it fires nothing.
- A switch that fits none of the awaited bindings ends the wait, even one that the mode doesn't bind.
- A switch that's still down after its stroke was decided gets in nothing's way, so he can jump while he
  steers. It doesn't count toward a combination, or in a new mode, until it goes down again.
- Two holds of one switch conflict, since a long enough stroke is both. The shorter one can be written as a
  range, such as `sip 400ms..1s`.
- Within one millisecond, timeouts come first, then changes that count late, and then recorded events. The
  first two go in the order of the `group` lines, and then of a group's switches. So a stroke of exactly
  the hold time is a hold, and a pause of exactly the gap ends a gesture.

### Combinations
- A switch joins a stroke only if a binding that could still match asks for it, and it goes down less than
  the `together` time after the one before. If cutting the stroke short there would have finished a gesture,
  the switch doesn't join for a later gesture, in any mode. If it does join, that gesture stays finished,
  unless it's one stroke on one switch, which is just a part.
- A combination falls through once it's the oldest undecided stroke, begins no finished gesture, and no
  binding could still match. Its parts, like the switches that joined after a gesture that fires, are then
  read in the mode in force, ahead of any later strokes. Each is a stroke of one switch, in the order that
  they went down, and is timed from its own switch going down. Each but the last was cut short by the next.
  The last ends where the combination did, and was cut short unless its own switch came up there.
- Parts don't join each other again, and no other switch joins one. But if time alone made the combination
  fall through, with all its switches down, the last part carries on as an ordinary stroke.

### Buttons and modes
- If a gesture had to wait past the end of its last stroke, its `hold` action is a tap. But a part that was
  cut short, or a gesture that stayed finished, does hold its button if it fires just as the combination
  falls through, the combination didn't end at an earlier event, and its last stroke's switches are all down.
- A button that's down for several reasons comes up when the last one ends. Tapping it does nothing.
- Changing to the mode that's already in force releases every button too.
- Strokes that are left over after a change of mode are read in the new mode, which judges for itself whether
  one that was cut short was a tap. But while the change waits, switches that join up for a combination in
  either mode are joined for both.
- Groups are interrupted in the order of their lines. If one then fires a change of mode, that's carried out
  and shown, and its leftover strokes are read in the mode that it chose. The first change still follows,
  and wins.

### Flutter
- Each switch's bounce time runs by itself, and on through a change of mode. A change that's ignored doesn't
  restart it.
- Strokes, pauses and a replay's "waited" are timed by the changes that count. So rule 8 doesn't cover the
  end of a stroke or pause that's shorter than the bounce time.
- Conflicts are judged as if there were no `bounce`.

### What's printed
- The table has no largest size. A `tap` is one action, whose length is left to the device.
- A group's heading and rows have its switches in the order of its `group` line. Its table has the rows for
  being interrupted even if nothing could interrupt it.
- In `waits`, a gesture whose own strokes join up and fall through counts as made alone.
- "At worst" allows for an interruption in a mode where another group has a `mode` binding. It also allows
  for one just as a group's own timeout leaves a mode, if an earlier group's timeout can change that mode.
- In a replay, a part that begins no gesture gets its own line. The combination gets none, and nor does a
  change that's ignored, or the imagined switch that interrupts a group.

### The files
- A line of either file ends with LF, CR LF or CR.
- Names are letters, digits, `_` and `-`, with no combining marks, and case matters. No switch can be named
  `hold` or `press`.
- `switches`, `group` and `set` lines come before the first mode. A `group` line comes after its switches are
  declared, and before its own `set` lines. It has at least one switch, and a name that no other group has.
- A setting is at least 1 ms. It's given at most once by a plain `set`, and at most once for each group.
- Mistakes on a line, which include a binding that `bounce` rules out, are reported before conflicts are
  looked for.
- A recording starts with every switch up. It's refused whole if its times go back, or a switch goes down or
  up twice in a row, even within its bounce time. After its last line, the switches stay as they are, and
  bounce times and timeouts run out. A gesture that's then still waiting for a switch to come up isn't shown.
- So that sums can't overflow, a time in a bindings file has at most 9 digits of milliseconds, and one in a
  recording at most 15.
