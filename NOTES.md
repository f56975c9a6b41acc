# Notes

## Open questions about the spec
None.

## Rules that must always hold
1. My gesture fires as soon as it's finished and no other binding could still match. It fires no
   sooner, unless another group changes the mode.
2. Nothing fires that I didn't do, and no stroke of mine is used twice. A gesture that I finished isn't
   lost because a longer one, or a combination, fell through, because a switch joined its last stroke, or
   because any group changed the mode.
3. Changing modes lets go of every button that the old mode was holding, in every group.
4. No button sticks: one that I hold with a switch, even as part of a combination, comes up when I let go.
5. Two bindings that match the same timings in one mode are refused, with an example that really
   matches both. Bindings that can be told apart are accepted.
6. From when I really finish a gesture, I never wait longer than the list of waits says, with its line for
   bounce. Every wait on it can really happen. The list takes it that another group's change of mode
   can come at any moment.
7. Until the mode changes, nothing that I do with one group alters which gestures fire in another, or
   when.
8. A stroke that flutters within the bounce time, as it begins or ends, fires just what the clean stroke
   would, at the same times.

## Other rules
- With `bounce`, a switch going down or up counts at once. Whatever that switch does less than the bounce
  time afterwards is ignored: it gets no line, and doesn't restart the time. Each switch is timed by
  itself, and its time runs on through a change of mode. There's no default.
- If a switch isn't where it counts as being when its bounce time ends, that change counts then, and starts
  the time again. It comes after that millisecond's timeouts and before its recorded events. Several
  at once go in the order of the tables, and of the switches in each. So a stroke or pause that's shorter
  than the bounce time is read as lasting that long, and rule 8 doesn't cover its end.
- A binding is refused if any of its strokes has an upper limit no greater than its group's bounce time,
  or if two strokes in a row share a switch and that bounce time is at least the gap. Like any other
  mistake on a line, that's reported before conflicts are looked for. A long bounce is otherwise accepted.
- Strokes, pauses, the figures in `waits` and a replay's "waited" are timed by the changes that count.
  `waits` leaves out what `bounce` makes impossible, but conflicts are judged as if there were no `bounce`.
- Each group reads its own switches by these rules, so "another switch" means one of the same group.
- A gesture has to be finished to fire, even if it's the only one left.
- If another switch goes down in the middle of a stroke and doesn't join it, that stroke is cut short.
  It counts as a tap if the mode only ever taps its switches, or as a `press` or a `hold` that it had
  reached, anywhere in a gesture. Otherwise it might have become a hold, so it fires nothing, and the
  replay says so.
- Two holds of one switch conflict, since a long enough stroke is both. The shorter one can be written
  as a range, such as `sip 400ms..1s`.
- The table is text, and has no largest size. A `tap` is one action, whose length is left to the device.
- A timeout comes before an event in the same millisecond. So a stroke of exactly the hold time is a
  hold, and a pause of exactly the gap ends a gesture.
- Each switch of a combination has to go down less than the `together` time after the one before.
- Switches only join up if a binding that could still match asks for it. If cutting a stroke short would
  finish a gesture, no switch joins that stroke for a gesture that begins later than that one, in any mode.
- A gesture stays finished when a switch joins its last stroke, if cutting that stroke short there would
  have left it finished. A gesture of one stroke on one switch is still just a part.
- Once nothing could still match, the longest gesture from the oldest stroke wins: most strokes, then most
  switches in the last. The switches that joined after it are read as parts.
- A combination that begins no gesture falls through, once it's the oldest undecided stroke and no
  binding could still match. It's then read as its parts, in the mode in force: one stroke for each
  switch, in the order that they went down, ahead of any later strokes. They don't join each other again.
- Each part is timed from its own switch going down. Each but the last was cut short as the next went
  down. The last ends where the combination did, and was cut short unless its own switch came up there.
- A switch that goes down without joining a combination joins none of its parts. But if time alone made
  it fall through, with all its switches down, the last part carries on as an ordinary stroke.
- A part that begins no gesture gets its own line in a replay. The combination gets none.
- `waits` lists a part's delay under the combination. A gesture whose own strokes join up and fall
  through counts as made alone.
- A switch that fits none of the awaited bindings ends the wait, even one that the mode doesn't bind.
- A switch that's still down after its stroke was decided gets in nothing's way, so he can jump while
  he steers. It doesn't count toward a combination, or in a new mode, until it goes down again.
- Strokes that are left over after a change of mode are read in the new mode. Each mode judges for
  itself whether an overlapped stroke was a tap. But while the change waits, switches that join up for
  a combination in either mode are joined for both.
- Changing to the mode that's already in force releases every button too.
- If a gesture had to wait past the end of its last stroke, its `hold` action is a tap. But a part that
  was cut short holds its button until its own switch comes up, if it fires just as the combination
  falls through, the combination didn't end at an earlier event, and the switch is still down. So does a
  gesture that stayed finished as a switch joined it, if all the switches of its last stroke are down.
- A button that's down for several reasons comes up when the last one ends. Tapping it does nothing.
- The mode and the buttons are shared, so one group can toggle off what another toggled on.
- Timeouts in the same millisecond run in the order of the `group` lines.
- Just before a change of mode is carried out, it interrupts each other group, in order. That group runs
  any timeout due in that millisecond. It then decides all its strokes in its old mode, as if a switch of
  its own that nothing binds had gone down, and is at rest in the new mode. That switch gets no line.
- A change of mode that an interrupted group fires is carried out and shown, but interrupts nobody. The
  group's leftover strokes are read in the mode that it chose. The first change still follows, and wins.
- "At worst" allows for an interruption in a mode where another group has a `mode` binding. It also allows
  for one just as a group's own timeout leaves a mode, if an earlier group's timeout can change that mode.
- A group's heading and rows have its switches in the order of its `group` line. Its table has the rows
  for being interrupted even if nothing could interrupt it.
- A recording starts with every switch up. It's refused whole if its times go back, or a switch goes
  down or up twice in a row, even within its bounce time. After its last line, the switches stay as they
  are, and bounce times and timeouts run out. A gesture that's then still waiting for a switch to come up
  isn't shown.
- A line of either file ends with LF, CR LF or CR.
- Names are letters, digits, `_` and `-`, with no combining marks, and case matters. No switch can be
  named `hold` or `press`.
- `switches`, `group` and `set` lines come before the first mode, and a setting is at least 1 ms.
- A `group` line comes after its switches are declared, and before its own `set` lines. If there's any
  group, every switch is in exactly one, and all of a gesture's switches are in the same one.
- A group has at least one switch and a name that no other group has. Each of its settings is given at
  most once, and wins over a plain `set`, whichever comes first.
- So that sums can't overflow, a time in a bindings file has at most 9 digits of milliseconds, and one
  in a recording at most 15.
