# Sip and Puff Bindings

`sippuff` compiles taps, holds and combinations on a few accessible switches into a table of states,
timeouts and button actions. It lists the delay that each binding causes, and replays recorded
switch timings through the table.

    stet release -o out/sippuff
    out/sippuff compile examples/adventure.bindings
    out/sippuff waits examples/adventure.bindings
    out/sippuff replay examples/adventure.bindings examples/adventure.timings

It exits with 1 if it refuses what a file says, with 2 if a file can't be read or the command line
is wrong, and with 3 if its output was lost.

## Bindings

    switches sip puff left right
    set hold 400ms      # a stroke this long is a hold, and a shorter one is a tap
    set gap 250ms       # a pause this long ends a gesture
    set together 60ms   # a combination's next switch goes down within this time

    mode walk
      puff             -> tap attack
      puff, puff       -> tap jump
      hold sip         -> toggle run
      press right      -> hold turn_right
      hold right+puff  -> mode menu

    mode menu
      hold sip 1s      -> mode walk

The `set` lines are optional, and those are their defaults. Play starts in the first mode. A gesture
is one or more strokes, with commas between them.

| Stroke | Matches | Is finished |
|-|-|-|
| `sip` | a tap, shorter than the hold time | when he lets go |
| `sip 400ms..1s` | at least 400 ms, and under 1 s | when he lets go |
| `hold sip`, `hold sip 2s` | at least the hold time, or 2 s | as that time is reached |
| `press sip` | any length | as the switch goes down |

Any stroke can be a combination, such as `right+puff`. Its switches go down in any order, and it's
timed from the last one down to the first one up. A `hold` or `press` that has another stroke after
it lasts until he lets go, or until that stroke begins.

| Action | Does |
|-|-|
| `tap jump` | presses the button and lets go |
| `hold aim` | keeps it down until he lets go, after a gesture that ends in `hold` or `press` |
| `toggle run` | keeps it down until it's toggled again |
| `mode menu` | releases every button, and changes mode |

A finished gesture fires as soon as no other binding could still match. The longest gesture wins. If
a longer one falls through, the shorter one fires, and the strokes after it are read again. Two
bindings that match the same timings in one mode are refused, as `sip` and `sip 300ms..1s` are here:

    game:4: in mode walk, 'sip 300ms..1s' and 'sip' (line 3) both match sip for 350 ms

A combination that matches nothing falls through too, and is read as its parts, so a fumbled one sets
them off. Here he turns right at 0 ms, and puffs from 30 to 150 ms:

    150  press right  turn_right down  waited 150 ms
    400  puff         tap attack       waited 250 ms
    900  (right up)   turn_right up

A gesture stays finished when a switch joins its last stroke. So if `puff, hold right+sip` falls
through, `puff, press right` still fires, and only the sip is read as a part.

NOTES.md has the finer rules, such as how a part is timed, and what happens when two strokes overlap.

## Groups
Any switch that goes down cuts short the stroke that's under way, so a turn can break a long sip. Put
the switches in groups, and each group is read by itself. examples/side_by_side.bindings does that.

    switches sip puff left right
    group breath sip puff
    group head left right
    set head hold 700ms   # for this group alone, whatever a plain `set` says

If there's any group, every switch is in exactly one, and a gesture keeps to one group. The mode and
the buttons are shared. A change of mode first interrupts the other groups, which decide their strokes
in the old mode, as if an unbound switch had gone down. Here a puff was waiting for a second one:

    1400  puff        tap attack         waited 100 ms
    1400  hold right  run up; mode menu

## Flutter
A switch's contacts can flutter as they close and open, which turns one puff into two. `bounce` says
how long that can last. It has no default.

    set bounce 15ms
    set breath bounce 20ms   # for this group alone

A switch going down or up counts at once, and whatever it does less than the bounce time afterwards is
ignored. But if it's then left the other way, that counts as the bounce time ends, and starts the time
again. So no button sticks, and a shorter stroke or pause is read as lasting the bounce time. Here he
brushes a switch from 0 to 5 ms:

     0  press left  turn_left down
    15  (left up)   turn_left up

A binding is refused if one of its strokes has an upper limit no greater than the bounce time, or if two
strokes in a row share a switch and the bounce time is at least the gap.

    game:5: bounce is 400 ms, so a stroke of sip is never under 400 ms

## Limits
- No switch joins a stroke for a later gesture, if cutting that stroke short would finish an earlier one.
  So with `puff, puff` bound, he has to lead with his head to make `hold right+puff` just after a puff.
- `left+right` and `left, right` don't conflict. If a quick `left, right` overlaps, the combination wins.
- A combination's last part is cut short if another of its switches comes up first. So a long sip is lost
  if it joins a brief turn.
- Beside `press left, puff`, `press left -> hold turn` made by itself waits until he has let go, and then
  only taps. The one sign of that is "no limit" in the list of waits.
- An overlapped tap is lost if any gesture in its mode does more than tap that switch, even `sip, hold puff`
  when no sip came first.
- Two lines of a recording in one millisecond count in their order, which decides whether they overlap.
- A flutter that lasts as long as the bounce time can make a second stroke.
- A stroke that's shorter than the bounce time counts as down for that long, so the next one can cut it
  short or join it.
- The orders of one gesture's combinations multiply in the table. Two of six switches each, all bound by
  themselves too, take about 10 GB and 20 s to compile, and more to list the waits.

## The table
`compile` prints each state with its rows: an input, the next state, and any actions. Following a row
restarts the clock. An input with no row is ignored, apart from ending a button's hold.

    state 8: mode walk, after puff
      sip down      -> 2   tap attack
      puff down     -> 11
      left down     -> 0   tap attack; hold turn_left until left is up
      right down    -> 4   tap attack
      after 250 ms  -> 0   tap attack

Each group has its own table and its own clock, under a heading such as `group head: left right`. Just
before a `release all`, each other group follows any timeout that's due, and then its state's row for
being interrupted, and goes to the new mode's state at rest. What it does then interrupts nobody.

      mode changes  -> rest  tap attack

A table with a bounce time has a line such as `bounce 15 ms` before state 0. Its inputs, and the ends
of its holds, are then just the changes that count.

The table has to remember strokes that may be read again. So if short gestures tell apart two lengths
that a long one doesn't, it doubles with each stroke of the long one: 14 strokes take about 300 MB.
It also remembers the order of a combination's switches, if they're bound by themselves. A combination
of four has 24 orders, and one of eight takes about 900 MB. Each group's table has a copy of the
bindings, so 1,000 groups with two bindings each take about 600 MB.

## Waits
`waits` gives the longest time from finishing each gesture to its firing, and below each binding, the
delays that it causes. "Alone" is for a gesture made by itself, and "at worst" is for any input. "No
limit" means for as long as a switch is held.

    line  mode walk                          alone  at worst
       9  puff -> tap attack                250 ms    649 ms
      10  puff, puff -> tap jump                 -         -
            delays 'puff' (line 9)          250 ms    649 ms

Here an attack waits out the gap. At worst a second puff begins after 249 ms, and takes 400 ms to turn
out too long for a jump.

A gesture can also wait for a combination to fall through, and that's listed under the combination.

      14  press right -> hold turn_right     60 ms    458 ms
      15  hold right+puff -> mode menu           -         -
            delays 'puff' (line 9)               -    399 ms
            delays 'press right' (line 14)   60 ms    458 ms

With groups, "at worst" includes being interrupted, where another group could be changing the mode. It
takes it that this can come at any moment, even too soon after the last change for that gesture.

With `bounce`, the figures are timed from the changes that count, and one can count late. So the list ends
with what that can add, in a line for each group that has a bounce time. A wait isn't listed if a switch
would have to change faster than `bounce` allows.

    group breath: a stroke or pause under 15 ms can add up to 15 ms

## Replay
A recording has lines such as `1000 sip down` and `1600 sip up`, with times in milliseconds. Name `-`
to read standard input. `replay` prints when each gesture fired, and what the game saw.

     370  puff             tap attack         waited 250 ms
    1400  hold sip         run down
    2000  press left       turn_left down
    2510  puff, puff       tap jump
    2800  (left up)        turn_left up
    3930  hold right+puff  run up; mode menu
    5400  (puff at 5000)   no match
    ends in mode menu, with no buttons down

## What's proved, and what's tested
The numbers are those of the rules in NOTES.md. Every proof starts from the bindings and the recording
as they were read, and stops short of the printed text. None rules out a crash or a compile that
doesn't end. With `bounce`, the proofs take each stroke as it counts, and not as he made it. One that's
shorter than the bounce time counts as longer, so it can become a hold, or overlap the next stroke.

Proved of every row of every table, for strokes of any length:
- Nothing is decided while a binding could still match, and the table never waits unless one could (1).
- What fires is the longest gesture that he has finished, in the mode in force. Each stroke is used
  once and in order, and is only discarded if no finished gesture begins with it (2).
- A gesture still counts as finished once a switch has joined its last stroke, if cutting that stroke
  short would have left it so. The switches that joined after it are read as parts (2). A gesture of one
  stroke on one switch is just a part itself.
- A combination is never discarded. If no finished gesture begins with it, its parts take its place,
  timed and cut short as NOTES.md says. Otherwise no switch that the gesture took fires as a part (2).
- Switches join up just as NOTES.md says, so never for a gesture that begins later than one which the
  switch would otherwise finish (2).
- A stroke that was cut short counts as a `press`, or a `hold` that it had reached, anywhere in a gesture.
  It counts as anything else only if the mode only ever taps its switches, so he can lose such a stroke.
- Each action is that of the binding that fired. Play starts in the first mode, and only a `mode`
  action changes it.
- A row for being interrupted decides every undecided stroke, by these same rules, as if a switch that
  nothing binds had gone down (2). So it too can lose a stroke that he hadn't finished. With groups,
  each state that isn't at rest has one.
- Each group has a table, which is built with that group's switches, gap and `together` time. That its
  gestures get its own hold time is only tested.

src/gesture_rules.stet says exactly what "finished" and "could still match" mean. These proofs take it
that whoever follows the table picks the right row at the right time. That a replay does is only tested.

Proved of every replay:
- Just after a change of mode, the game has no button down (3).
- After each event, and at the end, a button that's toggled on is down. Any other is only down while
  the switches of some `hold` binding for that button are down (4). With `bounce`, this goes by the
  changes that count, and at the end by where the switches really are.

Proved of the changes that count, in any recording whose times don't go back:
- They're in order, and no two of one switch are less than its bounce time apart.
- A switch counts as being where it really is, except within the bounce time after a change of its own
  that counted. It always ends up so (4).
- He really made each one, at most the bounce time earlier.

That a replay gives the tables just those changes is only tested.

Proved of each step by itself, and only tested of a whole replay:
- Each action of a row that's followed is reported once, and in order.
- A change counts at once unless its switch's bounce time is running. Only a change that counts restarts
  that time, and it restarts no other switch's.
- A hold puts its button down, and a tap taps one that's up.
- A switch coming up ends just those holds that were waiting for it.
- Each action reports a button as going down or up exactly when it does.
- A row that doesn't change the mode leaves every other group's state and clock alone (7).
- Just before a row first changes the mode, each other group in turn reports the actions of any timeout
  that's due, and then those of its row for being interrupted. It's then at rest in the new mode (2).
- The next timeout is the soonest, and in a tie it's that of the first group.

Proved of conflicts (5):
- Bindings are refused as conflicting exactly when some strokes match two of them in one mode, in whatever order a
  combination is written. The table is built from those same modes. A combination is never the same as
  separate strokes, so `left+right` and `left, right` don't conflict, though an overlap can fit both.
- Each message is for the line of such a binding, and ends with timings that match both. How those are
  put into words is only tested.

Checked as the program runs, wherever the compiler can't show it: a combination's switches are sorted
and have no repeats, and no range of lengths is empty.

Only tested, on generated bindings with times of up to 4 ms, and with a player's times of up to 1.5 s:
- That a replay follows the right rows at the right times, and says how long each gesture waited. It's
  compared with a plain model that goes a millisecond at a time, on 3,600 sets of bindings, of which
  about 800 have groups and 400 have a bounce time. That includes whether a late `hold` keeps its button
  down or taps it.
- That strokes which flutter do just what clean ones do with no `bounce` (8), on 400 sets. Their strokes
  and pauses last at least the bounce time, since a shorter one can't be told from a flutter.
- That a replay uses each switch that went down once and in order, and never discards one that its mode
  binds as a `press`, on 400 sets. This has only the tiny times.
- That another switch going down in a gesture's last stroke fires that gesture or a longer one, unless
  it's a tap that might have become a hold (2), on 700 sets. This has only the tiny times.
- That a gesture fires though its holds overlap its next strokes, on 300 sets, with only the tiny times.
- That a binding is accepted just if he can make it with its bounce time, on 4,000 bindings.
- That overlapping strokes are read in each mode as if the other one's gestures weren't there, while a
  change of mode waits, on 600 sets. This has only the tiny times.
- That until the mode changes, a group fires what it would in a file by itself (7), on 400 sets.
- That a device which follows the printed tables does what the printed replay says, on 1,600 sets, of
  which about 600 have groups and 400 have a bounce time.
- That each printed wait is exactly the longest there can be (6), on 300 small sets. With tiny times the
  model tries every input in every millisecond, and with a player's, just before each time that
  matters. Another 1,500 sets, with tiny times and one or two switches, are interrupted at every moment
  too, and 1,500 more with tiny times have a bounce time. No replay on 1,200 larger sets, about half of
  them with groups and a third with a bounce time, waits longer than the list says. That's timed both
  from the changes that count, and from his real ones, allowing just what the line for bounce adds.
- That performing a printed example fires either of the two bindings by itself, with no `bounce`.
- That a gesture made by itself fires once, and nothing else does, even if another group changes the
  mode just after it (2). This has only the tiny times.

Reading the files, the messages about their mistakes and the exit codes are tested on examples, and on
damaged copies of the files in examples/.
