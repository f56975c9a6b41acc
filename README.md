# Sip and Puff Bindings

This program helps a quadriplegic gamer who plays with a breath tube and two head switches. With so few
switches, he needs gestures, such as a double puff to jump or a long sip to keep running. He writes them
in a file, and `sippuff` compiles that into a table of states, timeouts and button actions for a device
to follow. It also tells him which gestures will be delayed by others, and replays recordings of his
switches, so that he can try a file before he plays with it.

## A first example
examples/first.bindings gives one switch three jobs:

    switches puff
    mode walk
      puff        -> tap attack
      puff, puff  -> tap jump
      hold puff   -> hold run

Build the program, which takes about half a minute, and compile that file:

    stet build -o tmp/sippuff
    tmp/sippuff compile examples/first.bindings

It prints the table. Each row has an input, the state that it leads to, and any actions.

    state 0: mode walk, at rest
      puff down  -> 1

    state 1: mode walk, with puff down
      puff up       -> 2
      after 400 ms  -> 0  hold run until puff is up

    state 2: mode walk, after puff
      puff down     -> 3
      after 250 ms  -> 0  tap attack

    state 3: mode walk, after puff, with puff down
      puff up       -> 0  tap jump
      after 400 ms  -> 0  tap attack; hold run until puff is up

An attack has to wait, in case a second puff makes it a jump. `tmp/sippuff waits examples/first.bindings`
says for how long:

    line  mode walk                  alone  at worst
       3  puff -> tap attack        250 ms    649 ms
       4  puff, puff -> tap jump         -         -
            delays 'puff' (line 3)  250 ms    649 ms
       5  hold puff -> hold run          -         -

A puff by itself waits 250 ms. At worst a second puff begins after 249 ms, and takes 400 ms to turn out
too long for a jump.

examples/first.timings is a recording of a puff, a double puff and a long puff.
`tmp/sippuff replay examples/first.bindings examples/first.timings` shows when each gesture fired, and
what the game saw:

     370  puff        tap attack  waited 250 ms
    1300  puff, puff  tap jump
    2400  hold puff   run down
    3000  (puff up)   run up
    ends in mode walk, with no buttons down

Each command exits with 1 if it refuses what a file says, with 2 if a file can't be read or the command
line is wrong, and with 3 if its output was lost. To make a copy to ship, run
`stet release -o out/sippuff`. That runs every proof and test first, so it takes several minutes.

## Bindings
A bindings file names the switches, and then says what each gesture does in each mode.
examples/adventure.bindings is a longer version of this one.

    switches sip puff left right
    set hold 400ms      # a stroke this long is a hold, and a shorter one is a tap
    set gap 250ms       # a pause this long ends a gesture
    set together 60ms   # a combination's next switch goes down within this time

    mode walk
      puff             -> tap attack
      puff, puff       -> tap jump
      hold sip         -> toggle run
      press right      -> hold turn_right
      hold right+puff  -> mode menu

    mode menu
      hold sip 1s      -> mode walk

The `set` lines are optional, and those are their defaults. Play starts in the first mode. A gesture
is one or more strokes, with commas between them.

| Stroke | Matches | Is finished |
|-|-|-|
| `sip` | a tap, shorter than the hold time | when he lets go |
| `sip 400ms..1s` | at least 400 ms, and under 1 s | when he lets go |
| `hold sip`, `hold sip 2s` | at least the hold time, or 2 s | as that time is reached |
| `press sip` | any length | as the switch goes down |

Any stroke can be a combination, such as `right+puff`. Its switches go down in any order, and it's
timed from the last one down to the first one up. A `hold` or `press` that has another stroke after
it lasts until he lets go, or until that stroke begins.

| Action | Does |
|-|-|
| `tap jump` | presses the button and lets go |
| `hold aim` | keeps it down until he lets go, after a gesture that ends in `hold` or `press` |
| `toggle run` | keeps it down until it's toggled again |
| `mode menu` | releases every button, and changes mode |

A gesture fires once it's finished and no other binding could still match. Of those that begin with
the oldest stroke, the longest wins: the one with the most strokes, and then with the most switches
in its last. If a longer one falls through, because he doesn't finish it, the shorter one fires and
the strokes after it are read again.

Two bindings that match the same timings in one mode are refused, as `sip` and `sip 300ms..1s` are here:

    game:4: in mode walk, 'sip 300ms..1s' and 'sip' (line 3) both match sip for 350 ms

A combination that matches nothing falls through too, and is read as its parts, so a fumbled one sets
them off. Here he turns right at 0 ms, and puffs from 30 to 150 ms:

    150  press right  turn_right down  waited 150 ms
    400  puff         tap attack       waited 250 ms
    900  (right up)   turn_right up

A gesture stays finished when a switch joins its last stroke. So if `puff, hold right+sip` falls
through, `puff, press right` still fires, and only the sip is read as a part.

NOTES.md has the finer rules, such as how a part is timed, and what happens when two strokes overlap.

## Groups
Any switch that goes down cuts short the stroke that's under way, so a turn can break a long sip. Put
the switches in groups, and each group is read by itself. examples/side_by_side.bindings does that.

    switches sip puff left right
    group breath sip puff
    group head left right
    set head hold 700ms   # for this group alone, whatever a plain `set` says

If there's any group, every switch is in exactly one, and a gesture keeps to one group. The mode and
the buttons are shared. A change of mode first interrupts the other groups, which decide their strokes
in the old mode, as if an unbound switch had gone down. Here a puff was waiting for a second one:

    1400  puff        tap attack         waited 100 ms
    1400  hold right  run up; mode menu

## Flutter
A switch's contacts can flutter as they close and open, which turns one puff into two. `bounce` says
how long that can last. It has no default.

    set bounce 15ms
    set breath bounce 20ms   # for this group alone

A switch going down or up counts at once, and whatever it does less than the bounce time afterwards is
ignored. But if it's then left the other way, that counts as the bounce time ends, and starts the time
again. So no button sticks, and a shorter stroke or pause is read as lasting the bounce time. Here he
brushes a switch from 0 to 5 ms:

     0  press left  turn_left down
    15  (left up)   turn_left up

A binding is refused if one of its strokes has an upper limit no greater than the bounce time, or if two
strokes in a row share a switch and the bounce time is at least the gap.

    game:5: bounce is 400 ms, so a stroke of sip is never under 400 ms

## The table
Following a row restarts the table's clock. An input with no row is ignored, apart from ending a button's
hold.

Each group has its own table and its own clock, under a heading such as `group head: left right`. Just
before a `release all`, each other group follows any timeout that's due, and then its state's row for
being interrupted, and goes to the new mode's state at rest. What it does then interrupts nobody.

      mode changes  -> rest  tap attack

A table with a bounce time has a line such as `bounce 15 ms` before state 0. Its inputs, and the ends
of its holds, are then just the changes that count.

## Waits
`waits` gives the longest time from finishing each gesture to its firing, and below each binding, the
delays that it causes. "Alone" is for a gesture made by itself, and "at worst" is for any input. "No
limit" means for as long as a switch is held.

A gesture can also wait for a combination to fall through, and that's listed under the combination.
These lines are for examples/adventure.bindings:

      14  press right -> hold turn_right     60 ms    458 ms
      15  hold right+puff -> mode menu           -         -
            delays 'puff' (line 9)               -    399 ms
            delays 'press right' (line 14)   60 ms    458 ms

With groups, "at worst" includes being interrupted, where another group could be changing the mode. It
takes it that this can come at any moment, even too soon after the last change for that gesture.

With `bounce`, the figures are timed from the changes that count, and one can count late. So the list ends
with what that can add, in a line for each group that has a bounce time. A wait isn't listed if a switch
would have to change faster than `bounce` allows.

    group breath: a stroke or pause under 15 ms can add up to 15 ms

## Replay
A recording has lines such as `1000 sip down` and `1600 sip up`, with times in milliseconds. Name `-`
in place of the file to read standard input. A stroke that fires nothing gets a line of its own:

    5400  (puff at 5000)   no match

## Limits
- No switch joins a stroke for a later gesture, if cutting that stroke short would finish an earlier one.
  So with `puff, puff` bound, he has to lead with his head to make `hold right+puff` just after a puff.
- `left+right` and `left, right` don't conflict. If a quick `left, right` overlaps, the combination wins.
- A combination's last part is cut short if another of its switches comes up first. So a long sip is lost
  if it joins a brief turn.
- Beside `press left, puff`, `press left -> hold turn` made by itself waits until he has let go, and then
  only taps. The one sign of that is "no limit" in the list of waits.
- An overlapped tap is lost if any gesture in its mode does more than tap that switch, even `sip, hold puff`
  when no sip came first.
- Two lines of a recording in one millisecond count in their order, which decides whether they overlap.
- A flutter that lasts as long as the bounce time can make a second stroke.
- A stroke that's shorter than the bounce time counts as down for that long, so the next one can cut it
  short or join it.
- The table has to remember strokes that may be read again. So if short gestures tell apart two lengths
  that a long one doesn't, it doubles with each stroke of the long one: 14 strokes take about 300 MB.
- The table also remembers the order of a combination's switches, if they're bound by themselves. A
  combination of four has 24 orders, and one of eight takes about 900 MB.
- The orders of one gesture's combinations multiply in the table. Two of six switches each, all bound by
  themselves too, take about 10 GB and 20 s to compile, and more to list the waits.
- Each group's table has a copy of the bindings, so 1,000 groups with two bindings each take about 600 MB.

## What's proved, and what's only tested
The proofs cover every file and recording, from after they're read until just before anything is printed.
They don't rule out a crash, or a compile that never ends. With `bounce`, they take each stroke as it
counts, and not as he made it.

These are proved:
- The table waits only while some binding could still match, and decides nothing sooner, unless another
  group changes the mode.
- The table fires the longest gesture that he has finished, in the mode in force. It uses each stroke once
  and in order, and only discards one that begins no finished gesture. A stroke that's cut short can still
  be lost, as the limits say. src/gesture_rules.stet says exactly what "finished" means.
- Each action in the table is that of the binding that fired, though a `hold` that fires too late only taps.
- Bindings are refused as conflicting exactly when the same strokes match two of them in one mode, and the
  timings chosen for the example match both.
- In a replay, no button is down just after a change of mode.
- No button sticks. In a replay, one is down only if it's toggled on, or while the switches of a `hold`
  binding for it are down.
- No two changes of a switch that count are less than its bounce time apart. He really made each of them,
  and each switch ends up counting as being where it really is.

These are only tested, on examples and on generated bindings and recordings:
- A replay follows the right rows at the right times, for just the changes that count. It's compared with a
  slow model of the rules, and with a simulated device that sees only the printed table.
- Each listed wait is the longest that can happen. It's compared with a search through the model's inputs.
- Until the mode changes, one group makes no difference to which gestures fire in another.
- A stroke that flutters within the bounce time fires just what a clean one would. A bounce time only rules
  out the bindings that it would stop him from making.
- The files are read correctly, including each group's hold time, and what's printed and the exit codes are
  right.
