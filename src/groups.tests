// Groups of switches are read side by side, until one of them changes the mode.
import random
import ./helpers { replayed }
import ./random_bindings { Pace, in_group, side_by_side }
import ./random_events
import ./recording { Event }
import ./replay
import ./state_table { Tables }
import ./table_text
import ./waits_text

const head_and_breath = """
  switches sip puff left right
  group breath sip puff
  group head left right
  mode walk
  puff -> tap attack
  puff, puff -> tap jump
  sip -> tap use
  hold sip -> toggle run
  press left -> hold turn_left
  hold right -> mode menu
  mode menu
  puff -> tap select
  press left -> tap previous
  hold sip -> mode walk
  """

test "a turn doesn't break a long sip or a double puff" {
  events = "0 sip down, 200 left down, 500 sip up, 600 left up, 1000 puff down, 1100 puff up, "
    + "1150 left down, 1250 puff down, 1350 puff up, 1500 left up"
  expect replayed(head_and_breath, events) == """
     200  press left  turn_left down
     400  hold sip    run down
     600  (left up)   turn_left up
    1150  press left  turn_left down
    1350  puff, puff  tap jump
    1500  (left up)   turn_left up
    ends in mode walk, with run down

    """
}

test "a change of mode decides the other group's strokes first" {
  events = "0 sip down, 500 sip up, 1000 right down, 1200 puff down, 1300 puff up, "
    + "1500 right up, 2000 sip down, 2500 sip up, 3000 right down, 3200 sip down, "
    + "3450 right up, 3900 sip up, 4000 puff down, 4100 puff up"
  expect replayed(head_and_breath, events) == """
     400  hold sip       run down
    1400  puff           tap attack         waited 100 ms
    1400  hold right     run up; mode menu
    2400  hold sip       mode walk
    3400  (sip at 3200)  no match
    3400  hold right     mode menu
    4100  puff           tap select
    ends in mode menu, with no buttons down

    """
}

test "an interrupted group runs its timeout, and its own change of mode doesn't win" {
  bindings = """
    switches sip puff left right
    group head left right
    group breath sip puff
    mode walk
    hold right -> mode menu
    hold sip -> toggle run
    puff -> mode map
    puff, puff -> tap jump
    mode menu
    press left -> mode walk
    mode map
    puff -> mode walk
    """
  events = "0 sip down, 0 right down, 500 sip up, 500 right up, 1000 left down, 1100 left up, "
    + "2000 right down, 2200 puff down, 2300 puff up, 2500 right up"
  expect replayed(bindings, events) == """
     400  hold sip    run down
     400  hold right  run up; mode menu
    1000  press left  mode walk
    2400  puff        mode map           waited 100 ms
    2400  hold right  mode menu
    ends in mode menu, with no buttons down

    """
}

test "each group has its own times, and both can hold one button" {
  bindings = """
    switches sip puff left right
    group breath sip puff
    group head left right
    set head hold 700ms
    set hold 300ms
    mode walk
    left -> tap dodge
    hold left -> hold aim
    hold sip -> hold aim
    """
  events = "0 left down, 100 sip down, 600 left up, 1000 left down, 1800 sip up, 1900 left up"
  expect replayed(bindings, events) == """
     400  hold sip   aim down
     600  left       tap dodge
    1700  hold left  aim stays down
    1900  (left up)  aim up
    ends in mode walk, with no buttons down

    """
}

test "compile prints a table for each group" {
  bindings = """
    switches puff left
    group breath puff
    group head left
    mode walk
    puff -> tap attack
    puff, puff -> tap jump
    hold left -> mode menu
    mode menu
    press left -> mode walk
    """
  expect table_text.render(helpers.compiled(bindings)) == """
    group breath: puff

    state 0: mode walk, at rest
      puff down  -> 2

    state 1: mode menu, at rest
      puff down  -> 1  discard a stroke

    state 2: mode walk, with puff down
      puff up       -> 3
      after 400 ms  -> 0     discard a stroke
      mode changes  -> rest  tap attack

    state 3: mode walk, after puff
      puff down     -> 4
      after 250 ms  -> 0     tap attack
      mode changes  -> rest  tap attack

    state 4: mode walk, after puff, with puff down
      puff up       -> 0     tap jump
      after 400 ms  -> 0     tap attack; discard a stroke
      mode changes  -> rest  tap jump

    group head: left

    state 0: mode walk, at rest
      left down  -> 2

    state 1: mode menu, at rest
      left down  -> 0  release all; mode walk

    state 2: mode walk, with left down
      left up       -> 0     discard a stroke
      after 400 ms  -> 1     release all; mode menu
      mode changes  -> rest  discard a stroke

    """
}

test "timeouts in one millisecond go by the order of the groups, and share the buttons" {
  bindings = """
    switches sip left
    group head left
    group breath sip
    mode walk
    hold sip -> toggle run
    hold left -> toggle run
    """
  expect replayed(bindings, "0 sip down, 0 left down, 400 sip up") == """
    400  hold left  run down
    400  hold sip   run up
    ends in mode walk, with no buttons down

    """
}

test "a third group is interrupted in the old mode, and leftovers follow their own group's change" {
  bindings = """
    switches sip puff left right nod
    group breath sip puff
    group head left right
    group chin nod
    mode walk
    puff -> mode map
    puff, sip, sip -> tap dive
    left -> mode menu
    left, right, right -> tap dodge
    nod -> toggle crouch
    nod, nod -> tap roll
    mode map
    sip -> toggle zoom
    mode menu
    right -> tap next
    right, right -> tap last
    """
  events = "0 left down, 10 left up, 20 right down, 30 right up, 100 puff down, 110 puff up, "
    + "120 sip down, 130 sip up, 200 nod down, 210 nod up"
  expect replayed(bindings, events) == """
    280  puff   mode map                       waited 170 ms
    280  sip    zoom down                      waited 150 ms
    280  nod    crouch down                    waited 70 ms
    280  left   zoom up; crouch up; mode menu  waited 270 ms
    280  right  tap next                       waited 250 ms
    ends in mode menu, with no buttons down

    """
}

test "waits allows for an interruption only where another group could change the mode" {
  bindings = """
    switches puff left
    group breath puff
    group head left
    mode walk
    puff -> tap attack
    hold left -> mode menu
    puff, puff -> tap jump
    puff, hold puff -> tap dive
    mode menu
    puff -> tap select
    puff, puff -> tap back
    puff, hold puff -> mode walk
    press left -> tap next
    """
  expect waits_text.render(helpers.compiled(bindings)) == """
    line  mode walk                     alone  at worst
       5  puff -> tap attack           250 ms    648 ms
       6  hold left -> mode menu            -         -
       7  puff, puff -> tap jump            -         -
            delays 'puff' (line 5)     250 ms    648 ms
       8  puff, hold puff -> tap dive       -         -
            delays 'puff' (line 5)     250 ms    648 ms

    line  mode menu                      alone  at worst
      10  puff -> tap select            250 ms    250 ms
      11  puff, puff -> tap back             -         -
            delays 'puff' (line 10)     250 ms    250 ms
      12  puff, hold puff -> mode walk       -         -
            delays 'puff' (line 10)     250 ms    250 ms
      13  press left -> tap next             -         -

    """
}

// Nothing can interrupt the menu. But a gesture that changes to it at a timeout leaves two puffs
// for it.
fn late_menu(groups: Str, head_gesture: Str) -> Text {
  """
    switches puff left
    {groups}
    mode walk
    puff 1s..2s -> mode menu
    puff 1s..2s, puff, puff 0ms..300ms -> tap dive
    {head_gesture} -> mode walk
    mode menu
    puff -> tap select
    puff, puff -> tap back
    puff, hold puff -> tap quit
    """
}

fn worst_for_select(bindings: Str) -> Text {
  rows = waits_text.render(helpers.compiled(bindings)).lines().map(helpers.cells)
  rows.filter(row => row.has("puff -> tap select"))[0][3]
}

test "waits allows for an interruption just as a timeout leaves a mode, where that can happen" {
  head_first = "group head left\ngroup breath puff"
  breath_first = "group breath puff\ngroup head left"
  events = "0 puff down, 1000 puff up, 1020 puff down, 1100 puff up, 1249 left down, 1349 puff down"
  expect replayed(late_menu(head_first, "hold left"), events) == """
    1649  puff 1s..2s     mode menu   waited 649 ms
    1649  puff            tap select  waited 549 ms
    1649  (puff at 1349)  no match
    1649  hold left       mode walk
    ends in mode walk, with no buttons down

    """
  expect worst_for_select(late_menu(head_first, "hold left")) == "549 ms"

  // Otherwise the head's change has to come a millisecond before the timeout.
  expect worst_for_select(late_menu(head_first, "press left")) == "548 ms"
  expect worst_for_select(late_menu(breath_first, "hold left")) == "548 ms"
}

// What fired before the mode first changed, and the time at which it did.
fn fired_before_change(tables: Tables, events: [Event]) -> (List<(Int, Text, Int)>, Int) {
  var fired = List<(Int, Text, Int)>()
  for entry in replay.run(tables, events).entries {
    :fired(id, waited) = entry.cause else continue
    binding = tables.profile.bindings[id]
    if binding.action is :mode(_) {
      return (fired.filter(each => each.0 < entry.time), entry.time)
    }

    fired.push((entry.time, binding.written, waited))
  }

  (fired, Int.max_value())
}

test "until the mode changes, a group does what it would in a file by itself" {
  set_time_limit(120s)
  var compared = 0
  for seed in 0..400 {
    var rng = random.new(u64(seed))
    pace = Pace.all[seed % 2]
    files = random_bindings.files_for_groups(edit rng, pace)
    events = random_events.in_every_group(edit rng, files, pace)
    (together, end) = fired_before_change(helpers.compiled(side_by_side(files)), events)
    for at, file in files {
      its_events = events
        .filter(event => event.switch.ends_with("{at}"))
        .map(event => Event { ..event, switch: event.switch[..1] })
      alone = fired_before_change(helpers.compiled(file), its_events).0
        .filter(each => each.0 < end)
        .map(((time, written, waited)) => (time, in_group(written, at), waited))
      names = ["a{at}", "b{at}", "c{at}"]
      expect (seed, together.filter(each => names.any(name => each.1.contains(name))))
        == (seed, alone)
      compared += alone.size
    }
  }

  expect compared > 5000
}
