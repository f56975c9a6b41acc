// A combination that falls through is read as its parts.
import ./helpers
import ./recording
import ./replay
import ./replay_text
import ./waits_text

const start = "switches sip puff left right\nmode walk\n"

const steering = """
  puff -> tap attack
  puff, puff -> tap jump
  press left -> hold turn_left
  press right -> hold turn_right
  hold right+puff -> toggle map
  """

// The events are separated by commas.
fn replayed(bindings: Str, events: Str) -> Text {
  compiled = helpers.compiled(start + bindings)
  timings = recording.parse(events.replace(",", "\n"), compiled.profile.switches)
  replay_text.render(compiled.profile, replay.run(compiled, timings))
}

test "a turn and a puff both count, and a combination that matches fires neither" {
  events = "0 right down, 30 puff down, 150 puff up, 900 right up, "
    + "2000 right down, 2030 puff down, 2500 puff up, 2520 right up"
  expect replayed(steering, events) == """
     150  press right      turn_right down  waited 150 ms
     400  puff             tap attack       waited 250 ms
     900  (right up)       turn_right up
    2430  hold right+puff  map down
    ends in mode walk, with map down

    """
}

test "the parts fire in the order that they went down" {
  events = "0 puff down, 30 right down, 150 puff up, 900 right up"
  expect replayed(steering, events) == """
    150  puff         tap attack       waited 120 ms
    150  press right  turn_right down  waited 120 ms
    900  (right up)   turn_right up
    ends in mode walk, with no buttons down

    """
}

test "a part whose switch is up again taps its button, and the last part begins a double puff" {
  events = "0 right down, 30 puff down, 100 right up, 160 puff up, 300 puff down, 420 puff up"
  expect replayed(steering, events) == """
    100  press right  tap turn_right  waited 100 ms
    420  puff, puff   tap jump
    ends in mode walk, with no buttons down

    """
}

test "a further switch cuts the last part short" {
  events = "0 right down, 30 puff down, 200 left down, 250 puff up, 500 right up, 700 left up"
  expect replayed(steering, events) == """
    200  press right  turn_right down  waited 200 ms
    200  puff         tap attack
    200  press left   turn_left down
    500  (right up)   turn_right up
    700  (left up)    turn_left up
    ends in mode walk, with no buttons down

    """
}

test "the last part carries on if time alone made the combination fall through" {
  bindings = """
    left+sip -> tap map
    hold sip 1s -> toggle run
    """
  events = "0 left down, 20 sip down, 600 left up, 1300 sip up"
  expect replayed(bindings, events) == """
     420  (left at 0)  no match
    1020  hold sip 1s  run down
    ends in mode walk, with run down

    """
}

test "a part's hold is a tap if the combination ended at an earlier event" {
  bindings = """
    puff -> tap attack
    press right -> hold turn_right
    right+puff, sip -> tap map
    """
  events = "0 right down, 30 puff down, 150 puff up, 900 right up"
  expect replayed(bindings, events) == """
    400  press right  tap turn_right  waited 400 ms
    400  puff         tap attack      waited 250 ms
    ends in mode walk, with no buttons down

    """
}

test "a part that changes mode leaves the next part to the new mode" {
  bindings = """
    hold sip -> toggle run
    puff -> tap attack
    left -> mode menu
    hold left+puff -> tap map
    mode menu
    puff -> tap select
    """
  events = "0 sip down, 500 sip up, 1000 left down, 1040 puff down, 1200 puff up, 1250 left up"
  expect replayed(bindings, events) == """
     400  hold sip  run down
    1200  left      run up; mode menu  waited 160 ms
    1200  puff      tap select
    ends in mode menu, with no buttons down

    """
}

test "waits lists a part's delays under its combination" {
  expect waits_text.render(helpers.compiled(start + steering)) == """
    line  mode walk                         alone  at worst
       3  puff -> tap attack               250 ms    649 ms
       4  puff, puff -> tap jump                -         -
            delays 'puff' (line 3)         250 ms    649 ms
       5  press left -> hold turn_left          -         -
       6  press right -> hold turn_right    60 ms    458 ms
       7  hold right+puff -> toggle map         -         -
            delays 'puff' (line 3)              -    399 ms
            delays 'press right' (line 6)   60 ms    458 ms

    """
}
