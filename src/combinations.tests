// A combination that falls through is read as its parts. A switch doesn't join a stroke at the cost
// of an earlier gesture, and a gesture stays finished when a switch joins its last stroke.
import random
import ./helpers { replayed }
import ./random_bindings
import ./random_events
import ./recording { Event }
import ./replay
import ./waits_text

const start = "switches sip puff left right\nmode walk\n"

const steering = """
  puff -> tap attack
  puff, puff -> tap jump
  press left -> hold turn_left
  press right -> hold turn_right
  hold right+puff -> toggle map
  """

test "a turn and a puff both count, and a combination that matches fires neither" {
  events = "0 right down, 30 puff down, 150 puff up, 900 right up, "
    + "2000 right down, 2030 puff down, 2500 puff up, 2520 right up"
  expect replayed(start + steering, events) == """
     150  press right      turn_right down  waited 150 ms
     400  puff             tap attack       waited 250 ms
     900  (right up)       turn_right up
    2430  hold right+puff  map down
    ends in mode walk, with map down

    """
}

test "the parts fire in the order that they went down" {
  events = "0 puff down, 30 right down, 150 puff up, 900 right up"
  expect replayed(start + steering, events) == """
    150  puff         tap attack       waited 120 ms
    150  press right  turn_right down  waited 120 ms
    900  (right up)   turn_right up
    ends in mode walk, with no buttons down

    """
}

test "a part whose switch is up again taps its button, and the last part begins a double puff" {
  events = "0 right down, 30 puff down, 100 right up, 160 puff up, 300 puff down, 420 puff up"
  expect replayed(start + steering, events) == """
    100  press right  tap turn_right  waited 100 ms
    420  puff, puff   tap jump
    ends in mode walk, with no buttons down

    """
}

test "a further switch cuts the last part short" {
  events = "0 right down, 30 puff down, 200 left down, 250 puff up, 500 right up, 700 left up"
  expect replayed(start + steering, events) == """
    200  press right  turn_right down  waited 200 ms
    200  puff         tap attack
    200  press left   turn_left down
    500  (right up)   turn_right up
    700  (left up)    turn_left up
    ends in mode walk, with no buttons down

    """
}

test "the last part carries on if time alone made the combination fall through" {
  bindings = """
    left+sip -> tap map
    hold sip 1s -> toggle run
    """
  events = "0 left down, 20 sip down, 600 left up, 1300 sip up"
  expect replayed(start + bindings, events) == """
     420  (left at 0)  no match
    1020  hold sip 1s  run down
    ends in mode walk, with run down

    """
}

test "a part's hold is a tap if the combination ended at an earlier event" {
  bindings = """
    puff -> tap attack
    press right -> hold turn_right
    right+puff, sip -> tap map
    """
  events = "0 right down, 30 puff down, 150 puff up, 900 right up"
  expect replayed(start + bindings, events) == """
    400  press right  tap turn_right  waited 400 ms
    400  puff         tap attack      waited 250 ms
    ends in mode walk, with no buttons down

    """
}

test "a part that changes mode leaves the next part to the new mode" {
  bindings = """
    hold sip -> toggle run
    puff -> tap attack
    left -> mode menu
    hold left+puff -> tap map
    mode menu
    puff -> tap select
    """
  events = "0 sip down, 500 sip up, 1000 left down, 1040 puff down, 1200 puff up, 1250 left up"
  expect replayed(start + bindings, events) == """
     400  hold sip  run down
    1200  left      run up; mode menu  waited 160 ms
    1200  puff      tap select
    ends in mode menu, with no buttons down

    """
}

test "waits lists a part's delays under its combination" {
  expect waits_text.render(helpers.compiled(start + steering)) == """
    line  mode walk                         alone  at worst
       3  puff -> tap attack               250 ms    649 ms
       4  puff, puff -> tap jump                -         -
            delays 'puff' (line 3)         250 ms    649 ms
       5  press left -> hold turn_left          -         -
       6  press right -> hold turn_right    60 ms    458 ms
       7  hold right+puff -> toggle map         -         -
            delays 'puff' (line 3)              -    399 ms
            delays 'press right' (line 6)   60 ms    458 ms

    """
}

test "a further switch only joins a part that has carried on" {
  bindings = "left+sip 5ms..20ms -> tap map\nsip+puff -> tap use\nsip -> tap aim"
  expect replayed(start + bindings, "0 left down, 10 sip down, 30 puff down, 90 puff up") == """
    30  (left at 0)  no match
    90  sip+puff     tap use
    ends in mode walk, with no buttons down

    """
  expect replayed(start + bindings, "0 left down, 10 sip down, 29 puff down, 80 puff up") == """
    29  (left at 0)   no match
    29  sip           tap aim
    80  (puff at 29)  no match
    ends in mode walk, with no buttons down

    """
}

test "a change of mode lets go of a button that an earlier part holds" {
  bindings = "press left -> hold turn\nsip -> mode walk\nhold left+sip -> tap map"
  expect replayed(start + bindings, "0 left down, 10 sip down, 90 sip up, 500 left up") == """
    90  press left  turn down           waited 90 ms
    90  sip         turn up; mode walk
    ends in mode walk, with no buttons down

    """
}

test "a turn during a double puff doesn't join its second puff" {
  events = "0 puff down, 100 puff up, 200 puff down, 230 right down, 300 puff up, 900 right up, "
    + "2000 puff down, 2100 puff up, 2200 right down, 2230 puff down, 2800 puff up, 2900 right up"
  expect replayed(start + steering, events) == """
     230  puff, puff       tap jump
     290  press right      turn_right down  waited 60 ms
     900  (right up)       turn_right up
    2200  puff             tap attack       waited 100 ms
    2630  hold right+puff  map down
    ends in mode walk, with map down

    """
}

test "a combination in the next mode doesn't join a stroke that would finish a gesture" {
  bindings = """
    sip -> mode menu
    sip, puff -> tap jump
    mode menu
    puff -> tap buy
    hold puff+left -> tap quit
    """
  events = "0 sip down, 100 sip up, 200 puff down, 230 left down, 300 puff up, 350 left up"
  expect replayed(start + bindings, events) == """
    230  sip, puff      tap jump
    230  (left at 230)  no match
    ends in mode walk, with no buttons down

    """
}

test "a gesture stays finished when a switch joins its last stroke" {
  bindings = """
    puff -> tap attack
    sip -> tap use
    press right -> hold turn
    puff, press right -> hold dash
    puff, hold right+sip -> tap map
    """
  events = "0 puff down, 100 puff up, 200 right down, 230 sip down, 350 sip up, 900 right up, "
    + "2000 puff down, 2100 puff up, 2200 right down, 2230 sip down, 2800 sip up, 2900 right up"
  expect replayed(start + bindings, events) == """
     350  puff, press right     dash down  waited 150 ms
     350  sip                   tap use
     900  (right up)            dash up
    2630  puff, hold right+sip  tap map
    ends in mode walk, with no buttons down

    """
}

test "a combination or a tap stays finished too" {
  bindings = """
    press left+right -> hold block
    hold left+right+puff -> tap map
    puff, right -> tap roll
    puff, hold right+sip -> tap quit
    """
  events = "0 left down, 10 right down, 40 puff down, 150 puff up, 900 left up, 950 right up, "
    + "2000 puff down, 2100 puff up, 2200 right down, 2230 sip down, 2300 right up, 2350 sip up"
  expect replayed(start + bindings, events) == """
     150  press left+right  block down  waited 140 ms
     400  (puff at 40)      no match
     900  (left up)         block up
    2300  puff, right       tap roll    waited 70 ms
    2300  (sip at 2230)     no match
    ends in mode walk, with no buttons down

    """
}

test "a combination that stays finished wins over a gesture of all the parts" {
  bindings = """
    puff -> tap attack
    press left+right -> hold block
    left, right, puff -> tap roll
    hold left+right+puff -> tap map
    """
  events = "0 left down, 10 right down, 40 puff down, 150 puff up, 900 left up, 950 right up"
  expect replayed(start + bindings, events) == """
    150  press left+right  block down  waited 140 ms
    150  puff              tap attack
    900  (left up)         block up
    ends in mode walk, with no buttons down

    """
}

test "the most strokes win, and then the most switches in the last" {
  bindings = """
    puff, press left -> hold dash
    puff, press left+right -> hold slide
    puff, hold left+right+sip -> tap map
    press left+right+sip -> tap quit
    sip -> tap use
    """
  events = "0 puff down, 100 puff up, 200 left down, 210 right down, 220 sip down, 300 sip up, "
    + "800 right up, 900 left up"
  expect replayed(start + bindings, events) == """
    300  puff, press left+right  slide down  waited 90 ms
    300  sip                     tap use
    800  (right up)              slide up
    ends in mode walk, with no buttons down

    """
}

test "the switches that joined later are parts in the new mode, and the last can carry on" {
  bindings = """
    press left+right -> mode menu
    left+right+sip+puff -> tap map
    mode menu
    sip -> tap back
    hold puff 1s -> hold zoom
    """
  events = "0 left down, 10 right down, 20 sip down, 30 puff down, 1500 puff up"
  expect replayed(start + bindings, events) == """
     430  press left+right  mode menu  waited 420 ms
     430  sip               tap back   waited 400 ms
    1030  hold puff 1s      zoom down
    1500  (puff up)         zoom up
    ends in mode menu, with no buttons down

    """
}

test "a gesture that stays finished taps its button if one of its switches is up, or it's late" {
  bindings = """
    press left+right -> hold block
    hold left+right+puff -> tap map
    left+right+sip, sip -> tap quit
    """
  events = "0 left down, 10 right down, 40 puff down, 150 left up, 160 right up, 170 puff up, "
    + "1000 left down, 1010 right down, 1040 sip down, 1150 sip up"
  expect replayed(start + bindings, events) == """
     150  press left+right  tap block  waited 140 ms
     150  (puff at 40)      no match
    1400  press left+right  tap block  waited 390 ms
    1400  (sip at 1040)     no match
    ends in mode walk, with no buttons down

    """
}

// This knows nothing of how switches join or fall through. A `press` is finished as it begins, so
// there's never a reason to discard it.
test "each switch that goes down is used once, in order, and a bound press is never lost" {
  set_time_limit(120s)
  for seed in 0..400 {
    var rng = random.new(u64(seed))
    tables = helpers.compiled(random_bindings.with_combinations(edit rng, tries: 4 + seed % 12))
    profile = tables.profile
    events = random_events.mostly_overlapping(edit rng)
    var unused = events.filter(event => event.direction is :down), mode = "one"
    for entry in replay.run(tables, events).entries {
      match entry.cause {
        :fired(id, _) => {
          for step in profile.bindings[id].gesture {
            expect step.switches.map(_ => unused.remove(0).switch).sorted() == step.switches
          }

          mode = profile.bindings[id].mode_after()
        }
        :discarded(name, began) => {
          expect unused.remove(0) == Event { time: began, switch: name, direction: :down }
          lost =
            profile.bindings.filter(each => each.mode == mode and each.written == "press {name}")
          expect (seed, lost.map(each => each.summary())) == (seed, [])
        }
        :switch_up(_) => {}
      }
    }

    expect unused.is_empty()
  }
}
