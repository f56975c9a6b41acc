import ./profile { Timing }

fn problems(text: Str) -> List<Text> {
  _ = parse(text) catch e {
    return e.problems.map(found => "{found.line else 0}: {found.message}")
  }

  []
}

test "a whole file, with comments and Windows line ends" {
  profile = parse("""
    \u{FEFF}switches sip puff  # the tube\r
    switches left\r
    set hold 0.5s

    mode walk
      puff,puff -> tap jump
      hold sip  -> toggle run
      left->mode menu
    mode menu
      press left -> hold scroll
    """)
  expect profile.switches == ["sip", "puff", "left"]
  expect profile.timing == Timing { hold: 500, gap: 250, together: 60 }
  expect profile.modes.map((name, ids) => "{name} {ids.size}") == ["walk 3", "menu 1"]
  expect profile.bindings.map(binding => "{binding.line} {binding.mode}: {binding.summary()}") == [
    "6 walk: puff, puff -> tap jump",
    "7 walk: hold sip -> toggle run",
    "8 walk: left -> mode menu",
    "10 menu: press left -> hold scroll",
  ]
  expect profile.bindings[1].gesture[0].shortest == 500
}

test "every mistake before the first mode is reported" {
  text = """
    switches sip sip
    switches hold
    set pause 1s
    set gap 0ms
    set gap 1s
    set gap 2s
    sip -> tap jump
    mode walk
    """
  expect problems(text) == [
    "1: there's already a switch named 'sip'",
    "2: 'hold' begins a stroke, so it can't name a switch",
    "3: 'pause' isn't a setting: there are hold, gap, together and bounce",
    "4: gap has to be at least 1ms",
    "6: gap is already set",
    "7: a binding has to come after a line such as 'mode walk'",
  ]
}

test "every mistake in a mode is reported, in order" {
  text = """
    switches sip
    mode walk
      sip -> mode fly
      sip -> hold run
      sip -> jump
      sip = tap jump
      set hold 1s
    mode walk
    """
  expect problems(text) == [
    "3: there's no mode named 'fly'",
    "4: this gesture ends by letting go, so it can't hold a button: try toggle",
    "5: an action is 'tap BUTTON', 'hold BUTTON', 'toggle BUTTON' or 'mode NAME'",
    "6: expected 'switches NAMES', 'group NAME SWITCHES', 'set [GROUP] NAME TIME', 'mode NAME' "
      + "or 'GESTURE -> ACTION'",
    "7: 'set' has to come before the first mode",
    "8: there's already a mode named 'walk'",
  ]
}

test "a file needs a mode" { expect problems("") == ["0: there are no modes"] }

test "a group's own setting wins over a plain one, whichever comes first" {
  profile = parse("""
    switches sip puff
    set gap 100ms
    group breath puff sip
    set breath gap 200ms
    switches left
    group head left
    set head hold 700ms
    set hold 300ms
    set head together 5ms
    mode walk
      sip, hold puff -> tap use
      left, hold left -> tap aim
    """)
  expect profile.groups.map((name, group) => (name, group.switches, group.timing)) == [
    ("breath", ["puff", "sip"], Timing { hold: 300, gap: 200, together: 60 }),
    ("head", ["left"], Timing { hold: 700, gap: 100, together: 5 }),
  ]
  expect profile.bindings.map(each => (each.gesture[0].limit else 0, each.gesture[1].shortest))
    == [(300, 300), (700, 700)]
}

test "every mistake about groups is reported on its line" {
  text = """
    switches sip puff left right
    switches nod blink wink
    set breath gap 1s
    group breath sip puff
    group head left right right
    group breath blink
    group eyes squint wink
    group chest sip
    group nothing
    switches squint
    set head gap 1s
    set head gap 2s
    set head pause 1s
    set head hold 0ms
    mode walk
      left, puff -> tap dodge
      hold sip+right -> tap map
      nod, puff -> tap use
      group chin nod
      set head hold 1s
    """
  expect problems(text) == [
    "2: 'nod' is in no group",
    "3: there's no group named 'breath' above this line",
    "5: 'right' is already in group head",
    "6: there's already a group named 'breath'",
    "7: 'squint' isn't on a switches line above this one",
    "8: 'sip' is already in group breath",
    "9: group nothing has no switches",
    "10: 'squint' is in no group",
    "12: gap is already set",
    "13: 'pause' isn't a setting: there are hold, gap, together and bounce",
    "14: hold has to be at least 1ms",
    "16: a gesture can't use switches of both group head and group breath",
    "17: a gesture can't use switches of both group head and group breath",
    "19: 'group' has to come before the first mode",
    "20: 'set' has to come before the first mode",
  ]
}

test "a group can share a name with a setting, and a switch can still be named group" {
  profile = parse("switches group\ngroup hold group\nset hold hold 1s\nmode a\ngroup -> tap x")
  expect profile.bindings[0].gesture[0].limit == 1000
}

test "bounce has no default, and a group's own wins over a plain one" {
  start = "switches puff left\ngroup breath puff\ngroup head left\n"
  (settings, breath, head): (Text, Int, Int) = each(
    ("", 0, 0),
    ("set bounce 0.015s", 15, 15),
    ("set breath bounce 20ms", 20, 0),
    ("set breath bounce 20ms\nset bounce 5ms", 20, 5),
    ("set bounce 5ms\nset breath bounce 20ms", 20, 5),
  )
  groups = parse("{start}{settings}\nmode walk").groups
  expect groups.map((_, group) => Int(group.timing.bounce else 0)) == [breath, head]
}

test "bounce is refused like the other settings" {
  text = """
    switches puff
    set breath bounce 15ms
    group breath puff
    set bounce 0ms
    set bounce 15
    set bounce 15ms
    set bounce 20ms
    set breath bounce 15ms
    set breath bounce 15ms
    mode walk
    set bounce 15ms
    """
  expect problems(text) == [
    "2: there's no group named 'breath' above this line",
    "4: bounce has to be at least 1ms",
    "5: '15' isn't a time, such as 250ms or 1.5s",
    "7: bounce is already set",
    "9: bounce is already set",
    "11: 'set' has to come before the first mode",
  ]
}

test "a binding is refused if its group's bounce time rules out one of its strokes or pauses" {
  text = """
    switches sip puff left right
    group breath sip puff
    group head left right
    set bounce 250ms
    set head bounce 400ms
    set head gap 401ms
    mode walk
    puff, sip, puff -> tap a
    sip 0ms..251ms -> tap a
    hold left, press left -> tap a
    puff, sip 100ms..250ms -> tap a
    press right, left+right -> tap a
    sip, press puff, hold sip+puff -> tap a
    """
  expect problems(text) == [
    "11: bounce is 250 ms, so a stroke of sip is never under 250 ms",
    "12: bounce is 400 ms, so a stroke of left+right is never under 400 ms",
    "13: bounce is 250 ms, so puff never goes down again within the gap of 250 ms",
  ]
}
