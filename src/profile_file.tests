import ./profile { Timing }

fn problems(text: Str) -> List<Text> {
  _ = parse(text) catch e {
    return e.problems.map(found => "{found.line else 0}: {found.message}")
  }

  []
}

test "a whole file, with comments and Windows line ends" {
  profile = parse("""
    \u{FEFF}switches sip puff  # the tube\r
    switches left\r
    set hold 0.5s

    mode walk
      puff,puff -> tap jump
      hold sip  -> toggle run
      left->mode menu
    mode menu
      press left -> hold scroll
    """)
  expect profile.switches == ["sip", "puff", "left"]
  expect profile.timing == Timing { hold: 500, gap: 250, together: 60 }
  expect profile.modes.map((name, ids) => "{name} {ids.size}") == ["walk 3", "menu 1"]
  expect profile.bindings.map(binding => "{binding.line} {binding.mode}: {binding.summary()}") == [
    "6 walk: puff, puff -> tap jump",
    "7 walk: hold sip -> toggle run",
    "8 walk: left -> mode menu",
    "10 menu: press left -> hold scroll",
  ]
  expect profile.bindings[1].gesture[0].shortest == 500
}

test "every mistake before the first mode is reported" {
  text = """
    switches sip sip
    switches hold
    set pause 1s
    set gap 0ms
    set gap 1s
    set gap 2s
    sip -> tap jump
    mode walk
    """
  expect problems(text) == [
    "1: there's already a switch named 'sip'",
    "2: 'hold' begins a stroke, so it can't name a switch",
    "3: 'pause' isn't a setting: there are hold, gap and together",
    "4: gap has to be at least 1ms",
    "6: gap is already set",
    "7: a binding has to come after a line such as 'mode walk'",
  ]
}

test "every mistake in a mode is reported, in order" {
  text = """
    switches sip
    mode walk
      sip -> mode fly
      sip -> hold run
      sip -> jump
      sip = tap jump
      set hold 1s
    mode walk
    """
  expect problems(text) == [
    "3: there's no mode named 'fly'",
    "4: this gesture ends by letting go, so it can't hold a button: try toggle",
    "5: an action is 'tap BUTTON', 'hold BUTTON', 'toggle BUTTON' or 'mode NAME'",
    "6: expected 'switches NAMES', 'set NAME TIME', 'mode NAME' or 'GESTURE -> ACTION'",
    "7: 'set' has to come before the first mode",
    "8: there's already a mode named 'walk'",
  ]
}

test "a file needs a mode" { expect problems("") == ["0: there are no modes"] }
