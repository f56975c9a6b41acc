// Generates bindings files that compile. Each kind is aimed at the rules that its name suggests.
import random { Rng }
import ./conflicts
import ./helpers { pick }
import ./profile_file

// Tiny times make ties common. Real ones are like a player's, and have wide spaces between them.
pub type Pace = tiny | real

// `strokes` has four times in rising order, of which the third is the hold time.
pub data Times { strokes: List<Int>, gap: Int, together: Int }

pub fn times_at(edit rng: Rng, pace: Pace) -> Times {
  if pace is :tiny {
    return Times { strokes: [1, 2, 3, 4], gap: rng.between(1, 3), together: rng.between(1, 3) }
  }

  choices = [30, 60, 61, 250, 256, 399, 400, 1000, 1500]
  Times {
    strokes: rng.sample(choices, 4).sorted(),
    gap: choices[rng.below(choices.size)],
    together: choices[rng.below(4)],
  }
}

// There are few switches and times, so that gestures often begin alike.
fn any_stroke(edit rng: Rng, times: Times) -> Text {
  switches = pick(edit rng, ["a", "a", "a", "a", "b", "b", "b", "c", "a+b", "b+c", "a+b+c"])
  [short, middle, _, long] = times.strokes else panic("there are four times")
  match rng.below(9) {
    4 => "hold {switches}"
    5 => "hold {switches} {short}ms"
    6 => "press {switches}"
    7 => "{switches} 0ms..{middle}ms"
    8 => "{switches} {middle}ms..{long}ms"
    else => switches
  }
}

pub fn any_gesture(edit rng: Rng, times: Times, max_strokes: Int) -> Text {
  List.filled_by(rng.between(1, max_strokes), _ => any_stroke(edit rng, times)).join(", ")
}

// Puts the line just above a comment that marks its place, unless the file would then be refused.
fn add_if_it_compiles(edit file: Text, mark: Str, line: Str) {
  longer = file.replace(mark, "{line}\n{mark}")
  _ = conflicts.check(profile_file.parse(longer)) catch _ { return }
  file = longer
}

// Returns a bindings file that compiles, with up to `tries` bindings in each of two modes.
pub fn mixed(edit rng: Rng, tries: Int, max_strokes: Int, pace: Pace = :tiny) -> Text {
  times = times_at(edit rng, pace)
  timing = "set hold {times.strokes[2]}ms\nset gap {times.gap}ms\nset together {times.together}ms"
  var text = "switches a b c\n{timing}\nmode one\n#one\nmode two\n#two\n"
  for mark in ["#one", "#two"] {
    for _ in 0..tries {
      gesture = any_gesture(edit rng, times, max_strokes)
      action = pick(edit rng, [
        "tap x", "hold x", "hold y", "toggle x", "toggle y", "mode one", "mode two",
      ])
      add_if_it_compiles(edit text, mark, "{gesture} -> {action}")
    }
  }

  text
}

// Two modes in which many gestures have a combination, and the others can be made of its parts.
// About half of the switches are only ever tapped, so that they count when they're cut short.
pub fn with_combinations(edit rng: Rng, tries: Int, max_strokes: Int = 3) -> Text {
  timing = "set hold 3ms\nset gap {rng.between(1, 3)}ms\nset together {rng.between(2, 3)}ms"
  var text = "switches a b c\n{timing}\nmode one\n#one\nmode two\n#two\n"
  for mark in ["#one", "#two"] {
    var strokes = List<Text>()
    for switches in ["a", "b", "c", "a+b", pick(edit rng, ["b+c", "a+b+c"])] {
      strokes += ["{switches}", "{switches} 0ms..{rng.between(1, 4)}ms"]
      strokes += if rng.chance(0.5) {
        ["press {switches}", "hold {switches} {rng.between(1, 4)}ms", "{switches} 1ms..4ms"]
      } else {
        ["{switches}", "{switches}", "{switches} 0ms..4ms"]
      }
    }

    for _ in 0..tries {
      gesture = List.filled_by(rng.between(1, max_strokes), _ => strokes[rng.below(strokes.size)])
      can_hold = gesture[gesture.size - 1].cut(' ').0 is "press" | "hold"
      verb = if can_hold { "hold" } else { "tap" }
      action = pick(edit rng, ["{verb} x", "{verb} y", "{verb} z", "mode one", "mode two"])
      add_if_it_compiles(edit text, mark, "{gesture.join(", ")} -> {action}")
    }
  }

  text
}

// A file in which `go` changes the mode, up to the first mode's other bindings.
pub const go_start = """
  switches a b c go
  set hold 3ms
  set gap 3ms
  set together 2ms
  mode one
  go -> mode two

  """

// Some gestures of one to three strokes, each with `prefix` before it. About half of the switches
// are only ever tapped.
pub fn lines_for_overlaps(edit rng: Rng, prefix: Str, combinations: [Str]) -> Text {
  var strokes = List<Text>()
  for switches in ["a", "b", "c"] + combinations {
    strokes += ["{switches}", "{switches}", "{switches} 0ms..2ms"]
    if rng.chance(0.5) {
      strokes += ["press {switches}", "hold {switches} 1ms", "{switches} 1ms..4ms"]
    }
  }

  var file = "{go_start}#one\nmode two"
  for _ in 0..8 {
    gesture = List.filled_by(rng.between(1, 3), _ => strokes[rng.below(strokes.size)])
    can_hold = gesture[gesture.size - 1].cut(' ').0 is "press" | "hold"
    line = "{prefix}{gesture.join(", ")} -> {if can_hold { "hold" } else { "tap" }} x"
    add_if_it_compiles(edit file, "#one", line)
  }

  file.trim_prefix(go_start).cut('#').0
}

// A file in which the change of mode has to wait for longer gestures.
pub fn with_waiting_change(edit rng: Rng) -> Text {
  one = lines_for_overlaps(edit rng, "go, ", ["a+b"])
  "{go_start}{one}mode two\n{lines_for_overlaps(edit rng, "", ["a+b"])}"
}

// Two or three bindings files with no groups. Each keeps all, some or none of its changes of mode.
pub fn files_for_groups(edit rng: Rng, pace: Pace) -> List<Text> {
  List.filled_by(rng.between(2, 3), _ => {
    tries = rng.between(2, 12)
    file = if pace is :tiny and rng.chance(0.5) {
      with_combinations(edit rng, tries)
    } else {
      mixed(edit rng, tries, max_strokes: 3, pace: pace)
    }

    share = [0.0, 0.3, 1.0][rng.below(3)]
    file.lines()
      .map(line => if rng.chance(share) { "{line}" } else { line.replace("-> mode", "-> toggle") })
      .join("\n")
  })
}

// No other word of a gesture has these letters.
pub fn in_group(gesture: Str, group: Int) -> Text {
  gesture.replace("a", "a{group}").replace("b", "b{group}").replace("c", "c{group}")
}

// Makes a group of each file. The first is g0, whose switches a, b and c become a0, b0 and c0.
pub fn side_by_side(files: [Text]) -> Text {
  profiles = files.map(file => profile_file.parse(file))
  var text = ""
  for at, profile in profiles {
    switches = in_group(profile.switches.join(" "), at)
    timing = profile.timing
    text += "switches {switches}\ngroup g{at} {switches}\nset g{at} hold {timing.hold}ms\n"
    text += "set g{at} gap {timing.gap}ms\nset g{at} together {timing.together}ms\n"
  }

  for mode in ["one", "two"] {
    text += "mode {mode}\n"
    for at, profile in profiles {
      for binding in profile.bindings.filter(each => each.mode == mode) {
        text += "{in_group(binding.written, at)} -> {binding.action.written()}\n"
      }
    }
  }

  text
}

// The modes that another group can change at any moment, and whether it can also do so by a timeout
// that runs before this group's profile.
pub data Rival { modes: List<Text> = [], times_out_first: Bool = false }

// Some bindings for one mode. Often they all hold up a change of mode, which leaves strokes over,
// or else include a tap that only a stroke which is cut short can hold up for long.
fn lines_to_interrupt(edit rng: Rng, switches: [Str], other_mode: Str) -> List<Text> {
  (start, prefix): (List<Text>, Str) = match rng.below(3) {
    0 => (["a 3ms..4ms -> mode {other_mode}"], "a 3ms..4ms, ")
    1 => (["a -> tap x", "a, a -> tap x", "a, hold a -> tap x"], "")
    else => ([], "")
  }

  start + List.filled_by(rng.between(1, 5), _ => {
    strokes = List.filled_by(rng.between(1, if prefix.is_empty() { 3 } else { 2 }), _ => {
      form = pick(edit rng, ["@", "@", "@", "hold @", "@ 0ms..2ms", "@ 2ms..4ms"])
      form.replace("@", pick(edit rng, switches))
    })

    "{prefix}{strokes.join(", ")} -> {pick(edit rng, ["tap x", "mode one", "mode two"])}"
  })
}

// The player's own group mostly has one switch, so that only an interruption can cut a stroke
// short. The other group's bindings never wait.
pub fn with_rival(edit rng: Rng, rival: Rival) -> Text {
  switches = pick(edit rng, ["a", "a", "a", "a b"])
  (order, change) = if rival.times_out_first {
    ("group rival z\ngroup own {switches}", "hold z 1ms")
  } else if rng.chance(0.5) {
    ("group rival z\ngroup own {switches}", "press z")
  } else {
    ("group own {switches}\ngroup rival z", "hold z 1ms")
  }

  timing = "set hold 3ms\nset gap {rng.between(1, 3)}ms"
  var text = "switches z {switches}\n{order}\n{timing}\nmode one\n#one\nmode two\n#two\n"
  for (mode, other_mode) in [("one", "two"), ("two", "one")] {
    action = if rival.modes.has(mode) { "mode one" } else { "tap z" }
    for line in ["{change} -> {action}"]
        + lines_to_interrupt(edit rng, switches.words().list(), other_mode) {
      add_if_it_compiles(edit text, "#{mode}", line)
    }
  }

  text
}

// Bindings on two switches, with holds that a bounce time can outlast.
pub fn with_short_holds(edit rng: Rng) -> Text {
  var text =
    "switches a b\nset hold 4ms\nset gap {rng.between(1, 3)}ms\nset together 2ms\nmode one\n#one\n"
  for _ in 0..5 {
    strokes = List.filled_by(rng.between(1, 2), _ => {
      form = pick(edit rng, ["@", "@", "press @", "hold @ 1ms", "hold @ 2ms"])
      form.replace("@", pick(edit rng, ["a", "b", "a+b"]))
    })

    add_if_it_compiles(edit text, "#one", "{strokes.join(", ")} -> tap x")
  }

  text
}

// Adds settings, and takes out the bindings that their bounce times rule out.
pub fn with_settings(bindings: Str, settings: Str) -> Text {
  file = bindings.replace("\nmode one\n", "\n{settings}mode one\n")
  _ = profile_file.parse(file) catch refused {
    var lines = file.lines()
    for problem in refused.problems {
      expect problem.message.starts_with("bounce is ")
      lines[(problem.line else panic("it's about no line")) - 1] = ""
    }

    return lines.join("\n")
  }

  file
}

// Sets a bounce time for all the switches, or for some of the groups, or both. It's often longer
// than the file's other times.
pub fn with_bounce(edit rng: Rng, bindings: Str, pace: Pace) -> Text {
  times: List<Str> = if pace is :tiny { ["1", "2", "3", "5"] } else { ["15", "30", "60", "250"] }
  var settings = ""
  for group in profile_file.parse(bindings).groups.keys() {
    if rng.chance(0.5) { settings += "set {group} bounce {pick(edit rng, times)}ms\n" }
  }

  if settings.is_empty() or rng.chance(0.5) { settings += "set bounce {pick(edit rng, times)}ms\n" }
  with_settings(bindings, settings)
}
