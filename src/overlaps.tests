// A mode's bindings have no say in what another mode makes of a stroke. That's hardest when strokes
// overlap while a change of mode is waiting, so these tests draw little else.
import random { Rng }
import ./helpers
import ./recording { Direction, Event }
import ./replay
import ./state_table { Tables }

const start = """
  switches a b c go
  set hold 3ms
  set gap 3ms
  set together 2ms
  mode one
  go -> mode two

  """

// Some gestures of one to three strokes, each with `prefix` before it. About half of the switches
// are only ever tapped.
fn random_mode(edit rng: Rng, prefix: Str, combinations: [Str]) -> Text {
  var strokes = List<Text>()
  for switches in ["a", "b", "c"] + combinations {
    strokes += ["{switches}", "{switches}", "{switches} 0ms..2ms"]
    if rng.chance(0.5) {
      strokes += ["press {switches}", "hold {switches} 1ms", "{switches} 1ms..4ms"]
    }
  }

  var file = "{start}#one\nmode two"
  for _ in 0..8 {
    gesture = List.filled_by(rng.between(1, 3), _ => strokes[rng.below(strokes.size)])
    can_hold = gesture[gesture.size - 1].cut(' ').0 is "press" | "hold"
    line = "{prefix}{gesture.join(", ")} -> {if can_hold { "hold" } else { "tap" }} x"
    helpers.add_if_it_compiles(edit file, "#one", line)
  }

  file.trim_prefix(start).cut('#').0
}

pub fn random_bindings(edit rng: Rng) -> Text {
  one = random_mode(edit rng, "go, ", ["a+b"])
  "{start}{one}mode two\n{random_mode(edit rng, "", ["a+b"])}"
}

// A tap of `go`, and then a few quick strokes, most of which overlap.
pub fn random_events(edit rng: Rng) -> List<Event> {
  var events = [Direction.down, :up].map(direction => Event { time: 0, switch: "go", direction })
  helpers.flip_switches(edit rng, edit events, count: 8, pauses: [0, 1])
  helpers.released(events)
}

// What became of the strokes, in order.
fn decided(tables: Tables, events: [Event]) -> List<Text> {
  replay.run(tables, events).entries.filter_map(entry => match entry.cause {
    :fired(id, _) => some(tables.profile.bindings[id].summary())
    :discarded(name, began) => "{name} at {began}"
    :switch_up(_) => none
  })
}

// The mode that differs has no combinations, since those may join switches for the other one too.
test "a mode that play hasn't reached doesn't change what the one in force decides" {
  for seed in 0..300 {
    var rng = random.new(u64(seed))
    one = start + random_mode(edit rng, "go, ", ["a+b"])
    bindings = "{one}mode two\n{random_mode(edit rng, "", [])}"
    (both, alone) = (helpers.compiled(bindings), helpers.compiled("{one}mode two"))
    for _ in 0..20 {
      events = random_events(edit rng)
      expect (bindings, events, decided(both, events)[0])
        == (bindings, events, decided(alone, events)[0])
    }
  }
}

test "strokes that are left over are read as if the change of mode hadn't waited" {
  var changes = 0
  for seed in 0..300 {
    var rng = random.new(u64(seed))
    two = "mode two\n{random_mode(edit rng, "", ["a+b"])}"
    bindings = start + random_mode(edit rng, "go, ", []) + two
    (waiting, prompt) = (helpers.compiled(bindings), helpers.compiled(start + two))
    for _ in 0..20 {
      events = random_events(edit rng)
      found = decided(waiting, events)
      if found[0] != "go -> mode two" { continue }
      changes += 1
      expect (bindings, events, found) == (bindings, events, decided(prompt, events))
    }
  }

  expect changes > 1000
}
