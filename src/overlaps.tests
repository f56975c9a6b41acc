// A mode's bindings have no say in what another mode makes of a stroke. That's hardest when strokes
// overlap while a change of mode is waiting, so these tests draw little else.
import random
import ./helpers
import ./random_bindings { go_start, lines_for_overlaps }
import ./random_events
import ./recording { Event }
import ./replay
import ./state_table { Tables }

// What became of the strokes, in order.
fn decided(tables: Tables, events: [Event]) -> List<Text> {
  replay.run(tables, events).entries.filter_map(entry => match entry.cause {
    :fired(id, _) => some(tables.profile.bindings[id].summary())
    :discarded(name, began) => "{name} at {began}"
    :switch_up(_) => none
  })
}

// The mode that differs has no combinations, since those may join switches for the other one too.
test "a mode that play hasn't reached doesn't change what the one in force decides" {
  for seed in 0..300 {
    var rng = random.new(u64(seed))
    one = go_start + lines_for_overlaps(edit rng, "go, ", ["a+b"])
    bindings = "{one}mode two\n{lines_for_overlaps(edit rng, "", [])}"
    (both, alone) = (helpers.compiled(bindings), helpers.compiled("{one}mode two"))
    for _ in 0..20 {
      events = random_events.after_go(edit rng)
      expect (bindings, events, decided(both, events)[0])
        == (bindings, events, decided(alone, events)[0])
    }
  }
}

test "strokes that are left over are read as if the change of mode hadn't waited" {
  var changes = 0
  for seed in 0..300 {
    var rng = random.new(u64(seed))
    two = "mode two\n{lines_for_overlaps(edit rng, "", ["a+b"])}"
    bindings = go_start + lines_for_overlaps(edit rng, "go, ", []) + two
    (waiting, prompt) = (helpers.compiled(bindings), helpers.compiled(go_start + two))
    for _ in 0..20 {
      events = random_events.after_go(edit rng)
      found = decided(waiting, events)
      if found[0] != "go -> mode two" { continue }
      changes += 1
      expect (bindings, events, found) == (bindings, events, decided(prompt, events))
    }
  }

  expect changes > 1000
}
