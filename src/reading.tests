import random
import ./helpers
import ./random_bindings

// Feeds inputs to a table: "+sip" is a switch going down, "-" ends the stroke, and "." waits for
// the next timeout. Returns the inputs, each followed by what it decided.
fn story(bindings: Str, inputs: Str) -> Text {
  tables = helpers.compiled("switches sip puff left\nmode walk\n{bindings}")
  var at = 0, told = List<Text>()
  for input in inputs.words() {
    state = tables.by_group[0].states[at]
    transition = if input.strip_prefix("+") is some(name) {
      told.push(input)
      state.on_down[name]
    } else if input == "-" {
      told.push(input)
      state.on_up.values()[0]
    } else {
      timeout = state.timeout else panic("there's no timeout")
      told.push("{timeout.after}ms")
      timeout.transition
    }

    for effect in transition.effects {
      told.push(match effect {
        :fire(_, :hold(button, _)) => "[hold {button}, down]"
        :fire(id, _) => "[{tables.profile.bindings[id].action.written()}]"
        :discard => "[nothing]"
      })
    }

    at = Int(transition.next)
  }

  told.join(" ")
}

test "a gesture with no rival fires as it's finished" {
  expect story("puff -> tap a", "+puff -") == "+puff - [tap a]"
  expect story("hold puff -> hold a", "+puff .") == "+puff 400ms [hold a, down]"
  expect story("press puff -> hold a", "+puff") == "+puff [hold a, down]"
}

test "a single puff waits until a double puff is ruled out" {
  bindings = "puff -> tap a\npuff, puff -> tap b"
  expect story(bindings, "+puff - +puff -") == "+puff - +puff - [tap b]"
  expect story(bindings, "+puff - .") == "+puff - 250ms [tap a]"
  expect story(bindings, "+puff - +sip") == "+puff - +sip [tap a] [nothing]"
  expect story(bindings, "+puff - +puff .") == "+puff - +puff 400ms [tap a] [nothing]"
}

test "strokes that are left over are read again" {
  expect story("puff -> tap a\npuff, puff, puff -> tap b", "+puff - +puff - .")
    == "+puff - +puff - 250ms [tap a] [tap a]"
  expect story("puff, sip -> tap a\nhold sip -> hold b", "+puff - +sip .")
    == "+puff - +sip 400ms [nothing] [hold b, down]"
}

test "strokes after a change of mode are read in the new mode" {
  bindings = "left -> mode menu\nleft, sip, sip -> tap a\nsip -> tap b\nmode menu\nsip -> tap c"
  expect story(bindings, "+left - +sip - .") == "+left - +sip - 250ms [mode menu] [tap c]"
}

test "a switch waits for its combination, which goes down in either order" {
  bindings = "press left -> hold a\nleft+puff -> tap b"
  expect story(bindings, "+left .") == "+left 60ms [hold a, down]"
  expect story(bindings, "+left -") == "+left - [hold a]"
  expect story(bindings, "+left +puff -") == "+left +puff - [tap b]"
  expect story(bindings, "+puff +left -") == "+puff +left - [tap b]"
  expect story(bindings, "+left +puff .") == "+left +puff 400ms [hold a, down] [nothing]"
}

test "a stroke that can only be a tap survives an overlap" {
  bindings = "puff -> tap a\npuff, puff -> tap b\npress left -> hold c"
  expect story(bindings, "+puff +left") == "+puff +left [tap a] [hold c, down]"
  expect story(bindings, "+puff - +puff +left") == "+puff - +puff +left [tap b] [hold c, down]"
  expect story("puff, left -> tap a", "+puff +left -") == "+puff +left - [tap a]"
}

test "a combination isn't mistaken for an overlap, unless that would finish an earlier gesture" {
  others = "puff -> tap a\nleft+sip -> tap c"
  expect story("{others}\npuff, left, puff -> tap b", "+puff - +left +sip -")
    == "+puff - +left +sip [tap a] - [tap c]"
  expect story("{others}\npuff, left -> tap b", "+puff - +left +sip -")
    == "+puff - +left +sip [tap b] - [nothing]"
}

test "a stroke that might have become a hold isn't guessed at" {
  expect story("sip -> tap a\nhold sip -> tap b\nleft -> tap c", "+sip +left -")
    == "+sip +left [nothing] - [tap c]"
}

test "an overlapped tap finishes its gesture, whatever the next mode would make of it" {
  walk = "left -> mode menu\nleft, sip -> tap a"
  expect story("{walk}\nmode menu\npress sip -> tap b", "+left - +sip +puff")
    == "+left - +sip +puff [tap a] [nothing]"
}

test "an overlapped stroke that's left over is judged by the mode that reads it" {
  walk = "left -> mode menu\nleft, sip, sip -> tap a"
  expect story("{walk}\nmode menu\nsip -> tap b\nhold sip -> tap c", "+left - +sip +puff")
    == "+left - +sip +puff [mode menu] [nothing] [nothing]"
  expect story("{walk}\nhold sip -> tap c\nmode menu\nsip -> tap b", "+left - +sip +puff")
    == "+left - +sip +puff [mode menu] [tap b] [nothing]"
  expect story("{walk}\nmode menu\npress sip -> hold b", "+left - +sip +puff")
    == "+left - +sip +puff [mode menu] [hold b, down] [nothing]"
}

test "an overlapped stroke stays in doubt for the next mode, while the old one takes it as a tap" {
  walk = "left -> mode menu\nleft, sip, puff -> tap a"
  bindings = "{walk}\nmode menu\nsip -> tap b\nhold sip -> tap c"
  expect story(bindings, "+left - +sip +puff -") == "+left - +sip +puff - [tap a]"
  expect story(bindings, "+left - +sip +puff .")
    == "+left - +sip +puff 400ms [mode menu] [nothing] [nothing]"
}

test "being interrupted does what a switch that nothing binds would, without discarding that" {
  for seed in 0..300 {
    var rng = random.new(u64(seed))
    bindings = random_bindings.with_combinations(edit rng, tries: 4 + seed % 12)
    tables = helpers.compiled(
      bindings.replace("switches a b c", "switches a b c unbound\ngroup all a b c unbound")
    )
    for state in tables.by_group[0].states {
      expect (state.on_mode_change is none) == state.reading.is_at_rest()
      effects = state.on_mode_change else continue
      expect (seed, effects + [:discard]) == (seed, state.on_down["unbound"].effects)
    }
  }
}
