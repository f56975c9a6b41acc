import random { Rng }
import ./conflicts
import ./profile_file
import ./state_table { StateTable }

pub fn compiled(text: Str) -> StateTable {
  state_table.compile(conflicts.check(profile_file.parse(text)))
}

pub fn pick(edit rng: Rng, choices: [Str]) -> Text { choices[rng.below(choices.size)] }

// There are few switches and the times are tiny, so that gestures often begin alike and tie.
fn random_stroke(edit rng: Rng) -> Text {
  switches = pick(edit rng, ["a", "a", "a", "a", "b", "b", "b", "c", "a+b", "b+c", "a+b+c"])
  forms: List<Str> = [
    "_", "_", "_", "_", "hold _", "hold _ 1ms", "press _", "_ 0ms..2ms", "_ 2ms..4ms",
  ]
  pick(edit rng, forms).replace("_", switches)
}

// Returns a bindings file that compiles, with up to `tries` bindings in each of two modes.
pub fn random_bindings(edit rng: Rng, tries: Int, max_strokes: Int) -> Text {
  timing = "set hold 3ms\nset gap {rng.between(1, 3)}ms\nset together {rng.between(1, 3)}ms"
  var text = "switches a b c\n{timing}\nmode one\n#one\nmode two\n#two\n"
  for mark in ["#one", "#two"] {
    for _ in 0..tries {
      gesture = List.filled_by(rng.between(1, max_strokes), _ => random_stroke(edit rng)).join(", ")
      action = pick(edit rng, [
        "tap x", "hold x", "hold y", "toggle x", "toggle y", "mode one", "mode two",
      ])
      longer = text.replace(mark, "{gesture} -> {action}\n{mark}")
      _ = conflicts.check(profile_file.parse(longer)) catch _ { continue }
      text = longer
    }
  }

  text
}
