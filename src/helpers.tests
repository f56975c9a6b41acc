// What most of the tests need.
import random { Rng }
import ./conflicts
import ./profile { Profile }
import ./profile_file
import ./recording
import ./replay
import ./replay_text
import ./state_table { Tables }

pub fn compiled(text: Str) -> Tables {
  state_table.compile(conflicts.check(profile_file.parse(text)))
}

pub fn pick(edit rng: Rng, choices: [Str]) -> Text { choices[rng.below(choices.size)] }

// What `replay` prints. The events are separated by commas.
pub fn replayed(bindings: Str, events: Str) -> Text {
  tables = compiled(bindings)
  timings = recording.parse(events.replace(",", "\n"), tables.profile.switches)
  replay_text.render(tables.profile, replay.run(tables, timings))
}

// Every length of a stroke that a profile mentions, in rising order.
pub fn stroke_times(profile: Profile) -> List<Int> {
  var times = Set<Int>()
  times.add(profile.timing.together)
  for step in profile.bindings.flat_map(binding => binding.gesture) {
    if step.shortest > 0 { times.add(step.shortest) }
    if step.limit is some(limit) { times.add(limit) }
  }

  times.keys().sorted()
}

// The cells of a printed row, which have two or more spaces between them.
pub fn cells(line: Str) -> List<Text> {
  line.split_text("  ").map(cell => "{cell.trim()}").filter(cell => not cell.is_empty())
}
