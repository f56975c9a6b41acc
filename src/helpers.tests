import random { Rng }
import ./conflicts
import ./profile { Profile }
import ./profile_file
import ./recording { Event }
import ./replay
import ./replay_text
import ./state_table { Tables }

pub fn compiled(text: Str) -> Tables {
  state_table.compile(conflicts.check(profile_file.parse(text)))
}

// What `replay` prints. The events are separated by commas.
pub fn replayed(bindings: Str, events: Str) -> Text {
  tables = compiled(bindings)
  timings = recording.parse(events.replace(",", "\n"), tables.profile.switches)
  replay_text.render(tables.profile, replay.run(tables, timings))
}

// Puts the line just above a comment that marks its place, unless the file would then be refused.
pub fn add_if_it_compiles(edit file: Text, mark: Str, line: Str) {
  longer = file.replace(mark, "{line}\n{mark}")
  _ = conflicts.check(profile_file.parse(longer)) catch _ { return }
  file = longer
}

pub fn pick(edit rng: Rng, choices: [Str]) -> Text { choices[rng.below(choices.size)] }

// Tiny times make ties common. Real ones are like a player's, and have wide spaces between them.
pub type Pace = tiny | real

// `strokes` has four times in rising order, of which the third is the hold time.
pub data Times { strokes: List<Int>, gap: Int, together: Int }

pub fn random_times(edit rng: Rng, pace: Pace) -> Times {
  if pace is :tiny {
    return Times { strokes: [1, 2, 3, 4], gap: rng.between(1, 3), together: rng.between(1, 3) }
  }

  choices = [30, 60, 61, 250, 256, 399, 400, 1000, 1500]
  Times {
    strokes: rng.sample(choices, 4).sorted(),
    gap: choices[rng.below(choices.size)],
    together: choices[rng.below(4)],
  }
}

// There are few switches and times, so that gestures often begin alike.
fn random_stroke(edit rng: Rng, times: Times) -> Text {
  switches = pick(edit rng, ["a", "a", "a", "a", "b", "b", "b", "c", "a+b", "b+c", "a+b+c"])
  [short, middle, _, long] = times.strokes else panic("there are four times")
  match rng.below(9) {
    4 => "hold {switches}"
    5 => "hold {switches} {short}ms"
    6 => "press {switches}"
    7 => "{switches} 0ms..{middle}ms"
    8 => "{switches} {middle}ms..{long}ms"
    else => switches
  }
}

pub fn random_gesture(edit rng: Rng, times: Times, max_strokes: Int) -> Text {
  List.filled_by(rng.between(1, max_strokes), _ => random_stroke(edit rng, times)).join(", ")
}

// Returns a bindings file that compiles, with up to `tries` bindings in each of two modes.
pub fn random_bindings(edit rng: Rng, tries: Int, max_strokes: Int, pace: Pace = :tiny) -> Text {
  times = random_times(edit rng, pace)
  timing = "set hold {times.strokes[2]}ms\nset gap {times.gap}ms\nset together {times.together}ms"
  var text = "switches a b c\n{timing}\nmode one\n#one\nmode two\n#two\n"
  for mark in ["#one", "#two"] {
    for _ in 0..tries {
      gesture = random_gesture(edit rng, times, max_strokes)
      action = pick(edit rng, [
        "tap x", "hold x", "hold y", "toggle x", "toggle y", "mode one", "mode two",
      ])
      add_if_it_compiles(edit text, mark, "{gesture} -> {action}")
    }
  }

  text
}

// Every length of a stroke that a profile mentions, in rising order.
pub fn stroke_times(profile: Profile) -> List<Int> {
  var times = Set<Int>()
  times.add(profile.timing.together)
  for step in profile.bindings.flat_map(binding => binding.gesture) {
    if step.shortest > 0 { times.add(step.shortest) }
    if step.limit is some(limit) { times.add(limit) }
  }

  times.keys().sorted()
}

// A real pause is short, or else within a millisecond of a time that matters.
fn random_pause(edit rng: Rng, profile: Profile, pace: Pace) -> Int {
  if pace is :tiny { return [0, 0, 1, 1, 1, 2, 2, 3, 4, 6][rng.below(10)] }
  times = stroke_times(profile) + [Int(profile.timing.gap)]
  if rng.chance(0.5) { rng.below(60) } else { times[rng.below(times.size)] + rng.between(-1, 1) }
}

// Mostly one switch at a time, with some overlaps. Every switch ends up released.
pub fn random_events(edit rng: Rng, profile: Profile, pace: Pace = :tiny) -> List<Event> {
  var events = List<Event>(), down = List<Text>(), time = 0
  while events.size < 120 or not down.is_empty() {
    time += random_pause(edit rng, profile, pace)
    switch = pick(edit rng, ["a", "a", "a", "b", "b", "c"])
    if down.is_empty() or (not down.has(switch) and rng.chance(0.4)) {
      down.push(switch)
      events.push(Event { time, switch, direction: :down })
    } else {
      events.push(Event { time, switch: down.remove(rng.below(down.size)), direction: :up })
    }
  }

  events
}

// Adds some changes of a, b and c, each after one of these pauses.
pub fn flip_switches(edit rng: Rng, edit events: List<Event>, count: Int, pauses: [Int]) {
  for _ in 0..count {
    time = (events.last()?.time else 0) + pauses[rng.below(pauses.size)]
    switch = pick(edit rng, ["a", "b", "c"])
    is_down = events.last_where(each => each.switch == switch)?.direction == :down
    events.push(Event { time, switch, direction: if is_down { :up } else { :down } })
  }
}

// The events, and then each switch that they leave down coming up.
pub fn released(events: [Event], pause: Int = 0) -> List<Event> {
  var down = Set<Text>()
  for event in events {
    if event.direction is :down {
      down.add(event.switch)
    } else {
      _ = down.swap_remove(event.switch)
    }
  }

  time = (events.last()?.time else 0) + pause
  events + down.map(switch => Event { time, switch, direction: :up })
}

// The cells of a printed row, which have two or more spaces between them.
pub fn cells(line: Str) -> List<Text> {
  line.split_text("  ").map(cell => "{cell.trim()}").filter(cell => not cell.is_empty())
}

// Adds settings, and takes out the bindings that their bounce times rule out.
pub fn with_settings(bindings: Str, settings: Str) -> Text {
  file = bindings.replace("\nmode one\n", "\n{settings}mode one\n")
  _ = profile_file.parse(file) catch refused {
    var lines = file.lines()
    for problem in refused.problems {
      expect problem.message.starts_with("bounce is ")
      lines[(problem.line else panic("it's about no line")) - 1] = ""
    }

    return lines.join("\n")
  }

  file
}

// Sets a bounce time for all the switches, or for some of the groups, or both. It's often longer
// than the file's other times.
pub fn with_bounce(edit rng: Rng, bindings: Str, pace: Pace) -> Text {
  times: List<Str> = if pace is :tiny { ["1", "2", "3", "5"] } else { ["15", "30", "60", "250"] }
  var settings = ""
  for group in profile_file.parse(bindings).groups.keys() {
    if rng.chance(0.5) { settings += "set {group} bounce {pick(edit rng, times)}ms\n" }
  }

  if settings.is_empty() or rng.chance(0.5) { settings += "set bounce {pick(edit rng, times)}ms\n" }
  with_settings(bindings, settings)
}
