// Generates recordings to replay with the files from random_bindings.tests.
import random { Rng }
import ./helpers { pick }
import ./profile { BindingId, Profile }
import ./profile_file
import ./random_bindings { Pace }
import ./recording { Direction, Event }

// A real pause is short, or else within a millisecond of a time that matters.
fn any_pause(edit rng: Rng, profile: Profile, pace: Pace) -> Int {
  if pace is :tiny { return [0, 0, 1, 1, 1, 2, 2, 3, 4, 6][rng.below(10)] }
  times = helpers.stroke_times(profile) + [Int(profile.timing.gap)]
  if rng.chance(0.5) { rng.below(60) } else { times[rng.below(times.size)] + rng.between(-1, 1) }
}

// Mostly one switch at a time, with some overlaps. Every switch ends up released.
pub fn mostly_apart(edit rng: Rng, profile: Profile, pace: Pace = :tiny) -> List<Event> {
  var events = List<Event>(), down = List<Text>(), time = 0
  while events.size < 120 or not down.is_empty() {
    time += any_pause(edit rng, profile, pace)
    switch = pick(edit rng, ["a", "a", "a", "b", "b", "c"])
    if down.is_empty() or (not down.has(switch) and rng.chance(0.4)) {
      down.push(switch)
      events.push(Event { time, switch, direction: :down })
    } else {
      events.push(Event { time, switch: down.remove(rng.below(down.size)), direction: :up })
    }
  }

  events
}

// Adds some changes of a, b and c, each after one of these pauses.
fn flip_switches(edit rng: Rng, edit events: List<Event>, count: Int, pauses: [Int]) {
  for _ in 0..count {
    time = (events.last()?.time else 0) + pauses[rng.below(pauses.size)]
    switch = pick(edit rng, ["a", "b", "c"])
    is_down = events.last_where(each => each.switch == switch)?.direction == :down
    events.push(Event { time, switch, direction: if is_down { :up } else { :down } })
  }
}

// The events, and then each switch that they leave down coming up.
fn released(events: [Event], pause: Int = 0) -> List<Event> {
  var down = Set<Text>()
  for event in events {
    if event.direction is :down {
      down.add(event.switch)
    } else {
      _ = down.swap_remove(event.switch)
    }
  }

  time = (events.last()?.time else 0) + pause
  events + down.map(switch => Event { time, switch, direction: :up })
}

// Quick strokes, most of which overlap. Every switch ends up released.
pub fn mostly_overlapping(edit rng: Rng) -> List<Event> {
  var events = List<Event>()
  flip_switches(edit rng, edit events, count: 300, pauses: [0, 0, 0, 1, 1, 1, 2, 4])
  released(events)
}

// A tap of `go`, and then a few quick strokes, most of which overlap.
pub fn after_go(edit rng: Rng) -> List<Event> {
  var events = [Direction.down, :up].map(direction => Event { time: 0, switch: "go", direction })
  flip_switches(edit rng, edit events, count: 8, pauses: [0, 1])
  released(events)
}

// Every group plays at once, and those that act in the same millisecond do so in any order.
pub fn in_every_group(edit rng: Rng, files: [Text], pace: Pace) -> List<Event> {
  var events = List<Event>()
  for at, file in files {
    for event in mostly_apart(edit rng, profile_file.parse(file), pace) {
      events.push(Event { ..event, switch: random_bindings.in_group(event.switch, at) })
    }
  }

  ranks = List.filled_by(97, _ => rng.below(3))
  events.sorted_by(event => (event.time, ranks[(event.time * Int(event.switch[1])) % ranks.size]))
}

// Bindings with a bounce time, with or without groups, and a recording that pays no heed to it.
pub fn play_with_bounce(edit rng: Rng, pace: Pace) -> (Text, List<Event>) {
  files = random_bindings.files_for_groups(edit rng, pace)
  (bindings, events) = if rng.chance(0.5) {
    (random_bindings.side_by_side(files), in_every_group(edit rng, files, pace))
  } else {
    (files[0], mostly_apart(edit rng, profile_file.parse(files[0]), pace))
  }

  (random_bindings.with_bounce(edit rng, bindings, pace), events)
}

// Makes a gesture with any timings that its steps allow, and the switches in any order.
pub fn performance(edit rng: Rng, profile: Profile, id: BindingId) -> List<Event> {
  var events = List<Event>(), time = 0
  for step in profile.bindings[id].gesture {
    var switches = copy step.switches
    rng.shuffle(edit switches)
    for at, switch in switches {
      if at > 0 { time += rng.below(profile.timing.together) }
      events.push(Event { time, switch, direction: :down })
    }

    time += rng.between(step.shortest, (step.limit else 10) - 1)
    rng.shuffle(edit switches)
    events += switches.map(switch => Event { time, switch, direction: :up })
    time += rng.below(profile.timing.gap)
  }

  events
}

// Makes a gesture, but only lets go of a hold or a press once the next stroke has begun, where
// their switches allow that. It has lasted too long by then for a switch to join it.
pub fn with_overlapping_holds(edit rng: Rng, profile: Profile, id: BindingId) -> List<Event> {
  steps = profile.bindings[id].gesture
  var events = List<Event>(), lingering = List<Text>(), time = 0
  for at, step in steps {
    events += step.switches.map(switch => Event { time, switch, direction: :down })
    time += rng.between(step.shortest, (step.limit else 10) - 1)
    events += replace(edit lingering, []).map(switch => Event { time, switch, direction: :up })
    if step.is_hold()
        and steps.get(at + 1) is some(next)
        and not next.switches.any(name => step.switches.has(name)) {
      time += profile.timing.together
      lingering = step.switches
    } else {
      events += step.switches.map(switch => Event { time, switch, direction: :up })
    }
  }

  events
}

// Makes a gesture, but another switch goes down in place of letting go. Then anything may happen.
pub fn disturbed(edit rng: Rng, profile: Profile, id: BindingId, intruder: Text) -> List<Event> {
  var events = performance(edit rng, profile, id)
  time = events[events.size - 1].time
  events.truncate(events.size - profile.bindings[id].last_step().switches.size)
  events.push(Event { time, switch: intruder, direction: :down })
  flip_switches(edit rng, edit events, count: 5, pauses: [0, 1, 2])
  released(events, pause: rng.below(3))
}
