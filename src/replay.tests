import random
import ./helpers
import ./model { Seen }
import ./profile { Profile }
import ./random_bindings { Pace }
import ./random_events

fn seen(profile: Profile, entry: Entry) -> Seen {
  (what, waited): (Text, Int) = match entry.cause {
    :fired(id, late) => ("line {profile.bindings[id].line}", late)
    :discarded(name, began) => ("{name} at {began}", 0)
    :switch_up(name) => ("{name} up", 0)
  }

  Seen { time: entry.time, what, waited, changes: Set.of(entry.changes) }
}

fn compare_with_model(seed: Int, tables: Tables, events: [Event]) {
  played = run(tables, events)
  (game, modes) = model.play(tables.profile, model.without_flutter(tables.profile, events).changes)
  expect (seed, played.entries.map(entry => seen(tables.profile, entry))) == (seed, game.log)
  expect modes.all(mode => mode == played.last_mode)
  expect Set.of(played.still_down) == game.toggled  // Nothing else outlasts the switches.
}

fn compare_at_pace(seed: Int, pace: Pace) {
  var rng = random.new(u64(seed))
  bindings = random_bindings.mixed(edit rng, tries: 2 + seed % 10, max_strokes: 4, pace: pace)
  tables = helpers.compiled(bindings)
  compare_with_model(seed, tables, random_events.mostly_apart(edit rng, tables.profile, pace))
}

test "the table does what the model does, to the millisecond" {
  set_time_limit(120s)
  for seed in 0..1500 { compare_at_pace(seed, :tiny) }
}

test "the table does what the model does, at a player's pace" {
  set_time_limit(120s)
  for seed in 0..200 { compare_at_pace(seed, :real) }
}

test "the table does what the model does, as strokes overlap and a change of mode waits" {
  set_time_limit(120s)
  for seed in 0..300 {
    var rng = random.new(u64(seed))
    tables = helpers.compiled(random_bindings.with_waiting_change(edit rng))
    for _ in 0..20 {
      compare_with_model(seed, tables, random_events.after_go(edit rng))
    }
  }
}

test "the table does what the model does, as combinations fall through" {
  set_time_limit(120s)
  for seed in 0..600 {
    var rng = random.new(u64(seed))
    tables = helpers.compiled(random_bindings.with_combinations(edit rng, tries: 4 + seed % 12))
    compare_with_model(seed, tables, random_events.mostly_overlapping(edit rng))
  }
}

test "the tables do what the model does, as groups interrupt each other" {
  set_time_limit(120s)
  for seed in 0..600 {
    var rng = random.new(u64(seed))
    pace: Pace = if seed % 20 == 0 { :real } else { :tiny }
    files = random_bindings.files_for_groups(edit rng, pace)
    tables = helpers.compiled(random_bindings.side_by_side(files))
    compare_with_model(seed, tables, random_events.in_every_group(edit rng, files, pace))
  }
}

test "the tables do what the model does, with a bounce time" {
  set_time_limit(120s)
  for seed in 0..400 {
    var rng = random.new(u64(seed))
    (bindings, events) =
      random_events.play_with_bounce(edit rng, if seed % 20 == 0 { :real } else { :tiny })
    compare_with_model(seed, helpers.compiled(bindings), events)
  }
}

test "the game never sees a button that's left down by a change of mode, or pressed twice" {
  set_time_limit(120s)
  for seed in 0..300 {
    var rng = random.new(u64(seed)), down = Set<Text>()
    tables = helpers.compiled(random_bindings.mixed(edit rng, tries: 8, max_strokes: 2))
    for entry in run(tables, random_events.mostly_apart(edit rng, tables.profile)).entries {
      for change in entry.changes {
        match change {
          :down(button) => {
            expect not down.has(button)
            down.add(button)
          }
          :up(button) => {
            expect down.has(button)
            _ = down.swap_remove(button)
          }
          :tap(button) => expect not down.has(button)
        }
      }

      if entry.cause is :fired(id, _) and tables.profile.bindings[id].action is :mode(_) {
        expect down.is_empty()
      }
    }
  }
}

test "a gesture that's made by itself fires once, whatever else is bound, and nothing else does" {
  set_time_limit(120s)
  for seed in 0..300 {
    var rng = random.new(u64(seed))
    tables = helpers.compiled(random_bindings.mixed(edit rng, tries: 12, max_strokes: 4))
    for id in tables.profile.modes["one"] {
      entries = run(tables, random_events.performance(edit rng, tables.profile, id)).entries
      decided = entries.filter(entry => entry.cause is not :switch_up(_))
      expect decided.size == 1 and decided[0].cause is :fired(fired, _) and fired == id
    }
  }
}

test "a gesture fires once, and nothing else does, however its holds overlap its next strokes" {
  set_time_limit(120s)
  for seed in 0..300 {
    var rng = random.new(u64(seed))
    tables = helpers.compiled(random_bindings.mixed(edit rng, tries: 12, max_strokes: 4))
    for id in tables.profile.modes["one"] {
      entries =
        run(tables, random_events.with_overlapping_holds(edit rng, tables.profile, id)).entries
      decided = entries.filter(entry => entry.cause is not :switch_up(_))
      expect decided.size == 1 and decided[0].cause is :fired(fired, _) and fired == id
    }
  }
}

// This knows nothing of when switches join.
test "another switch in a gesture's last stroke never leaves him with less than that gesture" {
  set_time_limit(120s)
  var tried = 0
  for seed in 0..700 {
    var rng = random.new(u64(seed))
    tables = helpers.compiled(random_bindings.with_combinations(edit rng, tries: 4 + seed % 12))
    profile = tables.profile
    steps = profile.modes["one"].flat_map(id => profile.bindings[id].gesture)
    for id in profile.modes["one"] {
      meant = profile.bindings[id]
      last = meant.last_step()

      // A tap that's cut short is lost if it might have become something longer.
      if not last.is_hold()
          and steps.any(step => step.switches == last.switches and not step.is_tap()) {
        continue
      }

      for intruder in profile.switches.filter(name => not last.switches.has(name)) {
        for _ in 0..5 {
          first =
            run(tables, random_events.disturbed(edit rng, profile, id, intruder)).entries[0].cause
          used = if first is :fired(fired, _) {
            presses(profile.bindings[fired].gesture)
          } else {
            0
          }

          expect (seed, meant.written, used >= presses(meant.gesture))
            == (seed, meant.written, true)
          tried += 1
        }
      }
    }
  }

  expect tried > 10_000
}

test "a gesture that he has finished fires once, whenever another group changes the mode" {
  set_time_limit(120s)
  other = "switches a\nmode one\npress a -> mode two\nmode two"
  for seed in 0..300 {
    var rng = random.new(u64(seed))
    bindings = random_bindings.mixed(edit rng, tries: 12, max_strokes: 4)
    tables = helpers.compiled(random_bindings.side_by_side([bindings, other]))
    for id in tables.profile.modes["one"] {
      if tables.profile.bindings[id].action is :mode(_) { continue }
      events = random_events.performance(edit rng, tables.profile.for_group("g0"), id)
      change = Event {
        time: events[events.size - 1].time + rng.below(3),
        switch: "a1",
        direction: :down,
      }

      played = run(tables, events + [change])
      decided = played.entries.filter(entry => entry.cause is not :switch_up(_))
      expect decided.size == 2 and decided[0].cause is :fired(fired, _) and fired == id
      expect played.last_mode == "two" and played.still_down.is_empty()
    }
  }
}
