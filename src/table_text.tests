import random
import ./device { Device, Told }
import ./helpers { compiled }
import ./random_bindings { Pace }
import ./random_events
import ./recording { Event }
import ./replay
import ./replay_text

test "a tap, a double tap and a hold of one switch" {
  bindings = """
    switches puff
    mode walk
      puff       -> tap attack
      puff, puff -> tap jump
      hold puff  -> hold run
    """
  expect render(compiled(bindings)) == """
    state 0: mode walk, at rest
      puff down  -> 1

    state 1: mode walk, with puff down
      puff up       -> 2
      after 400 ms  -> 0  hold run until puff is up

    state 2: mode walk, after puff
      puff down     -> 3
      after 250 ms  -> 0  tap attack

    state 3: mode walk, after puff, with puff down
      puff up       -> 0  tap jump
      after 400 ms  -> 0  tap attack; hold run until puff is up

    """
}

test "the states at rest come first, and a row that changes mode leads to one" {
  bindings = """
    switches puff
    mode walk
      puff       -> tap attack
      hold puff  -> hold aim
      puff, puff -> mode menu
    mode menu
      press puff -> mode walk
    """
  expect render(compiled(bindings)) == """
    state 0: mode walk, at rest
      puff down  -> 2

    state 1: mode menu, at rest
      puff down  -> 0  release all; mode walk

    state 2: mode walk, with puff down
      puff up       -> 3
      after 400 ms  -> 0  hold aim until puff is up

    state 3: mode walk, after puff
      puff down     -> 4
      after 250 ms  -> 0  tap attack

    state 4: mode walk, after puff, with puff down
      puff up       -> 1  release all; mode menu
      after 400 ms  -> 0  tap attack; hold aim until puff is up

    """
}

test "a combination that changes to a mode with no bindings" {
  bindings = """
    switches left sip
    mode walk
      hold left+sip 1s -> mode off
    mode off
    """
  expect render(compiled(bindings)) == """
    state 0: mode walk, at rest
      left down  -> 2
      sip down   -> 3

    state 1: mode off, at rest
      left down  -> 1  discard a stroke
      sip down   -> 1  discard a stroke

    state 2: mode walk, with left down
      sip down     -> 4
      left up      -> 0  discard a stroke
      after 60 ms  -> 0  discard a stroke

    state 3: mode walk, with sip down
      left down    -> 5
      sip up       -> 0  discard a stroke
      after 60 ms  -> 0  discard a stroke

    state 4: mode walk, with left+sip down
      left up        -> 0  discard a stroke; discard a stroke
      sip up         -> 0  discard a stroke; discard a stroke
      after 1000 ms  -> 1  release all; mode off

    state 5: mode walk, with left+sip down
      left up        -> 0  discard a stroke; discard a stroke
      sip up         -> 0  discard a stroke; discard a stroke
      after 1000 ms  -> 1  release all; mode off

    """
}

test "a group's state that isn't at rest ends with a row for being interrupted" {
  bindings = """
    switches left right
    group head left right
    mode walk
      press left -> hold turn
      hold left+right -> tap map
    """
  printed = render(compiled(bindings)).lines().map(helpers.cells)
  expect printed.filter(row => row.has("mode changes")).map(row => row[1..].join(" ")) == [
    "-> rest hold turn until left is up",
    "-> rest discard a stroke",
    "-> rest hold turn until left is up; discard a stroke",
    "-> rest discard a stroke; hold turn until left is up",
  ]
}

test "the bounce time comes just before state 0 of each table that has one" {
  expect render(compiled("switches puff\nset bounce 1s\nmode walk\npress puff -> tap attack"))
    == "bounce 1000 ms\n\nstate 0: mode walk, at rest\n  puff down  -> 0  tap attack\n"

  bindings = """
    switches puff left
    group breath puff
    group head left
    set breath bounce 15ms
    mode walk
    press puff -> tap attack
    press left -> tap step
    """
  expect render(compiled(bindings)) == """
    group breath: puff

    bounce 15 ms

    state 0: mode walk, at rest
      puff down  -> 0  tap attack

    group head: left

    state 0: mode walk, at rest
      left down  -> 0  tap step

    """
}

// What a printed replay says that the game was told.
fn told_in(rows: [Str]) -> List<Told> {
  var log = List<Told>()
  for line in rows {
    [time, _, results, ..] = helpers.cells(line) else panic("'{line}' isn't a row")
    if results.ends_with(" stays down") { continue }
    log.push(Told {
      time: time.to_int() else panic("'{time}' isn't a time"),
      results: results.split_text("; ").map(each => "{each}").sorted(),
    })
  }

  log
}

fn compare_with_device(seed: Int, tables: Tables, events: [Event]) {
  var gadget = Device(render(tables))
  gadget.play(events)
  printed = replay_text.render(tables.profile, replay.run(tables, events))
  lines = printed.lines()
  expect (seed, gadget.log) == (seed, told_in(lines[..lines.size - 1]))

  ending = lines[lines.size - 1].trim_prefix("ends in mode {gadget.mode()}, with ")
  buttons = ending.trim_suffix(" down").split_text(", ").map(each => "{each}")
  down = gadget.buttons_down().keys().sorted()
  expect buttons.sorted() == if down.is_empty() { ["no buttons"] } else { down }
}

test "a device that follows the printed table does what the printed replay says" {
  set_time_limit(120s)
  pace = each(Pace.all)
  for seed in 0..400 {
    var rng = random.new(u64(seed))
    tables =
      compiled(random_bindings.mixed(edit rng, tries: 2 + seed % 10, max_strokes: 4, pace: pace))
    events = random_events.mostly_apart(edit rng, tables.profile, pace)

    // Some switches may be left down.
    compare_with_device(seed, tables, events[..events.size - rng.below(20)])
  }
}

test "a device that follows each group's printed table does what the printed replay says" {
  set_time_limit(120s)
  for seed in 0..400 {
    var rng = random.new(u64(seed))
    pace = Pace.all[seed % 2]
    files = random_bindings.files_for_groups(edit rng, pace)
    events = random_events.in_every_group(edit rng, files, pace)
    tables = compiled(random_bindings.side_by_side(files))
    compare_with_device(seed, tables, events[..events.size - rng.below(20)])
  }
}

test "a device that keeps to the printed bounce times does what the printed replay says" {
  set_time_limit(120s)
  for seed in 0..400 {
    var rng = random.new(u64(seed))
    (bindings, events) = random_events.play_with_bounce(edit rng, Pace.all[seed % 2])
    compare_with_device(seed, compiled(bindings), events[..events.size - rng.below(20)])
  }
}
