import random { Rng }
import ./gesture { Step }
import ./helpers { replayed }
import ./random_bindings { Pace }
import ./random_events
import ./replay

const walk = """
  switches sip puff left right
  set bounce 15ms
  mode walk
  puff -> tap attack
  puff, puff -> tap jump
  sip -> tap use
  hold sip -> toggle run
  press left -> hold turn_left
  """

test "a puff and a long sip that flutter come out as meant" {
  events = "0 puff down, 4 puff up, 8 puff down, 150 puff up, 153 puff down, 157 puff up, "
    + "1000 sip down, 1002 sip up, 1005 sip down, 1007 sip up, 1009 sip down, "
    + "1600 sip up, 1603 sip down, 1606 sip up"
  expect replayed(walk, events) == """
     400  puff      tap attack  waited 250 ms
    1400  hold sip  run down
    ends in mode walk, with run down

    """
}

test "a change counts exactly the bounce time after the last one that counted" {
  events = "0 puff down, 10 puff up, 14 puff down, 15 puff up, 30 puff down, 100 puff up"
  expect replayed(walk, events)
    == "100  puff, puff  tap jump\nends in mode walk, with no buttons down\n"
}

test "each switch is timed by itself" {
  events = "0 left down, 5 sip down, 500 left up, 504 left down, 505 sip up, 509 left up, "
    + "510 puff down, 600 puff up"
  expect replayed(walk, events) == """
      0  press left  turn_left down
    405  hold sip    run down
    500  (left up)   turn_left up
    850  puff        tap attack      waited 250 ms
    ends in mode walk, with run down

    """
}

test "each group has its own bounce time" {
  bindings = """
    switches puff left
    group breath puff
    group head left
    set breath bounce 20ms
    set bounce 5ms
    mode walk
    press puff -> tap attack
    press left -> tap step
    """
  events = "0 puff down, 1 left down, 8 puff up, 9 left up, 16 puff down, 17 left down, "
    + "100 puff up, 101 left up, 103 left down, 105 left up"
  expect replayed(bindings, events) == """
     0  press puff  tap attack
     1  press left  tap step
    17  press left  tap step
    ends in mode walk, with no buttons down

    """
}

test "the bounce time runs on through a change of mode" {
  bindings = """
    switches sip puff
    set bounce 15ms
    mode walk
    puff -> mode menu
    mode menu
    puff -> tap select
    """
  events = "0 puff down, 120 puff up, 124 puff down, 129 puff up, 500 puff down, 600 puff up"
  expect replayed(bindings, events) == """
    120  puff  mode menu
    600  puff  tap select
    ends in mode menu, with no buttons down

    """
}

test "a stroke shorter than the bounce time leaves no button stuck, and isn't a hold" {
  expect replayed(walk, "0 left down, 5 left up, 1000 sip down, 1000 sip up") == """
       0  press left  turn_left down
      15  (left up)   turn_left up
    1015  sip         tap use
    ends in mode walk, with no buttons down

    """
}

test "a stroke that begins within the bounce time of the last one isn't lost" {
  expect replayed(walk, "0 left down, 500 left up, 504 left down, 900 left up") == """
      0  press left  turn_left down
    500  (left up)   turn_left up
    515  press left  turn_left down
    900  (left up)   turn_left up
    ends in mode walk, with no buttons down

    """
}

test "a short stroke ends late, and a short pause does too" {
  bindings = "switches left\nset bounce 15ms\nmode walk\npress left -> hold turn"
  events = "0 left down, 5 left up, 1000 left down, 1500 left up, 1504 left down, 1900 left up"
  expect replayed(bindings, events) == """
       0  press left  turn down
      15  (left up)   turn up
    1000  press left  turn down
    1500  (left up)   turn up
    1515  press left  turn down
    1900  (left up)   turn up
    ends in mode walk, with no buttons down

    """
}

test "a change that counts late starts the time again, so its own flutter is ignored" {
  again = each(14, 15, 18)
  expect replayed(walk, "0 puff down, 10 puff up, {again} puff down, {again} puff up")
    == "265  puff  tap attack  waited 250 ms\nends in mode walk, with no buttons down\n"
}

test "late changes come before that millisecond's events, in the order of the switches" {
  events = "0 left down, 0 sip down, 3 left up, 5 sip up, 15 puff down, 100 puff up"
  expect replayed(walk + "\npress puff+sip -> tap map", events) == """
      0  press left  turn_left down
     15  sip         tap use
     15  (left up)   turn_left up
    350  puff        tap attack      waited 250 ms
    ends in mode walk, with no buttons down

    """
}

test "a change can count later than the latest time that a recording can have" {
  bindings = "switches left\nset bounce 999999999ms\nmode walk\npress left -> hold turn"
  expect replayed(bindings, "999999999999999 left down, 999999999999999 left up") == """
     999999999999999  press left  turn down
    1000000999999998  (left up)   turn up
    ends in mode walk, with no buttons down

    """
}

fn bounce_time(tables: Tables, name: Str) -> Int {
  table = tables.by_group.filter(each => each.profile.switches.has(name))[0]
  table.profile.timing.bounce else 0
}

// Leaves out changes, so that every stroke and pause lasts at least the bounce time.
fn clean(tables: Tables, events: [Event]) -> List<Event> {
  var kept = List<Event>()
  for event in events {
    fits = match kept.last_where(each => each.switch == event.switch) {
      none => true
      some(last) => last.direction != event.direction
        and event.time >= last.time + bounce_time(tables, event.switch)
    }

    if fits { kept.push(event) }
  }

  kept
}

// After most changes, the switch goes back and forth a few times within the bounce time.
fn fluttered(edit rng: Rng, tables: Tables, events: [Event]) -> List<Event> {
  var noisy = List<Event>()
  for event in events {
    noisy.push(event)
    bounce = bounce_time(tables, event.switch)
    if bounce == 0 { continue }
    back: Direction = if event.direction is :down { :up } else { :down }
    for at, delay in List.filled_by(2 * rng.below(4), _ => rng.below(bounce)).sorted() {
      direction = if at % 2 == 0 { back } else { event.direction }
      noisy.push(Event { time: event.time + delay, switch: event.switch, direction })
    }
  }

  noisy.sorted_by(event => event.time)
}

test "strokes that flutter do just what clean ones do with no bounce setting" {
  set_time_limit(480s)
  for seed in 0..400 {
    var rng = random.new(u64(seed))
    (bindings, any_events) = random_events.play_with_bounce(edit rng, Pace.all[seed % 2])
    tables = helpers.compiled(bindings)
    events = clean(tables, any_events)
    noisy = fluttered(edit rng, tables, events)
    plain =
      helpers.compiled(bindings.lines().filter(line => not line.contains("bounce")).join("\n"))
    expect noisy.size > events.size
    expect (seed, replay.run(tables, noisy)) == (seed, replay.run(plain, events))
  }
}

// Makes a gesture with each stroke and pause as short as it can be without being taken for flutter.
fn quickest(steps: [Step], bounce: Int) -> List<Event> {
  var events = List<Event>(), time = 0
  for step in steps {
    for earlier in events {
      if step.switches.has(earlier.switch) { time = max(time, earlier.time + bounce) }
    }

    events += step.switches.map(switch => Event { time, switch, direction: :down })
    time += max(step.shortest, bounce)
    events += step.switches.map(switch => Event { time, switch, direction: :up })
  }

  events
}

fn fires(tables: Tables, events: [Event]) -> Bool {
  replay.run(tables, events).entries.any(entry => entry.cause is :fired(_, _))
}

test "a binding is accepted just if he can make it, whatever the bounce time" {
  pace = each(Pace.all)
  var rng = random.new(1), refused = 0
  for _ in 0..2000 {
    times = random_bindings.times_at(edit rng, pace)
    bounce = max((times.strokes + [times.gap])[rng.below(5)] + rng.between(-1, 1), 1)
    (groups, whose) = if rng.chance(0.5) { ("", "") } else { ("group own a b c\n", "own ") }
    start =
      "switches a b c\n{groups}set {whose}hold {times.strokes[2]}ms\nset {whose}gap {times.gap}ms\n"
    binding = "mode one\n{random_bindings.any_gesture(edit rng, times, 3)} -> tap x"
    plain = helpers.compiled(start + binding)
    events = quickest(plain.profile.bindings[0].gesture, bounce)
    file = "{start}set {whose}bounce {bounce}ms\n{binding}"
    tables = helpers.compiled(file) catch _ {
      expect (file, fires(plain, events)) == (file, false)
      refused += 1
      continue
    }

    expect (file, fires(tables, events)) == (file, true)
  }

  expect 500 < refused < 1500
}
