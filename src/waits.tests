import random { Rng }
import ./gesture { Step }
import ./helpers
import ./model { Counted }
import ./printed_waits { allowance, listed }
import ./random_bindings { Pace, Rival }
import ./random_events
import ./recording { Event }
import ./replay
import ./wait_search { Figure, observe }
import ./waits_text

// The waits of the first gesture, alone and at worst.
fn first_waits(gestures: [Str], setting: Str = "") -> List<Wait> {
  lines = gestures.map(gesture => "{gesture} -> tap a\n").join("")
  tables = helpers.compiled("switches sip puff left\n{setting}\nmode walk\n{lines}")
  first = tables.profile.modes["walk"][0]
  Company.all.map(company => find(tables, company).get(first)?.total else :ms(0))
}

test "a tap doesn't wait for a hold, or a long gesture for a short one" {
  expect first_waits(["sip", "hold sip"]) == [:ms(0), :ms(0)]
  expect first_waits(["hold sip", "sip", "sip, sip"]) == [:ms(0), :ms(0)]
  expect first_waits(["puff, puff", "puff"]) == [:ms(0), :ms(0)]
}

test "a puff waits out the gap, and at worst a second puff that runs too long" {
  expect first_waits(["puff", "puff, puff"]) == [:ms(250), :ms(249 + 400)]
  expect first_waits(["puff", "puff, press puff"]) == [:ms(250), :ms(250)]
}

test "a press waits for a combination, and at worst for that to fall through" {
  expect first_waits(["press left", "left+puff"]) == [:ms(60), :ms(59 + 400)]
}

test "a gesture is alone even if its own strokes join up" {
  expect first_waits(["sip, press puff", "hold sip+puff"]) == [:ms(399), :ms(399)]
}

test "a gesture can wait in the middle of another" {
  expect first_waits(["sip", "puff, sip, left"]) == [:ms(0), :ms(649)]
}

test "a hold that begins another gesture can wait without limit" {
  expect first_waits(["hold sip", "hold sip, puff"]) == [:no_limit, :no_limit]
  expect first_waits(["puff", "puff, hold sip, puff"]) == [:ms(250), :no_limit]
}

test "the longest times that a file can have add up exactly" {
  long = "puff 0ms..999999999ms"
  expect first_waits(["sip", "sip, {long}, {long}, {long}, {long}, {long}"])
    == [:ms(250), :ms(5 * 249 + 4 * 999_999_998 + 999_999_999)]
}

test "a wait isn't listed if the bounce time leaves no room for it" {
  double = ["puff", "puff, puff"]
  expect first_waits(double, "set bounce 15ms") == [:ms(250), :ms(649)]
  expect first_waits(double, "set bounce 249ms") == [:ms(250), :ms(649)]
  expect first_waits(["puff", "puff, sip"], "set bounce 250ms") == [:ms(250), :ms(649)]

  // No switch can come up, or go down again, before the combination is a hold.
  chord = ["left 0ms..1s", "left 0ms..1s, hold sip+puff 100ms"]
  expect first_waits(chord, "set bounce 15ms") == [:ms(250), :ms(249 + 59 + 99)]
  expect first_waits(chord, "set bounce 500ms") == [:ms(250), :ms(249 + 60)]
}

test "a gesture has no wait alone if it would take strokes that are too short" {
  gestures = ["puff, press sip", "hold sip+puff 100ms"]
  expect first_waits(gestures) == [:ms(99), :ms(99)]
  expect first_waits(gestures, "set bounce 200ms") == [:ms(0), :ms(99)]
}

test "each printed wait is the longest that any input can cause in the model" {
  set_time_limit(1920s)
  pace = each(Pace.all)
  for seed in 0..120 {
    var rng = random.new(u64(seed))
    bindings = random_bindings.mixed(edit rng, tries: 3 + seed % 5, max_strokes: 3, pace: pace)
    tables = helpers.compiled(bindings)
    observed = observe(tables.profile, pace)
    expect (bindings, listed(tables)) == (bindings, observed)
  }
}

test "each printed wait is the longest there can be, as combinations fall through" {
  set_time_limit(480s)
  for seed in 0..60 {
    var rng = random.new(u64(seed))
    bindings = random_bindings.with_combinations(edit rng, tries: 3 + seed % 5, max_strokes: 2)
    tables = helpers.compiled(bindings)
    observed = observe(tables.profile, :tiny)
    expect (bindings, listed(tables)) == (bindings, observed)
  }
}

test "each printed wait is the longest there can be, as another group interrupts" {
  set_time_limit(240s)
  for seed in 0..1500 {
    var rng = random.new(u64(seed))
    modes = ["one", "two"].filter(_ => rng.chance(0.5)).map(mode => "{mode}")
    rival = Rival { modes, times_out_first: rng.chance(0.5) }
    bindings = random_bindings.with_rival(edit rng, rival)
    tables = helpers.compiled(bindings)
    var profile = copy tables.profile
    profile.switches = profile.groups["own"].switches
    expect (bindings, listed(tables)) == (bindings, observe(profile, :tiny, rival))
  }
}

// Gives the file a bounce time, for its group "own" if there's a rival, and compares the list with
// the search. Returns whether the bounce time made any difference to the list.
fn compare_with_bounce(edit rng: Rng, plain: Str, rival: Rival? = none) -> Bool {
  setting = "set {if rival is none { "" } else { "own " }}bounce {rng.between(1, 3)}ms"
  bindings = random_bindings.with_settings(plain, "{setting}\n")
  tables = helpers.compiled(bindings)
  observed = match rival {
    some(other) => observe(tables.profile.for_group("own"), :tiny, other)
    none => observe(tables.profile, :tiny)
  }

  expect (bindings, listed(tables)) == (bindings, observed)
  listed(helpers.compiled(bindings.replace(setting, ""))) != observed
}

test "with a bounce time, each printed wait is the longest there can be as another group interrupts" {
  set_time_limit(240s)
  var shortened = 0
  for seed in 0..300 {
    var rng = random.new(u64(seed))
    rival = Rival { modes: ["one"], times_out_first: rng.chance(0.5) }
    plain = random_bindings.with_rival(edit rng, rival)
    if compare_with_bounce(edit rng, plain, rival) { shortened += 1 }
  }

  expect shortened > 0
}

test "with a bounce time, each printed wait is the longest there can be as combinations fall through" {
  set_time_limit(240s)
  for seed in 0..30 {
    var rng = random.new(u64(seed))
    plain = random_bindings.with_combinations(edit rng, tries: 4, max_strokes: 2)
    _ = compare_with_bounce(edit rng, plain)
  }
}

test "with a bounce time that outlasts some holds, each printed wait is the longest there can be" {
  set_time_limit(240s)
  var shortened = 0
  for seed in 0..1200 {
    var rng = random.new(u64(seed))
    plain = random_bindings.with_short_holds(edit rng)
    if compare_with_bounce(edit rng, plain) { shortened += 1 }
  }

  expect shortened > 30
}

// When he really finished a gesture that counts as finished at this time. If several changes of its
// group counted just then, this goes by the one that he made first.
fn really_finished(counted: Counted, profile: Profile, last: Step, time: Int) -> Int {
  held = if last.is_hold() { Int(last.shortest) } else { 0 }
  var made = time - held
  for at, change in counted.changes {
    if change.time == time - held and profile.switches.has(change.switch) {
      made = min(made, counted.made_at[at])
    }
  }

  made + held
}

fn expect_no_longer_waits(tables: Tables, events: [Event]) {
  waits = listed(tables)
  printed = waits_text.render(tables)
  counted = model.without_flutter(tables.profile, events)
  for entry in replay.run(tables, events).entries {
    :fired(id, waited) = entry.cause else continue
    binding = tables.profile.bindings[id]
    worst = waits.get(Figure { company: :worst, line: binding.line, share: :whole }) else 0
    expect 0 <= waited <= worst

    last = binding.last_step()
    table = tables.by_group.first_where(each => each.profile.switches.has(last.switches[0]))
      else panic("every switch is in a group")
    finished = really_finished(counted, table.profile, last, entry.time - waited)
    expect entry.time - finished <= worst + allowance(printed, table)
  }
}

test "no gesture in a replay waits longer than the printed list says" {
  set_time_limit(120s)
  for seed in 0..400 {
    var rng = random.new(u64(seed))
    bindings = random_bindings.mixed(edit rng, tries: 12, max_strokes: 4, pace: :real)
    tables = helpers.compiled(bindings)
    expect_no_longer_waits(tables, random_events.mostly_apart(edit rng, tables.profile, :real))
  }
}

test "no gesture in a replay of several groups waits longer than the printed list says" {
  set_time_limit(120s)
  for seed in 0..400 {
    var rng = random.new(u64(seed))
    pace = Pace.all[seed % 2]
    files = random_bindings.files_for_groups(edit rng, pace)
    tables = helpers.compiled(random_bindings.side_by_side(files))
    expect_no_longer_waits(tables, random_events.in_every_group(edit rng, files, pace))
  }
}

test "from when he really finishes, no gesture waits longer than the list says, with its bounce line" {
  set_time_limit(120s)
  for seed in 0..400 {
    var rng = random.new(u64(seed))
    (bindings, events) = random_events.play_with_bounce(edit rng, Pace.all[seed % 2])
    expect_no_longer_waits(helpers.compiled(bindings), events)
  }
}
