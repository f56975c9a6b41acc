import random
import ./gesture { Step }
import ./helpers
import ./model { Counted, Decision, Made, Model }
import ./random_bindings { Pace, Rival }
import ./random_events
import ./recording { Event }
import ./replay
import ./waits_text

// The waits of the first gesture, alone and at worst.
fn first_waits(gestures: [Str], setting: Str = "") -> List<Wait> {
  lines = gestures.map(gesture => "{gesture} -> tap a\n").join("")
  tables = helpers.compiled("switches sip puff left\n{setting}\nmode walk\n{lines}")
  first = tables.profile.modes["walk"][0]
  Company.all.map(company => find(tables, company).get(first)?.total else :ms(0))
}

test "a tap doesn't wait for a hold, or a long gesture for a short one" {
  expect first_waits(["sip", "hold sip"]) == [:ms(0), :ms(0)]
  expect first_waits(["hold sip", "sip", "sip, sip"]) == [:ms(0), :ms(0)]
  expect first_waits(["puff, puff", "puff"]) == [:ms(0), :ms(0)]
}

test "a puff waits out the gap, and at worst a second puff that runs too long" {
  expect first_waits(["puff", "puff, puff"]) == [:ms(250), :ms(249 + 400)]
  expect first_waits(["puff", "puff, press puff"]) == [:ms(250), :ms(250)]
}

test "a press waits for a combination, and at worst for that to fall through" {
  expect first_waits(["press left", "left+puff"]) == [:ms(60), :ms(59 + 400)]
}

test "a gesture is alone even if its own strokes join up" {
  expect first_waits(["sip, press puff", "hold sip+puff"]) == [:ms(399), :ms(399)]
}

test "a gesture can wait in the middle of another" {
  expect first_waits(["sip", "puff, sip, left"]) == [:ms(0), :ms(649)]
}

test "a hold that begins another gesture can wait without limit" {
  expect first_waits(["hold sip", "hold sip, puff"]) == [:no_limit, :no_limit]
  expect first_waits(["puff", "puff, hold sip, puff"]) == [:ms(250), :no_limit]
}

test "the longest times that a file can have add up exactly" {
  long = "puff 0ms..999999999ms"
  expect first_waits(["sip", "sip, {long}, {long}, {long}, {long}, {long}"])
    == [:ms(250), :ms(5 * 249 + 4 * 999_999_998 + 999_999_999)]
}

test "a wait isn't listed if the bounce time leaves no room for it" {
  double = ["puff", "puff, puff"]
  expect first_waits(double, "set bounce 15ms") == [:ms(250), :ms(649)]
  expect first_waits(double, "set bounce 249ms") == [:ms(250), :ms(649)]
  expect first_waits(["puff", "puff, sip"], "set bounce 250ms") == [:ms(250), :ms(649)]

  // No switch can come up, or go down again, before the combination is a hold.
  chord = ["left 0ms..1s", "left 0ms..1s, hold sip+puff 100ms"]
  expect first_waits(chord, "set bounce 15ms") == [:ms(250), :ms(249 + 59 + 99)]
  expect first_waits(chord, "set bounce 500ms") == [:ms(250), :ms(249 + 60)]
}

test "a gesture has no wait alone if it would take strokes that are too short" {
  gestures = ["puff, press sip", "hold sip+puff 100ms"]
  expect first_waits(gestures) == [:ms(99), :ms(99)]
  expect first_waits(gestures, "set bounce 200ms") == [:ms(0), :ms(99)]
}

// To stand for a switch that's held without limit. No other wait comes close.
const ages = 1_000_000

// The lengths of a stroke, and of a pause, at which the search tries each input.
data Stops { strokes: List<Int>, pauses: List<Int> }

// At a tiny pace that's every millisecond. At a real one it's the last before each time that
// matters, where an input has made a gesture wait the longest.
fn stops_for(profile: Profile, pace: Pace) -> Stops {
  match pace {
    :tiny => Stops { strokes: [1, 2, 3, 4], pauses: [1, 2, 3] }
    :real => Stops {
      strokes: helpers.stroke_times(profile).map(time => time - 1),
      pauses: [profile.timing.gap - 1],
    }
  }
}

// Some time in which a model was waiting for these lines.
data Span { ms: Int, lines: List<Int> }

// The latest `ms` of the spans.
fn latest(spans: [Span], ms: Int) -> List<Span> {
  var kept = List<Span>(), left = ms
  for span in reverse spans {
    if left <= 0 { break }
    kept.push(Span { ms: min(span.ms, left), lines: span.lines })
    left -= span.ms
  }

  kept.reversed()
}

// A model, with what it has lately been waiting for.
data Play {
  player: Model,
  awaited: List<Span> = [],
  has_leftovers: Bool = false,  // The undecided strokes were made in the shadow of earlier ones.

  // These are only kept if there's a bounce time.
  down: List<Text> = [],
  ignored_for: Map<Text, Int> = Map(),
}

// How much of the latest `ms` was spent waiting for each line, or 0 for all.
fn Play.waits_within(self, ms: Int) -> Map<Int, Int> {
  var waits = Map.of_pairs([(0, ms)])
  for span in latest(@awaited, ms) {
    for line in span.lines { waits.get_or_insert(line, 0) += span.ms }
  }

  waits
}

// The longest waits that were seen, by company, line and the line that caused it, or 0 for all.
type Observed = Map<(Company, Int, Int), Int>

fn Play.note(edit self, edit observed: Observed, decisions: [Decision], is_alone: Bool) {
  if not decisions.is_empty() { @has_leftovers = not @player.strokes.is_empty() }
  for decision in decisions {
    binding = decision.binding else continue
    waits = @waits_within(decision.waited)
    for company in Company.all {
      if company is :alone and not is_alone { continue }
      for cause, wait in waits {
        edit longest = observed.get_or_insert((company, binding.line, cause), 0)
        longest = max(longest, min(wait, ages))
      }
    }
  }
}

// Makes a move in which no switch goes down.
fn Play.step(edit self, edit observed: Observed, move: fn(edit Model) -> List<Decision>) {
  undecided = @player.strokes.sum(made => made.switches.size)
  decisions = move(edit @player)
  takes_all = decisions.first()?.binding is some(binding)
    and binding.gesture.sum(each => each.switches.size) == undecided
  @note(edit observed, decisions, is_alone: takes_all and not @has_leftovers)
}

fn Play.tick(edit self, edit observed: Observed, profile: Profile, ms: Int) {
  rivals = profile.bindings.filter(binding => @player.could_still_match(profile, binding))
  lines = rivals.map(binding => binding.line)
  if @awaited.last()?.lines == lines {
    @awaited[@awaited.size - 1].ms += ms
  } else {
    @awaited.push(Span { ms, lines })
  }

  for _, edit left in @ignored_for { left -= ms }
  @ignored_for.retain((_, left) => left > 0)
  @step(edit observed, (edit player) => player.tick(profile, ms))
}

// The time until the next stop, or none if a switch has been held for ages already.
fn Play.time_to_stop(self, stops: Stops) -> Int? {
  if @player.strokes.is_empty() and not @ignored_for.is_empty() { return 1 }
  last = try @player.strokes.last()
  if last.pause is some(pause) {
    return (stops.pauses.first_where(stop => stop > pause) else pause + 1) - pause
  }

  if last.length >= ages { return none }
  (stops.strokes.first_where(stop => stop > last.length) else (2 * ages)) - last.length
}

// The undecided strokes, with each combination followed by its parts, and by what it was before a
// third or later switch joined it.
fn Play.strokes_and_parts(self) -> List<Made> {
  var found = List<Made>()
  for made in @player.strokes {
    found.push(made)
    if made.switches.size > 1 { found += made.parts() }
    for count in 2..made.switches.size { found.push(made.first(count)) }
  }

  found
}

// The times that the stroke has reached, of those that any binding gives for its switches.
fn times_reached(made: Made, steps: [Step]) -> List<Int> {
  var times = List<Int>()
  for step in steps {
    if step.switches != made.switches { continue }
    if step.shortest <= made.length { times.push_unique(step.shortest) }
    if step.limit is some(limit) and limit <= made.length { times.push_unique(limit) }
  }

  times
}

// Plays of one shape go on in the same way, and differ only in how long their gestures have waited.
data Shape {
  mode: Text,
  has_leftovers: Bool,
  strokes: List<(List<Text>, List<Int>, Bool)>,
  open_length: Int?,
  pause: Int?,
  down: List<Text>,
  ignored_for: List<(Text, Int)>,
}

fn Play.shape(self, steps: [Step]) -> Shape {
  Shape {
    mode: @player.mode,
    has_leftovers: @has_leftovers,
    strokes: @strokes_and_parts()
      .map(made => (made.switches, times_reached(made, steps), made.was_overlapped)),
    open_length: @player.open()?.length,
    pause: if @player.strokes.last() is some(last) { last.pause } else { none },
    down: @down,
    ignored_for: @ignored_for.map((name, left) => (name, left)).sorted(),
  }
}

// How long ago each moment was at which a gesture may have been finished.
fn Play.finishes(self, steps: [Step]) -> List<Int> {
  @strokes_and_parts().flat_map(made => {
    (times_reached(made, steps) + [made.length]).map(
      time => made.length - time + (made.pause else 0)
    )
  })
}

// The longest waits so far in each shape of play, by finish and cause.
type Records = Map<Shape, Map<(Int, Int), Int>>

// If a play is of a known shape and sets no record, it can't lead to a longer wait.
fn Play.sets_a_record(self, edit records: Records, steps: [Step]) -> Bool {
  shape = @shape(steps)
  var is_record = not records.has(shape)
  edit longest = records.get_or_insert(shape, Map())
  for at, ms in @finishes(steps) {
    for cause, wait in @waits_within(ms) {
      if wait <= (longest.get((at, cause)) else 0) { continue }
      longest[(at, cause)] = wait
      is_record = true
    }
  }

  is_record
}

// Nothing is undecided after an interruption, so there's no play to go on with.
fn Play.interrupt(self, edit observed: Observed, profile: Profile, rival: Rival) {
  if not rival.modes.has(@player.mode) { return }
  var now = self
  now.note(edit observed, now.player.interrupt(profile), is_alone: false)
  if rival.times_out_first {
    var late = self
    late.tick(edit observed, profile, 1)
    late.note(edit observed, late.player.interrupt(profile), is_alone: false)
  }
}

fn Play.successors(self, edit observed: Observed, profile: Profile, stops: Stops) -> List<Play> {
  var found = List<Play>()
  open = @player.open()
  for name in profile.switches {
    if @ignored_for.has(name) { continue }
    var next = self
    if profile.timing.bounce is some(time) {
      next.ignored_for[name] = time
      next.down = profile.switches.filter(each => @down.has(each) != (each == name))
    }

    if @down.has(name) or (open is some(made) and made.switches.has(name)) {
      next.step(edit observed, (edit player) => player.up(profile, name))
    } else {
      decisions = next.player.down(profile, name)
      next.note(edit observed, decisions, is_alone: false)
    }

    found.push(next)
  }

  if @time_to_stop(stops) is some(ms) {
    var next = self
    next.tick(edit observed, profile, 1)  // Only this millisecond can reach a time that matters.
    if ms > 1 { next.tick(edit observed, profile, ms - 1) }
    found.push(next)
  }

  found
}

// Tries every input at every stop.
fn observe(profile: Profile, stops: Stops, rival: Rival = Rival {}) -> Observed {
  var observed: Observed = Map()
  var pending = profile.modes.map((mode, _) => Play { player: Model { mode } })
  var records: Records = Map()
  steps = profile.bindings.flat_map(binding => binding.gesture)
  while pending.pop() is some(play) {
    play.interrupt(edit observed, profile, rival)
    for next in play.successors(edit observed, profile, stops) {
      if next.sets_a_record(edit records, steps) { pending.push(next) }
    }
  }

  observed.retain((_, wait) => wait > 0)
  observed
}

fn read_wait(cell: Str) -> Int {
  match cell {
    "-" => 0
    "no limit" => ages
    else => cell.trim_suffix(" ms").to_int() else panic("'{cell}' isn't a wait")
  }
}

// Reads the waits from the printed list, and checks how it names each binding.
fn listed(tables: Tables) -> Observed {
  bindings = tables.profile.bindings
  var waits: Observed = Map(), mode = "", rows = 0
  for row in waits_text.render(tables).lines() {
    cells = helpers.cells(row)
    (line, cause) = match cells {
      [] => continue
      [note] if note.contains(" can add up to ") => continue
      ["line", heading, "alone", "at worst"] => {
        mode = heading
        continue
      }
      [label, _, _] => {
        delayed = bindings.first_where(
          each => label == "delays '{each.written}' (line {each.line})"
        ) else panic("'{label}' names no binding")
        (delayed.line, bindings[rows - 1].line)
      }
      [number, summary, _, _] => {
        binding = bindings[rows]
        expect (mode, number) == ("mode {binding.mode}", "{binding.line}")
        expect summary == "{binding.written} -> {binding.action.written()}"
        rows += 1
        (binding.line, 0)
      }
      else => panic("'{row}' isn't a row")
    }

    expect waits.put((:alone, line, cause), read_wait(cells[cells.size - 2])) is none
    waits[(:worst, line, cause)] = read_wait(cells[cells.size - 1])
  }

  expect rows == bindings.size
  waits.retain((_, wait) => wait != 0)
  waits
}

test "each printed wait is the longest that any input can cause in the model" {
  set_time_limit(1920s)
  pace = each(Pace.all)
  for seed in 0..120 {
    var rng = random.new(u64(seed))
    bindings = random_bindings.mixed(edit rng, tries: 3 + seed % 5, max_strokes: 3, pace: pace)
    tables = helpers.compiled(bindings)
    observed = observe(tables.profile, stops_for(tables.profile, pace))
    expect (bindings, listed(tables)) == (bindings, observed)
  }
}

test "each printed wait is the longest there can be, as combinations fall through" {
  set_time_limit(480s)
  for seed in 0..60 {
    var rng = random.new(u64(seed))
    bindings = random_bindings.with_combinations(edit rng, tries: 3 + seed % 5, max_strokes: 2)
    tables = helpers.compiled(bindings)
    observed = observe(tables.profile, stops_for(tables.profile, :tiny))
    expect (bindings, listed(tables)) == (bindings, observed)
  }
}

test "each printed wait is the longest there can be, as another group interrupts" {
  set_time_limit(240s)
  for seed in 0..1500 {
    var rng = random.new(u64(seed))
    modes = ["one", "two"].filter(_ => rng.chance(0.5)).map(mode => "{mode}")
    rival = Rival { modes, times_out_first: rng.chance(0.5) }
    bindings = random_bindings.with_rival(edit rng, rival)
    tables = helpers.compiled(bindings)
    var profile = copy tables.profile
    profile.switches = profile.groups["own"].switches
    expect (bindings, listed(tables))
      == (bindings, observe(profile, stops_for(profile, :tiny), rival))
  }
}

test "each printed wait is the longest there can be, with a bounce time" {
  set_time_limit(240s)
  var shortened = 0
  for seed in 0..1500 {
    var rng = random.new(u64(seed))
    rival = Rival { modes: ["one"], times_out_first: rng.chance(0.5) }
    is_grouped = seed < 300 and seed % 10 > 0
    plain = if is_grouped {
      random_bindings.with_rival(edit rng, rival)
    } else if seed < 300 {
      random_bindings.with_combinations(edit rng, tries: 4, max_strokes: 2)
    } else {
      random_bindings.with_short_holds(edit rng)
    }

    setting = "set {if is_grouped { "own " } else { "" }}bounce {rng.between(1, 3)}ms"
    bindings = random_bindings.with_settings(plain, "{setting}\n")
    tables = helpers.compiled(bindings)
    profile = if is_grouped { tables.profile.for_group("own") } else { tables.profile }
    observed =
      observe(profile, stops_for(profile, :tiny), if is_grouped { rival } else { Rival {} })
    expect (bindings, listed(tables)) == (bindings, observed)
    without = helpers.compiled(bindings.replace(setting, ""))
    if listed(without) != observed { shortened += 1 }
  }

  expect shortened > 30
}

// What the printed list says that a bounce time can add to the waits of a table's group.
fn allowance(printed: Str, table: StateTable) -> Int {
  label = if table.group is some(name) { "group {name}: " } else { "" }
  note = printed.lines().first_where(line => line.starts_with("{label}a stroke or pause under "))
    else return 0
  read_wait(note.cut_text(" can add up to ").1 else panic("'{note}' adds nothing"))
}

// When he really finished a gesture that counts as finished at this time. If several changes of its
// group counted just then, this goes by the one that he made first.
fn really_finished(counted: Counted, profile: Profile, last: Step, time: Int) -> Int {
  held = if last.is_hold() { Int(last.shortest) } else { 0 }
  var made = time - held
  for at, change in counted.changes {
    if change.time == time - held and profile.switches.has(change.switch) {
      made = min(made, counted.made_at[at])
    }
  }

  made + held
}

fn expect_no_longer_waits(tables: Tables, events: [Event]) {
  waits = listed(tables)
  printed = waits_text.render(tables)
  counted = model.without_flutter(tables.profile, events)
  for entry in replay.run(tables, events).entries {
    :fired(id, waited) = entry.cause else continue
    binding = tables.profile.bindings[id]
    worst = waits.get((:worst, binding.line, 0)) else 0
    expect 0 <= waited <= worst

    last = binding.last_step()
    table = tables.by_group.first_where(each => each.profile.switches.has(last.switches[0]))
      else panic("every switch is in a group")
    finished = really_finished(counted, table.profile, last, entry.time - waited)
    expect entry.time - finished <= worst + allowance(printed, table)
  }
}

test "no gesture in a replay waits longer than the printed list says" {
  set_time_limit(120s)
  for seed in 0..400 {
    var rng = random.new(u64(seed))
    bindings = random_bindings.mixed(edit rng, tries: 12, max_strokes: 4, pace: :real)
    tables = helpers.compiled(bindings)
    expect_no_longer_waits(tables, random_events.mostly_apart(edit rng, tables.profile, :real))
  }
}

test "no gesture in a replay of several groups waits longer than the printed list says" {
  set_time_limit(120s)
  for seed in 0..400 {
    var rng = random.new(u64(seed))
    pace = Pace.all[seed % 2]
    files = random_bindings.files_for_groups(edit rng, pace)
    tables = helpers.compiled(random_bindings.side_by_side(files))
    expect_no_longer_waits(tables, random_events.in_every_group(edit rng, files, pace))
  }
}

test "from when he really finishes, no gesture waits longer than the list says, with its bounce line" {
  set_time_limit(120s)
  for seed in 0..400 {
    var rng = random.new(u64(seed))
    (bindings, events) = random_events.play_with_bounce(edit rng, Pace.all[seed % 2])
    expect_no_longer_waits(helpers.compiled(bindings), events)
  }
}
