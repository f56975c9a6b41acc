// Finds the longest waits by trying every input on the model. It shares no logic with waits.stet,
// so that one slip can't change both.
import ./gesture { Step }
import ./helpers
import ./model { Decision, Made, Model }
import ./profile { Profile }
import ./random_bindings { Pace, Rival }
import ./waits { Company }

// To stand for a switch that's held without limit. No other wait comes close.
pub const ages = 1_000_000

// All of a wait, or as much of it as was spent waiting for the binding on some line.
pub type Share = whole | caused_by(line: Int)

// One figure in the list of waits, which is about the binding on this line.
pub data Figure { company: Company, line: Int, share: Share }

// The longest waits, in milliseconds. Those of 0 are left out.
pub type Figures = Map<Figure, Int>

// The lengths of a stroke, and of a pause, at which the search tries each input.
data Stops { strokes: List<Int>, pauses: List<Int> }

// At a tiny pace that's every millisecond. At a real one it's the last before each time that
// matters, where an input has made a gesture wait the longest.
fn stops_for(profile: Profile, pace: Pace) -> Stops {
  match pace {
    :tiny => Stops { strokes: [1, 2, 3, 4], pauses: [1, 2, 3] }
    :real => Stops {
      strokes: helpers.stroke_times(profile).map(time => time - 1),
      pauses: [profile.timing.gap - 1],
    }
  }
}

// Some time in which a model was waiting for these lines.
data Span { ms: Int, lines: List<Int> }

// The latest `ms` of the spans.
fn latest(spans: [Span], ms: Int) -> List<Span> {
  var kept = List<Span>(), left = ms
  for span in reverse spans {
    if left <= 0 { break }
    kept.push(Span { ms: min(span.ms, left), lines: span.lines })
    left -= span.ms
  }

  kept.reversed()
}

// One path of the search: a model, with what it has lately been waiting for.
data Probe {
  player: Model,
  awaited: List<Span> = [],
  has_leftovers: Bool = false,  // The undecided strokes were made in the shadow of earlier ones.

  // These are only kept if there's a bounce time.
  down: List<Text> = [],
  ignored_for: Map<Text, Int> = Map(),
}

// How the latest `ms` of waiting is shared out.
fn Probe.waits_within(self, ms: Int) -> Map<Share, Int> {
  var waits = Map.of_pairs([(Share.whole, ms)])
  for span in latest(@awaited, ms) {
    for line in span.lines { waits.get_or_insert(:caused_by(line), 0) += span.ms }
  }

  waits
}

fn Probe.note(edit self, edit observed: Figures, decisions: [Decision], is_alone: Bool) {
  if not decisions.is_empty() { @has_leftovers = not @player.strokes.is_empty() }
  for decision in decisions {
    binding = decision.binding else continue
    waits = @waits_within(decision.waited)
    for company in Company.all {
      if company is :alone and not is_alone { continue }
      for share, wait in waits {
        edit longest = observed.get_or_insert(Figure { company, line: binding.line, share }, 0)
        longest = max(longest, min(wait, ages))
      }
    }
  }
}

// Makes a move in which no switch goes down.
fn Probe.step(edit self, edit observed: Figures, move: fn(edit Model) -> List<Decision>) {
  undecided = @player.strokes.sum(made => made.switches.size)
  decisions = move(edit @player)
  takes_all = decisions.first()?.binding is some(binding)
    and binding.gesture.sum(each => each.switches.size) == undecided
  @note(edit observed, decisions, is_alone: takes_all and not @has_leftovers)
}

fn Probe.tick(edit self, edit observed: Figures, profile: Profile, ms: Int) {
  rivals = profile.bindings.filter(binding => @player.could_still_match(profile, binding))
  lines = rivals.map(binding => binding.line)
  if @awaited.last()?.lines == lines {
    @awaited[@awaited.size - 1].ms += ms
  } else {
    @awaited.push(Span { ms, lines })
  }

  for _, edit left in @ignored_for { left -= ms }
  @ignored_for.retain((_, left) => left > 0)
  @step(edit observed, (edit player) => player.tick(profile, ms))
}

// The time until the next stop, or none if a switch has been held for ages already.
fn Probe.time_to_stop(self, stops: Stops) -> Int? {
  if @player.strokes.is_empty() and not @ignored_for.is_empty() { return 1 }
  last = try @player.strokes.last()
  if last.pause is some(pause) {
    return (stops.pauses.first_where(stop => stop > pause) else pause + 1) - pause
  }

  if last.length >= ages { return none }
  (stops.strokes.first_where(stop => stop > last.length) else (2 * ages)) - last.length
}

// The undecided strokes, with each combination followed by its parts, and by what it was before a
// third or later switch joined it.
fn Probe.strokes_and_parts(self) -> List<Made> {
  var found = List<Made>()
  for made in @player.strokes {
    found.push(made)
    if made.switches.size > 1 { found += made.parts() }
    for count in 2..made.switches.size { found.push(made.first(count)) }
  }

  found
}

// The times that the stroke has reached, of those that any binding gives for its switches.
fn times_reached(made: Made, steps: [Step]) -> List<Int> {
  var times = List<Int>()
  for step in steps {
    if step.switches != made.switches { continue }
    if step.shortest <= made.length { times.push_unique(step.shortest) }
    if step.limit is some(limit) and limit <= made.length { times.push_unique(limit) }
  }

  times
}

// Probes of one shape go on in the same way, and differ only in how long their gestures have
// waited.
data Shape {
  mode: Text,
  has_leftovers: Bool,
  strokes: List<(List<Text>, List<Int>, Bool)>,
  open_length: Int?,
  pause: Int?,
  down: List<Text>,
  ignored_for: List<(Text, Int)>,
}

fn Probe.shape(self, steps: [Step]) -> Shape {
  Shape {
    mode: @player.mode,
    has_leftovers: @has_leftovers,
    strokes: @strokes_and_parts()
      .map(made => (made.switches, times_reached(made, steps), made.was_overlapped)),
    open_length: @player.open()?.length,
    pause: if @player.strokes.last() is some(last) { last.pause } else { none },
    down: @down,
    ignored_for: @ignored_for.map((name, left) => (name, left)).sorted(),
  }
}

// How long ago each moment was at which a gesture may have been finished.
fn Probe.finishes(self, steps: [Step]) -> List<Int> {
  @strokes_and_parts().flat_map(made => {
    (times_reached(made, steps) + [made.length]).map(
      time => made.length - time + (made.pause else 0)
    )
  })
}

// The longest waits so far in each shape of probe, by finish and share.
type Records = Map<Shape, Map<(Int, Share), Int>>

// If a probe is of a known shape and sets no record, it can't lead to a longer wait.
fn Probe.sets_a_record(self, edit records: Records, steps: [Step]) -> Bool {
  shape = @shape(steps)
  var is_record = not records.has(shape)
  edit longest = records.get_or_insert(shape, Map())
  for at, ms in @finishes(steps) {
    for share, wait in @waits_within(ms) {
      if wait <= (longest.get((at, share)) else 0) { continue }
      longest[(at, share)] = wait
      is_record = true
    }
  }

  is_record
}

// Nothing is undecided after an interruption, so there's no probe to go on with.
fn Probe.interrupt(self, edit observed: Figures, profile: Profile, rival: Rival) {
  if not rival.modes.has(@player.mode) { return }
  var now = self
  now.note(edit observed, now.player.interrupt(profile), is_alone: false)
  if rival.times_out_first {
    var late = self
    late.tick(edit observed, profile, 1)
    late.note(edit observed, late.player.interrupt(profile), is_alone: false)
  }
}

fn Probe.successors(self, edit observed: Figures, profile: Profile, stops: Stops) -> List<Probe> {
  var found = List<Probe>()
  open = @player.open()
  for name in profile.switches {
    if @ignored_for.has(name) { continue }
    var next = self
    if profile.timing.bounce is some(time) {
      next.ignored_for[name] = time
      next.down = profile.switches.filter(each => @down.has(each) != (each == name))
    }

    if @down.has(name) or (open is some(made) and made.switches.has(name)) {
      next.step(edit observed, (edit player) => player.up(profile, name))
    } else {
      decisions = next.player.down(profile, name)
      next.note(edit observed, decisions, is_alone: false)
    }

    found.push(next)
  }

  if @time_to_stop(stops) is some(ms) {
    var next = self
    next.tick(edit observed, profile, 1)  // Only this millisecond can reach a time that matters.
    if ms > 1 { next.tick(edit observed, profile, ms - 1) }
    found.push(next)
  }

  found
}

// Tries every input at every stop.
pub fn observe(profile: Profile, pace: Pace, rival: Rival = Rival {}) -> Figures {
  stops = stops_for(profile, pace)
  var observed: Figures = Map()
  var pending = profile.modes.map((mode, _) => Probe { player: Model { mode } })
  var records: Records = Map()
  steps = profile.bindings.flat_map(binding => binding.gesture)
  while pending.pop() is some(probe) {
    probe.interrupt(edit observed, profile, rival)
    for next in probe.successors(edit observed, profile, stops) {
      if next.sets_a_record(edit records, steps) { pending.push(next) }
    }
  }

  observed.retain((_, wait) => wait > 0)
  observed
}
