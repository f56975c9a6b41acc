import random
import ./helpers
import ./model { Decision, Model }

// The waits of the first gesture, alone and at worst.
fn first_waits(gestures: [Str]) -> List<Wait> {
  lines = gestures.map(gesture => "{gesture} -> tap a\n").join("")
  compiled = helpers.compiled("switches sip puff left\nmode walk\n{lines}")
  first = compiled.profile.modes["walk"][0]
  Company.all.map(company => find(compiled, company).get(first)?.total else :ms(0))
}

test "a tap doesn't wait for a hold, or a long gesture for a short one" {
  expect first_waits(["sip", "hold sip"]) == [:ms(0), :ms(0)]
  expect first_waits(["hold sip", "sip", "sip, sip"]) == [:ms(0), :ms(0)]
  expect first_waits(["puff, puff", "puff"]) == [:ms(0), :ms(0)]
}

test "a puff waits out the gap, and at worst a second puff that runs too long" {
  expect first_waits(["puff", "puff, puff"]) == [:ms(250), :ms(249 + 400)]
  expect first_waits(["puff", "puff, press puff"]) == [:ms(250), :ms(250)]
}

test "a press waits for a combination" {
  expect first_waits(["press left", "left+puff"]) == [:ms(60), :ms(60)]
}

test "a gesture can wait in the middle of another" {
  expect first_waits(["sip", "puff, sip, left"]) == [:ms(0), :ms(649)]
}

test "a hold that begins another gesture can wait without limit" {
  expect first_waits(["hold sip", "hold sip, puff"]) == [:no_limit, :no_limit]
  expect first_waits(["puff", "puff, hold sip, puff"]) == [:ms(250), :no_limit]
}

// The generated bindings have no time over 4 ms, so a stroke that's this long has no more to do.
const longest_time = 4

// To stand for a switch that's held without limit. No other wait comes close.
const ages = 40

// A model, with the lines that it was waiting for in each of the latest milliseconds.
data Play {
  player: Model,
  awaited: List<List<Int>> = [],
  has_leftovers: Bool = false,  // The undecided strokes were made in the shadow of earlier ones.
}

// The longest waits that were seen, by company, line and the line that caused it, or 0 for all.
type Observed = Map<(Company, Int, Int), Int>

fn Play.note(edit self, edit observed: Observed, decisions: [Decision], is_alone: Bool) {
  if not decisions.is_empty() { @has_leftovers = not @player.strokes.is_empty() }
  for decision in decisions {
    binding = decision.binding else continue
    var waits = Map.of_pairs([(0, decision.waited)])
    for lines in @awaited[@awaited.size - decision.waited..] {
      for line in lines { waits.increment(line) }
    }

    for company in Company.all {
      if company is :alone and not is_alone { continue }
      for cause, wait in waits {
        edit longest = observed.get_or_insert((company, binding.line, cause), 0)
        longest = max(longest, min(wait, ages))
      }
    }
  }
}

// Makes a move in which no switch goes down.
fn Play.step(edit self, edit observed: Observed, move: fn(edit Model) -> List<Decision>) {
  undecided = @player.strokes.size
  decisions = move(edit @player)
  takes_all = decisions.first()?.binding is some(binding) and binding.gesture.size == undecided
  @note(edit observed, decisions, is_alone: takes_all and not @has_leftovers)
}

fn Play.tick(edit self, edit observed: Observed, profile: Profile) {
  rivals = profile.bindings.filter(binding => @player.could_still_match(profile, binding))
  @awaited.push(rivals.map(binding => binding.line))
  @step(edit observed, (edit player) => player.tick(profile))
}

// Forgets the time before the oldest stroke, so that there are only so many plays.
fn Play.trimmed(self) -> Play {
  strokes = @player.strokes
  age = if strokes.first() is some(oldest) { oldest.length + (oldest.pause else 0) } else { 0 }
  Play { ..self, awaited: @awaited.last_items(age) }
}

fn Play.successors(self, edit observed: Observed, profile: Profile) -> List<Play> {
  var found = List<Play>()
  open = @player.open()
  for name in profile.switches {
    var next = self
    if open is some(made) and made.switches.has(name) {
      next.step(edit observed, (edit player) => player.up(profile, name))
    } else {
      decisions = next.player.down(profile, name)
      next.note(edit observed, decisions, is_alone: false)
    }

    found.push(next)
  }

  length = open?.length else 0
  if length <= longest_time {
    var next = self
    for _ in 0..(if length == longest_time { ages } else { 1 }) {
      next.tick(edit observed, profile)
    }

    found.push(next)
  }

  found
}

// Tries every input, to the millisecond.
fn observe(profile: Profile) -> Observed {
  var observed: Observed = Map()
  var pending = profile.modes.map((mode, _) => Play { player: Model { mode } })
  var seen = Set.of(pending)
  while pending.pop() is some(play) {
    for next in play.successors(edit observed, profile) {
      trimmed = next.trimmed()
      if seen.has(trimmed) { continue }
      seen.add(trimmed)
      pending.push(trimmed)
    }
  }

  observed.retain((_, wait) => wait > 0)
  observed
}

fn reported(compiled: StateTable) -> Observed {
  profile = compiled.profile
  var waits: Observed = Map()
  for company in Company.all {
    for id, delay in find(compiled, company) {
      causes = delay.by_cause.map((cause, wait) => (profile.bindings[cause].line, wait))
        + [(0, delay.total)]
      for (line, wait) in causes {
        waits[(company, profile.bindings[id].line, line)] = if wait is :ms(ms) { ms } else { ages }
      }
    }
  }

  waits.retain((_, wait) => wait > 0)
  waits
}

test "each wait is the longest that any input can cause in the model" {
  set_time_limit(120s)
  for seed in 0..120 {
    var rng = random.new(u64(seed))
    bindings = helpers.random_bindings(edit rng, tries: 3 + seed % 5, max_strokes: 3)
    compiled = helpers.compiled(bindings)
    expect (bindings, reported(compiled)) == (bindings, observe(compiled.profile))
  }
}
