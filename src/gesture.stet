// What a gesture is, and which timings it matches.

// A length of time in a bindings file, in milliseconds. The bound, over 11 days, keeps sums exact.
pub type Millis = Int where 0 <= it <= 999_999_999

// The names of switches that are down together. They're sorted, so that `==` ignores their order.
pub type Switches = List<Text> where it.size > 0 and every at in 1..it.size { it[at - 1] < it[at] }

pub fn joined(switches: Switches, name: Str) -> Switches {
  require not switches.has(name)
  claim every other: Text { result.has(other) == (switches.has(other) or other == name) }

  var names: List<Text> = copy switches
  names.push(name)
  names.sorted()
}

// Something that the player did: these switches were down together for this many milliseconds.
// It was cut short if another switch ended it before he had let go.
pub data Stroke { switches: Switches, length: Int, is_cut_short: Bool = false }

// What a gesture asks of one stroke: it lasts at least `shortest`, and less than `limit`.
// A step with no limit is a hold.
pub data Step { switches: Switches, shortest: Millis, limit: Millis? }
  where not (limit is some(end) and end <= shortest)

pub type Gesture = List<Step> where it.size > 0

// How many times a switch goes down in these steps.
pub fn presses(steps: [Step]) -> Int { steps.sum(step => step.switches.size) }

pub fn Step.is_hold(self) -> Bool { @limit is none }
pub fn Step.is_tap(self) -> Bool { @shortest == 0 and not @is_hold() }

pub fn Step.matches(self, stroke: Stroke) -> Bool {
  stroke.switches == @switches
    and stroke.length >= @shortest
    and (if @limit is some(limit) { stroke.length < limit } else { true })
}

// A step asks for just its switches, in whatever order they were written or went down.
pub proof fn what_a_step_matches(step: Step, stroke: Stroke) {
  claim step.matches(stroke)
    == (step.switches.all(name => stroke.switches.has(name))
      and stroke.switches.all(name => step.switches.has(name))
      and stroke.length >= step.shortest
      and not (step.limit is some(limit) and stroke.length >= limit))

  if step.switches.all(name => stroke.switches.has(name))
      and stroke.switches.all(name => step.switches.has(name)) {
    same_members_sorted(step.switches, stroke.switches, (a, b) => a < b)
  }
}

pub spec fn matches(steps: [Step], strokes: [Stroke]) -> Bool {
  steps.size == strokes.size and every at in 0..steps.size { steps[at].matches(strokes[at]) }
}

// How far an example goes past the start of a hold, so that a person could perform it.
const example_margin = 100

// Returns a stroke that matches both steps, from the middle of the lengths that they share.
fn shared_stroke(a: Step, b: Step) -> Stroke? {
  claim if result is some(stroke) { a.matches(stroke) and b.matches(stroke) }
  claim if result is none {
    every stroke: Stroke { not (a.matches(stroke) and b.matches(stroke)) }
  }

  if a.switches != b.switches { return none }
  shortest = max(a.shortest, b.shortest)
  limit = match (a.limit, b.limit) {
    (some(first), some(second)) => min(first, second)
    (some(only), none) | (none, some(only)) => only
    (none, none) => return Stroke { switches: a.switches, length: shortest + example_margin }
  }

  if shortest >= limit { return none }
  Stroke { switches: a.switches, length: (shortest + limit) / 2 }
}

// Returns timings that match both gestures, or none if the two can always be told apart.
pub fn shared_timings(a: [Step], b: [Step]) -> List<Stroke>? {
  claim if result is some(strokes) { matches(a, strokes) and matches(b, strokes) }
  claim if result is none {
    every strokes: List<Stroke> { not (matches(a, strokes) and matches(b, strokes)) }
  }

  if a.size != b.size { return none }
  var strokes = List<Stroke>()
  for at, step in a { strokes.push(try shared_stroke(step, b[at])) }

  strokes
}
