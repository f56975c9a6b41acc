// A slow, plain reading of the rules in README.md, to check the table against. It keeps the real
// strokes, goes one millisecond at a time, and tries every binding afresh. It shares the profile's
// types with the program, but none of its logic.
import ./gesture { Step }
import ./profile { Binding, Profile }

// `pause` is the time since it ended, and none while its switches are down.
pub data Made { switches: List<Text>, length: Int, pause: Int? }

// With no binding, a stroke was discarded. `last` is the last stroke that it used up.
pub data Decision { binding: Binding?, last: Made, waited: Int }

pub data Model { mode: Text, strokes: List<Made> = [] }

fn is_short_enough(step: Step, made: Made) -> Bool {
  made.length < (step.limit else Int.max_value())
}

fn fits(step: Step, made: Made) -> Bool {
  step.switches == made.switches and made.length >= step.shortest and is_short_enough(step, made)
}

fn can_grow(profile: Profile, step: Step, made: Made) -> Bool {
  made.length < profile.timing.together
    and step.switches != made.switches
    and Set.of(step.switches).has_all(Set.of(made.switches))
}

fn Model.begins_with(self, steps: [Step]) -> Bool {
  steps.size <= @strokes.size and every at in 0..steps.size { fits(steps[at], @strokes[at]) }
}

fn Model.has_finished(self, binding: Binding) -> Bool {
  last = binding.gesture.size - 1
  binding.mode == @mode
    and @begins_with(binding.gesture)
    and (@strokes[last].pause is not none or binding.gesture[last].limit is none)
}

pub fn Model.could_still_match(self, profile: Profile, binding: Binding) -> Bool {
  made = @strokes.last() else return false
  at = @strokes.size - 1
  step = binding.gesture.get(at) else return false
  if binding.mode != @mode or @has_finished(binding) { return false }
  if not @begins_with(binding.gesture[..at]) { return false }
  if made.pause is some(pause) { return fits(step, made) and pause < profile.timing.gap }
  (step.switches == made.switches and is_short_enough(step, made)) or can_grow(profile, step, made)
}

// Fires the longest finished gesture, or else discards the oldest stroke.
fn Model.decide(edit self, profile: Profile) -> Decision {
  finished = profile.bindings.filter(binding => @has_finished(binding))
  binding = finished.max_by(each => each.gesture.size)
    else return Decision { binding: none, last: @strokes.remove(0), waited: 0 }

  size = binding.gesture.size
  last = @strokes[size - 1]
  step = binding.gesture[size - 1]
  waited = (last.pause else 0) + if step.limit is none { last.length - step.shortest } else { 0 }
  @strokes.remove_range(0, size)
  if binding.action is :mode(name) { @mode = name }
  Decision { binding, last, waited }
}

fn Model.settle(edit self, profile: Profile) -> List<Decision> {
  var decisions = List<Decision>()
  while not @strokes.is_empty()
      and not profile.bindings.any(binding => @could_still_match(profile, binding)) {
    decisions.push(@decide(profile))
  }

  decisions
}

pub fn Model.open(self) -> Made? {
  last = try @strokes.last()
  if last.pause is none { last } else { none }
}

// A tick of more than a millisecond mustn't pass any of the profile's times.
pub fn Model.tick(edit self, profile: Profile, ms: Int = 1) -> List<Decision> {
  for edit made in @strokes {
    if made.pause is some(pause) { made.pause = pause + ms } else { made.length += ms }
  }

  @settle(profile)
}

pub fn Model.up(edit self, profile: Profile, name: Str) -> List<Decision> {
  if @open() is some(open) and open.switches.has(name) { @strokes[@strokes.size - 1].pause = 0 }
  @settle(profile)
}

fn Model.wants(self, profile: Profile, open: Made, name: Str) -> Bool {
  profile.bindings.any(binding => {
    if not @could_still_match(profile, binding) { return false }
    step = binding.gesture[@strokes.size - 1]
    can_grow(profile, step, open) and step.switches.has(name)
  })
}

fn Model.only_taps(self, profile: Profile, switches: [Text]) -> Bool {
  steps = profile.bindings.filter(each => each.mode == @mode).flat_map(each => each.gesture)
  not steps.any(step => step.switches == switches and (step.limit is none or step.shortest > 0))
}

pub fn Model.down(edit self, profile: Profile, name: Text) -> List<Decision> {
  before = self
  var decisions = List<Decision>()
  while @open() is some(open) and not @wants(profile, open, name) {
    decisions.push(@decide(profile))
  }

  var switches: List<Text> = [name]
  if @open() is some(open) {
    switches += open.switches
    _ = @strokes.pop()
  } else if decisions.last() is some(cut)
      and cut.binding is none
      and before.only_taps(profile, cut.last.switches) {
    tapped = copy cut.last.switches[0]
    self = before
    decisions = @up(profile, tapped)
  }

  @strokes.push(Made { switches: switches.sorted(), length: 0, pause: none })
  decisions + @settle(profile)
}
