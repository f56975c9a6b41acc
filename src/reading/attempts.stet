// One try at reading some strokes as a gesture, and what the next stroke does to it.
part of reading

// A try at reading the latest few strokes as the start of one gesture.
type Attempt {
  strokes: Size,
  candidates: BindingIds,   // These match the strokes, and have more to come.
  fallback: List<Outcome>,  // If none is completed, this covers the strokes up to the next attempt.
}

// The attempt that begins with the next stroke to end.
fn fresh_attempt(profile: Profile, mode: Text) -> Attempt {
  Attempt { strokes: 0, candidates: profile.modes[mode], fallback: [:unmatched] }
}

fn Attempt.next_step(self, profile: Profile, id: BindingId) -> read Step {
  profile.bindings[id].gesture[@strokes]
}

fn Attempt.is_on_last_step(self, profile: Profile, id: BindingId) -> Bool {
  profile.bindings[id].gesture.size == @strokes + 1
}

fn Attempt.is_finished_by(self, profile: Profile, id: BindingId, open: OpenStroke) -> Bool {
  @is_on_last_step(profile, id) and open.completes_hold(@next_step(profile, id))
}

fn Attempt.awaits(self, profile: Profile, id: BindingId, open: OpenStroke) -> Bool {
  open.could_match(@next_step(profile, id), profile.timing.together)
    and not @is_finished_by(profile, id, open)
}

// Whether the attempt's mode gives no meaning to keeping these switches down.
fn Attempt.only_ever_taps(self, profile: Profile, switches: Switches) -> Bool {
  claim if @candidates.first() is some(id) {
    result == only_taps(profile.bindings[id].mode, switches, profile)
  }

  example = @candidates.first() else return true
  profile.modes[profile.bindings[example].mode].all(id => {
    profile.bindings[id].gesture.all(step => step.is_tap() or step.switches != switches)
  })
}

// Returns the attempt with one more stroke, and the binding that this finishes.
fn Attempt.after(self, profile: Profile, stroke: Stroke) -> (Attempt, BindingId?) {
  claim result.0.strokes == @strokes + 1
  claim if result.1 is some(id) {
    result.0.fallback == [:fired(id)]
  } else {
    result.0.fallback == @fallback
  }

  claim every id: BindingId {
    result.0.candidates.has(id) == (@steps_left(id, stroke, profile) is some(left) and left > 0)
  }

  claim if result.1 is some(id) {
    @steps_left(id, stroke, profile) == 0
  } else {
    every id: BindingId { @steps_left(id, stroke, profile) != 0 }
  }

  // It might have gone on to be a longer stroke, so it only counts as a hold that it had reached.
  is_in_doubt = stroke.is_cut_short and not @only_ever_taps(profile, stroke.switches)

  var candidates = List<BindingId>(), finished: BindingId? = none
  for id in @candidates {
    step = @next_step(profile, id)
    if not step.matches(stroke) or (is_in_doubt and not step.is_hold()) { continue }
    if @is_on_last_step(profile, id) { finished = id } else { candidates.push(id) }
  }

  fallback: List<Outcome> = if finished is some(id) { [:fired(id)] } else { @fallback }
  (Attempt { strokes: @strokes + 1, candidates: Frozen.of(candidates), fallback }, finished)
}

// The binding that this stroke would finish.
fn Attempt.finished_by(self, profile: Profile, stroke: Stroke) -> BindingId? {
  @after(profile, stroke).1
}
