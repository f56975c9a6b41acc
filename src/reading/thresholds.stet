// The lengths at which an open stroke comes to be read differently. Each one is a timeout.
part of reading

// The next length at which the step would read this stroke differently.
fn OpenStroke.next_threshold(self, step: Step, together: Millis) -> Millis? {
  claim if result is some(threshold) { threshold > @elapsed }
  claim every length: Int {
    if not (result is some(threshold) and length >= threshold) {
      @lag(length).is_harmless(step, together)
    }
  }

  if @could_grow_into(step, together) { return together }
  if step.switches != @switches { return none }
  if step.shortest > @elapsed { return step.shortest }
  if step.limit is some(limit) and limit > @elapsed { limit } else { none }
}

fn Attempt.next_threshold(self, profile: Profile, open: OpenStroke, together: Millis) -> Millis? {
  claim if result is some(threshold) { threshold > open.elapsed }
  claim every length: Int {
    if not (result is some(threshold) and length >= threshold) {
      @is_blind_to(open.lag(length), together, profile)
    }
  }

  var soonest: Millis? = none
  for id in @candidates {
    threshold = open.next_threshold(@next_step(profile, id), together) else continue
    soonest = min(threshold, soonest else threshold)
  }

  soonest
}

// The next length of the open stroke at which some attempt would read it differently.
fn Reading.attempts_threshold(
  self,
  profile: Profile,
  open: OpenStroke,
  together: Millis,
) -> Millis? {
  claim if result is some(threshold) { threshold > open.elapsed }
  claim every length: Int {
    if not (result is some(threshold) and length >= threshold) {
      every attempt in @attempts { attempt.is_blind_to(open.lag(length), together, profile) }
    }
  }

  @attempts.filter_map(attempt => attempt.next_threshold(profile, open, together)).min()
}

// The next length that matters to the open stroke, or to its last part.
fn Reading.next_threshold(self, profile: Profile, open: OpenStroke) -> Millis? {
  claim if result is some(threshold) { threshold > open.elapsed }
  claim every length: Int {
    if not (result is some(threshold) and length >= threshold) {
      @is_blind_to(open, length, profile)
    }
  }

  whole = @attempts_threshold(profile, open, profile.timing.together)
  parts = @parts else return whole

  // No switch can join a part, so the time for that needs no state of its own.
  last = OpenStroke { switches: parts.last, elapsed: open.elapsed }
  fallen = parts.reading(profile, open.elapsed)
  for_part = fallen.attempts_threshold(profile, last, together: 0) else return whole
  min(for_part, whole else for_part)
}
