// Why a Draft is still right with one more stroke, and so why a combination's parts are.
part of reading

// Where the attempt after these begins.
spec fn past(attempts: [Attempt], from: Place, profile: Profile) -> Place {
  first = attempts.first() else return from
  past(attempts[1..], place_after(first.fallback, from, profile), profile)
}

proof fn lead_in_turn(
  first: [Attempt],
  second: [Attempt],
  from: Place,
  middle: Place,
  to: Place,
  profile: Profile,
) {
  require lead_to(first, from, middle, profile), lead_to(second, middle, to, profile)
  claim lead_to(first + second, from, to, profile)

  if first.first() is some(attempt) {
    lead_in_turn(
      first[1..],
      second,
      place_after(attempt.fallback, from, profile),
      middle,
      to,
      profile,
    )
  }
}

proof fn lead_through(attempts: [Attempt], at: Int, from: Place, to: Place, profile: Profile) {
  require lead_to(attempts, from, to, profile), 0 <= at <= attempts.size

  spec middle = past(attempts[..at], from, profile)
  claim lead_to(attempts[..at], from, middle, profile)
  claim if at == attempts.size {
    middle == to
  } else {
    not attempts[at].candidates.is_empty()
      and attempts[at].spans(middle, past(attempts[..at + 1], from, profile), profile)
  }

  if at > 0 {
    lead_through(
      attempts[1..],
      at - 1,
      place_after(attempts[0].fallback, from, profile),
      to,
      profile,
    )
  }
}

proof fn one_more_stroke(binding: Binding, place: Place, real: Ended, profile: Profile) {
  spec goes_on = step_to_come(binding, place, profile) is not none
    and fits(binding, place.ended.size, real.stroke, profile)
  spec is_last = binding.gesture.size == place.ended.size + 1
  claim (step_to_come(binding, place.followed_by([real]), profile) is not none)
    == (goes_on and not is_last)
  claim has_ended(binding, place.followed_by([real]), profile)
    == (has_ended(binding, place, profile) or (goes_on and is_last))
}

// Where a fallback leads, once a stroke may have finished a binding.
spec fn end_after(finished: BindingId?, otherwise: Place, profile: Profile) -> Place {
  if finished is some(id) and profile.bindings.get(Int(id)) is some(binding) {
    cleared(binding.mode_after())
  } else {
    otherwise
  }
}

// How many steps a candidate has to go after this stroke, or none if the stroke doesn't match.
spec fn Attempt.steps_left(self, id: BindingId, stroke: Stroke, profile: Profile) -> Int? {
  example = try profile.bindings.get(Int(try @candidates.first()))
  binding = try profile.bindings.get(Int(id))
  step = try binding.gesture.get(@strokes)
  counts = not stroke.is_cut_short
    or (@strokes == binding.gesture.size - 1 and step.limit is none)
    or only_taps(example.mode, stroke.switches, profile)
  if @candidates.has(id) and step.matches(stroke) and counts {
    binding.gesture.size - @strokes - 1
  } else {
    none
  }
}

// The noted stroke is the real one, with its length rounded down to a threshold.
spec fn rounds_down(noted: Stroke, real: Stroke) -> Bool {
  noted.switches == real.switches
    and noted.is_cut_short == real.is_cut_short
    and noted.length <= real.length
}

spec fn lag_of(noted: Stroke, real: Stroke) -> Lag {
  Lag { switches: noted.switches, noted: noted.length, length: real.length }
}

// What becomes of a stroke that belongs to no gesture.
spec fn outcome_alone(real: Ended) -> Outcome {
  if real.parts.is_empty() { :unmatched } else { :fell_through }
}

// An attempt is still right with one more stroke, though it only knows its last threshold.
proof fn Attempt.goes_on(
  self,
  from: Place,
  to: Place,
  noted: Stroke,
  real: Ended,
  profile: Profile,
) {
  spec now = just_ended(from.followed_by([real]))

  require @begins_at(from, profile), @after(profile, noted) returns _
  require rounds_down(noted, real.stroke), @is_blind_to(lag_of(noted, real.stroke), 0, profile)
  require @fallback.first() is some(first)
    and decides(@fallback[1..], now.after(first, profile), just_ended(to), profile)
    and if @strokes == 0 {
      first == outcome_alone(real)
    } else {
      is_longest(first, just_ended(from), profile)
    }

  claim @after(profile, noted).0
    .spans(now.place, end_after(@after(profile, noted).1, to, profile), profile)

  (longer, finished) = @after(profile, noted)
  prove every id: BindingId {
    if profile.bindings.get(Int(id)) is some(binding) {
      (@steps_left(id, noted, profile) is not none)
        == (step_to_come(binding, from, profile) is not none
          and fits(binding, from.ended.size, real.stroke, profile))
    }
  }

  prove every id: BindingId {
    longer.candidates.has(id)
      == (profile.bindings.get(Int(id)) is some(binding)
        and step_to_come(binding, now.place, profile) is not none)
  } by {
    if profile.bindings.get(Int(id)) is some(binding) {
      one_more_stroke(binding, from, real, profile)
    }
  }

  if finished is none {
    prove every id: BindingId, binding in profile.bindings {
      has_ended(binding, now.place, profile) == has_ended(binding, from, profile)
    }
  }
}

proof fn Draft.covers_what_follows(
  self,
  attempt: Attempt,
  from: Place,
  middle: Place,
  to: Place,
  profile: Profile,
) {
  require cover(@outcomes, @attempts, from, middle, profile), attempt.spans(middle, to, profile)
  require @followed_by(attempt) returns _

  spec after = @followed_by(attempt)
  claim cover(after.outcomes, after.attempts, from, to, profile)

  first = place_after(@outcomes, from, profile)
  if not attempt.candidates.is_empty() {
    lead_in_turn(@attempts, [attempt], first, middle, to, profile)
    return
  }

  last = @attempts.last() else {
    decides_in_turn(
      @outcomes,
      attempt.fallback,
      just_ended(from),
      just_ended(middle),
      just_ended(to),
      profile,
    )
    return
  }

  at = @attempts.size - 1
  start = past(@attempts[..at], first, profile)
  lead_through(@attempts, at, first, middle, profile)
  lead_through(@attempts, at + 1, first, middle, profile)
  decides_in_turn(
    last.fallback[1..],
    attempt.fallback,
    just_ended(start).after(last.fallback[0], profile),
    just_ended(middle),
    just_ended(to),
    profile,
  )
  longer = after.attempts[at]
  lead_in_turn(@attempts[..at], [longer], first, start, to, profile)
}

// The strokes that a draft stands for, and the one that has just ended after them.
spec data Ending { place: Place, real: Ended }

spec fn Ending.whole(self) -> Place { @place.followed_by([@real]) }

// What `Draft.after` needs of its arguments, to be right about this ending.
spec fn Draft.can_read(
  self,
  ending: Ending,
  noted: Stroke,
  otherwise: Draft,
  profile: Profile,
) -> Bool {
  opaque
  real = ending.real
  parts = Place { mode: @fallback_mode, ended: apart(real.parts) }
  @stands_for(ending.place, profile)
    and rounds_down(noted, real.stroke)
    and are_blind_to(@attempts, @fallback_mode, lag_of(noted, real.stroke), 0, profile)
    and otherwise.outcomes.first() == outcome_alone(real)
    and cover(
      otherwise.outcomes[1..],
      otherwise.attempts,
      parts,
      cleared(otherwise.fallback_mode),
      profile,
    )
}

// Where an attempt begins, counting the fresh one. Past that, it's where those for the parts begin.
spec fn Draft.start_of(self, at: Int, ending: Ending, otherwise: Draft, profile: Profile) -> Place {
  if not (0 <= at <= @attempts.size) {
    return place_after(
      otherwise.outcomes,
      cleared(@fallback_mode).followed_by([ending.real]),
      profile,
    )
  }

  past(@attempts[..at], place_after(@outcomes, ending.place, profile), profile)
    .followed_by([ending.real])
}

// The draft accounts for the earlier one's first few attempts, with one more stroke. If that
// finished a binding, it accounts for them all.
spec fn Draft.covers_first(
  self,
  count: Int,
  finished: BindingId?,
  earlier: Draft,
  noted: Stroke,
  otherwise: Draft,
  profile: Profile,
) -> Bool {
  every ending: Ending {
    if earlier.can_read(ending, noted, otherwise, profile) {
      cover(
        @outcomes,
        @attempts,
        ending.whole(),
        end_after(finished, earlier.start_of(count, ending, otherwise, profile), profile),
        profile,
      )
    }
  }
}

// Before the loop in `Draft.after`.
proof fn Draft.covers_none(self, draft: Draft, noted: Stroke, otherwise: Draft, profile: Profile) {
  require draft.outcomes == @outcomes, draft.attempts.is_empty()
  claim draft.covers_first(0, none, self, noted, otherwise, profile)

  prove every ending: Ending {
    if @can_read(ending, noted, otherwise, profile) {
      cover(
        draft.outcomes,
        draft.attempts,
        ending.whole(),
        @start_of(0, ending, otherwise, profile),
        profile,
      )
    }
  } by {
    stays_decided(
      @outcomes,
      ending.place,
      place_after(@outcomes, ending.place, profile),
      [ending.real],
      :paused(0),
      profile,
    )
  }
}

// The attempt is the one at this position in that loop.
spec fn Draft.tries(self, at: Int, attempt: Attempt, otherwise: Draft, profile: Profile) -> Bool {
  @attempts.get(at) == attempt
    or (at == @attempts.size
      and attempt.strokes == 0
      and profile.modes.get(@fallback_mode) == attempt.candidates
      and attempt.fallback == otherwise.outcomes)
}

// Each attempt in that loop goes on to span the strokes up to the next one.
proof fn Draft.attempt_goes_on(
  self,
  at: Int,
  attempt: Attempt,
  ending: Ending,
  noted: Stroke,
  otherwise: Draft,
  profile: Profile,
) {
  require @can_read(ending, noted, otherwise, profile), attempt.after(profile, noted) returns _
  require @tries(at, attempt, otherwise, profile)

  spec to = @start_of(at + 1, ending, otherwise, profile)
  claim attempt.after(profile, noted).0.spans(
    @start_of(at, ending, otherwise, profile),
    end_after(attempt.after(profile, noted).1, to, profile),
    profile,
  )

  real = ending.real
  first = place_after(@outcomes, ending.place, profile)
  from = past(@attempts[..at], first, profile)
  lead_through(@attempts, at, first, cleared(@fallback_mode), profile)
  if at < @attempts.size {
    next = past(@attempts[..at + 1], first, profile)
    keeps_later(attempt.fallback[0], from, [real], :paused(0), profile)
    stays_decided(
      attempt.fallback[1..],
      just_ended(from).after(attempt.fallback[0], profile).place,
      next,
      [real],
      :paused(0),
      profile,
    )
  }

  attempt.goes_on(from, to, noted, real, profile)
}

// One turn of that loop.
proof fn Draft.covers_one_more(
  self,
  draft: Draft,
  at: Int,
  attempt: Attempt,
  noted: Stroke,
  otherwise: Draft,
  profile: Profile,
) {
  require draft.covers_first(at, none, self, noted, otherwise, profile)
  require @tries(at, attempt, otherwise, profile), attempt.after(profile, noted) returns _

  spec longer = attempt.after(profile, noted).0
  spec finished = attempt.after(profile, noted).1
  claim if draft.followed_by(longer) returns after {
    after.covers_first(at + 1, finished, self, noted, otherwise, profile)
  }

  if draft.followed_by(longer) returns after {
    prove every ending: Ending {
      if @can_read(ending, noted, otherwise, profile) {
        cover(
          after.outcomes,
          after.attempts,
          ending.whole(),
          end_after(finished, @start_of(at + 1, ending, otherwise, profile), profile),
          profile,
        )
      }
    } by {
      @attempt_goes_on(at, attempt, ending, noted, otherwise, profile)
      draft.covers_what_follows(
        longer,
        ending.whole(),
        @start_of(at, ending, otherwise, profile),
        end_after(finished, @start_of(at + 1, ending, otherwise, profile), profile),
        profile,
      )
    }
  }
}

// After that loop, if the stroke finished nothing.
proof fn Draft.covers_all(self, draft: Draft, noted: Stroke, otherwise: Draft, profile: Profile) {
  require draft.covers_first(@attempts.size + 1, none, self, noted, otherwise, profile)

  spec end = cleared(otherwise.fallback_mode)
  claim every ending: Ending {
    if @can_read(ending, noted, otherwise, profile) {
      cover(draft.outcomes, draft.attempts + otherwise.attempts, ending.whole(), end, profile)
    }
  } by {
    middle = @start_of(@attempts.size + 1, ending, otherwise, profile)
    lead_in_turn(
      draft.attempts,
      otherwise.attempts,
      place_after(draft.outcomes, ending.whole(), profile),
      middle,
      end,
      profile,
    )
  }
}

// What `Draft.after_single` needs, to be right about this ending.
spec fn Draft.can_read_single(self, ending: Ending, noted: Stroke, profile: Profile) -> Bool {
  @stands_for(ending.place, profile)
    and ending.real.parts.is_empty()
    and rounds_down(noted, ending.real.stroke)
    and are_blind_to(@attempts, @fallback_mode, lag_of(noted, ending.real.stroke), 0, profile)
}

// The parts of an open stroke are right once the last of them has ended.
proof fn Parts.end_is_right(
  self,
  elapsed: Millis,
  is_cut_short: Bool,
  mode: Text,
  real: Open,
  profile: Profile,
) {
  spec place = Place { mode, ended: apart(real.earlier) }
  spec lag = Lag { switches: @last, noted: elapsed, length: real.stroke.length }
  spec last = real.last_part(is_cut_short)

  require @earlier.stands_for(place, profile), real.last == @last, elapsed <= real.stroke.length
  require are_blind_to(@earlier.attempts, @earlier.fallback_mode, lag, 0, profile)
  require @ended(profile, elapsed, is_cut_short) returns _

  claim @ended(profile, elapsed, is_cut_short)
    .stands_for(Place { mode, ended: apart(real.earlier + [last]) }, profile)

  ending = Ending { place, real: Ended { stroke: last, parts: [], stages: [] } }
  prove @earlier.can_read_single(
    ending,
    Stroke { switches: @last, length: elapsed, is_cut_short },
    profile,
  )
  prove ending.whole() == Place { mode, ended: apart(real.earlier + [last]) }
}
