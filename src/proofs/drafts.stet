// Why a Draft is still right with one more stroke, and so why a combination's parts are.
part of reading

proof fn lead_in_turn(
  first: [Attempt],
  second: [Attempt],
  from: Place,
  middle: Place,
  to: Place,
  profile: Profile,
) {
  require lead_to(first, from, middle, profile), lead_to(second, middle, to, profile)
  claim lead_to(first + second, from, to, profile)

  if first.first() is some(attempt) {
    lead_in_turn(
      first[1..],
      second,
      place_after(attempt.fallback, from, profile),
      middle,
      to,
      profile,
    )
  }
}

proof fn lead_through(attempts: [Attempt], at: Int, from: Place, to: Place, profile: Profile) {
  require lead_to(attempts, from, to, profile), 0 <= at <= attempts.size

  spec middle = past(attempts[..at], from, profile)
  claim lead_to(attempts[..at], from, middle, profile)
  claim if at == attempts.size {
    middle == to
  } else {
    not attempts[at].candidates.is_empty()
      and attempts[at].spans(middle, past(attempts[..at + 1], from, profile), profile)
  }

  if at > 0 {
    lead_through(
      attempts[1..],
      at - 1,
      place_after(attempts[0].fallback, from, profile),
      to,
      profile,
    )
  }
}

proof fn one_more_stroke(binding: Binding, place: Place, real: Ended, profile: Profile) {
  spec goes_on = step_to_come(binding, place, profile) is not none
    and fits(binding, place.ended.size, real.stroke, profile)
  spec is_kept = agrees(binding, place, profile) and fits_a_stage(binding, real.stages, profile)
  spec is_last = binding.gesture.size == place.ended.size + 1
  claim (step_to_come(binding, place.followed_by([real]), profile) is not none)
    == (goes_on and not is_last)
  claim has_ended(binding, place.followed_by([real]), profile)
    == (has_ended(binding, place, profile) or (is_last and (goes_on or is_kept)))
}

// Where a fallback leads, once a stroke may have finished a binding.
spec fn end_after(finished: BindingId?, otherwise: Place, profile: Profile) -> Place {
  if finished is some(id) and profile.bindings.get(Int(id)) is some(binding) {
    cleared(binding.mode_after())
  } else {
    otherwise
  }
}

// How many steps a candidate has to go after this stroke, or none if the stroke doesn't match.
spec fn Attempt.steps_left(self, id: BindingId, stroke: Stroke, profile: Profile) -> Int? {
  example = try profile.bindings.get(Int(try @candidates.first()))
  binding = try profile.bindings.get(Int(id))
  step = try binding.gesture.get(@strokes)
  counts = not stroke.is_cut_short
    or step.limit is none
    or only_taps(example.mode, stroke.switches, profile)
  if @candidates.has(id) and step.matches(stroke) and counts {
    binding.gesture.size - @strokes - 1
  } else {
    none
  }
}

// The noted stroke is the real one, with its length rounded down to a threshold.
spec fn rounds_down(noted: Stroke, real: Stroke) -> Bool {
  noted.switches == real.switches
    and noted.is_cut_short == real.is_cut_short
    and noted.length <= real.length
}

spec fn lag_of(noted: Stroke, real: Stroke) -> Lag {
  Lag { switches: noted.switches, noted: noted.length, length: real.length }
}

// A stroke has no more parts than switches, and fewer switches at each of its stages.
spec fn has_grown(real: Ended) -> Bool {
  real.parts.size <= real.stroke.switches.size
    and every stage in real.stages { stage.switches.size < real.stroke.switches.size }
}

// The code's test on a threshold agrees with the rule's test on the real length.
proof fn Attempt.reads_as_made(self, from: Place, noted: Stroke, real: Stroke, profile: Profile) {
  require @begins_at(from, profile)
  require rounds_down(noted, real), @is_blind_to(lag_of(noted, real), 0, profile)
  claim every id: BindingId {
    if profile.bindings.get(Int(id)) is some(binding) {
      (@steps_left(id, noted, profile) is not none)
        == (step_to_come(binding, from, profile) is not none
          and fits(binding, from.ended.size, real, profile))
    }
  }
}

// An attempt is still right with one more stroke, though it only knows its last threshold.
proof fn Attempt.goes_on(
  self,
  from: Place,
  to: Place,
  noted: Stroke,
  real: Ended,
  profile: Profile,
) {
  spec now = just_ended(from.followed_by([real]))

  require @begins_at(from, profile), @after(profile, noted) returns _
  require rounds_down(noted, real.stroke), @is_blind_to(lag_of(noted, real.stroke), 0, profile)
  require has_grown(real),
    @fallback.first() is some(first)
      and decides(@fallback[1..], now.after(first, profile), just_ended(to), profile)
      and (Attempt { ..self, fallback: [first] }.is_last_for(real.parts, real.stages, profile)
        or (@strokes > 0
          and @keeps_none(real.stages, profile)
          and is_longest(first, just_ended(from), profile)))

  claim @after(profile, noted).0
    .spans(now.place, end_after(@after(profile, noted).1, to, profile), profile)

  (longer, finished) = @after(profile, noted)
  @reads_as_made(from, noted, real.stroke, profile)
  prove every id: BindingId {
    longer.candidates.has(id)
      == (profile.bindings.get(Int(id)) is some(binding)
        and step_to_come(binding, now.place, profile) is not none)
  } by {
    if profile.bindings.get(Int(id)) is some(binding) {
      one_more_stroke(binding, from, real, profile)
    }
  }

  prove every id: BindingId, binding in profile.bindings {
    is_finished(binding, now, profile)
      == (has_ended(binding, from, profile)
        or @steps_left(id, noted, profile) == 0
        or @has_kept(id, real.stages, profile))
  }

  if finished is some(id) {
    prove is_longest(:fired(id), now, profile)
  } else {
    prove is_longest(@fallback[0], now, profile)
  }
}

proof fn Draft.covers_what_follows(
  self,
  attempt: Attempt,
  from: Place,
  middle: Place,
  to: Place,
  profile: Profile,
) {
  require cover(@outcomes, @attempts, from, middle, profile), attempt.spans(middle, to, profile)
  require @followed_by(attempt) returns _

  spec after = @followed_by(attempt)
  claim cover(after.outcomes, after.attempts, from, to, profile)

  first = place_after(@outcomes, from, profile)
  if not attempt.candidates.is_empty() {
    lead_in_turn(@attempts, [attempt], first, middle, to, profile)
    return
  }

  last = @attempts.last() else {
    decides_in_turn(
      @outcomes,
      attempt.fallback,
      just_ended(from),
      just_ended(middle),
      just_ended(to),
      profile,
    )
    return
  }

  at = @attempts.size - 1
  start = past(@attempts[..at], first, profile)
  lead_through(@attempts, at, first, middle, profile)
  lead_through(@attempts, at + 1, first, middle, profile)
  decides_in_turn(
    last.fallback[1..],
    attempt.fallback,
    just_ended(start).after(last.fallback[0], profile),
    just_ended(middle),
    just_ended(to),
    profile,
  )
  longer = after.attempts[at]
  lead_in_turn(@attempts[..at], [longer], first, start, to, profile)
}

// The strokes that a draft has, where its attempts leave off, and the stroke that has just ended.
spec data Ending { place: Place, base: Place, real: Ended }

// What's left once the last attempt has fallen back.
spec fn Ending.past(self, last: Attempt, profile: Profile) -> Place {
  place_after(last.fallback, @base.followed_by([@real]), profile)
}

spec fn Ending.whole(self) -> Place { @place.followed_by([@real]) }

// What `Draft.after` needs of its arguments, to be right about this ending.
spec fn Draft.can_read(
  self,
  ending: Ending,
  noted: Stroke,
  last: Attempt,
  rest: Draft,
  profile: Profile,
) -> Bool {
  opaque
  real = ending.real
  lag = lag_of(noted, real.stroke)
  cover(@outcomes, @attempts, ending.place, ending.base, profile)
    and has_grown(real)
    and rounds_down(noted, real.stroke)
    and (every attempt in @attempts {
      attempt.is_blind_to(lag, 0, profile) and attempt.keeps_none(real.stages, profile)
    })
    and last.begins_at(ending.base, profile)
    and last.is_blind_to(lag, 0, profile)
    and last.is_last_for(real.parts, real.stages, profile)
    and rest.stands_for(ending.past(last, profile), profile)
}

// Where an attempt begins, counting the last one. Past that, it's where those for the parts begin.
spec fn Draft.start_of(
  self,
  at: Int,
  ending: Ending,
  last: Attempt,
  rest: Draft,
  profile: Profile,
) -> Place {
  if not (0 <= at <= @attempts.size) {
    return place_after(rest.outcomes, ending.past(last, profile), profile)
  }

  past(@attempts[..at], place_after(@outcomes, ending.place, profile), profile)
    .followed_by([ending.real])
}

// The draft accounts for the earlier one's first few attempts, with one more stroke. If that
// finished a binding, it accounts for them all.
spec fn Draft.covers_first(
  self,
  count: Int,
  finished: BindingId?,
  earlier: Draft,
  noted: Stroke,
  last: Attempt,
  rest: Draft,
  profile: Profile,
) -> Bool {
  every ending: Ending {
    if earlier.can_read(ending, noted, last, rest, profile) {
      cover(
        @outcomes,
        @attempts,
        ending.whole(),
        end_after(finished, earlier.start_of(count, ending, last, rest, profile), profile),
        profile,
      )
    }
  }
}

// Before the loop in `Draft.after`.
proof fn Draft.covers_none(
  self,
  draft: Draft,
  noted: Stroke,
  last: Attempt,
  rest: Draft,
  profile: Profile,
) {
  require draft.outcomes == @outcomes, draft.attempts.is_empty()
  claim draft.covers_first(0, none, self, noted, last, rest, profile)

  prove every ending: Ending {
    if @can_read(ending, noted, last, rest, profile) {
      cover(
        draft.outcomes,
        draft.attempts,
        ending.whole(),
        @start_of(0, ending, last, rest, profile),
        profile,
      )
    }
  } by {
    stays_decided(
      @outcomes,
      ending.place,
      place_after(@outcomes, ending.place, profile),
      [ending.real],
      :paused(0),
      profile,
    )
  }
}

// The attempt is the one at this position in that loop.
spec fn Draft.tries(self, at: Int, attempt: Attempt, last: Attempt, rest: Draft) -> Bool {
  @attempts.get(at) == attempt
    or (at == @attempts.size
      and attempt.strokes == last.strokes
      and attempt.candidates == last.candidates
      and attempt.fallback == last.fallback + rest.outcomes)
}

// Each attempt in that loop goes on to span the strokes up to the next one.
proof fn Draft.attempt_goes_on(
  self,
  at: Int,
  attempt: Attempt,
  ending: Ending,
  noted: Stroke,
  last: Attempt,
  rest: Draft,
  profile: Profile,
) {
  require @can_read(ending, noted, last, rest, profile), attempt.after(profile, noted) returns _
  require @tries(at, attempt, last, rest)

  spec to = @start_of(at + 1, ending, last, rest, profile)
  claim attempt.after(profile, noted).0.spans(
    @start_of(at, ending, last, rest, profile),
    end_after(attempt.after(profile, noted).1, to, profile),
    profile,
  )

  real = ending.real
  first = place_after(@outcomes, ending.place, profile)
  from = past(@attempts[..at], first, profile)
  lead_through(@attempts, at, first, ending.base, profile)
  if at < @attempts.size {
    next = past(@attempts[..at + 1], first, profile)
    keeps_later(attempt.fallback[0], from, [real], :paused(0), profile)
    stays_decided(
      attempt.fallback[1..],
      just_ended(from).after(attempt.fallback[0], profile).place,
      next,
      [real],
      :paused(0),
      profile,
    )
  }

  attempt.goes_on(from, to, noted, real, profile)
}

// One turn of that loop.
proof fn Draft.covers_one_more(
  self,
  draft: Draft,
  at: Int,
  attempt: Attempt,
  noted: Stroke,
  last: Attempt,
  rest: Draft,
  profile: Profile,
) {
  require draft.covers_first(at, none, self, noted, last, rest, profile)
  require @tries(at, attempt, last, rest), attempt.after(profile, noted) returns _

  spec longer = attempt.after(profile, noted).0
  spec finished = attempt.after(profile, noted).1
  claim if draft.followed_by(longer) returns after {
    after.covers_first(at + 1, finished, self, noted, last, rest, profile)
  }

  if draft.followed_by(longer) returns after {
    prove every ending: Ending {
      if @can_read(ending, noted, last, rest, profile) {
        cover(
          after.outcomes,
          after.attempts,
          ending.whole(),
          end_after(finished, @start_of(at + 1, ending, last, rest, profile), profile),
          profile,
        )
      }
    } by {
      @attempt_goes_on(at, attempt, ending, noted, last, rest, profile)
      draft.covers_what_follows(
        longer,
        ending.whole(),
        @start_of(at, ending, last, rest, profile),
        end_after(finished, @start_of(at + 1, ending, last, rest, profile), profile),
        profile,
      )
    }
  }
}

// After that loop, if the stroke finished nothing.
proof fn Draft.covers_all(
  self,
  draft: Draft,
  noted: Stroke,
  last: Attempt,
  rest: Draft,
  profile: Profile,
) {
  require draft.covers_first(@attempts.size + 1, none, self, noted, last, rest, profile)

  spec end = cleared(rest.fallback_mode)
  claim every ending: Ending {
    if @can_read(ending, noted, last, rest, profile) {
      cover(draft.outcomes, draft.attempts + rest.attempts, ending.whole(), end, profile)
    }
  } by {
    middle = @start_of(@attempts.size + 1, ending, last, rest, profile)
    lead_in_turn(
      draft.attempts,
      rest.attempts,
      place_after(draft.outcomes, ending.whole(), profile),
      middle,
      end,
      profile,
    )
  }
}

// What `Draft.after_single` needs, to be right about this ending.
spec fn Draft.can_read_single(self, ending: Ending, noted: Stroke, profile: Profile) -> Bool {
  @stands_for(ending.place, profile)
    and ending.base == cleared(@fallback_mode)
    and ending.real.parts.is_empty()
    and ending.real.stages.is_empty()
    and rounds_down(noted, ending.real.stroke)
    and @is_blind_to(lag_of(noted, ending.real.stroke), profile)
}

// The parts of an open stroke are right once the last of them has ended.
proof fn Parts.end_is_right(
  self,
  elapsed: Millis,
  is_cut_short: Bool,
  attempt: Attempt,
  mode: Text,
  real: Open,
  profile: Profile,
) {
  spec place = attempt.leaves(mode, real.earlier, profile)
  spec lag = Lag { switches: @last, noted: elapsed, length: real.stroke.length }
  spec last = real.last_part(is_cut_short)

  require @earlier.stands_for(place, profile), real.last == @last, elapsed <= real.stroke.length
  require @earlier.is_blind_to(lag, profile)
  require is_well_formed(real), attempt.is_last_for(real.earlier, real.stages, profile)
  require @ended(profile, elapsed, is_cut_short) returns _

  claim @ended(profile, elapsed, is_cut_short)
    .stands_for(attempt.leaves(mode, real.earlier + [last], profile), profile)

  ending = Ending {
    place,
    base: cleared(@earlier.fallback_mode),
    real: Ended { stroke: last, parts: [], stages: [] },
  }

  prove @earlier.can_read_single(
    ending,
    Stroke { switches: @last, length: elapsed, is_cut_short },
    profile,
  )
}

// A reading has what `Draft.after` needs, as its open stroke ends.
proof fn Reading.can_end(self, open: OpenStroke, released: Text?, play: Play, profile: Profile) {
  require @stands_for(play, profile), @open == open, @ended_parts(profile, open, released) returns _

  claim play.open() is some(real)
    and @attempts.last() is some(last)
    and Draft { attempts: @attempts[..@attempts.size - 1], fallback_mode: @fallback_mode }.can_read(
      Ending { place: play.place, base: @base(play.place, profile), real: real.ends(released) },
      Stroke { switches: open.switches, length: open.elapsed, is_cut_short: released is none },
      last,
      @ended_parts(profile, open, released),
      profile,
    )

  real = play.open() else return
  last = @attempts.last() else return
  ending = Ending { place: play.place, base: @base(play.place, profile), real: real.ends(released) }
  prove last.is_last_for(ending.real.parts, real.stages, profile)
  if @parts is some(parts) {
    is_cut_short = not (released is some(name) and parts.last.has(name))
    parts.end_is_right(open.elapsed, is_cut_short, last, @fallback_mode, real, profile)
    prove ending.past(last, profile) == last.leaves(@fallback_mode, ending.real.parts, profile)
  } else {
    prove ending.past(last, profile) == cleared(@fallback_mode)
  }
}
