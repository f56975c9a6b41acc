// Which plays a Reading stands for. Its claims say that each input takes it from one to the next.
part of reading

// All of the strokes have been decided.
pub spec fn cleared(mode: Text) -> Place { Place { mode, ended: [] } }

// The outcomes are due, and take one play to the other.
spec fn decides(outcomes: [Outcome], from: Play, to: Play, profile: Profile) -> Bool {
  are_due(outcomes, from, profile) and from.after_all(outcomes, profile) == to
}

spec fn place_after(outcomes: [Outcome], from: Place, profile: Profile) -> Place {
  just_ended(from).after_all(outcomes, profile).place
}

// The candidates are just the bindings that the place's strokes are the start of.
spec fn Attempt.begins_at(self, place: Place, profile: Profile) -> Bool {
  place.ended.size == @strokes and every id: BindingId {
    @candidates.has(id)
      == (profile.bindings.get(Int(id)) is some(binding)
        and step_to_come(binding, place, profile) is not none)
  }
}

// The fallback has the longest gesture that has ended, and then what's due after that.
spec fn Attempt.falls_back(self, from: Place, to: Place, profile: Profile) -> Bool {
  first = @fallback.first() else return false
  is_longest(first, just_ended(from), profile)
    and decides(@fallback[1..], just_ended(from).after(first, profile), just_ended(to), profile)
}

spec fn Attempt.spans(self, from: Place, to: Place, profile: Profile) -> Bool {
  opaque

  claim if result { to == place_after(@fallback, from, profile) }

  @strokes > 0 and @begins_at(from, profile) and @falls_back(from, to, profile)
}

// Each attempt falls back to the place where the next one begins.
spec fn lead_to(attempts: [Attempt], from: Place, to: Place, profile: Profile) -> Bool {
  first = attempts.first() else return from == to
  next = place_after(first.fallback, from, profile)
  not first.candidates.is_empty()
    and first.spans(from, next, profile)
    and lead_to(attempts[1..], next, to, profile)
}

// The outcomes and then the attempts account for the strokes between two places.
spec fn cover(
  outcomes: [Outcome],
  attempts: [Attempt],
  from: Place,
  to: Place,
  profile: Profile,
) -> Bool {
  opaque
  middle = place_after(outcomes, from, profile)
  decides(outcomes, just_ended(from), just_ended(middle), profile)
    and lead_to(attempts, middle, to, profile)
}

spec fn Draft.stands_for(self, place: Place, profile: Profile) -> Bool {
  cover(@outcomes, @attempts, place, cleared(@fallback_mode), profile)
}

// The candidate was finished before a switch joined the stroke that has these stages.
spec fn Attempt.has_kept(self, id: BindingId, stages: [Stroke], profile: Profile) -> Bool {
  @candidates.has(id)
    and profile.bindings.get(Int(id)) is some(binding)
    and binding.gesture.size == @strokes + 1
    and fits_a_stage(binding, stages, profile)
}

spec fn Attempt.keeps_none(self, stages: [Stroke], profile: Profile) -> Bool {
  every id: BindingId { not @has_kept(id, stages, profile) }
}

// The binding that the fallback fires, if it does nothing else.
spec fn Attempt.kept_binding(self, profile: Profile) -> Binding? {
  if @fallback is [:fired(id)] { profile.bindings.get(Int(id)) } else { none }
}

// The fallback is the candidate that was finished with the most switches.
spec fn Attempt.keeps_widest(self, stages: [Stroke], profile: Profile) -> Bool {
  @fallback is [:fired(id)] and @has_kept(id, stages, profile) and every other: BindingId {
    if @has_kept(other, stages, profile) {
      width(profile.bindings[other]) <= width(profile.bindings[id])
    }
  }
}

// Where the attempt after these begins.
spec fn past(attempts: [Attempt], from: Place, profile: Profile) -> Place {
  first = attempts.first() else return from
  past(attempts[1..], place_after(first.fallback, from, profile), profile)
}

// Where the last attempt begins.
spec fn Reading.base(self, place: Place, profile: Profile) -> Place {
  past(@attempts[..max(@attempts.size - 1, 0)], place, profile)
}

// Those of a combination's parts that the last attempt's fallback leaves, in the mode that reads
// them.
spec fn Attempt.leaves(self, mode: Text, parts: [Stroke], profile: Profile) -> Place {
  if @kept_binding(profile) is some(binding) {
    Place { mode: binding.mode_after(), ended: apart(parts[min(width(binding), parts.size)..]) }
  } else {
    Place { mode, ended: apart(parts) }
  }
}

// The fallback is what becomes of a stroke with these parts and stages, if no gesture takes it
// whole.
spec fn Attempt.is_last_for(self, parts: [Stroke], stages: [Stroke], profile: Profile) -> Bool {
  match @fallback {
    [:fired(_)] => @keeps_widest(stages, profile)
    [:unmatched] => @strokes == 0 and parts.is_empty() and @keeps_none(stages, profile)
    [:fell_through] => @strokes == 0 and not parts.is_empty() and @keeps_none(stages, profile)
    else => false
  }
}

// The attempts lead to the last, which decides the open stroke. No other has a gesture that stays
// finished.
spec fn Reading.leads_to_open(self, place: Place, real: Open, profile: Profile) -> Bool {
  last = @attempts.last() else return false
  earlier = @attempts[..@attempts.size - 1]
  base = @base(place, profile)
  lead_to(earlier, place, base, profile)
    and (every attempt in earlier { attempt.keeps_none(real.stages, profile) })
    and base.mode == @fallback_mode
    and last.begins_at(base, profile)
    and last.is_last_for(real.earlier, real.stages, profile)
}

// The stroke has grown one switch at a time.
spec fn is_well_formed(real: Open) -> Bool {
  real.last.size == 1
    and real.stroke.switches.size == real.earlier.size + 1
    and every stage in real.stages { stage.switches.size <= real.earlier.size }
}

// The reading has taken in the play's strokes, though time may have passed since.
pub spec fn Reading.follows(self, play: Play, profile: Profile) -> Bool {
  real = play.open() else return @open is none
    and @parts is none
    and lead_to(@attempts, play.place, cleared(@fallback_mode), profile)
  if @open?.switches != real.stroke.switches or not is_well_formed(real) { return false }
  if not @leads_to_open(play.place, real, profile) { return false }
  parts = @parts
    else return real.earlier.is_empty()
      and real.stages.is_empty()
      and real.last == real.stroke.switches
  not real.earlier.is_empty()
    and real.last == parts.last
    and @attempts.last() is some(last)
    and parts.earlier.stands_for(last.leaves(@fallback_mode, real.earlier, profile), profile)
}

// What the table's clock shows in this play.
pub spec fn Reading.clock(self, play: Play) -> Int {
  match play.now {
    :paused(pause) => pause
    :down(real) | :may_join(real, _) => real.stroke.length - (@open?.elapsed else 0)
  }
}

// These switches have been down for `length`, and a reading has only noted the last threshold.
spec data Lag { switches: Switches, noted: Int, length: Int }

spec fn OpenStroke.lag(self, length: Int) -> Lag {
  Lag { switches: @switches, noted: @elapsed, length }
}

// The stroke has passed none of the step's times since it was noted.
spec fn Lag.is_harmless(self, step: Step, together: Int) -> Bool {
  is_smaller = @switches.size < step.switches.size
    and every name in @switches { step.switches.has(name) }
  not (is_smaller and @noted < together <= @length)
    and (step.switches != @switches
      or (not (@noted < step.shortest <= @length)
        and not (step.limit is some(limit) and @noted < limit <= @length)))
}

spec fn Attempt.is_blind_to(self, lag: Lag, together: Int, profile: Profile) -> Bool {
  every id in @candidates {
    if profile.bindings.get(Int(id)) is some(binding)
        and binding.gesture.get(@strokes) is some(step) {
      lag.is_harmless(step, together)
    }
  }
}

// The lag makes no difference to the draft's attempts, or to a new one after them.
spec fn Draft.is_blind_to(self, lag: Lag, profile: Profile) -> Bool {
  (every attempt in @attempts { attempt.is_blind_to(lag, 0, profile) })
    and every binding in profile.bindings {
      binding.mode != @fallback_mode or lag.is_harmless(binding.gesture[0], 0)
    }
}

// Neither the open stroke nor its last part would be read differently at this length.
spec fn Reading.is_blind_to(self, open: OpenStroke, length: Int, profile: Profile) -> Bool {
  (every attempt in @attempts {
    attempt.is_blind_to(open.lag(length), profile.timing.together, profile)
  })
    and if @parts is some(parts) {
      parts.earlier.is_blind_to(Lag { switches: parts.last, noted: open.elapsed, length }, profile)
    } else {
      true
    }
}

// The reading follows the play, and the time that has passed since makes no difference to it.
pub spec fn Reading.stands_for(self, play: Play, profile: Profile) -> Bool {
  if not @follows(play, profile) or @clock(play) < 0 { return false }
  open = @open else return @is_at_rest() or @clock(play) < profile.timing.gap
  play.open() is some(real) and @is_blind_to(open, real.stroke.length, profile)
}

// Rule 1: for as long as the reading lasts, some binding could still match.
pub spec fn Reading.has_cause_to_wait(self, profile: Profile) -> Bool {
  opaque
  every play: Play {
    if @stands_for(play, profile) and play.now is not :may_join(_, _) { must_wait(play, profile) }
  }
}

// All that's due has been decided, and the clock starts again.
pub spec fn Reading.is_ready(self, play: Play, profile: Profile) -> Bool {
  @stands_for(play, profile)
    and (@is_at_rest() or (@clock(play) == 0 and @has_cause_to_wait(profile)))
}

// What an input has to do: decide all that is due and nothing else, and keep the other strokes.
pub spec fn Advance.is_right(self, play: Play, profile: Profile) -> Bool {
  opaque
  are_due(@outcomes, play, profile) and @next.is_ready(play.after_all(@outcomes, profile), profile)
}

// The switch joins the open stroke if a binding asks for that once the way is clear, and otherwise
// follows it.
pub spec fn Advance.is_right_after(
  self,
  clearance: Clearance,
  play: Play,
  profile: Profile,
) -> Bool {
  :may_join(open, name) = play.now else return false
  clear = play.after_all(clearance.outcomes, profile)
  if not must_wait(clear, profile) { return @is_right(play.pressed(name), profile) }

  grown = Play { place: clear.place, now: :down(open.joined_by(name, clearance.switches)) }
  clearance.outcomes.is_prefix_of(@outcomes)
    and Advance { outcomes: @outcomes[clearance.outcomes.size..], next: @next }.is_right(
      grown, profile,
    )
}

pub spec fn Advance.is_right_for_down(self, name: Text, play: Play, profile: Profile) -> Bool {
  open = play.open() else return @is_right(play.pressed(name), profile)
  at_down = Play { place: play.place, now: :may_join(open, name) }
  any clearance: Clearance {
    clearance.clears_way(at_down, profile) and @is_right_after(clearance, at_down, profile)
  }
}
