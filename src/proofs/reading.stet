// Why a Reading keeps rules 1 and 2.
part of reading

proof fn decides_in_turn(
  first: [Outcome],
  second: [Outcome],
  from: Place,
  middle: Place,
  to: Place,
  play: Play,
  profile: Profile,
) {
  require decides(first, from, middle, play, profile), decides(second, middle, to, play, profile)
  claim decides(first + second, from, to, play, profile)

  if first.first() is some(outcome) {
    decides_in_turn(first[1..], second, from.after(outcome, profile), middle, to, play, profile)
  }
}

// Where no binding is under way, later strokes change nothing.
proof fn stays_decided(
  outcomes: [Outcome],
  from: Place,
  to: Place,
  ended: [Stroke],
  later: Play,
  profile: Profile,
) {
  require decides(outcomes, from, to, just_ended(ended), profile), ended.is_prefix_of(later.ended)
  claim decides(outcomes, from, to, later, profile)

  if outcomes.first() is some(first) {
    stays_decided(outcomes[1..], from.after(first, profile), to, ended, later, profile)
  }
}

// Once an attempt has nothing to wait for, its fallback is just what the rules decide.
proof fn Attempt.fallback_is_due(self, from: Place, to: Place, play: Play, profile: Profile) {
  require @spans(from, to, play.ended, profile), not must_wait(from, play, profile)
  require every binding in profile.bindings { not is_held(binding, from, play, profile) }
  claim decides(@fallback, from, to, play, profile)

  stays_decided(@fallback[1..], from.after(@fallback[0], profile), to, play.ended, play, profile)
}

// The front attempt reads the open stroke as the rules read the real one.
proof fn Reading.front_is_right(self, play: Play, profile: Profile) {
  require @stands_for(play, profile), not @is_at_rest(), @front(profile) returns _
  claim @front(profile).begins_at(@place(play, profile), play.ended, profile)
  claim if @open is some(open) and play.open() is some(stroke) {
    open.is_like_at(stroke.length, @place(play, profile), play.ended, profile)
  }
}

// The code's test on a threshold agrees with the rule's test on the real length.
proof fn Attempt.awaits_what_could_match(
  self,
  id: BindingId,
  open: OpenStroke,
  place: Place,
  play: Play,
  profile: Profile,
) {
  require @begins_at(place, play.ended, profile), @candidates.has(id)
  require play.now is :down(stroke)
    and stroke.switches == open.switches
    and stroke.length >= open.elapsed
    and open.is_like_at(stroke.length, place, play.ended, profile)
  claim @awaits(profile, id, open) returns _
  claim @awaits(profile, id, open) == could_still_match(profile.bindings[id], place, play, profile)
}

proof fn Advance.giving_up_is_due(self, from: Place, play: Play, profile: Profile) {
  require @is_due(from, play, profile), @next.open is not none
  require not must_wait(@next.place(play, profile), play, profile)
  require @give_up(profile) returns _
  claim @give_up(profile).is_due(from, play, profile)

  place = @next.place(play, profile)
  after = @give_up(profile)
  to = after.next.place(play, profile)
  front = @next.front(profile)
  @next.front_is_right(play, profile)
  added = after.outcomes[@outcomes.size..]
  prove after.outcomes == @outcomes + added
  if @next.open is some(open)
      and front.candidates.first_where(id => front.is_finished_by(profile, id, open)) is none {
    prove every at, binding in profile.bindings { not is_held(binding, place, play, profile) }

    if not @next.attempts.is_empty() {
      front.fallback_is_due(place, to, play, profile)
      prove after.next.follows(play, profile)
      prove after.next.stands_for(play, profile)
    }
  }

  decides_in_turn(@outcomes, added, from, place, to, play, profile)
}

// At the end of the gap, every attempt falls back in turn.
proof fn gap_ends_all(attempts: [Attempt], end: Place, play: Play, profile: Profile) {
  require lead_to(attempts, end, play.ended, profile), play.now == :paused(profile.timing.gap)
  claim decides(
    attempts.flat_map(attempt => attempt.fallback),
    place_of(attempts, 0, end, play.ended, profile),
    end,
    play,
    profile,
  )

  if attempts.first() is some(first) {
    from = first.place(play.ended, profile)
    middle = place_of(attempts, 1, end, play.ended, profile)
    first.fallback_is_due(from, middle, play, profile)
    gap_ends_all(attempts[1..], end, play, profile)
    decides_in_turn(
      first.fallback,
      attempts[1..].flat_map(attempt => attempt.fallback),
      from,
      middle,
      end,
      play,
      profile,
    )
  }
}

// The attempt can't tell the open stroke from one of this length.
spec fn Attempt.is_blind_to(
  self,
  open: OpenStroke,
  length: Int,
  together: Millis,
  profile: Profile,
) -> Bool {
  every id in @candidates {
    if profile.bindings.get(Int(id)) is some(binding)
        and binding.gesture.get(@strokes) is some(step) {
      open.is_like(length, step, together)
    }
  }
}

// Whatever play the earlier advance was right about, so is this one.
spec fn Advance.carries_on(self, earlier: Advance, profile: Profile) -> Bool {
  every from: Place {
    every play: Play {
      if earlier.is_due(from, play, profile) and play.now is not :interrupted(_, _) {
        @is_due(from, play, profile)
      }
    }
  }
}

// It carries on from the earlier advance, and leaves nothing that is due.
spec fn Advance.settles(self, earlier: Advance, profile: Profile) -> Bool {
  @carries_on(earlier, profile)
    and (@next.is_at_rest()
      or (@next.open == earlier.next.open and @next.has_cause_to_wait(profile)))
}

proof fn Advance.giving_up_carries_on(self, profile: Profile) {
  require not @next.is_at_rest(),
    @next.awaited(profile) returns _,
    @next.awaited(profile).is_empty()
  claim if @give_up(profile) returns after { after.carries_on(self, profile) }

  if @give_up(profile) returns after {
    prove every from: Place {
      every play: Play {
        if @is_due(from, play, profile) and play.now is not :interrupted(_, _) {
          after.is_due(from, play, profile)
        }
      }
    } by {
      @giving_up_is_due(from, play, profile)
    }
  }
}

proof fn Reading.waits_for_what_it_awaits(self, profile: Profile) {
  require not @is_at_rest(), @awaited(profile) returns _, not @awaited(profile).is_empty()
  claim @has_cause_to_wait(profile)
}

proof fn Reading.gap_decides_all(self, profile: Profile) {
  require @open is none, not @is_at_rest()
  claim every play: Play {
    if @follows(play, profile) and @clock(play) == profile.timing.gap {
      decides(
        @attempts.flat_map(attempt => attempt.fallback),
        @place(play, profile),
        @end(play.ended),
        play,
        profile,
      )
    }
  } by {
    gap_ends_all(@attempts, @end(play.ended), play, profile)
  }
}

proof fn one_more_stroke(
  binding: Binding,
  place: Place,
  ended: [Stroke],
  stroke: Stroke,
  profile: Profile,
) {
  require 0 <= place.at <= ended.size

  spec goes_on = step_to_come(binding, place, ended, profile) is not none
    and fits(binding, ended.size - place.at, stroke, profile)
  spec is_last = place.at + binding.gesture.size == ended.size + 1
  claim (step_to_come(binding, place, ended + [stroke], profile) is not none)
    == (goes_on and not is_last)
  claim has_ended(binding, place, ended + [stroke], profile)
    == (has_ended(binding, place, ended, profile) or (goes_on and is_last))
}

// Where a fallback leads, once a stroke may have finished a binding.
spec fn end_after(
  finished: BindingId?,
  otherwise: Place,
  ended: [Stroke],
  profile: Profile,
) -> Place {
  if finished is some(id) and profile.bindings.get(Int(id)) is some(binding) {
    Place { mode: binding.mode_after(), at: ended.size + 1 }
  } else {
    otherwise
  }
}

// How many steps a candidate has to go after this stroke, or none if the stroke doesn't match.
spec fn Attempt.steps_left(self, id: BindingId, stroke: Stroke, profile: Profile) -> Int? {
  binding = try profile.bindings.get(Int(id))
  step = try binding.gesture.get(@strokes)
  counts = not stroke.is_cut_short
    or (@strokes == binding.gesture.size - 1 and step.limit is none)
    or only_taps(@place([], profile).mode, stroke.switches, profile)
  if @candidates.has(id) and step.matches(stroke) and counts {
    binding.gesture.size - @strokes - 1
  } else {
    none
  }
}

// An attempt is still right with one more stroke, though it only knows its last threshold.
proof fn Attempt.goes_on(
  self,
  from: Place,
  to: Place,
  ended: [Stroke],
  open: OpenStroke,
  stroke: Stroke,
  profile: Profile,
) {
  spec noted = Stroke { ..stroke, length: open.elapsed }

  require @begins_at(from, ended, profile), @after(profile, noted) returns _
  require @falls_back(from, to, ended, profile)
    or (@strokes == 0
      and @fallback == [:unmatched]
      and to == Place { mode: from.mode, at: ended.size + 1 })
  require stroke.switches == open.switches, stroke.length >= open.elapsed
  require open.is_like_at(stroke.length, from, ended, profile)

  claim @after(profile, noted).0
    .spans(from, end_after(@after(profile, noted).1, to, ended, profile), ended + [stroke], profile)

  (longer, finished) = @after(profile, noted)
  now = just_ended(ended + [stroke])

  prove every id: BindingId {
    longer.candidates.has(id)
      == (profile.bindings.get(Int(id)) is some(binding)
        and step_to_come(binding, from, now.ended, profile) is not none)
  } by {
    if profile.bindings.get(Int(id)) is some(binding) {
      one_more_stroke(binding, from, ended, stroke, profile)
    }
  }

  if finished is none and @falls_back(from, to, ended, profile) {
    stays_decided(@fallback[1..], from.after(@fallback[0], profile), to, ended, now, profile)
  }
}

// The advance is due for the reading's plays, as this switch interrupts them.
spec fn Advance.makes_way(self, reading: Reading, name: Text, profile: Profile) -> Bool {
  every play: Play {
    if reading.stands_for(play, profile) and play.now is :down(_) {
      @is_due(reading.place(play, profile), play.interrupted_by(name), profile)
    }
  }
}

proof fn Advance.giving_up_makes_way(self, reading: Reading, name: Text, profile: Profile) {
  require @makes_way(reading, name, profile)
  require @next.open is some(open)
    and (@next.asks_for(profile, open, name) returns _)
    and not @next.asks_for(profile, open, name)
  claim if @give_up(profile) returns after { after.makes_way(reading, name, profile) }

  if (@give_up(profile) returns after) and @next.open is some(open) {
    prove every play: Play {
      if reading.stands_for(play, profile) and play.now is :down(_) {
        after.is_due(reading.place(play, profile), play.interrupted_by(name), profile)
      }
    } by {
      @giving_up_is_due(reading.place(play, profile), play.interrupted_by(name), profile)
    }
  }
}
