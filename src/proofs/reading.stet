// Why a Reading keeps rules 1 and 2.
part of reading

proof fn decides_in_turn(
  first: [Outcome],
  second: [Outcome],
  from: Play,
  middle: Play,
  to: Play,
  profile: Profile,
) {
  require decides(first, from, middle, profile), decides(second, middle, to, profile)
  claim decides(first + second, from, to, profile)

  if first.first() is some(outcome) {
    decides_in_turn(first[1..], second, from.after(outcome, profile), middle, to, profile)
  }
}

// The play once he has gone on from this place.
spec fn later(place: Place, more: [Ended], now: Now) -> Play {
  Play { place: place.followed_by(more), now }
}

// An outcome for the ended strokes leaves later ones alone.
proof fn keeps_later(outcome: Outcome, from: Place, more: [Ended], now: Now, profile: Profile) {
  require is_longest(outcome, just_ended(from), profile), not from.ended.is_empty()

  spec next = just_ended(from).after(outcome, profile)
  claim next == just_ended(next.place)
  claim later(from, more, now).after(outcome, profile) == later(next.place, more, now)
}

proof fn stays_due(outcome: Outcome, from: Place, more: [Ended], now: Now, profile: Profile) {
  require is_due(outcome, just_ended(from), profile)
  claim is_due(outcome, later(from, more, now), profile)
}

// Where no binding is under way, later strokes change nothing.
proof fn stays_decided(
  outcomes: [Outcome],
  from: Place,
  to: Place,
  more: [Ended],
  now: Now,
  profile: Profile,
) {
  require decides(outcomes, just_ended(from), just_ended(to), profile)
  claim decides(outcomes, later(from, more, now), later(to, more, now), profile)

  if outcomes.first() is some(first) {
    keeps_later(first, from, more, now, profile)
    stays_due(first, from, more, now, profile)
    stays_decided(
      outcomes[1..],
      just_ended(from).after(first, profile).place,
      to,
      more,
      now,
      profile,
    )
  }
}

// Once an attempt has nothing to wait for, its fallback is just what the rules decide.
proof fn Attempt.fallback_is_due(self, play: Play, to: Place, profile: Profile) {
  require @spans(play.place, to, profile), not must_wait(play, profile)
  require play.now is not :may_join(_, _) or may_make_way(play, profile)
  require every binding in profile.bindings {
    not is_held(binding, play, profile) and not stays_finished(binding, play, profile)
  }

  claim decides(@fallback, play, Play { place: to, now: play.now }, profile)

  stays_decided(
    @fallback[1..],
    just_ended(play.place).after(@fallback[0], profile).place,
    to,
    [],
    play.now,
    profile,
  )
}

// The front attempt reads the open stroke as the rules read the real one.
proof fn Reading.front_is_right(self, play: Play, profile: Profile) {
  require @stands_for(play, profile), not @is_at_rest()
  claim @attempts[0].begins_at(play.place, profile)
  claim if play.place.ended.is_empty() { @attempts.size == 1 }

  claim if @open is not none and @attempts.size == 1 and @attempts[0].fallback is [:fired(id)] {
    stays_finished(profile.bindings[id], play, profile)
  } else {
    every binding in profile.bindings { not stays_finished(binding, play, profile) }
  }

  claim if @open is some(open) and play.open() is some(real) {
    @attempts[0].is_blind_to(open.lag(real.stroke.length), profile.timing.together, profile)
  }
}

// Any candidate's first steps have the same switches as the strokes that they match.
proof fn Attempt.counts_presses(self, place: Place, profile: Profile) {
  require @begins_at(place, profile), not @candidates.is_empty()

  spec steps = profile.bindings[@candidates[0]].gesture[..@strokes]
  claim steps.sum(step => step.switches.size) == place.ended.sum(each => each.stroke.switches.size)
}

// The reading only knows the last threshold, and that gives the same answer as the real length.
proof fn Reading.front_awaits_what_could_match(self, play: Play, profile: Profile) {
  require @stands_for(play, profile), not @is_at_rest(), play.now is not :may_join(_, _)

  spec front = @attempts[0]
  claim front.begins_at(play.place, profile)
  claim if @open is some(open) {
    every id in front.candidates {
      front.awaits(profile, id, open) == could_still_match(profile.bindings[id], play, profile)
    }
  }
}

// What he's doing just after a stroke has ended, as this switch went down or else by letting go.
spec fn just_after(pressed: Text?) -> Now {
  if pressed is some(name) {
    gesture_rules.alone(Stroke { switches: [name], length: 0 })
  } else {
    :paused(0)
  }
}

// A draft's outcomes are due whatever he's doing now, and its attempts have the other strokes.
proof fn Draft.is_due(self, play: Play, profile: Profile) {
  require @stands_for(play.place, profile)

  spec middle = place_after(@outcomes, play.place, profile)
  claim decides(@outcomes, play, Play { place: middle, now: play.now }, profile)
  claim lead_to(@attempts, middle, cleared(@fallback_mode), profile)

  stays_decided(@outcomes, play.place, middle, [], play.now, profile)
}

// The reading has the draft's attempts, and then a fresh one for a stroke of one switch.
spec fn Reading.goes_on_from(self, draft: Draft, profile: Profile) -> Bool {
  @parts is none
    and @fallback_mode == draft.fallback_mode
    and profile.modes.get(@fallback_mode) is some(candidates)
    and @attempts == draft.attempts + [Attempt { strokes: 0, candidates, fallback: [:unmatched] }]
}

proof fn Reading.fresh_attempt_is_right(self, draft: Draft, play: Play, profile: Profile) {
  require @goes_on_from(draft, profile)
  require lead_to(draft.attempts, play.place, cleared(@fallback_mode), profile)
  claim if play.open() is some(real) and real.earlier.is_empty() and real.stages.is_empty() {
    @leads_to_open(play.place, real, profile)
  }

  lead_through(draft.attempts, draft.attempts.size, play.place, cleared(@fallback_mode), profile)
}

// The outcomes are due, and the next reading has all the other strokes.
spec fn Advance.is_due(self, play: Play, profile: Profile) -> Bool {
  are_due(@outcomes, play, profile)
    and @next.stands_for(play.after_all(@outcomes, profile), profile)
}

// Time alone makes the open combination fall through, and its last part carries on.
proof fn Reading.parts_carry_on(
  self,
  open: OpenStroke,
  parts: Parts,
  next: Reading,
  play: Play,
  profile: Profile,
) {
  require @stands_for(play, profile), @clock(play) == 0, play.now is :down(_)
  require @attempts.size == 1, @open == open, @parts == parts
  require next.goes_on_from(parts.earlier, profile)
  require next.open == OpenStroke { switches: parts.last, elapsed: open.elapsed }

  spec fallen = play.after(@attempts[0].fallback[0], profile)
  spec to = fallen.after_all(parts.earlier.outcomes, profile)
  claim are_due(parts.earlier.outcomes, fallen, profile)
  claim next.stands_for(to, profile) and next.clock(to) == 0 and to.now is :down(_)

  real = play.open() else return
  prove fallen == Play {
    place: @attempts[0].leaves(@fallback_mode, real.earlier, profile),
    now: gesture_rules.alone(real.last_part(false)),
  }

  parts.earlier.is_due(fallen, profile)
  next.fresh_attempt_is_right(parts.earlier, to, profile)
}

proof fn Advance.giving_up_is_due(self, from: Play, profile: Profile) {
  spec play = from.after_all(@outcomes, profile)

  require @is_due(from, profile), @next.open is not none, not must_wait(play, profile)
  require may_make_way(play, profile) or (play.now is :down(_) and @next.clock(play) == 0)
  require @give_up(profile) returns _

  spec after = @give_up(profile)
  spec to = from.after_all(after.outcomes, profile)
  claim after.is_due(from, profile)
  claim if after.next.open is none {
    to.now == :paused(0) and to.place.ended.is_empty()
  } else {
    after.next.clock(to) == @next.clock(play)
      and if @next.attempts.size == 1 { to.now is :down(_) } else { to.now == play.now }
  }

  front = @next.attempts[0]
  @next.front_is_right(play, profile)
  open = @next.open else return
  if front.candidates.first_where(id => front.is_finished_by(profile, id, open)) is some(id) {
    prove is_held(profile.bindings[id], play, profile)
    prove is_due(:fired(id), play, profile)
    decides_in_turn(@outcomes, [:fired(id)], from, play, play.after(:fired(id), profile), profile)
    prove to == just_ended(cleared(after.next.fallback_mode))
    return
  }

  prove every binding in profile.bindings { not is_held(binding, play, profile) }
  if @next.attempts.size > 1 {
    place = place_after(front.fallback, play.place, profile)
    front.fallback_is_due(play, place, profile)
    decides_in_turn(@outcomes, front.fallback, from, play, Play { place, now: play.now }, profile)
    prove to == Play { place, now: play.now }
    prove after.next.follows(to, profile)
    prove after.next.stands_for(to, profile)
  } else if @next.parts is some(parts) {
    first = front.fallback[0]
    fallen = play.after(first, profile)
    @next.parts_carry_on(open, parts, after.next, play, profile)
    prove front.fallback == [first] and is_due(first, play, profile)
    decides_in_turn(@outcomes, [first], from, play, fallen, profile)
    decides_in_turn(
      @outcomes + [first],
      parts.earlier.outcomes,
      from,
      fallen,
      fallen.after_all(parts.earlier.outcomes, profile),
      profile,
    )
  } else {
    prove is_due(:unmatched, play, profile)
    decides_in_turn(@outcomes, [:unmatched], from, play, play.after(:unmatched, profile), profile)
    prove to == just_ended(cleared(after.next.fallback_mode))
  }
}

// The advance is due just as an input is read, though more may be.
spec fn Advance.is_under_way(self, play: Play, profile: Profile) -> Bool {
  opaque
  to = play.after_all(@outcomes, profile)
  @is_due(play, profile) and @next.clock(to) == 0 and to.now is not :may_join(_, _)
}

// Whatever play the earlier advance was right about, so is this one.
spec fn Advance.carries_on(self, earlier: Advance, profile: Profile) -> Bool {
  every play: Play {
    if earlier.is_under_way(play, profile) { @is_under_way(play, profile) }
  }
}

proof fn Advance.giving_up_carries_on(self, profile: Profile) {
  require not @next.is_at_rest(), @next.is_waiting(profile) returns _, not @next.is_waiting(profile)
  claim if @give_up(profile) returns after { after.carries_on(self, profile) }

  if @give_up(profile) returns after {
    prove every play: Play {
      if @is_under_way(play, profile) { after.is_under_way(play, profile) }
    } by {
      @giving_up_is_due(play, profile)
    }
  }
}

// No gesture can go on, since the gap has run out or a switch that nothing binds has gone down.
spec fn is_dead_end(now: Now, profile: Profile) -> Bool {
  now == :paused(profile.timing.gap)
    or (now is :down(open)
      and open.stages.is_empty()
      and is_unbound(open.stroke.switches[0], profile))
}

// At a dead end, every attempt falls back in turn.
proof fn all_fall_back(attempts: [Attempt], end: Place, play: Play, profile: Profile) {
  require lead_to(attempts, play.place, end, profile), is_dead_end(play.now, profile)

  spec to = Play { place: end, now: play.now }
  claim decides(attempts.flat_map(attempt => attempt.fallback), play, to, profile)

  if attempts.first() is some(first) {
    middle = Play { place: place_after(first.fallback, play.place, profile), now: play.now }
    first.fallback_is_due(play, middle.place, profile)
    all_fall_back(attempts[1..], end, middle, profile)
    decides_in_turn(
      first.fallback,
      attempts[1..].flat_map(attempt => attempt.fallback),
      play,
      middle,
      to,
      profile,
    )
  }
}

proof fn Reading.gap_decides_all(self, advance: Advance, profile: Profile) {
  require @open is none, advance.next == at_rest(@fallback_mode)
  require advance.outcomes == @attempts.flat_map(attempt => attempt.fallback)
  claim every play: Play {
    if @follows(play, profile) and @clock(play) == profile.timing.gap {
      advance.is_right(play, profile)
    }
  } by {
    all_fall_back(@attempts, cleared(@fallback_mode), play, profile)
  }
}

proof fn Draft.unbound_decides_all(self, outcomes: [Outcome], profile: Profile) {
  require outcomes == @outcomes + @attempts.flat_map(attempt => attempt.fallback)
  claim every play: Play {
    every name: Text {
      if @stands_for(play.stroke_ends(released: none), profile) and is_unbound(name, profile) {
        decide_all_before(outcomes, name, play, profile)
      }
    }
  } by {
    pressed = play.pressed(name)
    middle = Play { place: place_after(@outcomes, pressed.place, profile), now: pressed.now }
    end = Play { place: cleared(@fallback_mode), now: pressed.now }
    @is_due(pressed, profile)
    all_fall_back(@attempts, end.place, middle, profile)
    fallbacks = @attempts.flat_map(attempt => attempt.fallback)
    decides_in_turn(@outcomes, fallbacks, pressed, middle, end, profile)
  }
}

// The advance is due for the reading's plays, as this switch goes down in mid-stroke.
spec fn Advance.makes_way(self, reading: Reading, name: Text, profile: Profile) -> Bool {
  every play: Play {
    if reading.stands_for(play, profile) and play.now is :may_join(_, switch) and switch == name {
      @is_making_way(play, profile)
    }
  }
}

spec fn Advance.is_making_way(self, play: Play, profile: Profile) -> Bool {
  opaque
  to = play.after_all(@outcomes, profile)
  @is_due(play, profile)
    and if @next.open is none { to.place.ended.is_empty() } else { to.now == play.now }
}

proof fn Advance.giving_up_makes_way(self, reading: Reading, name: Text, profile: Profile) {
  require @makes_way(reading, name, profile), @next.attempts.size > 1
  require @next.open is some(open)
    and (@next.asks_for(profile, open, name) returns _)
    and not @next.asks_for(profile, open, name)
    and (@next.would_finish(profile, open) returns _)
    and not @next.would_finish(profile, open)
  claim if @give_up(profile) returns after { after.makes_way(reading, name, profile) }

  if @give_up(profile) returns after {
    prove every play: Play {
      if reading.stands_for(play, profile) and play.now is :may_join(_, switch) and switch == name {
        after.is_making_way(play, profile)
      }
    } by {
      @giving_up_is_due(play, profile)
    }
  }
}

// `joining` has cleared the way, and `rest` goes on from the stroke that has grown.
proof fn Reading.joining_is_right(
  self,
  name: Text,
  joining: Advance,
  grown: Reading,
  rest: Advance,
  whole: Advance,
  play: Play,
  profile: Profile,
) {
  require @stands_for(play, profile), play.now is :down(_), joining.makes_way(self, name, profile)
  require joining.next.open is some(open)
    and (joining.next.asks_for(profile, open, name) returns _)
    and joining.next.asks_for(profile, open, name)
  require grown.joins(joining.next, name, profile)
  require rest.settles(Advance { outcomes: [], next: grown }, profile)
  require whole.outcomes == joining.outcomes + rest.outcomes, whole.next == rest.next
  claim whole.is_right_for_down(name, play, profile)

  real = play.open() else return
  switches = grown.open?.switches else return
  at_down = Play { place: play.place, now: :may_join(real, name) }
  prove joining.is_making_way(at_down, profile)
  clear = at_down.after_all(joining.outcomes, profile)
  now = Play { place: clear.place, now: :down(real.joined_by(name, switches)) }
  grown.is_read_afresh(now, profile)

  // This is the clearance that the claim asks for.
  clearance = Clearance { outcomes: joining.outcomes, switches }
  prove clearance.clears_way(at_down, profile)
}

// With no lag, a reading stands for any play that it follows.
proof fn Reading.is_read_afresh(self, play: Play, profile: Profile) {
  require @follows(play, profile), @clock(play) == 0, play.now is not :may_join(_, _)
  claim Advance { outcomes: [], next: self }.is_under_way(play, profile)
}

// Whatever play the earlier advance was under way in, this one leaves nothing that is due.
spec fn Advance.settles(self, earlier: Advance, profile: Profile) -> Bool {
  every play: Play {
    if earlier.is_under_way(play, profile) { @is_right(play, profile) }
  }
}

// `joining` found no binding that asks for the switch to join.
proof fn Reading.following_is_right(
  self,
  name: Text,
  joining: Advance,
  whole: Advance,
  play: Play,
  profile: Profile,
) {
  require @stands_for(play, profile), joining.makes_way(self, name, profile)
  require if joining.next.open is some(open) {
    (joining.next.attempts.size <= 1
        or ((joining.next.would_finish(profile, open) returns _)
          and joining.next.would_finish(profile, open)))
      and (joining.next.asks_for(profile, open, name) returns _)
      and not joining.next.asks_for(profile, open, name)
  }

  require whole.is_right(play.pressed(name), profile)
  claim whole.is_right_for_down(name, play, profile)

  real = play.open() else return
  at_down = Play { place: play.place, now: :may_join(real, name) }
  prove @stands_for(at_down, profile)
  prove joining.is_making_way(at_down, profile)
  clear = at_down.after_all(joining.outcomes, profile)
  prove joining.next.stands_for(clear, profile)
  prove not must_wait(clear, profile)
  prove at_down.pressed(name) == play.pressed(name)

  // This is the clearance that the claim asks for.
  clearance = Clearance { outcomes: joining.outcomes, switches: [name] }
  prove clearance.clears_way(at_down, profile)
  prove whole.is_right_after(clearance, at_down, profile)
}
