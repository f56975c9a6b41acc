// Why a Reading is still right once a switch has joined its open stroke.
part of reading

// The attempt has this gesture that would stay finished if a switch joined now, or else has none.
spec fn Reading.finds(self, found: BindingId?, attempt: Attempt, profile: Profile) -> Bool {
  every play: Play {
    if @stands_for(play, profile) and play.open() is some(real) {
      if found is some(id) {
        attempt.has_kept(id, [real.cut_short()], profile)
      } else {
        attempt.keeps_none([real.cut_short()], profile)
      }
    }
  }
}

spec fn Reading.finds_none_in(self, attempts: [Attempt], profile: Profile) -> Bool {
  every attempt in attempts { @finds(none, attempt, profile) }
}

// The attempt is the one at this position, counting the last.
spec fn Reading.tries(self, at: Int, attempt: Attempt, profile: Profile) -> Bool {
  @attempts.get(at) == attempt
    or (at == @attempts.size
      and (@last_attempt(profile) returns _)
      and attempt == @last_attempt(profile))
}

proof fn Reading.attempt_is_right(self, at: Int, attempt: Attempt, play: Play, profile: Profile) {
  require @stands_for(play, profile), @tries(at, attempt, profile)

  spec from = past(@attempts[..at], play.place, profile)
  claim lead_to(@attempts[..at], play.place, from, profile) and attempt.begins_at(from, profile)
  claim if @open is some(open) and play.open() is some(real) {
    attempt.is_blind_to(open.lag(real.stroke.length), 0, profile)
  }

  lead_through(@attempts, at, play.place, @base(play.place, profile), profile)
}

proof fn Reading.keeps_what_fits(
  self,
  at: Int,
  attempt: Attempt,
  open: OpenStroke,
  profile: Profile,
) {
  require @open == open, @tries(at, attempt, profile)
  claim if attempt.keeps(profile, open) returns found { @finds(found, attempt, profile) }

  prove every play: Play {
    if @stands_for(play, profile) and play.open() is some(real) {
      attempt.begins_at(past(@attempts[..at], play.place, profile), profile)
        and attempt.is_blind_to(open.lag(real.stroke.length), 0, profile)
    }
  } by {
    @attempt_is_right(at, attempt, play, profile)
  }
}

proof fn one_more_stage(stages: [Stroke], stage: Stroke, profile: Profile) {
  claim every binding in profile.bindings {
    fits_a_stage(binding, stages + [stage], profile)
      == (fits_a_stage(binding, stages, profile) or fits_a_stage(binding, [stage], profile))
  }
}

// The reading's open stroke is the earlier one's, which this switch has just joined.
spec fn Reading.widens(self, earlier: Reading, name: Text) -> Bool {
  @open is some(open)
    and earlier.open is some(narrow)
    and open.elapsed == 0
    and open.switches.size == narrow.switches.size + 1
    and every other: Text {
      open.switches.has(other) == (narrow.switches.has(other) or other == name)
    }
}

// The reading follows the play, once this switch has joined its open stroke.
spec fn Reading.follows_joined(self, name: Text, play: Play, profile: Profile) -> Bool {
  @open is some(open)
    and play.open() is some(real)
    and @follows(
      Play { place: play.place, now: :down(real.joined_by(name, open.switches)) },
      profile,
    )
}

// The reading follows the earlier one's plays, once this switch has joined their open stroke.
spec fn Reading.joins(self, earlier: Reading, name: Text, profile: Profile) -> Bool {
  @widens(earlier, name) and every play: Play {
    if earlier.stands_for(play, profile) { @follows_joined(name, play, profile) }
  }
}

// The attempt at this position is the first with a gesture that stays finished.
proof fn Reading.keeping_is_right(
  self,
  at: Int,
  attempt: Attempt,
  id: BindingId,
  name: Text,
  grown: Reading,
  profile: Profile,
) {
  require @tries(at, attempt, profile), @finds_none_in(@attempts[..at], profile)
  require @finds(id, attempt, profile)
  require grown.widens(self, name), grown.attempts == @attempts[..at]
  require profile.bindings.get(Int(id)) is some(binding)
    and grown.fallback_mode == binding.mode
    and grown.parts == Parts {
      earlier: Draft { fallback_mode: binding.mode_after() },
      last: [name],
      kept: Attempt { ..attempt, fallback: [:fired(id)] },
    }

  claim every play: Play {
    if @stands_for(play, profile) { grown.follows_joined(name, play, profile) }
  } by {
    @attempt_is_right(at, attempt, play, profile)
    if play.open() is some(real) and grown.parts is some(parts) and parts.kept is some(kept) {
      stages = real.stages + [real.cut_short()]
      one_more_stage(real.stages, real.cut_short(), profile)
      prove width(profile.bindings[id]) == real.earlier.size + 1
      prove kept.keeps_widest(stages, profile)
      prove grown.keeps_right(grown.base(play.place, profile), stages, profile)
    }
  }
}

// No gesture would be finished, so there's just one more part.
proof fn Reading.parting_is_right(
  self,
  open: OpenStroke,
  parts: Parts,
  name: Text,
  grown: Reading,
  profile: Profile,
) {
  require @open == open, @last_attempt(profile) returns _
  require @finds_none_in(@attempts + [@last_attempt(profile)], profile)
  require parts
    == (@parts else Parts { earlier: Draft { fallback_mode: @fallback_mode }, last: open.switches })
  require parts.ended(profile, open.elapsed, true) returns _
  require grown.widens(self, name),
    grown.attempts == @attempts,
    grown.fallback_mode == @fallback_mode
  require grown.parts
    == Parts { earlier: parts.ended(profile, open.elapsed, true), last: [name], kept: parts.kept }

  claim every play: Play {
    if @stands_for(play, profile) { grown.follows_joined(name, play, profile) }
  } by {
    if play.open() is some(real) {
      one_more_stage(real.stages, real.cut_short(), profile)
      parts.end_is_right(open.elapsed, true, @fallback_mode, real, profile)
      prove @last_attempt(profile).keeps_none([real.cut_short()], profile)
      prove grown.keeps_right(
        grown.base(play.place, profile),
        real.stages + [real.cut_short()],
        profile,
      )
    }
  }
}
