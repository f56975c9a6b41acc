// Why a Reading is still right once a switch has joined its open stroke.
part of reading

// The attempt has this gesture that would stay finished if a switch joined now, or else has none.
spec fn Reading.finds(self, found: BindingId?, attempt: Attempt, profile: Profile) -> Bool {
  every play: Play {
    if @stands_for(play, profile) and play.open() is some(real) {
      if found is some(id) {
        attempt.has_kept(id, [real.cut_short()], profile)
      } else {
        attempt.keeps_none([real.cut_short()], profile)
      }
    }
  }
}

spec fn Reading.finds_none_in(self, attempts: [Attempt], profile: Profile) -> Bool {
  every attempt in attempts { @finds(none, attempt, profile) }
}

proof fn Reading.attempt_is_right(self, at: Int, play: Play, profile: Profile) {
  require @stands_for(play, profile), play.open() is not none, 0 <= at < @attempts.size

  spec from = past(@attempts[..at], play.place, profile)
  claim lead_to(@attempts[..at], play.place, from, profile)
  claim @attempts[at].begins_at(from, profile)
  claim if @open is some(open) and play.open() is some(real) {
    @attempts[at].is_blind_to(open.lag(real.stroke.length), 0, profile)
  }

  lead_through(@attempts[..@attempts.size - 1], at, play.place, @base(play.place, profile), profile)
}

proof fn Reading.keeps_what_fits(self, at: Int, open: OpenStroke, profile: Profile) {
  require @open == open, 0 <= at < @attempts.size

  spec attempt = @attempts[at]
  claim if attempt.keeps(profile, open) returns found { @finds(found, attempt, profile) }

  prove every play: Play {
    if @stands_for(play, profile) and play.open() is some(real) {
      attempt.begins_at(past(@attempts[..at], play.place, profile), profile)
        and attempt.is_blind_to(open.lag(real.stroke.length), 0, profile)
    }
  } by {
    @attempt_is_right(at, play, profile)
  }
}

proof fn one_more_stage(stages: [Stroke], stage: Stroke, profile: Profile) {
  claim every binding in profile.bindings {
    fits_a_stage(binding, stages + [stage], profile)
      == (fits_a_stage(binding, stages, profile) or fits_a_stage(binding, [stage], profile))
  }
}

// The reading's open stroke is the earlier one's, which this switch has just joined.
spec fn Reading.widens(self, earlier: Reading, name: Text) -> Bool {
  @open is some(open)
    and earlier.open is some(narrow)
    and open.elapsed == 0
    and open.switches.size == narrow.switches.size + 1
    and every other: Text {
      open.switches.has(other) == (narrow.switches.has(other) or other == name)
    }
}

// The reading follows the play, once this switch has joined its open stroke.
spec fn Reading.follows_joined(self, name: Text, play: Play, profile: Profile) -> Bool {
  @open is some(open)
    and play.open() is some(real)
    and @follows(
      Play { place: play.place, now: :down(real.joined_by(name, open.switches)) },
      profile,
    )
}

// The reading follows the earlier one's plays, once this switch has joined their open stroke.
spec fn Reading.joins(self, earlier: Reading, name: Text, profile: Profile) -> Bool {
  @widens(earlier, name) and every play: Play {
    if earlier.stands_for(play, profile) { @follows_joined(name, play, profile) }
  }
}

// The attempt at this position is the first with a gesture that stays finished.
proof fn Reading.keeping_is_right(
  self,
  at: Int,
  id: BindingId,
  name: Text,
  grown: Reading,
  profile: Profile,
) {
  require 0 <= at < @attempts.size, @finds_none_in(@attempts[..at], profile)
  require @finds(id, @attempts[at], profile), grown.widens(self, name)

  spec kept = Attempt { ..@attempts[at], fallback: [:fired(id)] }

  require grown.attempts == @attempts[..at] + [kept]
  require profile.bindings.get(Int(id)) is some(binding)
    and grown.fallback_mode == binding.mode
    and grown.parts
      == Parts { earlier: Draft { fallback_mode: binding.mode_after() }, last: [name] }

  claim every play: Play {
    if @stands_for(play, profile) { grown.follows_joined(name, play, profile) }
  } by {
    @attempt_is_right(at, play, profile)
    if play.open() is some(real) and grown.open is some(open) {
      wider = real.joined_by(name, open.switches)
      one_more_stage(real.stages, real.cut_short(), profile)
      prove width(profile.bindings[id]) == real.earlier.size + 1
      prove kept.keeps_widest(wider.stages, profile)
      prove grown.attempts[..grown.attempts.size - 1] == @attempts[..at]
      prove grown.leads_to_open(play.place, wider, profile)
    }
  }
}

// No gesture would be finished, so there's just one more part.
proof fn Reading.parting_is_right(
  self,
  open: OpenStroke,
  parts: Parts,
  name: Text,
  grown: Reading,
  profile: Profile,
) {
  require @open == open, @finds_none_in(@attempts, profile)
  require parts
    == (@parts else Parts { earlier: Draft { fallback_mode: @fallback_mode }, last: open.switches })
  require parts.ended(profile, open.elapsed, true) returns _
  require grown.widens(self, name), grown.fallback_mode == @fallback_mode
  require grown.parts == Parts { earlier: parts.ended(profile, open.elapsed, true), last: [name] }
  require if @parts is none and @attempts.last() is some(last) {
    grown.attempts
      == @attempts[..@attempts.size - 1] + [Attempt { ..last, fallback: [:fell_through] }]
  } else {
    grown.attempts == @attempts
  }

  claim every play: Play {
    if @stands_for(play, profile) { grown.follows_joined(name, play, profile) }
  } by {
    if play.open() is some(real) and @attempts.last() is some(last) and grown.open is some(now) {
      one_more_stage(real.stages, real.cut_short(), profile)
      parts.end_is_right(open.elapsed, true, last, @fallback_mode, real, profile)
      prove last.keeps_none([real.cut_short()], profile)
      prove grown.attempts[..grown.attempts.size - 1] == @attempts[..@attempts.size - 1]
      prove grown.leads_to_open(play.place, real.joined_by(name, now.switches), profile)
    }
  }
}
