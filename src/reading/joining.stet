// When a switch joins the open stroke to make a combination, and what that does to the reading.
part of reading

// Whether a binding asks for this switch to join the open stroke.
fn Reading.asks_for(self, profile: Profile, open: OpenStroke, name: Text) -> Bool {
  claim every play: Play {
    if @stands_for(play, profile)
        and @open == open
        and play.now is :may_join(_, switch)
        and switch == name {
      result == must_wait(play, profile)
    }
  } by {
    @front_is_right(play, profile)
  }

  front = @front(profile)
  front.candidates.any(id => {
    step = front.next_step(profile, id)
    open.could_grow_into(step, profile.timing.together) and step.switches.has(name)
  })
}

// Whether cutting the open stroke short would finish a gesture that begins with the oldest.
fn Reading.would_finish(self, profile: Profile, open: OpenStroke) -> Bool {
  claim every play: Play {
    if @stands_for(play, profile) and @open == open and not @attempts.is_empty() {
      result == would_finish(play, profile)
    }
  } by {
    @front_is_right(play, profile)
  }

  @front(profile).finished_by(profile, open.cut_short()) is not none
}

// Gives up attempts until one asks for the switch to join, or would be finished if it didn't, or
// only the last is left.
fn Reading.make_way(self, profile: Profile, name: Text) -> Advance {
  claim result.makes_way(self, name, profile)
  claim result.next.open is none or result.next.open == @open

  var advance = Advance { outcomes: [], next: self }
  while advance.next.open is some(open)
      and not advance.next.attempts.is_empty()
      and not advance.next.asks_for(profile, open, name)
      and not advance.next.would_finish(profile, open) {
    proof advance.giving_up_makes_way(self, name, profile)
    advance = advance.give_up(profile)
  }

  advance
}

// The gesture that stays finished if a switch joins the open stroke now. One stroke on one switch
// is left to the parts.
fn Attempt.keeps(self, profile: Profile, open: OpenStroke) -> BindingId? {
  if @strokes == 0 and open.switches.size == 1 { return none }
  @finished_by(profile, open.cut_short())
}

// Adds a switch to the open stroke. The oldest gesture that stays finished takes all its parts so
// far. If there's none, the last of them is cut short.
fn Reading.joined_by(self, profile: Profile, open: OpenStroke, name: Text) -> Reading {
  proved require @open == open
  claim result.joins(self, name, profile)

  wider = OpenStroke { switches: joined(open.switches, name), elapsed: 0 }
  attempts = @attempts + [@last_attempt(profile)]
  for at, attempt in attempts {
    invariant @finds_none_in(attempts[..at], profile)

    proof @keeps_what_fits(at, attempt, open, profile)
    id = attempt.keeps(profile, open) else continue
    binding = profile.bindings[id]
    grown = Reading {
      attempts: @attempts[..at],
      fallback_mode: binding.mode,
      open: wider,
      parts: Parts {
        earlier: Draft { fallback_mode: binding.mode_after() },
        last: [name],
        kept: Attempt { ..attempt, fallback: [:fired(id)] },
      },
    }

    proof @keeping_is_right(at, attempt, id, name, grown, profile)
    return grown
  }

  parts = @parts
    else Parts { earlier: Draft { fallback_mode: @fallback_mode }, last: open.switches }
  earlier = parts.ended(profile, open.elapsed, is_cut_short: true)
  grown = Reading { ..self, open: wider, parts: Parts { earlier, last: [name], kept: parts.kept } }
  proof @parting_is_right(open, parts, name, grown, profile)
  grown
}
