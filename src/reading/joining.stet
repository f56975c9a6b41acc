// When a switch joins the open stroke to make a combination, and what that does to the reading.
part of reading

// Whether a binding asks for this switch to join the open stroke.
fn Reading.asks_for(self, profile: Profile, open: OpenStroke, name: Text) -> Bool {
  claim every play: Play {
    if @stands_for(play, profile)
        and @open == open
        and play.now is :may_join(_, switch)
        and switch == name {
      result == must_wait(play, profile)
    }
  } by {
    @front_is_right(play, profile)
  }

  front = @attempts[0]
  front.candidates.any(id => {
    step = front.next_step(profile, id)
    open.could_grow_into(step, profile.timing.together) and step.switches.has(name)
  })
}

// Whether cutting the open stroke short would finish a gesture that begins with the oldest.
fn Reading.would_finish(self, profile: Profile, open: OpenStroke) -> Bool {
  claim every play: Play {
    if @stands_for(play, profile) and @open == open and @attempts.size > 1 {
      result == would_finish(play, profile)
    }
  } by {
    @front_is_right(play, profile)
  }

  @attempts[0].finished_by(profile, open.cut_short()) is not none
}

// Gives up attempts until one asks for the switch to join, or would be finished if it didn't, or
// only the last is left.
fn Reading.make_way(self, profile: Profile, name: Text) -> Advance {
  claim result.makes_way(self, name, profile)
  claim result.next.open is none or result.next.open == @open

  var advance = Advance { outcomes: [], next: self }
  while advance.next.open is some(open)
      and advance.next.attempts.size > 1
      and not advance.next.asks_for(profile, open, name)
      and not advance.next.would_finish(profile, open) {
    proof advance.giving_up_makes_way(self, name, profile)
    advance = advance.give_up(profile)
  }

  advance
}

// The gesture that stays finished if a switch joins the open stroke now. One stroke on one switch
// is left to the parts.
fn Attempt.keeps(self, profile: Profile, open: OpenStroke) -> BindingId? {
  if @strokes == 0 and open.switches.size == 1 { return none }
  @finished_by(profile, open.cut_short())
}

fn OpenStroke.joined_by(self, name: Text) -> OpenStroke {
  OpenStroke { switches: joined(@switches, name), elapsed: 0 }
}

// A switch joins, and this attempt's gesture stays finished. That takes all the parts so far, and
// leaves no strokes for any later attempt.
fn Reading.keeping(
  self,
  profile: Profile,
  open: OpenStroke,
  name: Text,
  at: Size,
  id: BindingId,
) -> Reading {
  proved require @open == open, at < @attempts.size
  proved require @finds_none_in(@attempts[..at], profile), @finds(id, @attempts[at], profile)
  claim result.joins(self, name, profile)

  binding = profile.bindings[id]
  grown = Reading {
    attempts: @attempts[..at] + [Attempt { ..@attempts[at], fallback: [:fired(id)] }],
    fallback_mode: binding.mode,
    open: open.joined_by(name),
    parts: Parts { earlier: Draft { fallback_mode: binding.mode_after() }, last: [name] },
  }

  proof @keeping_is_right(at, id, name, grown, profile)
  grown
}

// A switch joins as one more part, which cuts the one before it short.
fn Reading.with_part(self, profile: Profile, open: OpenStroke, name: Text) -> Reading {
  proved require @open == open, @finds_none_in(@attempts, profile)
  claim result.joins(self, name, profile)

  // A stroke of one switch would have been discarded, but a combination falls through.
  var attempts = @attempts
  if @parts is none { attempts[attempts.size - 1].fallback = [:fell_through] }

  parts = @parts
    else Parts { earlier: Draft { fallback_mode: @fallback_mode }, last: open.switches }
  grown = Reading {
    attempts,
    fallback_mode: @fallback_mode,
    open: open.joined_by(name),
    parts: Parts { earlier: parts.ended(profile, open.elapsed, is_cut_short: true), last: [name] },
  }

  proof @parting_is_right(open, parts, name, grown, profile)
  grown
}

// Adds a switch to the open stroke. It keeps the oldest gesture that stays finished, if any.
fn Reading.joined_by(self, profile: Profile, open: OpenStroke, name: Text) -> Reading {
  proved require @open == open
  claim result.joins(self, name, profile)

  for at, attempt in @attempts {
    // No older attempt has a gesture that would stay finished.
    invariant @finds_none_in(@attempts[..at], profile)

    proof @keeps_what_fits(at, open, profile)
    if attempt.keeps(profile, open) is some(id) { return @keeping(profile, open, name, at, id) }
  }

  @with_part(profile, open, name)
}
