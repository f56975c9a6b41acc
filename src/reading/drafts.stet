// What becomes of a reading's attempts, and of a combination's parts, as a stroke ends.
part of reading

// What some strokes that have ended come to: the outcomes that are sure, and then the attempts.
type Draft { outcomes: List<Outcome> = [], attempts: List<Attempt> = [], fallback_mode: Text }

// An open combination, read as its parts. The last one has been down for as long as the whole has.
// If a gesture stays finished, the parts are just the switches that joined after it.
type Parts { earlier: Draft, last: Switches }

// An open stroke begins one more attempt.
fn Draft.reading(self, profile: Profile, open: OpenStroke?) -> Reading {
  var attempts = @attempts
  if open is not none { attempts.push(fresh_attempt(profile, @fallback_mode)) }
  Reading { attempts, fallback_mode: @fallback_mode, open }
}

// The reading in which the last part carries on as an ordinary stroke.
fn Parts.reading(self, profile: Profile, elapsed: Millis) -> Reading {
  @earlier.reading(profile, OpenStroke { switches: @last, elapsed })
}

// Puts an attempt behind the others. If it has failed, only its fallback is kept.
fn Draft.followed_by(take self, take attempt: Attempt) -> Draft {
  if not attempt.candidates.is_empty() {
    @attempts.push(attempt)
  } else if @attempts.is_empty() {
    @outcomes += attempt.fallback
  } else {
    @attempts[@attempts.size - 1].fallback += attempt.fallback
  }

  self
}

// Reads one more stroke. If that finishes no gesture, it comes to the fallback of `last`, which is
// the attempt after the draft's own, and then to `rest`.
fn Draft.after(self, profile: Profile, stroke: Stroke, last: Attempt, rest: Draft) -> Draft {
  claim every ending: Ending {
    if @can_read(ending, stroke, last, rest, profile) { result.stands_for(ending.whole(), profile) }
  }

  var draft = Draft { outcomes: @outcomes, fallback_mode: rest.fallback_mode }
  proof @covers_none(draft, stroke, last, rest, profile)
  for at, attempt in @attempts + [Attempt { ..last, fallback: last.fallback + rest.outcomes }] {
    invariant draft.fallback_mode == rest.fallback_mode

    // The draft accounts for the attempts so far, each with the new stroke.
    invariant draft.covers_first(at, none, self, stroke, last, rest, profile)

    (longer, finished) = attempt.after(profile, stroke)
    proof @covers_one_more(draft, at, attempt, stroke, last, rest, profile)
    draft = draft.followed_by(longer)

    // A finished gesture takes all of this attempt's strokes, which leaves none for later ones.
    if finished is some(id) {
      return Draft { ..draft, fallback_mode: profile.bindings[id].mode_after() }
    }
  }

  proof @covers_all(draft, stroke, last, rest, profile)
  draft.attempts += rest.attempts
  draft
}

fn Draft.after_single(self, profile: Profile, stroke: Stroke) -> Draft {
  claim every ending: Ending {
    if @can_read_single(ending, stroke, profile) { result.stands_for(ending.whole(), profile) }
  }

  last = fresh_attempt(profile, @fallback_mode)
  @after(profile, stroke, last, Draft { fallback_mode: @fallback_mode })
}

fn Parts.ended(self, profile: Profile, length: Millis, is_cut_short: Bool) -> Draft {
  @earlier.after_single(profile, Stroke { switches: @last, length, is_cut_short })
}

// What the open stroke's parts come to as it ends. A stroke of one switch has none.
fn Reading.ended_parts(self, profile: Profile, open: OpenStroke, released: Text?) -> Draft {
  parts = @parts else return Draft { fallback_mode: @fallback_mode }
  is_last_released = released is some(name) and parts.last.has(name)
  parts.ended(profile, open.elapsed, is_cut_short: not is_last_released)
}

// Ends any open stroke. It's cut short unless one of its own switches was released.
fn Reading.end_stroke(self, profile: Profile, released: Text?) -> Draft {
  claim every play: Play {
    if @stands_for(play, profile) { result.stands_for(play.stroke_ends(released), profile) }
  }

  open = @open else return Draft { attempts: @attempts, fallback_mode: @fallback_mode }
  stroke = Stroke { switches: open.switches, length: open.elapsed, is_cut_short: released is none }
  draft = Draft { attempts: @attempts[..@attempts.size - 1], fallback_mode: @fallback_mode }
  last = @attempts[@attempts.size - 1]
  rest = @ended_parts(profile, open, released)
  prove every play: Play {
    if @stands_for(play, profile) and play.open() is some(real) {
      draft.can_read(
        Ending { place: play.place, base: @base(play.place, profile), real: real.ends(released) },
        stroke,
        last,
        rest,
        profile,
      )
    }
  } by {
    @can_end(open, released, play, profile)
  }

  draft.after(profile, stroke, last, rest)
}
