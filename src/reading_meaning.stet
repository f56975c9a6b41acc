// Which plays a Reading stands for. Its claims say that each input takes it from one to the next.
part of reading

// The moment at which the last of these strokes ended.
spec fn just_ended(ended: [Stroke]) -> Play { Play { ended, now: :paused(0) } }

spec fn Attempt.place(self, ended: [Stroke], profile: Profile) -> Place {
  mode = if @candidates.first() is some(id) and profile.bindings.get(Int(id)) is some(binding) {
    binding.mode
  } else {
    ""
  }

  Place { mode, at: ended.size - @strokes }
}

// The candidates are just the bindings that the strokes from this place on are the start of.
spec fn Attempt.begins_at(self, place: Place, ended: [Stroke], profile: Profile) -> Bool {
  0 <= place.at == ended.size - @strokes and every id: BindingId {
    @candidates.has(id)
      == (profile.bindings.get(Int(id)) is some(binding)
        and step_to_come(binding, place, ended, profile) is not none)
  }
}

// The fallback has the longest gesture that has ended, and then what's due after that.
spec fn Attempt.falls_back(
  self,
  from: Place,
  to: Place,
  ended: [Stroke],
  profile: Profile,
) -> Bool {
  first = @fallback.first() else return false
  is_longest(first, from, just_ended(ended), profile)
    and decides(@fallback[1..], from.after(first, profile), to, just_ended(ended), profile)
}

spec fn Attempt.spans(self, from: Place, to: Place, ended: [Stroke], profile: Profile) -> Bool {
  opaque
  @strokes > 0 and @begins_at(from, ended, profile) and @falls_back(from, to, ended, profile)
}

// Where an attempt begins. Past the last one, that's `end`.
spec fn place_of(
  attempts: [Attempt],
  at: Int,
  end: Place,
  ended: [Stroke],
  profile: Profile,
) -> Place {
  if attempts.get(at) is some(attempt) { attempt.place(ended, profile) } else { end }
}

// Each attempt falls back to the place where the next one begins.
spec fn lead_to(attempts: [Attempt], end: Place, ended: [Stroke], profile: Profile) -> Bool {
  every at, attempt in attempts {
    not attempt.candidates.is_empty()
      and attempt.spans(
        attempt.place(ended, profile),
        place_of(attempts, at + 1, end, ended, profile),
        ended,
        profile,
      )
  }
}

spec fn Reading.end(self, ended: [Stroke]) -> Place {
  Place { mode: @fallback_mode, at: ended.size }
}

// Where the oldest undecided stroke is.
pub spec fn Reading.place(self, play: Play, profile: Profile) -> Place {
  if @is_at_rest() { return Place { mode: @fallback_mode, at: play.strokes() } }
  place_of(@attempts, 0, @end(play.ended), play.ended, profile)
}

// The reading has taken in the play's strokes, though time may have passed since.
pub spec fn Reading.follows(self, play: Play, profile: Profile) -> Bool {
  play.open()?.switches == @open?.switches
    and lead_to(@attempts, @end(play.ended), play.ended, profile)
}

// What the table's clock shows in this play.
pub spec fn Reading.clock(self, play: Play) -> Int {
  match play.now {
    :paused(pause) => pause
    :down(stroke) | :interrupted(stroke, _) => stroke.length - (@open?.elapsed else 0)
  }
}

// A stroke of this length has passed none of the step's times that the open stroke hasn't.
spec fn OpenStroke.is_like(self, length: Int, step: Step, together: Millis) -> Bool {
  (not @could_grow_into(step, together) or length < together)
    and (step.switches != @switches
      or (not (@elapsed < step.shortest <= length)
        and not (step.limit is some(limit) and @elapsed < limit <= length)))
}

spec fn OpenStroke.is_like_at(
  self,
  length: Int,
  place: Place,
  ended: [Stroke],
  profile: Profile,
) -> Bool {
  every binding in profile.bindings {
    if step_to_come(binding, place, ended, profile) is some(step) {
      @is_like(length, step, profile.timing.together)
    }
  }
}

// The reading follows the play, and the time that has passed since makes no difference to it.
pub spec fn Reading.stands_for(self, play: Play, profile: Profile) -> Bool {
  if not @follows(play, profile) or @clock(play) < 0 { return false }
  open = @open else return @is_at_rest() or @clock(play) < profile.timing.gap
  stroke = play.open() else return false
  every at in 0..=@attempts.size {
    open.is_like_at(
      stroke.length,
      place_of(@attempts, at, @end(play.ended), play.ended, profile),
      play.ended,
      profile,
    )
  }
}

// The outcomes are due, from this place on, and the next reading has all the other strokes.
pub spec fn Advance.is_due(self, from: Place, play: Play, profile: Profile) -> Bool {
  decides(@outcomes, from, @next.place(play, profile), play, profile)
    and (@next.is_at_rest() or @next.stands_for(play, profile))
}

// Rule 1: for as long as the reading lasts, some binding could still match.
pub spec fn Reading.has_cause_to_wait(self, profile: Profile) -> Bool {
  opaque
  every play: Play {
    if @stands_for(play, profile) and play.now is not :interrupted(_, _) {
      must_wait(@place(play, profile), play, profile)
    }
  }
}

// All that's due has been decided, and the clock starts again.
pub spec fn Reading.is_ready(self, play: Play, profile: Profile) -> Bool {
  @is_at_rest()
    or (@stands_for(play, profile) and @clock(play) == 0 and @has_cause_to_wait(profile))
}

// What an input has to do: decide all that is due and nothing else, and keep the other strokes.
pub spec fn Advance.is_right(self, from: Place, play: Play, profile: Profile) -> Bool {
  decides(@outcomes, from, @next.place(play, profile), play, profile)
    and @next.is_ready(play, profile)
}

// The advance has these outcomes first, and then reads the stroke that the switch has joined.
pub spec fn Advance.is_right_for_join(
  self,
  name: Text,
  outcomes: [Outcome],
  to: Place,
  play: Play,
  profile: Profile,
) -> Bool {
  stroke = play.open() else return false
  outcomes.is_prefix_of(@outcomes) and any switches: Switches {
    (every other: Text {
      switches.has(other) == (stroke.switches.has(other) or other == name)
    })
      and Advance { outcomes: @outcomes[outcomes.size..], next: @next }.is_right(
        to,
        play.pressed(switches, true),
        profile,
      )
  }
}

// The switch joins the open stroke if any binding asks for that, and otherwise follows it.
pub spec fn Advance.is_right_for_down(
  self,
  name: Text,
  joins: Bool,
  from: Place,
  play: Play,
  profile: Profile,
) -> Bool {
  follows = not joins and @is_right(from, play.pressed([name], false), profile)
  if play.open() is none { return follows }
  any outcomes: List<Outcome> {
    any to: Place {
      clears_way(outcomes, name, from, to, play, profile)
        and if to.at == play.strokes() {
          follows
        } else {
          joins and @is_right_for_join(name, outcomes, to, play, profile)
        }
    }
  }
}
