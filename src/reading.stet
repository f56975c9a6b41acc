// How far a player has got with his gestures, and what each input does to that.
//
// Strokes are read as a lexer reads letters: the longest gesture wins, and what's left over is read
// again. A table can't go back over its input, so a Reading also follows each of those second
// readings as it goes, in case it's needed. In the same way, it reads a combination's parts in case
// that falls through, and remembers a gesture that was finished before a switch joined it.
//
// The claims on after_down, after_up, after_timeout and at_mode_change say that each keeps the
// rules in gesture_rules.stet, for every play that the reading stands for.
part reading/open_stroke, reading/attempts, reading/drafts, reading/joining, reading/thresholds
part reading/meaning, proofs/reading, proofs/drafts, proofs/joining

import ./gesture { Millis, Step, Stroke, Switches, joined, presses }
import ./gesture_rules {
  Clearance, Ended, Now, Open, Place, Play, agrees, apart, are_due, could_still_match,
  decide_all_before, fits, fits_a_stage, has_ended, is_due, is_finished, is_held, is_longest,
  is_unbound, just_ended, may_make_way, must_wait, only_taps, stays_finished, step_to_come, width,
  would_finish,
}
import ./profile { Binding, BindingId, BindingIds, Profile }

// What becomes of the oldest strokes that are undecided.
pub type Outcome =
  | fired(BindingId)
  | unmatched     // A stroke of one switch belongs to no gesture.
  | fell_through  // A combination belongs to no gesture, and its parts take its place.

// A press is one switch going down, so a combination has as many as its parts do.
pub fn Outcome.presses(self, profile: Profile) -> Int {
  match self {
    :fired(id) => presses(profile.bindings[id].gesture)
    :unmatched => 1
    :fell_through => 0
  }
}

// The attempts are oldest first, and each only counts once those before it have failed. While a
// stroke is open, it's the last attempt's fallback that decides that stroke.
pub type Reading {
  attempts: List<Attempt>,
  fallback_mode: Text,  // The mode of the last attempt, or with no open stroke, the one after it.
  pub readonly open: OpenStroke?,
  parts: Parts? = none,  // An open combination has these.
}
  claim if @parts is some(parts) {
    @open is some(open) and every name in parts.last { open.switches.has(name) }
  }

pub data Advance { outcomes: List<Outcome>, next: Reading }

pub fn at_rest(mode: Str) -> Reading { Reading { attempts: [], fallback_mode: mode, open: none } }

// Every chain of inputs starts here. A reading at rest stands for any play in which all is decided.
pub proof fn rest_follows_anything(mode: Text, pause: Int, profile: Profile) {
  require pause >= 0

  claim at_rest(mode).stands_for(Play { place: cleared(mode), now: :paused(pause) }, profile)
}

pub fn Reading.is_at_rest(self) -> Bool { @attempts.is_empty() }

// Whether the switch is part of the open stroke.
pub fn Reading.is_open(self, name: Str) -> Bool { @open is some(open) and open.switches.has(name) }

// A step for each undecided stroke that has ended, with that stroke's switches.
pub fn Reading.ended_steps(self, profile: Profile) -> [Step] {
  front = @attempts.first() else return []
  example = front.candidates.first() else return []
  profile.bindings[example].gesture[..front.strokes]
}

// How many presses are in the undecided strokes that have ended.
pub fn Reading.ended_presses(self, profile: Profile) -> Int {
  claim every play: Play {
    if @follows(play, profile) {
      result == play.place.ended.sum(each => each.stroke.switches.size)
    }
  } by {
    if @attempts.first() is some(oldest) and not oldest.candidates.is_empty() {
      oldest.counts_presses(play.place, profile)
    }
  }

  presses(@ended_steps(profile))
}

pub fn Reading.undecided_presses(self, profile: Profile) -> Int {
  @ended_presses(profile) + (@open?.switches.size else 0)
}

// The mode in force.
pub fn Reading.mode(self, profile: Profile) -> Text {
  claim every play: Play {
    if @follows(play, profile) { result == play.place.mode }
  }

  front = @attempts.first() else return @fallback_mode
  example = front.candidates.first() else return @fallback_mode  // That mode binds nothing.
  profile.bindings[example].mode
}

// The unfinished bindings that could still match all of the undecided strokes.
pub fn Reading.awaited(self, profile: Profile) -> List<BindingId> {
  claim every play: Play {
    if @stands_for(play, profile) and not @is_at_rest() and play.now is not :may_join(_, _) {
      every id: BindingId {
        result.has(id)
          == (profile.bindings.get(Int(id)) is some(binding)
            and could_still_match(binding, play, profile))
      }
    }
  } by {
    @front_awaits_what_could_match(play, profile)
  }

  front = @attempts.first() else return []
  open = @open else return front.candidates
  front.candidates.filter(id => front.awaits(profile, id, open))
}

// Whether anything is awaited. This stops at the first, since it's asked for each row of a table.
fn Reading.is_waiting(self, profile: Profile) -> Bool {
  claim if @awaited(profile) returns found { result == not found.is_empty() }
  claim every play: Play {
    if @stands_for(play, profile) and not @is_at_rest() and play.now is not :may_join(_, _) {
      result == must_wait(play, profile)
    }
  } by {
    @front_awaits_what_could_match(play, profile)
  }

  front = @attempts.first() else return false
  open = @open else return not front.candidates.is_empty()
  front.candidates.any(id => front.awaits(profile, id, open))
}

// Stops waiting for the front attempt, and adds what that decides.
fn Advance.give_up(take self, profile: Profile) -> Advance {
  claim every name: Text {
    if result.next.is_open(name) { (old @next).is_open(name) }
  }

  front = @next.attempts.remove(0)
  if @next.open is some(open)
      and front.candidates.first_where(id => front.is_finished_by(profile, id, open)) is some(id) {
    @outcomes.push(:fired(id))
    @next = at_rest(profile.bindings[id].mode_after())
    return self
  }

  @outcomes += front.fallback
  if not @next.attempts.is_empty() { return self }

  // That decided the open stroke. If it's a combination, its parts are read next.
  if @next.open is some(open) and @next.parts is some(parts) {
    return Advance {
      outcomes: @outcomes + parts.earlier.outcomes,
      next: parts.reading(profile, open.elapsed),
    }
  }

  @next.open = none
  self
}

// Decides everything that no longer has a binding to wait for.
fn Advance.settle(take self, profile: Profile) -> Advance {
  claim result.next.is_at_rest() or result.next.is_waiting(profile)
  claim result.settles(old self, profile)
  claim every name: Text {
    if result.next.is_open(name) { (old @next).is_open(name) }
  }

  while not @next.is_at_rest() and not @next.is_waiting(profile) {
    invariant @carries_on(old self, profile)

    proof @giving_up_carries_on(profile)
    self = @give_up(profile)
  }

  self
}

// Goes on from a draft, with a new stroke if a switch has just gone down.
fn Draft.resume(self, profile: Profile, pressed: Text?) -> Advance {
  claim every play: Play {
    if @stands_for(play.place, profile) and play.now == just_after(pressed) {
      result.is_right(play, profile)
    }
  }

  claim every name: Text {
    if result.next.is_open(name) { pressed == name }
  }

  open = pressed.map(name => OpenStroke { switches: [name], elapsed: 0 })
  advance = Advance { outcomes: @outcomes, next: @reading(profile, open) }
  prove every play: Play {
    if @stands_for(play.place, profile) and play.now == just_after(pressed) {
      advance.is_under_way(play, profile)
    }
  } by {
    @is_due(play, profile)
    if open is not none {
      advance.next.fresh_attempt_is_right(self, play.after_all(@outcomes, profile), profile)
    }
  }

  advance.settle(profile)
}

// A switch goes down. It joins the open stroke if a combination asks for it. Otherwise it cuts that
// stroke short, and begins the next.
pub fn Reading.after_down(self, profile: Profile, name: Text) -> Advance {
  claim every play: Play {
    if @stands_for(play, profile) and play.now is not :may_join(_, _) {
      result.is_right_for_down(name, play, profile)
    }
  }

  claim every other: Text {
    if result.next.is_open(other) { other == name or @is_open(other) }
  }

  joining = @make_way(profile, name)
  if joining.next.open is some(open) and joining.next.asks_for(profile, open, name) {
    grown = joining.next.joined_by(profile, open, name)
    spec way = joining
    spec wider = grown
    rest = Advance { outcomes: [], next: grown }.settle(profile)
    spec settled = rest
    whole = Advance { outcomes: joining.outcomes + rest.outcomes, next: rest.next }
    prove every play: Play {
      if @stands_for(play, profile) and play.now is not :may_join(_, _) {
        whole.is_right_for_down(name, play, profile)
      }
    } by {
      @joining_is_right(name, way, wider, settled, whole, play, profile)
    }

    return whole
  }

  begun = @end_stroke(profile, released: none).resume(profile, pressed: name)
  prove every play: Play {
    if @stands_for(play, profile) { begun.is_right_for_down(name, play, profile) }
  } by {
    @following_is_right(name, joining, begun, play, profile)
  }

  begun
}

// One of the open stroke's switches comes up, which ends the stroke.
pub fn Reading.after_up(self, profile: Profile, name: Text) -> Advance {
  claim every play: Play {
    if @stands_for(play, profile) {
      result.is_right(just_ended(play.stroke_ends(released: name)), profile)
    }
  }

  claim every other: Text { not result.next.is_open(other) }

  @end_stroke(profile, released: name).resume(profile, pressed: none)
}

// Another group changes the mode. That decides every stroke, as if a switch that nothing binds had
// gone down: the open stroke is cut short, and no attempt can go on.
pub fn Reading.at_mode_change(self, profile: Profile) -> List<Outcome> {
  claim every play: Play {
    every name: Text {
      if @stands_for(play, profile) and is_unbound(name, profile) {
        decide_all_before(result, name, play, profile)
      }
    }
  }

  draft = @end_stroke(profile, released: none)
  spec ended = draft
  outcomes = draft.outcomes + draft.attempts.flat_map(attempt => attempt.fallback)
  proof ended.unbound_decides_all(outcomes, profile)
  outcomes
}

// If time alone changes this reading, returns how long that takes and what happens then.
pub fn Reading.after_timeout(take self, profile: Profile) -> (Millis, Advance)? {
  // The reading lasts until the timeout, and then decides what has come due.
  claim if result is some((after, _)) { after > 0 }
  claim every play: Play {
    if (old self).follows(play, profile)
        and (old self).clock(play) >= 0
        and play.now is not :may_join(_, _) {
      match result {
        some((after, advance)) if (old self).clock(play) >= after =>
          (old self).clock(play) > after or advance.is_right(play, profile)
        else => (old self).stands_for(play, profile)
      }
    }
  }

  claim if result is some((_, advance)) {
    every name: Text {
      if advance.next.is_open(name) { (old self).is_open(name) }
    }
  }

  if @is_at_rest() { return none }
  open = @open else {
    outcomes = @attempts.flat_map(attempt => attempt.fallback)
    advance = Advance { outcomes, next: at_rest(@fallback_mode) }
    proof @gap_decides_all(advance, profile)
    return (profile.timing.gap, advance)
  }

  threshold = try @next_threshold(profile, open)
  @open = OpenStroke { switches: open.switches, elapsed: threshold }
  prove every play: Play {
    if (old self).follows(play, profile) and @clock(play) == 0 and play.now is not :may_join(_, _) {
      Advance { outcomes: [], next: self }.is_under_way(play, profile)
    }
  }

  (threshold - open.elapsed, Advance { outcomes: [], next: self }.settle(profile))
}
