// How far a player has got with his gestures, and what each input does to that.
//
// Strokes are read as a lexer reads letters: the longest gesture wins, and what's left over is read
// again. A table can't go back over its input, so a Reading also follows each of those second
// readings as it goes, in case it's needed. In the same way, it reads a combination's parts in case
// that falls through, and remembers a gesture that was finished before a switch joined it.
//
// The claims on after_down, after_up, after_timeout and at_mode_change say that each keeps the
// rules in gesture_rules.stet, for every play that the reading stands for.
part reading_meaning, proofs/reading, proofs/drafts, proofs/joining

import ./gesture { Millis, Step, Stroke, Switches, joined, presses }
import ./gesture_rules {
  Ended, Interruption, Now, Open, Place, Play, agrees, apart, are_due, could_still_match,
  decide_all_before, fits, fits_a_stage, has_ended, is_due, is_finished, is_held, is_longest,
  is_unbound, just_ended, may_make_way, must_wait, only_taps, stays_finished, step_to_come, width,
  would_finish,
}
import ./profile { Binding, BindingId, Profile }

// What becomes of the oldest strokes that are undecided.
pub type Outcome =
  | fired(BindingId)
  | unmatched     // A stroke of one switch belongs to no gesture.
  | fell_through  // A combination belongs to no gesture, and its parts take its place.

// A press is one switch going down, so a combination has as many as its parts do.
pub fn Outcome.presses(self, profile: Profile) -> Int {
  match self {
    :fired(id) => presses(profile.bindings[id].gesture)
    :unmatched => 1
    :fell_through => 0
  }
}

// A try at reading the latest few strokes as the start of one gesture.
type Attempt {
  strokes: Size,
  candidates: List<BindingId>,  // These match the strokes, and have more to come.
  fallback: List<Outcome>,  // If none is completed, this covers the strokes up to the next attempt.
}

// A stroke whose switches are still down. `elapsed` is the last threshold that it has passed.
pub data OpenStroke { switches: Switches, elapsed: Millis }

// What some strokes that have ended come to: the outcomes that are sure, and then the attempts.
type Draft { outcomes: List<Outcome> = [], attempts: List<Attempt> = [], fallback_mode: Text }

// An open stroke, read as its parts. The last one has been down for as long as the whole has.
// If a gesture stays finished, the parts are just the switches that joined after it, and `kept` is
// the attempt that falls back to it. That leaves no strokes for any later attempt.
type Parts { earlier: Draft, last: Switches, kept: Attempt? = none }

pub type Reading {
  attempts: List<Attempt>,  // Each one only counts once those before it have failed.
  fallback_mode: Text,      // The mode that play is in if they all fail.
  pub readonly open: OpenStroke?,
  parts: Parts? = none,  // An open combination has these.
}
  claim if @parts is some(parts) {
    @open is some(open) and every name in parts.last { open.switches.has(name) }
  }

pub data Advance { outcomes: List<Outcome>, next: Reading }

pub fn at_rest(mode: Str) -> Reading { Reading { attempts: [], fallback_mode: mode, open: none } }

// Every chain of inputs starts here. A reading at rest stands for any play in which all is decided.
pub proof fn rest_follows_anything(mode: Text, pause: Int, profile: Profile) {
  require pause >= 0

  claim at_rest(mode).stands_for(Play { place: cleared(mode), now: :paused(pause) }, profile)
}

pub fn Reading.is_at_rest(self) -> Bool { @attempts.is_empty() and @open is none }

// Whether the switch is part of the open stroke.
pub fn Reading.is_open(self, name: Str) -> Bool { @open is some(open) and open.switches.has(name) }

// How many presses are in the undecided strokes that have ended.
pub fn Reading.ended_presses(self, profile: Profile) -> Int {
  claim every play: Play {
    if @follows(play, profile) {
      result == play.place.ended.sum(each => each.stroke.switches.size)
    }
  } by {
    if (@attempts.first() else @parts?.kept) is some(oldest) {
      oldest.counts_presses(play.place, profile)
    }
  }

  front = @attempts.first() else @parts?.kept else return 0
  presses(profile.bindings[front.candidates[0]].gesture[..front.strokes])
}

pub fn Reading.undecided_presses(self, profile: Profile) -> Int {
  @ended_presses(profile) + (@open?.switches.size else 0)
}

// The mode in force.
pub fn Reading.mode(self, profile: Profile) -> Text {
  claim every play: Play {
    if @follows(play, profile) { result == play.place.mode }
  }

  front = @attempts.first() else return @fallback_mode
  profile.bindings[front.candidates[0]].mode
}

fn Draft.reading(self, open: OpenStroke?) -> Reading {
  Reading { attempts: @attempts, fallback_mode: @fallback_mode, open }
}

// The attempt that begins with the next stroke to end.
fn fresh_attempt(profile: Profile, mode: Text, otherwise: Outcome) -> Attempt {
  Attempt { strokes: 0, candidates: profile.modes[mode], fallback: [otherwise] }
}

// The attempt that comes after the others, and whose fallback decides the open stroke.
fn Reading.last_attempt(self, profile: Profile) -> Attempt {
  parts = @parts else return fresh_attempt(profile, @fallback_mode, :unmatched)
  parts.kept else fresh_attempt(profile, @fallback_mode, :fell_through)
}

fn Reading.front(self, profile: Profile) -> Attempt {
  if @attempts.is_empty() { @last_attempt(profile) } else { @attempts[0] }
}

fn Attempt.next_step(self, profile: Profile, id: BindingId) -> read Step {
  profile.bindings[id].gesture[@strokes]
}

fn Attempt.is_on_last_step(self, profile: Profile, id: BindingId) -> Bool {
  profile.bindings[id].gesture.size == @strokes + 1
}

fn Attempt.is_finished_by(self, profile: Profile, id: BindingId, open: OpenStroke) -> Bool {
  @is_on_last_step(profile, id) and open.completes_hold(@next_step(profile, id))
}

// Whether the attempt's mode gives no meaning to keeping these switches down.
fn Attempt.only_ever_taps(self, profile: Profile, switches: Switches) -> Bool {
  claim if @candidates.first() is some(id) {
    result == only_taps(profile.bindings[id].mode, switches, profile)
  }

  example = @candidates.first() else return true
  profile.modes[profile.bindings[example].mode].all(id => {
    profile.bindings[id].gesture.all(step => step.is_tap() or step.switches != switches)
  })
}

// The binding that this stroke would finish.
fn Attempt.finished_by(self, profile: Profile, stroke: Stroke) -> BindingId? {
  @after(profile, stroke).1
}

fn OpenStroke.cut_short(self) -> Stroke {
  Stroke { switches: @switches, length: @elapsed, is_cut_short: true }
}

fn OpenStroke.completes_hold(self, step: Step) -> Bool {
  step.is_hold() and step.matches(Stroke { switches: @switches, length: @elapsed })
}

// Whether the step needs more switches, and there's still time for them to go down.
fn OpenStroke.could_grow_into(self, step: Step, together: Millis) -> Bool {
  @elapsed < together
    and @switches.size < step.switches.size
    and @switches.all(name => step.switches.has(name))
}

fn OpenStroke.could_match(self, step: Step, together: Millis) -> Bool {
  is_too_long = step.limit is some(limit) and @elapsed >= limit
  (@switches == step.switches and not is_too_long) or @could_grow_into(step, together)
}

fn Attempt.awaits(self, profile: Profile, id: BindingId, open: OpenStroke) -> Bool {
  open.could_match(@next_step(profile, id), profile.timing.together)
    and not @is_finished_by(profile, id, open)
}

// The unfinished bindings that could still match all of the undecided strokes.
pub fn Reading.awaited(self, profile: Profile) -> List<BindingId> {
  claim every play: Play {
    if @stands_for(play, profile) and not @is_at_rest() and play.now is not :interrupted(_, _) {
      every id: BindingId {
        result.has(id)
          == (profile.bindings.get(Int(id)) is some(binding)
            and could_still_match(binding, play, profile))
      }
    }
  } by {
    @front_is_right(play, profile)

    // The reading only knows the last threshold, and that gives the same answer as the real length.
    if @open is some(open) {
      prove every id in @front(profile).candidates {
        @front(profile).awaits(profile, id, open)
          == could_still_match(profile.bindings[id], play, profile)
      } by {
        @front(profile).awaits_what_could_match(id, open, play, profile)
      }
    }
  }

  if @is_at_rest() { return [] }
  front = @front(profile)
  open = @open else return front.candidates
  front.candidates.filter(id => front.awaits(profile, id, open))
}

// Stops waiting for the front attempt, and adds what that decides.
fn Advance.give_up(take self, profile: Profile) -> Advance {
  claim every name: Text {
    if result.next.is_open(name) { (old @next).is_open(name) }
  }

  front = @next.front(profile)
  if @next.open is some(open)
      and front.candidates.first_where(id => front.is_finished_by(profile, id, open)) is some(id) {
    @outcomes.push(:fired(id))
    @next = at_rest(profile.bindings[id].mode_after())
    return self
  }

  if @next.attempts.is_empty() and @next.open is some(open) and @next.parts is some(parts) {
    last = OpenStroke { switches: parts.last, elapsed: open.elapsed }
    return Advance {
      outcomes: @outcomes + front.fallback + parts.earlier.outcomes,
      next: parts.earlier.reading(last),
    }
  }

  @outcomes += front.fallback
  if @next.attempts.is_empty() { @next.open = none } else { _ = @next.attempts.remove(0) }
  self
}

// Decides everything that no longer has a binding to wait for.
fn Advance.settle(take self, profile: Profile) -> Advance {
  claim result.next.is_at_rest() or not result.next.awaited(profile).is_empty()
  claim result.settles(old self, profile)
  claim every name: Text {
    if result.next.is_open(name) { (old @next).is_open(name) }
  }

  while not @next.is_at_rest() and @next.awaited(profile).is_empty() {
    invariant @carries_on(old self, profile)

    proof @giving_up_carries_on(profile)
    self = @give_up(profile)
  }

  prove @next.is_at_rest() or @next.has_cause_to_wait(profile) by {
    if not @next.is_at_rest() { @next.waits_for_what_it_awaits(profile) }
  }

  self
}

// Whether a binding asks for this switch to join the open stroke.
fn Reading.asks_for(self, profile: Profile, open: OpenStroke, name: Text) -> Bool {
  claim every play: Play {
    if @stands_for(play, profile)
        and @open == open
        and play.now is :interrupted(_, by)
        and by == name {
      result == must_wait(play, profile)
    }
  } by {
    @front_is_right(play, profile)
  }

  front = @front(profile)
  front.candidates.any(id => {
    step = front.next_step(profile, id)
    open.could_grow_into(step, profile.timing.together) and step.switches.has(name)
  })
}

// Whether cutting the open stroke short would finish a gesture that begins with the oldest.
fn Reading.would_finish(self, profile: Profile, open: OpenStroke) -> Bool {
  claim every play: Play {
    if @stands_for(play, profile) and @open == open and not @attempts.is_empty() {
      result == would_finish(play, profile)
    }
  } by {
    @front_is_right(play, profile)
  }

  @front(profile).finished_by(profile, open.cut_short()) is not none
}

// Gives up attempts until one asks for the switch to join, or would be finished if it didn't, or
// only the last is left.
fn Reading.interrupt(self, profile: Profile, name: Text) -> Advance {
  claim result.makes_way(self, name, profile)
  claim result.next.open is none or result.next.open == @open

  var advance = Advance { outcomes: [], next: self }
  while advance.next.open is some(open)
      and not advance.next.attempts.is_empty()
      and not advance.next.asks_for(profile, open, name)
      and not advance.next.would_finish(profile, open) {
    proof advance.giving_up_makes_way(self, name, profile)
    advance = advance.give_up(profile)
  }

  advance
}

// The gesture that stays finished if a switch joins the open stroke now. One stroke on one switch
// is left to the parts.
fn Attempt.keeps(self, profile: Profile, open: OpenStroke) -> BindingId? {
  if @strokes == 0 and open.switches.size == 1 { return none }
  @finished_by(profile, open.cut_short())
}

// Adds a switch to the open stroke. The oldest gesture that stays finished takes all its parts so
// far. If there's none, the last of them is cut short.
fn Reading.joined_by(self, profile: Profile, open: OpenStroke, name: Text) -> Reading {
  proved require @open == open
  claim result.joins(self, name, profile)

  wider = OpenStroke { switches: joined(open.switches, name), elapsed: 0 }
  attempts = @attempts + [@last_attempt(profile)]
  for at, attempt in attempts {
    invariant @finds_none_in(attempts[..at], profile)

    proof @keeps_what_fits(at, attempt, open, profile)
    id = attempt.keeps(profile, open) else continue
    binding = profile.bindings[id]
    grown = Reading {
      attempts: @attempts[..at],
      fallback_mode: binding.mode,
      open: wider,
      parts: Parts {
        earlier: Draft { fallback_mode: binding.mode_after() },
        last: [name],
        kept: Attempt { ..attempt, fallback: [:fired(id)] },
      },
    }

    proof @keeping_is_right(at, attempt, id, name, grown, profile)
    return grown
  }

  parts = @parts
    else Parts { earlier: Draft { fallback_mode: @fallback_mode }, last: open.switches }
  earlier = parts.ended(profile, open.elapsed, is_cut_short: true)
  grown = Reading { ..self, open: wider, parts: Parts { earlier, last: [name], kept: parts.kept } }
  proof @parting_is_right(open, parts, name, grown, profile)
  grown
}

// Goes on from a draft, with a new stroke if a switch has just gone down.
fn Draft.resume(self, profile: Profile, pressed: Text?) -> Advance {
  claim every play: Play {
    if @stands_for(play.place, profile) and play.now == just_after(pressed) {
      result.is_right(play, profile)
    }
  }

  claim every name: Text {
    if result.next.is_open(name) { pressed == name }
  }

  open = pressed.map(name => OpenStroke { switches: [name], elapsed: 0 })
  advance = Advance { outcomes: @outcomes, next: @reading(open) }
  prove every play: Play {
    if @stands_for(play.place, profile) and play.now == just_after(pressed) {
      advance.is_under_way(play, profile)
    }
  } by {
    @is_due(play, profile)
  }

  advance.settle(profile)
}

// A switch goes down. It joins the open stroke if a combination asks for it. Otherwise it cuts that
// stroke short, and begins the next.
pub fn Reading.after_down(self, profile: Profile, name: Text) -> Advance {
  claim every play: Play {
    if @stands_for(play, profile) and play.now is not :interrupted(_, _) {
      result.is_right_for_down(name, play, profile)
    }
  }

  claim every other: Text {
    if result.next.is_open(other) { other == name or @is_open(other) }
  }

  joining = @interrupt(profile, name)
  if joining.next.open is some(open) and joining.next.asks_for(profile, open, name) {
    grown = joining.next.joined_by(profile, open, name)
    spec way = joining
    spec wider = grown
    rest = Advance { outcomes: [], next: grown }.settle(profile)
    spec settled = rest
    whole = Advance { outcomes: joining.outcomes + rest.outcomes, next: rest.next }
    prove every play: Play {
      if @stands_for(play, profile) and play.now is not :interrupted(_, _) {
        whole.is_right_for_down(name, play, profile)
      }
    } by {
      @joining_is_right(name, way, wider, settled, whole, play, profile)
    }

    return whole
  }

  begun = @end_stroke(profile, released: none).resume(profile, pressed: name)
  prove every play: Play {
    if @stands_for(play, profile) { begun.is_right_for_down(name, play, profile) }
  } by {
    @following_is_right(name, joining, begun, play, profile)
  }

  begun
}

// Returns the attempt with one more stroke, and the binding that this finishes.
fn Attempt.after(self, profile: Profile, stroke: Stroke) -> (Attempt, BindingId?) {
  claim result.0.strokes == @strokes + 1
  claim if result.1 is some(id) {
    result.0.fallback == [:fired(id)]
  } else {
    result.0.fallback == @fallback
  }

  claim every id: BindingId {
    result.0.candidates.has(id) == (@steps_left(id, stroke, profile) is some(left) and left > 0)
  }

  claim if result.1 is some(id) {
    @steps_left(id, stroke, profile) == 0
  } else {
    every id: BindingId { @steps_left(id, stroke, profile) != 0 }
  }

  // It might have gone on to be a longer stroke, so it only counts as a hold that it had reached.
  is_in_doubt = stroke.is_cut_short and not @only_ever_taps(profile, stroke.switches)

  var candidates = List<BindingId>(), finished: BindingId? = none
  for id in @candidates {
    step = @next_step(profile, id)
    if not step.matches(stroke) or (is_in_doubt and not step.is_hold()) { continue }
    if @is_on_last_step(profile, id) { finished = id } else { candidates.push(id) }
  }

  fallback: List<Outcome> = if finished is some(id) { [:fired(id)] } else { @fallback }
  (Attempt { strokes: @strokes + 1, candidates, fallback }, finished)
}

// Puts an attempt behind the others. If it has failed, only its fallback is kept.
fn Draft.followed_by(take self, take attempt: Attempt) -> Draft {
  if not attempt.candidates.is_empty() {
    @attempts.push(attempt)
  } else if @attempts.is_empty() {
    @outcomes += attempt.fallback
  } else {
    @attempts[@attempts.size - 1].fallback += attempt.fallback
  }

  self
}

// Reads one more stroke. If that finishes no gesture, it comes to the fallback of `last`, which is
// the attempt after the draft's own, and then to `rest`.
fn Draft.after(self, profile: Profile, stroke: Stroke, last: Attempt, rest: Draft) -> Draft {
  claim every ending: Ending {
    if @can_read(ending, stroke, last, rest, profile) { result.stands_for(ending.whole(), profile) }
  }

  var draft = Draft { outcomes: @outcomes, fallback_mode: rest.fallback_mode }
  proof @covers_none(draft, stroke, last, rest, profile)
  for at, attempt in @attempts + [Attempt { ..last, fallback: last.fallback + rest.outcomes }] {
    invariant draft.fallback_mode == rest.fallback_mode

    // The draft accounts for the attempts so far, each with the new stroke.
    invariant draft.covers_first(at, none, self, stroke, last, rest, profile)

    (longer, finished) = attempt.after(profile, stroke)
    proof @covers_one_more(draft, at, attempt, stroke, last, rest, profile)
    draft = draft.followed_by(longer)

    // A finished gesture takes all of this attempt's strokes, which leaves none for later ones.
    if finished is some(id) {
      return Draft { ..draft, fallback_mode: profile.bindings[id].mode_after() }
    }
  }

  proof @covers_all(draft, stroke, last, rest, profile)
  draft.attempts += rest.attempts
  draft
}

fn Draft.after_single(self, profile: Profile, stroke: Stroke) -> Draft {
  claim every ending: Ending {
    if @can_read_single(ending, stroke, profile) { result.stands_for(ending.whole(), profile) }
  }

  last = fresh_attempt(profile, @fallback_mode, :unmatched)
  @after(profile, stroke, last, Draft { fallback_mode: @fallback_mode })
}

fn Parts.ended(self, profile: Profile, length: Millis, is_cut_short: Bool) -> Draft {
  @earlier.after_single(profile, Stroke { switches: @last, length, is_cut_short })
}

// Ends any open stroke. It's cut short unless one of its own switches was released.
fn Reading.end_stroke(self, profile: Profile, released: Text?) -> Draft {
  claim every play: Play {
    if @stands_for(play, profile) { result.stands_for(play.stroke_ends(released), profile) }
  }

  draft = Draft { attempts: @attempts, fallback_mode: @fallback_mode }
  open = @open else return draft
  stroke = Stroke { switches: open.switches, length: open.elapsed, is_cut_short: released is none }
  parts = @parts else {
    prove every play: Play {
      if @stands_for(play, profile) and play.open() is some(real) {
        draft.can_read_single(
          Ending { place: play.place, base: cleared(@fallback_mode), real: real.ends(released) },
          stroke,
          profile,
        )
      }
    }

    return draft.after_single(profile, stroke)
  }

  is_last_released = released is some(name) and parts.last.has(name)
  rest = parts.ended(profile, open.elapsed, is_cut_short: not is_last_released)
  last = @last_attempt(profile)
  prove every play: Play {
    if @stands_for(play, profile) and play.open() is some(real) {
      draft.can_read(
        Ending { place: play.place, base: @base(play.place, profile), real: real.ends(released) },
        stroke,
        last,
        rest,
        profile,
      )
    }
  } by {
    @can_end(open, parts, released, play, profile)
  }

  draft.after(profile, stroke, last, rest)
}

// One of the open stroke's switches comes up, which ends the stroke.
pub fn Reading.after_up(self, profile: Profile, name: Text) -> Advance {
  claim every play: Play {
    if @stands_for(play, profile) {
      result.is_right(just_ended(play.stroke_ends(released: name)), profile)
    }
  }

  claim every other: Text { not result.next.is_open(other) }

  @end_stroke(profile, released: name).resume(profile, pressed: none)
}

// Another group changes the mode. That decides every stroke, as if a switch that nothing binds had
// gone down: the open stroke is cut short, and no attempt can go on.
pub fn Reading.at_mode_change(self, profile: Profile) -> List<Outcome> {
  claim every play: Play {
    every name: Text {
      if @stands_for(play, profile) and is_unbound(name, profile) {
        decide_all_before(result, name, play, profile)
      }
    }
  }

  draft = @end_stroke(profile, released: none)
  spec ended = draft
  outcomes = draft.outcomes + draft.attempts.flat_map(attempt => attempt.fallback)
  proof ended.unbound_decides_all(outcomes, profile)
  outcomes
}

// The next length at which the step would read this stroke differently.
fn OpenStroke.next_threshold(self, step: Step, together: Millis) -> Millis? {
  claim if result is some(threshold) { threshold > @elapsed }
  claim every length: Int {
    if not (result is some(threshold) and length >= threshold) {
      @lag(length).is_harmless(step, together)
    }
  }

  if @could_grow_into(step, together) { return together }
  if step.switches != @switches { return none }
  if step.shortest > @elapsed { return step.shortest }
  if step.limit is some(limit) and limit > @elapsed { limit } else { none }
}

fn Attempt.next_threshold(self, profile: Profile, open: OpenStroke, together: Millis) -> Millis? {
  claim if result is some(threshold) { threshold > open.elapsed }
  claim every length: Int {
    if not (result is some(threshold) and length >= threshold) {
      @is_blind_to(open.lag(length), together, profile)
    }
  }

  var soonest: Millis? = none
  for id in @candidates {
    threshold = open.next_threshold(@next_step(profile, id), together) else continue
    soonest = min(threshold, soonest else threshold)
  }

  soonest
}

// The next length of the open stroke at which some attempt would read it differently.
fn Reading.attempts_threshold(
  self,
  profile: Profile,
  open: OpenStroke,
  together: Millis,
) -> Millis? {
  claim if result is some(threshold) { threshold > open.elapsed }
  claim every length: Int {
    if not (result is some(threshold) and length >= threshold) {
      @attempts_are_blind_to(open.lag(length), together, profile)
    }
  }

  attempts = @attempts + [@last_attempt(profile)]
  attempts.filter_map(attempt => attempt.next_threshold(profile, open, together)).min()
}

// The next length that matters to the open stroke, or to its last part.
fn Reading.next_threshold(self, profile: Profile, open: OpenStroke) -> Millis? {
  claim if result is some(threshold) { threshold > open.elapsed }
  claim every length: Int {
    if not (result is some(threshold) and length >= threshold) {
      @is_blind_to(open, length, profile)
    }
  }

  whole = @attempts_threshold(profile, open, profile.timing.together)
  parts = @parts else return whole

  // No switch can join a part, so the time for that needs no state of its own.
  last = OpenStroke { switches: parts.last, elapsed: open.elapsed }
  own = parts.earlier.reading(last).attempts_threshold(profile, last, together: 0) else return whole
  min(own, whole else own)
}

// If time alone changes this reading, returns how long that takes and what happens then.
pub fn Reading.after_timeout(take self, profile: Profile) -> (Millis, Advance)? {
  // The reading lasts until the timeout, and then decides what has come due.
  claim if result is some((after, _)) { after > 0 }
  claim every play: Play {
    if (old self).follows(play, profile)
        and (old self).clock(play) >= 0
        and play.now is not :interrupted(_, _) {
      match result {
        some((after, advance)) if (old self).clock(play) >= after =>
          (old self).clock(play) > after or advance.is_right(play, profile)
        else => (old self).stands_for(play, profile)
      }
    }
  }

  claim if result is some((_, advance)) {
    every name: Text {
      if advance.next.is_open(name) { (old self).is_open(name) }
    }
  }

  if @is_at_rest() { return none }
  open = @open else {
    outcomes = @attempts.flat_map(attempt => attempt.fallback)
    advance = Advance { outcomes, next: at_rest(@fallback_mode) }
    proof @gap_decides_all(advance, profile)
    return (profile.timing.gap, advance)
  }

  threshold = try @next_threshold(profile, open)
  @open = OpenStroke { switches: open.switches, elapsed: threshold }
  prove every play: Play {
    if (old self).follows(play, profile)
        and @clock(play) == 0
        and play.now is not :interrupted(_, _) {
      Advance { outcomes: [], next: self }.is_under_way(play, profile)
    }
  }

  (threshold - open.elapsed, Advance { outcomes: [], next: self }.settle(profile))
}

// Says where the player is, as in "mode walk, after puff, with sip down for 400 ms".
pub fn Reading.description(self, profile: Profile) -> Text {
  if @is_at_rest() { return "mode {@fallback_mode}, at rest" }

  front = @front(profile)
  example = profile.bindings[front.candidates[0]]
  var text = "mode {example.mode}"
  ended = example.gesture[..front.strokes].map(step => step.switches.join("+"))
  if not ended.is_empty() { text += ", after {ended.join(", ")}" }
  if @open is some(open) {
    text += ", with {open.switches.join("+")} down"
    if open.elapsed > 0 { text += " for {open.elapsed} ms" }
  }

  text
}
