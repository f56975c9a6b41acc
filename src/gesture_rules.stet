// Rules 1 and 2 of NOTES.md, in terms of the strokes that a player really made. Only claims use
// these, and they know nothing of how a Reading keeps track.
import ./gesture { Step, Stroke, Switches }
import ./profile { Binding, Profile }
import ./reading { Outcome }

// A stroke that has ended. A combination has a part for each switch, and a single switch has none.
// `stages` has what the stroke would have been, had each switch that joined it cut it short
// instead.
pub spec data Ended { stroke: Stroke, parts: List<Stroke>, stages: List<Stroke> }

// A stroke whose switches are down, and whose length is how long it has lasted so far. `last` is
// the switch that went down last, and `earlier` has a part for each of the others.
pub spec data Open { stroke: Stroke, earlier: List<Stroke>, last: Switches, stages: List<Stroke> }

pub spec type Now =
  | paused(Int)  // The last stroke ended this many milliseconds ago.
  | down(Open)
  | may_join(Open, switch: Text)  // Another switch is going down, and may join the stroke.

// Where the next gesture begins: the mode in force, and the ended strokes that are undecided.
pub spec data Place { mode: Text, ended: List<Ended> }

// What the player has done, and what he's doing.
pub spec data Play { place: Place, now: Now }

pub spec fn Play.open(self) -> Open? {
  match @now {
    :paused(_) => none
    :down(open) | :may_join(open, _) => open
  }
}

pub spec fn Open.cut_short(self) -> Stroke { Stroke { ..@stroke, is_cut_short: true } }

pub spec fn Open.last_part(self, is_cut_short: Bool) -> Stroke {
  Stroke { switches: @last, length: @stroke.length, is_cut_short }
}

// A switch joins the stroke, which then has all of `switches`. That cuts the last part short.
pub spec fn Open.joined_by(self, name: Text, switches: Switches) -> Open {
  Open {
    stroke: Stroke { switches, length: 0 },
    earlier: @earlier + [@last_part(is_cut_short: true)],
    last: [name],
    stages: @stages + [@cut_short()],
  }
}

// The stroke ends as one of its switches is released, or else as another goes down. Its last part
// is cut short unless that part's own switch was released.
pub spec fn Open.ends(self, released: Text?) -> Ended {
  last = @last_part(is_cut_short: not (released is some(name) and @last.has(name)))
  Ended {
    stroke: Stroke { ..@stroke, is_cut_short: released is none },
    parts: if @earlier.is_empty() { [] } else { @earlier + [last] },
    stages: @stages,
  }
}

pub spec fn Place.followed_by(self, more: [Ended]) -> Place {
  Place { mode: @mode, ended: @ended + more }
}

pub spec fn Play.stroke_ends(self, released: Text?) -> Place {
  if @open() is some(open) { @place.followed_by([open.ends(released)]) } else { @place }
}

// The moment at which the last of these strokes ended.
pub spec fn just_ended(place: Place) -> Play { Play { place, now: :paused(0) } }

// A stroke of one switch is open.
pub spec fn alone(stroke: Stroke) -> Now {
  :down(Open { stroke, earlier: [], last: stroke.switches, stages: [] })
}

// A switch goes down without joining anything.
pub spec fn Play.pressed(self, name: Text) -> Play {
  Play { place: @stroke_ends(released: none), now: alone(Stroke { switches: [name], length: 0 }) }
}

pub spec fn only_taps(mode: Text, switches: Switches, profile: Profile) -> Bool {
  every binding in profile.bindings {
    binding.mode != mode or every step in binding.gesture {
      step.switches != switches or (step.shortest == 0 and step.limit is not none)
    }
  }
}

// Nobody can tell how long a stroke that was cut short would have been. So it only counts as a hold
// that it had reached, or if the binding's own mode only ever taps those switches.
pub spec fn fits(binding: Binding, at: Int, stroke: Stroke, profile: Profile) -> Bool {
  step = binding.gesture.get(at) else return false
  step.matches(stroke)
    and (not stroke.is_cut_short
      or step.limit is none
      or only_taps(binding.mode, stroke.switches, profile))
}

// The binding is in the mode in force, and agrees with the ended strokes for as far as both go.
pub spec fn agrees(binding: Binding, place: Place, profile: Profile) -> Bool {
  binding.mode == place.mode and every at in 0..min(binding.gesture.size, place.ended.size) {
    fits(binding, at, place.ended[at].stroke, profile)
  }
}

// The step that the binding asks for next, if all of the ended strokes were the start of it.
pub spec fn step_to_come(binding: Binding, place: Place, profile: Profile) -> Step? {
  if agrees(binding, place, profile) { binding.gesture.get(place.ended.size) } else { none }
}

// How many switches are in the binding's last stroke.
pub spec fn width(binding: Binding) -> Size {
  binding.gesture[binding.gesture.size - 1].switches.size
}

// The binding's last step fits a stroke as it was before some switch joined it. A gesture of one
// stroke on one switch is left to the parts.
pub spec fn fits_a_stage(binding: Binding, stages: [Stroke], profile: Profile) -> Bool {
  (binding.gesture.size > 1 or width(binding) > 1)
    and any stage in stages { fits(binding, binding.gesture.size - 1, stage, profile) }
}

pub spec fn has_ended(binding: Binding, place: Place, profile: Profile) -> Bool {
  last = binding.gesture.size - 1
  made = place.ended.get(last) else return false
  binding.mode == place.mode
    and (every at in 0..last { fits(binding, at, place.ended[at].stroke, profile) })
    and (fits(binding, last, made.stroke, profile) or fits_a_stage(binding, made.stages, profile))
}

// The binding was finished before a switch joined the open stroke.
pub spec fn stays_finished(binding: Binding, play: Play, profile: Profile) -> Bool {
  agrees(binding, play.place, profile)
    and binding.gesture.size == play.place.ended.size + 1
    and play.open() is some(open)
    and fits_a_stage(binding, open.stages, profile)
}

// The binding ends in a hold, which the open stroke has reached.
pub spec fn is_held(binding: Binding, play: Play, profile: Profile) -> Bool {
  step_to_come(binding, play.place, profile) is some(step)
    and binding.gesture.size == play.place.ended.size + 1
    and step.limit is none
    and play.open() is some(open)
    and step.matches(open.stroke)
}

// Some gesture would have the open stroke as its last, if that were cut short now.
pub spec fn would_finish(play: Play, profile: Profile) -> Bool {
  open = play.open() else return false
  last = play.place.ended.size
  any binding in profile.bindings {
    agrees(binding, play.place, profile)
      and binding.gesture.size == last + 1
      and (fits(binding, last, open.cut_short(), profile)
        or fits_a_stage(binding, open.stages, profile))
  }
}

// The step has these switches and more, and there's still time for the rest to go down.
pub spec fn can_grow(stroke: Stroke, step: Step, profile: Profile) -> Bool {
  stroke.length < profile.timing.together
    and stroke.switches.size < step.switches.size
    and every name in stroke.switches { step.switches.has(name) }
}

// The binding isn't finished, and the player could still go on to finish it.
pub spec fn could_still_match(binding: Binding, play: Play, profile: Profile) -> Bool {
  step = step_to_come(binding, play.place, profile) else return false
  match play.now {
    :paused(pause) => not play.place.ended.is_empty() and pause < profile.timing.gap
    :may_join(open, name) => can_grow(open.stroke, step, profile) and step.switches.has(name)
    :down(open) => {
      is_too_long = step.limit is some(limit) and open.stroke.length >= limit
      can_grow(open.stroke, step, profile)
        or (open.stroke.switches == step.switches
          and not is_too_long
          and not is_held(binding, play, profile))
    }
  }
}

pub spec fn must_wait(play: Play, profile: Profile) -> Bool {
  any binding in profile.bindings { could_still_match(binding, play, profile) }
}

// How many parts the oldest stroke has.
pub spec fn Play.oldest_parts(self) -> Int {
  if @place.ended.first() is some(oldest) { return oldest.parts.size }
  if @open() is some(open) and not open.earlier.is_empty() { open.earlier.size + 1 } else { 0 }
}

pub spec fn is_finished(binding: Binding, play: Play, profile: Profile) -> Bool {
  has_ended(binding, play.place, profile)
    or is_held(binding, play, profile)
    or stays_finished(binding, play, profile)
}

// Rule 2: what fires is the longest gesture that he finished. If the oldest stroke begins none, it
// falls through if it's a combination, and only otherwise is it discarded.
pub spec fn is_longest(outcome: Outcome, play: Play, profile: Profile) -> Bool {
  match outcome {
    :fired(id) => profile.bindings.get(Int(id)) is some(binding)
      and none_is_longer(binding.gesture.size, width(binding), play, profile)
      and is_finished(binding, play, profile)
    :fell_through => none_is_longer(0, 0, play, profile) and play.oldest_parts() > 0
    :unmatched => none_is_longer(0, 0, play, profile) and play.oldest_parts() == 0
  }
}

// The longest has the most strokes, and then the most switches in its last.
pub spec fn none_is_longer(strokes: Int, switches: Int, play: Play, profile: Profile) -> Bool {
  every binding in profile.bindings {
    if is_finished(binding, play, profile) {
      binding.gesture.size < strokes
        or (binding.gesture.size == strokes and width(binding) <= switches)
    }
  }
}

// Each part is now a stroke of its own.
pub spec fn apart(parts: [Stroke]) -> List<Ended> {
  parts.map(stroke => Ended { stroke, parts: [], stages: [] })
}

// The oldest stroke's first few switches are used up, and any others take its place as parts. If
// it's still open, its last part carries on.
pub spec fn Play.split(self, used: Size) -> Play {
  if used >= @oldest_parts() { return @without(1, @place.mode) }
  mode = @place.mode
  if @place.ended.first() is some(oldest) {
    return Play {
      place: Place { mode, ended: apart(oldest.parts[used..]) + @place.ended[1..] },
      now: @now,
    }
  }

  open = @open() else return self
  Play {
    place: Place { mode, ended: apart(open.earlier[used..]) },
    now: alone(open.last_part(is_cut_short: false)),
  }
}

// The oldest few strokes are used up, and play goes on in this mode.
pub spec fn Play.without(self, strokes: Size, mode: Text) -> Play {
  if strokes > @place.ended.size { return just_ended(Place { mode, ended: [] }) }
  Play { place: Place { mode, ended: @place.ended[strokes..] }, now: @now }
}

// An outcome uses up its own strokes, but no switch that joined the last one later. Only a change
// of mode changes the mode.
pub spec fn Play.after(self, outcome: Outcome, profile: Profile) -> Play {
  match outcome {
    :fired(id) => {
      binding = profile.bindings.get(Int(id)) else return self
      mode = if binding.action is :mode(name) { name } else { @place.mode }
      @without(binding.gesture.size - 1, mode).split(used: width(binding))
    }
    :unmatched => @without(1, @place.mode)
    :fell_through => @split(used: 0)
  }
}

pub spec fn Play.after_all(self, outcomes: [Outcome], profile: Profile) -> Play {
  first = outcomes.first() else return self
  @after(first, profile).after_all(outcomes[1..], profile)
}

// Only strokes that have ended make way for a switch to join the open one, and only if that breaks
// up no gesture which the switch would otherwise finish (rule 2).
pub spec fn may_make_way(play: Play, profile: Profile) -> Bool {
  not play.place.ended.is_empty() and not would_finish(play, profile)
}

// Rule 1: nothing is decided while a binding could still match.
pub spec fn is_due(outcome: Outcome, play: Play, profile: Profile) -> Bool {
  can_decide = match play.now {
    :paused(_) => not play.place.ended.is_empty()
    :down(_) => true
    :may_join(_, _) => may_make_way(play, profile)
  }

  can_decide and not must_wait(play, profile) and is_longest(outcome, play, profile)
}

// Each outcome is due in its turn.
pub spec fn are_due(outcomes: [Outcome], play: Play, profile: Profile) -> Bool {
  first = outcomes.first() else return true
  is_due(first, play, profile) and are_due(outcomes[1..], play.after(first, profile), profile)
}

// What would be decided before a switch could join the open stroke, and the switches that it'd
// have.
pub spec data Clearance { outcomes: List<Outcome>, switches: Switches }

// Strokes are decided until some binding asks for the switch to join, or no more may make way.
pub spec fn Clearance.clears_way(self, play: Play, profile: Profile) -> Bool {
  :may_join(open, name) = play.now else return false
  cleared = play.after_all(@outcomes, profile)
  are_due(@outcomes, play, profile)
    and if must_wait(cleared, profile) {
      every other: Text {
        @switches.has(other) == (open.stroke.switches.has(other) or other == name)
      }
    } else {
      not may_make_way(cleared, profile)
    }
}

pub spec fn is_unbound(name: Text, profile: Profile) -> Bool {
  every binding in profile.bindings {
    every step in binding.gesture { not step.switches.has(name) }
  }
}

// What a change of mode has to do to another group: decide what this switch going down would, which
// is every stroke before its own.
pub spec fn decide_all_before(
  outcomes: [Outcome],
  name: Text,
  play: Play,
  profile: Profile,
) -> Bool {
  pressed = play.pressed(name)
  left = pressed.after_all(outcomes, profile)
  are_due(outcomes, pressed, profile) and left.place.ended.is_empty() and left.now == pressed.now
}
