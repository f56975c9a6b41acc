// Rules 1 and 2 of NOTES.md, in terms of the strokes that a player really made. Only claims use
// these, and they know nothing of how a Reading keeps track.
import ./gesture { Step, Stroke, Switches }
import ./profile { Binding, Profile }
import ./reading { Outcome }

pub spec type Now =
  | paused(Int)                    // The last stroke ended this many milliseconds ago.
  | down(Stroke)                   // The stroke's length is how long it has lasted so far.
  | interrupted(Stroke, by: Text)  // Another switch is going down, and may join the stroke.

// What the player has done, and what he's doing.
pub spec data Play { ended: List<Stroke>, now: Now }

// Where the next gesture begins: the mode in force, and how many strokes have been decided.
pub spec data Place { mode: Text, at: Int }

pub spec fn Play.open(self) -> Stroke? {
  match @now {
    :paused(_) => none
    :down(stroke) | :interrupted(stroke, _) => stroke
  }
}

pub spec fn Play.strokes(self) -> Int {
  @ended.size + if @now is :paused(_) { 0 } else { 1 }
}

// The moment at which the open stroke ends.
pub spec fn Play.stroke_ends(self, is_cut_short: Bool) -> Play {
  stroke = @open() else return Play { ended: @ended, now: :paused(0) }
  Play { ended: @ended + [Stroke { ..stroke, is_cut_short }], now: :paused(0) }
}

pub spec fn Play.interrupted_by(self, name: Text) -> Play {
  if @open() is some(stroke) {
    Play { ended: @ended, now: :interrupted(stroke, name) }
  } else {
    self
  }
}

// The moment at which these switches are all down. They replace the open stroke, or cut it short.
pub spec fn Play.pressed(self, switches: Switches, joins: Bool) -> Play {
  Play {
    ended: if joins { @ended } else { @stroke_ends(is_cut_short: true).ended },
    now: :down(Stroke { switches, length: 0 }),
  }
}

pub spec fn only_taps(mode: Text, switches: Switches, profile: Profile) -> Bool {
  every binding in profile.bindings {
    binding.mode != mode or every step in binding.gesture {
      step.switches != switches or (step.shortest == 0 and step.limit is not none)
    }
  }
}

// Nobody can tell how long a stroke that was cut short would have been. So it only counts as a hold
// that finishes the gesture, or if the binding's own mode only ever taps those switches.
pub spec fn fits(binding: Binding, at: Int, stroke: Stroke, profile: Profile) -> Bool {
  step = binding.gesture.get(at) else return false
  step.matches(stroke)
    and (not stroke.is_cut_short
      or (at == binding.gesture.size - 1 and step.limit is none)
      or only_taps(binding.mode, stroke.switches, profile))
}

// The binding is in the mode in force, and agrees with the ended strokes for as far as both go.
pub spec fn agrees(binding: Binding, place: Place, ended: [Stroke], profile: Profile) -> Bool {
  binding.mode == place.mode
    and 0 <= place.at <= ended.size
    and every at in 0..min(binding.gesture.size, ended.size - place.at) {
      fits(binding, at, ended[place.at + at], profile)
    }
}

// The step that the binding asks for next, if all of the ended strokes were the start of it.
pub spec fn step_to_come(
  binding: Binding,
  place: Place,
  ended: [Stroke],
  profile: Profile,
) -> Step? {
  if agrees(binding, place, ended, profile) {
    binding.gesture.get(ended.size - place.at)
  } else {
    none
  }
}

pub spec fn has_ended(binding: Binding, place: Place, ended: [Stroke], profile: Profile) -> Bool {
  agrees(binding, place, ended, profile) and place.at + binding.gesture.size <= ended.size
}

// The binding ends in a hold, which the open stroke has reached.
pub spec fn is_held(binding: Binding, place: Place, play: Play, profile: Profile) -> Bool {
  step_to_come(binding, place, play.ended, profile) is some(step)
    and place.at + binding.gesture.size == play.ended.size + 1
    and step.limit is none
    and play.open() is some(stroke)
    and step.matches(stroke)
}

// The step has these switches and more, and there's still time for the rest to go down.
pub spec fn can_grow(stroke: Stroke, step: Step, profile: Profile) -> Bool {
  stroke.length < profile.timing.together
    and stroke.switches.size < step.switches.size
    and every name in stroke.switches { step.switches.has(name) }
}

// The binding isn't finished, and the player could still go on to finish it.
pub spec fn could_still_match(
  binding: Binding,
  place: Place,
  play: Play,
  profile: Profile,
) -> Bool {
  step = step_to_come(binding, place, play.ended, profile) else return false
  match play.now {
    :paused(pause) => pause < profile.timing.gap
    :interrupted(stroke, name) => can_grow(stroke, step, profile) and step.switches.has(name)
    :down(stroke) => {
      is_too_long = step.limit is some(limit) and stroke.length >= limit
      can_grow(stroke, step, profile)
        or (stroke.switches == step.switches
          and not is_too_long
          and not is_held(binding, place, play, profile))
    }
  }
}

pub spec fn must_wait(place: Place, play: Play, profile: Profile) -> Bool {
  any binding in profile.bindings { could_still_match(binding, place, play, profile) }
}

// Rule 2: what fires is the longest gesture that he finished, and a stroke is only discarded if it
// begins none.
pub spec fn is_longest(outcome: Outcome, place: Place, play: Play, profile: Profile) -> Bool {
  :fired(id) = outcome else return none_is_longer(0, place, play, profile)
  binding = profile.bindings.get(Int(id)) else return false
  none_is_longer(binding.gesture.size, place, play, profile)
    and (has_ended(binding, place, play.ended, profile) or is_held(binding, place, play, profile))
}

pub spec fn none_is_longer(strokes: Int, place: Place, play: Play, profile: Profile) -> Bool {
  every binding in profile.bindings {
    if has_ended(binding, place, play.ended, profile) or is_held(binding, place, play, profile) {
      binding.gesture.size <= strokes
    }
  }
}

// An outcome uses up its own strokes, and only a change of mode changes the mode.
pub spec fn Place.after(self, outcome: Outcome, profile: Profile) -> Place {
  :fired(id) = outcome else return Place { mode: @mode, at: @at + 1 }
  binding = profile.bindings.get(Int(id)) else return self
  Place {
    mode: if binding.action is :mode(name) { name } else { @mode },
    at: @at + binding.gesture.size,
  }
}

// Rule 1: nothing is decided while a binding could still match.
pub spec fn is_due(outcome: Outcome, place: Place, play: Play, profile: Profile) -> Bool {
  0 <= place.at < play.strokes()
    and not must_wait(place, play, profile)
    and is_longest(outcome, place, play, profile)
}

// Each outcome is due in its turn, and together they use up just the strokes between two places.
pub spec fn decides(
  outcomes: [Outcome],
  from: Place,
  to: Place,
  play: Play,
  profile: Profile,
) -> Bool {
  first = outcomes.first() else return from == to
  is_due(first, from, play, profile)
    and decides(outcomes[1..], from.after(first, profile), to, play, profile)
}

// Strokes are decided until some binding asks for the switch to join, or none are left.
pub spec fn clears_way(
  outcomes: [Outcome],
  name: Text,
  from: Place,
  to: Place,
  play: Play,
  profile: Profile,
) -> Bool {
  decides(outcomes, from, to, play.interrupted_by(name), profile)
    and (to.at == play.strokes() or must_wait(to, play.interrupted_by(name), profile))
}
