// Refuses bindings that can't be told apart.
import ./gesture { Stroke, matches, shared_timings }
import ./profile { Binding, BindingId, Profile }
import ./source { Problem, Refused }

data Conflict { earlier: Binding, later: Binding, example: List<Stroke> }

spec fn both_match(a: Binding, b: Binding, strokes: [Stroke]) -> Bool {
  a.mode == b.mode and matches(a.gesture, strokes) and matches(b.gesture, strokes)
}

spec fn are_distinct(a: Binding, b: Binding) -> Bool {
  every strokes: List<Stroke> { not both_match(a, b, strokes) }
}

spec fn all_distinct(bindings: [Binding]) -> Bool {
  every later in 0..bindings.size {
    every earlier in bindings[..later] { are_distinct(earlier, bindings[later]) }
  }
}

spec fn Conflict.is_among(self, bindings: [Binding]) -> Bool {
  both_match(@earlier, @later, @example)
    and any at in 0..bindings.size { bindings[at] == @later and bindings[..at].has(@earlier) }
}

fn first_conflict(before: [Binding], later: Binding) -> Conflict? {
  claim if result is some(found) {
    before.has(found.earlier)
      and found.later == later
      and both_match(found.earlier, later, found.example)
  }

  claim (result is none) == every earlier in before { are_distinct(earlier, later) }

  for earlier in before {
    if earlier.mode != later.mode { continue }
    if shared_timings(earlier.gesture, later.gesture) is some(example) {
      return Conflict { earlier, later, example }
    }
  }

  none
}

// Returns one conflict for each binding that has any with those above it.
fn find_conflicts(bindings: [Binding]) -> List<Conflict> {
  claim result.is_empty() == all_distinct(bindings)
  claim every found in result { found.is_among(bindings) }

  var conflicts = List<Conflict>()
  for at, binding in bindings {
    if first_conflict(bindings[..at], binding) is some(conflict) { conflicts.push(conflict) }
  }

  conflicts
}

fn timings_text(strokes: [Stroke]) -> Text {
  strokes.map(stroke => "{stroke.switches.join("+")} for {stroke.length} ms").join(", then ")
}

fn Conflict.problem(self) -> Problem {
  Problem {
    line: @later.line,
    message: "in mode {@later.mode}, '{@later.written}' and '{@earlier.written}' "
      + "(line {@earlier.line}) both match {timings_text(@example)}",
  }
}

// A profile in which no timings match two bindings of one mode. Only these are compiled.
pub type Unambiguous { pub readonly profile: Profile }
  claim all_distinct(@profile.bindings)

// The table finds a mode's bindings through `Profile.modes`, and no timings match two of those.
pub proof fn no_mode_is_ambiguous(
  checked: Unambiguous,
  mode: Text,
  a: BindingId,
  b: BindingId,
  strokes: List<Stroke>,
) {
  require checked.profile.modes.get(mode) is some(ids) and ids.has(a) and ids.has(b)
  require matches(checked.profile.bindings[a].gesture, strokes)
  require matches(checked.profile.bindings[b].gesture, strokes)

  claim a == b
}

pub fn check(take profile: Profile) -> Unambiguous {
  claim succeeds == all_distinct(old profile.bindings)
  claim if succeeds { identical(result.profile, old profile) }

  // Each message is on the line of a binding that conflicts, and ends with timings that show it.
  claim if fails Refused { problems } {
    problems.size > 0 and every problem in problems {
      any found: Conflict {
        found.is_among(old profile.bindings)
          and problem.line == found.later.line
          and problem.message.ends_with(timings_text(found.example))
      }
    }
  }

  conflicts = find_conflicts(profile.bindings)
  if not conflicts.is_empty() {
    fail Refused { problems: conflicts.map(each => each.problem()) }
  }

  Unambiguous { profile }
}
