// The stroke that he is making, and which steps it could still match.
part of reading

// A stroke whose switches are still down. `elapsed` is the last threshold that it has passed.
pub data OpenStroke { switches: Switches, elapsed: Millis }

fn OpenStroke.cut_short(self) -> Stroke {
  Stroke { switches: @switches, length: @elapsed, is_cut_short: true }
}

fn OpenStroke.completes_hold(self, step: Step) -> Bool {
  step.is_hold() and step.matches(Stroke { switches: @switches, length: @elapsed })
}

// Whether the step needs more switches, and there's still time for them to go down.
fn OpenStroke.could_grow_into(self, step: Step, together: Millis) -> Bool {
  @elapsed < together
    and @switches.size < step.switches.size
    and @switches.all(name => step.switches.has(name))
}

fn OpenStroke.could_match(self, step: Step, together: Millis) -> Bool {
  is_too_long = step.limit is some(limit) and @elapsed >= limit
  (@switches == step.switches and not is_too_long) or @could_grow_into(step, together)
}
