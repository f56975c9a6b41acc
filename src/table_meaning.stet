// What it means for a table's rows to do what their readings say.
part of state_table

// The command is the binding's own action. A hold lasts for the switches of its last stroke, and is
// a tap if those are up again.
pub spec fn carries_out(command: Command, binding: Binding, is_still_down: Bool) -> Bool {
  match binding.action {
    :tap(button) => command == :tap(button)
    :toggle(button) => command == :toggle(button)
    :mode(_) => command is :release_all
    :hold(button) if is_still_down => command == :hold(button, binding.last_step().switches)
    :hold(button) => command == :tap(button)
  }
}

pub spec fn Effect.stands_for(self, outcome: Outcome, profile: Profile) -> Bool {
  :fire(id, command) = self else return outcome is :unmatched
  is_still_down = outcome == :fired_while_down(id)
  (is_still_down or outcome == :fired(id))
    and Int(id) < profile.bindings.size
    and carries_out(command, profile.bindings[id], is_still_down)
}

// The row has an effect for each of the advance's outcomes, and leads to its reading.
pub spec fn Transition.makes(self, advance: Advance, profile: Profile, states: [State]) -> Bool {
  Int(@next) < states.size
    and states[Int(@next)].reading == advance.next
    and @effects.size == advance.outcomes.size
    and every at, effect in @effects { effect.stands_for(advance.outcomes[at], profile) }
}

// The state has a row for just the inputs that its reading takes, and each does what that says.
pub spec fn State.is_complete(self, profile: Profile, states: [State]) -> Bool {
  are_down_rows(@on_down, @reading, profile, states)
    and are_up_rows(@on_up, @reading, profile, states)
    and is_timeout_row(@timeout, @reading, profile, states)
}

pub spec fn Down.is_row_for(
  self,
  name: Text,
  from: Reading,
  profile: Profile,
  states: [State],
) -> Bool {
  (from.after_down(profile, name) returns _)
    and @joins == from.after_down(profile, name).1
    and @transition.makes(from.after_down(profile, name).0, profile, states)
}

pub spec fn are_down_rows(
  rows: Map<Text, Down>,
  from: Reading,
  profile: Profile,
  states: [State],
) -> Bool {
  (every name: Text {
    rows.has(name) == (profile.switches.has(name) and not from.is_open(name))
  }) and every name, down in rows { down.is_row_for(name, from, profile, states) }
}

pub spec fn are_up_rows(
  rows: Map<Text, Transition>,
  from: Reading,
  profile: Profile,
  states: [State],
) -> Bool {
  (every name: Text { rows.has(name) == from.is_open(name) }) and every _, transition in rows {
    (from.after_up(profile) returns _) and transition.makes(from.after_up(profile), profile, states)
  }
}

pub spec fn is_timeout_row(
  row: Timeout?,
  from: Reading,
  profile: Profile,
  states: [State],
) -> Bool {
  (from.after_timeout(profile) returns _) and match (row, from.after_timeout(profile)) {
    (some(timeout), some((after, advance))) =>
      timeout.after == after and timeout.transition.makes(advance, profile, states)
    (none, none) => true
    else => false
  }
}

// The command is its binding's action, whether or not the switches are still down.
pub spec fn Effect.is_bound(self, profile: Profile) -> Bool {
  :fire(id, command) = self else return true
  profile.bindings.get(Int(id)) is some(binding)
    and (carries_out(command, binding, true) or carries_out(command, binding, false))
}

pub spec fn Effect.holds_for(self, name: Text) -> Bool {
  self is :fire(_, :hold(_, until)) and until.has(name)
}

// Whether the row holds a button for this switch, or leads to a state that has it down.
pub spec fn Transition.needs_down(self, states: [State], name: Text) -> Bool {
  (any effect in @effects { effect.holds_for(name) })
    or (states.get(Int(@next)) is some(state) and state.reading.is_open(name))
}

pub proof fn Transition.needs_what_it_makes(
  self,
  advance: Advance,
  profile: Profile,
  states: [State],
) {
  about @makes(advance, profile, states)

  require @makes(advance, profile, states)

  claim every effect in @effects { effect.is_bound(profile) }
  claim every name: Text {
    if @needs_down(states, name) { advance.needs_down(profile, name) }
  }
}
