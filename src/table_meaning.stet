// What it means for a table's rows to do what their readings say.
part of state_table

// The command is the binding's own action. A hold lasts for the switches of its last stroke, and is
// a tap if those are up again.
pub spec fn carries_out(command: Command, binding: Binding, is_still_down: Bool) -> Bool {
  match binding.action {
    :tap(button) => command == :tap(button)
    :toggle(button) => command == :toggle(button)
    :mode(_) => command is :release_all
    :hold(button) if is_still_down => command == :hold(button, binding.last_step().switches)
    :hold(button) => command == :tap(button)
  }
}

pub spec fn presses_used(outcomes: [Outcome], profile: Profile) -> Int {
  outcomes.sum(outcome => outcome.presses(profile))
}

// The gesture's last stroke didn't end at an earlier input, and its switches are down after this
// one. `outcomes` go up to the gesture's own.
pub spec fn is_still_down(
  binding: Binding,
  outcomes: [Outcome],
  from: Reading,
  input: Input,
  profile: Profile,
) -> Bool {
  presses_used(outcomes, profile) > from.ended_presses(profile)
    and every name in binding.last_step().switches {
      input == :down(name) or (from.is_open(name) and input != :up(name))
    }
}

// There's an effect for each outcome, in order, except that falling through does nothing by itself.
pub spec fn are_effects(
  effects: [Effect],
  outcomes: [Outcome],
  from: Reading,
  input: Input,
  profile: Profile,
) -> Bool {
  outcome = outcomes.last() else return effects.is_empty()
  if outcome is :fell_through {
    return are_effects(effects, outcomes[..outcomes.size - 1], from, input, profile)
  }

  effect = effects.last() else return false
  are_effects(effects[..effects.size - 1], outcomes[..outcomes.size - 1], from, input, profile)
    and match effect {
      :discard => outcome is :unmatched
      :fire(id, command) => outcome == :fired(id)
        and profile.bindings.get(Int(id)) is some(binding)
        and carries_out(command, binding, is_still_down(binding, outcomes, from, input, profile))
    }
}

// The row has the effects of the advance's outcomes, and leads to its reading.
pub spec fn Transition.makes(
  self,
  advance: Advance,
  from: Reading,
  input: Input,
  profile: Profile,
  states: [State],
) -> Bool {
  Int(@next) < states.size
    and states[Int(@next)].reading == advance.next
    and are_effects(@effects, advance.outcomes, from, input, profile)
}

// The state has a row for just the inputs that its reading takes, and each does what that says.
pub spec fn State.is_complete(self, profile: Profile, group: Text?, states: [State]) -> Bool {
  are_down_rows(@on_down, @reading, profile, states)
    and are_up_rows(@on_up, @reading, profile, states)
    and is_timeout_row(@timeout, @reading, profile, states)
    and is_mode_change_row(@on_mode_change, @reading, profile, group)
}

pub spec fn Transition.is_down_row(
  self,
  name: Text,
  from: Reading,
  profile: Profile,
  states: [State],
) -> Bool {
  (from.after_down(profile, name) returns _)
    and @makes(from.after_down(profile, name), from, :down(name), profile, states)
}

pub spec fn are_down_rows(
  rows: Map<Text, Transition>,
  from: Reading,
  profile: Profile,
  states: [State],
) -> Bool {
  (every name: Text {
    rows.has(name) == (profile.switches.has(name) and not from.is_open(name))
  }) and every name, down in rows { down.is_down_row(name, from, profile, states) }
}

pub spec fn are_up_rows(
  rows: Map<Text, Transition>,
  from: Reading,
  profile: Profile,
  states: [State],
) -> Bool {
  (every name: Text { rows.has(name) == from.is_open(name) }) and every name, transition in rows {
    (from.after_up(profile, name) returns _)
      and transition.makes(from.after_up(profile, name), from, :up(name), profile, states)
  }
}

pub spec fn is_timeout_row(
  row: Timeout?,
  from: Reading,
  profile: Profile,
  states: [State],
) -> Bool {
  (from.after_timeout(profile) returns _) and match (row, from.after_timeout(profile)) {
    (some(timeout), some((after, advance))) =>
      timeout.after == after and timeout.transition.makes(advance, from, :timeout, profile, states)
    (none, none) => true
    else => false
  }
}

// A group's state has this row unless it's at rest.
pub spec fn is_mode_change_row(
  row: List<Effect>?,
  from: Reading,
  profile: Profile,
  group: Text?,
) -> Bool {
  effects = row else return group is none or from.is_at_rest()
  (from.at_mode_change(profile) returns _)
    and are_effects(effects, from.at_mode_change(profile), from, :mode_change, profile)
}

// The table reads all of the bindings, with its own group's switches and times.
pub spec fn StateTable.is_for(self, group: Int, whole: Profile) -> Bool {
  @profile.bindings == whole.bindings
    and identical(@profile.modes, whole.modes)
    and @group == whole.groups.keys().get(group)
    and if whole.groups.values().get(group) is some(declared) {
      @profile.switches == declared.switches and @profile.timing == declared.timing
    } else {
      identical(@profile, whole)
    }
}

// The command is its binding's action, whether or not the switches are still down.
pub spec fn Effect.is_bound(self, profile: Profile) -> Bool {
  :fire(id, command) = self else return true
  profile.bindings.get(Int(id)) is some(binding)
    and (carries_out(command, binding, true) or carries_out(command, binding, false))
}

pub spec fn Effect.holds_for(self, name: Text) -> Bool {
  self is :fire(_, :hold(_, until)) and until.has(name)
}

// Whether the row holds a button for this switch, or leads to a state that has it down.
pub spec fn Transition.needs_down(self, states: [State], name: Text) -> Bool {
  (any effect in @effects { effect.holds_for(name) })
    or (states.get(Int(@next)) is some(state) and state.reading.is_open(name))
}

proof fn effects_are_bound(
  effects: [Effect],
  outcomes: [Outcome],
  from: Reading,
  input: Input,
  profile: Profile,
) {
  require are_effects(effects, outcomes, from, input, profile)
  decreases outcomes.size
  claim every effect in effects {
    effect.is_bound(profile) and every name: Text {
      if effect.holds_for(name) { input.leaves_down(from, name) }
    }
  }

  if outcomes.last() is some(last) {
    earlier = if last is :fell_through { effects } else { effects[..effects.size - 1] }
    effects_are_bound(earlier, outcomes[..outcomes.size - 1], from, input, profile)
  }
}

pub proof fn Transition.needs_what_it_makes(
  self,
  advance: Advance,
  from: Reading,
  input: Input,
  profile: Profile,
  states: [State],
) {
  about @makes(advance, from, input, profile, states)

  require @makes(advance, from, input, profile, states)

  claim every effect in @effects { effect.is_bound(profile) }
  claim every name: Text {
    if @needs_down(states, name) { advance.next.is_open(name) or input.leaves_down(from, name) }
  }

  effects_are_bound(@effects, advance.outcomes, from, input, profile)
}

pub proof fn mode_change_row_is_bound(
  row: List<Effect>?,
  from: Reading,
  profile: Profile,
  group: Text?,
) {
  about is_mode_change_row(row, from, profile, group)

  require is_mode_change_row(row, from, profile, group)

  claim if row is some(effects) {
    every effect in effects { effect.is_bound(profile) }
  }

  if row is some(effects) {
    effects_are_bound(effects, from.at_mode_change(profile), from, :mode_change, profile)
  }
}
