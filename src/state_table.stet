// Compiles a profile into a table of states, timeouts and button actions for each group.
part table_meaning

import ./buttons { Command }
import ./conflicts { Unambiguous }
import ./gesture { Millis, presses }
import ./profile { Binding, BindingId, Profile }
import ./reading { Advance, Outcome, Reading }

pub type StateId = index of StateTable.states

pub type Effect = fire(BindingId, Command) | discard

// How many of the oldest undecided presses it uses up. Only a stroke of one switch is discarded.
pub fn Effect.presses(self, profile: Profile) -> Int {
  match self {
    :fire(id, _) => presses(profile.bindings[id].gesture)
    :discard => 1
  }
}

pub fn Effect.changes_mode(self) -> Bool {
  claim every profile: Profile {
    if @is_bound(profile) {
      result == (self is :fire(id, _) and profile.bindings[id].action is :mode(_))
    }
  }

  self is :fire(_, :release_all)
}

pub type Input = down(Text) | up(Text) | timeout | mode_change

// Every transition restarts the table's one clock.
pub data Transition { effects: List<Effect>, next: StateId }
pub data Timeout { after: Millis, transition: Transition }

pub data State {
  reading: Reading,
  on_down: Map<Text, Transition>,  // This has every switch that isn't in the open stroke.
  on_up: Map<Text, Transition>,    // This has the open stroke's switches. The others are ignored.
  timeout: Timeout?,
  on_mode_change: List<Effect>?,  // Another group interrupts. This leads to rest in the new mode.
}

// The states begin with one at rest for each mode, and play starts in the first.
pub type StateTable {
  pub readonly group: Text?,      // This is none if the file has no groups.
  pub readonly profile: Profile,  // This is as the table's own group reads it.
  pub readonly states: List<State>,
  pub readonly rest: Map<Text, StateId>,  // Each mode's state at rest.
}
  claim every state in @states { state.is_complete(@profile, @group, @states) }
  claim if @states.first() is some(start) { start.reading.is_at_rest() }
  claim if @profile.modes.keys().first() is some(mode) {
    @states.first() is some(start) and start.reading == reading.at_rest(mode)
  }
  claim every mode, id in @rest {
    @states.get(Int(id)) is some(state) and state.reading == reading.at_rest(mode)
  }

// The tables are in the order of the groups. With no groups, there's one for all the switches.
pub type Tables { pub readonly profile: Profile, pub readonly by_group: List<StateTable> }
  claim @by_group.size == max(@profile.groups.size, 1)
  claim every group, table in @by_group { table.is_for(group, @profile) }

// A hold that had to wait until its switches were up again is a tap, since nothing would end it.
fn command_for(binding: Binding, is_still_down: Bool) -> Command {
  claim (result is :release_all) == (binding.action is :mode(_))
  claim if result is :hold(_, until) {
    is_still_down and until == binding.gesture[binding.gesture.size - 1].switches
  }

  match binding.action {
    :hold(button) if is_still_down => :hold(button, binding.last_step().switches)
    :hold(button) | :tap(button) => :tap(button)
    :toggle(button) => :toggle(button)
    :mode(_) => :release_all
  }
}

// Whether the table knows that the switch is down, just after this input.
pub fn Input.leaves_down(self, from: Reading, name: Text) -> Bool {
  match self {
    :down(pressed) => from.is_open(name) or name == pressed
    :up(released) => from.is_open(name) and name != released
    :timeout | :mode_change => from.is_open(name)
  }
}

fn effects_of(profile: Profile, from: Reading, input: Input, outcomes: [Outcome]) -> List<Effect> {
  claim are_effects(result, outcomes, from, input, profile)

  var effects = List<Effect>(), used = 0
  for at, outcome in outcomes {
    invariant used == presses_used(outcomes[..at], profile)

    used += outcome.presses(profile)
    match outcome {
      :fired(id) => {
        binding = profile.bindings[id]
        is_still_down = used > from.ended_presses(profile)
          and binding.last_step().switches.all(name => input.leaves_down(from, name))
        effects.push(:fire(id, command_for(binding, is_still_down)))
      }
      :unmatched => effects.push(:discard)
      :fell_through => {}
    }
  }

  effects
}

type Builder { states: List<State> = [], ids: Map<Reading, StateId> = Map() }
  claim every reading, id in @ids {
    Int(id) < @states.size and @states[Int(id)].reading == reading
  }

// Returns the reading's state. A new one has no transitions until `table_for` reaches it.
fn Builder.state_for(edit self, reading: Reading) -> StateId {
  claim Int(result) < @states.size and @states[Int(result)].reading == reading
  claim extends(@states, old @states)

  if @ids.get(reading) is some(known) { return known }
  @states.push(State { reading, on_down: Map(), on_up: Map(), timeout: none, on_mode_change: none })
  id = StateId(@states.size - 1)
  @ids[reading] = id
  id
}

// States are only added, so the rows that lead to earlier ones stay right.
spec fn extends(states: [State], earlier: [State]) -> Bool {
  states.size >= earlier.size and every at, state in earlier { identical(states[at], state) }
}

fn Builder.transition(
  edit self,
  profile: Profile,
  from: Reading,
  input: Input,
  advance: Advance,
) -> Transition {
  claim result.makes(advance, from, input, profile, @states)
  claim extends(@states, old @states)

  effects = effects_of(profile, from, input, advance.outcomes)
  Transition { effects, next: @state_for(advance.next) }
}

fn Builder.down_rows(edit self, profile: Profile, from: Reading) -> Map<Text, Transition> {
  claim are_down_rows(result, from, profile, @states)
  claim extends(@states, old @states)

  var rows = Map<Text, Transition>()
  for at, name in profile.switches {
    invariant every other: Text {
      rows.has(other) == (profile.switches[..at].has(other) and not from.is_open(other))
    }

    invariant every other, down in rows { down.is_down_row(other, from, profile, @states) }

    if from.is_open(name) { continue }
    rows[name] = @transition(profile, from, :down(name), from.after_down(profile, name))
  }

  rows
}

fn Builder.up_rows(edit self, profile: Profile, from: Reading) -> Map<Text, Transition> {
  claim are_up_rows(result, from, profile, @states)
  claim extends(@states, old @states)

  open = from.open else return Map()
  var rows = Map<Text, Transition>()
  for name in open.switches {
    rows[name] = @transition(profile, from, :up(name), from.after_up(profile, name))
  }

  rows
}

fn Builder.timeout_row(edit self, profile: Profile, from: Reading) -> Timeout? {
  claim is_timeout_row(result, from, profile, @states)
  claim extends(@states, old @states)

  (after, advance) = try from.after_timeout(profile)
  Timeout { after, transition: @transition(profile, from, :timeout, advance) }
}

fn mode_change_row(profile: Profile, group: Text?, from: Reading) -> List<Effect>? {
  claim is_mode_change_row(result, from, profile, group)

  if group is none or from.is_at_rest() { return none }
  effects_of(profile, from, :mode_change, from.at_mode_change(profile))
}

fn Builder.complete_state(edit self, profile: Profile, group: Text?, from: Reading) -> State {
  claim result.reading == from and result.is_complete(profile, group, @states)
  claim extends(@states, old @states)

  on_down = @down_rows(profile, from)
  on_up = @up_rows(profile, from)
  timeout = @timeout_row(profile, from)
  on_mode_change = mode_change_row(profile, group, from)
  State { reading: from, on_down, on_up, timeout, on_mode_change }
}

fn table_for(profile: Profile, group: Text?) -> StateTable {
  claim identical(result.profile, profile) and result.group == group

  modes = profile.modes.keys()
  var builder = Builder {}, rest = Map<Text, StateId>(), done = 0
  for at, mode in modes {
    invariant builder.states.first()?.reading
      == if at > 0 { reading.at_rest(modes[0]) } else { none }

    rest[mode] = builder.state_for(reading.at_rest(mode))
  }

  while done < builder.states.size {
    invariant every at in 0..done {
      builder.states[at].is_complete(profile, group, builder.states)
    }

    state = builder.complete_state(profile, group, builder.states[done].reading)
    builder.states[done] = state
    done += 1
  }

  StateTable { group, profile, states: builder.states, rest }
}

pub fn compile(checked: Unambiguous) -> Tables {
  claim identical(result.profile, checked.profile)

  profile = checked.profile
  var by_group = List<StateTable>()
  if profile.groups.is_empty() { by_group.push(table_for(profile, group: none)) }
  for name, _ in profile.groups {
    by_group.push(table_for(profile.for_group(name), group: name))
  }

  Tables { profile, by_group }
}
