// Compiles a profile into a table of states, timeouts and button actions.
import ./buttons { Command }
import ./conflicts { Unambiguous }
import ./gesture { Millis }
import ./profile { Binding, BindingId, Profile }
import ./reading { Advance, Outcome, Reading }

pub type StateId = index of StateTable.states

// Each effect uses up the oldest undecided strokes: a binding's own, or one that's discarded.
pub type Effect = fire(BindingId, Command) | discard

// Every transition restarts the table's one clock.
pub data Transition { effects: List<Effect>, next: StateId }
pub data Timeout { after: Millis, transition: Transition }

// `joins` is true if the switch is part of the open stroke, and false if it begins another.
pub data Down { joins: Bool, transition: Transition }

pub data State {
  reading: Reading,
  on_down: Map<Text, Down>,      // This has every switch that isn't in the open stroke.
  on_up: Map<Text, Transition>,  // This has the open stroke's switches. The others are ignored.
  timeout: Timeout?,
}

// The states begin with one at rest for each mode, and play starts in the first.
pub data StateTable { profile: Profile, states: List<State> }

// A hold that had to wait until its switches were up again is a tap, since nothing would end it.
fn command_for(binding: Binding, is_still_down: Bool) -> Command {
  claim (result is :release_all) == (binding.action is :mode(_))
  claim if result is :hold(_, until) {
    is_still_down and until == binding.gesture[binding.gesture.size - 1].switches
  }

  match binding.action {
    :hold(button) if is_still_down =>
      :hold(button, binding.gesture[binding.gesture.size - 1].switches)
    :hold(button) | :tap(button) => :tap(button)
    :toggle(button) => :toggle(button)
    :mode(_) => :release_all
  }
}

fn effect_of(profile: Profile, outcome: Outcome) -> Effect {
  match outcome {
    :fired(id) => :fire(id, command_for(profile.bindings[id], is_still_down: false))
    :fired_while_down(id) => :fire(id, command_for(profile.bindings[id], is_still_down: true))
    :unmatched => :discard
  }
}

type Builder { built: StateTable, ids: Map<Reading, StateId> = Map() }

// Returns the reading's state. A new one has no transitions until `fill` reaches it.
fn Builder.state_for(edit self, reading: Reading) -> StateId {
  if @ids.get(reading) is some(known) { return known }
  @built.states.push(State { reading, on_down: Map(), on_up: Map(), timeout: none })
  id = StateId.at(@built.states, @built.states.size - 1)
  @ids[reading] = id
  id
}

fn Builder.transition(edit self, profile: Profile, advance: Advance) -> Transition {
  effects = advance.outcomes.map(outcome => effect_of(profile, outcome))
  Transition { effects, next: @state_for(advance.next) }
}

fn Builder.fill(edit self, profile: Profile, number: Int) {
  from = copy @built.states[number].reading
  for name in profile.switches {
    if from.open is some(open) and open.switches.has(name) { continue }
    (advance, joins) = from.after_down(profile, name)
    down = Down { joins, transition: @transition(profile, advance) }
    @built.states[number].on_down[name] = down
  }

  if from.open is some(open) {
    ended = @transition(profile, from.after_up(profile))
    @built.states[number].on_up = Map.of(open.switches, name => (name, ended))
  }

  if from.after_timeout(profile) is some((after, advance)) {
    @built.states[number].timeout = Timeout { after, transition: @transition(profile, advance) }
  }
}

pub fn compile(checked: Unambiguous) -> StateTable {
  profile = checked.profile
  var builder = Builder { built: StateTable { profile, states: [] } }, done = 0
  for mode, _ in profile.modes { _ = builder.state_for(reading.at_rest(mode)) }
  while done < builder.built.states.size {
    builder.fill(profile, done)
    done += 1
  }

  builder.built
}
