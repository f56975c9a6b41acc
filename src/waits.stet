// Works out how long a finished gesture can wait before it fires, and for which bindings.
//
// These are longest paths through the state table, so they cover all that it does, such as a
// gesture that's held up in the middle of a longer one.
import ./gesture { presses }
import ./profile { BindingId, Profile }
import ./state_table { State, StateId, StateTable, Tables, Transition }

// A wait has no limit if it lasts for as long as a switch is held.
pub type Wait = ms(Int) | no_limit

fn Wait.plus(self, other: Wait) -> Wait {
  if (self, other) is (:ms(a), :ms(b)) { :ms(a + b) } else { :no_limit }
}

fn longer(first: Wait, second: Wait) -> Wait {
  if (first, second) is (:ms(a), :ms(b)) { :ms(max(a, b)) } else { :no_limit }
}

// The longest wait of one binding, and the longest that each rival can be the reason for it.
pub data Delay { total: Wait = :ms(0), by_cause: Map<BindingId, Wait> = Map() }

// The delay of each binding that can fire.
pub type Delays = Map<BindingId, Delay>

fn Delay.cover(edit self, other: Delay) {
  @total = longer(@total, other.total)
  for cause, wait in other.by_cause {
    edit longest = @by_cause.get_or_insert(cause, wait)
    longest = longer(longest, wait)
  }
}

fn Delay.extend(edit self, wait: Wait, causes: [BindingId]) {
  @total = @total.plus(wait)
  for cause in causes {
    edit so_far = @by_cause.get_or_insert(cause, :ms(0))
    so_far = so_far.plus(wait)
  }
}

// `alone` has a gesture made by itself, with no switch going down after it. `worst` has any input,
// and any change of mode that another group could make.
pub type Company = alone | worst

// A way to leave a state, and the longest that play can stay there first.
data Exit { stay: Wait, transition: read Transition }

// An event has to beat the timeout.
fn longest_stay(state: State) -> Wait {
  if state.timeout is some(timeout) { :ms(timeout.after - 1) } else { :no_limit }
}

fn exits(state: State, company: Company, interruptions: [(Wait, Transition)]) -> List<Exit> {
  var found = List<Exit>()
  if state.timeout is some(timeout) {
    found.push(Exit { stay: :ms(timeout.after), transition: timeout.transition })
  }

  stay = longest_stay(state)
  for _, transition in state.on_up { found.push(Exit { stay, transition }) }
  if company is :worst {
    for _, transition in state.on_down { found.push(Exit { stay, transition }) }
    for (wait, transition) in interruptions { found.push(Exit { stay: wait, transition }) }
  }

  found
}

// The modes in which other groups could interrupt this one.
data Threats {
  at_any_moment: Set<Text> = Set(),
  before_a_timeout: Set<Text> = Set(),  // An earlier group's timeout could change these modes.
}

fn threats_to(tables: Tables, group: Int) -> Threats {
  own = tables.by_group[group].profile.switches
  var threats = Threats {}
  for binding in tables.profile.bindings {
    if binding.action is :mode(_) and not own.has(binding.last_step().switches[0]) {
      threats.at_any_moment.add(binding.mode)
    }
  }

  for earlier in tables.by_group[..group] {
    for state in earlier.states {
      timeout = state.timeout else continue
      if timeout.transition.effects.any(effect => effect.changes_mode()) {
        threats.before_a_timeout.add(state.reading.mode(earlier.profile))
      }
    }
  }

  threats
}

// The ways to be interrupted in a state, each with the longest stay before it. They decide every
// press, so it doesn't matter which mode they come to rest in.
fn Threats.interruptions(self, compiled: StateTable, state: State) -> List<(Wait, Transition)> {
  effects = state.on_mode_change else return []
  mode = state.reading.mode(compiled.profile)
  if not @at_any_moment.has(mode) { return [] }
  next = compiled.rest[mode]
  var found: List<(Wait, Transition)> = [(longest_stay(state), Transition { effects, next })]

  // The group runs its own timeout first, which may lead to a mode where nothing else interrupts.
  if @before_a_timeout.has(mode)
      and state.timeout is some(timeout)
      and compiled.states[timeout.transition.next].on_mode_change is some(later) {
    found.push(
      (:ms(timeout.after), Transition { effects: timeout.transition.effects + later, next })
    )
  }

  found
}

type Search { company: Company, threats: Threats, known: Map<(StateId, Int), Delays> = Map() }

// Follows one undecided press, whose position counts from the oldest, through a transition.
fn Search.across(edit self, compiled: StateTable, transition: Transition, position: Int) -> Delays {
  var used = 0
  for effect in transition.effects {
    used += if effect is :fire(id, _) { presses(compiled.profile.bindings[id].gesture) } else { 1 }
    if effect is :fire(id, _) and used == position + 1 { return Map.of_pairs([(id, Delay {})]) }
    if used > position { return Map() }
  }

  @from(compiled, transition.next, position - used)
}

// Returns the delays, from the moment of entering a state, of the bindings that could fire with the
// press at `position` as their last. The search ends, since each transition either moves an
// attempt along or uses up strokes.
fn Search.from(edit self, compiled: StateTable, id: StateId, position: Int) -> Delays {
  if @known.get((id, position)) is some(delays) { return delays }

  state = compiled.states[id]
  awaited = state.reading.awaited(compiled.profile)
  var delays: Delays = Map()
  interruptions = @threats.interruptions(compiled, state)
  for exit in exits(state, @company, interruptions) {
    var later = @across(compiled, exit.transition, position)
    for binding, edit delay in later {
      delay.extend(exit.stay, awaited)
      delays.get_or_insert(binding, Delay {}).cover(delay)
    }
  }

  @known[(id, position)] = delays
  delays
}

// Whether a binding whose last press is at `position` is finished, and waiting, in this state.
fn is_waiting(
  profile: Profile,
  state: State,
  position: Int,
  id: BindingId,
  company: Company,
) -> Bool {
  steps = profile.bindings[id].gesture
  undecided = state.reading.undecided_presses(profile)
  is_newest = position == undecided - 1
  if company is :alone and not (is_newest and presses(steps) == undecided) { return false }
  if is_newest and state.reading.open is some(open) {
    // The step is for the open stroke or for its last part, and both are timed from this press.
    step = steps[steps.size - 1]
    step.is_hold() and open.elapsed >= step.shortest
  } else {
    true
  }
}

fn Search.all(edit self, compiled: StateTable) -> Delays {
  var delays: Delays = Map()
  for id: StateId, state in compiled.states {
    for position in 0..state.reading.undecided_presses(compiled.profile) {
      for binding, delay in @from(compiled, id, position) {
        if is_waiting(compiled.profile, state, position, binding, @company) {
          delays.get_or_insert(binding, Delay {}).cover(delay)
        }
      }
    }
  }

  delays
}

// A binding that never waits may be left out.
pub fn find(tables: Tables, company: Company) -> Delays {
  var delays: Delays = Map()
  for group, compiled in tables.by_group {
    var search = Search { company, threats: threats_to(tables, group) }
    for binding, delay in search.all(compiled) { delays[binding] = delay }
  }

  delays
}
