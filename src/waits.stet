// Works out how long a finished gesture can wait before it fires, and for which bindings.
//
// These are longest paths through the state table, so they cover all that it does, such as a
// gesture that's held up in the middle of a longer one.
part waits/spots, waits/threats

import ./gesture { presses }
import ./profile { BindingId, Profile }
import ./state_table { Effect, Input, State, StateId, StateTable, Tables, Transition }

// A wait has no limit if it lasts for as long as a switch is held.
pub type Wait = ms(Int) | no_limit

fn Wait.plus(self, other: Wait) -> Wait {
  if (self, other) is (:ms(a), :ms(b)) { :ms(a + b) } else { :no_limit }
}

fn longer(first: Wait, second: Wait) -> Wait {
  if (first, second) is (:ms(a), :ms(b)) { :ms(max(a, b)) } else { :no_limit }
}

// The longest wait of one binding, and the longest that each rival can be the reason for it.
pub data Delay { total: Wait = :ms(0), by_cause: Map<BindingId, Wait> = Map() }

// The delay of each binding that can fire.
pub type Delays = Map<BindingId, Delay>

fn Delay.cover(edit self, other: Delay) {
  @total = longer(@total, other.total)
  for cause, wait in other.by_cause {
    edit longest = @by_cause.get_or_insert(cause, wait)
    longest = longer(longest, wait)
  }
}

fn Delay.extend(edit self, wait: Wait, causes: [BindingId]) {
  @total = @total.plus(wait)
  for cause in causes {
    edit so_far = @by_cause.get_or_insert(cause, :ms(0))
    so_far = so_far.plus(wait)
  }
}

// `alone` has a gesture made by itself, with no switch going down after it. `worst` has any input,
// and any change of mode that another group could make.
pub type Company = alone | worst

// A way to leave a state, and the longest that play can stay there first. It borrows its effects,
// since copying them would make the search up to a fifth slower.
data Exit {
  stay: Wait,
  input: Input,
  effects: [Effect],
  later_effects: [Effect] = [],  // These are from a second row, in the same millisecond.
  next: StateId,
}

fn Exit.new(stay: Wait, take input: Input, transition: Transition) -> Exit {
  Exit { stay, input, effects: transition.effects, next: transition.next }
}

// An event has to beat the timeout.
fn longest_stay(state: State) -> Wait {
  if state.timeout is some(timeout) { :ms(timeout.after - 1) } else { :no_limit }
}

// The exits that the group's own switches and clock lead to.
fn exits(state: State, company: Company) -> List<Exit> {
  var found = List<Exit>()
  if state.timeout is some(timeout) {
    found.push(Exit(:ms(timeout.after), :timeout, timeout.transition))
  }

  stay = longest_stay(state)
  for name, transition in state.on_up { found.push(Exit(stay, :up(name), transition)) }
  if company is :worst {
    for name, transition in state.on_down { found.push(Exit(stay, :down(name), transition)) }
  }

  found
}

type Search { company: Company, threats: Threats, known: Map<(Spot, Int), Delays> = Map() }

// Follows one undecided press, whose position counts from the oldest, through an exit.
fn Search.across(edit self, table: StateTable, spot: Spot, exit: Exit, position: Int) -> Delays {
  next = spot.after(table, exit) else return Map()
  var used = 0
  for effects in [exit.effects, exit.later_effects] {
    for effect in effects {
      used += effect.presses(table.profile)
      if effect is :fire(id, _) and used == position + 1 { return Map.of_pairs([(id, Delay {})]) }
      if used > position { return Map() }
    }
  }

  @from(table, next, position - used)
}

// Returns the delays, from the moment of entering a state, of the bindings that could fire with the
// press at `position` as their last. The search ends, since each transition either moves an
// attempt along or uses up strokes.
fn Search.from(edit self, table: StateTable, spot: Spot, position: Int) -> Delays {
  if @known.get((spot, position)) is some(delays) { return delays }

  state = table.states[spot.id]
  awaited = state.reading.awaited(table.profile)
  var delays: Delays = Map()
  var ways_out = exits(state, @company)
  if @company is :worst { ways_out += @threats.interruptions(table, state) }
  for exit in ways_out {
    var later = @across(table, spot, exit, position)
    for binding, edit delay in later {
      delay.extend(exit.stay, awaited)
      delays.get_or_insert(binding, Delay {}).cover(delay)
    }
  }

  @known[(spot, position)] = delays
  delays
}

// Whether a binding whose last press is at `position` is finished, and waiting, in this state.
fn is_waiting(
  profile: Profile,
  state: State,
  position: Int,
  id: BindingId,
  company: Company,
) -> Bool {
  steps = profile.bindings[id].gesture
  undecided = state.reading.undecided_presses(profile)
  is_newest = position == undecided - 1
  if company is :alone and not (is_newest and presses(steps) == undecided) { return false }
  if is_newest and state.reading.open is some(open) {
    // The step is for the open stroke or for its last part, and both are timed from this press.
    step = steps[steps.size - 1]
    step.is_hold() and open.elapsed >= step.shortest
  } else {
    true
  }
}

fn Search.all(edit self, table: StateTable) -> Delays {
  var delays: Delays = Map()
  for spot in reachable(table, @company) {
    state = table.states[spot.id]
    for position in 0..state.reading.undecided_presses(table.profile) {
      for binding, delay in @from(table, spot, position) {
        if is_waiting(table.profile, state, position, binding, @company) {
          delays.get_or_insert(binding, Delay {}).cover(delay)
        }
      }
    }
  }

  delays
}

// A binding that never waits may be left out.
pub fn find(tables: Tables, company: Company) -> Delays {
  var delays: Delays = Map()
  for group, table in tables.by_group {
    var search = Search { company, threats: threats_to(tables, group) }
    for binding, delay in search.all(table) { delays[binding] = delay }
  }

  delays
}
