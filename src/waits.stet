// Works out how long a finished gesture can wait before it fires, and for which bindings.
//
// These are longest paths through the state table, so they cover all that it does, such as a
// gesture that's held up in the middle of a longer one.
import ./gesture { presses }
import ./profile { BindingId, Profile }
import ./state_table { Input, State, StateId, StateTable, Tables, Transition }

// A wait has no limit if it lasts for as long as a switch is held.
pub type Wait = ms(Int) | no_limit

fn Wait.plus(self, other: Wait) -> Wait {
  if (self, other) is (:ms(a), :ms(b)) { :ms(a + b) } else { :no_limit }
}

fn longer(first: Wait, second: Wait) -> Wait {
  if (first, second) is (:ms(a), :ms(b)) { :ms(max(a, b)) } else { :no_limit }
}

// The longest wait of one binding, and the longest that each rival can be the reason for it.
pub data Delay { total: Wait = :ms(0), by_cause: Map<BindingId, Wait> = Map() }

// The delay of each binding that can fire.
pub type Delays = Map<BindingId, Delay>

fn Delay.cover(edit self, other: Delay) {
  @total = longer(@total, other.total)
  for cause, wait in other.by_cause {
    edit longest = @by_cause.get_or_insert(cause, wait)
    longest = longer(longest, wait)
  }
}

fn Delay.extend(edit self, wait: Wait, causes: [BindingId]) {
  @total = @total.plus(wait)
  for cause in causes {
    edit so_far = @by_cause.get_or_insert(cause, :ms(0))
    so_far = so_far.plus(wait)
  }
}

// `alone` has a gesture made by itself, with no switch going down after it. `worst` has any input,
// and any change of mode that another group could make.
pub type Company = alone | worst

// A way to leave a state, and the longest that play can stay there first.
data Exit { stay: Wait, input: Input, transition: read Transition }

// An event has to beat the timeout.
fn longest_stay(state: State) -> Wait {
  if state.timeout is some(timeout) { :ms(timeout.after - 1) } else { :no_limit }
}

fn exits(state: State, company: Company, interruptions: [(Wait, Transition)]) -> List<Exit> {
  var found = List<Exit>()
  if state.timeout is some(timeout) {
    found.push(Exit { stay: :ms(timeout.after), input: :timeout, transition: timeout.transition })
  }

  stay = longest_stay(state)
  for name, transition in state.on_up { found.push(Exit { stay, input: :up(name), transition }) }
  if company is :worst {
    for name, transition in state.on_down {
      found.push(Exit { stay, input: :down(name), transition })
    }

    for (wait, transition) in interruptions {
      found.push(Exit { stay: wait, input: :mode_change, transition })
    }
  }

  found
}

// A state, and how long it is until each switch can make a change that counts and has a row. With
// no bounce time, that list is empty.
data Spot { id: StateId, ready_in: List<Int> }

// Where an exit leads, or none if its switch isn't ready in time. To stay for as long as possible
// makes both the longest wait and the readiest switches, so no shorter stay needs to be tried.
fn Spot.after(self, table: StateTable, exit: Exit) -> Spot? {
  id = exit.transition.next
  bounce = table.profile.timing.bounce else return Spot { id, ready_in: [] }
  var ready_in = List<Int>()
  for at, name in table.profile.switches {
    var left = if exit.stay is :ms(stay) { max(@ready_in[at] - stay, 0) } else { 0 }
    if exit.input is :down(moved) | :up(moved) and moved == name {
      if left > 0 { return none }
      left = bounce
    }

    // If its stroke is over and it's still down, it has to come up before it can go down again.
    if exit.input.leaves_down(table.states[@id].reading, name)
        and not table.states[id].reading.is_open(name) {
      left += bounce
    }

    ready_in.push(left)
  }

  Spot { id, ready_in }
}

fn Spot.is_as_ready_as(self, other: Spot) -> Bool {
  for at, left in @ready_in {
    if left > other.ready_in[at] { return false }
  }

  true
}

// The spots that play can reach, leaving out any that can only do what an earlier one can.
fn reachable(table: StateTable, company: Company) -> List<Spot> {
  if table.profile.timing.bounce is none {
    return List.filled_by(table.states.size, at => Spot { id: StateId(at), ready_in: [] })
  }

  ready_in = List.filled(table.profile.switches.size, 0)
  var pending = Deque.of(table.rest.map((_, id) => Spot { id, ready_in }))
  var by_state = Map<StateId, List<Spot>>()
  while pending.pop_front() is some(spot) {
    edit known = by_state.get_or_insert(spot.id, [])
    if known.any(other => other.is_as_ready_as(spot)) { continue }
    known.push(spot)
    for exit in exits(table.states[spot.id], :worst, []) {
      // A gesture isn't alone if its strokes were left over from another.
      if company is :alone and not exit.transition.effects.is_empty() { continue }
      if spot.after(table, exit) is some(next) { pending.push_back(next) }
    }
  }

  by_state.values().flat_map(spots => spots)
}

// The modes in which other groups could interrupt this one.
data Threats {
  at_any_moment: Set<Text> = Set(),
  before_a_timeout: Set<Text> = Set(),  // An earlier group's timeout could change these modes.
}

fn threats_to(tables: Tables, group: Int) -> Threats {
  switches = tables.by_group[group].profile.switches
  var threats = Threats {}
  for binding in tables.profile.bindings {
    if binding.action is :mode(_) and not switches.has(binding.last_step().switches[0]) {
      threats.at_any_moment.add(binding.mode)
    }
  }

  for earlier in tables.by_group[..group] {
    for state in earlier.states {
      timeout = state.timeout else continue
      if timeout.transition.effects.any(effect => effect.changes_mode()) {
        threats.before_a_timeout.add(state.reading.mode(earlier.profile))
      }
    }
  }

  threats
}

// The ways to be interrupted in a state, each with the longest stay before it. They decide every
// press, so it doesn't matter which mode they come to rest in.
fn Threats.interruptions(self, table: StateTable, state: State) -> List<(Wait, Transition)> {
  effects = state.on_mode_change else return []
  mode = state.reading.mode(table.profile)
  if not @at_any_moment.has(mode) { return [] }
  next = table.rest[mode]
  var found: List<(Wait, Transition)> = [(longest_stay(state), Transition { effects, next })]

  // The group runs its own timeout first, which may lead to a mode where nothing else interrupts.
  if @before_a_timeout.has(mode)
      and state.timeout is some(timeout)
      and table.states[timeout.transition.next].on_mode_change is some(later) {
    found.push(
      (:ms(timeout.after), Transition { effects: timeout.transition.effects + later, next })
    )
  }

  found
}

type Search { company: Company, threats: Threats, known: Map<(Spot, Int), Delays> = Map() }

// Follows one undecided press, whose position counts from the oldest, through an exit.
fn Search.across(edit self, table: StateTable, spot: Spot, exit: Exit, position: Int) -> Delays {
  next = spot.after(table, exit) else return Map()
  var used = 0
  for effect in exit.transition.effects {
    used += if effect is :fire(id, _) { presses(table.profile.bindings[id].gesture) } else { 1 }
    if effect is :fire(id, _) and used == position + 1 { return Map.of_pairs([(id, Delay {})]) }
    if used > position { return Map() }
  }

  @from(table, next, position - used)
}

// Returns the delays, from the moment of entering a state, of the bindings that could fire with the
// press at `position` as their last. The search ends, since each transition either moves an
// attempt along or uses up strokes.
fn Search.from(edit self, table: StateTable, spot: Spot, position: Int) -> Delays {
  if @known.get((spot, position)) is some(delays) { return delays }

  state = table.states[spot.id]
  awaited = state.reading.awaited(table.profile)
  var delays: Delays = Map()
  interruptions = @threats.interruptions(table, state)
  for exit in exits(state, @company, interruptions) {
    var later = @across(table, spot, exit, position)
    for binding, edit delay in later {
      delay.extend(exit.stay, awaited)
      delays.get_or_insert(binding, Delay {}).cover(delay)
    }
  }

  @known[(spot, position)] = delays
  delays
}

// Whether a binding whose last press is at `position` is finished, and waiting, in this state.
fn is_waiting(
  profile: Profile,
  state: State,
  position: Int,
  id: BindingId,
  company: Company,
) -> Bool {
  steps = profile.bindings[id].gesture
  undecided = state.reading.undecided_presses(profile)
  is_newest = position == undecided - 1
  if company is :alone and not (is_newest and presses(steps) == undecided) { return false }
  if is_newest and state.reading.open is some(open) {
    // The step is for the open stroke or for its last part, and both are timed from this press.
    step = steps[steps.size - 1]
    step.is_hold() and open.elapsed >= step.shortest
  } else {
    true
  }
}

fn Search.all(edit self, table: StateTable) -> Delays {
  var delays: Delays = Map()
  for spot in reachable(table, @company) {
    state = table.states[spot.id]
    for position in 0..state.reading.undecided_presses(table.profile) {
      for binding, delay in @from(table, spot, position) {
        if is_waiting(table.profile, state, position, binding, @company) {
          delays.get_or_insert(binding, Delay {}).cover(delay)
        }
      }
    }
  }

  delays
}

// A binding that never waits may be left out.
pub fn find(tables: Tables, company: Company) -> Delays {
  var delays: Delays = Map()
  for group, table in tables.by_group {
    var search = Search { company, threats: threats_to(tables, group) }
    for binding, delay in search.all(table) { delays[binding] = delay }
  }

  delays
}
