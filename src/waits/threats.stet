// What other groups can do to this one, by changing the mode.
part of waits

// The modes in which other groups could interrupt this one.
data Threats {
  at_any_moment: Set<Text> = Set(),
  before_a_timeout: Set<Text> = Set(),  // An earlier group's timeout could change these modes.
}

fn threats_to(tables: Tables, group: Int) -> Threats {
  switches = tables.by_group[group].profile.switches
  var threats = Threats {}
  for binding in tables.profile.bindings {
    if binding.action is :mode(_) and not switches.has(binding.last_step().switches[0]) {
      threats.at_any_moment.add(binding.mode)
    }
  }

  for earlier in tables.by_group[..group] {
    for state in earlier.states {
      timeout = state.timeout else continue
      if timeout.transition.effects.any(effect => effect.changes_mode()) {
        threats.before_a_timeout.add(state.reading.mode(earlier.profile))
      }
    }
  }

  threats
}

// The ways to be interrupted in a state. They decide every press, so it doesn't matter which mode
// they come to rest in.
fn Threats.interruptions(self, table: StateTable, state: State) -> List<Exit> {
  from table, state

  effects = state.on_mode_change else return []
  mode = state.reading.mode(table.profile)
  if not @at_any_moment.has(mode) { return [] }
  next = table.rest[mode]
  var found: List<Exit> = [Exit { stay: longest_stay(state), input: :mode_change, effects, next }]

  // The group runs its own timeout first, which may lead to a mode where nothing else interrupts.
  if @before_a_timeout.has(mode)
      and state.timeout is some(timeout)
      and table.states[timeout.transition.next].on_mode_change is some(later_effects) {
    found.push(Exit {
      stay: :ms(timeout.after),
      input: :mode_change,
      effects: timeout.transition.effects,
      later_effects,
      next,
    })
  }

  found
}
