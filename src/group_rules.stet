// The terms in which a replay's promises about groups are stated.
part of replay

spec fn state_of(tables: Tables, cursors: [Cursor], group: Int) -> State? {
  table = try tables.by_group.get(group)
  cursor = try cursors.get(group)
  table.states.get(cursor.state)
}

spec fn is_at_rest_in(mode: Text, tables: Tables, cursors: [Cursor], group: Int) -> Bool {
  state_of(tables, cursors, group) is some(state) and state.reading == reading.at_rest(mode)
}

// Every other group keeps its state, its clock and its undecided presses.
spec fn only_moves(group: Int, cursors: [Cursor], earlier: [Cursor]) -> Bool {
  cursors.size == earlier.size
    and every other, cursor in cursors { other == group or cursor == earlier[other] }
}

// An interrupted group runs any timeout that's due, and then its row for being interrupted.
spec fn interruption(tables: Tables, cursors: [Cursor], group: Int, time: Int) -> [Effect] {
  state = state_of(tables, cursors, group) else return []
  if state.timeout is some(timeout) and cursors[group].entered + timeout.after <= time {
    next = tables.by_group[group].states.get(Int(timeout.transition.next))
    return timeout.transition.effects + (next?.on_mode_change else [])
  }

  state.on_mode_change else []
}

// The first few groups are interrupted in order, apart from the one that changes the mode.
spec fn interruptions(
  tables: Tables,
  cursors: [Cursor],
  groups: Int,
  by: Int,
  time: Int,
) -> [Effect] {
  if groups <= 0 { return [] }
  earlier = interruptions(tables, cursors, groups - 1, by, time)
  if groups - 1 == by { earlier } else { earlier + interruption(tables, cursors, groups - 1, time) }
}

// A row's effects, with those of the other groups just before it first changes the mode.
spec fn with_interruptions(
  effects: [Effect],
  tables: Tables,
  cursors: [Cursor],
  group: Int,
  time: Int,
) -> [Effect] {
  change = effects.find_where(effect => effect.changes_mode()) else return effects
  effects[..change] + interruptions(tables, cursors, cursors.size, group, time) + effects[change..]
}
