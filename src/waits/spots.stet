// What a bounce time allows. A switch can't take a row until its next change would count.
part of waits

// A state, and how long it is until each switch can make a change that counts and has a row. With
// no bounce time, that list is empty.
data Spot { id: StateId, ready_in: List<Int> }

// Where an exit leads, or none if its switch isn't ready in time. To stay for as long as possible
// makes both the longest wait and the readiest switches, so no shorter stay needs to be tried.
fn Spot.after(self, table: StateTable, exit: Exit) -> Spot? {
  id = exit.next
  bounce = table.profile.timing.bounce else return Spot { id, ready_in: [] }
  var ready_in = List<Int>()
  ready_in.reserve(@ready_in.size)
  for at, name in table.profile.switches {
    var left = if exit.stay is :ms(stay) { max(@ready_in[at] - stay, 0) } else { 0 }
    if exit.input is :down(moved) | :up(moved) and moved == name {
      if left > 0 { return none }
      left = bounce
    }

    // If its stroke is over and it's still down, it has to come up before it can go down again.
    if exit.input.leaves_down(table.states[@id].reading, name)
        and not table.states[id].reading.is_open(name) {
      left += bounce
    }

    ready_in.push(left)
  }

  Spot { id, ready_in }
}

fn Spot.is_as_ready_as(self, other: Spot) -> Bool {
  for at, left in @ready_in {
    if left > other.ready_in[at] { return false }
  }

  true
}

// The spots that play can reach, leaving out any that can only do what an earlier one can.
fn reachable(table: StateTable, company: Company) -> List<Spot> {
  if table.profile.timing.bounce is none {
    return List.filled_by(table.states.size, at => Spot { id: StateId(at), ready_in: [] })
  }

  ready_in = List.filled(table.profile.switches.size, 0)
  var pending = Deque.of(table.rest.map((_, id) => Spot { id, ready_in }))
  var by_state = Map<StateId, List<Spot>>()
  while pending.pop_front() is some(spot) {
    edit known = by_state.get_or_insert(spot.id, [])
    if known.any(other => other.is_as_ready_as(spot)) { continue }
    known.push(spot)
    for exit in exits(table.states[spot.id], :worst) {
      // A gesture isn't alone if its strokes were left over from another.
      if company is :alone and not exit.effects.is_empty() { continue }
      if spot.after(table, exit) is some(next) { pending.push_back(next) }
    }
  }

  by_state.values().flat_map(spots => spots)
}
