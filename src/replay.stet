// Runs recorded switch timings through the groups' state tables, side by side.
part button_rules, group_rules, proofs/replay

import ./bounce
import ./buttons { Change, Grip, Pad }
import ./gesture { Step, presses }
import ./profile { Action, BindingId, Profile }
import ./reading
import ./recording { Event, is_switch_down }
import ./state_table { Effect, State, StateId, StateTable, Tables, Transition }

pub type Cause =
  | fired(BindingId, waited: Int)  // It waited this many milliseconds after it was finished.
  | discarded(Text, began: Int)
  | switch_up(Text)

pub data Entry { time: Int, cause: Cause, changes: List<Change> }
pub data Replay { entries: List<Entry>, last_mode: Text, still_down: List<Text> }

// One switch's part of an undecided stroke. A combination begins and ends with its last part.
// The table doesn't need these: they're only to explain what it did.
data Press { switch: Text, began: Int, ended: Int? }

// Where one group is in its table.
data Cursor { state: Int = 0, entered: Int = 0, presses: Deque<Press> = Deque() }

type Machine {
  tables: read Tables,
  cursors: List<Cursor>,  // There's one for each table, and a group is known by its place here.
  pad: Pad = Pad(),
  entries: List<Entry> = [],
}
  claim every button: Text { game_has_down(@entries, button) == @pad.is_down(button) }
  claim every button: Text {
    is_toggled_on(@entries, @tables.profile, button) == @pad.grips.has(Grip { button, until: [] })
  }
  claim every grip in @pad.grips { grip.until.is_empty() or is_bound(grip, @tables.profile) }
  claim mode_changes_release_all(@entries, @tables.profile)
  claim @cursors.size == @tables.by_group.size
  claim every method { identical(@tables, old @tables) }

fn Cursor.pop_press(edit self) -> Press {
  @presses.pop_front() else panic("the table only decides strokes that have begun")
}

// Takes a binding's presses off the queue, and returns the time at which it was finished.
fn Cursor.pop_gesture(edit self, steps: [Step]) -> Int {
  for _ in 1..presses(steps) { _ = @pop_press() }
  last = @pop_press()
  last_step = steps[steps.size - 1]
  if last_step.is_hold() { return last.began + last_step.shortest }
  last.ended else panic("a tap only fires once it has ended")
}

fn Cursor.end_press(edit self, time: Int) { @presses[@presses.size - 1].ended = time }

fn Cursor.enter(edit self, next: StateId, time: Int) {
  @state = Int(next)
  @entered = time
}

fn Machine.apply(edit self, group: Int, effect: Effect, time: Int) {
  proved require effect.is_bound(@tables.profile)
  claim reports(@entries, old @entries, [effect], time)
  claim if effect is :fire(_, :hold(button, _)) { game_has_down(@entries, button) }
  claim if effect is :fire(_, :tap(button)) and not game_has_down(old @entries, button) {
    @entries.last() is some(entry) and entry.changes == [:tap(button)]
  }

  claim every name: Text {
    if @holds_for(name) { (old self).holds_for(name) or effect.holds_for(name) }
  }

  claim if effect.changes_mode() { @pad.grips.is_empty() }
  claim only_moves(group, @cursors, old @cursors)

  match effect {
    :fire(id, command) => {
      waited = time - @cursors[group].pop_gesture(@tables.profile.bindings[id].gesture)
      @entries.push(Entry { time, cause: :fired(id, waited), changes: @pad.run(command) })
    }
    :discard => {
      press = @cursors[group].pop_press()
      @entries.push(Entry { time, cause: :discarded(press.switch, press.began), changes: [] })
    }
  }
}

fn Machine.apply_all(edit self, group: Int, effects: [Effect], time: Int) {
  proved require every effect in effects { effect.is_bound(@tables.profile) }
  claim reports(@entries, old @entries, effects, time)
  claim only_moves(group, @cursors, old @cursors)
  claim every name: Text {
    if @holds_for(name) {
      (any effect in effects { effect.holds_for(name) })
        or ((old self).holds_for(name) and not (effects.size > 0 and effects[0].changes_mode()))
    }
  }

  for effect in effects { @apply(group, effect, time) }
}

// Another group is about to change the mode, so this one decides its strokes. If that changes the
// mode too, it interrupts nobody.
fn Machine.interrupt(edit self, group: Int, new_mode: Text, time: Int) {
  claim reports(@entries, old @entries, interruption(@tables, old @cursors, group, time), time)
  claim is_at_rest_in(new_mode, @tables, @cursors, group)
  claim only_moves(group, @cursors, old @cursors)

  tables = @tables
  table = tables.by_group[group]
  var at = @cursors[group].state
  if table.states[at].timeout is some(timeout) and @cursors[group].entered + timeout.after <= time {
    @apply_all(group, timeout.transition.effects, time)
    at = Int(timeout.transition.next)
  }

  state = table.states[at]
  if state.reading.open is not none { @cursors[group].end_press(time) }
  if state.on_mode_change is some(effects) { @apply_all(group, effects, time) }
  @cursors[group].enter(table.rest[new_mode], time)
}

fn Machine.interrupt_others(edit self, group: Int, new_mode: Text, time: Int) {
  claim reports(
    @entries,
    old @entries,
    interruptions(@tables, old @cursors, @cursors.size, by: group, time: time),
    time,
  )
  claim every other in 0..@cursors.size {
    other == group or is_at_rest_in(new_mode, @tables, @cursors, other)
  }

  for other in 0..@cursors.size {
    // The groups so far have been interrupted, and the later ones are still as they were.
    invariant reports(
      @entries,
      old @entries,
      interruptions(@tables, old @cursors, other, by: group, time: time),
      time,
    )
    invariant every done in 0..other {
      done == group or is_at_rest_in(new_mode, @tables, @cursors, done)
    }

    invariant every later in other..@cursors.size { @cursors[later] == (old @cursors)[later] }

    if other != group { @interrupt(other, new_mode, time) }
  }
}

// A row may change the mode more than once, but only the first finds anything to interrupt.
fn Machine.follow(edit self, group: Int, transition: Transition, time: Int) {
  proved require every effect in transition.effects { effect.is_bound(@tables.profile) }
  claim @cursors[group].state == Int(transition.next) and @cursors[group].entered == time
  claim reports(
    @entries,
    old @entries,
    with_interruptions(transition.effects, @tables, old @cursors, group, time),
    time,
  )

  // Rule 7: only a change of mode touches another group, which is then at rest in the new mode.
  claim if transition.effects.any(effect => effect.changes_mode()) {
    table = @tables.by_group[group]
    every other in 0..@cursors.size {
      other == group
        or is_at_rest_in(
          table.states[transition.next].reading.mode(table.profile),
          @tables,
          @cursors,
          other,
        )
    }
  } else {
    only_moves(group, @cursors, old @cursors)
  }

  claim every name: Text {
    if @holds_for(name) {
      (old self).holds_for(name) or any effect in transition.effects { effect.holds_for(name) }
    }
  }

  claim every name: Text {
    every other in 0..@cursors.size {
      if other != group and @has_open(other, name) { (old self).has_open(other, name) }
    }
  }

  tables = @tables
  effects = transition.effects
  change = effects.find_where(effect => effect.changes_mode()) else effects.size
  @apply_all(group, effects[..change], time)
  if change < effects.size {
    table = tables.by_group[group]
    new_mode = table.states[transition.next].reading.mode(table.profile)
    @interrupt_others(group, new_mode, time)
    @apply_all(group, effects[change..], time)
  }

  @cursors[group].enter(transition.next, time)
}

data Due { time: Int, group: Int, transition: read Transition }

// The timeout that comes next. In a tie, it's that of the first group.
fn next_timeout(tables: Tables, cursors: [Cursor]) -> Due? {
  claim if result is some(due) {
    state_of(tables, cursors, due.group)?.timeout is some(timeout)
      and due.transition == timeout.transition
      and due.time == cursors[due.group].entered + timeout.after
  }

  claim every group, cursor in cursors {
    if state_of(tables, cursors, group)?.timeout is some(timeout) {
      time = cursor.entered + timeout.after
      result is some(due) and (due.time < time or (due.time == time and due.group <= group))
    }
  }

  var soonest: Due? = none
  for group, cursor in cursors {
    timeout = tables.by_group[group].states[cursor.state].timeout else continue
    time = cursor.entered + timeout.after
    if soonest is some(due) and due.time <= time { continue }
    soonest = Due { time, group, transition: timeout.transition }
  }

  soonest
}

// A timeout comes before an event in the same millisecond.
fn Machine.run_timeouts(edit self, until: Int) {
  claim every name: Text {
    if @needs_down(name) { (old self).needs_down(name) }
  }

  tables = @tables
  while next_timeout(tables, @cursors) is some(due) and due.time <= until {
    invariant every name: Text {
      if @needs_down(name) { (old self).needs_down(name) }
    }

    @follow(due.group, due.transition, due.time)
  }
}

fn Machine.switch_down(edit self, name: Text, time: Int) {
  claim every other: Text {
    if @needs_down(other) { other == name or (old self).needs_down(other) }
  }

  tables = @tables
  group = tables.by_group.find_where(table => table.profile.switches.has(name))
    else panic("every switch is in a group")
  state = tables.by_group[group].states[@cursors[group].state]
  transition = state.on_down.get(name) else panic("a recording never has a switch go down twice")
  if state.reading.open is not none { @cursors[group].end_press(time) }
  @cursors[group].presses.push_back(Press { switch: name, began: time, ended: none })
  @follow(group, transition, time)
}

fn Machine.switch_up(edit self, name: Text, time: Int) {
  claim every other: Text {
    if @needs_down(other) { other != name and (old self).needs_down(other) }
  }

  tables = @tables
  changes = @pad.switch_up(name)
  if not changes.is_empty() {
    @entries.push(Entry { time, cause: :switch_up(name), changes })
  }

  for group, table in tables.by_group {
    invariant not @holds_for(name) and every done in 0..group { not @has_open(done, name) }
    invariant every other: Text {
      if @needs_down(other) { (old self).needs_down(other) }
    }

    transition = table.states[@cursors[group].state].on_up.get(name) else continue
    @cursors[group].end_press(time)
    @follow(group, transition, time)
  }
}

// After the last event, the switches stay as they are and the timeouts run out.
fn run_counted(tables: Tables, events: [Event]) -> Replay {
  claim mode_changes_release_all(result.entries, tables.profile)
  claim no_button_sticks(result.entries, events, tables.profile)
  claim every button: Text {
    result.still_down.has(button) == game_has_down(result.entries, button)
  }

  var machine = Machine { tables, cursors: tables.by_group.map(_ => Cursor {}) }
  for at, event in events {
    // The machine only takes a switch to be down if it is, which is why no hold outlasts one.
    invariant every name: Text {
      if machine.needs_down(name) { is_switch_down(events[..at], name) }
    }

    // Rule 4 holds just after each event, and not only at the end.
    invariant no_button_sticks(machine.entries, events[..at], tables.profile)

    machine.run_timeouts(until: event.time)
    match event.direction {
      :down => machine.switch_down(event.switch, event.time)
      :up => machine.switch_up(event.switch, event.time)
    }

    proof machine.sticks_no_button(events[..at + 1])
  }

  machine.run_timeouts(until: Int.max_value())
  proof machine.sticks_no_button(events)
  first = tables.by_group[0]  // Every group is in the same mode.
  last_mode = first.states[machine.cursors[0].state].reading.mode(first.profile)
  Replay { entries: machine.entries, last_mode, still_down: machine.pad.buttons_down() }
}

// The tables see only the changes that count.
pub fn run(tables: Tables, events: [Event]) -> Replay {
  claim mode_changes_release_all(result.entries, tables.profile)
  claim no_button_sticks(result.entries, events, tables.profile)
  claim every button: Text {
    result.still_down.has(button) == game_has_down(result.entries, button)
  }

  // With no bounce time every change counts, and the filter would only copy the whole recording.
  if tables.by_group.all(table => table.profile.timing.bounce is none) {
    return run_counted(tables, events)
  }

  run_counted(tables, bounce.counted(tables, events))
}
