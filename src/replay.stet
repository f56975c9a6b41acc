// Runs recorded switch timings through a state table.
part button_rules, proofs/replay

import ./buttons { Change, Grip, Pad }
import ./gesture { presses }
import ./profile { Action, BindingId, Profile }
import ./recording { Event }
import ./state_table { Effect, StateTable, Transition }

pub type Cause =
  | fired(BindingId, waited: Int)  // It waited this many milliseconds after it was finished.
  | discarded(Text, began: Int)
  | switch_up(Text)

pub data Entry { time: Int, cause: Cause, changes: List<Change> }
pub data Replay { entries: List<Entry>, last_mode: Text, still_down: List<Text> }

// One switch's part of an undecided stroke. A combination begins and ends with its last part.
// The table doesn't need these: they're only to explain what it did.
data Press { switch: Text, began: Int, ended: Int? }

type Machine {
  compiled: read StateTable,
  state: Int = 0,
  entered: Int = 0,
  pad: Pad = Pad(),
  presses: Deque<Press> = Deque(),
  entries: List<Entry> = [],
}
  claim every button: Text { game_has_down(@entries, button) == @pad.is_down(button) }
  claim every button: Text {
    is_toggled_on(@entries, @compiled.profile, button) == @pad.grips.has(Grip { button, until: [] })
  }
  claim every grip in @pad.grips { grip.until.is_empty() or is_bound(grip, @compiled.profile) }
  claim mode_changes_release_all(@entries, @compiled.profile)
  claim every method { identical(@compiled, old @compiled) }

fn Machine.pop_press(edit self) -> Press {
  @presses.pop_front() else panic("the table only decides strokes that have begun")
}

// Takes a binding's presses off the queue, and returns the time at which it was finished.
fn Machine.pop_gesture(edit self, id: BindingId) -> Int {
  steps = @compiled.profile.bindings[id].gesture
  for _ in 1..presses(steps) { _ = @pop_press() }
  last = @pop_press()
  last_step = steps[steps.size - 1]
  if last_step.is_hold() { return last.began + last_step.shortest }
  last.ended else panic("a tap only fires once it has ended")
}

fn Machine.apply(edit self, effect: Effect, time: Int) {
  proved require effect.is_bound(@compiled.profile)
  claim reports(@entries, old @entries, [effect], time)
  claim if effect is :fire(_, :hold(button, _)) { game_has_down(@entries, button) }
  claim if effect is :fire(_, :tap(button)) and not game_has_down(old @entries, button) {
    @entries.last() is some(entry) and entry.changes == [:tap(button)]
  }

  claim every name: Text {
    if @holds_for(name) { (old self).holds_for(name) or effect.holds_for(name) }
  }

  match effect {
    :fire(id, command) => {
      waited = time - @pop_gesture(id)
      @entries.push(Entry { time, cause: :fired(id, waited), changes: @pad.run(command) })
    }
    :discard => {
      press = @pop_press()
      @entries.push(Entry { time, cause: :discarded(press.switch, press.began), changes: [] })
    }
  }
}

fn Machine.follow(edit self, transition: Transition, time: Int) {
  proved require every effect in transition.effects { effect.is_bound(@compiled.profile) }
  claim reports(@entries, old @entries, transition.effects, time)
  claim @state == Int(transition.next) and @entered == time
  claim every name: Text {
    if @needs_down(name) {
      (old self).holds_for(name) or transition.needs_down(@compiled.states, name)
    }
  }

  for effect in transition.effects { @apply(effect, time) }

  @state = Int(transition.next)
  @entered = time
}

// A timeout comes before an event in the same millisecond.
fn Machine.run_timeouts(edit self, until: Int) {
  claim every name: Text {
    if @needs_down(name) { (old self).needs_down(name) }
  }

  compiled = @compiled
  while compiled.states[@state].timeout is some(timeout) and @entered + timeout.after <= until {
    invariant every name: Text {
      if @needs_down(name) { (old self).needs_down(name) }
    }

    @follow(timeout.transition, @entered + timeout.after)
  }
}

fn Machine.end_press(edit self, time: Int) { @presses[@presses.size - 1].ended = time }

fn Machine.switch_down(edit self, name: Text, time: Int) {
  claim every other: Text {
    if @needs_down(other) { other == name or (old self).needs_down(other) }
  }

  compiled = @compiled
  state = compiled.states[@state]
  transition = state.on_down.get(name) else panic("a recording never has a switch go down twice")
  if state.reading.open is not none { @end_press(time) }
  @presses.push_back(Press { switch: name, began: time, ended: none })
  @follow(transition, time)
}

fn Machine.switch_up(edit self, name: Text, time: Int) {
  claim every other: Text {
    if @needs_down(other) { other != name and (old self).needs_down(other) }
  }

  compiled = @compiled
  changes = @pad.switch_up(name)
  if not changes.is_empty() {
    @entries.push(Entry { time, cause: :switch_up(name), changes })
  }

  if compiled.states[@state].on_up.get(name) is some(transition) {
    @end_press(time)
    @follow(transition, time)
  }
}

// After the last event, the switches stay as they are and the timeouts run out.
pub fn run(compiled: StateTable, events: [Event]) -> Replay {
  claim mode_changes_release_all(result.entries, compiled.profile)
  claim no_button_sticks(result.entries, events, compiled.profile)
  claim every button: Text {
    result.still_down.has(button) == game_has_down(result.entries, button)
  }

  var machine = Machine { compiled }
  for at, event in events {
    // The machine only takes a switch to be down if it is, which is why no hold outlasts one.
    invariant every name: Text {
      if machine.needs_down(name) { is_switch_down(events[..at], name) }
    }

    // Rule 4 holds just after each event, and not only at the end.
    invariant no_button_sticks(machine.entries, events[..at], compiled.profile)

    machine.run_timeouts(until: event.time)
    match event.direction {
      :down => machine.switch_down(event.switch, event.time)
      :up => machine.switch_up(event.switch, event.time)
    }

    proof machine.sticks_no_button(events[..at + 1])
  }

  machine.run_timeouts(until: Int.max_value())
  proof machine.sticks_no_button(events)
  last_mode = compiled.states[machine.state].reading.mode(compiled.profile)
  Replay { entries: machine.entries, last_mode, still_down: machine.pad.buttons_down() }
}
