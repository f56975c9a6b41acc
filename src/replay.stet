// Runs recorded switch timings through a state table.
import ./buttons { Change, Pad }
import ./gesture { Switches, joined }
import ./profile { BindingId }
import ./recording { Event }
import ./state_table { Effect, State, StateTable, Transition }

pub type Cause =
  | fired(BindingId, waited: Int)  // It waited this many milliseconds after it was finished.
  | discarded(Switches, began: Int)
  | switch_up(Text)

pub data Entry { time: Int, cause: Cause, changes: List<Change> }
pub data Replay { entries: List<Entry>, last_mode: Text, still_down: List<Text> }

// A stroke that's undecided. The table doesn't need these: they're only to explain what it did.
data TimedStroke { switches: Switches, began: Int, ended: Int? }

type Machine {
  compiled: read StateTable,
  state: Int = 0,
  entered: Int = 0,
  pad: Pad = Pad(),
  strokes: Deque<TimedStroke> = Deque(),
  entries: List<Entry> = [],
}

fn Machine.pop_stroke(edit self) -> TimedStroke {
  @strokes.pop_front() else panic("the table only decides strokes that have begun")
}

// Takes a binding's strokes off the queue, and returns the time at which it was finished.
fn Machine.pop_gesture(edit self, id: BindingId) -> Int {
  steps = @compiled.profile.bindings[id].gesture
  for _ in 1..steps.size { _ = @pop_stroke() }
  last = @pop_stroke()
  last_step = steps[steps.size - 1]
  if last_step.is_hold() { return last.began + last_step.shortest }
  last.ended else panic("a tap only fires once it has ended")
}

fn Machine.apply(edit self, effect: Effect, time: Int) {
  match effect {
    :fire(id, command) => {
      waited = time - @pop_gesture(id)
      @entries.push(Entry { time, cause: :fired(id, waited), changes: @pad.run(command) })
    }
    :discard => {
      stroke = @pop_stroke()
      @entries.push(Entry { time, cause: :discarded(stroke.switches, stroke.began), changes: [] })
    }
  }
}

fn Machine.follow(edit self, transition: Transition, time: Int) {
  for effect in transition.effects { @apply(effect, time) }
  @state = Int(transition.next)
  @entered = time
}

// A timeout comes before an event in the same millisecond.
fn Machine.run_timeouts(edit self, until: Int) {
  compiled = @compiled
  while compiled.states[@state].timeout is some(timeout) and @entered + timeout.after <= until {
    @follow(timeout.transition, @entered + timeout.after)
  }
}

fn Machine.end_stroke(edit self, time: Int) { @strokes[@strokes.size - 1].ended = time }

fn Machine.switch_down(edit self, state: State, name: Text, time: Int) {
  down = state.on_down.get(name) else panic("a recording never has a switch go down twice")
  if down.joins {
    edit stroke = @strokes[@strokes.size - 1]
    stroke.switches = joined(stroke.switches, name)
    stroke.began = time
  } else {
    if state.reading.open is not none { @end_stroke(time) }
    @strokes.push_back(TimedStroke { switches: [name], began: time, ended: none })
  }

  @follow(down.transition, time)
}

fn Machine.switch_up(edit self, state: State, name: Text, time: Int) {
  changes = @pad.switch_up(name)
  if not changes.is_empty() {
    @entries.push(Entry { time, cause: :switch_up(name), changes })
  }

  if state.on_up.get(name) is some(transition) {
    @end_stroke(time)
    @follow(transition, time)
  }
}

// After the last event, the switches stay as they are and the timeouts run out.
pub fn run(compiled: StateTable, events: [Event]) -> Replay {
  var machine = Machine { compiled }
  for event in events {
    machine.run_timeouts(until: event.time)
    state = compiled.states[machine.state]
    match event.direction {
      :down => machine.switch_down(state, event.switch, event.time)
      :up => machine.switch_up(state, event.switch, event.time)
    }
  }

  machine.run_timeouts(until: Int.max_value())
  last_mode = compiled.states[machine.state].reading.mode(compiled.profile)
  Replay { entries: machine.entries, last_mode, still_down: machine.pad.buttons_down() }
}
