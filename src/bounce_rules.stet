// The terms in which the promises about flutter are stated. They go by the recording and by the
// changes that count, and not by how the filter keeps track.
part of bounce

// A switch has the bounce time of the table that reads it, or else 0.
pub spec fn bounce_time(tables: [StateTable], name: Text) -> Int {
  claim result >= 0

  last = tables.last() else return 0
  if last.profile.switches.has(name) and last.profile.timing.bounce is some(time) { return time }
  bounce_time(tables[..tables.size - 1], name)
}

// Times start at 0, and never go back.
pub spec fn are_in_order(events: [Event]) -> Bool {
  every at, event in events {
    event.time >= 0 and every earlier in 0..at { events[earlier].time <= event.time }
  }
}

// Where these events have left the switch, at the end of that millisecond.
pub spec fn position_at(events: [Event], name: Text, time: Int) -> Direction {
  last = events.last() else return :up
  if last.switch == name and last.time <= time { return last.direction }
  position_at(events[..events.size - 1], name, time)
}

// Whether the switch changed less than `bounce` before that time.
pub spec fn has_just_changed(events: [Event], name: Text, time: Int, bounce: Int) -> Bool {
  any event in events {
    event.switch == name and event.time <= time < event.time + bounce
  }
}

// No change of the switch comes less than `bounce` after another.
pub spec fn is_steady(events: [Event], name: Text, bounce: Int) -> Bool {
  every at, event in events {
    every earlier in 0..at {
      if event.switch == name and events[earlier].switch == name {
        event.time >= events[earlier].time + bounce
      }
    }
  }
}

// He made this change, at most `bounce` before it counted.
pub spec fn was_made(change: Event, events: [Event], bounce: Int) -> Bool {
  any event in events {
    event.switch == change.switch
      and event.direction == change.direction
      and event.time <= change.time <= event.time + bounce
  }
}
