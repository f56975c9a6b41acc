// Reads a recording of switch timings, which has lines such as "1200 puff down".
import ./source { Mistake, Refused }

// Milliseconds from any starting point. The bound leaves room for what follows the last event.
type Time = Int where 0 <= it <= 999_999_999_999_999

pub type Direction = down | up
pub data Event { time: Int, switch: Text, direction: Direction }

// Whether the switch is down after these events.
pub spec fn is_switch_down(events: [Event], name: Text) -> Bool {
  last = events.last() else return false
  if last.switch == name { return last.direction is :down }
  is_switch_down(events[..events.size - 1], name)
}

fn parse_event(line: Str, switches: [Text]) -> Event {
  [digits, switch, word] = line.words().list()
    else fail Mistake("expected a time, a switch, and down or up, as in '1200 puff down'")
  number = digits.to_int() else fail Mistake("'{digits}' isn't a whole number of milliseconds")
  time = Time.of(number)
    else fail Mistake("{digits} is out of range: a time is from 0 to 999999999999999")
  if not switches.has(switch) {
    fail Mistake("'{switch}' isn't a switch of the bindings file")
  }

  direction = Direction.from_name(word) else fail Mistake("'{word}' is neither down nor up")
  Event { time, switch, direction }
}

// Returns events whose times never decrease, and in which each switch goes down and up by turns.
pub fn parse(text: Str, switches: [Text]) -> List<Event> {
  var events = List<Event>(), down = Set<Text>()
  problems = source.read_lines(text, (_, line) => {
    event = parse_event(line, switches)
    was_down = down.has(event.switch)
    previous_time = events.last()?.time else 0

    // Even a wrong event is taken as the truth from here on, so that one slip is reported once.
    if event.direction is :down {
      down.add(event.switch)
    } else {
      _ = down.swap_remove(event.switch)
    }

    events.push(event)
    if event.time < previous_time {
      fail Mistake("time goes back from {previous_time} to {event.time}")
    }

    if was_down == (event.direction is :down) {
      fail Mistake("{event.switch} is already {event.direction.name}")
    }
  })

  if not problems.is_empty() { fail Refused { problems } }
  events
}
