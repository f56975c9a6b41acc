// A device that follows a printed table, as README.md says to. It sees only the text.
import ./recording { Event }

data Row { next: Int, actions: List<Text> }
data PrintedState { mode: Text, rows: Map<Text, Row> = Map(), timeout: (Int, Row)? = none }

// What the game is told in one go, such as "run up" and "mode menu", in sorted order.
pub data Told { time: Int, results: List<Text> }

pub type Device {
  states: List<PrintedState>,
  state: Int = 0,
  entered: Int = 0,
  toggled: List<Text> = [],
  held: List<(Text, List<Text>)> = [],
  pub readonly log: List<Told> = [],
}

fn number(word: Str) -> Int { word.to_int() else panic("'{word}' isn't a number") }

fn PrintedState.add_row(edit self, line: Str) {
  (input, some(rest)) = line.cut_text("->") else panic("'{line}' isn't a row")
  (next, actions) = rest.trim().cut(' ')
  row = Row {
    next: number(next),
    actions: if actions is some(text) {
      text.split(';').map(action => "{action.trim()}")
    } else {
      []
    },
  }

  if input.words().list() is ["after", time, "ms"] {
    if @timeout is not none { panic("a state has two timeouts") }
    @timeout = (number(time), row)
  } else if @rows.put(input.trim(), row) is not none {
    panic("a state has two rows for '{input}'")
  }
}

pub fn Device.new(printed: Str) -> Device {
  var states = List<PrintedState>()
  for line in printed.lines().filter(each => not each.is_blank()) {
    if line.strip_prefix("state {states.size}: mode ") is some(heading) {
      states.push(PrintedState { mode: heading.cut(',').0 })
    } else {
      states[states.size - 1].add_row(line)
    }
  }

  Device { states }
}

pub fn Device.mode(self) -> Text { @states[@state].mode }

pub fn Device.buttons_down(self) -> Set<Text> { Set.of(@toggled + @held.map(each => each.0)) }

fn Device.tell(edit self, time: Int, before: Set<Text>, others: [Text]) {
  results = @buttons_down().difference(before).map(button => "{button} down")
    + before.difference(@buttons_down()).map(button => "{button} up")
    + others
  if not results.is_empty() { @log.push(Told { time, results: results.sorted() }) }
}

fn Device.follow(edit self, row: Row, time: Int) {
  var before = @buttons_down()
  for action in row.actions {
    var others = List<Text>()
    words = action.words().list()
    match words {
      ["tap", button] => if not before.has(button) { others.push(action) }
      ["toggle", button] => if @toggled.find_where(each => each == button) is some(at) {
        _ = @toggled.remove(at)
      } else {
        @toggled.push(button)
      }
      ["hold", button, "until", ..] if action.ends_with(" is up") => {
        switches = words[3..words.size - 2].join(" ").split_text(" or ").map(name => "{name}")
        @held.push(("{button}", switches))
      }
      ["release", "all"] => {
        @toggled.clear()
        @held.clear()
        continue  // The game hears of it along with the mode, which comes next.
      }
      ["mode", _] => others.push(action)
      ["discard", "a", "stroke"] => others.push("no match")
      else => panic("'{action}' isn't an action")
    }

    @tell(time, before, others)
    before = @buttons_down()
  }

  @state = row.next
  @entered = time
}

fn Device.wait(edit self, until: Int) {
  while @states[@state].timeout is some((after, row)) and @entered + after <= until {
    @follow(row, @entered + after)
  }
}

pub fn Device.play(edit self, events: [Event]) {
  for event in events {
    @wait(until: event.time)
    if event.direction is :up {
      before = @buttons_down()
      @held.retain(each => not each.1.has(event.switch))
      @tell(event.time, before, [])
    }

    if @states[@state].rows.get("{event.switch} {event.direction.name}") is some(row) {
      @follow(row, event.time)
    }
  }

  @wait(until: Int.max_value())
}
