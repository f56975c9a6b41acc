// A device that follows the printed tables, as README.md says to. It sees only the text.
import ./recording { Event }

data Row { next: Int?, actions: List<Text> }  // A row that leads to `rest` has no next state.
data PrintedState { heading: Text, rows: Map<Text, Row> = Map(), timeout: (Int, Row)? = none }

data PrintedTable {
  states: List<PrintedState> = [],
  state: Int = 0,
  entered: Int = 0,
  bounce: Int = 0,
}

// What the game is told in one go, such as "run up" and "mode menu", in sorted order.
pub data Told { time: Int, results: List<Text> }

pub type Device {
  tables: List<PrintedTable>,
  toggled: List<Text> = [],
  held: List<(Text, List<Text>)> = [],
  closed: Set<Text> = Set(),          // The switches that are really down.
  counted: Map<Text, Event> = Map(),  // Each switch's last change that counted.
  pub readonly log: List<Told> = [],
}

fn number(word: Str) -> Int { word.to_int() else panic("'{word}' isn't a number") }

fn PrintedState.add_row(edit self, line: Str) {
  (input, some(rest)) = line.cut_text("->") else panic("'{line}' isn't a row")
  (next, actions) = rest.trim().cut(' ')
  row = Row {
    next: if next == "rest" { none } else { number(next) },
    actions: if actions is some(text) {
      text.split(';').map(action => "{action.trim()}")
    } else {
      []
    },
  }

  if input.words().list() is ["after", time, "ms"] {
    if @timeout is not none { panic("a state has two timeouts") }
    @timeout = (number(time), row)
  } else if @rows.put(input.trim(), row) is not none {
    panic("a state has two rows for '{input}'")
  }
}

pub fn Device.new(printed: Str) -> Device {
  var tables = List<PrintedTable>()
  for line in printed.lines().filter(each => not each.is_blank()) {
    if line.starts_with("group ") or tables.is_empty() { tables.push(PrintedTable {}) }
    if line.starts_with("group ") { continue }
    if line.words().list() is ["bounce", time, "ms"] {
      tables[tables.size - 1].bounce = number(time)
      continue
    }

    edit states = tables[tables.size - 1].states
    if line.strip_prefix("state {states.size}: mode ") is some(heading) {
      states.push(PrintedState { heading })
    } else {
      states[states.size - 1].add_row(line)
    }
  }

  Device { tables }
}

fn PrintedTable.row(self, input: Str) -> Row? { @states[@state].rows.get(input) }

// When the timeout is due, and its row.
fn PrintedTable.timeout(self) -> (Int, Row)? {
  (after, row) = try @states[@state].timeout
  (@entered + after, row)
}

pub fn Device.mode(self) -> Text {
  modes = Set.of(@tables.map(each => "{each.states[each.state].heading.cut(',').0}"))
  [mode] = modes.keys() else panic("the groups are in different modes")
  mode
}

pub fn Device.buttons_down(self) -> Set<Text> { Set.of(@toggled + @held.map(each => each.0)) }

fn Device.tell(edit self, time: Int, before: Set<Text>, others: [Text]) {
  results = @buttons_down().difference(before).map(button => "{button} down")
    + before.difference(@buttons_down()).map(button => "{button} up")
    + others
  if not results.is_empty() { @log.push(Told { time, results: results.sorted() }) }
}

fn Device.interrupt(edit self, group: Int, mode: Str, time: Int) {
  if @tables[group].timeout() is some((due, row)) and due == time {
    @follow(group, row, time, interrupts: false)
  }

  if @tables[group].row("mode changes") is some(row) {
    @follow(group, row, time, interrupts: false)
  }

  @tables[group].state = @tables[group].states.find_where(each => each.heading == "{mode}, at rest")
    else panic("mode {mode} has no state at rest")
}

fn Device.follow(edit self, group: Int, row: Row, time: Int, interrupts: Bool = true) {
  var before = @buttons_down()
  for place, action in row.actions {
    var others = List<Text>()
    words = action.words().list()
    match words {
      ["tap", button] => if not before.has(button) { others.push(action) }
      ["toggle", button] => if @toggled.find_where(each => each == button) is some(at) {
        _ = @toggled.remove(at)
      } else {
        @toggled.push(button)
      }
      ["hold", button, "until", ..] if action.ends_with(" is up") => {
        switches = words[3..words.size - 2].join(" ").split_text(" or ").map(name => "{name}")
        @held.push(("{button}", switches))
      }
      ["release", "all"] => {
        for other in 0..@tables.size {
          if not interrupts or other == group { continue }
          @interrupt(other, row.actions[place + 1].trim_prefix("mode "), time)
        }

        before = @buttons_down()
        @toggled.clear()
        @held.clear()
        continue  // The game hears of it along with the mode, which comes next.
      }
      ["mode", _] => others.push(action)
      ["discard", "a", "stroke"] => others.push("no match")
      else => panic("'{action}' isn't an action")
    }

    @tell(time, before, others)
    before = @buttons_down()
  }

  if row.next is some(next) { @tables[group].state = next }
  @tables[group].entered = time
}

fn Device.wait(edit self, until: Int) {
  loop {
    group = @tables.find_min_by(each => each.timeout()?.0 else Int.max_value()) else return
    (due, row) = @tables[group].timeout() else return
    if due > until { return }
    @follow(group, row, due)
  }
}

fn Device.count(edit self, event: Event) {
  @counted[event.switch] = event
  @wait(until: event.time)
  if event.direction is :up {
    before = @buttons_down()
    @held.retain(each => not each.1.has(event.switch))
    @tell(event.time, before, [])
  }

  for group in 0..@tables.size {
    row = @tables[group].row("{event.switch} {event.direction.name}") else continue
    @follow(group, row, event.time)
  }
}

// When each switch's latest bounce time ends. A table's first state has a row for each switch.
fn Device.bounce_ends(self) -> Map<Text, Int> {
  var ends = Map<Text, Int>()
  for each in @tables {
    if each.bounce == 0 { continue }
    for input, _ in each.states[0].rows {
      last = @counted.get(input.trim_suffix(" down")) else continue
      ends[last.switch] = last.time + each.bounce
    }
  }

  ends
}

// Looks at each switch as its bounce time ends.
fn Device.look(edit self, until: Int) {
  loop {
    moved = @bounce_ends()
      .map((name, end) => Event {
        time: end,
        switch: name,
        direction: if @closed.has(name) { :down } else { :up },
      })
      .filter(now => now.time <= until and now.direction != @counted[now.switch].direction)
    @count(moved.min_by(each => each.time) else return)
  }
}

pub fn Device.play(edit self, events: [Event]) {
  for event in events {
    @look(until: event.time)
    if event.direction is :down {
      @closed.add(event.switch)
    } else {
      _ = @closed.swap_remove(event.switch)
    }

    if event.time >= (@bounce_ends().get(event.switch) else 0) { @count(event) }
  }

  @look(until: Int.max_value())
  @wait(until: Int.max_value())
}
