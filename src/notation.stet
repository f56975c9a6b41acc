// Reads the written form of names, times and gestures.
import unicode
import ./gesture { Gesture, Millis, Step, Switches }
import ./profile { Interval }
import ./source { Mistake }

type Seconds = Decimal(3)

pub fn parse_name(word: Str) -> Text {
  if not word.char_list().all(c => unicode.is_letter(c) or c.is_digit() or c is '_' | '-') {
    fail Mistake("'{word}' can't be a name: use letters, digits, _ and -")
  }

  word
}

fn read_millis(word: Str) -> Int? {
  if word.strip_suffix("ms") is some(digits) { return digits.to_int() }
  seconds = try Seconds.read(try word.strip_suffix("s"))
  seconds.units
}

pub fn parse_time(word: Str) -> Millis {
  millis = read_millis(word) else fail Mistake("'{word}' isn't a time, such as 250ms or 1.5s")
  Millis.of(millis) else fail Mistake("'{word}' is out of range: a time is 0ms to 999999999ms")
}

// Reads a switch, or a combination such as "left+puff".
fn parse_switches(word: Str, declared: [Text]) -> Switches {
  var switches = List<Text>()
  for name in word.split('+') {
    if name.is_empty() { fail Mistake("a + needs a switch on each side") }
    if not declared.has(name) { fail Mistake("'{name}' isn't on the switches line") }
    if switches.has(name) { fail Mistake("'{name}' is in one combination twice") }
    switches.push(name)
  }

  switches.sorted()
}

// Reads a range such as "400ms..1s".
fn parse_range(word: Str) -> (Millis, Millis) {
  // A time can begin with its decimal point, so "...5s" could mean 5 s or half a second.
  if word.contains("...") {
    fail Mistake("the range {word} has more than two dots in a row")
  }

  (from, some(to)) = word.cut_text("..") else fail Mistake(
    "'{word}' isn't a range, such as 400ms..1s; strokes need a comma between them"
  )
  shortest = parse_time(from)
  limit = parse_time(to)
  if shortest >= limit { fail Mistake("the range {word} is empty") }
  (shortest, limit)
}

fn parse_step(text: Str, declared: [Text], hold_time: Interval) -> Step {
  (name, shortest, limit): (Str, Millis, Millis?) = match text.words().list() {
    ["hold" | "press"] | [] => fail Mistake("a switch is missing from the gesture")
    ["press", name] => (name, 0, none)
    ["hold", name] => (name, hold_time, none)
    ["hold", name, time] => (name, parse_time(time), none)
    [name] => (name, 0, hold_time)
    [name, range] => {
      (from, to) = parse_range(range)
      (name, from, to)
    }
    else => fail Mistake("'{text}' isn't a stroke, such as 'sip', 'hold sip' or 'sip 400ms..1s'")
  }

  Step { switches: parse_switches(name, declared), shortest, limit }
}

// Spaces a gesture in the standard way, as in "hold left+puff, sip".
pub fn tidy(text: Str) -> Text {
  text.split(',')
    .map(step => step.split('+').map(part => part.words().list().join(" ")).join("+"))
    .join(", ")
}

pub fn parse_gesture(text: Str, declared: [Text], hold_time: Interval) -> Gesture {
  tidied = tidy(text)
  tidied.split(',').map(step => parse_step(step.trim(), declared, hold_time))
}
