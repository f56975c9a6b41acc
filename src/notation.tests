fn steps(text: Str) -> List<Step> { parse_gesture(text, ["sip", "puff", "left"], 400) }

fn mistake(text: Str) -> Text {
  _ = steps(text) catch e { return e.message }
  "accepted"
}

test "each kind of stroke" {
  expect steps("sip") == [Step { switches: ["sip"], shortest: 0, limit: 400 }]
  expect steps("hold sip") == [Step { switches: ["sip"], shortest: 400, limit: none }]
  expect steps("hold sip 1.5s") == [Step { switches: ["sip"], shortest: 1500, limit: none }]
  expect steps("press sip") == [Step { switches: ["sip"], shortest: 0, limit: none }]
  expect steps("sip 50ms..1s") == [Step { switches: ["sip"], shortest: 50, limit: 1000 }]
}

test "spaces and the order of a combination don't matter" {
  expect steps("hold  sip + left ,puff") == steps("hold left+sip") + steps("puff")
  expect tidy(" hold \t sip + left ,puff ") == "hold sip+left, puff"
}

test "a mistake in a gesture is explained" {
  expect mistake("") == "a switch is missing from the gesture"
  expect mistake("sip,") == "a switch is missing from the gesture"
  expect mistake("hold") == "a switch is missing from the gesture"
  expect mistake("blink") == "'blink' isn't on the switches line"
  expect mistake("sip+") == "a + needs a switch on each side"
  expect mistake("sip+sip") == "'sip' is in one combination twice"
  expect mistake("sip 1s..1000ms") == "the range 1s..1000ms is empty"
  expect mistake("puff puff").ends_with("strokes need a comma between them")
  expect mistake("press sip 1s").starts_with("'press sip 1s' isn't a stroke")
}

test "a time is a whole number of milliseconds, with a unit" {
  expect parse_time("0ms") == 0 and parse_time("0.001s") == 1
  expect parse_time("999999999ms") == 999_999_999
  word = each("400", "ms", "s", "1.5ms", "0.0001s", "-1ms", "1000000s", "99999999999999999999ms")
  expect parse_time(word) fails Mistake { .. }
}

test "a name can be in any alphabet, but has no punctuation" {
  expect parse_name("höger_2") == "höger_2"
  expect parse_name(each("a+b", "a,b", "a\u{1b}")) fails Mistake { .. }
}

test "a third dot in a range isn't taken for a decimal point" {
  expect mistake("sip 400ms...5s") == "the range 400ms...5s has more than two dots in a row"
}

test "a range means the two times that are written, or is refused" {
  times = [("0ms", 0), ("40ms", 40), ("0.4s", 400), ("1.s", 1000), ("5s", 5000)]
  (from, shortest) = times[each(0..times.size)]
  (to, limit) = times[each(0..times.size)]
  between = each("", ".", "..", "...", "....", "..=", "..<", "…", "-", " ..", ".. ")
  found = steps("sip {from}{between}{to}") catch _ {
    expect between != ".." or shortest >= limit
    return
  }

  expect found.size == 1 and found[0].shortest == shortest and found[0].limit == limit
}
