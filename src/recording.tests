fn problems(text: Str) -> List<Text> {
  _ = parse(text, ["sip"]) catch e {
    return e.problems.map(found => "{found.line else 0}: {found.message}")
  }

  []
}

test "events can share a time, and a switch can be left down" {
  expect parse("# start\n5 sip down\n\n5\tsip up\n1800000000000 sip down", ["sip"]) == [
    Event { time: 5, switch: "sip", direction: :down },
    Event { time: 5, switch: "sip", direction: :up },
    Event { time: 1_800_000_000_000, switch: "sip", direction: :down },
  ]
  expect parse("", ["sip"]).is_empty()
}

test "a line that isn't an event is refused" {
  expect problems("5 sip\n1.5 sip down\n-1 sip down\n5 puff down\n5 sip on") == [
    "1: expected a time, a switch, and down or up, as in '1200 puff down'",
    "2: '1.5' isn't a whole number of milliseconds",
    "3: -1 is out of range: a time is from 0 to 999999999999999",
    "4: 'puff' isn't a switch of the bindings file",
    "5: 'on' is neither down nor up",
  ]
}

test "an event that can't have happened is refused, once" {
  expect problems("1 sip up\n2 sip down\n3 sip down\n900 sip up\n5 sip down\n6 sip up")
    == ["1: sip is already up", "3: sip is already down", "5: time goes back from 900 to 5"]
}

test "a comment ends at a lone carriage return" {
  expect parse("# start\r5 sip down\r", ["sip"])
    == [Event { time: 5, switch: "sip", direction: :down }]
}
