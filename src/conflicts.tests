import ./profile_file

// The gestures start on line 3.
fn refusals(gestures: [Str]) -> List<Text> {
  lines = gestures.map(gesture => "{gesture} -> tap a\n").join("")
  _ = check(profile_file.parse("switches sip puff left\nmode walk\n{lines}")) catch e {
    return e.problems.map(found => "{found.line else 0}: {found.message}")
  }

  []
}

test "overlapping bindings are refused with an example" {
  expect refusals(["puff, sip", "left", "puff 100ms..1s, press sip"]) == [
    "5: in mode walk, 'puff 100ms..1s, press sip' and 'puff, sip' (line 3) both match "
      + "puff for 250 ms, then sip for 200 ms",
  ]
  expect refusals(["hold sip", "hold sip 1s"])
    == ["4: in mode walk, 'hold sip 1s' and 'hold sip' (line 3) both match sip for 1100 ms"]
  expect refusals(["left+sip", "sip+left"])
    == ["4: in mode walk, 'sip+left' and 'left+sip' (line 3) both match left+sip for 200 ms"]
}

test "each repeat is reported once" { expect refusals(["sip", "sip", "sip"]).size == 2 }

test "bindings that can be told apart are accepted" {
  expect refusals(["sip", "sip 400ms..1s", "hold sip 1s", "sip, sip", "sip+left"]).is_empty()
}

test "two modes can bind the same gesture" {
  _ = check(profile_file.parse("switches sip\nmode a\nsip -> mode b\nmode b\nsip -> mode a"))
}
