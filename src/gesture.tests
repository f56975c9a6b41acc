fn sip(shortest: Millis, limit: Millis?) -> Step { Step { switches: ["sip"], shortest, limit } }
fn sip_for(length: Int) -> Stroke { Stroke { switches: ["sip"], length } }

test "a step includes its shortest length, and stops just before its limit" {
  lengths = [99, 100, 399, 400]
  expect lengths.map(length => sip(100, 400).matches(sip_for(length))) == [false, true, true, false]
  expect lengths.map(length => sip(400, none).matches(sip_for(length)))
    == [false, false, false, true]
}

test "a combination isn't one of its switches" {
  expect not sip(0, 400).matches(Stroke { switches: ["left", "sip"], length: 100 })
}

test "gestures that overlap share an example" {
  expect shared_timings([sip(0, 400)], [sip(300, 600)]) == [sip_for(350)]
  expect shared_timings([sip(0, 400)], [sip(399, none)]) == [sip_for(399)]
  expect shared_timings([sip(400, none)], [sip(1000, none)]) == [sip_for(1100)]
}

test "gestures that only touch, or only begin alike, share none" {
  tap = sip(0, 400)
  hold = sip(400, none)
  expect shared_timings([tap], [hold]) is none
  expect shared_timings([tap], [tap, tap]) is none
  expect shared_timings([tap, tap], [tap, hold]) is none
}

test "switches are kept in one order, without repeats" {
  expect joined(["left", "sip"], "puff") == ["left", "puff", "sip"]
  expect Switches.of(each([], ["sip", "left"], ["sip", "sip"])) is none
}
