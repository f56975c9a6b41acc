import ./helpers

// The waits of the first gesture, alone and at worst.
fn first_waits(gestures: [Str]) -> List<Wait> {
  lines = gestures.map(gesture => "{gesture} -> tap a\n").join("")
  compiled = helpers.compiled("switches sip puff left\nmode walk\n{lines}")
  first = compiled.profile.modes["walk"][0]
  Company.all.map(company => find(compiled, company).get(first)?.total else :ms(0))
}

test "a tap doesn't wait for a hold, or a long gesture for a short one" {
  expect first_waits(["sip", "hold sip"]) == [:ms(0), :ms(0)]
  expect first_waits(["hold sip", "sip", "sip, sip"]) == [:ms(0), :ms(0)]
  expect first_waits(["puff, puff", "puff"]) == [:ms(0), :ms(0)]
}

test "a puff waits out the gap, and at worst a second puff that runs too long" {
  expect first_waits(["puff", "puff, puff"]) == [:ms(250), :ms(249 + 400)]
  expect first_waits(["puff", "puff, press puff"]) == [:ms(250), :ms(250)]
}

test "a press waits for a combination" {
  expect first_waits(["press left", "left+puff"]) == [:ms(60), :ms(60)]
}

test "a gesture can wait in the middle of another" {
  expect first_waits(["sip", "puff, sip, left"]) == [:ms(0), :ms(649)]
}

test "a hold that begins another gesture can wait without limit" {
  expect first_waits(["hold sip", "hold sip, puff"]) == [:no_limit, :no_limit]
  expect first_waits(["puff", "puff, hold sip, puff"]) == [:ms(250), :no_limit]
}
