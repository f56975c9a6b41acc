import ./helpers { compiled }

test "a tap, a double tap and a hold of one switch" {
  bindings = """
    switches puff
    mode walk
      puff       -> tap attack
      puff, puff -> tap jump
      hold puff  -> hold run
    """
  expect render(compiled(bindings)) == """
    state 0: mode walk, at rest
      puff down  -> 1

    state 1: mode walk, with puff down
      puff up       -> 2
      after 400 ms  -> 0  hold run until puff is up

    state 2: mode walk, after puff
      puff down     -> 3
      after 250 ms  -> 0  tap attack

    state 3: mode walk, after puff, with puff down
      puff up       -> 0  tap jump
      after 400 ms  -> 0  tap attack; hold run until puff is up

    """
}

test "a combination that changes to a mode with no bindings" {
  bindings = """
    switches left sip
    mode walk
      hold left+sip 1s -> mode off
    mode off
    """
  expect render(compiled(bindings)) == """
    state 0: mode walk, at rest
      left down  -> 2
      sip down   -> 3

    state 1: mode off, at rest
      left down  -> 1  discard a stroke
      sip down   -> 1  discard a stroke

    state 2: mode walk, with left down
      sip down     -> 4
      left up      -> 0  discard a stroke
      after 60 ms  -> 0  discard a stroke

    state 3: mode walk, with sip down
      left down    -> 4
      sip up       -> 0  discard a stroke
      after 60 ms  -> 0  discard a stroke

    state 4: mode walk, with left+sip down
      left up        -> 0  discard a stroke
      sip up         -> 0  discard a stroke
      after 1000 ms  -> 1  release all; mode off

    """
}
