import ./helpers

const bindings = """
  switches sip puff left
  mode walk
    puff            -> tap attack
    puff, puff      -> tap jump
    sip             -> tap run
    hold sip        -> toggle run
    press left      -> hold turn
    hold left+puff  -> mode menu
  mode menu
    hold sip        -> mode walk
  """

// The printed lines, without their padding.
fn rows(events: Str, file: Str = bindings) -> List<Text> {
  helpers.replayed(file, events).lines().map(line => line.words().list().join(" "))
}

test "a timeout comes before an event in the same millisecond" {
  expect rows("0 puff down, 100 puff up, 349 puff down, 400 puff up")
    == ["400 puff, puff tap jump", "ends in mode walk, with no buttons down"]
  expect rows("0 puff down, 100 puff up, 350 puff down, 400 puff up")[..2]
    == ["350 puff tap attack waited 250 ms", "650 puff tap attack waited 250 ms"]
  expect rows("0 sip down, 399 sip up")[0] == "399 sip tap run"
  expect rows("0 sip down, 400 sip up")[0] == "400 hold sip run down"
}

test "he can jump while he steers" {
  expect rows("0 left down, 100 puff down, 150 puff up, 200 puff down, 230 left up, 250 puff up")
    == [
      "60 press left turn down waited 60 ms",
      "230 (left up) turn up",
      "250 puff, puff tap jump",
      "ends in mode walk, with no buttons down",
    ]
}

test "a hold or a press counts though the gesture's next stroke overlaps it" {
  overlapping = """
    switches puff left right
    mode walk
    puff -> tap attack
    hold left, puff -> tap dodge
    press right, puff -> tap roll
    """
  events = "0 left down, 600 puff down, 620 left up, 700 puff up, "
    + "2000 right down, 2100 puff down, 2120 right up, 2200 puff up, "
    + "4000 left down, 4399 puff down, 4420 left up, 4500 puff up"
  expect rows(events, overlapping) == [
    "700 hold left, puff tap dodge",
    "2200 press right, puff tap roll",
    "4399 (left at 4000) no match",
    "4500 puff tap attack",
    "ends in mode walk, with no buttons down",
  ]
}

test "changing modes releases what the old mode held, and coming back doesn't press it" {
  expect rows("0 sip down, 500 sip up, 1000 puff down, 1020 left down, 2000 sip down") == [
    "400 hold sip run down",
    "1420 hold left+puff run up; mode menu",
    "2400 hold sip mode walk",
    "ends in mode walk, with no buttons down",
  ]
}

test "a change of mode that waited releases a toggle, and leaves a stroke to the new mode" {
  waiting = """
    switches sip puff left
    mode walk
    hold puff -> toggle run
    left -> mode menu
    left, sip, sip -> tap dive
    sip -> tap use
    mode menu
    sip -> tap back
    """
  events = "0 puff down, 500 puff up, 1000 left down, 1100 left up, 1200 sip down, 1300 sip up"
  expect rows(events, waiting) == [
    "400 hold puff run down",
    "1550 left run up; mode menu waited 450 ms",
    "1550 sip tap back waited 250 ms",
    "ends in mode menu, with no buttons down",
  ]
}

test "a stroke or a tap that does nothing is explained" {
  expect rows("0 sip down, 500 sip up, 600 sip down, 700 sip up, 800 puff down") == [
    "400 hold sip run down",
    "700 sip run stays down",
    "1200 (puff at 800) no match",
    "ends in mode walk, with run down",
  ]
}

test "the latest time that a recording can have" {
  expect rows("999999999999999 sip down")[0] == "1000000000000399 hold sip run down"
}
