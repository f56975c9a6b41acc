// These tests run the real main on a simulated machine.
import server/scenarios { CommandResult, run_command }

fn with_bindings(bindings: Str, scene: fn()) {
  scenarios.run(main, autostart: false, files: [("game", bindings)], scene)
}

test "compile prints the table" with scenarios {
  with_bindings("switches puff\nmode walk\npress puff -> tap jump", () => {
    expect run_command("compile game")
      == CommandResult { stdout: "state 0: mode walk, at rest\n  puff down  -> 0  tap jump\n" }
  })
}

test "two bindings that match the same timings are refused" with scenarios {
  with_bindings("switches sip\nmode walk\nsip -> tap a\nsip 300ms..1s -> tap b", () => {
    stderr = "game:4: in mode walk, 'sip 300ms..1s' and 'sip' (line 3) both match sip for 350 ms\n"
    expect run_command("compile game") == CommandResult { exit_code: 1, stderr }
  })
}

test "each mistake is printed with its place" with scenarios {
  with_bindings("switches sip sip", () => {
    stderr = "game: there are no modes\ngame:1: there's already a switch named 'sip'\n"
    expect run_command("compile game") == CommandResult { exit_code: 1, stderr }
  })
}

test "a missing file or a wrong command line exits with 2" with scenarios {
  with_bindings("", () => {
    expect run_command("compile other")
      == CommandResult { exit_code: 2, stderr: "sippuff: \"other\": no such file or folder\n" }
    expect run_command("compile").exit_code == 2
    expect run_command("--help").stdout.contains("compile")
  })
}

test "replay reads a file or standard input" with scenarios {
  with_bindings("switches puff\nmode walk\npuff -> tap jump", () => {
    timings = "0 puff down\n90 puff up\n"
    stdout = "90  puff  tap jump\nends in mode walk, with no buttons down\n"
    scenarios.write_file("timings", timings)
    expect run_command("replay game timings") == CommandResult { stdout }
    expect run_command("replay game -", input: timings) == CommandResult { stdout }
    expect run_command("replay game -", input: "")
      == CommandResult { stdout: "ends in mode walk, with no buttons down\n" }
  })
}

test "replay reads Windows line ends, and times each stroke to the millisecond" with scenarios {
  bindings = "switches sip puff  # the tube\r\n\r\nmode walk\r\nsip -> tap run\r\n"
    + "hold sip -> toggle run\r\npuff -> tap attack\r\npuff, puff -> tap jump\r\n"
  input = "0 sip down\n399 sip up\n1000 sip down\n1400 sip up\n2000 sip down\n2100 sip up\n"
    + "3000 puff down\n3100 puff up\n3350 puff down\n3400 puff up\n3649 puff down\n3700 puff up\n"
  stdout = """
     399  sip         tap run
    1400  hold sip    run down
    2100  sip         run stays down
    3350  puff        tap attack      waited 250 ms
    3700  puff, puff  tap jump
    ends in mode walk, with run down

    """
  with_bindings(bindings, () => {
    expect run_command("replay game -", input: input) == CommandResult { stdout }
  })
}

test "a missing recording exits with 2" with scenarios {
  with_bindings("switches puff\nmode walk\npuff -> tap attack\n", () => {
    expect run_command("replay game missing")
      == CommandResult { exit_code: 2, stderr: "sippuff: \"missing\": no such file or folder\n" }
  })
}

test "a damaged recording isn't replayed at all" with scenarios {
  with_bindings("switches puff\nmode walk\npress puff -> tap jump", () => {
    scenarios.write_file("twice", "0 puff down\n5 puff down\n")
    expect run_command("replay game twice")
      == CommandResult { exit_code: 1, stderr: "twice:2: puff is already down\n" }
    scenarios.write_file("binary", [0xff])
    expect run_command("replay game binary")
      == CommandResult { exit_code: 2, stderr: "sippuff: binary isn't UTF-8 text\n" }
  })
}

test "waits lists each binding's wait, and the delays that it causes" with scenarios {
  bindings = """
    switches sip puff
    mode walk
      puff -> tap attack
      puff, puff -> tap jump
      puff, sip, sip -> mode menu
      sip -> tap use
    mode menu
      hold sip -> mode walk
      hold sip, puff -> tap quit
    """
  stdout = """
    line  mode walk                     alone  at worst
       3  puff -> tap attack           250 ms   1297 ms
       4  puff, puff -> tap jump            -         -
            delays 'puff' (line 3)     250 ms    649 ms
       5  puff, sip, sip -> mode menu       -         -
            delays 'puff' (line 3)     250 ms   1297 ms
            delays 'sip' (line 6)           -    649 ms
       6  sip -> tap use                    -    649 ms

    line  mode menu                        alone  at worst
       8  hold sip -> mode walk         no limit  no limit
       9  hold sip, puff -> tap quit           -         -
            delays 'hold sip' (line 8)  no limit  no limit

    """
  with_bindings(bindings, () => { expect run_command("waits game") == CommandResult { stdout } })
}

test "a press that begins another gesture waits with no limit" with scenarios {
  bindings =
    "switches puff left\nmode walk\npress left -> hold turn\npress left, puff -> tap dodge\n"
  stdout = """
    line  mode walk                          alone  at worst
       3  press left -> hold turn         no limit  no limit
       4  press left, puff -> tap dodge          -         -
            delays 'press left' (line 3)  no limit  no limit

    """
  with_bindings(bindings, () => { expect run_command("waits game") == CommandResult { stdout } })
}

test "waits ends with what a bounce time can add" with scenarios {
  bindings =
    "switches puff\nset bounce 15ms\nmode walk\npuff -> tap attack\npuff, puff -> tap jump\n"
  stdout = """
    line  mode walk                  alone  at worst
       4  puff -> tap attack        250 ms    649 ms
       5  puff, puff -> tap jump         -         -
            delays 'puff' (line 4)  250 ms    649 ms

    a stroke or pause under 15 ms can add up to 15 ms

    """
  with_bindings(bindings, () => {
    // He waits 663 ms from letting go, and 649 ms from when that counts.
    input = "0 puff down\n1 puff up\n264 puff down\n900 puff up\n"
    expect run_command("replay game -", input: input).stdout.lines()[0]
      == "664  puff           tap attack  waited 649 ms"
    expect run_command("waits game") == CommandResult { stdout }
  })
}

test "waits has a line for each group that has a bounce time" with scenarios {
  bindings = """
    switches puff left
    group breath puff
    group head left
    set bounce 15ms
    set head bounce 500ms
    mode walk
    puff -> tap attack
    puff, puff -> tap jump
    press left -> tap step
    """
  figures = """
    line  mode walk                  alone  at worst
       7  puff -> tap attack        250 ms    649 ms
       8  puff, puff -> tap jump         -         -
            delays 'puff' (line 7)  250 ms    649 ms
       9  press left -> tap step         -         -

    """
  breath = "group breath: a stroke or pause under 15 ms can add up to 15 ms\n"
  head = "group head: a stroke or pause under 500 ms can add up to 500 ms\n"
  with_bindings(bindings, () => {
    expect run_command("waits game") == CommandResult { stdout: "{figures}\n{breath}{head}" }
    scenarios.write_file("game", bindings.replace("set bounce 15ms", ""))
    expect run_command("waits game") == CommandResult { stdout: "{figures}\n{head}" }
  })
}

test "every command refuses bindings that conflict" with scenarios {
  with_bindings("switches sip\nmode walk\nsip -> tap a\nsip -> tap b", () => {
    for command in ["compile game", "waits game", "replay game -"] {
      outcome = run_command(command)
      expect outcome.exit_code == 1 and outcome.stdout.is_empty()
    }
  })
}

test "a gesture across groups, or a switch in none, is refused" with scenarios {
  across = """
    switches sip puff left right
    group breath sip puff
    group head left right
    mode walk
    puff -> tap attack
    left, puff -> tap dodge
    """
  left_out = """
    switches sip puff
    switches left right
    group breath sip puff
    group head left
    mode walk
    puff -> tap attack
    """
  with_bindings(across, () => {
    stderr = "game:6: a gesture can't use switches of both group head and group breath\n"
    expect run_command("compile game") == CommandResult { exit_code: 1, stderr }
    scenarios.write_file("game", left_out)
    expect run_command("compile game")
      == CommandResult { exit_code: 1, stderr: "game:2: 'right' is in no group\n" }
  })
}

test "a second bounce setting is refused" with scenarios {
  bindings = "switches puff\nset bounce 15ms\nset bounce 20ms\nmode walk\npuff -> tap attack\n"
  with_bindings(bindings, () => {
    expect run_command("compile game")
      == CommandResult { exit_code: 1, stderr: "game:3: bounce is already set\n" }
  })
}

test "a binding that the bounce time would disable is refused" with scenarios {
  start = "switches sip puff left right\nset bounce"
  (bindings, stderr): (Text, Text) = each(
    (
      "{start} 400ms\nmode walk\nhold sip -> toggle run\nsip -> tap use\n",
      "game:5: bounce is 400 ms, so a stroke of sip is never under 400 ms\n",
    ),
    (
      "{start} 250ms\nmode walk\npuff -> tap attack\npuff, sip -> tap use\npuff, puff -> tap jump\n",
      "game:6: bounce is 250 ms, so puff never goes down again within the gap of 250 ms\n",
    ),
  )
  with_bindings(bindings, () => {
    for command in ["compile game", "waits game", "replay game -"] {
      expect run_command(command) == CommandResult { exit_code: 1, stderr }
    }
  })
}

test "a recording is refused even for a line that would have been ignored" with scenarios {
  bindings = """
    switches sip puff left right
    set bounce 15ms
    mode walk
    puff -> tap attack
    puff, puff -> tap jump
    sip -> tap use
    hold sip -> toggle run
    press left -> hold turn_left
    """
  with_bindings(bindings, () => {
    scenarios.write_file("timings", "0 puff down\n4 puff down\n150 puff up\n")
    expect run_command("replay game timings")
      == CommandResult { exit_code: 1, stderr: "timings:2: puff is already down\n" }
    scenarios.write_file("timings", "10 puff down\n14 puff up\n12 puff down\n")
    expect run_command("replay game timings")
      == CommandResult { exit_code: 1, stderr: "timings:3: time goes back from 14 to 12\n" }
  })
}

const example_bindings: [u8] = embed "../examples/adventure.bindings"
const example_timings: [u8] = embed "../examples/adventure.timings"
const grouped_bindings: [u8] = embed "../examples/side_by_side.bindings"
const grouped_timings: [u8] = embed "../examples/side_by_side.timings"

test "in the second example, no turn breaks a long sip, a double puff or a sip" {
  tables = state_table.compile(conflicts.check(profile_file.parse(grouped_bindings.utf8_lossy())))
  (lengths, meant): (List<Int>, Text) =
    each(([600], "hold sip"), ([100, 120, 100], "puff, puff"), ([150], "sip"))
  switch = if meant.contains("sip") { "sip" } else { "puff" }
  for turn in 0..1400 {
    var time = 500
    var events: List<Event> = [
      Event { time: turn, switch: "left", direction: :down },
      Event { time: turn + 300, switch: "left", direction: :up },
      Event { time, switch, direction: :down },
    ]
    for at, length in lengths {
      time += length
      events.push(Event { time, switch, direction: if at % 2 == 0 { :up } else { :down } })
    }

    entries = replay.run(tables, events.sorted_by(event => event.time)).entries
    fired = entries.filter_map(entry => match entry.cause {
      :fired(id, _) => some(tables.profile.bindings[id].written)
      else => none
    })

    expect fired.sorted() == [meant, "press left"].sorted()
  }
}

// Changes one byte, or cuts the file short there.
fn damaged(file: [u8], position: u16, new_byte: u8?) -> Text {
  var bytes = copy file
  at = Int(position) % bytes.size
  if new_byte is some(byte) { bytes[at] = byte } else { bytes.truncate(at) }
  bytes.utf8_lossy()
}

test "a damaged file is refused or works, and never crashes" (position: u16, new_byte: u8?) {
  (bindings, recorded, start) = each(
    (example_bindings, example_timings, "state 0"),
    (grouped_bindings, grouped_timings, "group "),
  )
  profile = profile_file.parse(damaged(bindings, position, new_byte)) catch _ { return }
  tables = state_table.compile(conflicts.check(profile) catch _ { return })
  expect table_text.render(tables).starts_with(start)
  expect waits_text.render(tables).contains("at worst")
  timings = damaged(recorded, position, new_byte)
  events = recording.parse(timings, profile.switches) catch _ { return }
  expect replay_text.render(profile, replay.run(tables, events)).contains("ends in mode")
}
