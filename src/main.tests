// These tests run the real main on a simulated machine.
import server/scenarios { CommandResult, run_command }

fn with_bindings(bindings: Str, scene: fn()) {
  scenarios.run(main, autostart: false, files: [("game", bindings)], scene)
}

test "compile prints the table" with scenarios {
  with_bindings("switches puff\nmode walk\npress puff -> tap jump", () => {
    expect run_command("compile game")
      == CommandResult { stdout: "state 0: mode walk, at rest\n  puff down  -> 0  tap jump\n" }
  })
}

test "two bindings that match the same timings are refused" with scenarios {
  with_bindings("switches sip\nmode walk\nsip -> tap a\nsip 300ms..1s -> tap b", () => {
    stderr = "game:4: in mode walk, 'sip 300ms..1s' and 'sip' (line 3) both match sip for 350 ms\n"
    expect run_command("compile game") == CommandResult { exit_code: 1, stderr }
  })
}

test "each mistake is printed with its place" with scenarios {
  with_bindings("switches sip sip", () => {
    stderr = "game: there are no modes\ngame:1: there's already a switch named 'sip'\n"
    expect run_command("compile game") == CommandResult { exit_code: 1, stderr }
  })
}

test "a missing file or a wrong command line exits with 2" with scenarios {
  with_bindings("", () => {
    expect run_command("compile other")
      == CommandResult { exit_code: 2, stderr: "sippuff: \"other\": no such file or folder\n" }
    expect run_command("compile").exit_code == 2
    expect run_command("--help").stdout.contains("compile")
  })
}

test "replay reads a file or standard input" with scenarios {
  with_bindings("switches puff\nmode walk\npuff -> tap jump", () => {
    timings = "0 puff down\n90 puff up\n"
    stdout = "90  puff  tap jump\nends in mode walk, with no buttons down\n"
    scenarios.write_file("timings", timings)
    expect run_command("replay game timings") == CommandResult { stdout }
    expect run_command("replay game -", input: timings) == CommandResult { stdout }
    expect run_command("replay game -", input: "")
      == CommandResult { stdout: "ends in mode walk, with no buttons down\n" }
  })
}

test "a damaged recording isn't replayed at all" with scenarios {
  with_bindings("switches puff\nmode walk\npress puff -> tap jump", () => {
    scenarios.write_file("twice", "0 puff down\n5 puff down\n")
    expect run_command("replay game twice")
      == CommandResult { exit_code: 1, stderr: "twice:2: puff is already down\n" }
    scenarios.write_file("binary", [0xff])
    expect run_command("replay game binary")
      == CommandResult { exit_code: 2, stderr: "sippuff: binary isn't UTF-8 text\n" }
  })
}
