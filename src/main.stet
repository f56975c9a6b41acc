// The sippuff command. It exits with 1 if it refuses what a file says, with 2 if a file can't be
// read or the command line is wrong, and with 3 if its output was lost.
import cli
import io
import system
import ./conflicts
import ./profile_file
import ./recording { Event }
import ./replay
import ./replay_text
import ./source { Refused }
import ./state_table { Tables }
import ./table_text
import ./waits_text

// Compiles taps, holds and combinations on a few switches into a timed state table.
type Command =
  | compile(bindings: cli.File)  // print the table of states, timeouts and button actions
  | waits(bindings: cli.File)  // list how long each gesture waits, and which binding causes it
  | replay(bindings: cli.File, recording: cli.FileOrDash)  // run switch timings through the table

Command is cli.Cli

// The run is over, and its reason has been printed.
type Stopped { exit_code: u8 }

fn stop(exit_code: u8, message: Str) -> Stopped {
  Stopped { exit_code: io.report(exit_code, "sippuff: {system.unquoted_line(message)}") }
}

fn refuse(file_name: Str, refused: Refused) -> Stopped {
  for problem in refused.problems {
    place = if problem.line is some(line) { "{file_name}:{line}" } else { "{file_name}" }
    _ = io.report(1, "{system.unquoted_line("{place}: {problem.message}")}")
  }

  Stopped { exit_code: 1 }
}

fn load(file: cli.File) -> Tables {
  text = io.read_text(file.path()) catch e { fail stop(2, "{e}") }
  checked = conflicts.check(profile_file.parse(text)) catch e { fail refuse(file.text(), e) }
  state_table.compile(checked)
}

fn load_recording(file: cli.FileOrDash, switches: [Text]) -> List<Event> {
  bytes = io.reader_or_stdin(file.path()).read_all() catch e { fail stop(2, "{e}") }
  text = bytes.utf8() else fail stop(2, "{file.text()} isn't UTF-8 text")
  recording.parse(text, switches) catch e { fail refuse(file.text(), e) }
}

fn run(command: Command) {
  output = match command {
    :compile(bindings) => table_text.render(load(bindings))
    :waits(bindings) => waits_text.render(load(bindings))
    :replay(bindings, timings) => {
      tables = load(bindings)
      events = load_recording(timings, tables.profile.switches)
      replay_text.render(tables.profile, replay.run(tables, events))
    }
  }

  io.with_stdout(print => print(output)) catch e { fail stop(3, "the output is incomplete: {e}") }
}

fn main() -> u8 {
  command = cli.read<Command>("sippuff") catch e { return cli.report(e) }
  run(command) catch stopped { return stopped.exit_code }
  0
}
