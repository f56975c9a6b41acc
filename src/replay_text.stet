// Prints a replay.
import unicode
import ./buttons { Change }
import ./profile { Profile }
import ./replay { Entry, Replay }

fn change_text(change: Change) -> Text {
  match change {
    :down(button) => "{button} down"
    :up(button) => "{button} up"
    :tap(button) => "tap {button}"
  }
}

fn row(profile: Profile, entry: Entry) -> List<Text> {
  time = "{entry.time}"
  var results = entry.changes.map(change_text)
  match entry.cause {
    :switch_up(name) => [time, "({name} up)", results.join("; ")]
    :discarded(name, began) => [time, "({name} at {began})", "no match"]
    :fired(id, waited) => {
      binding = profile.bindings[id]
      match binding.action {
        :mode(name) => results.push("mode {name}")
        :tap(button) | :hold(button) | :toggle(button) => if results.is_empty() {
          results.push("{button} stays down")
        }
      }

      var cells: List<Text> = [time, binding.written, results.join("; ")]
      if waited > 0 { cells.push("waited {waited} ms") }
      cells
    }
  }
}

pub fn render(profile: Profile, played: Replay) -> Text {
  rows = played.entries.map(entry => row(profile, entry))
  down = if played.still_down.is_empty() { "no buttons" } else { played.still_down.join(", ") }
  unicode.format_table(rows, [:right]) + "ends in mode {played.last_mode}, with {down} down\n"
}
