// Reads back the list that `waits` prints.
import ./helpers
import ./state_table { StateTable, Tables }
import ./wait_search { Figure, Figures, Share, ages }
import ./waits_text

fn read_wait(cell: Str) -> Int {
  match cell {
    "-" => 0
    "no limit" => ages
    else => cell.trim_suffix(" ms").to_int() else panic("'{cell}' isn't a wait")
  }
}

// Reads the waits from the printed list, and checks how it names each binding.
pub fn listed(tables: Tables) -> Figures {
  bindings = tables.profile.bindings
  var waits: Figures = Map(), mode = "", rows = 0
  for row in waits_text.render(tables).lines() {
    cells = helpers.cells(row)
    (line, share): (Int, Share) = match cells {
      [] => continue
      [note] if note.contains(" can add up to ") => continue
      ["line", heading, "alone", "at worst"] => {
        mode = heading
        continue
      }
      [label, _, _] => {
        delayed = bindings.first_where(
          each => label == "delays '{each.written}' (line {each.line})"
        ) else panic("'{label}' names no binding")
        (delayed.line, :caused_by(bindings[rows - 1].line))
      }
      [number, summary, _, _] => {
        binding = bindings[rows]
        expect (mode, number) == ("mode {binding.mode}", "{binding.line}")
        expect summary == "{binding.written} -> {binding.action.written()}"
        rows += 1
        (binding.line, :whole)
      }
      else => panic("'{row}' isn't a row")
    }

    [.., alone, worst] = cells else panic("'{row}' has no figures")
    expect waits.put(Figure { company: :alone, line, share }, read_wait(alone)) is none
    waits[Figure { company: :worst, line, share }] = read_wait(worst)
  }

  expect rows == bindings.size
  waits.retain((_, wait) => wait != 0)
  waits
}

// What the printed list says that a bounce time can add to the waits of a table's group.
pub fn allowance(printed: Str, table: StateTable) -> Int {
  label = if table.group is some(name) { "group {name}: " } else { "" }
  note = printed.lines().first_where(line => line.starts_with("{label}a stroke or pause under "))
    else return 0
  read_wait(note.cut_text(" can add up to ").1 else panic("'{note}' adds nothing"))
}
