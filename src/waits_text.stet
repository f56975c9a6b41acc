// Prints each binding's own wait, and the delays that it causes.
import unicode
import ./profile { BindingId, Profile }
import ./state_table { StateTable, Tables }
import ./waits { Delays, Wait }

fn wait_text(wait: Wait?) -> Text {
  match wait {
    none | some(:ms(0)) => "-"
    some(:ms(ms)) => "{ms} ms"
    some(:no_limit) => "no limit"
  }
}

// Returns the bindings that each binding can delay, in the order of the file.
fn delayed_by_cause(worst: Delays) -> Map<BindingId, List<BindingId>> {
  var delayed = Map<BindingId, List<BindingId>>()
  for id in worst.keys().sorted() {
    for cause, wait in worst[id].by_cause {
      if wait != :ms(0) { delayed.get_or_insert(cause, []).push(id) }
    }
  }

  delayed
}

fn delay_row(
  profile: Profile,
  alone: Delays,
  worst: Delays,
  cause: BindingId,
  id: BindingId,
) -> List<Text> {
  binding = profile.bindings[id]
  alone_wait = if alone.get(id) is some(delay) { delay.by_cause.get(cause) } else { none }
  [
    "",
    "  delays '{binding.written}' (line {binding.line})",
    wait_text(alone_wait),
    wait_text(worst[id].by_cause[cause]),
  ]
}

// The figures are timed from the changes that count, and one can count up to the bounce time late.
fn bounce_line(table: StateTable) -> Text? {
  time = try table.profile.timing.bounce
  label = if table.group is some(name) { "group {name}: " } else { "" }
  "{label}a stroke or pause under {time} ms can add up to {time} ms\n"
}

pub fn render(tables: Tables) -> Text {
  profile = tables.profile
  alone = waits.find(tables, :alone)
  worst = waits.find(tables, :worst)
  delayed = delayed_by_cause(worst)
  var blocks = List<Text>()
  for mode, ids in profile.modes {
    var rows: List<List<Text>> = [["line", "mode {mode}", "alone", "at worst"]]
    for id in ids {
      binding = profile.bindings[id]
      totals = [wait_text(alone.get(id)?.total), wait_text(worst.get(id)?.total)]
      rows.push(["{binding.line}", binding.summary(), totals[0], totals[1]])
      others = delayed.get(id) else continue
      rows += others.map(other => delay_row(profile, alone, worst, id, other))
    }

    blocks.push(unicode.format_table(rows, [:right, :left, :right, :right]))
  }

  bounce_lines = tables.by_group.filter_map(bounce_line)
  if not bounce_lines.is_empty() { blocks.push(bounce_lines.join("")) }
  blocks.join("\n")
}
