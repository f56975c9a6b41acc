// Prints each group's state table.
import unicode
import ./profile { Profile }
import ./reading { Reading }
import ./state_table { Effect, State, Tables, Transition }

fn effect_text(profile: Profile, effect: Effect) -> Text {
  :fire(id, command) = effect else return "discard a stroke"
  match command {
    :tap(button) => "tap {button}"
    :hold(button, until) => "hold {button} until {until.join(" or ")} is up"
    :toggle(button) => "toggle {button}"
    :release_all => "release all; mode {profile.bindings[id].mode_after()}"
  }
}

fn cells(profile: Profile, input: Str, next: Str, effects: [Effect]) -> List<Text> {
  var found: List<Text> = ["  {input}", "-> {next}"]
  actions = effects.map(effect => effect_text(profile, effect))
  if not actions.is_empty() { found.push(actions.join("; ")) }
  found
}

fn row(profile: Profile, input: Str, transition: Transition) -> List<Text> {
  cells(profile, input, "{Int(transition.next)}", transition.effects)
}

fn rows(profile: Profile, state: State) -> List<List<Text>> {
  var found = state.on_down.map((name, transition) => row(profile, "{name} down", transition))
  found += state.on_up.map((name, transition) => row(profile, "{name} up", transition))
  if state.timeout is some(timeout) {
    found.push(row(profile, "after {timeout.after} ms", timeout.transition))
  }

  if state.on_mode_change is some(effects) {
    found.push(cells(profile, "mode changes", "rest", effects))
  }

  found
}

// Says where the player is, as in "mode walk, after puff, with sip down for 400 ms".
fn description(profile: Profile, reading: Reading) -> Text {
  var text = "mode {reading.mode(profile)}"
  if reading.is_at_rest() { return "{text}, at rest" }

  ended = reading.ended_steps(profile).map(step => step.switches.join("+"))
  if not ended.is_empty() { text += ", after {ended.join(", ")}" }
  if reading.open is some(open) {
    text += ", with {open.switches.join("+")} down"
    if open.elapsed > 0 { text += " for {open.elapsed} ms" }
  }

  text
}

pub fn render(tables: Tables) -> Text {
  var blocks = List<Text>()
  for table in tables.by_group {
    if table.group is some(name) {
      blocks.push("group {name}: {table.profile.switches.join(" ")}\n")
    }

    if table.profile.timing.bounce is some(time) { blocks.push("bounce {time} ms\n") }
    for number, state in table.states {
      heading = "state {number}: {description(table.profile, state.reading)}\n"
      blocks.push(heading + unicode.format_table(rows(table.profile, state), []))
    }
  }

  blocks.join("\n")
}
