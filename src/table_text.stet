// Prints a state table.
import unicode
import ./profile { Profile }
import ./state_table { Effect, State, StateTable, Transition }

fn effect_text(profile: Profile, effect: Effect) -> Text {
  :fire(id, command) = effect else return "discard a stroke"
  match command {
    :tap(button) => "tap {button}"
    :hold(button, until) => "hold {button} until {until.join(" or ")} is up"
    :toggle(button) => "toggle {button}"
    :release_all => "release all; mode {profile.bindings[id].mode_after()}"
  }
}

fn row(profile: Profile, input: Str, transition: Transition) -> List<Text> {
  var cells: List<Text> = ["  {input}", "-> {Int(transition.next)}"]
  effects = transition.effects.map(effect => effect_text(profile, effect))
  if not effects.is_empty() { cells.push(effects.join("; ")) }
  cells
}

fn rows(profile: Profile, state: State) -> List<List<Text>> {
  var found = state.on_down.map((name, transition) => row(profile, "{name} down", transition))
  found += state.on_up.map((name, transition) => row(profile, "{name} up", transition))
  if state.timeout is some(timeout) {
    found.push(row(profile, "after {timeout.after} ms", timeout.transition))
  }

  found
}

pub fn render(compiled: StateTable) -> Text {
  var blocks = List<Text>()
  for number, state in compiled.states {
    heading = "state {number}: {state.reading.description(compiled.profile)}\n"
    blocks.push(heading + unicode.format_table(rows(compiled.profile, state), []))
  }

  blocks.join("\n")
}
