// Reads a bindings file.
import ./gesture { Gesture }
import ./notation { parse_gesture, parse_name, parse_time }
import ./profile { Action, Binding, Interval, Profile }
import ./source { Mistake, Problem, Refused }

type Setting = hold | gap | together

type Parser { profile: Profile = Profile(), mode: Text? = none, settings: List<Setting> = [] }

fn Parser.add_switch(edit self, word: Str) {
  if word is "hold" | "press" {
    fail Mistake("'{word}' begins a stroke, so it can't name a switch")
  }

  if @profile.switches.has(word) { fail Mistake("there's already a switch named '{word}'") }
  @profile.switches.push(parse_name(word))
}

fn Parser.set(edit self, name: Str, word: Str) {
  setting = Setting.from_name(name)
    else fail Mistake("'{name}' isn't a setting: there are hold, gap and together")
  if @settings.has(setting) { fail Mistake("{name} is already set") }
  time = Interval.of(parse_time(word)) else fail Mistake("{name} has to be at least 1ms")

  @settings.push(setting)
  match setting {
    :hold => @profile.timing.hold = time
    :gap => @profile.timing.gap = time
    :together => @profile.timing.together = time
  }
}

fn Parser.start_mode(edit self, word: Str) {
  name = parse_name(word)
  if @profile.modes.has(name) { fail Mistake("there's already a mode named '{name}'") }
  @profile.add_mode(name)
  @mode = name
}

fn parse_action(text: Str, gesture: Gesture) -> Action {
  match text.words().list() {
    ["tap", button] => :tap(parse_name(button))
    ["toggle", button] => :toggle(parse_name(button))
    ["mode", name] => :mode(parse_name(name))
    ["hold", button] if gesture[gesture.size - 1].is_hold() => :hold(parse_name(button))
    ["hold", _] =>
      fail Mistake("this gesture ends by letting go, so it can't hold a button: try toggle")
    else => fail Mistake("an action is 'tap BUTTON', 'hold BUTTON', 'toggle BUTTON' or 'mode NAME'")
  }
}

fn Parser.add_binding(edit self, line: Int, gesture_text: Str, action_text: Str) {
  mode = @mode else fail Mistake("a binding has to come after a line such as 'mode walk'")
  gesture = parse_gesture(gesture_text, @profile.switches, @profile.timing.hold)
  action = parse_action(action_text, gesture)
  written = notation.tidy(gesture_text)
  @profile.add_binding(Binding { line, mode, written, gesture, action })
}

fn Parser.read_line(edit self, line: Int, text: Str) {
  if text.cut_text("->") is (gesture, some(action)) { return @add_binding(line, gesture, action) }

  words = text.words().list()
  match words {
    ["mode", name] => @start_mode(name)
    ["switches" | "set", ..] if @mode is not none =>
      fail Mistake("'{words[0]}' has to come before the first mode")
    ["switches", _, ..] => for word in words[1..] { @add_switch(word) }
    ["set", name, time] => @set(name, time)
    else =>
      fail Mistake("expected 'switches NAMES', 'set NAME TIME', 'mode NAME' or 'GESTURE -> ACTION'")
  }
}

fn missing_modes(profile: Profile) -> List<Problem> {
  if profile.modes.is_empty() {
    return [Problem { line: none, message: "there are no modes" }]
  }

  var problems = List<Problem>()
  for binding in profile.bindings {
    if binding.action is :mode(name) and not profile.modes.has(name) {
      problems.push(Problem { line: binding.line, message: "there's no mode named '{name}'" })
    }
  }

  problems
}

pub fn parse(text: Str) -> Profile {
  var parser = Parser {}
  mistakes = source.read_lines(text, (line, content) => parser.read_line(line, content))
  problems = mistakes + missing_modes(parser.profile)
  if not problems.is_empty() {
    fail Refused { problems: problems.sorted_by(each => each.line else 0) }
  }

  parser.profile
}
