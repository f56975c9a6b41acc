// Reads a bindings file.
import ./gesture { Gesture }
import ./notation { parse_gesture, parse_name, parse_time }
import ./profile { Action, Binding, Group, Interval, Profile, Timing }
import ./source { Mistake, Problem, Refused }

type Setting = hold | gap | together | bounce

type Parser {
  profile: Profile = Profile(),
  mode: Text? = none,
  settings: List<(Text?, Setting)> = [],  // A plain `set` has no group.
  ungrouped: Map<Text, Int> = Map(),      // Where each switch is declared, until a group names it.
}

fn Parser.add_switch(edit self, line: Int, word: Str) {
  if word is "hold" | "press" {
    fail Mistake("'{word}' begins a stroke, so it can't name a switch")
  }

  if @profile.switches.has(word) { fail Mistake("there's already a switch named '{word}'") }
  @profile.switches.push(parse_name(word))
  @ungrouped[word] = line
}

fn Parser.add_group(edit self, word: Str, switches: [Str]) {
  // A mistake on this line isn't reported again on the line that declares its switches.
  for switch in switches { _ = @ungrouped.swap_remove(switch) }

  name = parse_name(word)
  if @profile.groups.has(name) { fail Mistake("there's already a group named '{name}'") }
  @profile.groups[name] = Group { switches: [], timing: @profile.timing }
  if switches.is_empty() { fail Mistake("group {name} has no switches") }
  for switch in switches {
    if not @profile.switches.has(switch) {
      fail Mistake("'{switch}' isn't on a switches line above this one")
    }

    if @profile.group_of(switch) is some(other) {
      fail Mistake("'{switch}' is already in group {other}")
    }

    @profile.groups[name].switches.push(switch)
  }
}

fn Setting.apply(self, edit timing: Timing, time: Interval) {
  match self {
    :hold => timing.hold = time
    :gap => timing.gap = time
    :together => timing.together = time
    :bounce => timing.bounce = time
  }
}

fn Parser.set(edit self, group: Text?, name: Str, word: Str) {
  if group is some(wanted) and not @profile.groups.has(wanted) {
    fail Mistake("there's no group named '{wanted}' above this line")
  }

  setting = Setting.from_name(name)
    else fail Mistake("'{name}' isn't a setting: there are hold, gap, together and bounce")
  if @settings.has((group, setting)) { fail Mistake("{name} is already set") }
  time = Interval.of(parse_time(word)) else fail Mistake("{name} has to be at least 1ms")

  @settings.push((group, setting))
  if group is some(named) {
    return setting.apply(edit @profile.groups[named].timing, time)
  }

  setting.apply(edit @profile.timing, time)
  for other, edit each in @profile.groups {
    if not @settings.has((other, setting)) { setting.apply(edit each.timing, time) }
  }
}

fn Parser.start_mode(edit self, word: Str) {
  name = parse_name(word)
  if @profile.modes.has(name) { fail Mistake("there's already a mode named '{name}'") }
  @profile.add_mode(name)
  @mode = name
}

fn parse_action(text: Str, gesture: Gesture) -> Action {
  match text.words().list() {
    ["tap", button] => :tap(parse_name(button))
    ["toggle", button] => :toggle(parse_name(button))
    ["mode", name] => :mode(parse_name(name))
    ["hold", button] if gesture[gesture.size - 1].is_hold() => :hold(parse_name(button))
    ["hold", _] =>
      fail Mistake("this gesture ends by letting go, so it can't hold a button: try toggle")
    else => fail Mistake("an action is 'tap BUTTON', 'hold BUTTON', 'toggle BUTTON' or 'mode NAME'")
  }
}

// No stroke counts as shorter than the bounce time, and nor does a pause between two of one switch.
fn refuse_if_too_quick(gesture: Gesture, timing: Timing) {
  bounce = timing.bounce else return
  for at, step in gesture {
    if step.limit is some(limit) and limit <= bounce {
      fail Mistake(
        "bounce is {bounce} ms, so a stroke of {step.switches.join("+")} is never under {limit} ms"
      )
    }

    next = gesture.get(at + 1) else return
    if bounce >= timing.gap
        and step.switches.first_where(each => next.switches.has(each)) is some(name) {
      fail Mistake(
        "bounce is {bounce} ms, so {name} never goes down again within the gap of {timing.gap} ms"
      )
    }
  }
}

// The times of the group that a gesture's switches are in.
fn Parser.timing_for(self, gesture: Gesture) -> Timing {
  switches = gesture.flat_map(step => step.switches)
  match Set.of(switches.filter_map(switch => @profile.group_of(switch))).keys() {
    [] => @profile.timing
    [group] => @profile.groups[group].timing
    [first, second, ..] =>
      fail Mistake("a gesture can't use switches of both group {first} and group {second}")
  }
}

fn Parser.add_binding(edit self, line: Int, gesture_text: Str, action_text: Str) {
  mode = @mode else fail Mistake("a binding has to come after a line such as 'mode walk'")

  // A gesture's steps depend on its group's hold time, and only its switches say which group that
  // is. So it's parsed once to find them, and again with that time.
  timing = @timing_for(parse_gesture(gesture_text, @profile.switches, @profile.timing.hold))
  gesture = parse_gesture(gesture_text, @profile.switches, timing.hold)
  action = parse_action(action_text, gesture)
  refuse_if_too_quick(gesture, timing)
  written = notation.tidy(gesture_text)
  @profile.add_binding(Binding { line, mode, written, gesture, action })
}

fn Parser.read_line(edit self, line: Int, text: Str) {
  if text.cut_text("->") is (gesture, some(action)) { return @add_binding(line, gesture, action) }

  words = text.words().list()
  match words {
    ["mode", name] => @start_mode(name)
    ["switches" | "group" | "set", ..] if @mode is not none =>
      fail Mistake("'{words[0]}' has to come before the first mode")
    ["switches", _, ..] => for word in words[1..] { @add_switch(line, word) }
    ["group", name, ..] => @add_group(name, words[2..])
    ["set", name, time] => @set(none, name, time)
    ["set", group, name, time] => @set(group, name, time)
    else => fail Mistake(
      "expected 'switches NAMES', 'group NAME SWITCHES', 'set [GROUP] NAME TIME', 'mode NAME' "
        + "or 'GESTURE -> ACTION'"
    )
  }
}

fn missing_modes(profile: Profile) -> List<Problem> {
  if profile.modes.is_empty() {
    return [Problem { line: none, message: "there are no modes" }]
  }

  var problems = List<Problem>()
  for binding in profile.bindings {
    if binding.action is :mode(name) and not profile.modes.has(name) {
      problems.push(Problem { line: binding.line, message: "there's no mode named '{name}'" })
    }
  }

  problems
}

fn Parser.missing_groups(self) -> List<Problem> {
  if @profile.groups.is_empty() { return [] }
  @profile.switches.filter_map(switch => {
    @ungrouped.get(switch).map(line => Problem { line, message: "'{switch}' is in no group" })
  })
}

pub fn parse(text: Str) -> Profile {
  var parser = Parser {}
  mistakes = source.read_lines(text, (line, content) => parser.read_line(line, content))
  problems = mistakes + parser.missing_groups() + missing_modes(parser.profile)
  if not problems.is_empty() {
    fail Refused { problems: problems.sorted_by(each => each.line else 0) }
  }

  parser.profile
}
