// A player's bindings, as a bindings file gives them.
import ./gesture { Gesture, Millis, Step }

pub type Interval = Millis where it >= 1

pub data Timing {
  hold: Interval = 400,      // A stroke that lasts this long is a hold, and a shorter one is a tap.
  gap: Interval = 250,       // A pause that lasts this long ends a gesture.
  together: Interval = 60,   // A combination's next switch goes down in less than this time.
  bounce: Interval? = none,  // A switch can flutter for this long after it goes down or up.
}

// Switches that are read by themselves, side by side with the other groups.
pub data Group { switches: List<Text>, timing: Timing }

pub type Action = tap(Text) | hold(Text) | toggle(Text) | mode(Text)

pub data Binding { line: Int, mode: Text, written: Text, gesture: Gesture, action: Action }

pub type BindingId = index of Profile.bindings

// These are shared, since most of a table's states have a whole mode's.
pub type BindingIds = Frozen<List<BindingId>>

pub type Profile {
  pub switches: List<Text> = [],
  pub timing: Timing = Timing {},
  pub groups: Map<Text, Group> = Map(),  // With none, all the switches are read together.
  pub readonly modes: Map<Text, BindingIds> = Map(),  // Play starts in the first one.
  pub readonly bindings: List<Binding> = [],
}
  claim @bindings.size <= 1 << 32  // So each has an id.
  // A mode lists just the bindings that name it as theirs.
  claim every mode, ids in @modes {
    every id in ids { Int(id) < @bindings.size and @bindings[id].mode == mode }
  }
  claim every id: BindingId, binding in @bindings {
    @modes.get(binding.mode) is some(ids) and ids.has(id)
  }

pub fn Profile.new() -> Profile { Profile {} }

pub fn Profile.add_mode(edit self, name: Text) {
  require not @modes.has(name)

  @modes[name] = Frozen.of([])
}

pub fn Profile.add_binding(edit self, take binding: Binding) {
  require @modes.has(binding.mode)

  mode = copy binding.mode
  @bindings.push(binding)
  id = BindingId.at(@bindings, @bindings.size - 1)
  @modes[mode].edit_value(ids => ids.push(id))
}

pub fn Profile.group_of(self, switch: Str) -> Text? {
  for name, group in @groups {
    if group.switches.has(switch) { return name }
  }

  none
}

// The profile as one group reads it, with that group's switches and times as the only ones. The
// other groups' bindings stay, so that ids mean the same in every group, but they never match.
pub fn Profile.for_group(self, name: Text) -> Profile {
  group = @groups[name]
  Profile { switches: group.switches, timing: group.timing, modes: @modes, bindings: @bindings }
}

pub fn Action.written(self) -> Text {
  match self {
    :tap(button) => "tap {button}"
    :hold(button) => "hold {button}"
    :toggle(button) => "toggle {button}"
    :mode(name) => "mode {name}"
  }
}

pub fn Binding.last_step(self) -> read Step { @gesture[@gesture.size - 1] }

pub fn Binding.summary(self) -> Text { "{@written} -> {@action.written()}" }

// The mode that play is in once this binding has fired.
pub fn Binding.mode_after(self) -> Str {
  if @action is :mode(name) { name } else { @mode }
}
