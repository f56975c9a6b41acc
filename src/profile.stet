// A player's bindings, as a bindings file gives them.
import ./gesture { Gesture, Millis }

pub data Timing {
  hold: Millis = 400,     // A stroke that lasts this long is a hold, and a shorter one is a tap.
  gap: Millis = 250,      // A pause that lasts this long ends a gesture.
  together: Millis = 60,  // The switches of a combination go down less than this far apart.
}

pub type Action = tap(Text) | hold(Text) | toggle(Text) | mode(Text)

pub data Binding { line: Int, mode: Text, written: Text, gesture: Gesture, action: Action }

pub type BindingId = index of Profile.bindings

pub data Profile {
  switches: List<Text> = [],
  timing: Timing = Timing {},
  modes: Map<Text, List<BindingId>> = Map(),  // Play starts in the first one.
  bindings: List<Binding> = [],
}

pub fn Action.written(self) -> Text {
  match self {
    :tap(button) => "tap {button}"
    :hold(button) => "hold {button}"
    :toggle(button) => "toggle {button}"
    :mode(name) => "mode {name}"
  }
}

pub fn Binding.summary(self) -> Text { "{@written} -> {@action.written()}" }

// The mode that play is in once this binding has fired.
pub fn Binding.mode_after(self) -> Str {
  if @action is :mode(name) { name } else { @mode }
}
