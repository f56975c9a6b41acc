// The game's buttons, and what keeps each of them down.
import ./gesture { Switches }

// What the state table can do to the buttons.
pub type Command =
  | tap(Text)
  | hold(Text, Switches)  // The button stays down until one of these switches comes up.
  | toggle(Text)
  | release_all

// What the game sees.
pub type Change = down(Text) | up(Text) | tap(Text)

// One reason for a button to be down. No switch ends a toggle's grip.
pub data Grip { button: Text, until: List<Text> }

// A button is down for as long as it has any grip.
pub type Pad { pub readonly grips: List<Grip> = [] }

pub fn Pad.new() -> Pad { Pad {} }

pub fn Pad.is_down(self, button: Str) -> Bool { @grips.any(grip => grip.button == button) }

pub fn Pad.buttons_down(self) -> List<Text> { Set.of(@grips.map(grip => grip.button)).keys() }

// The game is told of just those buttons that went down or came up.
pub spec fn tells_game(changes: [Change], before: Pad, after: Pad) -> Bool {
  every button: Text {
    changes.has(:down(button)) == (after.is_down(button) and not before.is_down(button))
      and changes.has(:up(button)) == (before.is_down(button) and not after.is_down(button))
  }
}

fn Pad.add(edit self, grip: Grip) -> List<Change> {
  was_down = @is_down(grip.button)
  @grips.push(grip)
  if was_down { [] } else { [:down(grip.button)] }
}

fn Pad.keep_only(edit self, take kept: List<Grip>) -> List<Change> {
  proved require every grip in kept { @grips.has(grip) }
  claim @grips == old kept
  claim tells_game(result, old self, self)

  before = replace(edit @grips, kept)
  var changes = List<Change>()
  for grip in before {
    if not @is_down(grip.button) { changes.push_unique(:up(grip.button)) }
  }

  changes
}

pub fn Pad.run(edit self, command: Command) -> List<Change> {
  claim tells_game(result, old self, self)
  claim if command is :release_all { @grips.is_empty() }
  claim if command is :hold(button, until) { @grips == old @grips + [Grip { button, until }] }

  match command {
    // To tap a button that's down would let go of it.
    :tap(button) => if @is_down(button) { [] } else { [:tap(button)] }
    :hold(button, until) => @add(Grip { button, until })
    :toggle(button) => {
      latch = Grip { button, until: [] }
      if @grips.has(latch) { @keep_only(@grips.filter(grip => grip != latch)) } else { @add(latch) }
    }
    :release_all => @keep_only([])
  }
}

pub fn Pad.switch_up(edit self, name: Text) -> List<Change> {
  claim tells_game(result, old self, self)
  claim every grip: Grip {
    @grips.has(grip) == ((old @grips).has(grip) and not grip.until.has(name))
  }

  @keep_only(@grips.filter(grip => not grip.until.has(name)))
}
