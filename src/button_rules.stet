// The terms in which a replay's promises about buttons are stated. They go by what the player did
// and what the game was told, and not by how a replay keeps track.
part of replay

// Whether the game has the button down, once it has been told of these entries.
pub spec fn game_has_down(entries: [Entry], button: Text) -> Bool {
  last = entries.last() else return false
  if last.changes.has(:down(button)) { return true }
  not last.changes.has(:up(button)) and game_has_down(entries[..entries.size - 1], button)
}

pub spec fn Entry.action(self, profile: Profile) -> Action? {
  :fired(id, _) = @cause else return none
  profile.bindings.get(Int(id))?.action
}

// Whether the button has been toggled an odd number of times since the last change of mode.
pub spec fn is_toggled_on(entries: [Entry], profile: Profile, button: Text) -> Bool {
  last = entries.last() else return false
  if last.action(profile) is some(:mode(_)) { return false }
  is_toggled_on(entries[..entries.size - 1], profile, button)
    != (last.action(profile) == some(:toggle(button)))
}

// Whether some binding holds the button, and all the switches of its last stroke are down.
pub spec fn may_be_held(events: [Event], profile: Profile, button: Text) -> Bool {
  any binding in profile.bindings {
    binding.action == :hold(button)
      and every name in binding.last_step().switches { is_switch_down(events, name) }
  }
}

// The entries are the earlier ones, and then one for each effect, in order.
spec fn reports(entries: [Entry], earlier: [Entry], effects: [Effect], time: Int) -> Bool {
  earlier.is_prefix_of(entries)
    and entries.size == earlier.size + effects.size
    and every at, effect in effects { entries[earlier.size + at].is_about(effect, time) }
}

spec fn Entry.is_about(self, effect: Effect, time: Int) -> Bool {
  @time == time and match effect {
    :fire(id, _) => @cause is :fired(fired, _) and fired == id
    :discard => @cause is :discarded(_, _)
  }
}

// Rule 3: just after each change of mode, the game has no button down.
pub spec fn mode_changes_release_all(entries: [Entry], profile: Profile) -> Bool {
  every at, entry in entries {
    if entry.action(profile) is some(:mode(_)) {
      every button: Text { not game_has_down(entries[..at + 1], button) }
    }
  }
}

// Rule 4: the game has a button down if it's toggled on, and otherwise only while it may be held.
pub spec fn no_button_sticks(entries: [Entry], events: [Event], profile: Profile) -> Bool {
  every button: Text {
    if is_toggled_on(entries, profile, button) {
      game_has_down(entries, button)
    } else {
      not game_has_down(entries, button) or may_be_held(events, profile, button)
    }
  }
}
