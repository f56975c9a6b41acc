// Why no button sticks: whatever a machine takes to be down is down.
part of replay

spec fn is_bound(grip: Grip, profile: Profile) -> Bool {
  any binding in profile.bindings {
    binding.action == :hold(grip.button) and binding.last_step().switches == grip.until
  }
}

spec fn Machine.holds_for(self, name: Text) -> Bool {
  any grip in @pad.grips { grip.until.has(name) }
}

spec fn Machine.has_open(self, group: Int, name: Text) -> Bool {
  state_of(@tables, @cursors, group) is some(state) and state.reading.is_open(name)
}

// Whether a button is held for this switch, or a table takes it to be part of its open stroke.
spec fn Machine.needs_down(self, name: Text) -> Bool {
  @holds_for(name) or any group in 0..@cursors.size { @has_open(group, name) }
}

proof fn Machine.sticks_no_button(self, events: [Event]) {
  require every name: Text {
    if @needs_down(name) { is_switch_down(events, name) }
  }

  claim no_button_sticks(@entries, events, @tables.profile)
}
