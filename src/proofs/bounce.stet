// What a filter knows about the events that it has taken in.
part of bounce

spec fn Filter.bounce_of(self, name: Text) -> Int {
  if @contacts.get(name) is some(contact) { contact.bounce } else { 0 }
}

// Whether the switch is really down, once any late change has counted.
spec fn Filter.has_down(self, name: Text) -> Bool {
  contact = @contacts.get(name) else return is_switch_down(@counted, name)
  contact.position is :down
}

// Every late change that was due by this time has counted.
spec fn Filter.has_caught_up(self, time: Int) -> Bool {
  every _, contact in @contacts {
    contact.position == contact.counts_as or contact.ignored_until > time
  }
}

// Nothing has counted after `now`, and nothing is due before what has.
spec fn Filter.is_in_order(self, now: Int) -> Bool {
  are_in_order(@counted)
    and (every change in @counted { change.time <= now })
    and every _, contact in @contacts {
      contact.ignored_until >= 0
        and contact.ignored_until - contact.bounce <= now
        and (contact.position == contact.counts_as
          or every change in @counted { change.time <= contact.ignored_until })
    }
}

spec fn Contact.tracks(self, name: Text, events: [Event], counted: [Event]) -> Bool {
  every time: Int {
    if time >= @ignored_until {
      position_at(events, name, time) == @position
        and position_at(counted, name, time) == @counts_as
    } else {
      has_just_changed(counted, name, time, @bounce)
        or (time < max(@ignored_until - @bounce, 0)
          and position_at(counted, name, time) == position_at(events, name, time))
    }
  }
}

spec fn Filter.tracks(self, name: Text, events: [Event]) -> Bool {
  if @contacts.get(name) is some(contact) {
    contact.tracks(name, events, @counted)
  } else {
    every time: Int {
      position_at(@counted, name, time) == position_at(events, name, time)
    }
  }
}

// He made each change that has counted, and each that's due to.
spec fn Filter.invents_nothing(self, events: [Event]) -> Bool {
  (every change in @counted { was_made(change, events, @bounce_of(change.switch)) })
    and every switch, contact in @contacts {
      contact.position == contact.counts_as
        or was_made(
          Event { time: contact.ignored_until, switch, direction: contact.position },
          events,
          contact.bounce,
        )
    }
}
