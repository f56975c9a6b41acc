// Works out which changes in a recording count, since a switch can flutter as it closes and opens.
part bounce_rules, proofs/bounce

import ./profile { Interval }
import ./recording { Direction, Event, is_switch_down }
import ./state_table { StateTable, Tables }

// A switch that has a bounce time.
data Contact {
  bounce: Interval,
  position: Direction = :up,
  counts_as: Direction = :up,
  ignored_until: Int = 0,
}

type Filter { contacts: Map<Text, Contact>, counted: List<Event> = [] }
  claim every name, contact in @contacts {
    (contact.counts_as is :down) == is_switch_down(@counted, name)
      and is_steady(@counted, name, contact.bounce)
      and every change in @counted {
        change.switch != name or change.time + contact.bounce <= contact.ignored_until
      }
  }

fn Filter.new(tables: Tables) -> Filter {
  claim every name: Text { result.bounce_of(name) == bounce_time(tables.by_group, name) }

  claim result.counted.is_empty()
  claim every _, contact in result.contacts { contact == Contact { bounce: contact.bounce } }

  var contacts = Map<Text, Contact>()
  for table in tables.by_group {
    bounce = table.profile.timing.bounce else continue
    for name in table.profile.switches { contacts[name] = Contact { bounce } }
  }

  Filter { contacts }
}

fn Filter.take_in(edit self, event: Event) {
  // A change counts at once, unless its switch's time is running.
  claim if (old @contacts).get(event.switch) is some(contact)
      and event.time < contact.ignored_until {
    @counted == old @counted
  } else {
    @counted == old @counted + [event]
  }

  // Only a change that counts restarts the time, and only that of its own switch.
  claim every name, contact in old @contacts {
    restarts = name == event.switch and event.time >= contact.ignored_until
    @contacts.get(name) is some(now)
      and now.ignored_until
        == if restarts { event.time + contact.bounce } else { contact.ignored_until }
  }

  if edit @contacts.get(event.switch) is some(contact) {
    contact.position = event.direction
    if event.time < contact.ignored_until { return }
    contact.counts_as = event.direction
    contact.ignored_until = event.time + contact.bounce
  }

  @counted.push(event)
}

// A change that was ignored counts after all, if the switch is still that way as its bounce time
// ends. This is the next such change, and in a tie it's that of the first switch.
fn Filter.next_late_change(self) -> Event? {
  claim if result is some(late) {
    @contacts.get(late.switch) is some(contact)
      and contact.position != contact.counts_as
      and late.direction == contact.position
      and late.time == contact.ignored_until
  }

  claim every _, contact in @contacts {
    contact.position == contact.counts_as
      or (result is some(late) and late.time <= contact.ignored_until)
  }

  var soonest: Event? = none
  for switch, contact in @contacts {
    if contact.position == contact.counts_as { continue }
    if soonest is some(late) and late.time <= contact.ignored_until { continue }
    soonest = Event { time: contact.ignored_until, switch, direction: contact.position }
  }

  soonest
}

fn Filter.catch_up(edit self, until: Int) {
  claim @has_caught_up(until)
  claim every name: Text {
    @has_down(name) == (old self).has_down(name) and @bounce_of(name) == (old self).bounce_of(name)
  }

  claim if (old self).is_in_order(until) { @is_in_order(until) }
  claim every events: List<Event> {
    if (old self).invents_nothing(events) { @invents_nothing(events) }
  }

  claim every events: List<Event> {
    every name: Text {
      if (old self).tracks(name, events) { @tracks(name, events) }
    }
  }

  while @next_late_change() is some(late) and late.time <= until { @take_in(late) }
}

// Returns the changes that count, each at the time that it does.
pub fn counted(tables: Tables, events: [Event]) -> List<Event> {
  // Rule 4: each switch ends up counting as where it really is.
  claim every name: Text { is_switch_down(result, name) == is_switch_down(events, name) }

  claim if are_in_order(events) { are_in_order(result) }

  // No flutter gets through. Yet a switch counts as where it really is at all other times.
  claim if are_in_order(events) {
    every name: Text { is_steady(result, name, bounce_time(tables.by_group, name)) }
  }

  claim if are_in_order(events) {
    every name: Text {
      every time: Int {
        position_at(result, name, time) == position_at(events, name, time)
          or has_just_changed(result, name, time, bounce_time(tables.by_group, name))
      }
    }
  }

  // Rule 2: nothing counts that he didn't do.
  claim if are_in_order(events) {
    every change in result {
      was_made(change, events, bounce_time(tables.by_group, change.switch))
    }
  }

  var filter = Filter(tables)
  for at, event in events {
    invariant every name: Text {
      filter.has_down(name) == is_switch_down(events[..at], name)
        and filter.bounce_of(name) == bounce_time(tables.by_group, name)
    }

    invariant if are_in_order(events) { filter.is_in_order(events[..at].last()?.time else 0) }
    invariant if are_in_order(events) { filter.invents_nothing(events[..at]) }
    invariant if are_in_order(events) {
      every name: Text { filter.tracks(name, events[..at]) }
    }

    filter.catch_up(until: event.time)
    filter.take_in(event)
  }

  filter.catch_up(until: Int.max_value())
  filter.counted
}
