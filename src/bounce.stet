// Works out which changes in a recording count, since a switch can flutter as it closes and opens.
import ./profile { Interval }
import ./recording { Direction, Event }
import ./state_table { Tables }

// A switch that has a bounce time.
data Contact {
  bounce: Interval,
  position: Direction = :up,
  counts_as: Direction = :up,
  ignored_until: Int = 0,
}

type Filter { contacts: Map<Text, Contact>, counted: List<Event> = [] }

fn Filter.new(compiled: Tables) -> Filter {
  var contacts = Map<Text, Contact>()
  for own in compiled.by_group {
    bounce = own.profile.timing.bounce else continue
    for name in own.profile.switches { contacts[name] = Contact { bounce } }
  }

  Filter { contacts }
}

fn Filter.take_in(edit self, event: Event) {
  if edit @contacts.get(event.switch) is some(contact) {
    contact.position = event.direction
    if event.time < contact.ignored_until { return }
    contact.counts_as = event.direction
    contact.ignored_until = event.time + contact.bounce
  }

  @counted.push(event)
}

// A change that was ignored counts after all, if the switch is still that way as its bounce time
// ends. This is the next such change, and in a tie it's that of the first switch.
fn Filter.next_late_change(self) -> Event? {
  var soonest: Event? = none
  for switch, contact in @contacts {
    if contact.position == contact.counts_as { continue }
    if soonest is some(late) and late.time <= contact.ignored_until { continue }
    soonest = Event { time: contact.ignored_until, switch, direction: contact.position }
  }

  soonest
}

fn Filter.catch_up(edit self, until: Int) {
  while @next_late_change() is some(late) and late.time <= until { @take_in(late) }
}

// Returns the changes that count, each at the time that it does.
pub fn counted(compiled: Tables, events: [Event]) -> List<Event> {
  var filter = Filter(compiled)
  for event in events {
    filter.catch_up(until: event.time)
    filter.take_in(event)
  }

  filter.catch_up(until: Int.max_value())
  filter.counted
}
