// A slow, plain reading of the rules in README.md and NOTES.md, to check the table against. It
// keeps the real strokes, goes one millisecond at a time, and tries every binding afresh. It shares
// some types with the program, but none of its logic.
import ./buttons { Change }
import ./gesture { Step }
import ./profile { Binding, Profile }
import ./recording { Event }

// `pause` is the time since it ended, and none while its switches are down. A stroke that was
// overlapped ended as another switch went down.
pub data Made {
  switches: List<Text>,
  length: Int,
  pause: Int?,
  was_overlapped: Bool = false,
  // Each switch before the last, and how soon the next one joined.
  earlier: List<(Text, Int)> = [],
  let_go: Text? = none,          // The switch that ended it by coming up.
  has_just_ended: Bool = false,  // It ended at the input that's being read.
}

fn Made.is_still_down(self) -> Bool {
  @pause is none or (@has_just_ended and @switches.all(name => @let_go != name))
}

pub fn Made.parts(self) -> List<Made> {
  var parts = List<Made>(), since = @earlier.sum(each => each.1) + @length + (@pause else 0)
  for (name, length) in @earlier {
    since -= length
    parts.push(Made {
      switches: [name],
      length,
      pause: since,
      was_overlapped: true,
      let_go: @let_go,
      has_just_ended: @has_just_ended or @pause is none,
    })
  }

  switches = @switches.filter(name => @earlier.all(each => each.0 != name))
  was_overlapped = @pause is not none and @let_go != switches[0]
  parts + [Made { ..self, switches, was_overlapped, earlier: [] }]
}

// The stroke as it would have been, had it been cut short with just its first few switches down.
pub fn Made.first(self, count: Int) -> Made {
  parts = @parts()
  Made { ..parts[count - 1], switches: parts[..count].flat_map(part => part.switches).sorted() }
}

// With no binding, a stroke was discarded. `last` is the last stroke that it used up.
pub data Decision { binding: Binding?, last: Made, waited: Int }

pub data Model { mode: Text, strokes: List<Made> = [] }

fn is_short_enough(step: Step, made: Made) -> Bool {
  made.length < (step.limit else Int.max_value())
}

fn fits(step: Step, made: Made) -> Bool {
  step.switches == made.switches and made.length >= step.shortest and is_short_enough(step, made)
}

fn can_grow(profile: Profile, step: Step, made: Made) -> Bool {
  made.length < profile.timing.together
    and step.switches != made.switches
    and Set.of(step.switches).has_all(Set.of(made.switches))
}

fn Model.begins_with(self, steps: [Step]) -> Bool {
  steps.size <= @strokes.size and every at in 0..steps.size { fits(steps[at], @strokes[at]) }
}

fn Model.only_taps(self, profile: Profile, switches: [Text]) -> Bool {
  steps = profile.bindings.filter(each => each.mode == @mode).flat_map(each => each.gesture)
  not steps.any(step => step.switches == switches and (step.limit is none or step.shortest > 0))
}

// Whether the binding would have to guess at how long an overlapped stroke was going to be.
fn Model.guesses(self, profile: Profile, binding: Binding) -> Bool {
  for at, made in @strokes.first_items(binding.gesture.size) {
    has_limit = binding.gesture[at].limit is not none
    if made.was_overlapped and has_limit and not @only_taps(profile, made.switches) { return true }
  }

  false
}

fn Model.has_finished(self, profile: Profile, binding: Binding) -> Bool {
  last = binding.gesture.size - 1
  binding.mode == @mode
    and @begins_with(binding.gesture)
    and (@strokes[last].pause is not none or binding.gesture[last].limit is none)
    and not @guesses(profile, binding)
}

// If more switches joined what would be the binding's last stroke, takes them off it as parts.
fn Model.split_for(self, binding: Binding) -> Model? {
  last = binding.gesture.size - 1
  made = try @strokes.get(last)
  count = binding.gesture[last].switches.size
  if binding.mode != @mode or count >= made.switches.size or (last == 0 and count == 1) {
    return none
  }

  Model {
    mode: @mode,
    strokes: @strokes[..last] + [made.first(count)] + made.parts()[count..] + @strokes[last + 1..],
  }
}

fn Model.can_fire(self, profile: Profile, binding: Binding) -> Bool {
  split = @split_for(binding) else return @has_finished(profile, binding)
  split.has_finished(profile, binding)
}

pub fn Model.could_still_match(self, profile: Profile, binding: Binding) -> Bool {
  made = @strokes.last() else return false
  at = @strokes.size - 1
  step = binding.gesture.get(at) else return false
  if binding.mode != @mode or @has_finished(profile, binding) { return false }
  if not @begins_with(binding.gesture[..at]) or @guesses(profile, binding) { return false }
  if made.pause is some(pause) { return fits(step, made) and pause < profile.timing.gap }
  (step.switches == made.switches and is_short_enough(step, made)) or can_grow(profile, step, made)
}

// Fires the longest finished gesture. Or else the oldest stroke falls through, or is discarded.
fn Model.decide(edit self, profile: Profile) -> List<Decision> {
  finished = profile.bindings.filter(binding => @can_fire(profile, binding))
  binding = finished.max_by(each => (each.gesture.size, each.last_step().switches.size)) else {
    oldest = @strokes.remove(0)
    if oldest.switches.size == 1 { return [Decision { binding: none, last: oldest, waited: 0 }] }
    @strokes = oldest.parts() + @strokes
    return []
  }

  if @split_for(binding) is some(split) { self = split }
  size = binding.gesture.size
  last = @strokes[size - 1]
  step = binding.gesture[size - 1]
  waited = (last.pause else 0) + if step.limit is none { last.length - step.shortest } else { 0 }
  @strokes.remove_range(0, size)
  if binding.action is :mode(name) { @mode = name }
  [Decision { binding, last, waited }]
}

fn Model.has_something_due(self, profile: Profile) -> Bool {
  not @strokes.is_empty()
    and not profile.bindings.any(binding => @could_still_match(profile, binding))
}

fn Model.settle(edit self, profile: Profile) -> List<Decision> {
  var decisions = List<Decision>()
  while @has_something_due(profile) { decisions += @decide(profile) }
  for edit made in @strokes { made.has_just_ended = false }

  decisions
}

pub fn Model.open(self) -> Made? {
  last = try @strokes.last()
  if last.pause is none { last } else { none }
}

// A tick of more than a millisecond mustn't pass any of the profile's times.
pub fn Model.tick(edit self, profile: Profile, ms: Int = 1) -> List<Decision> {
  for edit made in @strokes {
    if made.pause is some(pause) { made.pause = pause + ms } else { made.length += ms }
  }

  @settle(profile)
}

pub fn Model.up(edit self, profile: Profile, name: Str) -> List<Decision> {
  if @open() is some(open) and open.switches.has(name) {
    @strokes[@strokes.size - 1] = Made { ..open, pause: 0, let_go: name, has_just_ended: true }
  }

  @settle(profile)
}

fn Model.wants(self, profile: Profile, open: Made, name: Str) -> Bool {
  profile.bindings.any(binding => {
    if not @could_still_match(profile, binding) { return false }
    step = binding.gesture[@strokes.size - 1]
    can_grow(profile, step, open) and step.switches.has(name)
  })
}

fn Model.cut_short(edit self, open: Made) {
  @strokes[@strokes.size - 1] = Made {
    ..open,
    pause: 0,
    was_overlapped: true,
    has_just_ended: true,
  }
}

// Whether cutting the open stroke short would finish a gesture that begins with the oldest.
fn Model.would_finish(self, profile: Profile, open: Made) -> Bool {
  var cut = self
  cut.cut_short(open)
  profile.bindings.any(each => each.gesture.size == @strokes.size and cut.can_fire(profile, each))
}

pub fn Model.down(edit self, profile: Profile, name: Text) -> List<Decision> {
  var joining = self, decisions = List<Decision>()
  if @open() is some(open) {
    while joining.strokes.size > 1
        and not joining.wants(profile, open, name)
        and not joining.would_finish(profile, open) {
      decisions += joining.decide(profile)
    }

    if joining.wants(profile, open, name) {
      newest = open.parts()[open.earlier.size]
      joining.strokes[joining.strokes.size - 1] = Made {
        switches: (open.switches + [name]).sorted(),
        length: 0,
        pause: none,
        earlier: open.earlier + [(newest.switches[0], newest.length)],
      }

      self = joining
      return decisions + @settle(profile)
    }

    @cut_short(open)
  }

  @strokes.push(Made { switches: [name], length: 0, pause: none })
  @settle(profile)
}

// No switch has an empty name, so nothing binds this one. It's the last stroke to be decided.
pub fn Model.interrupt(edit self, profile: Profile) -> List<Decision> {
  var decisions = @down(profile, "")
  _ = decisions.pop()
  decisions
}

// One group's model, with what it has decided and not yet carried out.
data Reader { profile: Profile, model: Model, due: List<Decision> = [] }

// A model for each group.
type Player { readers: List<Reader> }

fn Player.new(profile: Profile) -> Player {
  model = Model { mode: profile.modes.keys()[0] }
  var readers = profile.groups.map((_, group) => {
    var for_group = profile
    for_group.switches = group.switches
    for_group.timing = group.timing
    Reader { profile: for_group, model }
  })

  if readers.is_empty() { readers.push(Reader { profile, model }) }
  Player { readers }
}

fn Player.modes(self) -> List<Text> { @readers.map(reader => reader.model.mode) }

fn Player.carry_out(edit self) -> List<Decision> {
  var done = List<Decision>()
  for at in 0..@readers.size {
    for decision in replace(edit @readers[at].due, []) {
      if decision.binding?.action is some(:mode(mode)) {
        for other, edit reader in @readers {
          if other == at { continue }
          done += replace(edit reader.due, [])
          done += reader.model.interrupt(reader.profile)
          reader.model = Model { mode }
        }
      }

      done.push(decision)
    }
  }

  done
}

fn Player.tick(edit self) -> List<Decision> {
  for edit reader in @readers { reader.due = reader.model.tick(reader.profile) }
  @carry_out()
}

fn Player.take_in(edit self, event: Event) -> List<Decision> {
  for edit reader in @readers {
    if not reader.profile.switches.has(event.switch) { continue }
    reader.due = match event.direction {
      :down => reader.model.down(reader.profile, event.switch)
      :up => reader.model.up(reader.profile, event.switch)
    }
  }

  @carry_out()
}

// What a player would notice: when, what he did, how late it was, and what the game saw.
pub data Seen { time: Int, what: Text, waited: Int, changes: Set<Change> }

// The model's buttons.
pub type Game {
  pub readonly toggled: Set<Text> = Set(),
  held: List<(Text, List<Text>)> = [],
  pub readonly log: List<Seen> = [],
}

fn Game.down(self) -> Set<Text> { @toggled.union(Set.of(@held.map(each => each.0))) }

fn Game.changes_since(self, before: Set<Text>) -> Set<Change> {
  var changes = Set<Change>()
  for button in @down().difference(before) { changes.add(:down(button)) }
  for button in before.difference(@down()) { changes.add(:up(button)) }
  changes
}

fn Game.act(edit self, time: Int, decision: Decision) {
  last = decision.last
  binding = decision.binding else {
    what = "{last.switches.join("+")} at {time - last.length - (last.pause else 0)}"
    return @log.push(Seen { time, what, waited: 0, changes: Set() })
  }

  before = @down()
  var taps = Set<Change>()
  match binding.action {
    :hold(button) if last.is_still_down() => @held.push((button, last.switches))
    :hold(button) | :tap(button) => if not before.has(button) { taps.add(:tap(button)) }
    :toggle(button) => if @toggled.has(button) {
      _ = @toggled.swap_remove(button)
    } else {
      @toggled.add(button)
    }
    :mode(_) => self = Game { log: @log }
  }

  changes = @changes_since(before).union(taps)
  @log.push(Seen { time, what: "line {binding.line}", waited: decision.waited, changes })
}

fn Game.let_go(edit self, time: Int, name: Text) {
  before = @down()
  @held.retain(each => not each.1.has(name))
  changes = @changes_since(before)
  if not changes.is_empty() {
    @log.push(Seen { time, what: "{name} up", waited: 0, changes })
  }
}

// Plays the changes that count, and returns the game and each group's last mode.
pub fn play(profile: Profile, events: [Event]) -> (Game, List<Text>) {
  var player = Player(profile), game = Game {}
  by_time = events.group_by(event => event.time)
  gaps = profile.timing.gap + profile.groups.values().sum(group => Int(group.timing.gap))
  for time in 0..(events.last()?.time else 0) + gaps + 20 {
    for decision in player.tick() { game.act(time, decision) }
    simultaneous = by_time.get(time) else continue
    for event in simultaneous {
      if event.direction is :up { game.let_go(time, event.switch) }
      for decision in player.take_in(event) { game.act(time, decision) }
    }
  }

  (game, player.modes())
}

fn bounce_time(profile: Profile, name: Str) -> Int {
  group = profile.groups.values().first_where(each => each.switches.has(name))
  (group?.timing else profile.timing).bounce else 0
}

// Whether the event comes less than the bounce time after a change of its switch that counted.
fn is_flutter(profile: Profile, counted: [Event], event: Event) -> Bool {
  last = counted.last_where(each => each.switch == event.switch) else return false
  event.time - last.time < bounce_time(profile, event.switch)
}

// The changes that count, and when he really made each of them.
pub data Counted { changes: List<Event>, made_at: List<Int> }

// Each millisecond begins by looking at where every switch really is.
pub fn without_flutter(profile: Profile, events: [Event]) -> Counted {
  var names = profile.groups.values().flat_map(group => group.switches)
  if names.is_empty() { names = profile.switches }
  var counted = List<Event>(), made_at = List<Int>()
  var ignored = Map<Text, Event>(), next = 0, time = 0
  while next < events.size or not ignored.is_empty() {
    for name in names {
      made = ignored.get(name) else continue
      late = Event { ..made, time }
      if is_flutter(profile, counted, late) { continue }
      _ = ignored.swap_remove(name)
      if counted.last_where(each => each.switch == name)?.direction != late.direction {
        counted.push(late)
        made_at.push(made.time)
      }
    }

    while events.get(next) is some(event) and event.time == time {
      if is_flutter(profile, counted, event) {
        ignored[event.switch] = event
      } else {
        counted.push(event)
        made_at.push(time)
      }

      next += 1
    }

    time += 1
  }

  Counted { changes: counted, made_at }
}
