// A deterministic state machine. States and events are named by text, and an event that a state has
// no transition for is refused there.

pub data Transition { from: Text, event: Text, to: Text }

pub fn Transition.new(take from: Text, take event: Text, take to: Text) -> Transition {
  claim result.from == old from and result.event == old event and result.to == old to

  Transition { from, event, to }
}

// Two transitions leave the same state on the same event, and lead to different states.
pub data Ambiguous { state: Text, event: Text }

Ambiguous is Shown {
  fn text(self) -> Text {
    "the event \"{@event}\" leads from \"{@state}\" to more than one state"
  }
}

// There are transitions, but none leaves the start, so the machine would allow nothing.
pub data DeadEndStart { name: Text }

DeadEndStart is Shown {
  fn text(self) -> Text { "no transition leaves the start, \"{@name}\"" }
}

// A history's first refused event, which is at index `at`, and the state that refused it.
pub data Refusal { at: Size, state: Text, event: Text }

Refusal is Shown {
  fn text(self) -> Text {
    "\"{@event}\" (event {@at + 1}) isn't allowed in \"{@state}\""
  }
}

// A state's position in its machine's lists. The start is at 0.
pub type StateId = Size

pub type Machine {
  internal readonly names: List<Text>,
  internal readonly ids: Map<Text, StateId>,
  // For each state, the events that it allows and where they lead.
  internal readonly moves: List<Map<Text, StateId>>,
}
  claim @names.size >= 1 and @moves.size == @names.size
  claim every id, name in @names { @ids.get(name) == id }
  claim every name, id in @ids { id < @names.size and @names[id] == name }
  claim every exits in @moves {
    every _, target in exits { target < @names.size }
  }

// A machine's states are its start and those that its transitions mention. Repeating a transition
// is harmless.
pub fn Machine.new(start: Str, transitions: [Transition]) -> Machine
    fails Ambiguous | DeadEndStart {
  claim fails == (has_conflict(transitions) or is_dead_end(start, transitions))
  claim if fails DeadEndStart(blamed) { blamed.name == start and not has_conflict(transitions) }

  // It blames the first transition that contradicts an earlier one.
  claim if fails Ambiguous(blamed) {
    any at, t in transitions {
      t.from == blamed.state
        and t.event == blamed.event
        and (any earlier in transitions[..at] { conflict(earlier, t) })
        and not has_conflict(transitions[..at])
    }
  }

  // A machine that allowed nothing would hide every difference among its transitions.
  claim if succeeds and not transitions.is_empty() {
    any t in transitions { result.allows([t.event]) }
  }

  claim if succeeds { result.start() == start }
  claim if succeeds { result.states() == mentioned_states(start, transitions) }
  claim if succeeds {
    every t in transitions { result.next(t.from, t.event) == t.to }
  }

  claim if succeeds {
    every state: Text, event: Text {
      if result.next(state, event) is not none {
        any t in transitions { t.from == state and t.event == event }
      }
    }
  }

  var machine = Machine { names: [start], ids: Map.of_pairs([(start, 0)]), moves: [Map()] }
  for at, transition in transitions {
    invariant every t in transitions[..at] { machine.next(t.from, t.event) == t.to }
    invariant every state: Text, event: Text {
      if machine.next(state, event) is some(to) {
        any t in transitions[..at] { t.from == state and t.event == event and t.to == to }
      }
    }

    machine.add(transition)
  }

  if not transitions.is_empty() and machine.moves[0].is_empty() {
    fail DeadEndStart { name: start }
  }

  machine
}

fn Machine.add(edit self, transition: Transition) fails Ambiguous {
  claim fails
    == ((old self).next(transition.from, transition.event) is some(to) and to != transition.to)
  claim @start() == (old self).start()
  claim @names == with_state(with_state(old @names, transition.from), transition.to)
  claim if succeeds { @next(transition.from, transition.event) == transition.to }
  claim every state: Text, event: Text {
    (state == transition.from and event == transition.event)
      or @next(state, event) == (old self).next(state, event)
  }

  from = @add_state(transition.from)
  to = @add_state(transition.to)
  if @moves[from].get(transition.event) is some(earlier) and earlier != to {
    fail Ambiguous { state: transition.from, event: transition.event }
  }

  @moves[from][transition.event] = to
}

fn Machine.add_state(edit self, name: Str) -> StateId {
  claim @ids.get(name) == result and (old @names).is_prefix_of(@names)
  claim @names == with_state(old @names, name)
  claim every state: Text, event: Text { @next(state, event) == (old self).next(state, event) }

  if @ids.get(name) is some(id) { return id }
  id = @names.size
  @names.push(name)
  @ids[name] = id
  @moves.push(Map())
  id
}

pub fn Machine.start(self) -> Str { @names[0] }

// Lists the states in the order in which they were first mentioned.
pub fn Machine.states(self) -> [Text] { @names }

// Every event that some state allows, whether or not a history reaches that state.
internal fn Machine.events(self) -> Set<Text> {
  claim every event: Text { result.has(event) == @has_event(event) }

  var events = Set<Text>()
  for exits in @moves {
    for event, _ in exits { events.add(event) }
  }

  events
}

pub spec fn Machine.has_event(self, event: Str) -> Bool {
  any state in @states() { @next(state, event) is not none }
}

// Returns the state that an event leads to, or none if it's refused or there's no such state.
pub fn Machine.next(self, state: Str, event: Str) -> Str? {
  @names[try @moves[try @ids.get(state)].get(event)]
}

// `next` by ids. None means having refused an event, which nothing recovers from.
internal fn Machine.next_id(self, id: StateId?, event: Str) -> StateId? {
  require (id else 0) < @names.size

  try @moves[try id].get(event)
}

// `next_id` for each event in turn.
internal fn Machine.follow(self, id: StateId?, events: [Text]) -> StateId? {
  require (id else 0) < @names.size

  claim result == @id_from(id, events)

  var reached = id
  for at, event in events {
    invariant reached == @id_from(id, events[..at])

    reached = @next_id(reached, event)
  }

  reached
}

// Where each event of a run is listed among those of the state that it leaves, as far as it's
// allowed.
internal fn Machine.exit_positions(self, id: StateId, events: [Text]) -> List<Int> {
  require id < @names.size

  var ranks = List<Int>(), reached = id
  for event in events {
    ranks.push(@moves[reached].position(event) else break)
    reached = @moves[reached][event]
  }

  ranks
}

internal fn Machine.name_of(self, id: StateId?) -> Str? {
  require (id else 0) < @names.size

  @names[try id]
}

// Returns the state that a history leads to from the start.
pub fn Machine.replay(self, history: [Text]) -> Str fails Refusal {
  claim if succeeds { @state_after(history) == result } else { not @allows(history) }
  claim if fails Refusal(refusal) { @first_refuses(history, refusal) }

  var id: StateId = 0
  for at, event in history {
    invariant id < @names.size and @state_after(history[..at]) == @names[id]

    proof refusal_is_final(self, history, at + 1)
    id = @moves[id].get(event) else fail Refusal { at, state: @names[id], event }
  }

  @names[id]
}

// What replaying means. The package's claims are all written in terms of this.
pub spec fn Machine.state_after(self, history: [Text]) -> Str? {
  event = history.last() else return @start()
  @next(try @state_after(history[..history.size - 1]), event)
}

internal spec fn Machine.id_after(self, history: [Text]) -> StateId? {
  claim if result is some(id) { id < @names.size }
  claim @name_of(result) == @state_after(history)

  event = history.last() else return 0
  @next_id(@id_after(history[..history.size - 1]), event)
}

internal spec fn Machine.id_from(self, id: StateId?, events: [Text]) -> StateId? {
  require (id else 0) < @names.size

  claim (result else 0) < @names.size
  claim if id is none { result is none }

  event = events.last() else return id
  @next_id(@id_from(id, events[..events.size - 1]), event)
}

internal proof fn replay_continues(machine: Machine, history: [Text], more: [Text]) {
  claim machine.id_after(history + more) == machine.id_from(machine.id_after(history), more)

  if more.size > 0 { replay_continues(machine, history, more[..more.size - 1]) }
}

pub spec fn Machine.allows(self, history: [Text]) -> Bool { @state_after(history) is not none }

pub spec fn Machine.first_refuses(self, history: [Text], refusal: Refusal) -> Bool {
  refusal.at < history.size
    and history[refusal.at] == refusal.event
    and @state_after(history[..refusal.at]) == refusal.state
    and @next(refusal.state, refusal.event) is none
}

internal proof fn refusal_is_final(machine: Machine, history: [Text], size: Int) {
  require 0 <= size <= history.size

  claim if machine.allows(history) { machine.allows(history[..size]) }

  if size < history.size { refusal_is_final(machine, history[..history.size - 1], size) }
}

// The start, and then each other state when a transition first mentions it.
spec fn mentioned_states(start: Text, transitions: [Transition]) -> [Text] {
  claim every state: Text {
    result.has(state)
      == (state == start or any t in transitions { t.from == state or t.to == state })
  }

  last = transitions.last() else return [start]
  earlier = mentioned_states(start, transitions[..transitions.size - 1])
  with_state(with_state(earlier, last.from), last.to)
}

spec fn with_state(states: [Text], state: Text) -> [Text] {
  if states.has(state) { states } else { states + [state] }
}

internal spec fn has_conflict(transitions: [Transition]) -> Bool {
  any a in transitions {
    any b in transitions { conflict(a, b) }
  }
}

internal spec fn is_dead_end(start: Str, transitions: [Transition]) -> Bool {
  transitions.size > 0 and every t in transitions { t.from != start }
}

spec fn conflict(a: Transition, b: Transition) -> Bool {
  a.from == b.from and a.event == b.event and a.to != b.to
}
