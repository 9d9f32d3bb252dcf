// Runs a machine backward, to find where it could have been before some events.

import ./machine { Machine, StateId }

// Returns the states from which these events lead to `to`, whether or not a history reaches them.
pub fn origins_of(machine: Machine, events: [Text], to: StateId) -> Set<StateId> {
  proved require to < machine.names.size

  claim every from: StateId {
    result.has(from) == (from < machine.names.size and machine.id_from(from, events) == to)
  }

  var origins = Set.of([to])
  if events.is_empty() { return origins }

  // Keeping these between calls would make every migration pay for them, even if it never asks.
  arrivals = Arrivals(machine)
  for at, event in reverse events {
    invariant every from: StateId {
      origins.has(from) == (from < machine.names.size and machine.id_from(from, events[at..]) == to)
    }

    prove every from in 0..machine.names.size {
      machine.id_from(from, events[at..])
        == machine.id_from(machine.next_id(from, event), events[at + 1..])
    } by {
      first_event_comes_first(machine, from, events[at..])
    }

    origins = arrivals.origins_by(machine, origins, event)
  }

  origins
}

// For each state, the states that have a transition to it, as a chain of links. A list for each
// state would take several times as long to build.
type Arrivals { first_links: List<Link?>, later_links: List<Link> }
  // Each link points to an older one, so every chain ends.
  claim every first in @first_links {
    if first is some(link) { link.points_below(@later_links.size) }
  }
  claim every at, link in @later_links { link.points_below(at) }

// The chain goes on at index `next` of the later links.
data Link { from: StateId, next: Size? }

fn Arrivals.new(machine: Machine) -> Arrivals {
  claim result.covers(machine, machine.names.size)

  var arrivals = Arrivals { first_links: List.filled(machine.names.size, none), later_links: [] }
  for from, exits in machine.moves {
    for _, to in exits {
      invariant arrivals.covers(machine, from)
      invariant every event, target in exits { _rest.has(event) or arrivals.has(from, target) }

      arrivals.add(from, to)
    }
  }

  arrivals
}

fn Arrivals.add(edit self, from: StateId, to: StateId) {
  proved require to < @first_links.size

  claim @first_links.size == old @first_links.size
  claim every source: StateId, target: StateId {
    @has(source, target) == ((old self).has(source, target) or (source == from and target == to))
  }

  var next: Size? = none
  if @first_links[to] is some(first) {
    if first.from == from { return }
    prove every link: Link, source: StateId {
      if link.points_below(@later_links.size) {
        link.leads_to(@later_links + [first], source) == link.leads_to(@later_links, source)
      }
    } by {
      chain_is_kept(@later_links, first, link, source)
    }

    next = @later_links.size
    @later_links.push(first)
  }

  @first_links[to] = Link { from, next }
}

fn Arrivals.sources(self, to: StateId) -> List<StateId> {
  proved require to < @first_links.size

  claim every from: StateId { result.has(from) == @has(from, to) }

  var link = @first_links[to] else return []
  var sources: List<StateId> = [link.from]
  while link.next is some(next) {
    decreases (link.next else -1) + 1
    invariant link.points_below(@later_links.size) and sources.has(link.from)
    invariant every from: StateId {
      @has(from, to) == (sources.has(from) or link.leads_to(@later_links, from))
    }

    link = @later_links[next]
    sources.push(link.from)
  }

  sources
}

// Returns the states from which the event leads to one of the targets.
fn Arrivals.origins_by(self, machine: Machine, targets: Set<StateId>, event: Str) -> Set<StateId> {
  proved require @covers(machine, machine.names.size)
  proved require every to in targets { to < machine.names.size }

  claim every from: StateId {
    result.has(from)
      == (from < machine.names.size
        and machine.next_id(from, event) is some(to)
        and targets.has(to))
  }

  var found = Set<StateId>()
  for to in targets {
    invariant every from: StateId {
      found.has(from)
        == (from < machine.names.size
          and machine.next_id(from, event) is some(target)
          and targets.has(target)
          and not _rest.has(target))
    }

    spec before = found
    sources = @sources(to)
    for at, from in sources {
      invariant every state: StateId {
        found.has(state)
          == (before.has(state)
            or (sources[..at].has(state) and machine.next_id(state, event) == to))
      }

      if machine.next_id(from, event) == to { found.add(from) }
    }
  }

  found
}

// It has the transitions that leave the machine's first `count` states, and no unknown state.
spec fn Arrivals.covers(self, machine: Machine, count: Int) -> Bool {
  require count <= machine.names.size

  @first_links.size == machine.names.size
    and (every from: StateId, to: StateId {
      if @has(from, to) { from < machine.names.size }
    })
    and every from in 0..count {
      every _, to in machine.moves[from] { @has(from, to) }
    }
}

spec fn Arrivals.has(self, from: StateId, to: StateId) -> Bool {
  to < @first_links.size and @first_links[to] is some(first) and first.leads_to(@later_links, from)
}

// The state is in the chain that starts with this link.
spec fn Link.leads_to(self, later_links: [Link], state: StateId) -> Bool {
  decreases (@next else -1) + 1

  if @from == state { return true }
  next = @next else return false
  later_links.get(next) is some(link)
    and link.points_below(next)
    and link.leads_to(later_links, state)
}

spec fn Link.points_below(self, index: Int) -> Bool {
  if @next is some(next) { next < index } else { true }
}

proof fn chain_is_kept(later_links: [Link], added: Link, link: Link, state: StateId) {
  require link.points_below(later_links.size)
  decreases (link.next else -1) + 1

  claim link.leads_to(later_links + [added], state) == link.leads_to(later_links, state)

  if link.next is some(next) and later_links[next].points_below(next) {
    chain_is_kept(later_links, added, later_links[next], state)
  }
}

proof fn first_event_comes_first(machine: Machine, from: StateId, events: [Text]) {
  require from < machine.names.size, events.size > 0

  claim machine.id_from(from, events)
    == machine.id_from(machine.next_id(from, events[0]), events[1..])

  if events.size > 1 {
    first_event_comes_first(machine, from, events[..events.size - 1])
  }
}
