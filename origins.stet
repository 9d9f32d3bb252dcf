// Runs a machine backward, to find where it could have been before some events.

import ./machine { Machine, StateId }

// Returns the states from which these events lead to `to`, whether or not a history reaches them.
pub fn origins_of(machine: Machine, events: [Text], to: StateId) -> Set<StateId> {
  require to < machine.names.size

  var origins = Set.of([to])
  if events.is_empty() { return origins }

  // Keeping these between calls would make every migration pay for them, even if it never asks.
  arrivals = Arrivals(machine)
  for event in reverse events { origins = arrivals.step_back(machine, origins, event) }
  origins
}

// For each state, the states that have a transition to it, as a chain of links. A list for each
// state would take several times as long to build.
type Arrivals { first_links: List<Link?>, later_links: List<Link> }

// The chain goes on at index `next` of the later links.
data Link { from: StateId, next: Size? }

fn Arrivals.new(machine: Machine) -> Arrivals {
  var arrivals = Arrivals { first_links: List.filled(machine.names.size, none), later_links: [] }
  for from, exits in machine.moves {
    for _, to in exits { arrivals.add(from, to) }
  }

  arrivals
}

fn Arrivals.add(edit self, from: StateId, to: StateId) {
  var next: Size? = none
  if @first_links[to] is some(first) {
    if first.from == from { return }
    next = @later_links.size
    @later_links.push(first)
  }

  @first_links[to] = Link { from, next }
}

fn Arrivals.sources(self, to: StateId) -> List<StateId> {
  var link = @first_links[to] else return []
  var sources: List<StateId> = [link.from]
  while link.next is some(next) {
    link = @later_links[next]
    sources.push(link.from)
  }

  sources
}

// Returns the states from which the event leads to one of the targets.
fn Arrivals.step_back(self, machine: Machine, targets: Set<StateId>, event: Str) -> Set<StateId> {
  var found = Set<StateId>()
  for to in targets {
    for from in @sources(to) {
      if machine.step(from, event) == to { found.add(from) }
    }
  }

  found
}
