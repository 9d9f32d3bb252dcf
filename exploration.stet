// Runs two machines side by side, breadth first, over every history that the old one allows. The
// new one is given each history's translation.
//
// It carries on after the new machine has refused an event, since the old states beyond that point
// can still hold cases, and other histories may reach them without being refused.

import ./machine { Machine, StateId }
import ./rules { Rulebook, translation_continues }

// A pair of states that some history leads to, and the last event of a shortest such history.
pub data Visit {
  old_id: StateId,
  new_id: StateId?,  // This is none if the new machine refuses the history's translation.
  depth: Size,
  parent: Size,  // The first visit has no last event, so its parent and event mean nothing.
  event: Text,
}

pub type Exploration {
  // One for each pair, nearest first.
  pub readonly visits: List<Visit>,
  // For each old state, the new states that it's paired with, and each pair's index in `visits`.
  pub readonly landings: List<Map<StateId?, Size>>,
}
  // Each old state's pairs are in the order in which they were visited.
  claim every paired in @landings { are_in_visit_order(paired, @visits.size) }

pub fn Exploration.new(
  old_machine: Machine,
  new_machine: Machine,
  rulebook: Rulebook,
) -> Exploration {
  claim result.covers(old_machine, new_machine, rulebook)

  var found = Exploration { visits: [], landings: List.filled(old_machine.names.size, Map()) }
  found.record(Visit { old_id: 0, new_id: 0, depth: 0, parent: 0, event: "" })

  // The visits from `at` on are the search's queue.
  var at: Size = 0
  while at < found.visits.size {
    decreases pair_count(old_machine, new_machine) - at

    // What's been found is right, and only the queue is left to expand.
    invariant found.is_sound(old_machine, new_machine, rulebook)
      and found.is_indexed()
      and found.is_nearest_first()
    invariant every i in 0..at { found.is_expanded(old_machine, new_machine, rulebook, i) }

    // The queue spans at most two depths, which is why the first way to a pair is a shortest one.
    invariant if at < found.visits.size {
      every visit in found.visits { visit.depth <= found.visits[at].depth + 1 }
    }

    proof no_pair_is_visited_twice(found, old_machine, new_machine, rulebook)
    found.expand(old_machine, new_machine, rulebook, at)
    at += 1
  }

  found
}

// Records the pairs that are one event beyond a visit, unless they've been seen already.
fn Exploration.expand(
  edit self,
  old_machine: Machine,
  new_machine: Machine,
  rulebook: Rulebook,
  parent: Size,
) {
  proved require parent < @visits.size
  proved require @is_sound(old_machine, new_machine, rulebook)
    and @is_indexed()
    and @is_nearest_first()
  proved require every visit in @visits { visit.depth <= @visits[parent].depth + 1 }

  claim @is_sound(old_machine, new_machine, rulebook) and @is_indexed() and @is_nearest_first()
  claim (old @visits).is_prefix_of(@visits)
  claim every visit in @visits { visit.depth <= @visits[parent].depth + 1 }
  claim @is_expanded(old_machine, new_machine, rulebook, parent)

  from_old = @visits[parent].old_id
  from_new = @visits[parent].new_id
  old_state = old_machine.names[from_old]
  proof depth_is_at_most_index(self, parent)
  depth = @visits[parent].depth + 1
  exits = old_machine.moves[from_old]
  for event, old_id in exits {
    invariant @is_sound(old_machine, new_machine, rulebook)
      and @is_indexed()
      and @is_nearest_first()
    invariant every visit in @visits { visit.depth <= depth }
    invariant every done, target in exits {
      _rest.has(done)
        or @landings[target].has(new_machine.id_from(from_new, rulebook.meaning(old_state, done)))
    }

    new_id = rulebook.meaning_of(old_state, event).follow(new_machine, from_new)
    if not @landings[old_id].has(new_id) { @record(Visit { old_id, new_id, depth, parent, event }) }
  }
}

fn Exploration.record(edit self, take visit: Visit) {
  require visit.old_id < @landings.size
  proved require not @landings[visit.old_id].has(visit.new_id)

  @landings[visit.old_id][visit.new_id] = @visits.size
  @visits.push(visit)
}

// Returns a shortest history that leads to a visit's pair of states.
pub fn Exploration.history(self, index: Size) -> List<Text> {
  proved require index < @visits.size and @is_tree()

  claim result == @path(index)

  var events = List<Text>(), at = index
  while at > 0 {
    invariant at < @visits.size and @path(index) == @path(at) + events.reversed()

    events.push(@visits[at].event)
    at = @visits[at].parent
  }

  events.reverse()
  events
}

// The search is finished, and is right about these two machines.
pub spec fn Exploration.covers(
  self,
  old_machine: Machine,
  new_machine: Machine,
  rulebook: Rulebook,
) -> Bool {
  @is_sound(old_machine, new_machine, rulebook)
    and @is_indexed()
    and @is_nearest_first()
    and every i in 0..@visits.size { @is_expanded(old_machine, new_machine, rulebook, i) }
}

// Each visit is one event beyond an earlier one.
pub spec fn Exploration.is_tree(self) -> Bool {
  @visits.size > 0 and @visits[0].depth == 0 and every i in 1..@visits.size {
    @visits[i].parent < i and @visits[i].depth == @visits[@visits[i].parent].depth + 1
  }
}

// The tree starts where the machines do, and both machines agree with each of its events.
spec fn Exploration.is_sound(
  self,
  old_machine: Machine,
  new_machine: Machine,
  rulebook: Rulebook,
) -> Bool {
  @is_tree()
    and @landings.size == old_machine.names.size
    and @visits[0].old_id == 0
    and @visits[0].new_id == 0
    and (every visit in @visits {
      visit.old_id < old_machine.names.size and (visit.new_id else 0) < new_machine.names.size
    })
    and every i in 1..@visits.size {
      old_machine.next_id(@visits[@visits[i].parent].old_id, @visits[i].event) == @visits[i].old_id
        and @visits[@visits[i].parent].new_id_after(
          old_machine,
          new_machine,
          rulebook,
          @visits[i].event,
        ) == @visits[i].new_id
    }
}

// Where the new machine goes from a visit, on what an old event stands for there.
pub spec fn Visit.new_id_after(
  self,
  old_machine: Machine,
  new_machine: Machine,
  rulebook: Rulebook,
  event: Str,
) -> StateId? {
  require @old_id < old_machine.names.size and (@new_id else 0) < new_machine.names.size

  new_machine.id_from(@new_id, rulebook.meaning(old_machine.names[@old_id], event))
}

// `landings` lists every visit, and nothing else.
spec fn Exploration.is_indexed(self) -> Bool {
  (every i, visit in @visits {
    visit.old_id < @landings.size and @landings[visit.old_id].get(visit.new_id) == i
  })
    and every old_id, paired in @landings {
      every new_id, i in paired {
        i < @visits.size and @visits[i].old_id == old_id and @visits[i].new_id == new_id
      }
    }
}

spec fn are_in_visit_order(paired: Map<StateId?, Size>, visit_count: Int) -> Bool {
  entries = paired.entry_list()
  every j, entry in entries {
    entry.value < visit_count and every i in 0..j { entries[i].value < entry.value }
  }
}

spec fn Exploration.is_nearest_first(self) -> Bool {
  every j in 0..@visits.size {
    every i in 0..j { @visits[i].depth <= @visits[j].depth }
  }
}

// Every pair that's one event beyond this visit has been found, at most one level deeper.
spec fn Exploration.is_expanded(
  self,
  old_machine: Machine,
  new_machine: Machine,
  rulebook: Rulebook,
  index: Int,
) -> Bool {
  require 0 <= index < @visits.size
    and @is_sound(old_machine, new_machine, rulebook)
    and @is_indexed()

  every event, target in old_machine.moves[@visits[index].old_id] {
    @landings[target].get(@visits[index].new_id_after(old_machine, new_machine, rulebook, event))
        is some(next)
      and @visits[next].depth <= @visits[index].depth + 1
  }
}

// The events on the way from the first visit to this one.
pub spec fn Exploration.path(self, index: Int) -> [Text] {
  decreases max(index, 0)

  if not 0 < index < @visits.size or @visits[index].parent >= index { return [] }
  @path(@visits[index].parent) + [@visits[index].event]
}

// Every visit is real: its path leads to its states.
pub proof fn path_leads_there(
  found: Exploration,
  old_machine: Machine,
  new_machine: Machine,
  rulebook: Rulebook,
  index: Int,
) {
  require found.covers(old_machine, new_machine, rulebook), 0 <= index < found.visits.size
  decreases index

  claim old_machine.id_after(found.path(index)) == found.visits[index].old_id
  claim new_machine.id_after(rulebook.translation(old_machine, found.path(index)))
    == found.visits[index].new_id
  claim found.path(index).size == found.visits[index].depth <= index

  if index > 0 {
    visit = found.visits[index]
    path_leads_there(found, old_machine, new_machine, rulebook, visit.parent)
    translation_continues(rulebook, old_machine, new_machine, found.path(visit.parent), visit.event)
  }
}

// No history is missed: each has a visit for its states, whose path is no longer than it is.
pub proof fn history_is_visited(
  found: Exploration,
  old_machine: Machine,
  new_machine: Machine,
  rulebook: Rulebook,
  history: [Text],
) {
  require found.covers(old_machine, new_machine, rulebook)

  claim if old_machine.id_after(history) is some(old_id) {
    found.landings[old_id].get(new_machine.id_after(rulebook.translation(old_machine, history)))
        is some(index)
      and found.visits[index].depth <= history.size
  }

  if history.last() is some(event) {
    earlier = history[..history.size - 1]
    history_is_visited(found, old_machine, new_machine, rulebook, earlier)
    translation_continues(rulebook, old_machine, new_machine, earlier, event)
  }
}

proof fn depth_is_at_most_index(found: Exploration, index: Int) {
  require found.is_tree(), 0 <= index < found.visits.size
  decreases index

  claim found.visits[index].depth <= index

  if index > 0 { depth_is_at_most_index(found, found.visits[index].parent) }
}

// Each old state can be paired with each new one, or with a refusal.
spec fn pair_count(old_machine: Machine, new_machine: Machine) -> Int {
  old_machine.names.size * (new_machine.names.size + 1)
}

proof fn no_pair_is_visited_twice(
  found: Exploration,
  old_machine: Machine,
  new_machine: Machine,
  rulebook: Rulebook,
) {
  require found.is_sound(old_machine, new_machine, rulebook), found.is_indexed()

  claim found.visits.size <= pair_count(old_machine, new_machine)

  new_count = new_machine.names.size
  pigeonhole_in_range(
    found.visits,
    visit => visit.old_id * (new_count + 1) + (visit.new_id else new_count),
    0,
    pair_count(old_machine, new_machine),
  )
}
