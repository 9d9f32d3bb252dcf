// Indexes the old machine's transitions by what they stand for.
//
// A *skip* is a transition that stands for nothing. States that all lead to each other by skips can
// go on to do the same things, so they make one *group*, which is known by one of them, its leader.

import ./components { Components, is_graph }
import ./exploration { Visit }
import ./machine { Machine, StateId }
import ./rules { Rulebook }

pub type Openers {
  pub readonly components: Components,
  // By leader. A state in which no rule applies is a group of its own, and isn't listed.
  groups: List<Group?>,
  // For each state, where its skips lead. It's empty if no event is dropped.
  pub readonly skips: ProofOnly<List<List<StateId>>>,
}

pub data Group {
  // The leaders of the other groups that it has a skip to.
  skips_to: Set<StateId> = Set(),
  // Its other transitions, by the first new event that they stand for. It leaves out those of the
  // leader's that have no rule, which can be looked up in the machine.
  by_first: Map<Text, List<Opener>> = Map(),
}

// The transition at this position among a state's exits.
pub data Opener { from: StateId, position: Size }

pub fn Openers.new(old_machine: Machine, rulebook: Rulebook, visits: [Visit]) -> Openers {
  proved require every visit in visits { visit.old_id < old_machine.names.size }

  claim result.cover(old_machine, rulebook)

  skips = if rulebook.drops_events() {
    find_skips(old_machine, rulebook)
  } else {
    List<List<StateId>>()
  }

  found = if skips.is_empty() {
    Components.empty()
  } else {
    // Searching from the nearest states first ranks them by the shape of the process, and not by
    // the order in which they were mentioned. A leader with many exits leaves few to be indexed.
    roots = visits.map(visit => visit.old_id)
    Components(skips, roots, old_machine.moves.map(exits => Size(exits.size)))
  }

  groups = find_groups(old_machine, rulebook, found)
  Openers { components: found, groups, skips: proof_only(skips) }
}

pub fn Openers.leader(self, old_id: StateId) -> StateId { @components.leader(old_id) }

pub fn Openers.group(self, leader: StateId) -> read Group? { try try @groups.get(leader) }

fn find_skips(old_machine: Machine, rulebook: Rulebook) -> List<List<StateId>> {
  claim lists_skips(result, old_machine, rulebook) and is_graph(result)

  var skips = List<List<StateId>>()
  for from, exits in old_machine.moves {
    invariant skips.size == from and every done, targets in skips {
      every to: StateId { targets.has(to) == has_skip(old_machine, rulebook, done, to) }
    }

    var targets = List<StateId>()
    for event, to in exits {
      invariant every target in targets { has_skip(old_machine, rulebook, from, target) }
      invariant every done, target in exits {
        _rest.has(done)
          or rulebook.meaning(old_machine.names[from], done).size > 0
          or targets.has(target)
      }

      if rulebook.rule_for(old_machine.names[from], event) is some([]) { targets.push(to) }
    }

    skips.push(targets)
  }

  skips
}

fn find_groups(old_machine: Machine, rulebook: Rulebook, found: Components) -> List<Group?> {
  proved require every old_id in 0..old_machine.names.size {
    found.leader(old_id) < old_machine.names.size
  }

  claim are_sound(result, old_machine, rulebook, found)
  claim every from in 0..old_machine.names.size {
    lists_exits(result, old_machine, rulebook, found, from)
  }

  var groups = List<Group?>()
  if rulebook.is_empty() { return groups }
  groups.grow_to(old_machine.names.size, none)
  for from, exits in old_machine.moves {
    invariant are_sound(groups, old_machine, rulebook, found)
    invariant every done in 0..from { lists_exits(groups, old_machine, rulebook, found, done) }

    leader = found.leader(from)
    for position in 0..exits.size {
      invariant are_sound(groups, old_machine, rulebook, found)
      invariant every done in 0..from { lists_exits(groups, old_machine, rulebook, found, done) }
      invariant every done in 0..position {
        lists_exit(groups, old_machine, rulebook, found, from, done)
      }

      event = exits.key_at(position)
      to = exits.value_at(position)
      rule = rulebook.rule_for(old_machine.names[from], event)
      if rule is none and from == leader { continue }
      if groups[leader] is none { groups[leader] = Group {} }
      edit group = groups[leader] else panic("it was just added")
      first: Str? = if rule is some(meaning) { meaning.first() } else { event }
      if first is some(new_event) {
        group.by_first.get_or_insert(new_event, []).push(Opener { from, position })
      } else if found.leader(to) != leader {
        group.skips_to.add(found.leader(to))
      }
    }
  }

  groups
}

pub spec fn Openers.cover(self, old_machine: Machine, rulebook: Rulebook) -> Bool {
  are_sound(@groups, old_machine, rulebook, @components)
    and (@skips.is_empty() or lists_skips(@skips, old_machine, rulebook))
    and every old_id in 0..old_machine.names.size {
      lists_exits(@groups, old_machine, rulebook, @components, old_id)
        and if @skips.is_empty() {
          @leader(old_id) == old_id
            and every to: StateId { not has_skip(old_machine, rulebook, old_id, to) }
        } else {
          @components.is_right_about(@skips, old_id)
        }
    }
}

pub spec fn has_skip(old_machine: Machine, rulebook: Rulebook, from: StateId, to: StateId) -> Bool {
  from < old_machine.names.size and any event, target in old_machine.moves[from] {
    target == to and rulebook.meaning(old_machine.names[from], event).size == 0
  }
}

spec fn lists_skips(skips: [List<StateId>], old_machine: Machine, rulebook: Rulebook) -> Bool {
  skips.size == old_machine.names.size and every from, targets in skips {
    every to: StateId { targets.has(to) == has_skip(old_machine, rulebook, from, to) }
  }
}

// Each group lists only what its own states do.
spec fn are_sound(
  groups: [Group?],
  old_machine: Machine,
  rulebook: Rulebook,
  found: Components,
) -> Bool {
  every leader, listed in groups {
    if listed is some(group) {
      (every next in group.skips_to {
        next != leader and any from: StateId, to: StateId {
          has_skip(old_machine, rulebook, from, to)
            and found.leader(from) == leader
            and found.leader(to) == next
        }
      })
        and every first, alike in group.by_first {
          alike.size > 0 and every opener in alike {
            opener.from < old_machine.names.size
              and found.leader(opener.from) == leader
              and opener.position < old_machine.moves[opener.from].size
              and rulebook.meaning(
                old_machine.names[opener.from],
                old_machine.moves[opener.from].key_at(opener.position),
              ).first() == first
          }
        }
    }
  }
}

spec fn lists_exits(
  groups: [Group?],
  old_machine: Machine,
  rulebook: Rulebook,
  found: Components,
  from: StateId,
) -> Bool {
  from < old_machine.names.size and every position in 0..old_machine.moves[from].size {
    lists_exit(groups, old_machine, rulebook, found, from, position)
  }
}

spec fn lists_exit(
  groups: [Group?],
  old_machine: Machine,
  rulebook: Rulebook,
  found: Components,
  from: StateId,
  position: Size,
) -> Bool {
  require from < old_machine.names.size and position < old_machine.moves[from].size

  event = old_machine.moves[from].key_at(position)
  to = old_machine.moves[from].value_at(position)
  leader = found.leader(from)
  if from == leader and rulebook.rule_for(old_machine.names[from], event) is none { return true }
  if leader >= groups.size { return false }
  group = groups[leader] else return false
  if rulebook.meaning(old_machine.names[from], event).first() is some(first) {
    group.by_first.get(first) is some(alike) and alike.has(Opener { from, position })
  } else {
    found.leader(to) == leader or group.skips_to.has(found.leader(to))
  }
}
