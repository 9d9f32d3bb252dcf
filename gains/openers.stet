// Indexes the old machine's transitions by what they stand for, for the search in gains.stet.
//
// A *skip* is a transition that stands for nothing. States that all lead to each other by skips can
// go on to do the same things, so they make one *group*, which is known by one of them, its leader.

import ./components { Components, is_graph }
import ../exploration { Visit }
import ../machine { Machine, StateId }
import ../rules { Rulebook }

pub type Openers {
  components: Components,
  // By leader. A state in which no rule applies is a group of its own, and isn't listed.
  groups: List<Group?>,
  // For some new events, the lowest rank of a group that has a transition which opens with it.
  lowest_ranks: Map<Text, Size> = Map(),
  // For each state, where its skips lead. It's empty if no event is dropped.
  pub readonly skips: ProofOnly<List<List<StateId>>>,
}

pub data Group {
  // The leaders of the other groups that it has a skip to.
  skips_to: Set<StateId> = Set(),
  // Its other transitions, by the first new event that they stand for. It leaves out those of the
  // leader's that have no rule, which can be looked up in the machine.
  by_first: Map<Text, List<Opener>> = Map(),
}

// The transition at this position among a state's exits.
pub data Opener { from: StateId, position: Size }

pub fn Openers.new(old_machine: Machine, rulebook: Rulebook, visits: [Visit]) -> Openers {
  proved require every visit in visits { visit.old_id < old_machine.names.size }

  claim result.cover(old_machine, rulebook)

  if rulebook.is_empty() {
    return Openers { components: Components.empty(), groups: [], skips: proof_only([]) }
  }

  skips = if rulebook.drops_events() {
    find_skips(old_machine, rulebook)
  } else {
    List<List<StateId>>()
  }

  found = if skips.is_empty() {
    Components.empty()
  } else {
    // Searching from the nearest states first ranks them by the shape of the process, and not by
    // the order in which they were mentioned. A leader with many exits leaves few to be indexed.
    roots = visits.map(visit => visit.old_id)
    Components(skips, roots, old_machine.moves.map(exits => Size(exits.size)))
  }

  groups = find_groups(old_machine, rulebook, found)
  lowest_ranks = if skips.is_empty() {
    Map<Text, Size>()
  } else {
    find_lowest_ranks(old_machine, rulebook, found)
  }

  Openers { components: found, groups, lowest_ranks, skips: proof_only(skips) }
}

pub fn Openers.leader(self, old_id: StateId) -> StateId { @components.leader(old_id) }

pub fn Openers.rank(self, old_id: StateId) -> Size { @components.rank(old_id) }

pub fn Openers.group(self, leader: StateId) -> read Group? { try try @groups.get(leader) }

// Skips never go up in rank, so if this is false, none leads to a transition that opens that way.
pub fn Openers.may_lead_to(self, old_id: StateId, first: Str) -> Bool {
  @rank(old_id) >= (@lowest_ranks.get(first) else return true)
}

fn find_lowest_ranks(
  old_machine: Machine,
  rulebook: Rulebook,
  found: Components,
) -> Map<Text, Size> {
  claim every opener: Opener { is_ranked(opener, result, old_machine, rulebook, found) }

  var ranks =
    Map.of(rulebook.leading_events().into_list(), event => (event, Size(old_machine.names.size)))
  if ranks.is_empty() { return ranks }
  for from, exits in old_machine.moves {
    invariant every done: Opener {
      done.from >= from or is_ranked(done, ranks, old_machine, rulebook, found)
    }

    for position in 0..exits.size {
      invariant every done: Opener {
        if done.from < from or (done.from == from and done.position < position) {
          is_ranked(done, ranks, old_machine, rulebook, found)
        }
      }

      first =
        rulebook.meaning_of(old_machine.names[from], exits.key_at(position)).first() else continue
      if edit ranks.get(first) is some(lowest) { lowest = min(lowest, found.rank(from)) }
    }
  }

  ranks
}

fn find_skips(old_machine: Machine, rulebook: Rulebook) -> List<List<StateId>> {
  claim lists_skips(result, old_machine, rulebook) and is_graph(result)

  var skips = List<List<StateId>>()
  for from, exits in old_machine.moves {
    invariant skips.size == from and every done, targets in skips {
      every to: StateId { targets.has(to) == has_skip(old_machine, rulebook, done, to) }
    }

    var targets = List<StateId>()
    for event, to in exits {
      invariant every target in targets { has_skip(old_machine, rulebook, from, target) }
      invariant every done, target in exits {
        _rest.has(done)
          or rulebook.meaning(old_machine.names[from], done).size > 0
          or targets.has(target)
      }

      if rulebook.meaning_of(old_machine.names[from], event).size() == 0 { targets.push(to) }
    }

    skips.push(targets)
  }

  skips
}

fn find_groups(old_machine: Machine, rulebook: Rulebook, found: Components) -> List<Group?> {
  proved require every old_id in 0..old_machine.names.size {
    found.leader(old_id) < old_machine.names.size
  }

  claim are_sound(result, old_machine, rulebook, found)
  claim every opener: Opener { is_listed(opener, result, old_machine, rulebook, found) }

  var groups = List<Group?>()
  groups.grow_to(old_machine.names.size, none)
  for from, exits in old_machine.moves {
    invariant are_sound(groups, old_machine, rulebook, found)
    invariant every done: Opener {
      done.from >= from or is_listed(done, groups, old_machine, rulebook, found)
    }

    leader = found.leader(from)
    for position in 0..exits.size {
      invariant are_sound(groups, old_machine, rulebook, found)
      invariant every done: Opener {
        if done.from < from or (done.from == from and done.position < position) {
          is_listed(done, groups, old_machine, rulebook, found)
        }
      }

      opener = Opener { from, position }
      event = exits.key_at(position)
      to = exits.value_at(position)
      meaning = rulebook.meaning_of(old_machine.names[from], event)
      if meaning is :itself(_) and from == leader { continue }
      if groups[leader] is none { groups[leader] = Group {} }
      edit group = groups[leader] else panic("it was just added")
      if meaning.first() is some(first) {
        group.by_first.get_or_insert(first, []).push(opener)
      } else if found.leader(to) != leader {
        group.skips_to.add(found.leader(to))
      }
    }
  }

  groups
}

pub spec fn Openers.cover(self, old_machine: Machine, rulebook: Rulebook) -> Bool {
  opaque

  are_sound(@groups, old_machine, rulebook, @components)
    and (every opener: Opener { @list(opener, old_machine, rulebook) })
    and (every opener: Opener {
      is_ranked(opener, @lowest_ranks, old_machine, rulebook, @components)
    })
    and @are_grouped_rightly(old_machine, rulebook)
}

spec fn Openers.are_grouped_rightly(self, old_machine: Machine, rulebook: Rulebook) -> Bool {
  if @skips.is_empty() {
    return every from: StateId, to: StateId {
      @leader(from) == from and not has_skip(old_machine, rulebook, from, to)
    }
  }

  lists_skips(@skips, old_machine, rulebook)
    and every old_id in 0..old_machine.names.size { @components.is_right_about(@skips, old_id) }
}

pub spec fn has_skip(old_machine: Machine, rulebook: Rulebook, from: StateId, to: StateId) -> Bool {
  from < old_machine.names.size and any event, target in old_machine.moves[from] {
    target == to and rulebook.meaning(old_machine.names[from], event).size == 0
  }
}

spec fn lists_skips(skips: [List<StateId>], old_machine: Machine, rulebook: Rulebook) -> Bool {
  skips.size == old_machine.names.size and every from, targets in skips {
    every to: StateId { targets.has(to) == has_skip(old_machine, rulebook, from, to) }
  }
}

// Each group lists only what its own states do.
spec fn are_sound(
  groups: [Group?],
  old_machine: Machine,
  rulebook: Rulebook,
  found: Components,
) -> Bool {
  every leader, listed in groups {
    if listed is some(group) { group.is_sound(leader, old_machine, rulebook, found) }
  }
}

spec fn Group.is_sound(
  self,
  leader: Int,
  old_machine: Machine,
  rulebook: Rulebook,
  found: Components,
) -> Bool {
  (every next in @skips_to {
    next != leader and any opener: Opener {
      opener.is_in(old_machine)
        and found.leader(opener.from) == leader
        and opener.meaning(old_machine, rulebook).size == 0
        and found.leader(opener.target(old_machine)) == next
    }
  })
    and every first, alike in @by_first {
      alike.size > 0 and every opener in alike {
        opener.is_in(old_machine)
          and found.leader(opener.from) == leader
          and opener.meaning(old_machine, rulebook).first() == first
      }
    }
}

pub spec fn Openers.list(self, opener: Opener, old_machine: Machine, rulebook: Rulebook) -> Bool {
  is_listed(opener, @groups, old_machine, rulebook, @components)
}

// Its group has the transition, unless it's one that a group leaves out.
spec fn is_listed(
  opener: Opener,
  groups: [Group?],
  old_machine: Machine,
  rulebook: Rulebook,
  found: Components,
) -> Bool {
  if not opener.is_in(old_machine) { return true }
  leader = found.leader(opener.from)
  rule = rulebook.rule_for(old_machine.names[opener.from], opener.event(old_machine))
  if opener.from == leader and rule is none { return true }
  if leader >= groups.size { return false }
  group = groups[leader] else return false
  if opener.meaning(old_machine, rulebook).first() is some(first) {
    return group.by_first.get(first) is some(alike) and alike.has(opener)
  }

  next = found.leader(opener.target(old_machine))
  next == leader or group.skips_to.has(next)
}

spec fn is_ranked(
  opener: Opener,
  lowest_ranks: Map<Text, Size>,
  old_machine: Machine,
  rulebook: Rulebook,
  found: Components,
) -> Bool {
  if not opener.is_in(old_machine) { return true }
  first = opener.meaning(old_machine, rulebook).first() else return true
  lowest = lowest_ranks.get(first) else return true
  found.rank(opener.from) >= lowest
}

pub spec fn Opener.is_in(self, old_machine: Machine) -> Bool {
  @from < old_machine.names.size and @position < old_machine.moves[@from].size
}

pub spec fn Opener.event(self, old_machine: Machine) -> Text {
  require @is_in(old_machine)

  old_machine.moves[@from].entry_list()[@position].key
}

pub spec fn Opener.target(self, old_machine: Machine) -> StateId {
  require @is_in(old_machine)

  old_machine.moves[@from].value_at(@position)
}

pub spec fn Opener.meaning(self, old_machine: Machine, rulebook: Rulebook) -> [Text] {
  require @is_in(old_machine)

  rulebook.meaning(old_machine.names[@from], @event(old_machine))
}
