// Finds the sequences of events that one machine allows and the other refuses.

part of migrate

pub type Version = old_machine | new_machine

// A sequence that both machines allow up to its last event, which only one of them allows. The
// states are where the machines are just before that event.
pub data Difference { events: List<Text>, old_state: Text, new_state: Text }

// Lists the sequences that one machine allows and the other refuses, shortest first. There's one
// for each old state, new state and event at which they part ways. A `limit` keeps just the first
// few.
pub fn Migration.differences(self, allowed_by: Version, limit: Size? = none) -> List<Difference> {
  claim every difference in result { @is_real(allowed_by, difference) }
  claim every j in 0..result.size {
    every i in 0..j { result[i].events.size <= result[j].events.size }
  }

  // No place is listed twice, so a limit isn't spent on repeats.
  claim every j in 0..result.size {
    every i in 0..j { not at_same_place(result[i], result[j]) }
  }

  claim if limit is some(most) { result.size <= most }

  // Wherever the machines part ways, the list has a way there that's no longer, unless it's full.
  claim every other: Difference {
    if @is_real(allowed_by, other) {
      (any listed in result { stands_for(listed, other) })
        or (limit == result.size
          and every listed in result { listed.events.size <= other.events.size })
    }
  }

  // No sequence at all tells the machines apart sooner than the first.
  claim every events: List<Text> {
    if @only_allows(allowed_by, events) and limit != 0 {
      result.size > 0 and result[0].events.size <= events.size
    }
  } by {
    if @only_allows(allowed_by, events) {
      prove @is_real(allowed_by, difference_within(self, allowed_by, events))
    }
  }

  partings = @partings(allowed_by, limit)
  var found = List<Difference>()
  for at, parting in partings {
    invariant found.size == at
    invariant every i in 0..at {
      @describes(found[i], partings[i]) and @is_real(allowed_by, found[i])
    }

    found.push(@describe(allowed_by, parting))
  }

  prove every other: Difference {
    if @is_real(allowed_by, other) {
      (any listed in found { stands_for(listed, other) })
        or (limit == found.size
          and every listed in found { listed.events.size <= other.events.size })
    }
  } by {
    parting = parting_of(self, allowed_by, other)
    if partings.find(parting) is some(at) and at < found.size { prove stands_for(found[at], other) }
  }

  found
}

// Whether the two machines allow exactly the same sequences of events.
pub fn Migration.has_same_behavior(self) -> Bool {
  claim result
    == every events: List<Text> { @old_machine.allows(events) == @new_machine.allows(events) }

  @differences(:old_machine, limit: 1).is_empty()
    and @differences(:new_machine, limit: 1).is_empty()
}

// An event that only one machine allows, at the visit with this index.
data Parting { index: Size, event: Text }

// Lists them nearest first. It stops looking at the limit, since every pair of states can have one
// for every event.
fn Migration.partings(self, allowed_by: Version, limit: Size?) -> List<Parting> {
  claim if limit is some(most) { result.size <= most }
  claim every parting in result { @parts_at(allowed_by, parting) }
  claim every parting: Parting {
    if @parts_at(allowed_by, parting) {
      result.has(parting)
        or (limit == result.size and every listed in result { listed.index <= parting.index })
    }
  }

  claim every j in 0..result.size {
    every i in 0..j {
      result[i].index <= result[j].index and result[i] != result[j]
    }
  }

  var found = List<Parting>()
  for index, visit in @exploration.visits {
    invariant if limit is some(most) { found.size <= most }
    invariant every parting in found { parting.index < index and @parts_at(allowed_by, parting) }
    invariant every parting: Parting {
      if parting.index < index and @parts_at(allowed_by, parting) { found.has(parting) }
    }

    invariant every j in 0..found.size {
      every i in 0..j { found[i].index <= found[j].index and found[i] != found[j] }
    }

    new_id = visit.new_id else continue
    old_exits = @old_machine.moves[visit.old_id]
    new_exits = @new_machine.moves[new_id]
    events = match allowed_by {
      :old_machine => events_missing_from(new_exits, old_exits)
      :new_machine => events_missing_from(old_exits, new_exits)
    }

    found.append(events.map(event => Parting { index, event }))
    if limit is some(most) and found.size >= most {
      found.truncate(most)
      break
    }
  }

  found
}

fn events_missing_from(refuser: Map<Text, StateId>, allower: Map<Text, StateId>) -> List<Text> {
  claim are_distinct(result)
  claim every event: Text {
    result.has(event) == (allower.has(event) and not refuser.has(event))
  }

  var events = List<Text>()
  for event, _ in allower {
    if not refuser.has(event) { events.push(event) }
  }

  events
}

fn Migration.describe(self, allowed_by: Version, parting: Parting) -> Difference {
  proved require @parts_at(allowed_by, parting)

  claim @describes(result, parting) and @is_real(allowed_by, result)

  proof path_leads_there(@exploration, @old_machine, @new_machine, @rulebook, parting.index)
  visit = @exploration.visits[parting.index]
  Difference {
    events: @exploration.history(parting.index) + [parting.event],
    old_state: @old_machine.names[visit.old_id],
    new_state: @new_machine.name_of(visit.new_id)
      else panic("machines part ways only while both are running"),
  }
}

pub spec fn Migration.only_allows(self, version: Version, events: [Text]) -> Bool {
  match version {
    :old_machine => @old_machine.allows(events) and not @new_machine.allows(events)
    :new_machine => @new_machine.allows(events) and not @old_machine.allows(events)
  }
}

pub spec fn Migration.is_real(self, allowed_by: Version, difference: Difference) -> Bool {
  events = difference.events
  events.size > 0
    and @only_allows(allowed_by, events)
    and @leads_to(events[..events.size - 1], difference.old_state, difference.new_state)
}

// The two part ways at the same place, and the listed one is no longer.
pub spec fn stands_for(listed: Difference, other: Difference) -> Bool {
  at_same_place(listed, other) and listed.events.size <= other.events.size
}

pub spec fn at_same_place(a: Difference, b: Difference) -> Bool {
  a.old_state == b.old_state and a.new_state == b.new_state and a.events.last() == b.events.last()
}

spec fn Migration.parts_at(self, allowed_by: Version, parting: Parting) -> Bool {
  visit = @exploration.visits.get(parting.index) else return false
  in_old = @old_machine.step(visit.old_id, parting.event) is not none
  in_new = @new_machine.step(visit.new_id, parting.event) is not none
  visit.new_id is not none and in_old != in_new and in_old == (allowed_by == :old_machine)
}

spec fn Migration.describes(self, difference: Difference, parting: Parting) -> Bool {
  visit = @exploration.visits.get(parting.index) else return false
  @old_machine.name_of(visit.old_id) == difference.old_state
    and @new_machine.name_of(visit.new_id) == difference.new_state
    and difference.events.last() == parting.event
    and difference.events.size == visit.depth + 1
}

// Finds the parting that a real difference ends at.
spec fn parting_of(migration: Migration, allowed_by: Version, difference: Difference) -> Parting {
  require migration.is_real(allowed_by, difference)

  claim migration.parts_at(allowed_by, result) and difference.events.last() == result.event
  claim migration.exploration.visits[result.index].depth < difference.events.size
  claim migration.old_machine.name_of(migration.exploration.visits[result.index].old_id)
    == difference.old_state
  claim migration.new_machine.name_of(migration.exploration.visits[result.index].new_id)
    == difference.new_state

  history = difference.events[..difference.events.size - 1]
  proof history_is_visited(
    migration.exploration, migration.old_machine, migration.new_machine, migration.rulebook,
    history,
  )
  index = migration.exploration.landings[
    migration.old_machine.ids[difference.old_state]
  ][migration.new_machine.id_after(history)]
  Parting { index, event: difference.events[history.size] }
}

// Cuts a sequence that only one machine allows just after the event that the other refuses.
spec fn difference_within(
  migration: Migration,
  allowed_by: Version,
  events: List<Text>,
) -> Difference {
  require migration.only_allows(allowed_by, events)
  decreases events.size

  claim migration.is_real(allowed_by, result) and result.events.size <= events.size

  history = events[..events.size - 1]
  if migration.old_machine.state_after(history) is some(old_state)
      and migration.new_machine.state_after(history) is some(new_state) {
    return Difference { events, old_state, new_state }
  }

  difference_within(migration, allowed_by, history)
}
