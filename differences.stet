// Finds the sequences of events that one machine allows and the other refuses.

part of migrate

pub type Version = old_machine | new_machine

// A sequence that both machines allow up to its last event, which only one of them allows. The
// states are where the machines are just before that event.
pub data Difference { events: List<Text>, old_state: Text, new_state: Text }

// Lists the sequences that one machine allows and the other refuses, shortest first. There's one
// for each old state, new state and event at which they part ways. A `limit` keeps just the first
// few.
pub fn Migration.differences(self, allowed_by: Version, limit: Size? = none) -> List<Difference> {
  claim every difference in result { @is_real(allowed_by, difference) }
  claim every j in 0..result.size {
    every i in 0..j { result[i].events.size <= result[j].events.size }
  }

  // No place is listed twice, so a limit isn't spent on repeats.
  claim every j in 0..result.size {
    every i in 0..j { not at_same_place(result[i], result[j]) }
  }

  claim if limit is some(most) { result.size <= most }

  // Wherever the machines part ways, the list has a way there that's no longer, unless it's full.
  claim every other: Difference {
    if @is_real(allowed_by, other) {
      (any listed in result { stands_for(listed, other) })
        or (limit == result.size
          and every listed in result { listed.events.size <= other.events.size })
    }
  }

  // No sequence at all tells the machines apart sooner than the first.
  claim every events: List<Text> {
    if @only_allows(allowed_by, events) and limit != 0 {
      result.size > 0 and result[0].events.size <= events.size
    }
  } by {
    if @only_allows(allowed_by, events) {
      prove @is_real(allowed_by, difference_within(self, allowed_by, events))
    }
  }

  changes = @comparison().changes(allowed_by, limit)
  var found = List<Difference>()
  found.reserve(changes.size)
  spec all = changes
  for at, change in take changes {
    invariant found.size == at and every i in 0..at { is_same_as(found[i], all[i]) }

    TranslatedDifference { history, step, old_state, new_state } = take change
    found.push(Difference { events: history + step, old_state, new_state })
  }

  prove every i in 0..found.size { all[i].step.size == 1 and @is_real(allowed_by, found[i]) }

  prove every j in 0..found.size {
    every i in 0..j { not at_same_place(found[i], found[j]) }
  }

  prove every other: Difference {
    if @is_real(allowed_by, other) {
      (any listed in found { stands_for(listed, other) })
        or (limit == found.size
          and every listed in found { listed.events.size <= other.events.size })
    }
  } by {
    size = other.events.size - 1
    change = TranslatedDifference {
      history: other.events[..size],
      step: other.events[size..],
      old_state: other.old_state,
      new_state: other.new_state,
    }

    changes_without_rules(self, allowed_by, other, change)
    prove accounts_for(all, limit, change)
    if all.find_where(listed => listed.stands_for(change)) is some(at) {
      prove stands_for(found[at], other)
    }
  }

  found
}

// Whether the two machines allow exactly the same sequences of events.
pub fn Migration.has_same_behavior(self) -> Bool {
  claim result
    == every events: List<Text> { @old_machine.allows(events) == @new_machine.allows(events) }

  @differences(:old_machine, limit: 1).is_empty()
    and @differences(:new_machine, limit: 1).is_empty()
}

pub spec fn Migration.only_allows(self, version: Version, events: [Text]) -> Bool {
  match version {
    :old_machine => @old_machine.allows(events) and not @new_machine.allows(events)
    :new_machine => @new_machine.allows(events) and not @old_machine.allows(events)
  }
}

pub spec fn Migration.is_real(self, allowed_by: Version, difference: Difference) -> Bool {
  events = difference.events
  events.size > 0
    and @only_allows(allowed_by, events)
    and @leads_to(events[..events.size - 1], difference.old_state, difference.new_state)
}

// The two part ways at the same place, and the listed one is no longer.
pub spec fn stands_for(listed: Difference, other: Difference) -> Bool {
  at_same_place(listed, other) and listed.events.size <= other.events.size
}

pub spec fn at_same_place(a: Difference, b: Difference) -> Bool {
  a.old_state == b.old_state and a.new_state == b.new_state and a.events.last() == b.events.last()
}

spec fn is_same_as(difference: Difference, change: TranslatedDifference) -> Bool {
  difference.events == change.history + change.step
    and difference.old_state == change.old_state
    and difference.new_state == change.new_state
}

// With no rules, the losses and gains are just the single events that only one machine allows.
proof fn changes_without_rules(
  migration: Migration,
  allowed_by: Version,
  difference: Difference,
  change: TranslatedDifference,
) {
  require is_same_as(difference, change)

  claim migration.comparison().is_change(allowed_by, change)
    == (change.step.size == 1 and migration.is_real(allowed_by, difference))

  history = change.history
  step = change.step
  step_is_change(migration.comparison(), allowed_by, history, step)
  if migration.old_machine.id_after(history) is some(old_id)
      and migration.new_machine.id_after(history) is some(new_id) {
    steps_without_rules(migration.comparison(), allowed_by, old_id, new_id, step)
  }

  if step.size == 1 {
    prove migration.old_machine.id_after(difference.events)
      == migration.old_machine.step(migration.old_machine.id_after(history), step[0])
    prove migration.new_machine.id_after(difference.events)
      == migration.new_machine.step(migration.new_machine.id_after(history), step[0])
  }
}

// Cuts a sequence that only one machine allows just after the event that the other refuses.
spec fn difference_within(
  migration: Migration,
  allowed_by: Version,
  events: List<Text>,
) -> Difference {
  require migration.only_allows(allowed_by, events)
  decreases events.size

  claim migration.is_real(allowed_by, result) and result.events.size <= events.size

  history = events[..events.size - 1]
  if migration.old_machine.state_after(history) is some(old_state)
      and migration.new_machine.state_after(history) is some(new_state) {
    return Difference { events, old_state, new_state }
  }

  difference_within(migration, allowed_by, history)
}
