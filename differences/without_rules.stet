// A Migration's differences. With no rules, each step is one event and both machines name events
// alike, so a history and its step are given as one sequence.

part of migrate

pub type Version = old_machine | new_machine

// A sequence that both machines allow up to its last event, which only one of them allows. The
// states are where the machines are just before that event.
pub data Difference { events: List<Text>, old_state: Text, new_state: Text }

// Lists the sequences that one machine allows and the other refuses, shortest first. There's one
// for each old state, new state and event at which they differ. A `limit` keeps just the first
// few.
pub fn Migration.differences(self, allowed_by: Version, limit: Size? = none) -> List<Difference> {
  claim every difference in result { @is_real(allowed_by, difference) }
  claim every j in 0..result.size {
    every i in 0..j { result[i].events.size <= result[j].events.size }
  }

  // No place is listed twice, so a limit isn't spent on repeats.
  claim every j in 0..result.size {
    every i in 0..j { not at_same_place(result[i], result[j]) }
  }

  claim if limit is some(most) { result.size <= most }

  // Wherever the machines differ, the list has a way there that's no longer, unless it's full.
  claim every other: Difference {
    if @is_real(allowed_by, other) {
      (any listed in result { represents(listed, other) })
        or (limit == result.size
          and every listed in result { listed.events.size <= other.events.size })
    }
  }

  // No sequence at all tells the machines apart sooner than the first.
  claim every events: List<Text> {
    if @only_allows(allowed_by, events) and limit != 0 {
      result.size > 0 and result[0].events.size <= events.size
    }
  } by {
    if @only_allows(allowed_by, events) {
      prove @is_real(allowed_by, difference_within(self, allowed_by, events))
    }
  }

  listing = @comparison().differences(allowed_by, limit)
  var found = List<Difference>()
  found.reserve(listing.size)
  spec all = listing
  for at, translated in take listing {
    invariant found.size == at and every i in 0..at { is_same_as(found[i], all[i]) }

    TranslatedDifference { history, step, old_state, new_state } = take translated
    found.push(Difference { events: history + step, old_state, new_state })
  }

  prove every i in 0..found.size { all[i].step.size == 1 and @is_real(allowed_by, found[i]) }

  prove every other: Difference {
    if @is_real(allowed_by, other) {
      (any listed in found { represents(listed, other) })
        or (limit == found.size
          and every listed in found { listed.events.size <= other.events.size })
    }
  } by {
    translated = translated_form(self, allowed_by, other)
    prove accounts_for(all, limit, translated)
    if all.find_where(listed => listed.represents(translated)) is some(at) {
      prove represents(found[at], other)
    }
  }

  found
}

// Whether the two machines allow exactly the same sequences of events.
pub fn Migration.has_same_behavior(self) -> Bool {
  claim result
    == every events: List<Text> { @old_machine.allows(events) == @new_machine.allows(events) }

  @differences(:old_machine, limit: 1).is_empty()
    and @differences(:new_machine, limit: 1).is_empty()
}

pub spec fn Migration.only_allows(self, version: Version, events: [Text]) -> Bool {
  match version {
    :old_machine => @old_machine.allows(events) and not @new_machine.allows(events)
    :new_machine => @new_machine.allows(events) and not @old_machine.allows(events)
  }
}

pub spec fn Migration.is_real(self, allowed_by: Version, difference: Difference) -> Bool {
  events = difference.events
  events.size > 0
    and @only_allows(allowed_by, events)
    and @leads_to(events[..events.size - 1], difference.old_state, difference.new_state)
}

// The two are at the same place, and the listed one is no longer.
pub spec fn represents(listed: Difference, other: Difference) -> Bool {
  at_same_place(listed, other) and listed.events.size <= other.events.size
}

// Another name for `represents`, kept only because an importing program's claims may use it.
pub spec fn stands_for(listed: Difference, other: Difference) -> Bool { represents(listed, other) }

pub spec fn at_same_place(a: Difference, b: Difference) -> Bool {
  a.old_state == b.old_state and a.new_state == b.new_state and a.events.last() == b.events.last()
}

spec fn is_same_as(difference: Difference, translated: TranslatedDifference) -> Bool {
  difference.events == translated.history + translated.step
    and difference.old_state == translated.old_state
    and difference.new_state == translated.new_state
}

// With no rules, the losses and gains are just the single events that only one machine allows.
proof fn both_forms_agree(
  migration: Migration,
  allowed_by: Version,
  difference: Difference,
  translated: TranslatedDifference,
) {
  require is_same_as(difference, translated)

  claim migration.comparison().is_difference(allowed_by, translated)
    == (translated.step.size == 1 and migration.is_real(allowed_by, difference))

  history = translated.history
  step = translated.step
  only_the_pair_matters(migration.comparison(), allowed_by, history, step)
  if migration.old_machine.id_after(history) is some(old_id)
      and migration.new_machine.id_after(history) is some(new_id) {
    no_rule_leaves_only_exits(migration.comparison(), allowed_by, old_id, new_id, step)
  }

  if step.size == 1 {
    prove migration.old_machine.id_after(difference.events)
      == migration.old_machine.next_id(migration.old_machine.id_after(history), step[0])
    prove migration.new_machine.id_after(difference.events)
      == migration.new_machine.next_id(migration.new_machine.id_after(history), step[0])
  }
}

// Splits a real difference's sequence into its history and its step.
internal spec fn translated_form(
  migration: Migration,
  allowed_by: Version,
  difference: Difference,
) -> TranslatedDifference {
  require migration.is_real(allowed_by, difference)

  claim is_same_as(difference, result) and result.step.size == 1
  claim migration.comparison().is_difference(allowed_by, result)

  size = difference.events.size - 1
  translated = TranslatedDifference {
    history: difference.events[..size],
    step: difference.events[size..],
    old_state: difference.old_state,
    new_state: difference.new_state,
  }

  proof both_forms_agree(migration, allowed_by, difference, translated)
  translated
}

// Cuts a sequence that only one machine allows just after the event that the other refuses.
spec fn difference_within(
  migration: Migration,
  allowed_by: Version,
  events: List<Text>,
) -> Difference {
  require migration.only_allows(allowed_by, events)
  decreases events.size

  claim migration.is_real(allowed_by, result) and result.events.size <= events.size

  history = events[..events.size - 1]
  if migration.old_machine.state_after(history) is some(old_state)
      and migration.new_machine.state_after(history) is some(new_state) {
    return Difference { events, old_state, new_state }
  }

  difference_within(migration, allowed_by, history)
}
