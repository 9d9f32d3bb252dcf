// Finds where the machines part ways: what only the old one allows, and what only the new one does.

part of migrate

pub type Version = old_machine | new_machine

// A sequence that both machines allow up to its last event, which only one of them allows. The
// states are where the machines are just before that event.
pub data Difference { events: List<Text>, old_state: Text, new_state: Text }

// Lists the sequences that one machine allows and the other refuses, shortest first. There's one
// for each old state, new state and event at which they part ways. A `limit` keeps just the first
// few.
pub fn Migration.differences(self, allowed_by: Version, limit: Size? = none) -> List<Difference> {
  claim if @has_no_rules() {
    every difference in result { @is_real(allowed_by, difference) }
  }

  claim if @has_no_rules() {
    every j in 0..result.size {
      every i in 0..j { result[i].events.size <= result[j].events.size }
    }
  }

  // No place is listed twice, so a limit isn't spent on repeats.
  claim if @has_no_rules() {
    every j in 0..result.size {
      every i in 0..j { not at_same_place(result[i], result[j]) }
    }
  }

  claim if limit is some(most) { result.size <= most }

  // Wherever the machines part ways, the list has a way there that's no longer, unless it's full.
  claim every other: Difference {
    if @has_no_rules() and @is_real(allowed_by, other) {
      (any listed in result { stands_for(listed, other) })
        or (limit == result.size
          and every listed in result { listed.events.size <= other.events.size })
    }
  }

  // No sequence at all tells the machines apart sooner than the first.
  claim every events: List<Text> {
    if @has_no_rules() and @only_allows(allowed_by, events) and limit != 0 {
      result.size > 0 and result[0].events.size <= events.size
    }
  } by {
    if @has_no_rules() and @only_allows(allowed_by, events) {
      prove @is_real(allowed_by, difference_within(self, allowed_by, events))
    }
  }

  changes = @changes(allowed_by, limit)
  var found = List<Difference>()
  found.reserve(changes.size)
  spec all = changes
  for at, change in take changes {
    invariant found.size == at and every i in 0..at { is_same_as(found[i], all[i]) }

    TranslatedDifference { history, step, old_state, new_state } = take change
    found.push(Difference { events: history + step, old_state, new_state })
  }

  prove every i in 0..found.size {
    if @has_no_rules() { all[i].step.size == 1 and @is_real(allowed_by, found[i]) }
  } by {
    changes_without_rules(self, allowed_by, found[i], all[i])
  }

  prove every j in 0..found.size {
    every i in 0..j {
      if @has_no_rules() { not at_same_place(found[i], found[j]) }
    }
  } by {
    prove all[i].step == [all[i].step[0]] and all[j].step == [all[j].step[0]]
  }

  prove every other: Difference {
    if @has_no_rules() and @is_real(allowed_by, other) {
      (any listed in found { stands_for(listed, other) })
        or (limit == found.size
          and every listed in found { listed.events.size <= other.events.size })
    }
  } by {
    size = other.events.size - 1
    change = TranslatedDifference {
      history: other.events[..size],
      step: other.events[size..],
      old_state: other.old_state,
      new_state: other.new_state,
    }

    changes_without_rules(self, allowed_by, other, change)
    prove accounts_for(all, limit, change)
    if all.find_where(listed => listed.stands_for(change)) is some(at) {
      prove stands_for(found[at], other)
    }
  }

  found
}

// Whether the two machines allow exactly the same sequences of events.
pub fn Migration.has_same_behavior(self) -> Bool {
  claim if @has_no_rules() {
    result
      == every events: List<Text> { @old_machine.allows(events) == @new_machine.allows(events) }
  }

  @differences(:old_machine, limit: 1).is_empty()
    and @differences(:new_machine, limit: 1).is_empty()
}

// The history is in old events, and leads to the two states. What only the old machine allows is a
// loss, whose step is one old event. What only the new one allows is a gain, whose step is a run of
// new events.
pub data TranslatedDifference {
  history: List<Text>,
  step: List<Text>,
  old_state: Text,
  new_state: Text,
}

// Lists the losses or the gains, shortest history first.
fn Migration.changes(self, allowed_by: Version, limit: Size?) -> List<TranslatedDifference> {
  claim every change in result { @is_change(allowed_by, change) }
  claim every j in 0..result.size {
    every i in 0..j {
      result[i].history.size <= result[j].history.size and not result[i].has_place_of(result[j])
    }
  }

  claim if limit is some(most) { result.size <= most }

  // Each loss or gain is listed, by a history that's no longer, unless the list is full.
  claim every other: TranslatedDifference {
    if @is_change(allowed_by, other) { accounts_for(result, limit, other) }
  }

  partings = @partings(allowed_by, limit)
  var found = List<TranslatedDifference>()
  spec all = partings
  for at, parting in take partings {
    invariant found.size == at
    invariant every i in 0..at {
      @describes(found[i], all[i]) and @is_change(allowed_by, found[i])
    }

    found.push(@describe(allowed_by, parting))
  }

  prove every other: TranslatedDifference {
    if @is_change(allowed_by, other) { accounts_for(found, limit, other) }
  } by {
    parting = parting_of(self, allowed_by, other)
    if all.find(parting) is some(at) and at < found.size { prove found[at].stands_for(other) }
  }

  found
}

// A step that only one machine allows, at the visit with this index.
data Parting { index: Size, step: List<Text> }

// Lists them nearest first. It stops looking at the limit, since every pair of states can have one
// for every event.
fn Migration.partings(self, allowed_by: Version, limit: Size?) -> List<Parting> {
  claim if limit is some(most) { result.size <= most }
  claim every parting in result { @parts_at(allowed_by, parting) }
  claim every parting: Parting {
    if @parts_at(allowed_by, parting) {
      result.has(parting)
        or (limit == result.size and every listed in result { listed.index <= parting.index })
    }
  }

  claim every j in 0..result.size {
    every i in 0..j {
      result[i].index <= result[j].index and result[i] != result[j]
    }
  }

  var found = List<Parting>(), begun = Begun()
  for index, visit in @exploration.visits {
    invariant @is_right_about(begun)
    invariant if limit is some(most) { found.size <= most }
    invariant every parting in found { parting.index < index and @parts_at(allowed_by, parting) }
    invariant every parting: Parting {
      if parting.index < index and @parts_at(allowed_by, parting) { found.has(parting) }
    }

    invariant every j in 0..found.size {
      every i in 0..j { found[i].index <= found[j].index and found[i] != found[j] }
    }

    new_id = visit.new_id else continue
    steps = @steps(allowed_by, visit.old_id, new_id, edit begun)
    spec before = found
    spec all = steps
    for at, step in take steps {
      invariant found.size == before.size + at and before.is_prefix_of(found)
      invariant every i in 0..at {
        found[before.size + i].index == index and found[before.size + i].step == all[i]
      }

      found.push(Parting { index, step })
    }

    if limit is some(most) and found.size >= most {
      found.truncate(most)
      break
    }
  }

  found
}

fn Migration.describe(self, allowed_by: Version, take parting: Parting) -> TranslatedDifference {
  proved require @parts_at(allowed_by, parting)

  claim @describes(result, old parting) and @is_change(allowed_by, result)

  proof path_leads_there(@exploration, @old_machine, @new_machine, @rulebook, parting.index)
  proof step_is_change(self, allowed_by, @exploration.path(parting.index), parting.step)
  visit = @exploration.visits[parting.index]
  TranslatedDifference {
    history: @exploration.history(parting.index),
    step: parting.step,
    old_state: @old_machine.names[visit.old_id],
    new_state: @new_machine.name_of(visit.new_id)
      else panic("machines part ways only while both are running"),
  }
}

// What it takes to be a loss or a gain.
pub spec fn Migration.is_change(self, allowed_by: Version, change: TranslatedDifference) -> Bool {
  @leads_to(change.history, change.old_state, change.new_state)
    and @parts_by(allowed_by, change.history, change.old_state, change.step)
}

pub spec fn Migration.parts_by(
  self,
  allowed_by: Version,
  history: [Text],
  old_state: Str,
  step: [Text],
) -> Bool {
  match allowed_by {
    :old_machine =>
      step.size == 1 and @old_machine.allows(history + step) and @outcome(history + step) is none
    :new_machine => step.size > 0
      and @is_lead_in(old_state, step[..step.size - 1])
      and @new_machine.allows(@translation(history) + step)
      and not @could_begin(old_state, step)
  }
}

pub spec fn accounts_for(
  changes: [TranslatedDifference],
  limit: Size?,
  other: TranslatedDifference,
) -> Bool {
  (any listed in changes { listed.stands_for(other) })
    or (limit == changes.size
      and every listed in changes { listed.history.size <= other.history.size })
}

pub spec fn TranslatedDifference.stands_for(self, other: TranslatedDifference) -> Bool {
  @has_place_of(other) and @history.size <= other.history.size
}

pub spec fn TranslatedDifference.has_place_of(self, other: TranslatedDifference) -> Bool {
  @old_state == other.old_state and @new_state == other.new_state and @step == other.step
}

pub spec fn Migration.only_allows(self, version: Version, events: [Text]) -> Bool {
  match version {
    :old_machine => @old_machine.allows(events) and not @new_machine.allows(events)
    :new_machine => @new_machine.allows(events) and not @old_machine.allows(events)
  }
}

pub spec fn Migration.is_real(self, allowed_by: Version, difference: Difference) -> Bool {
  events = difference.events
  events.size > 0
    and @only_allows(allowed_by, events)
    and @leads_to(events[..events.size - 1], difference.old_state, difference.new_state)
}

// The two part ways at the same place, and the listed one is no longer.
pub spec fn stands_for(listed: Difference, other: Difference) -> Bool {
  at_same_place(listed, other) and listed.events.size <= other.events.size
}

pub spec fn at_same_place(a: Difference, b: Difference) -> Bool {
  a.old_state == b.old_state and a.new_state == b.new_state and a.events.last() == b.events.last()
}

spec fn Migration.parts_at(self, allowed_by: Version, parting: Parting) -> Bool {
  visit = @exploration.visits.get(parting.index) else return false
  visit.new_id is some(new_id) and @is_step(allowed_by, visit.old_id, new_id, parting.step)
}

spec fn Migration.describes(self, change: TranslatedDifference, parting: Parting) -> Bool {
  visit = @exploration.visits.get(parting.index) else return false
  @old_machine.name_of(visit.old_id) == change.old_state
    and @new_machine.name_of(visit.new_id) == change.new_state
    and change.step == parting.step
    and change.history.size == visit.depth
}

// Whether a step is a loss or a gain depends only on the pair of states that its history leads to.
proof fn step_is_change(migration: Migration, allowed_by: Version, history: [Text], step: [Text]) {
  claim if migration.old_machine.id_after(history) is some(old_id)
      and migration.new_machine.id_after(migration.translation(history)) is some(new_id) {
    migration.is_step(allowed_by, old_id, new_id, step)
      == migration.parts_by(allowed_by, history, migration.old_machine.names[old_id], step)
  }

  replay_continues(migration.new_machine, migration.translation(history), step)
  if step.size == 1 {
    prove step == [step[0]]
    translation_continues(
      migration.rulebook,
      migration.old_machine,
      migration.new_machine,
      history,
      step[0],
    )
  }
}

spec fn is_same_as(difference: Difference, change: TranslatedDifference) -> Bool {
  difference.events == change.history + change.step
    and difference.old_state == change.old_state
    and difference.new_state == change.new_state
}

// With no rules, the losses and gains are just the single events that only one machine allows.
proof fn changes_without_rules(
  migration: Migration,
  allowed_by: Version,
  difference: Difference,
  change: TranslatedDifference,
) {
  require migration.has_no_rules(), is_same_as(difference, change)

  claim migration.is_change(allowed_by, change)
    == (change.step.size == 1 and migration.is_real(allowed_by, difference))

  history = change.history
  step = change.step
  step_is_change(migration, allowed_by, history, step)
  if migration.old_machine.id_after(history) is some(old_id)
      and migration.new_machine.id_after(history) is some(new_id) {
    steps_without_rules(migration, allowed_by, old_id, new_id, step)
  }

  if step.size == 1 {
    prove difference.events[..history.size] == history and difference.events.last() == step[0]
    prove migration.old_machine.id_after(difference.events)
      == migration.old_machine.step(migration.old_machine.id_after(history), step[0])
    prove migration.new_machine.id_after(difference.events)
      == migration.new_machine.step(migration.new_machine.id_after(history), step[0])
  }
}

// Finds the parting that a real loss or gain ends at.
spec fn parting_of(
  migration: Migration,
  allowed_by: Version,
  change: TranslatedDifference,
) -> Parting {
  require migration.is_change(allowed_by, change)

  claim migration.parts_at(allowed_by, result) and change.step == result.step
  claim migration.exploration.visits[result.index].depth <= change.history.size
  claim migration.old_machine.name_of(migration.exploration.visits[result.index].old_id)
    == change.old_state
  claim migration.new_machine.name_of(migration.exploration.visits[result.index].new_id)
    == change.new_state

  proof history_is_visited(
    migration.exploration, migration.old_machine, migration.new_machine, migration.rulebook,
    change.history,
  )

  proof step_is_change(migration, allowed_by, change.history, change.step)

  index = migration.exploration.landings[migration.old_machine.ids[change.old_state]][
    migration.new_machine.ids[change.new_state]
  ]
  Parting { index, step: change.step }
}

// Cuts a sequence that only one machine allows just after the event that the other refuses.
spec fn difference_within(
  migration: Migration,
  allowed_by: Version,
  events: List<Text>,
) -> Difference {
  require migration.has_no_rules(), migration.only_allows(allowed_by, events)
  decreases events.size

  claim migration.is_real(allowed_by, result) and result.events.size <= events.size

  history = events[..events.size - 1]
  if migration.old_machine.state_after(history) is some(old_state)
      and migration.new_machine.state_after(history) is some(new_state) {
    return Difference { events, old_state, new_state }
  }

  difference_within(migration, allowed_by, history)
}
