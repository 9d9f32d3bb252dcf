// Lists the losses and the gains, from each pair of states in turn.

part of migrate

// The history is in old events, and leads to the two states. What only the old machine allows is a
// loss, whose step is one old event. What only the new one allows is a gain, whose step is a run of
// new events.
pub data TranslatedDifference {
  history: List<Text>,
  step: List<Text>,
  old_state: Text,
  new_state: Text,
}

// Lists the losses or the gains, shortest history first.
fn Comparison.changes(self, allowed_by: Version, limit: Size?) -> List<TranslatedDifference> {
  claim every change in result { @is_change(allowed_by, change) }
  claim are_listed_in_order(result)
  claim if limit is some(most) { result.size <= most }

  // Each loss or gain is listed, by a history that's no longer, unless the list is full.
  claim every other: TranslatedDifference {
    if @is_change(allowed_by, other) { accounts_for(result, limit, other) }
  }

  partings = @partings(allowed_by, limit)
  var found = List<TranslatedDifference>()
  spec all = partings
  for at, parting in take partings {
    invariant found.size == at
    invariant every i in 0..at {
      @describes(found[i], all[i]) and @is_change(allowed_by, found[i])
    }

    found.push(@describe(allowed_by, parting))
  }

  prove every other: TranslatedDifference {
    if @is_change(allowed_by, other) { accounts_for(found, limit, other) }
  } by {
    parting = parting_of(self, allowed_by, other)
    if all.find(parting) is some(at) and at < found.size { prove found[at].stands_for(other) }
  }

  found
}

// A step that only one machine allows, at the visit with this index.
data Parting { index: Size, step: List<Text> }

// Lists them nearest first. It stops looking at the limit, since every pair of states can have one
// for every event.
fn Comparison.partings(self, allowed_by: Version, limit: Size?) -> List<Parting> {
  claim if limit is some(most) { result.size <= most }
  claim every parting in result { @parts_at(allowed_by, parting) }
  claim every parting: Parting {
    if @parts_at(allowed_by, parting) {
      result.has(parting)
        or (limit == result.size and every listed in result { listed.index <= parting.index })
    }
  }

  claim every j in 0..result.size {
    every i in 0..j {
      result[i].index <= result[j].index and result[i] != result[j]
    }
  }

  var found = List<Parting>(), searches = @begin_searches()
  for index, visit in @exploration.visits {
    invariant every parting in found { parting.index < index and @parts_at(allowed_by, parting) }
    invariant every parting: Parting {
      if parting.index < index and @parts_at(allowed_by, parting) { found.has(parting) }
    }

    new_id = visit.new_id else continue
    steps = @steps(allowed_by, visit.old_id, new_id, limit, edit searches)
    spec before = found
    spec all = steps
    for at, step in take steps {
      invariant found.size == before.size + at and before.is_prefix_of(found)
      invariant every i in 0..at {
        found[before.size + i].index == index and found[before.size + i].step == all[i]
      }

      found.push(Parting { index, step })
    }

    if limit is some(most) and found.size >= most {
      found.truncate(most)
      break
    }
  }

  found
}

fn Comparison.describe(self, allowed_by: Version, take parting: Parting) -> TranslatedDifference {
  proved require @parts_at(allowed_by, parting)

  claim @describes(result, old parting) and @is_change(allowed_by, result)

  proof path_leads_there(@exploration, @old_machine, @new_machine, @rulebook, parting.index)
  proof step_is_change(self, allowed_by, @exploration.path(parting.index), parting.step)
  visit = @exploration.visits[parting.index]
  TranslatedDifference {
    history: @exploration.history(parting.index),
    step: parting.step,
    old_state: @old_machine.names[visit.old_id],
    new_state: @new_machine.name_of(visit.new_id)
      else panic("machines part ways only while both are running"),
  }
}

// What it takes to be a loss or a gain.
internal spec fn Comparison.is_change(
  self,
  allowed_by: Version,
  change: TranslatedDifference,
) -> Bool {
  @leads_to(change.history, change.old_state, change.new_state)
    and @parts_by(allowed_by, change.history, change.old_state, change.step)
}

internal spec fn Comparison.parts_by(
  self,
  allowed_by: Version,
  history: [Text],
  old_state: Str,
  step: [Text],
) -> Bool {
  match allowed_by {
    :old_machine =>
      step.size == 1 and @old_machine.allows(history + step) and @outcome(history + step) is none
    :new_machine => step.size > 0
      and @is_lead_in(old_state, step[..step.size - 1])
      and @new_machine.allows(@translation(history) + step)
      and not @could_begin(old_state, step)
  }
}

// Shorter histories come first, and no place is listed twice.
internal spec fn are_listed_in_order(changes: [TranslatedDifference]) -> Bool {
  every j in 0..changes.size {
    every i in 0..j {
      changes[i].history.size <= changes[j].history.size and not changes[i].has_place_of(changes[j])
    }
  }
}

internal spec fn accounts_for(
  changes: [TranslatedDifference],
  limit: Size?,
  other: TranslatedDifference,
) -> Bool {
  (any listed in changes { listed.stands_for(other) })
    or (limit == changes.size
      and every listed in changes { listed.history.size <= other.history.size })
}

internal spec fn TranslatedDifference.stands_for(self, other: TranslatedDifference) -> Bool {
  @has_place_of(other) and @history.size <= other.history.size
}

internal spec fn TranslatedDifference.has_place_of(self, other: TranslatedDifference) -> Bool {
  @old_state == other.old_state and @new_state == other.new_state and @step == other.step
}

spec fn Comparison.parts_at(self, allowed_by: Version, parting: Parting) -> Bool {
  visit = @exploration.visits.get(parting.index) else return false
  visit.new_id is some(new_id) and @is_step(allowed_by, visit.old_id, new_id, parting.step)
}

spec fn Comparison.describes(self, change: TranslatedDifference, parting: Parting) -> Bool {
  visit = @exploration.visits.get(parting.index) else return false
  @old_machine.name_of(visit.old_id) == change.old_state
    and @new_machine.name_of(visit.new_id) == change.new_state
    and change.step == parting.step
    and change.history.size == visit.depth
}

// Whether a step is a loss or a gain depends only on the pair of states that its history leads to.
proof fn step_is_change(
  comparison: Comparison,
  allowed_by: Version,
  history: [Text],
  step: [Text],
) {
  claim if comparison.old_machine.id_after(history) is some(old_id)
      and comparison.new_machine.id_after(comparison.translation(history)) is some(new_id) {
    comparison.is_step(allowed_by, old_id, new_id, step)
      == comparison.parts_by(allowed_by, history, comparison.old_machine.names[old_id], step)
  }

  replay_continues(comparison.new_machine, comparison.translation(history), step)
  if step.size == 1 {
    translation_continues(
      comparison.rulebook,
      comparison.old_machine,
      comparison.new_machine,
      history,
      step[0],
    )
  }
}

// Finds the parting that a real loss or gain ends at.
spec fn parting_of(
  comparison: Comparison,
  allowed_by: Version,
  change: TranslatedDifference,
) -> Parting {
  require comparison.is_change(allowed_by, change)

  claim comparison.parts_at(allowed_by, result) and change.step == result.step
  claim comparison.exploration.visits[result.index].depth <= change.history.size
  claim comparison.old_machine.name_of(comparison.exploration.visits[result.index].old_id)
    == change.old_state
  claim comparison.new_machine.name_of(comparison.exploration.visits[result.index].new_id)
    == change.new_state

  proof history_is_visited(
    comparison.exploration, comparison.old_machine, comparison.new_machine, comparison.rulebook,
    change.history,
  )

  proof step_is_change(comparison, allowed_by, change.history, change.step)

  index = comparison.exploration.landings[comparison.old_machine.ids[change.old_state]][
    comparison.new_machine.ids[change.new_state]
  ]
  Parting { index, step: change.step }
}

// Gains are only looked for near each pair of states, but that's enough. If there's none, and a run
// follows some old events' translation up to its last event, that event is expected too.
internal proof fn departure_is_a_gain(
  comparison: Comparison,
  history: [Text],
  old_state: Text,
  events: [Text],
  run: List<Text>,
) {
  require every change: TranslatedDifference { not comparison.is_change(:new_machine, change) }
  require 0 < run.size <= Size.max_items(), comparison.old_machine.state_after(history) == old_state
  require comparison.new_machine.allows(comparison.translation(history) + run)
  require comparison.begins(old_state, events, run[..run.size - 1])
  decreases events.size

  claim comparison.could_begin(old_state, run)

  old_machine = comparison.old_machine
  new_machine = comparison.new_machine
  old_id = old_machine.ids[old_state]
  replay_continues(new_machine, comparison.translation(history), run)
  if comparison.is_lead_in(old_state, run[..run.size - 1]) {
    history_is_visited(
      comparison.exploration, old_machine, new_machine, comparison.rulebook, history,
    )
    new_id = new_machine.id_after(comparison.translation(history))
    index = comparison.exploration.landings[old_id][new_id]
    path_leads_there(comparison.exploration, old_machine, new_machine, comparison.rulebook, index)
    step_is_change(comparison, :new_machine, history, run)
    step_is_change(comparison, :new_machine, comparison.exploration.path(index), run)
    if new_machine.name_of(new_id) is some(new_state) {
      prove not comparison.is_change(:new_machine, TranslatedDifference {
        history: comparison.exploration.path(index),
        step: run,
        old_state,
        new_state,
      })
    }
  } else {
    event = events[0]
    meaning = comparison.rulebook.meaning(old_state, event)
    next_id = old_machine.moves[old_id][event]
    prove meaning.size < run.size and meaning == run[..meaning.size]
    rest = run[meaning.size..]
    translation_continues(comparison.rulebook, old_machine, new_machine, history, event)
    prove comparison.translation(history + [event]) + rest == comparison.translation(history) + run
    prove comparison.begins(old_machine.names[next_id], events[1..], rest[..rest.size - 1])
    departure_is_a_gain(
      comparison,
      history + [event],
      old_machine.names[next_id],
      events[1..],
      rest,
    )
    beginning_carries_back(comparison, old_id, event, next_id, run)
  }
}
