// Lists the differences between the machines, from each pair of states in turn.
//
// A *difference* is a loss or a gain. It's made of a history, which both machines allow, and a
// *step*, which only one of them allows from there. one_pair.stet finds those at one pair of
// states, and without_rules.stet gives them the simpler form that a Migration returns.

part of migrate

// The history is in old events, and leads to the two states. What only the old machine allows is a
// loss, whose step is one old event. What only the new one allows is a gain, whose step is a run of
// new events.
pub data TranslatedDifference {
  history: List<Text>,
  step: List<Text>,
  old_state: Text,
  new_state: Text,
}

// Lists the losses or the gains, shortest history first.
fn Comparison.differences(self, allowed_by: Version, limit: Size?) -> List<TranslatedDifference> {
  claim every difference in result { @is_difference(allowed_by, difference) }
  claim are_listed_in_order(result)
  claim if limit is some(most) { result.size <= most }

  // Each loss or gain is listed, by a history that's no longer, unless the list is full.
  claim every other: TranslatedDifference {
    if @is_difference(allowed_by, other) { accounts_for(result, limit, other) }
  }

  briefs = @brief_differences(allowed_by, limit)
  var found = List<TranslatedDifference>()
  spec all = briefs
  for at, brief in take briefs {
    invariant found.size == at
    invariant every i in 0..at {
      @describes(found[i], all[i]) and @is_difference(allowed_by, found[i])
    }

    found.push(@describe(allowed_by, brief))
  }

  prove every other: TranslatedDifference {
    if @is_difference(allowed_by, other) { accounts_for(found, limit, other) }
  } by {
    brief = brief_of(self, allowed_by, other)
    if all.find(brief) is some(at) and at < found.size { prove found[at].represents(other) }
  }

  found
}

// A difference that has its visit's index in place of its history and its states.
data BriefDifference { index: Size, step: List<Text> }

// Lists them nearest first. It stops looking at the limit, since every pair of states can have one
// for every event.
fn Comparison.brief_differences(self, allowed_by: Version, limit: Size?) -> List<BriefDifference> {
  claim if limit is some(most) { result.size <= most }
  claim every brief in result { @is_brief_difference(allowed_by, brief) }
  claim every brief: BriefDifference {
    if @is_brief_difference(allowed_by, brief) {
      result.has(brief)
        or (limit == result.size and every listed in result { listed.index <= brief.index })
    }
  }

  claim every j in 0..result.size {
    every i in 0..j {
      result[i].index <= result[j].index and result[i] != result[j]
    }
  }

  var found = List<BriefDifference>(), searches = @begin_searches()
  for index, visit in @exploration.visits {
    invariant every brief in found {
      brief.index < index and @is_brief_difference(allowed_by, brief)
    }

    invariant every brief: BriefDifference {
      if brief.index < index and @is_brief_difference(allowed_by, brief) { found.has(brief) }
    }

    new_id = visit.new_id else continue
    steps = @differences_at(allowed_by, visit.old_id, new_id, limit, edit searches)
    spec before = found
    spec all = steps
    for at, step in take steps {
      invariant found.size == before.size + at and before.is_prefix_of(found)
      invariant every i in 0..at {
        found[before.size + i].index == index and found[before.size + i].step == all[i]
      }

      found.push(BriefDifference { index, step })
    }

    if limit is some(most) and found.size >= most {
      found.truncate(most)
      break
    }
  }

  found
}

fn Comparison.describe(
  self,
  allowed_by: Version,
  take brief: BriefDifference,
) -> TranslatedDifference {
  proved require @is_brief_difference(allowed_by, brief)

  claim @describes(result, old brief) and @is_difference(allowed_by, result)

  proof path_leads_there(@exploration, @old_machine, @new_machine, @rulebook, brief.index)
  proof only_the_pair_matters(self, allowed_by, @exploration.path(brief.index), brief.step)
  visit = @exploration.visits[brief.index]
  TranslatedDifference {
    history: @exploration.history(brief.index),
    step: brief.step,
    old_state: @old_machine.names[visit.old_id],
    new_state: @new_machine.name_of(visit.new_id)
      else panic("machines differ only while both are running"),
  }
}

// What it takes to be a loss or a gain.
internal spec fn Comparison.is_difference(
  self,
  allowed_by: Version,
  difference: TranslatedDifference,
) -> Bool {
  @leads_to(difference.history, difference.old_state, difference.new_state)
    and @differs_after(allowed_by, difference.history, difference.old_state, difference.step)
}

internal spec fn Comparison.differs_after(
  self,
  allowed_by: Version,
  history: [Text],
  old_state: Str,
  step: [Text],
) -> Bool {
  match allowed_by {
    :old_machine =>
      step.size == 1 and @old_machine.allows(history + step) and @outcome(history + step) is none
    :new_machine => step.size > 0
      and @is_lead_in(old_state, step[..step.size - 1])
      and @new_machine.allows(@translation(history) + step)
      and not @could_begin(old_state, step)
  }
}

// Shorter histories come first, and no place is listed twice.
internal spec fn are_listed_in_order(differences: [TranslatedDifference]) -> Bool {
  every j in 0..differences.size {
    every i in 0..j {
      differences[i].history.size <= differences[j].history.size
        and not differences[i].has_place_of(differences[j])
    }
  }
}

internal spec fn accounts_for(
  differences: [TranslatedDifference],
  limit: Size?,
  other: TranslatedDifference,
) -> Bool {
  (any listed in differences { listed.represents(other) })
    or (limit == differences.size
      and every listed in differences { listed.history.size <= other.history.size })
}

internal spec fn TranslatedDifference.represents(self, other: TranslatedDifference) -> Bool {
  @has_place_of(other) and @history.size <= other.history.size
}

internal spec fn TranslatedDifference.has_place_of(self, other: TranslatedDifference) -> Bool {
  @old_state == other.old_state and @new_state == other.new_state and @step == other.step
}

spec fn Comparison.is_brief_difference(self, allowed_by: Version, brief: BriefDifference) -> Bool {
  visit = @exploration.visits.get(brief.index) else return false
  visit.new_id is some(new_id) and @differs_at(allowed_by, visit.old_id, new_id, brief.step)
}

spec fn Comparison.describes(
  self,
  difference: TranslatedDifference,
  brief: BriefDifference,
) -> Bool {
  visit = @exploration.visits.get(brief.index) else return false
  @old_machine.name_of(visit.old_id) == difference.old_state
    and @new_machine.name_of(visit.new_id) == difference.new_state
    and difference.step == brief.step
    and difference.history.size == visit.depth
}

// Whether a step is a loss or a gain depends only on the pair of states that its history leads to.
proof fn only_the_pair_matters(
  comparison: Comparison,
  allowed_by: Version,
  history: [Text],
  step: [Text],
) {
  claim if comparison.old_machine.id_after(history) is some(old_id)
      and comparison.new_machine.id_after(comparison.translation(history)) is some(new_id) {
    comparison.differs_at(allowed_by, old_id, new_id, step)
      == comparison.differs_after(allowed_by, history, comparison.old_machine.names[old_id], step)
  }

  replay_continues(comparison.new_machine, comparison.translation(history), step)
  if step.size == 1 {
    translation_continues(
      comparison.rulebook,
      comparison.old_machine,
      comparison.new_machine,
      history,
      step[0],
    )
  }
}

// The brief form of a real difference.
spec fn brief_of(
  comparison: Comparison,
  allowed_by: Version,
  difference: TranslatedDifference,
) -> BriefDifference {
  require comparison.is_difference(allowed_by, difference)

  claim comparison.is_brief_difference(allowed_by, result) and difference.step == result.step
  claim comparison.exploration.visits[result.index].depth <= difference.history.size
  claim comparison.old_machine.name_of(comparison.exploration.visits[result.index].old_id)
    == difference.old_state
  claim comparison.new_machine.name_of(comparison.exploration.visits[result.index].new_id)
    == difference.new_state

  proof history_is_visited(
    comparison.exploration, comparison.old_machine, comparison.new_machine, comparison.rulebook,
    difference.history,
  )

  proof only_the_pair_matters(comparison, allowed_by, difference.history, difference.step)

  index = comparison.exploration.landings[comparison.old_machine.ids[difference.old_state]][
    comparison.new_machine.ids[difference.new_state]
  ]
  BriefDifference { index, step: difference.step }
}

// Gains are only looked for near each pair of states, but that's enough. If there's none, and a run
// follows some old events' translation up to its last event, that event is expected too.
internal proof fn departure_is_a_gain(
  comparison: Comparison,
  history: [Text],
  old_state: Text,
  events: [Text],
  run: List<Text>,
) {
  require every difference: TranslatedDifference {
    not comparison.is_difference(:new_machine, difference)
  }

  require 0 < run.size <= Size.max_items(), comparison.old_machine.state_after(history) == old_state
  require comparison.new_machine.allows(comparison.translation(history) + run)
  require comparison.begins(old_state, events, run[..run.size - 1])
  decreases events.size

  claim comparison.could_begin(old_state, run)

  old_machine = comparison.old_machine
  new_machine = comparison.new_machine
  old_id = old_machine.ids[old_state]
  replay_continues(new_machine, comparison.translation(history), run)
  if comparison.is_lead_in(old_state, run[..run.size - 1]) {
    history_is_visited(
      comparison.exploration, old_machine, new_machine, comparison.rulebook, history,
    )
    new_id = new_machine.id_after(comparison.translation(history))
    index = comparison.exploration.landings[old_id][new_id]
    path_leads_there(comparison.exploration, old_machine, new_machine, comparison.rulebook, index)
    only_the_pair_matters(comparison, :new_machine, history, run)
    only_the_pair_matters(comparison, :new_machine, comparison.exploration.path(index), run)
    if new_machine.name_of(new_id) is some(new_state) {
      prove not comparison.is_difference(:new_machine, TranslatedDifference {
        history: comparison.exploration.path(index),
        step: run,
        old_state,
        new_state,
      })
    }
  } else {
    event = events[0]
    meaning = comparison.rulebook.meaning(old_state, event)
    next_id = old_machine.moves[old_id][event]
    prove meaning.size < run.size and meaning == run[..meaning.size]
    rest = run[meaning.size..]
    translation_continues(comparison.rulebook, old_machine, new_machine, history, event)
    prove comparison.translation(history + [event]) + rest == comparison.translation(history) + run
    prove comparison.begins(old_machine.names[next_id], events[1..], rest[..rest.size - 1])
    departure_is_a_gain(
      comparison,
      history + [event],
      old_machine.names[next_id],
      events[1..],
      rest,
    )
    beginning_carries_back(comparison, old_id, event, next_id, run)
  }
}
