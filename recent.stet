// Places a case by its old state and its last few events, when the rest of its history is archived.

part of migrate

// What the histories that could have left a case's record have in common.
pub type RecentPlacement =
  | placed(Text)  // They all lead to this new state.
  // They disagree, so it takes more of the history to tell. These are the new states that they lead
  // to, in the mapping's order. If there's only one, the new machine refuses the other histories.
  | undecided(List<Text>)
  | cannot_move  // The new machine refuses them all.

// No history that the old machine allows ends with the case's recent events in this state.
pub data ImpossibleRecord { old_state: Text }

ImpossibleRecord is Shown {
  fn text(self) -> Text {
    "no history of the old machine ends with these events in \"{@old_state}\""
  }
}

// Places a case by the end of its history, which has no gaps, and may be none of it or all of it.
pub fn Migration.place_by_recent(self, recent: [Text], old_state: Str) -> RecentPlacement
    fails UnknownState | ImpossibleRecord {
  claim succeeds == is_possible_record(@old_machine, recent, old_state)
  claim if succeeds { @comparison().is_placement_for(recent, old_state, result) }
  claim (fails UnknownState) == not @old_machine.states().has(old_state)
  claim if fails UnknownState(unknown) { unknown.name == old_state }
  claim if fails ImpossibleRecord(record) { record.old_state == old_state }

  @comparison().place_by_recent(recent, old_state)
}

// As for a Migration. The recent events are old ones.
pub fn TranslatedMigration.place_by_recent(self, recent: [Text], old_state: Str) -> RecentPlacement
    fails UnknownState | ImpossibleRecord {
  claim succeeds == is_possible_record(@old_machine, recent, old_state)
  claim if succeeds { @comparison().is_placement_for(recent, old_state, result) }
  claim (fails UnknownState) == not @old_machine.states().has(old_state)
  claim if fails UnknownState(unknown) { unknown.name == old_state }
  claim if fails ImpossibleRecord(record) { record.old_state == old_state }

  @comparison().place_by_recent(recent, old_state)
}

fn Comparison.place_by_recent(self, recent: [Text], old_state: Str) -> RecentPlacement
    fails UnknownState | ImpossibleRecord {
  claim succeeds == is_possible_record(@old_machine, recent, old_state)
  claim if succeeds { @is_placement_for(recent, old_state, result) }
  claim (fails UnknownState) == not @old_machine.states().has(old_state)
  claim if fails UnknownState(unknown) { unknown.name == old_state }
  claim if fails ImpossibleRecord(record) { record.old_state == old_state }

  old_id = @old_machine.ids.get(old_state) else fail UnknownState { name: old_state }
  possible = @outcomes_after(recent, old_id)
  outcomes = @outcomes(old_id).filter(outcome => possible.has(outcome))
  prove every archived: List<Text> {
    if @old_machine.state_after(archived + recent) == old_state {
      outcomes.has(@outcome(archived + recent))
    }
  } by {
    // The whole history may be too long for a List, but its visit's path has the same outcome.
    history_is_visited(@exploration, @old_machine, @new_machine, @rulebook, archived + recent)
    if @visit_of(archived + recent) is some(index) {
      path_leads_there(@exploration, @old_machine, @new_machine, @rulebook, index)
      prove @leads_to(@exploration.path(index), old_state, @outcome(archived + recent))
    }

    prove @leads_to(archived + recent, old_state, @outcome(archived + recent))
    prove possible.has(@outcome(archived + recent))
  }

  prove every outcome: Text? {
    outcomes.has(outcome) == @might_lead_to(recent, old_state, outcome)
  }

  if outcomes.is_empty() { fail ImpossibleRecord { old_state } }
  prove @might_lead_to(recent, old_state, outcomes[0])
  RecentPlacement.of(outcomes)
}

fn RecentPlacement.of(outcomes: [Text?]) -> RecentPlacement {
  proved require not outcomes.is_empty() and are_distinct(outcomes)

  claim every state: Text { result.includes(state) == outcomes.has(state) }
  claim result.is_right_kind(outcomes.has(none))

  match outcomes {
    [some(state)] => :placed(state)
    [none] => :cannot_move
    else => :undecided(outcomes.filter_map(outcome => outcome))
  }
}

// The outcomes of the histories that end with these events in this state. It finds the old states
// where the events could have begun, and replays them from each pair that those are in.
fn Comparison.outcomes_after(self, recent: [Text], old_id: StateId) -> Set<Text?> {
  proved require old_id < @old_machine.names.size
  spec old_state = @old_machine.names[old_id]

  claim every outcome: Text? {
    result.has(outcome) == @might_lead_to(recent, old_state, outcome)
  }

  var indexes = @visits_to(origins_of(@old_machine, recent, old_id))
  spec starts = indexes
  for at, event in recent {
    invariant every index in indexes {
      index < @exploration.visits.size
        and any start in starts { @visit_after(start, recent[..at]) == index }
    }

    invariant every start in starts {
      if @visit_after(start, recent[..at]) is some(index) { indexes.has(index) }
    }

    indexes = @visits_beyond(indexes, event)
  }

  // The way to each start is an archive that fits, and every archive that fits leads to a start.
  prove every start in starts {
    if @visit_after(start, recent) is some(index) {
      @might_lead_to(recent, old_state, @outcome_at(index))
    }
  } by {
    path_leads_there(@exploration, @old_machine, @new_machine, @rulebook, start)
    replay_continues(@old_machine, @exploration.path(start), recent)
    visits_follow_history(self, start, @exploration.path(start), recent)
    if @visit_after(start, recent) is some(end) {
      prove @leads_to(@exploration.path(start) + recent, old_state, @outcome_at(end))
    }
  }

  prove every archived: List<Text> {
    if @old_machine.state_after(archived + recent) == old_state {
      @visit_of(archived + recent) is some(index)
        and indexes.has(index)
        and @outcome_at(index) == @outcome(archived + recent)
    }
  } by {
    replay_continues(@old_machine, archived, recent)
    history_is_visited(@exploration, @old_machine, @new_machine, @rulebook, archived)
    history_is_visited(@exploration, @old_machine, @new_machine, @rulebook, archived + recent)
    if @visit_of(archived) is some(start) { visits_follow_history(self, start, archived, recent) }
  }

  Set.of(indexes.map(index => @outcome_at(index)))
}

// The indexes of the visits to these old states.
fn Comparison.visits_to(self, old_ids: Set<StateId>) -> Set<Size> {
  proved require every old_id in old_ids { old_id < @old_machine.names.size }

  claim every index: Size {
    result.has(index)
      == (@exploration.visits.get(index) is some(visit) and old_ids.has(visit.old_id))
  }

  Set.of(old_ids.keys().flat_map(old_id => @exploration.landings[old_id].values()))
}

// The visits that an event leads to from these, wherever the old machine allows it.
fn Comparison.visits_beyond(self, indexes: Set<Size>, event: Str) -> Set<Size> {
  proved require every index in indexes { index < @exploration.visits.size }

  claim every next in result {
    any index in indexes { @next_visit(index, event) == next }
  }

  claim every index in indexes {
    if @next_visit(index, event) is some(next) { result.has(next) }
  }

  var found = Set<Size>()
  for index in indexes {
    invariant every next in found {
      any done in indexes { @next_visit(done, event) == next }
    }

    invariant every done in indexes {
      if not _rest.has(done) and @next_visit(done, event) is some(next) { found.has(next) }
    }

    visit = @exploration.visits[index]
    old_id = @old_machine.next_id(visit.old_id, event) else continue
    meaning = @rulebook.meaning_of(@old_machine.names[visit.old_id], event)
    new_id = meaning.follow(@new_machine, visit.new_id)
    prove @next_visit(index, event) == @exploration.landings[old_id][new_id]
    found.add(@exploration.landings[old_id][new_id])
  }

  found
}

fn Comparison.outcome_at(self, index: Size) -> Text? {
  proved require index < @exploration.visits.size

  @new_machine.name_of(@exploration.visits[index].new_id)
}

// Some history that the old machine allows ends with these events in this state.
pub spec fn is_possible_record(old_machine: Machine, recent: [Text], old_state: Str) -> Bool {
  any archived: List<Text> { old_machine.state_after(archived + recent) == old_state }
}

// Some history that could have left the record has this outcome.
internal spec fn Comparison.might_lead_to(
  self,
  recent: [Text],
  old_state: Str,
  outcome: Str?,
) -> Bool {
  any archived: List<Text> { @leads_to(archived + recent, old_state, outcome) }
}

// It names just the new states that the case might be in, and is only undecided if it has to be.
spec fn Comparison.is_placement_for(
  self,
  recent: [Text],
  old_state: Str,
  placement: RecentPlacement,
) -> Bool {
  placement.is_right_kind(@might_lead_to(recent, old_state, none)) and every state: Text {
    placement.includes(state) == @might_lead_to(recent, old_state, state)
  }
}

spec fn RecentPlacement.is_right_kind(self, might_be_refused: Bool) -> Bool {
  match self {
    :placed(_) => not might_be_refused
    :undecided(states) =>
      are_distinct(states) and (states.size >= 2 or (states.size == 1 and might_be_refused))
    :cannot_move => might_be_refused
  }
}

pub spec fn RecentPlacement.includes(self, new_state: Str) -> Bool {
  match self {
    :placed(state) => new_state == state
    :undecided(states) => states.has(new_state)
    :cannot_move => false
  }
}

// The visit for the states that a history leads to, or none if the old machine refuses it.
spec fn Comparison.visit_of(self, history: [Text]) -> Size? {
  old_id = try @old_machine.id_after(history)
  try @exploration.landings[old_id].get(@new_machine.id_after(@translation(history)))
}

spec fn Comparison.next_visit(self, index: Size, event: Str) -> Size? {
  claim if result is some(next) { next < @exploration.visits.size }

  visit = try @exploration.visits.get(index)
  old_id = try @old_machine.next_id(visit.old_id, event)
  try @exploration.landings[old_id].get(
    visit.new_id_after(@old_machine, @new_machine, @rulebook, event)
  )
}

spec fn Comparison.visit_after(self, start: Size, events: [Text]) -> Size? {
  require start < @exploration.visits.size

  claim if result is some(index) { index < @exploration.visits.size }

  event = events.last() else return start
  @next_visit(try @visit_after(start, events[..events.size - 1]), event)
}

// All that matters about an archive is the visit that it leads to.
proof fn visits_follow_history(
  comparison: Comparison,
  start: Size,
  archived: [Text],
  recent: [Text],
) {
  require comparison.visit_of(archived) == start

  claim comparison.visit_after(start, recent) == comparison.visit_of(archived + recent)

  if recent.last() is some(event) {
    earlier = recent[..recent.size - 1]
    visits_follow_history(comparison, start, archived, earlier)
    prove archived + recent == (archived + earlier) + [event]
    history_is_visited(
      comparison.exploration,
      comparison.old_machine,
      comparison.new_machine,
      comparison.rulebook,
      archived + earlier,
    )
    translation_continues(
      comparison.rulebook,
      comparison.old_machine,
      comparison.new_machine,
      archived + earlier,
      event,
    )
  }
}

// An archive and the first few recent events make another archive. That may be too long for a List,
// so its visit's path stands in for it.
internal proof fn events_can_be_archived(
  comparison: Comparison,
  recent: [Text],
  count: Size,
  old_state: Text,
  new_state: Text,
) {
  require count <= recent.size

  spec rest = recent[count..]

  claim if comparison.might_lead_to(recent, old_state, new_state) {
    comparison.might_lead_to(rest, old_state, new_state)
  }

  Comparison { exploration, old_machine, new_machine, rulebook, .. } = comparison
  prove every archived: List<Text> {
    if comparison.leads_to(archived + recent, old_state, new_state) {
      comparison.might_lead_to(rest, old_state, new_state)
    }
  } by {
    longer = archived + recent[..count]
    replay_continues(old_machine, longer, rest)
    history_is_visited(exploration, old_machine, new_machine, rulebook, longer)
    if comparison.visit_of(longer) is some(start) {
      path_leads_there(exploration, old_machine, new_machine, rulebook, start)
      visits_follow_history(comparison, start, longer, rest)
      visits_follow_history(comparison, start, exploration.path(start), rest)
      prove comparison.leads_to(exploration.path(start) + rest, old_state, new_state)
    }
  }
}
