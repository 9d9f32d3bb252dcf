// Places a case by its old state and its last few events, when the rest of its history is archived.

part of migrate

// What the histories that could have left a case's record have in common.
pub type RecentPlacement =
  | placed(Text)  // They all lead to this new state.
  // They disagree, so it takes more of the history to tell. These are the new states that they lead
  // to, in the mapping's order. If there's only one, the new machine refuses the other histories.
  | undecided(List<Text>)
  | cannot_move  // The new machine refuses them all.

// No history that the old machine allows ends with the case's recent events in this state.
pub data ImpossibleRecord { old_state: Text }

ImpossibleRecord is Shown {
  fn text(self) -> Text {
    "no history of the old machine ends with these events in \"{@old_state}\""
  }
}

// Places a case by the end of its history, which has no gaps, and may be none of it or all of it.
pub fn Migration.place_by_recent(self, recent: [Text], old_state: Str) -> RecentPlacement
    fails UnknownState | ImpossibleRecord {
  @comparison().place_by_recent(recent, old_state)
}

// As for a Migration. The recent events are old ones.
pub fn TranslatedMigration.place_by_recent(self, recent: [Text], old_state: Str) -> RecentPlacement
    fails UnknownState | ImpossibleRecord {
  @comparison().place_by_recent(recent, old_state)
}

fn Comparison.place_by_recent(self, recent: [Text], old_state: Str) -> RecentPlacement
    fails UnknownState | ImpossibleRecord {
  old_id = @old_machine.ids.get(old_state) else fail UnknownState { name: old_state }
  possible = @outcomes_after(recent, old_id)
  match Mapping.of(@outcomes(old_id).filter(outcome => possible.has(outcome))) {
    :one(state) => :placed(state)
    :depends_on_history(outcomes) => :undecided(outcomes.filter_map(outcome => outcome))
    :no_match => :cannot_move
    :unreachable => fail ImpossibleRecord { old_state }
  }
}

// The outcomes of the histories that end with these events in this state. It finds the old states
// where the events could have begun, and replays them from each pair that those are in.
fn Comparison.outcomes_after(self, recent: [Text], old_id: StateId) -> Set<Text?> {
  proved require old_id < @old_machine.names.size

  var indexes = Set<Size>()
  for origin in origins_of(@old_machine, recent, old_id) {
    for _, index in @exploration.landings[origin] { indexes.add(index) }
  }

  for event in recent {
    indexes = Set.of(indexes.filter_map(index => @next_visit(index, event)))
  }

  Set.of(indexes.map(index => @new_machine.name_of(@exploration.visits[index].new_id)))
}

// The visit that's one event beyond another, or none if the old machine refuses the event there.
fn Comparison.next_visit(self, index: Size, event: Str) -> Size? {
  visit = @exploration.visits[index]
  old_id = try @old_machine.step(visit.old_id, event)
  new_id = @rulebook.step(@new_machine, visit.new_id, @old_machine.names[visit.old_id], event)
  @exploration.landings[old_id][new_id]
}
