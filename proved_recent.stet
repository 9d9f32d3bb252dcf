// Laws of placing by recent events, each with and without rules. The package's users can't import
// it.
import ./migrate { Migration, TranslatedMigration, events_can_be_archived }

// However much of its history is archived, a case is never put where the whole of it wouldn't put
// it, never given up on if it could have moved, and never blamed for a bad record.
pub proof fn archiving_does_no_harm(
  migration: Migration,
  history: [Text],
  archived_count: Size,
  state: Text,
) {
  require migration.old_machine.state_after(history) == state, archived_count <= history.size

  claim match migration.place_by_recent(history[archived_count..], state) {
    :placed(new_state) => migration.place(history, state) == :placed(new_state)
    :cannot_move => migration.place(history, state) is :refused(_)
    :undecided(new_states) => match migration.place(history, state) {
      :placed(new_state) => new_states.has(new_state)
      :refused(_) => true
    }
  }

  prove history[..archived_count] + history[archived_count..] == history
}

pub proof fn archiving_does_no_harm_by_rules(
  migration: TranslatedMigration,
  history: [Text],
  archived_count: Size,
  state: Text,
) {
  require migration.old_machine.state_after(history) == state, archived_count <= history.size

  claim match migration.place_by_recent(history[archived_count..], state) {
    :placed(new_state) => migration.place(history, state) == :placed(new_state)
    :cannot_move => migration.place(history, state) is :refused(_)
    :undecided(new_states) => match migration.place(history, state) {
      :placed(new_state) => new_states.has(new_state)
      :refused(_) => true
    }
  }

  prove history[..archived_count] + history[archived_count..] == history
}

// A new state that a case might be in is still possible without the first few of its recent events.
pub proof fn more_events_add_no_state(
  migration: Migration,
  recent: [Text],
  extra_count: Size,
  state: Text,
  new_state: Text,
) {
  require extra_count <= recent.size

  claim if migration.place_by_recent(recent, state) returns placement
      and placement.includes(new_state) {
    migration.place_by_recent(recent[extra_count..], state).includes(new_state)
  }

  events_can_be_archived(migration.comparison(), recent, extra_count, state, new_state)
}

pub proof fn more_events_add_no_state_by_rules(
  migration: TranslatedMigration,
  recent: [Text],
  extra_count: Size,
  state: Text,
  new_state: Text,
) {
  require extra_count <= recent.size

  claim if migration.place_by_recent(recent, state) returns placement
      and placement.includes(new_state) {
    migration.place_by_recent(recent[extra_count..], state).includes(new_state)
  }

  events_can_be_archived(migration.comparison(), recent, extra_count, state, new_state)
}
