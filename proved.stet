// Laws of a Migration that take several calls to state. The package's users can't import this.
import ./migrate { Difference, Migration, Version, represents }

// Moving a whole state's cases never puts one where its own history wouldn't, and giving up on a
// state never abandons a case that could have moved.
pub proof fn mapping_agrees_with_placing(migration: Migration, history: [Text], state: Text) {
  require migration.old_machine.state_after(history) == state

  claim match migration.mapping(state) {
    :one(new_state) => migration.place(history, state) == :placed(new_state)
    :no_match => migration.place(history, state) is :refused(_)
    :depends_on_history(outcomes) => match migration.place(history, state) {
      :placed(new_state) => outcomes.has(new_state)
      :refused(_) => outcomes.has(none)
    }
    :unreachable => false
  }
}

// A case whose state isn't given is placed just as if the right one had been.
pub proof fn history_is_enough(migration: Migration, history: [Text], state: Text) {
  require migration.old_machine.state_after(history) == state

  claim migration.place(history) == migration.place(history, state)
}

// Unless a limit is given, no difference is left out.
pub proof fn nothing_is_left_out(migration: Migration, allowed_by: Version, other: Difference) {
  require migration.is_real(allowed_by, other)

  claim any listed in migration.differences(allowed_by) { represents(listed, other) }
}
