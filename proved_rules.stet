// What proved.stet says of a Migration, for one with rules. The package's users can't import it.
import ./migrate {
  Comparison, Future, TranslatedDifference, TranslatedMigration, Version, departure_is_a_gain,
}

// The translation that's stored with a moved case leads to where the case was put.
pub proof fn placing_agrees_with_translating(migration: TranslatedMigration, history: [Text]) {
  require migration.old_machine.allows(history)

  claim match migration.place(history) {
    :placed(state) => migration.new_machine.replay(migration.translate(history)) == state
    :refused(_) => not migration.new_machine.allows(migration.translate(history))
  }
}

// Moving a whole state's cases never puts one where its own history wouldn't, and giving up on a
// state never abandons a case that could have moved.
pub proof fn mapping_agrees_with_placing(
  migration: TranslatedMigration,
  history: [Text],
  state: Text,
) {
  require migration.old_machine.state_after(history) == state

  claim match migration.mapping(state) {
    :one(new_state) => migration.place(history, state) == :placed(new_state)
    :no_match => migration.place(history, state) is :refused(_)
    :depends_on_history(outcomes) => match migration.place(history, state) {
      :placed(new_state) => outcomes.has(new_state)
      :refused(_) => outcomes.has(none)
    }
    :unreachable => false
  }
}

// Unless a limit is given, no loss or gain is left out.
pub proof fn nothing_is_left_out(
  migration: TranslatedMigration,
  allowed_by: Version,
  other: TranslatedDifference,
) {
  require migration.comparison().is_difference(allowed_by, other)

  claim any listed in migration.differences(allowed_by) { listed.represents(other) }
}

// Whatever counts as a loss, no case is stranded if none is shown.
pub proof fn no_loss_strands_no_case(migration: TranslatedMigration, history: [Text]) {
  require history.size <= Size.max_items(), migration.old_machine.allows(history)

  claim if migration.differences(:old_machine).is_empty() { migration.place(history) is :placed(_) }

  if migration.comparison().outcome(history) is none {
    prove migration.comparison()
      .is_difference(:old_machine, loss_within(migration.comparison(), history))
  }
}

// Cuts a history just after the event whose translation the new machine refuses.
spec fn loss_within(comparison: Comparison, history: List<Text>) -> TranslatedDifference {
  require comparison.old_machine.allows(history), comparison.outcome(history) is none
  decreases history.size

  claim comparison.is_difference(:old_machine, result)

  earlier = history[..history.size - 1]
  step = history[history.size - 1..]
  prove earlier + step == history
  if comparison.old_machine.state_after(earlier) is some(old_state)
      and comparison.outcome(earlier) is some(new_state) {
    return TranslatedDifference { history: earlier, step, old_state, new_state }
  }

  loss_within(comparison, earlier)
}

// Whatever counts as a gain, if none is shown then all that the new machine allows is the start of
// some old history's translation.
pub proof fn no_gain_allows_nothing_new(migration: TranslatedMigration, run: List<Text>) {
  require run.size <= Size.max_items(), migration.new_machine.allows(run)

  claim if migration.differences(:new_machine) returns gains and gains.is_empty() {
    migration.comparison().could_begin(migration.old_machine.start(), run)
  }

  run_is_begun(migration.comparison(), run)
}

proof fn run_is_begun(comparison: Comparison, run: List<Text>) {
  require run.size <= Size.max_items(), comparison.new_machine.allows(run)
  decreases run.size

  spec start = comparison.old_machine.start()
  spec has_no_gain = every gain: TranslatedDifference {
    not comparison.is_difference(:new_machine, gain)
  }

  claim if has_no_gain { comparison.could_begin(start, run) }

  if run.size > 0 and has_no_gain {
    run_is_begun(comparison, run[..run.size - 1])
    prove every future: Future {
      if comparison.begins(start, future.events, run[..run.size - 1]) {
        comparison.could_begin(start, run)
      }
    } by {
      departure_is_a_gain(comparison, [], start, future.events, run)
    }
  }
}
