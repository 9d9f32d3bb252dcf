// This file is only here for its proofs. The package's users can't import it.
import ./machine { has_conflict, is_dead_end }
import ./migrate { Difference, Machine, Migration, Transition, Version, represents }

// Moving a whole state's cases never puts one where its own history wouldn't, and giving up on a
// state never abandons a case that could have moved.
pub proof fn mapping_agrees_with_placing(migration: Migration, history: [Text], state: Text) {
  require migration.old_machine.state_after(history) == state

  claim match migration.mapping(state) {
    :one(new_state) => migration.place(history, state) == :placed(new_state)
    :no_match => migration.place(history, state) is :refused(_)
    :depends_on_history(outcomes) => match migration.place(history, state) {
      :placed(new_state) => outcomes.has(new_state)
      :refused(_) => outcomes.has(none)
    }
    :unreachable => false
  }
}

// A case whose state isn't given is placed just as if the right one had been.
pub proof fn history_is_enough(migration: Migration, history: [Text], state: Text) {
  require migration.old_machine.state_after(history) == state

  claim migration.place(history) == migration.place(history, state)
}

// Unless a limit is given, no difference is left out.
pub proof fn nothing_is_left_out(migration: Migration, allowed_by: Version, other: Difference) {
  require migration.is_real(allowed_by, other)

  claim any listed in migration.differences(allowed_by) { represents(listed, other) }
}

// Renaming states alone is never reported as a change in behavior, and every state that can hold a
// case maps to its new name. The renamed transitions may be in any order.
pub fn compare_with_renamed(
  start: Text,
  transitions: [Transition],
  renamed: [Transition],
  names: Map<Text, Text>,
) -> Migration {
  proved require is_renaming(names, start, transitions, renamed)

  // Renaming never gets a machine refused, so the rest covers every machine that can be built.
  claim fails == (has_conflict(transitions) or is_dead_end(start, transitions))
  claim if succeeds { result.has_same_behavior() }
  claim if succeeds {
    result.differences(:old_machine).is_empty() and result.differences(:new_machine).is_empty()
  }

  claim if succeeds {
    every state, new_name in names {
      if result.mapping(state) returns found { found is :unreachable or found == :one(new_name) }
    }
  } by {
    // It can't have two outcomes, since both would be the new name.
    if result.mapping(state) returns mapped and mapped is :depends_on_history(outcomes) {
      prove mapped.includes(outcomes[0]) and mapped.includes(outcomes[1])
    }
  }

  // No case is stranded: with or without its history, it moves to its state's new name.
  claim if succeeds {
    every history: List<Text> {
      if result.old_machine.state_after(history) is some(state) {
        result.mapping(state) == :one(names[state])
          and result.place(history, state) == :placed(names[state])
      }
    }
  }

  old_machine = Machine(start, transitions)
  new_machine = Machine(names[start], renamed)
  prove moves_alike(old_machine, new_machine, names)
  prove every history: List<Text> { stays_alike(old_machine, new_machine, names, history) } by {
    replays_alike(old_machine, new_machine, names, history)
  }

  migration = Migration(old_machine, new_machine)
  prove every allowed_by: Version, difference: Difference {
    not migration.is_real(allowed_by, difference)
  } by {
    replays_alike(migration.old_machine, migration.new_machine, names, difference.events)
  }

  migration
}

// `names` gives each state a new name of its own, and `renamed` is the transitions under those
// names.
spec fn is_renaming(
  names: Map<Text, Text>,
  start: Text,
  transitions: [Transition],
  renamed: [Transition],
) -> Bool {
  names.has(start)
    and (every a, a_name in names {
      every b, b_name in names { a == b or a_name != b_name }
    })
    and (every t in transitions {
      any r in renamed { is_renamed(names, t, r) }
    })
    and every r in renamed {
      any t in transitions { is_renamed(names, t, r) }
    }
}

spec fn is_renamed(names: Map<Text, Text>, t: Transition, r: Transition) -> Bool {
  names.get(t.from) == r.from and t.event == r.event and names.get(t.to) == r.to
}

// The states have the same name once it's been changed, or both stand for a refusal.
spec fn correspond(names: Map<Text, Text>, old_state: Str?, new_state: Str?) -> Bool {
  if old_state is some(state) {
    names.has(state) and new_state == names[state]
  } else {
    new_state is none
  }
}

spec fn moves_alike(a: Machine, b: Machine, names: Map<Text, Text>) -> Bool {
  correspond(names, a.start(), b.start()) and every state, new_name in names {
    every event: Text {
      correspond(names, a.next(state, event), b.next(new_name, event))
    }
  }
}

spec fn stays_alike(a: Machine, b: Machine, names: Map<Text, Text>, history: [Text]) -> Bool {
  correspond(names, a.state_after(history), b.state_after(history))
}

proof fn replays_alike(a: Machine, b: Machine, names: Map<Text, Text>, history: [Text]) {
  require moves_alike(a, b, names)

  claim stays_alike(a, b, names, history)

  if history.size > 0 { replays_alike(a, b, names, history[..history.size - 1]) }
}
