// The two laws of renaming, which share one definition of it. The package's users can't import
// this.
import ./machine { has_conflict, is_dead_end }
import ./migrate {
  Comparison, Difference, Future, Machine, Migration, Rule, Transition, TranslatedDifference,
  TranslatedMigration, Version, one_future_is_enough, translated_form,
}
import ./rules { are_valid, meaning_by }

// Renaming states alone is never reported as a change in behavior, and every state that can hold a
// case maps to its new name. The renamed transitions may be in any order.
pub fn compare_with_renamed(
  start: Text,
  transitions: [Transition],
  renamed: [Transition],
  names: Names,
) -> Migration {
  proved require names.rename(start, transitions, renamed) and names.keep_events()

  // Renaming never gets a machine refused, so the rest covers every machine that can be built.
  claim fails == (has_conflict(transitions) or is_dead_end(start, transitions))
  claim if succeeds { result.has_same_behavior() }
  claim if succeeds {
    result.differences(:old_machine).is_empty() and result.differences(:new_machine).is_empty()
  }

  claim if succeeds {
    every state, new_name in names.states {
      if result.mapping(state) returns found { found is :unreachable or found == :one(new_name) }
    }
  } by {
    // It can't have two outcomes, since both would be the new name.
    if result.mapping(state) returns mapped and mapped is :depends_on_history(outcomes) {
      prove mapped.includes(outcomes[0]) and mapped.includes(outcomes[1])
    }
  }

  // No case is stranded: with or without its history, it moves to its state's new name.
  claim if succeeds {
    every history: List<Text> {
      if result.old_machine.state_after(history) is some(state) {
        result.mapping(state) == :one(names.states[state])
          and result.place(history, state) == :placed(names.states[state])
      }
    }
  }

  old_machine = Machine(start, transitions)
  new_machine = Machine(names.states[start], renamed)
  proof machines_move_alike(old_machine, new_machine, transitions, renamed, names)
  migration = Migration(old_machine, new_machine)
  proof renaming_is_harmless(migration.comparison(), names)
  prove every allowed_by: Version, difference: Difference {
    not migration.is_real(allowed_by, difference)
  } by {
    if migration.is_real(allowed_by, difference) {
      prove migration.comparison()
        .is_difference(allowed_by, translated_form(migration, allowed_by, difference))
    }
  }

  migration
}

// Renaming events one for one, with rules that say so, is never reported as a change and strands no
// case, even if the states are renamed too. The transitions and the rules may be in any order.
pub fn compare_with_renamed_events(
  start: Text,
  transitions: [Transition],
  renamed: [Transition],
  names: Names,
  rule_list: [Rule],
) -> TranslatedMigration {
  proved require names.rename(start, transitions, renamed)
    and names.are_said_by(rule_list, transitions)

  // The rules are always accepted, so the rest covers every machine that can be built.
  claim fails == (has_conflict(transitions) or is_dead_end(start, transitions))
  claim if succeeds { result.has_same_behavior() }
  claim if succeeds {
    result.differences(:old_machine).is_empty() and result.differences(:new_machine).is_empty()
  }

  claim if succeeds {
    every history: List<Text> {
      if result.old_machine.state_after(history) is some(state) {
        result.mapping(state) == :one(names.states[state])
          and result.place(history, state) == :placed(names.states[state])
      }
    }
  } by {
    // It can't have two outcomes, since both would be the new name.
    if result.old_machine.state_after(history) is some(state)
        and result.mapping(state) returns mapped
        and mapped is :depends_on_history(outcomes) {
      prove mapped.includes(outcomes[0]) and mapped.includes(outcomes[1])
    }
  }

  old_machine = Machine(start, transitions)
  new_machine = Machine(names.states[start], renamed)
  proof machines_move_alike(old_machine, new_machine, transitions, renamed, names)
  proof rules_are_accepted(old_machine, new_machine, transitions, names, rule_list)
  migration = TranslatedMigration(old_machine, new_machine, rule_list)
  proof renaming_is_harmless(migration.comparison(), names)
  migration
}

// The new name of each state and event. It may be the same as the old one.
pub data Names { states: Map<Text, Text>, events: Map<Text, Text> }

// Each has a new name of its own, and `renamed` is the transitions under those names.
spec fn Names.rename(self, start: Text, transitions: [Transition], renamed: [Transition]) -> Bool {
  @states.has(start)
    and is_one_for_one(@states)
    and is_one_for_one(@events)
    and (every t in transitions {
      any r in renamed { @is_renamed(t, r) }
    })
    and every r in renamed {
      any t in transitions { @is_renamed(t, r) }
    }
}

spec fn Names.keep_events(self) -> Bool {
  every event, new_name in @events { new_name == event }
}

spec fn is_one_for_one(names: Map<Text, Text>) -> Bool {
  every a, a_name in names {
    every b, b_name in names { a == b or a_name != b_name }
  }
}

spec fn Names.is_renamed(self, t: Transition, r: Transition) -> Bool {
  @states.get(t.from) == r.from and @events.get(t.event) == r.event and @states.get(t.to) == r.to
}

// Each rule gives an event's new name, and there's one wherever the name has changed.
spec fn Names.are_said_by(self, rule_list: [Rule], transitions: [Transition]) -> Bool {
  (every rule in rule_list {
    @events.get(rule.event) is some(new_name)
      and rule.stands_for == [new_name]
      and any t in transitions { applies_to(rule, t) }
  })
    and every t in transitions {
      @events.get(t.event) == t.event or any rule in rule_list { applies_to(rule, t) }
    }
}

spec fn applies_to(rule: Rule, t: Transition) -> Bool {
  rule.event == t.event and (rule.state is none or rule.state == t.from)
}

spec fn is_built_from(machine: Machine, transitions: [Transition]) -> Bool {
  (every t in transitions { machine.next(t.from, t.event) == t.to })
    and every state: Text, event: Text {
      if machine.next(state, event) is not none {
        any t in transitions { t.from == state and t.event == event }
      }
    }
}

spec fn Names.move_alike(self, a: Machine, b: Machine) -> Bool {
  @states.get(a.start()) == b.start()
    and (every state: Text, event: Text {
      if a.next(state, event) is some(to) {
        @states.has(state)
          and @states.has(to)
          and @events.has(event)
          and b.next(@states[state], @events[event]) == @states[to]
      }
    })
    and every state, new_state in @states {
      every new_event: Text {
        if b.next(new_state, new_event) is not none {
          any event: Text {
            a.next(state, event) is not none and @events.get(event) == new_event
          }
        }
      }
    }
}

spec fn Names.are_followed_by(self, comparison: Comparison) -> Bool {
  @move_alike(comparison.old_machine, comparison.new_machine) and every state: Text, event: Text {
    if comparison.old_machine.next(state, event) is not none {
      @events.get(event) is some(new_name)
        and comparison.rulebook.meaning(state, event) == [new_name]
    }
  }
}

spec fn Names.are_kept_after(self, comparison: Comparison, history: [Text]) -> Bool {
  state = comparison.old_machine.state_after(history) else return true
  @states.has(state) and comparison.outcome(history) == @states[state]
}

proof fn machines_move_alike(
  a: Machine,
  b: Machine,
  transitions: [Transition],
  renamed: [Transition],
  names: Names,
) {
  require is_built_from(a, transitions), is_built_from(b, renamed)
  require names.rename(a.start(), transitions, renamed), names.states.get(a.start()) == b.start()

  claim names.move_alike(a, b)
}

proof fn rules_are_accepted(
  a: Machine,
  b: Machine,
  transitions: [Transition],
  names: Names,
  rule_list: [Rule],
) {
  require is_built_from(a, transitions),
    names.move_alike(a, b),
    names.are_said_by(rule_list, transitions)

  claim are_valid(a, b, rule_list)
  claim every state: Text, event: Text {
    if a.next(state, event) is not none {
      names.events.get(event) is some(new_name)
        and meaning_by(rule_list, state, event) == [new_name]
    }
  }

  prove every rule in rule_list { a.has_event(rule.event) and b.has_event(rule.stands_for[0]) }
}

// What both laws rest on: each history leads to its state's new name, and there's no difference.
proof fn renaming_is_harmless(comparison: Comparison, names: Names) {
  require names.are_followed_by(comparison)

  claim every history: List<Text> { names.are_kept_after(comparison, history) } by {
    replays_alike(comparison, names, history)
  }

  claim every allowed_by: Version, difference: TranslatedDifference {
    not comparison.is_difference(allowed_by, difference)
  } by {
    nothing_differs(comparison, names, allowed_by, difference)
  }
}

proof fn replays_alike(comparison: Comparison, names: Names, history: [Text]) {
  require names.are_followed_by(comparison)

  claim names.are_kept_after(comparison, history)

  if history.last() is some(event) {
    earlier = history[..history.size - 1]
    replays_alike(comparison, names, earlier)
  }
}

proof fn nothing_differs(
  comparison: Comparison,
  names: Names,
  allowed_by: Version,
  difference: TranslatedDifference,
) {
  require names.are_followed_by(comparison)

  claim not comparison.is_difference(allowed_by, difference)

  replays_alike(comparison, names, difference.history)
  if comparison.is_difference(:new_machine, difference) {
    prove every event: Text {
      if comparison.old_machine.next(difference.old_state, event) is not none
          and names.events.get(event) == difference.step[0] {
        comparison.could_begin(difference.old_state, difference.step)
      }
    } by {
      one_future_is_enough(
        comparison,
        difference.old_state,
        Future { events: [event] },
        difference.step,
      )
    }
  }
}
