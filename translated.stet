// A migration whose revision changes events too, with rules that say what the old ones stand for.
//
// Its refusals and differences say more than a Migration's do. It's a type of its own, with answers
// of its own, because a field added to Refusal or Difference would break the patterns of programs
// that give no rules.

part of migrate

pub type TranslatedMigration {
  pub readonly old_machine: Machine,
  pub readonly new_machine: Machine,
  findings: Findings,
}
  claim @findings.are_about(@old_machine, @new_machine)

// Checks the rules, and explores the two machines together, once.
pub fn TranslatedMigration.new(
  take old_machine: Machine,
  take new_machine: Machine,
  rule_list: [Rule],
) -> TranslatedMigration fails BadRule {
  claim succeeds == are_valid(old old_machine, old new_machine, rule_list)
  claim if fails BadRule(bad) {
    is_first_bad_rule(old old_machine, old new_machine, rule_list, bad)
  }

  claim if succeeds { identical(result.old_machine, old old_machine) }
  claim if succeeds { identical(result.new_machine, old new_machine) }
  claim if succeeds {
    every state: Text, event: Text {
      result.comparison().rulebook.meaning(state, event) == meaning_by(rule_list, state, event)
    }
  }

  findings = Findings(old_machine, new_machine, Rulebook(old_machine, new_machine, rule_list))
  TranslatedMigration { old_machine, new_machine, findings }
}

internal fn TranslatedMigration.comparison(self) -> Comparison {
  Comparison(@old_machine, @new_machine, @findings)
}

// Lists the losses, which only `:old_machine` allows, or the gains, which only `:new_machine` does.
// Shorter histories come first, and then a pair of states' shorter steps. Each step is listed once
// for each pair. A `limit` keeps just the first few.
pub fn TranslatedMigration.differences(
  self,
  allowed_by: Version,
  limit: Size? = none,
) -> List<TranslatedDifference> {
  claim every difference in result { @comparison().is_difference(allowed_by, difference) }
  claim are_listed_in_order(result)
  claim if limit is some(most) { result.size <= most }
  claim every other: TranslatedDifference {
    if @comparison().is_difference(allowed_by, other) { accounts_for(result, limit, other) }
  }

  @comparison().differences(allowed_by, limit)
}

// Whether there's no loss and no gain.
pub fn TranslatedMigration.has_same_behavior(self) -> Bool {
  claim result == every allowed_by: Version, difference: TranslatedDifference {
    not @comparison().is_difference(allowed_by, difference)
  }

  @differences(:old_machine, limit: 1).is_empty()
    and @differences(:new_machine, limit: 1).is_empty()
}

// Says where an old state's cases belong, judging by the translation of every history that can
// reach it.
pub fn TranslatedMigration.mapping(self, old_state: Str) -> Mapping fails UnknownState {
  claim succeeds == @old_machine.states().has(old_state)
  claim if fails UnknownState(unknown) { unknown.name == old_state }

  claim if succeeds {
    every history: List<Text> {
      if @old_machine.state_after(history) == old_state {
        result.includes(@comparison().outcome(history))
      }
    }
  }

  claim if succeeds {
    every outcome: Text? {
      if result.includes(outcome) { @comparison().can_lead_to(old_state, outcome) }
    }
  }

  claim if succeeds and result is :depends_on_history(outcomes) {
    outcomes.size >= 2 and are_distinct(outcomes)
  }

  claim if succeeds and result is :depends_on_history(outcomes) {
    @comparison().are_nearest_first(old_state, outcomes)
  }

  old_id = @old_machine.ids.get(old_state) else fail UnknownState { name: old_state }
  Mapping.of(@comparison().outcomes(old_id))
}

// As for a Migration. The history is in old events, and none has fewer of those.
pub fn TranslatedMigration.example_history(self, old_state: Str, new_state: Str?) -> List<Text>? {
  claim if result is some(history) { @comparison().leads_to(history, old_state, new_state) }
  claim every history: List<Text> {
    if @comparison().leads_to(history, old_state, new_state) {
      result is some(found) and found.size <= history.size
    }
  }

  @comparison().example_history(old_state, new_state)
}

// Returns the new events that a history stands for, whether or not the new machine allows them. It
// checks the case's record as `place` does.
pub fn TranslatedMigration.translate(self, history: [Text], old_state: Str? = none) -> List<Text>
    fails BadCase {
  claim succeeds == is_good_record(@old_machine, history, old_state)
  claim if succeeds { result == @comparison().translation(history) }
  claim if fails BadCase(problem) { is_wrong_with(@old_machine, history, problem) }

  check_record(@old_machine, history, old_state)
  var translation = List<Text>(), old_id: StateId = 0
  for at, event in history {
    invariant @old_machine.id_after(history[..at]) == old_id
    invariant translation == @comparison().translation(history[..at])

    proof refusal_is_final(@old_machine, history, at + 1)
    meaning = @findings.rulebook.meaning_of(@old_machine.names[old_id], event)
    spec before = translation
    for done in 0..meaning.size() {
      invariant translation == before + meaning.events()[..done]

      translation.push(meaning.event_at(done))
    }

    old_id = @old_machine.moves[old_id][event]
  }

  translation
}

pub type TranslatedPlacement = placed(Text) | refused(TranslatedRefusal)

// The old event at index `at` of a history stands for a new event that a new state refused.
pub data TranslatedRefusal { at: Size, old_event: Text, new_state: Text, new_event: Text }

TranslatedRefusal is Shown {
  fn text(self) -> Text {
    needs = if @new_event == @old_event { "" } else { " needs \"{@new_event}\", which" }
    "\"{@old_event}\" (event {@at + 1}){needs} isn't allowed in \"{@new_state}\""
  }
}

// Places a case by its whole history, in old events. As for a Migration, pass its old state if you
// know it.
pub fn TranslatedMigration.place(
  self,
  history: [Text],
  old_state: Str? = none,
) -> TranslatedPlacement fails BadCase {
  claim succeeds == is_good_record(@old_machine, history, old_state)
  claim if succeeds {
    match result {
      :placed(state) => @comparison().outcome(history) == state
      :refused(refusal) =>
        @comparison().outcome(history) is none and @comparison().first_refuses(history, refusal)
    }
  }

  claim if fails BadCase(problem) { is_wrong_with(@old_machine, history, problem) }

  check_record(@old_machine, history, old_state)
  var old_id: StateId = 0, new_id: StateId = 0
  for at, old_event in history {
    invariant @old_machine.id_after(history[..at]) == old_id
    invariant @new_machine.id_after(@comparison().translation(history[..at])) == new_id

    proof refusal_is_final(@old_machine, history, at + 1)
    meaning = @findings.rulebook.meaning_of(@old_machine.names[old_id], old_event)
    for done in 0..meaning.size() {
      invariant @new_machine.id_after(
        @comparison().translation(history[..at]) + meaning.events()[..done]
      ) == new_id

      new_event = meaning.event_at(done)
      new_id = @new_machine.moves[new_id].get(new_event) else {
        proof refusal_ends_the_case(@comparison(), history, at, done)
        new_state = @new_machine.names[new_id]
        return :refused(TranslatedRefusal { at, old_event, new_state, new_event })
      }
    }

    old_id = @old_machine.moves[old_id][old_event]
  }

  :placed(@new_machine.names[new_id])
}

// The new machine allows the history's translation up to the refusal's new event, which is among
// those that its old event stands for.
internal spec fn Comparison.first_refuses(
  self,
  history: [Text],
  refusal: TranslatedRefusal,
) -> Bool {
  if history.get(refusal.at) != refusal.old_event { return false }
  earlier = history[..refusal.at]
  old_state = @old_machine.state_after(earlier) else return false
  meaning = @rulebook.meaning(old_state, refusal.old_event)
  @new_machine.next(refusal.new_state, refusal.new_event) is none and any done, event in meaning {
    event == refusal.new_event
      and @new_machine.state_after(@translation(earlier) + meaning[..done]) == refusal.new_state
  }
}

proof fn refusal_ends_the_case(comparison: Comparison, history: [Text], at: Int, done: Int) {
  require 0 <= at < history.size, comparison.old_machine.allows(history[..at])

  spec meaning = comparison.rulebook.meaning(
    comparison.old_machine.state_after(history[..at]) else "",
    history[at],
  )

  require 0 <= done < meaning.size

  spec refused = comparison.translation(history[..at]) + meaning[..done + 1]

  require not comparison.new_machine.allows(refused)

  claim comparison.outcome(history) is none

  translation_only_grows(comparison.rulebook, comparison.old_machine, history, at + 1)
  refusal_is_final(comparison.new_machine, comparison.translation(history), refused.size)
}
