// Compares two versions of a state machine by behavior, and works out where running cases can
// continue in the new one. If the revision changes events too, use a TranslatedMigration, which
// takes rules for what the old ones stand for.

pub module

must not panic
must terminate

import ./gains/components { PathLength, leads_within }
import ./exploration { Exploration, history_is_visited, path_leads_there }
import ./machine { StateId, refusal_is_final, replay_continues }
import ./gains/openers { Opener, Openers, has_skip }
import ./origins { origins_of }
import ./rules {
  Rulebook, are_valid, is_first_bad_rule, meaning_by, translation_continues, translation_only_grows,
}
import ./gains/spans { Spans }

part comparison, recent, translated
part differences/listing, differences/one_pair, differences/without_rules
part gains, gains/budget, gains/departures, gains/lead_ins, gains/lemmas
part gains/outlooks, gains/plain_search, gains/tables

pub type Machine = machine.Machine
pub type Transition = machine.Transition
pub type Ambiguous = machine.Ambiguous
pub type DeadEndStart = machine.DeadEndStart
pub type Refusal = machine.Refusal
pub type Rule = rules.Rule
pub type RuleProblem = rules.RuleProblem
pub type BadRule = rules.BadRule

pub type Migration {
  pub readonly old_machine: Machine,
  pub readonly new_machine: Machine,
  findings: Findings,
}
  claim @findings.are_about(@old_machine, @new_machine) and @findings.rulebook.is_empty()

// Explores the two machines together, once. Every question after that is answered from the result.
pub fn Migration.new(take old_machine: Machine, take new_machine: Machine) -> Migration {
  claim identical(result.old_machine, old old_machine)
  claim identical(result.new_machine, old new_machine)

  findings = Findings(old_machine, new_machine, Rulebook.empty())
  Migration { old_machine, new_machine, findings }
}

internal fn Migration.comparison(self) -> Comparison {
  Comparison(@old_machine, @new_machine, @findings)
}

// Where the cases in an old state belong.
pub type Mapping =
  | one(Text)  // Every history that reaches it leads to this new state.
  // It has two or more outcomes, nearest first. Each is a new state, or none for being refused.
  | depends_on_history(List<Text?>)
  | no_match     // The new machine refuses every history that reaches it.
  | unreachable  // No history reaches it, so no case should be there.

pub data UnknownState { name: Text }

UnknownState is Shown {
  fn text(self) -> Text { "the old machine has no state \"{@name}\"" }
}

// Says where an old state's cases belong, judging by every history that can reach it.
pub fn Migration.mapping(self, old_state: Str) -> Mapping fails UnknownState {
  claim succeeds == @old_machine.states().has(old_state)
  claim if fails UnknownState(unknown) { unknown.name == old_state }

  // However a case got here, the answer covers it. For :one, that means every history agrees.
  claim if succeeds {
    every history: List<Text> {
      if @old_machine.state_after(history) == old_state {
        result.includes(@new_machine.state_after(history))
      }
    }
  }

  // It lists nothing that can't happen, and only asks for a history when that matters.
  claim if succeeds {
    every outcome: Text? {
      if result.includes(outcome) { @comparison().can_lead_to(old_state, outcome) }
    }
  }

  claim if succeeds and result is :depends_on_history(outcomes) {
    outcomes.size >= 2 and are_distinct(outcomes)
  }

  claim if succeeds and result is :depends_on_history(outcomes) {
    @comparison().are_nearest_first(old_state, outcomes)
  }

  old_id = @old_machine.ids.get(old_state) else fail UnknownState { name: old_state }
  Mapping.of(@comparison().outcomes(old_id))
}

fn Mapping.of(take outcomes: List<Text?>) -> Mapping {
  match outcomes {
    [] => :unreachable
    [none] => :no_match
    [some(state)] => :one(state)
    else => :depends_on_history(outcomes)
  }
}

// Returns a shortest history that leads to these two states, or none if no history does. With none
// as the new state, it returns one that the new machine refuses.
pub fn Migration.example_history(self, old_state: Str, new_state: Str?) -> List<Text>? {
  claim if result is some(history) { @leads_to(history, old_state, new_state) }
  claim every history: List<Text> {
    if @leads_to(history, old_state, new_state) {
      result is some(found) and found.size <= history.size
    }
  }

  @comparison().example_history(old_state, new_state)
}

pub spec fn Migration.leads_to(self, history: [Text], old_state: Str, new_state: Str?) -> Bool {
  @old_machine.state_after(history) == old_state and @new_machine.state_after(history) == new_state
}

pub spec fn Mapping.includes(self, outcome: Str?) -> Bool {
  match self {
    :one(state) => outcome == state
    :depends_on_history(outcomes) => outcomes.has(outcome)
    :no_match => outcome is none
    :unreachable => false
  }
}

spec fn are_distinct<T: Exact + Equal>(items: [T]) -> Bool {
  every j in 0..items.size {
    every i in 0..j { items[i] != items[j] }
  }
}

// A case either continues in a state of the new machine, or has a history that it refuses.
pub type Placement = placed(Text) | refused(Refusal)

// The case's record can't be right, whatever the new machine would make of it.
pub type BadCase =
  | impossible_history(Refusal)   // The old machine refuses the history.
  | history_ends_elsewhere(Text)  // It leads to this old state, and not to the case's.

BadCase is Shown {
  fn text(self) -> Text {
    match self {
      :impossible_history(refusal) => "the old machine refuses this history: {refusal}"
      :history_ends_elsewhere(state) => "this history leads to \"{state}\", not to the case's state"
    }
  }
}

// Places a case by its whole history. If you know which old state the case is in, pass that too, so
// that a history which ends somewhere else fails instead of putting the case in the wrong place.
pub fn Migration.place(self, history: [Text], old_state: Str? = none) -> Placement fails BadCase {
  claim succeeds == is_good_record(@old_machine, history, old_state)
  claim if succeeds {
    match result {
      :placed(state) => @new_machine.state_after(history) == state
      :refused(refusal) =>
        not @new_machine.allows(history) and @new_machine.first_refuses(history, refusal)
    }
  }

  // A bad record is blamed for what's really wrong with it.
  claim if fails BadCase(problem) { is_wrong_with(@old_machine, history, problem) }

  check_record(@old_machine, history, old_state)
  :placed(@new_machine.replay(history) catch refusal { return :refused(refusal) })
}

fn check_record(old_machine: Machine, history: [Text], old_state: Str?) fails BadCase {
  claim succeeds == is_good_record(old_machine, history, old_state)
  claim if fails BadCase(problem) { is_wrong_with(old_machine, history, problem) }

  state = old_machine.replay(history) catch refusal { fail :impossible_history(refusal) }
  if old_state is some(recorded) and recorded != state { fail :history_ends_elsewhere(state) }
}

pub spec fn is_good_record(old_machine: Machine, history: [Text], old_state: Str?) -> Bool {
  reached = old_machine.state_after(history)
  reached is not none and (old_state is none or old_state == reached)
}

pub spec fn is_wrong_with(old_machine: Machine, history: [Text], problem: BadCase) -> Bool {
  match problem {
    :impossible_history(refusal) => old_machine.first_refuses(history, refusal)
    :history_ends_elsewhere(state) => old_machine.state_after(history) == state
  }
}
