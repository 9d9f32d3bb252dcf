// A migration whose revision changes events too, with rules that say what the old ones stand for.
//
// Its refusals and differences say more than a Migration's do. It's a type of its own, with answers
// of its own, because a field added to Refusal or Difference would break the patterns of programs
// that give no rules.

part of migrate

pub type TranslatedMigration { internal readonly migration: Migration }

// Checks the rules, and explores the two machines together, once.
pub fn TranslatedMigration.new(
  take old_machine: Machine,
  take new_machine: Machine,
  rule_list: [Rule],
) -> TranslatedMigration fails BadRule {
  claim succeeds == are_valid(old old_machine, old new_machine, rule_list)
  claim if fails BadRule(bad) {
    is_first_bad_rule(old old_machine, old new_machine, rule_list, bad)
  }

  claim if succeeds { identical(result.old_machine(), old old_machine) }
  claim if succeeds { identical(result.new_machine(), old new_machine) }
  claim if succeeds {
    every state: Text, event: Text {
      result.migration.rulebook.meaning(state, event) == meaning_by(rule_list, state, event)
    }
  }

  rulebook = Rulebook(old_machine, new_machine, rule_list)
  TranslatedMigration { migration: Migration.explore(old_machine, new_machine, rulebook) }
}

pub fn TranslatedMigration.old_machine(self) -> read Machine { @migration.old_machine }
pub fn TranslatedMigration.new_machine(self) -> read Machine { @migration.new_machine }
