// Which lists of rules are accepted, and how a bad one is blamed.
import migrate { BadRule, Rule, RuleProblem, TranslatedMigration }
import ./support/samples { machine_of, purchases, rules_of, with_legal }

// Returns the index of the rule that's refused and why, or none if the list is accepted.
fn blame(text: Str) -> (Size, RuleProblem)? {
  _ = TranslatedMigration(purchases(), with_legal(), rules_of(text)) catch BadRule(bad) {
    expect bad.rule == rules_of(text)[bad.at]
    return (bad.at, bad.problem)
  }

  none
}

test "a rule has to name an event that the old machine has, in the rule's state" {
  text = each("aprove: approve", "sign: sign", "clear in manager: clear", "clear in nowhere: clear")
  expect blame(text) == (0, :no_such_old_event)
}

test "a rule has to stand for events that the new machine has" {
  expect blame("approve: approve sgin") == (0, :no_such_new_event("sgin"))
  expect blame("approve: aprove sgin") == (0, :no_such_new_event("aprove"))
}

test "two rules for the same event and state have to agree" {
  expect blame("approve: approve sign, approve: approve") == (1, :disagrees)
  expect blame("reject in finance:, reject: veto, reject in finance: veto") == (2, :disagrees)
}

test "a repeat is harmless, and so is an exception for one state" {
  expect blame("approve: approve sign, approve: approve sign") is none
  expect blame("reject: veto, reject in finance:, reject in manager: reject") is none
}

test "the first bad rule is blamed, for the first of its reasons" {
  expect blame("clear:, clear: sign, aprove: approve") == (1, :disagrees)
  expect blame("aprove: sgin") == (0, :no_such_old_event)
  expect blame("clear:, clear: sgin") == (1, :no_such_new_event("sgin"))
}

test "a rule may name events that no history reaches" {
  _ = TranslatedMigration(
    machine_of("a go b, lost x a"),
    machine_of("a go b, lost y a"),
    rules_of("x in lost: y"),
  )
}

test "a bad rule says what's wrong with it" {
  general = Rule("clear", ["sgin"])
  limited = Rule("clear", ["clear"], state: "manager")
  expect "{BadRule { at: 0, rule: limited, problem: :no_such_old_event }}"
    == `rule 1, for "clear": the old machine has no such event in "manager"`
  expect "{BadRule { at: 1, rule: general, problem: :no_such_new_event("sgin") }}"
    == `rule 2, for "clear": the new machine has no event "sgin"`
  expect "{BadRule { at: 2, rule: general, problem: :disagrees }}"
    == `rule 3, for "clear": it disagrees with an earlier rule`
}
