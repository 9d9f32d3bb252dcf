// Translating a whole history by rules, and placing a case by that.
import migrate { ImpossibleRecord, Refusal, TranslatedMigration, TranslatedRefusal }
import ./support/samples {
  dropped_triage, events, inserted_legal, machine_of, renamed_submit, rules_of, swapped,
}

fn check(migration: TranslatedMigration, history: Str, translation: Str, state: Str) {
  expect migration.translate(events(history)) == events(translation)
  expect migration.place(events(history)) == :placed(state)
}

test "a renamed event is translated, and one with no rule stands for itself" {
  check(renamed_submit(), "submit accept", "send accept", "manager")
}

test "an event may stand for nothing" {
  check(dropped_triage(), "submit accept approve", "submit approve", "finance")
}

test "an event may stand for several, and only in one state" {
  migration = inserted_legal("clear: sign clear, reject in finance: sign reject")
  check(migration, "submit accept approve reject", "submit accept approve sign reject", "closed")
  check(migration, "submit accept reject", "submit accept reject", "closed")
}

test "rules don't apply to their own results, and a state's rule wins in any order" {
  check(swapped(each(0..6)), "x y x x", "y x", "c")
}

test "a history that's refused partway through an event still translates" {
  migration = inserted_legal("approve: approve clear")
  history = events("submit accept approve")
  expect migration.translate(history) == events("submit accept approve clear")
  expect migration.place(history) == :refused(TranslatedRefusal {
    at: 2,
    old_event: "approve",
    new_state: "legal",
    new_event: "clear",
  })
}

test "a refusal's position counts old events" {
  migration = inserted_legal("submit: submit accept approve, accept:")
  expect migration.place(events("submit accept reject")) == :refused(TranslatedRefusal {
    at: 2,
    old_event: "reject",
    new_state: "legal",
    new_event: "reject",
  })
}

test "a history stays in old events" {
  refusal = Refusal { at: 0, state: "draft", event: "send" }
  expect renamed_submit().place(["send"]) fails :impossible_history(refusal)
  expect renamed_submit().translate(["send"]) fails :impossible_history(refusal)
}

test "a recorded state is an old one" {
  migration = dropped_triage()
  expect migration.place(["submit"], "triage") == :placed("manager")
  expect migration.place(["submit"], "manager") fails :history_ends_elsewhere("triage")
  expect migration.translate(["submit"], "manager") fails :history_ends_elsewhere("triage")
}

test "a refusal names the new event if that's another" {
  refusal = TranslatedRefusal { at: 2, old_event: "pay", new_state: "legal", new_event: "clear" }
  expect "{refusal}" == `"pay" (event 3) needs "clear", which isn't allowed in "legal"`
  expect "{TranslatedRefusal { ..refusal, new_event: "pay" }}"
    == `"pay" (event 3) isn't allowed in "legal"`
}

// One process is revised twice in a row.
fn first_revision() -> TranslatedMigration {
  TranslatedMigration(
    machine_of("draft submit triage, triage accept review, review approve paid"),
    machine_of("open send manager, manager approve done"),
    rules_of("submit: send, accept:"),
  )
}

fn second_revision() -> TranslatedMigration {
  TranslatedMigration(
    first_revision().new_machine,
    machine_of("new file legal, legal sign boss, boss approve end"),
    rules_of("send: file sign"),
  )
}

test "a stored translation is the case's history at the next revision" {
  check(first_revision(), "submit accept", "send", "manager")
  check(second_revision(), "send", "file sign", "boss")
}

test "a case that's placed by recent events has no translation to store" {
  first = first_revision()
  refusal = Refusal { at: 0, state: "draft", event: "accept" }
  expect first.place_by_recent(["accept"], "review") == :placed("manager")
  expect first.translate(["accept"]) fails :impossible_history(refusal)

  second = second_revision()
  expect second.place_by_recent(["accept"], "manager") fails ImpossibleRecord {
    old_state: "manager",
  }

  expect second.place_by_recent([], "manager") == :placed("boss")
}
