import migrate { TranslatedMigration, Version }
import ./samples {
  dropped_triage, inserted_legal, machine_of, merged_sizes, renamed_submit, rules_of, swapped,
}

// Writes each as "history (old state, new state) step".
fn listed(migration: TranslatedMigration, allowed_by: Version, limit: Size? = none) -> List<Text> {
  migration.differences(allowed_by, limit).map(found => {
    "{found.history.join(" ")} ({found.old_state}, {found.new_state}) {found.step.join(" ")}"
  })
}

fn check(migration: TranslatedMigration, losses: [Text], gains: [Text]) {
  expect listed(migration, :old_machine) == losses
  expect listed(migration, :new_machine) == gains
  expect migration.has_same_behavior() == (losses.is_empty() and gains.is_empty())
}

test "renaming an event isn't a change" { check(renamed_submit(), [], []) }

test "swapping events, with an exception, isn't a change" { check(swapped(each(0..6)), [], []) }

test "what the old machine could do after a dropped event isn't a gain" {
  check(dropped_triage(), [], ["submit accept (manager, manager) withdraw"])
}

test "departing from a step that's counted as done is a gain" {
  rules = each("approve: approve sign", "approve: approve sign, approve: approve sign")
  check(inserted_legal(rules), [], ["submit accept (manager, manager) approve veto"])
}

test "departing from a step that's still to do is a gain" {
  migration = inserted_legal("clear: sign clear, reject in finance: sign reject")
  check(migration, [], ["submit accept approve (finance, legal) veto"])
}

test "an event whose translation is refused partway is a loss, and what's allowed instead a gain" {
  migration = inserted_legal("approve: approve clear")
  gains: List<Text> = [
    "submit accept (manager, manager) approve sign",
    "submit accept (manager, manager) approve veto",
  ]

  check(migration, ["submit accept (manager, manager) approve"], gains)
  expect listed(migration, :new_machine, limit: 1) == gains[..1]
}

test "merging events gains each state what the other allowed" {
  check(merged_sizes(), [], ["small (quick, review) audit", "large (full, review) approve"])
}

test "a pair's shorter runs come first, and ties follow the new machine's list" {
  migration = TranslatedMigration(
    machine_of("s x t, s y t"),
    machine_of("p b r, p a q, q z e, q m n, q c e, n o e, n k e, r w e, r c e, p j e"),
    rules_of("x: a m k, y: b c"),
  )

  expect migration.differences(:new_machine).map(gain => gain.step.join(" "))
    == ["j", "b w", "a z", "a c", "a m o"]
}

test "a run isn't a gain if it departs from one translation by way of others" {
  migration = TranslatedMigration(
    machine_of("s x t, s y u, u skip v, v c t"),
    machine_of("p a q, q b e, q c e"),
    rules_of("x: a b, y: a, skip:"),
  )

  check(migration, [], ["y (u, q) b", "y skip (v, q) b"])
}

test "an event that's kept in the new machine is a gain once its rule says something else" {
  migration = TranslatedMigration(machine_of("s a t"), machine_of("p a q, p b q"), rules_of("a: b"))
  check(migration, [], [" (s, p) a"])
}

test "a dropped screen with no way back gains what the other screens offer" {
  screens = "top pick0 left, top pick1 right, left file0 filed, left back top, right file1 filed"
  flat = machine_of("open file0 filed, open file1 filed")
  rules = rules_of("back:, pick0:, pick1:")
  check(TranslatedMigration(machine_of(screens), flat, rules), [], ["pick1 (right, open) file0"])
  check(TranslatedMigration(machine_of(screens + ", right back top"), flat, rules), [], [])
}
