import migrate { TranslatedMigration }
import ./samples {
  dropped_triage, events, inserted_legal, machine_of, merged_sizes, renamed_submit, rules_of,
}

test "each state keeps its name if an event is renamed, or an inserted one is counted as done" {
  migrations = [
    renamed_submit(),
    inserted_legal("approve: approve sign"),
    inserted_legal("approve: approve sign, approve: approve sign"),
  ]

  for migration in migrations {
    for state in migration.old_machine.states() { expect migration.mapping(state) == :one(state) }
  }
}

test "the states on both sides of a dropped event have the same match" {
  expect dropped_triage().mapping(each("triage", "manager")) == :one("manager")
}

test "a case waits at an inserted step that's still to do" {
  migration = inserted_legal("clear: sign clear, reject in finance: sign reject")
  for state in migration.old_machine.states() {
    expect migration.mapping(state) == :one(if state == "finance" { "legal" } else { state })
  }
}

test "what lies beyond a translation that's refused partway has no match by that way" {
  migration = inserted_legal("approve: approve clear")
  expect migration.mapping("finance") == :no_match and migration.mapping("paid") == :no_match
  expect migration.mapping("closed") == :depends_on_history(["closed", none])
  expect migration.example_history("closed", none) == events("submit accept approve reject")
}

test "merged events lead to the same match" {
  expect merged_sizes().mapping(each("quick", "full")) == :one("review")
}

// README.md warns of the next two, and says what to do instead.
test "dropping the event that closed a case reopens it, and giving it no rule doesn't" {
  before = machine_of("draft submit review, review approve paid, review withdraw withdrawn")
  after = machine_of("open submit manager, manager approve done")
  dropped = TranslatedMigration(before, after, rules_of("withdraw:"))
  expect dropped.mapping("withdrawn") == :one("manager")

  kept = TranslatedMigration(before, after, [])
  expect kept.mapping("withdrawn") == :no_match
  expect kept.differences(:old_machine).map(loss => (loss.history, loss.step))
    == [(events("submit"), events("withdraw"))]
}

test "dropping a hold lifts it with no change in behavior, and giving it no rule doesn't" {
  before = machine_of(
    "draft submit review, review approve paid, review freeze frozen, frozen release review"
  )

  after = machine_of("open submit manager, manager approve done")
  dropped = TranslatedMigration(before, after, rules_of("freeze:, release:"))
  expect dropped.mapping("frozen") == :one("manager") and dropped.has_same_behavior()

  kept = TranslatedMigration(before, after, [])
  expect kept.mapping("frozen") == :no_match
  expect kept.place(events("submit freeze release")) is :refused(_)
}

test "a hold is kept if its events stand for ones that hold a case in the new machine" {
  migration = TranslatedMigration(
    machine_of("review approve paid, review freeze frozen, frozen release review"),
    machine_of("manager approve done, manager hold held, held resume manager"),
    rules_of("freeze: hold, release: resume"),
  )

  expect migration.has_same_behavior() and migration.mapping("frozen") == :one("held")
  expect migration.place(events("freeze release")) == :placed("manager")
}

test "an example is shortest in old events, however many new ones they stand for" {
  migration = TranslatedMigration(
    machine_of("a skip b, b skip c, a jump c"),
    machine_of("s tick s"),
    rules_of("skip:, jump: tick tick tick"),
  )

  expect migration.example_history("c", "s") == ["jump"]
}
