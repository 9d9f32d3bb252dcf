// What `mapping` and then `example_history` say, each without rules and then with them.
import migrate { Migration, TranslatedMigration, UnknownState }
import ./support/samples {
  approvals, dropped_triage, events, inserted_legal, machine_of, merged_sizes, renamed_submit,
  rules_of,
}

test "a state has one match if all of its histories agree" {
  expect approvals().mapping("draft") == :one("open")
}

test "states that were merged have the same match" {
  migration = Migration(machine_of("s left a, s right b"), machine_of("s left m, s right m"))
  expect migration.mapping("a") == :one("m") and migration.mapping("b") == :one("m")
}

test "a state that was split depends on history" {
  expect approvals().mapping("review") == :depends_on_history(["manager", "director"])
}

test "a state depends on history if only some ways of reaching it are refused" {
  expect approvals().mapping("paid") == :depends_on_history(["done", none])
}

test "even the start depends on history if a loop leads back to it" {
  migration = Migration(machine_of("a again a"), machine_of("x again y"))
  expect migration.mapping("a") == :depends_on_history(["x", "y", none])
}

test "a state has no match if all of its histories are refused, whatever it's called" {
  expect approvals().mapping("appealed") == :no_match
  expect Migration(machine_of("a go b"), machine_of("a run b")).mapping("b") == :no_match
}

test "a state that no history reaches isn't given a match" {
  expect approvals().mapping("archived") == :unreachable
}

test "a name that isn't an old state is an error" {
  expect approvals().mapping("open") fails UnknownState { name: "open" }
  expect "{UnknownState { name: "open" }}" == `the old machine has no state "open"`
}

test "each state keeps its name if an event is renamed, or an inserted one is counted as done" {
  migrations = [
    renamed_submit(),
    inserted_legal("approve: approve sign"),
    inserted_legal("approve: approve sign, approve: approve sign"),
  ]

  for migration in migrations {
    for state in migration.old_machine.states() { expect migration.mapping(state) == :one(state) }
  }
}

test "the states on both sides of a dropped event have the same match" {
  expect dropped_triage().mapping(each("triage", "manager")) == :one("manager")
}

test "a case waits at an inserted step that's still to do" {
  migration = inserted_legal("clear: sign clear, reject in finance: sign reject")
  for state in migration.old_machine.states() {
    expect migration.mapping(state) == :one(if state == "finance" { "legal" } else { state })
  }
}

test "what lies beyond a translation that's refused partway has no match by that way" {
  migration = inserted_legal("approve: approve clear")
  expect migration.mapping("finance") == :no_match and migration.mapping("paid") == :no_match
  expect migration.mapping("closed") == :depends_on_history(["closed", none])
  expect migration.example_history("closed", none) == events("submit accept approve reject")
}

test "merged events lead to the same match" {
  expect merged_sizes().mapping(each("quick", "full")) == :one("review")
}

// README.md warns of the next two, and says what to do instead.
test "dropping the event that closed a case reopens it, and giving it no rule doesn't" {
  before = machine_of("draft submit review, review approve paid, review withdraw withdrawn")
  after = machine_of("open submit manager, manager approve done")
  dropped = TranslatedMigration(before, after, rules_of("withdraw:"))
  expect dropped.mapping("withdrawn") == :one("manager")

  kept = TranslatedMigration(before, after, [])
  expect kept.mapping("withdrawn") == :no_match
  expect kept.differences(:old_machine).map(loss => (loss.history, loss.step))
    == [(events("submit"), events("withdraw"))]
}

test "dropping a hold lifts it with no change in behavior, and giving it no rule doesn't" {
  before = machine_of(
    "draft submit review, review approve paid, review freeze frozen, frozen release review"
  )

  after = machine_of("open submit manager, manager approve done")
  dropped = TranslatedMigration(before, after, rules_of("freeze:, release:"))
  expect dropped.mapping("frozen") == :one("manager") and dropped.has_same_behavior()

  kept = TranslatedMigration(before, after, [])
  expect kept.mapping("frozen") == :no_match
  expect kept.place(events("submit freeze release")) is :refused(_)
}

test "a hold is kept if its events stand for ones that hold a case in the new machine" {
  migration = TranslatedMigration(
    machine_of("review approve paid, review freeze frozen, frozen release review"),
    machine_of("manager approve done, manager hold held, held resume manager"),
    rules_of("freeze: hold, release: resume"),
  )

  expect migration.has_same_behavior() and migration.mapping("frozen") == :one("held")
  expect migration.place(events("freeze release")) == :placed("manager")
}

test "an example is a shortest history that leads to both states" {
  migration = approvals()
  expect migration.example_history("draft", "open") == events("")
  expect migration.example_history("review", "director") == events("large")
  expect migration.example_history("paid", "done") == events("small approve")
}

test "the search carries on after the new machine has refused an event" {
  expect approvals().example_history("paid", none) == events("small reject appeal approve")
}

test "there's no example for states that no history leads to" {
  migration = approvals()
  expect migration.example_history("draft", "done") is none
  expect migration.example_history("review", none) is none
  expect migration.example_history("archived", none) is none
  expect migration.example_history("misspelled", "open") is none
  expect migration.example_history("paid", "misspelled") is none
}

test "an example may go around a loop several times" {
  migration =
    Migration(machine_of("a tick b, b tick a"), machine_of("x tick y, y tick z, z tick x"))
  expect migration.example_history("b", "z") == events("tick tick tick tick tick")
}

test "an example is shortest in old events, however many new ones they stand for" {
  migration = TranslatedMigration(
    machine_of("a skip b, b skip c, a jump c"),
    machine_of("s tick s"),
    rules_of("skip:, jump: tick tick tick"),
  )

  expect migration.example_history("c", "s") == ["jump"]
}
