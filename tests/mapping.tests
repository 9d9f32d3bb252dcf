import migrate { Migration, UnknownState }
import ./samples { approvals, machine_of }

test "a state has one match if all of its histories agree" {
  expect approvals().mapping("draft") == :one("open")
}

test "states that were merged have the same match" {
  migration = Migration(machine_of("s left a, s right b"), machine_of("s left m, s right m"))
  expect migration.mapping("a") == :one("m") and migration.mapping("b") == :one("m")
}

test "a state that was split depends on history" {
  expect approvals().mapping("review") == :depends_on_history(["manager", "director"])
}

test "a state depends on history if only some ways of reaching it are refused" {
  expect approvals().mapping("paid") == :depends_on_history(["done", none])
}

test "even the start depends on history if a loop leads back to it" {
  migration = Migration(machine_of("a again a"), machine_of("x again y"))
  expect migration.mapping("a") == :depends_on_history(["x", "y", none])
}

test "a state has no match if all of its histories are refused, whatever it's called" {
  expect approvals().mapping("appealed") == :no_match
  expect Migration(machine_of("a go b"), machine_of("a run b")).mapping("b") == :no_match
}

test "a state that no history reaches isn't given a match" {
  expect approvals().mapping("archived") == :unreachable
}

test "a name that isn't an old state is an error" {
  expect approvals().mapping("open") fails UnknownState { name: "open" }
  expect "{UnknownState { name: "open" }}" == `the old machine has no state "open"`
}
