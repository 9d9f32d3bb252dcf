import migrate { Migration }
import ./samples { approvals, events, machine_of }

test "an example is a shortest history that leads to both states" {
  migration = approvals()
  expect migration.example_history("draft", "open") == events("")
  expect migration.example_history("review", "director") == events("large")
  expect migration.example_history("paid", "done") == events("small approve")
}

test "the search carries on after the new machine has refused an event" {
  expect approvals().example_history("paid", none) == events("small reject appeal approve")
}

test "there's no example for states that no history leads to" {
  migration = approvals()
  expect migration.example_history("draft", "done") is none
  expect migration.example_history("review", none) is none
  expect migration.example_history("archived", none) is none
  expect migration.example_history("misspelled", "open") is none
  expect migration.example_history("paid", "misspelled") is none
}

test "an example may go around a loop several times" {
  migration =
    Migration(machine_of("a tick b, b tick a"), machine_of("x tick y, y tick z, z tick x"))
  expect migration.example_history("b", "z") == events("tick tick tick tick tick")
}
