import migrate { Difference, Migration }
import ./samples { approvals, events, machine_of }

test "what only the old machine allows is reported, with where it happens" {
  expect approvals().differences(:old_machine) == [
    Difference {
      events: events("small reject appeal"),
      old_state: "rejected",
      new_state: "closed",
    },
  ]
}

test "what only the new machine allows is reported" {
  expect approvals().differences(:new_machine)
    == [Difference { events: ["discard"], old_state: "draft", new_state: "open" }]
}

test "the shortest come first, whatever the order of the transitions, and a limit keeps those" {
  migration = Migration(
    machine_of("a slow b, b slow c, c end d, a fast c, a quit d, b back a"),
    machine_of("a slow b, b slow c, a fast c"),
  )

  all = migration.differences(:old_machine)
  expect all.map(difference => difference.events.join(" ")) == ["quit", "slow back", "fast end"]
  limit = each(0..5)
  expect migration.differences(:old_machine, limit) == all.first_items(limit)
}

test "one old state can differ in more than one way, by its history" {
  migration = Migration(machine_of("s x m, s y m, m go e"), machine_of("s x p, s y q"))
  expect migration.differences(:old_machine).map(difference => difference.new_state) == ["p", "q"]
}

test "a difference may take several rounds of a loop to show" {
  migration = Migration(machine_of("a retry a"), machine_of("x retry y, y retry z"))
  expect migration.differences(:old_machine)[0].events == events("retry retry retry")
}

test "renaming states isn't a change, even if they swap names" {
  migration =
    Migration(machine_of("a go b, b back a, b end c"), machine_of("b go a, a end z, a back b"))
  expect migration.has_same_behavior()
  expect migration.differences(each(:old_machine, :new_machine)) == []
  expect migration.mapping("a") == :one("b") and migration.mapping("b") == :one("a")
}

test "unrolling a loop, or changing what can't be reached, isn't a change" {
  expect Migration(machine_of("a tick a, lost go a"), machine_of("x tick y, y tick x"))
    .has_same_behavior()
}

test "adding or removing an event is a change, though the names stay" {
  less = machine_of("a go b")
  more = machine_of("a go b, b go c")
  expect not Migration(less, more).has_same_behavior()
  expect not Migration(more, less).has_same_behavior()
}
