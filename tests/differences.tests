import migrate { Difference, Migration }
import ./samples { approvals, events, machine_of }

test "what only the old machine allows is reported, with where it happens" {
  expect approvals().differences(:old_machine) == [
    Difference {
      events: events("small reject appeal"),
      old_state: "rejected",
      new_state: "closed",
    },
  ]
}

test "what only the new machine allows is reported" {
  expect approvals().differences(:new_machine)
    == [Difference { events: ["discard"], old_state: "draft", new_state: "open" }]
}

test "the shortest come first, whatever the order of the transitions, and a limit keeps those" {
  migration = Migration(
    machine_of("a slow b, b slow c, c end d, a fast c, a quit d, b back a"),
    machine_of("a slow b, b slow c, a fast c"),
  )

  all = migration.differences(:old_machine)
  expect all.map(difference => difference.events.join(" ")) == ["quit", "slow back", "fast end"]
  limit = each(0..5)
  expect migration.differences(:old_machine, limit) == all.first_items(limit)
}

test "one old state can differ in more than one way, by its history" {
  migration = Migration(machine_of("s x m, s y m, m go e"), machine_of("s x p, s y q"))
  expect migration.differences(:old_machine).map(difference => difference.new_state) == ["p", "q"]
}

test "a difference may take several rounds of a loop to show" {
  migration = Migration(machine_of("a retry a"), machine_of("x retry y, y retry z"))
  expect migration.differences(:old_machine)[0].events == events("retry retry retry")
}
