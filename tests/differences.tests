import migrate { Difference, Machine, Migration, Transition }
import ./samples { approvals, events, machine_of }

test "what only the old machine allows is reported, with where it happens" {
  expect approvals().differences(:old_machine) == [
    Difference {
      events: events("small reject appeal"),
      old_state: "rejected",
      new_state: "closed",
    },
  ]
}

test "what only the new machine allows is reported" {
  expect approvals().differences(:new_machine)
    == [Difference { events: ["discard"], old_state: "draft", new_state: "open" }]
}

test "the shortest come first, whatever the order of the transitions, and a limit keeps those" {
  migration = Migration(
    machine_of("a slow b, b slow c, c end d, a fast c, a quit d, b back a"),
    machine_of("a slow b, b slow c, a fast c"),
  )

  all = migration.differences(:old_machine)
  expect all.map(difference => difference.events.join(" ")) == ["quit", "slow back", "fast end"]
  limit = each(0..5)
  expect migration.differences(:old_machine, limit) == all.first_items(limit)
}

test "one old state can differ in more than one way, by its history" {
  migration = Migration(machine_of("s x m, s y m, m go e"), machine_of("s x p, s y q"))
  expect migration.differences(:old_machine).map(difference => difference.new_state) == ["p", "q"]
}

test "a difference may take several rounds of a loop to show" {
  migration = Migration(machine_of("a retry a"), machine_of("x retry y, y retry z"))
  expect migration.differences(:old_machine)[0].events == events("retry retry retry")
}

test "renaming states isn't a change, even if they swap names" {
  migration =
    Migration(machine_of("a go b, b back a, b end c"), machine_of("b go a, a end z, a back b"))
  expect migration.has_same_behavior()
  expect migration.differences(each(:old_machine, :new_machine)) == []
  expect migration.mapping("a") == :one("b") and migration.mapping("b") == :one("a")
}

test "unrolling a loop, or changing what can't be reached, isn't a change" {
  expect Migration(machine_of("a tick a, lost go a"), machine_of("x tick y, y tick x"))
    .has_same_behavior()
}

test "adding or removing an event is a change, though the names stay" {
  less = machine_of("a go b")
  more = machine_of("a go b, b go c")
  expect not Migration(less, more).has_same_behavior()
  expect not Migration(more, less).has_same_behavior()
}

test "swapping two endings is a change only once one of them allows something" {
  before = "review approve approved, review reject rejected"
  after = "review approve rejected, review reject approved"
  bare = Migration(machine_of(before), machine_of(after))
  expect bare.has_same_behavior() and bare.mapping("approved") == :one("rejected")

  pay = ", approved pay paid"
  paying = Migration(machine_of(before + pay), machine_of(after + pay))
  expect paying.differences(:old_machine).map(loss => loss.events) == [events("approve pay")]
  expect paying.differences(:new_machine).map(gain => gain.events) == [events("reject pay")]
}

test "a wrong start that a transition leaves hides the differences before it" {
  approve = Transition("review", "approve", "paid")
  migration = Migration(
    Machine("review", [Transition("draft", "submit", "review"), approve]),
    Machine("review", [Transition("draft", "send", "review"), approve]),
  )

  expect migration.has_same_behavior() and migration.mapping("draft") == :unreachable
}

test "a new machine with no transitions loses the first event, and matches only the start" {
  migration = Migration(machine_of("draft submit review"), Machine("open", []))
  expect migration.differences(:old_machine)
    == [Difference { events: ["submit"], old_state: "draft", new_state: "open" }]
  expect migration.differences(:new_machine) == []
  expect migration.mapping("draft") == :one("open") and migration.mapping("review") == :no_match
}
