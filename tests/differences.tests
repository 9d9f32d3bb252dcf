// What `differences` and `has_same_behavior` say, without rules and then with them.
import migrate { Difference, Machine, Migration, Transition, TranslatedMigration, Version }
import ./support/samples {
  approvals, dropped_triage, events, inserted_legal, machine_of, merged_sizes, renamed_submit,
  rules_of, swapped,
}

test "what only the old machine allows is reported, with where it happens" {
  expect approvals().differences(:old_machine) == [
    Difference {
      events: events("small reject appeal"),
      old_state: "rejected",
      new_state: "closed",
    },
  ]
}

test "what only the new machine allows is reported" {
  expect approvals().differences(:new_machine)
    == [Difference { events: ["discard"], old_state: "draft", new_state: "open" }]
}

test "the shortest come first, whatever the order of the transitions, and a limit keeps those" {
  migration = Migration(
    machine_of("a slow b, b slow c, c end d, a fast c, a quit d, b back a"),
    machine_of("a slow b, b slow c, a fast c"),
  )

  all = migration.differences(:old_machine)
  expect all.map(difference => difference.events.join(" ")) == ["quit", "slow back", "fast end"]
  limit = each(0..5)
  expect migration.differences(:old_machine, limit) == all.first_items(limit)
}

test "one old state can differ in more than one way, by its history" {
  migration = Migration(machine_of("s x m, s y m, m go e"), machine_of("s x p, s y q"))
  expect migration.differences(:old_machine).map(difference => difference.new_state) == ["p", "q"]
}

test "a difference may take several rounds of a loop to show" {
  migration = Migration(machine_of("a retry a"), machine_of("x retry y, y retry z"))
  expect migration.differences(:old_machine)[0].events == events("retry retry retry")
}

test "renaming states isn't a change, even if they swap names" {
  migration =
    Migration(machine_of("a go b, b back a, b end c"), machine_of("b go a, a end z, a back b"))
  expect migration.has_same_behavior()
  expect migration.differences(each(:old_machine, :new_machine)) == []
  expect migration.mapping("a") == :one("b") and migration.mapping("b") == :one("a")
}

test "unrolling a loop, or changing what can't be reached, isn't a change" {
  expect Migration(machine_of("a tick a, lost go a"), machine_of("x tick y, y tick x"))
    .has_same_behavior()
}

test "adding or removing an event is a change, though the names stay" {
  less = machine_of("a go b")
  more = machine_of("a go b, b go c")
  expect not Migration(less, more).has_same_behavior()
  expect not Migration(more, less).has_same_behavior()
}

test "swapping two endings is a change only once one of them allows something" {
  before = "review approve approved, review reject rejected"
  after = "review approve rejected, review reject approved"
  bare = Migration(machine_of(before), machine_of(after))
  expect bare.has_same_behavior() and bare.mapping("approved") == :one("rejected")

  pay = ", approved pay paid"
  paying = Migration(machine_of(before + pay), machine_of(after + pay))
  expect paying.differences(:old_machine).map(loss => loss.events) == [events("approve pay")]
  expect paying.differences(:new_machine).map(gain => gain.events) == [events("reject pay")]
}

test "a wrong start that a transition leaves hides the differences before it" {
  approve = Transition("review", "approve", "paid")
  migration = Migration(
    Machine("review", [Transition("draft", "submit", "review"), approve]),
    Machine("review", [Transition("draft", "send", "review"), approve]),
  )

  expect migration.has_same_behavior() and migration.mapping("draft") == :unreachable
}

test "a new machine with no transitions loses the first event, and matches only the start" {
  migration = Migration(machine_of("draft submit review"), Machine("open", []))
  expect migration.differences(:old_machine)
    == [Difference { events: ["submit"], old_state: "draft", new_state: "open" }]
  expect migration.differences(:new_machine) == []
  expect migration.mapping("draft") == :one("open") and migration.mapping("review") == :no_match
}

// Among equally short sequences, the order of the transitions decides, and names never do.

fn sequences(migration: Migration, allowed_by: Version) -> List<Text> {
  migration.differences(allowed_by).map(difference => difference.events.join(" "))
}

test "last events follow the list of the machine that allows them" {
  migration = Migration(machine_of("s m s, s z s, s a s"), machine_of("s n s, s b s, s y s"))
  expect sequences(migration, :old_machine) == ["m", "z", "a"]
  expect sequences(migration, :new_machine) == ["n", "b", "y"]
}

test "a repeated transition keeps its first place" {
  migration = Migration(machine_of("s m s, s z s, s m s"), machine_of("s go s"))
  expect sequences(migration, :old_machine) == ["m", "z"]
}

test "histories follow the old machine's list, even on the way to what only the new one allows" {
  migration = Migration(
    machine_of("s m t, s z t, s a t"),
    machine_of("s a p, s z q, s m r, p go s, q go s, r go s"),
  )

  expect sequences(migration, :new_machine) == ["m go", "z go", "a go"]
  expect migration.mapping("t") == :depends_on_history(["r", "q", "p"])
}

test "between two ways to one place, the first event at which they differ decides" {
  migration = Migration(
    machine_of("s z q, s a p, p b t, q y t, t end s"),
    machine_of("s a p, p b t, s z q, q y t"),
  )

  expect sequences(migration, :old_machine) == ["z y end"]
  expect migration.example_history("t", "t") == events("z y")
}

// The rest have rules.

// Writes each as "history (old state, new state) step".
fn listed(migration: TranslatedMigration, allowed_by: Version, limit: Size? = none) -> List<Text> {
  migration.differences(allowed_by, limit).map(found => {
    "{found.history.join(" ")} ({found.old_state}, {found.new_state}) {found.step.join(" ")}"
  })
}

fn check(migration: TranslatedMigration, losses: [Text], gains: [Text]) {
  expect listed(migration, :old_machine) == losses
  expect listed(migration, :new_machine) == gains
  expect migration.has_same_behavior() == (losses.is_empty() and gains.is_empty())
}

test "renaming an event isn't a change" { check(renamed_submit(), [], []) }

test "swapping events, with an exception, isn't a change" { check(swapped(each(0..6)), [], []) }

test "what the old machine could do after a dropped event isn't a gain" {
  check(dropped_triage(), [], ["submit accept (manager, manager) withdraw"])
}

test "departing from a step that's counted as done is a gain" {
  rules = each("approve: approve sign", "approve: approve sign, approve: approve sign")
  check(inserted_legal(rules), [], ["submit accept (manager, manager) approve veto"])
}

test "departing from a step that's still to do is a gain" {
  migration = inserted_legal("clear: sign clear, reject in finance: sign reject")
  check(migration, [], ["submit accept approve (finance, legal) veto"])
}

test "an event whose translation is refused partway is a loss, and what's allowed instead a gain" {
  migration = inserted_legal("approve: approve clear")
  gains: List<Text> = [
    "submit accept (manager, manager) approve sign",
    "submit accept (manager, manager) approve veto",
  ]

  check(migration, ["submit accept (manager, manager) approve"], gains)
  expect listed(migration, :new_machine, limit: 1) == gains[..1]
}

test "merging events gains each state what the other allowed" {
  check(merged_sizes(), [], ["small (quick, review) audit", "large (full, review) approve"])
}

test "a pair's shorter runs come first, and ties follow the new machine's list" {
  migration = TranslatedMigration(
    machine_of("s x t, s y t"),
    machine_of("p b r, p a q, q z e, q m n, q c e, n o e, n k e, r w e, r c e, p j e"),
    rules_of("x: a m k, y: b c"),
  )

  expect migration.differences(:new_machine).map(gain => gain.step.join(" "))
    == ["j", "b w", "a z", "a c", "a m o"]
}

test "a run isn't a gain if it departs from one translation by way of others" {
  migration = TranslatedMigration(
    machine_of("s x t, s y u, u skip v, v c t"),
    machine_of("p a q, q b e, q c e"),
    rules_of("x: a b, y: a, skip:"),
  )

  check(migration, [], ["y (u, q) b", "y skip (v, q) b"])
}

test "an event that's kept in the new machine is a gain once its rule says something else" {
  migration = TranslatedMigration(machine_of("s a t"), machine_of("p a q, p b q"), rules_of("a: b"))
  check(migration, [], [" (s, p) a"])
}

test "a dropped screen with no way back gains what the other screens offer" {
  screens = "top pick0 left, top pick1 right, left file0 filed, left back top, right file1 filed"
  flat = machine_of("open file0 filed, open file1 filed")
  rules = rules_of("back:, pick0:, pick1:")
  check(TranslatedMigration(machine_of(screens), flat, rules), [], ["pick1 (right, open) file0"])
  check(TranslatedMigration(machine_of(screens + ", right back top"), flat, rules), [], [])
}
