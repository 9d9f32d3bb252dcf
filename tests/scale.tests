// Sizes that generated tests don't reach.
import migrate { Machine, Migration, Rule, Transition, TranslatedMigration, Version }

fn chain(length: Size) -> List<Transition> {
  List.filled_by(length, i => Transition("s{i}", "tick", "s{i + 1}"))
}

fn ring(length: Size) -> Machine {
  Machine("s0", chain(length - 1) + [Transition("s{length - 1}", "tick", "s0")])
}

fn ticks(count: Size) -> List<Text> { List.filled(count, Text("tick")) }

test "a change at the end of a long process is found" {
  migration = Migration(Machine("s0", chain(20_000)), Machine("s0", chain(19_999)))
  expect migration.differences(:old_machine).map(difference => difference.events) == [ticks(20_000)]
  expect migration.mapping("s19999") == :one("s19999") and migration.mapping("s20000") == :no_match
}

// The old machine can be canceled at every step, and the new one never.
fn without_canceling(length: Size) -> Migration {
  cancels = List.filled_by(length, i => Transition("s{i}", "cancel", "canceled"))
  Migration(Machine("s0", chain(length) + cancels), Machine("s0", chain(length)))
}

test "with no limit, every difference is listed" {
  expect without_canceling(1_500).differences(:old_machine).size == 1_500
}

// Spelling out all of these differences would take over a billion events.
test "a limit keeps a long process that differs at every step cheap" {
  migration = without_canceling(50_000)
  expect not migration.has_same_behavior()
  expect migration.differences(:old_machine, limit: 2)
      .map(difference => difference.events.join(" "))
    == ["cancel", "tick cancel"]
}

test "loops of coprime lengths pair every old state with every new one" {
  migration = Migration(ring(100), ring(101))
  expect migration.has_same_behavior()
  expect migration.mapping("s7") is :depends_on_history(outcomes) and outcomes.size == 101
  expect migration.example_history("s99", "s100") == ticks(100 * 101 - 1)
}

test "thousands of cases are placed" {
  migration = Migration(ring(10), ring(7))
  for i in 0..5_000 {
    age = i % 200
    expect migration.place(ticks(age), "s{age % 10}") == :placed("s{age % 7}")
  }
}

// Events that a state allows without moving on.
fn notes(state: Str, count: Size) -> List<Transition> {
  List.filled_by(count, i => Transition(state, "note{i}", state))
}

// There are 5,001 pairs of states, and five million places where the machines part ways. It asks
// many times, so that finding all of those would run a test out of time and not out of memory.
test "a limit keeps a revision that allows many new events at every step cheap" {
  free_form = Machine("open", notes("open", 1_000) + [Transition("open", "tick", "open")])
  migration = Migration(Machine("s0", chain(5_000)), free_form)
  for _ in 0..1_000 {
    expect migration.differences(:new_machine, limit: 1).map(difference => difference.events)
      == [["note0"]]
  }
}

// A ring with many more events in each state.
fn wide_ring(length: Size) -> Machine {
  extra = List.filled_by(length, i => notes("s{i}", 1_000)).flat_map(list => list)
  Machine("s0", extra + chain(length - 1) + [Transition("s{length - 1}", "tick", "s0")])
}

// Either machine may be the wide one, and the pairs may come from one ring's length or from both.
// There are some two million places where they part ways, which is too many to find each time.
test "no call with a short answer pays for all the places where the machines part ways" {
  (wide_length, plain_length) = each((1, 2_000), (43, 47))
  wide = wide_ring(wide_length)
  plain = ring(plain_length)
  allowed_by = each(Version.all)
  migration = match allowed_by {
    :old_machine => Migration(wide, plain)
    :new_machine => Migration(plain, wide)
  }

  for round in 0..500 {
    limit = round % 10
    expect migration.differences(allowed_by, limit).map(difference => difference.events.join(" "))
      == List.filled_by(limit, i => "note{i}")
    expect not migration.has_same_behavior()
    expect migration.mapping("s0") is :one(_) | :depends_on_history(_)
    expect migration.example_history("s0", "s0") == ticks(0)
    expect migration.place([], "s0") == :placed("s0")
  }
}

// Searching the rest of the chain from each of its states would take over a billion steps.
test "a long chain of dropped events is looked past once" {
  migration = TranslatedMigration(
    Machine("s0", chain(50_000) + [Transition("s50000", "pay", "paid")]),
    Machine("open", [Transition("open", "pay", "paid")]),
    [Rule("tick", [])],
  )

  expect migration.has_same_behavior()
  expect migration.place(ticks(50_000)) == :placed("open")
}

// Comparing each new event with each old one would take over a billion steps.
test "renaming every event of a state that has many is cheap" {
  old_notes = notes("s", 50_000)
  migration = TranslatedMigration(
    Machine("s", old_notes),
    Machine("s", old_notes.map(note => Transition("s", "new_{note.event}", "s"))),
    old_notes.map(note => Rule(note.event, ["new_{note.event}"])),
  )

  expect migration.has_same_behavior()
}

test "a limit keeps a long process with a gain at every step cheap" {
  migration = TranslatedMigration(
    Machine("s0", chain(50_000)),
    Machine("a", [Transition("a", "tick", "b"), Transition("b", "tock", "a")] + notes("b", 1_000)),
    [Rule("tick", ["tick", "tock"])],
  )

  expect migration.differences(:new_machine, limit: 2).map(gain => gain.step.join(" "))
    == ["tick note0", "tick note1"]
}

// Replaying the events from every old state would take over a billion steps.
test "a long run of recent events is only followed from where it could have begun" {
  migration = Migration(ring(50_000), ring(2))
  expect migration.place_by_recent(ticks(50_000), "s7") == :placed("s1")
}

// Replaying the rest of the events for each of the 50,000 pairs would too.
test "archives that come to the same thing are followed once" {
  reset = Transition("s0", "reset", "s0")
  resets = List.filled_by(50_001, i => Transition("s{i}", "reset", "s0"))
  migration = Migration(
    Machine("s0", [Transition("s0", "tick", "s0"), reset]),
    Machine("s0", chain(50_000) + resets),
  )

  // The archive may hold more ticks than the new machine allows.
  expect migration.place_by_recent([reset.event] + ticks(50_000), "s0") == :undecided(["s50000"])
}

test "thousands of cases are placed by their recent events" {
  migration = Migration(ring(1_000), ring(10))
  for i in 0..5_000 {
    expect migration.place_by_recent(ticks(i % 7), "s{i % 1_000}") == :placed("s{i % 10}")
  }
}
