// Sizes that generated tests don't reach.
import migrate { Machine, Migration, Rule, Transition, TranslatedMigration, Version }
import ./support/large {
  Revision, chain, chain_then_pay, checklist, counters, flattened, joined, menu, notes, pages, ring,
}

fn ticks(count: Size) -> List<Text> { List.filled(count, Text("tick")) }

test "a change at the end of a long process is found" {
  migration = Migration(Machine("s0", chain(20_000)), Machine("s0", chain(19_999)))
  expect migration.differences(:old_machine).map(difference => difference.events) == [ticks(20_000)]
  expect migration.mapping("s19999") == :one("s19999") and migration.mapping("s20000") == :no_match
}

// The old machine can be canceled at every step, and the new one never.
fn without_canceling(length: Size) -> Migration {
  cancels = List.filled_by(length, i => Transition("s{i}", "cancel", "canceled"))
  Migration(Machine("s0", chain(length) + cancels), Machine("s0", chain(length)))
}

test "with no limit, every difference is listed" {
  expect without_canceling(1_500).differences(:old_machine).size == 1_500
}

// Spelling out all of these differences would take over a billion events.
test "a limit keeps a long process that differs at every step cheap" {
  migration = without_canceling(50_000)
  expect not migration.has_same_behavior()
  expect migration.differences(:old_machine, limit: 2)
      .map(difference => difference.events.join(" "))
    == ["cancel", "tick cancel"]
}

test "loops of coprime lengths pair every old state with every new one" {
  migration = Migration(ring(100), ring(101))
  expect migration.has_same_behavior()
  expect migration.mapping("s7") is :depends_on_history(outcomes) and outcomes.size == 101
  expect migration.example_history("s99", "s100") == ticks(100 * 101 - 1)
}

test "thousands of cases are placed" {
  migration = Migration(ring(10), ring(7))
  for i in 0..5_000 {
    age = i % 200
    expect migration.place(ticks(age), "s{age % 10}") == :placed("s{age % 7}")
  }
}

// There are 5,001 pairs of states, and five million places where the machines part ways. It asks
// many times, so that finding all of those would run a test out of time and not out of memory.
test "a limit keeps a revision that allows many new events at every step cheap" {
  free_form = Machine("open", notes("open", 1_000) + [Transition("open", "tick", "open")])
  migration = Migration(Machine("s0", chain(5_000)), free_form)
  for _ in 0..1_000 {
    expect migration.differences(:new_machine, limit: 1).map(difference => difference.events)
      == [["note0"]]
  }
}

// Either machine may be the wide one, and the pairs may come from one ring's length or from both.
// There are some two million places where they part ways, which is too many to find each time.
test "no call with a short answer pays for all the places where the machines part ways" {
  (wide_length, plain_length) = each((1, 2_000), (43, 47))
  wide = ring(wide_length, note_count: 1_000)
  plain = ring(plain_length)
  allowed_by = each(Version.all)
  migration = match allowed_by {
    :old_machine => Migration(wide, plain)
    :new_machine => Migration(plain, wide)
  }

  for round in 0..500 {
    limit = round % 10
    expect migration.differences(allowed_by, limit).map(difference => difference.events.join(" "))
      == List.filled_by(limit, i => "note{i}")
    expect not migration.has_same_behavior()
    expect migration.mapping("s0") is :one(_) | :depends_on_history(_)
    expect migration.example_history("s0", "s0") == ticks(0)
    expect migration.place([], "s0") == :placed("s0")
  }
}

// Comparing each new event with each old one would take over a billion steps.
test "renaming every event of a state that has many is cheap" {
  old_notes = notes("s", 50_000)
  migration = TranslatedMigration(
    Machine("s", old_notes),
    Machine("s", old_notes.map(note => Transition("s", "new_{note.event}", "s"))),
    old_notes.map(note => Rule(note.event, ["new_{note.event}"])),
  )

  expect migration.has_same_behavior()
}

test "a limit keeps a long process with a gain at every step cheap" {
  migration = TranslatedMigration(
    Machine("s0", chain(50_000)),
    Machine("a", [Transition("a", "tick", "b"), Transition("b", "tock", "a")] + notes("b", 1_000)),
    [Rule("tick", ["tick", "tock"])],
  )

  expect migration.differences(:new_machine, limit: 2).map(gain => gain.step.join(" "))
    == ["tick note0", "tick note1"]
}

// Replaying the events from every old state would take over a billion steps.
test "a long run of recent events is only followed from where it could have begun" {
  migration = Migration(ring(50_000), ring(2))
  expect migration.place_by_recent(ticks(50_000), "s7") == :placed("s1")
}

// Replaying the rest of the events for each of the 50,000 pairs would too.
test "archives that come to the same thing are followed once" {
  reset = Transition("s0", "reset", "s0")
  resets = List.filled_by(50_001, i => Transition("s{i}", "reset", "s0"))
  migration = Migration(
    Machine("s0", [Transition("s0", "tick", "s0"), reset]),
    Machine("s0", chain(50_000) + resets),
  )

  // The archive may hold more ticks than the new machine allows.
  expect migration.place_by_recent([reset.event] + ticks(50_000), "s0") == :undecided(["s50000"])
}

test "thousands of cases are placed by their recent events" {
  migration = Migration(ring(1_000), ring(10))
  for i in 0..5_000 {
    expect migration.place_by_recent(ticks(i % 7), "s{i % 1_000}") == :placed("s{i % 10}")
  }
}

// The rest drop events, at sizes where a search from each state runs a test out of time.

fn gains(migration: TranslatedMigration, limit: Size? = none) -> List<Text> {
  migration.differences(:new_machine, limit).map(gain => (gain.history + gain.step).join(" "))
}

// Searching the rest of the chain from each of its states would take over a billion steps.
test "a long chain of dropped events is looked past once" {
  migration = flattened(chain_then_pay(50_000)).migration()
  expect migration.has_same_behavior()
  expect migration.place(ticks(50_000)) == :placed("open")
}

test "flattening a menu is quickly found to be no change" {
  migration = flattened(menu(4, 12)).migration()
  expect migration.has_same_behavior() and gains(migration) == []
}

test "dropping two counters is quickly found to be no change" {
  expect flattened(counters(600)).migration().has_same_behavior()
}

test "a dropped checklist's gains are quickly listed" {
  found = gains(flattened(checklist(13)).with_cancel().migration())
  expect found.size == 8_192 and found.all(gain => gain.ends_with("cancel"))
  expect found[..2] == ["cancel", "tick0 cancel"]
  expect found[8_191] == List.filled_by(13, i => "tick{i} ").join("") + "cancel"
}

test "a limit keeps the gains along a dropped chain cheap" {
  expect gains(flattened(chain_then_pay(100_000)).with_cancel().migration(), limit: 1_500)
    == List.filled_by(1_500, i => "tick ".repeat(i) + "cancel")
}

test "a first difference is found at once, wherever it's listed" {
  migration = flattened(menu(4, 15)).with_cancel(is_first: each(true, false)).migration()
  expect not migration.has_same_behavior()
  expect gains(migration, limit: 1) == ["cancel"]
}

type Prelude = chain | counters | checklist
type Choice = menu | pages
type Addition = nothing | cancel | veto

// Thousands of states lead, by dropped events alone, to a choice among thousands of kept ones.
test "any mix of dropped stages is cheap to compare, in any order" {
  prelude = match each(Prelude.all) {
    :chain => chain_then_pay(10_000)
    :counters => counters(100)
    :checklist => checklist(10)
  }

  has_way_back = each(true, false)
  choice = match each(Choice.all) {
    :menu => menu(4, 10, has_way_back)
    :pages => pages(10_000, has_way_back)
  }

  addition = each(Addition.all)
  flat = flattened(joined(prelude, choice))
  revision = match addition {
    :nothing => flat
    :cancel => flat.with_cancel()
    :veto => flat.with_veto()
  }

  migration = revision.shuffled(u64(revision.before.size)).migration()
  is_same = has_way_back and addition is :nothing
  expect migration.has_same_behavior() == is_same
  expect gains(migration, limit: 100).size == if is_same { 0 } else { 100 }
}

// Searching for each of these would compare every rule with every other.
test "a dropped menu is cheap when a step is inserted on each side of its events" {
  flat = flattened(menu(4, 15))
  after = flat.after.map(t => Transition("filing", t.event, "legal"))
    + [Transition("open", "begin", "filing"), Transition("legal", "sign", "done")]
  rules = flat.rules + flat.after.map(t => Rule(t.event, ["begin", t.event, "sign"]))
  expect Revision { ..flat, after, rules }.migration().has_same_behavior()
}

// Each of the first pair's 20,000 gains takes a search down the whole chain.
test "a limit stops the search partway through one pair's gains" {
  files = List.filled_by(40_000, i => Transition("s{i % 2 * 50_000}", "file{i / 2}", "done"))
  migration = flattened(files + chain_then_pay(50_000)).with_veto().migration()
  expect not migration.has_same_behavior()
  expect gains(migration, limit: 2) == ["file0 veto", "file1 veto"]
}

// It asks many times, so that going down the chain each time would run the test out of time.
test "an early difference doesn't pay for dropped events that it needn't look past" {
  early = [Transition("s5", "pay", "done"), Transition("s5", "file", "done")]
  revision = flattened(early + chain_then_pay(50_000))
  after = revision.after + [Transition("done", "refund", "closed")]
  migration = Revision { ..revision, after }.migration()
  for _ in 0..5_000 {
    expect gains(migration, limit: 1) == ["tick tick tick tick tick pay refund"]
  }
}

// The hub's events are all lost, so a search that looks through them finds next to nothing.
test "many states that skip to one wide state don't each look through its events" {
  entries = List.filled_by(100_000, i => Transition("s0", "pick{i}", "entry{i}"))
  pays = [Transition("s0", "pay", "done"), Transition("hub", "pay", "done")]
  revision = flattened(entries + entries.map(t => Transition(t.to, "skip", "hub")) + pays)
  before = revision.before + List.filled_by(200_000, i => Transition("hub", "note{i}", "noted{i}"))
  expect gains(Revision { ..revision, before }.migration()) == []
}

// Going down the chain for each rule would take hundreds of millions of steps.
test "a rule for several events isn't looked for past the last state that has it" {
  files = List.filled_by(9_000, i => Transition("s{i % 3}", "file{i / 3}", "done"))
  found = gains(flattened(files + chain_then_pay(50_000)).with_veto().migration(), limit: 6_000)
  expect found.size == 6_000 and found[5_999] == "tick file2999 veto"
}
