// Revisions that drop events, at sizes where a search from each state runs a test out of time.
import migrate { Rule, Transition, TranslatedMigration }
import ./revisions { Revision, checklist, counters, flattened, joined, menu, pages, skips }

fn gains(migration: TranslatedMigration, limit: Size? = none) -> List<Text> {
  migration.differences(:new_machine, limit).map(gain => (gain.history + gain.step).join(" "))
}

test "flattening a menu is quickly found to be no change" {
  migration = flattened(menu(4, 12)).migration()
  expect migration.has_same_behavior() and gains(migration) == []
}

test "dropping two counters is quickly found to be no change" {
  expect flattened(counters(600)).migration().has_same_behavior()
}

test "a dropped checklist's gains are quickly listed" {
  found = gains(flattened(checklist(13)).with_cancel().migration())
  expect found.size == 8_192 and found.all(gain => gain.ends_with("cancel"))
  expect found[..2] == ["cancel", "tick0 cancel"]
  expect found[8_191] == List.filled_by(13, i => "tick{i} ").join("") + "cancel"
}

test "a limit keeps the gains along a dropped chain cheap" {
  expect gains(flattened(skips(100_000)).with_cancel().migration(), limit: 1_500)
    == List.filled_by(1_500, i => "skip ".repeat(i) + "cancel")
}

test "a first difference is found at once, wherever it's listed" {
  migration = flattened(menu(4, 15)).with_cancel(is_first: each(true, false)).migration()
  expect not migration.has_same_behavior()
  expect gains(migration, limit: 1) == ["cancel"]
}

type Prelude = chain | counters | checklist
type Choice = menu | pages
type Addition = nothing | cancel | veto

// Thousands of states lead, by dropped events alone, to a choice among thousands of kept ones.
test "any mix of dropped stages is cheap to compare, in any order" {
  prelude = match each(Prelude.all) {
    :chain => skips(10_000)
    :counters => counters(100)
    :checklist => checklist(10)
  }

  has_way_back = each(true, false)
  choice = match each(Choice.all) {
    :menu => menu(4, 10, has_way_back)
    :pages => pages(10_000, has_way_back)
  }

  addition = each(Addition.all)
  flat = flattened(joined(prelude, choice))
  revision = match addition {
    :nothing => flat
    :cancel => flat.with_cancel()
    :veto => flat.with_veto()
  }

  migration = revision.shuffled(u64(revision.before.size)).migration()
  is_same = has_way_back and addition is :nothing
  expect migration.has_same_behavior() == is_same
  expect gains(migration, limit: 100).size == if is_same { 0 } else { 100 }
}

// Searching for each of these would compare every rule with every other.
test "a dropped menu is cheap when a step is inserted on each side of its events" {
  flat = flattened(menu(4, 15))
  after = flat.after.map(t => Transition("filing", t.event, "legal"))
    + [Transition("open", "begin", "filing"), Transition("legal", "sign", "done")]
  rules = flat.rules + flat.after.map(t => Rule(t.event, ["begin", t.event, "sign"]))
  expect Revision { ..flat, after, rules }.migration().has_same_behavior()
}

// Each of the first pair's 20,000 gains takes a search down the whole chain.
test "a limit stops the search partway through one pair's gains" {
  files = List.filled_by(40_000, i => Transition("s{i % 2 * 50_000}", "file{i / 2}", "done"))
  migration = flattened(files + skips(50_000)).with_veto().migration()
  expect not migration.has_same_behavior()
  expect gains(migration, limit: 2) == ["file0 veto", "file1 veto"]
}

// It asks many times, so that going down the chain each time would run the test out of time.
test "an early difference doesn't pay for dropped events that it needn't look past" {
  early = [Transition("s5", "pay", "done"), Transition("s5", "file", "done")]
  revision = flattened(early + skips(50_000))
  after = revision.after + [Transition("done", "refund", "closed")]
  migration = Revision { ..revision, after }.migration()
  for _ in 0..5_000 {
    expect gains(migration, limit: 1) == ["skip skip skip skip skip pay refund"]
  }
}

// The hub's events are all lost, so a search that looks through them finds next to nothing.
test "many states that skip to one wide state don't each look through its events" {
  entries = List.filled_by(100_000, i => Transition("s0", "pick{i}", "entry{i}"))
  pays = [Transition("s0", "pay", "done"), Transition("hub", "pay", "done")]
  revision = flattened(entries + entries.map(t => Transition(t.to, "skip", "hub")) + pays)
  before = revision.before + List.filled_by(200_000, i => Transition("hub", "note{i}", "noted{i}"))
  expect gains(Revision { ..revision, before }.migration()) == []
}

// Going down the chain for each rule would take hundreds of millions of steps.
test "a rule for several events isn't looked for past the last state that has it" {
  files = List.filled_by(9_000, i => Transition("s{i % 3}", "file{i / 3}", "done"))
  found = gains(flattened(files + skips(50_000)).with_veto().migration(), limit: 6_000)
  expect found.size == 6_000 and found[5_999] == "skip file2999 veto"
}
