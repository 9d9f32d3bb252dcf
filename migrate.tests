import ./tests/samples { events, machine_of, rules_of }

// Whether the old machine could begin the run from its start.
fn begins(old_machine: Str, rules: Str, run: Str) -> Bool {
  new_machine = machine_of("s a s, s b s, s c s, s d s")
  migration = TranslatedMigration(machine_of(old_machine), new_machine, rules_of(rules))
  var begun = Begun()
  migration.comparison().search_for(0, events(run), edit begun)
}

test "a run may stop partway through a translation, or go on into the next" {
  expect begins("p x q, q c r", "x: a b", each("a", "a b", "a b c"))
  expect not begins("p x q, q c r", "x: a b", each("b", "c", "a c", "a b c c"))
}

test "an event that has a rule no longer stands for itself" {
  expect not begins("p a q", "a: b", "a")
}

test "each event that starts alike is tried" {
  expect begins("p x q, p y r, p a t, r c u, t d u", "x: a b, y: a", each("a b", "a c", "a d"))
}

test "events that stand for nothing are looked past, even around a loop" {
  machine = "p x q, q x p, q a r, r x t, t b t"
  expect begins(machine, "x:", each("a", "a b", "a b b"))
  expect not begins(machine, "x:", each("b", "a a"))
}
