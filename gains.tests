// Tests the search for gains from the inside. The public calls are tested in tests/.
import ./tests/support/drawn { Arrow, Drawing, DrawnRule, Letter, build, event_names }
import ./tests/support/samples { events, machine_of, rules_of }

// Whether the old machine could begin the run from its start.
fn begins(old_machine: Str, rules: Str, run: Str) -> Bool {
  new_machine = machine_of("s a s, s b s, s c s, s d s")
  migration = TranslatedMigration(machine_of(old_machine), new_machine, rules_of(rules))
  var lead_in = events(run)
  last = lead_in.pop() else panic("a run has an event")
  var searches = migration.comparison().begin_searches()
  not migration.comparison().departures(0, lead_in, 0, edit searches).has(last)
}

test "a run may stop partway through a translation, or go on into the next" {
  expect begins("p x q, q c r", "x: a b", each("a", "a b", "a b c"))
  expect not begins("p x q, q c r", "x: a b", each("b", "c", "a c", "a b c c"))
}

test "an event that has a rule no longer stands for itself" {
  expect not begins("p a q", "a: b", "a")
}

test "each event that starts alike is tried" {
  expect begins("p x q, p y r, p a t, r c u, t d u", "x: a b, y: a", each("a b", "a c", "a d"))
}

test "events that stand for nothing are looked past, even around a loop" {
  machine = "p x q, q x p, q a r, r x t, t b t"
  expect begins(machine, "x:", each("a", "a b", "a b b"))
  expect not begins(machine, "x:", each("b", "a a"))
}

test "a table answers as a plain search does, whatever it was asked before" (
  arrows: [Arrow; 12],
  drawn_rules: [DrawnRule; 4],
  lead_ins: [[Letter; 2]; 6],
) {
  drawing = Drawing.of(arrows).made_valid()
  old_machine = build(drawing.blueprint())
  new_machine = Machine("s", event_names.map(event => Transition("s", event, "s")))
  var rule_list = List<Rule>()
  for i, event in old_machine.events().keys() {
    rule_list.push(Rule(event, if i == 0 { [] } else { drawn_rules[i].rule(drawing).stands_for }))
  }

  migration = TranslatedMigration(old_machine, new_machine, rule_list)
  comparison = migration.comparison()
  var table = Table(event_names.size), budget = Budget { allowance: Size.max_items() }
  for letters in lead_ins {
    for old_id in 0..old_machine.names.size {
      lead_in = letters[old_id % 3..].map(letter => event_names[letter])
      question = Question { lead_in, exits: new_machine.moves[0] }
      start = Progress { leader: comparison.openers.leader(old_id), done: 0 }
      expect comparison.plain_search(start, question, edit budget)
        == comparison.look_up(edit table, start, question)
    }
  }
}
