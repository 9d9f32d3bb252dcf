// Machines that several test files use.
import migrate { Machine, Migration, Rule, Transition, TranslatedMigration }

// Builds a machine from transitions such as "a go b, b stop a". It starts in the first state named.
pub fn machine_of(text: Str) -> Machine {
  transitions = text.split(',').map(part => {
    words = part.words().list()
    Transition(words[0], words[1], words[2])
  })

  Machine(transitions[0].from, transitions)
}

pub fn events(text: Str) -> List<Text> { text.words().map(word => Text(word)) }

// The new version renames the states, sends a large claim to a director, lets a draft be discarded,
// and no longer lets a rejection be appealed.
pub fn approvals() -> Migration {
  Migration(
    machine_of(
      "draft small review, draft large review, review approve paid, review reject rejected, "
        + "rejected appeal appealed, appealed approve paid, archived restore draft"
    ),
    machine_of(
      "open small manager, open large director, open discard closed, manager approve done, "
        + "manager reject closed, director approve done, director reject closed"
    ),
  )
}

// Builds rules from text such as "go: start run, stop in b:", where the second stands for nothing.
pub fn rules_of(text: Str) -> List<Rule> {
  text.split(',').map(part => {
    (subject, meaning) = part.cut(':')
    words = events(subject)
    Rule(words[0], events(meaning else panic("a rule has a colon")), words.get(2))
  })
}

pub fn purchases() -> Machine {
  machine_of(
    "draft submit triage, triage accept manager, triage withdraw closed, manager approve finance, "
      + "manager reject closed, finance clear paid, finance reject closed"
  )
}

// Purchases, with a step between the manager and finance.
pub fn with_legal() -> Machine {
  machine_of(
    "draft submit triage, triage accept manager, triage withdraw closed, manager approve legal, "
      + "manager reject closed, finance clear paid, finance reject closed, legal sign finance, "
      + "legal veto closed"
  )
}

pub fn renamed_submit() -> TranslatedMigration {
  revised = machine_of(
    "draft send triage, triage accept manager, triage withdraw closed, manager approve finance, "
      + "manager reject closed, finance clear paid, finance reject closed"
  )

  TranslatedMigration(purchases(), revised, rules_of("submit: send"))
}

pub fn dropped_triage() -> TranslatedMigration {
  revised = machine_of(
    "draft submit manager, manager withdraw closed, manager approve finance, "
      + "manager reject closed, finance clear paid, finance reject closed"
  )

  TranslatedMigration(purchases(), revised, rules_of("accept:"))
}

pub fn inserted_legal(rules: Str) -> TranslatedMigration {
  TranslatedMigration(purchases(), with_legal(), rules_of(rules))
}

pub fn merged_sizes() -> TranslatedMigration {
  TranslatedMigration(
    machine_of("draft small quick, draft large full, quick approve paid, full audit quick"),
    machine_of("open submit review, review approve paid, review audit review"),
    rules_of("small: submit, large: submit"),
  )
}

// Two events swap their names, with an exception. There are six orders to list the rules in.
pub fn swapped(order: Size) -> TranslatedMigration {
  var rules = rules_of("x: y, y: x, x in c:")
  rules.swap(0, order % 3)
  rules.swap(1, 1 + order / 3)
  TranslatedMigration(machine_of("a x b, b y c, c x c"), machine_of("a y b, b x c"), rules)
}
