// Extends the slow model to rules for old events. It tries every run of new events against the
// definition of a gain, and calls nothing of the package's.
import migrate {
  BadRule, Rule, RuleProblem, TranslatedDifference, TranslatedMigration, TranslatedRefusal, Version,
}
import ./drawn { Arrow, Drawing, DrawnRule, Letter, Naming, Blueprint, event_names, state_names }
import ./model {
  Run, after_all, all_runs, events_from, expected_mapping, first_refusal, meaning_of,
}

pub data Model { before: Blueprint, after: Blueprint, rule_list: List<Rule> }

// Why a rule can't be added to the list.
pub fn Model.problem_with(self, rule: Rule) -> RuleProblem? {
  if not @before.transitions.any(
    t => t.event == rule.event and (rule.state else t.from) == t.from
  ) {
    return :no_such_old_event
  }

  for event in rule.stands_for {
    if not @after.transitions.any(t => t.event == event) { return :no_such_new_event(event) }
  }

  for earlier in @rule_list {
    if earlier.event == rule.event and earlier.state == rule.state and earlier != rule {
      return :disagrees
    }
  }

  none
}

// `tried` is the states since the last event that stood for something. Going back to one can't
// help.
fn Model.could_begin(self, state: Text, run: [Text], tried: [Text] = []) -> Bool {
  if tried.has(state) { return false }
  @before.transitions.filter(t => t.from == state).any(t => {
    meaning = meaning_of(@rule_list, state, t.event)
    if meaning.is_empty() { return @could_begin(t.to, run, tried + [state]) }
    meaning.first_items(run.size) == run
      or (run.first_items(meaning.size) == meaning and @could_begin(t.to, run[meaning.size..]))
  })
}

fn Model.losses(self, old_state: Text, new_state: Text) -> List<List<Text>> {
  var losses = List<List<Text>>()
  for event in events_from(@before, old_state) {
    meaning = meaning_of(@rule_list, old_state, event)
    if after_all(@after, new_state, meaning) is none { losses.push([event]) }
  }

  losses
}

// It tries runs of up to four events, which is one more than any drawn rule stands for.
fn Model.gains(self, old_state: Text, new_state: Text) -> List<List<Text>> {
  meanings = events_from(@before, old_state).map(event => meaning_of(@rule_list, old_state, event))
  var gains = List<List<Text>>(), runs: List<List<Text>> = [[]]
  for size in 0..4 {
    runs = runs.flat_map(run => {
      events_from(@after, after_all(@after, new_state, run)).map(event => run + [event])
    })

    for run in runs {
      goes_partway = meanings.any(meaning => meaning.size > size and meaning[..size] == run[..size])
      if (size == 0 or goes_partway) and not @could_begin(old_state, run) { gains.push(run) }
    }
  }

  gains
}

fn Model.differences(self, runs: [Run], allowed_by: Version) -> List<TranslatedDifference> {
  var found = List<TranslatedDifference>(), seen = Set<(Text, Text)>()
  for run in runs {
    old_state = run.old_state else continue
    new_state = run.new_state else continue
    if not seen.add((old_state, new_state)) { continue }
    steps = match allowed_by {
      :old_machine => @losses(old_state, new_state)
      :new_machine => @gains(old_state, new_state)
    }

    for step in steps {
      found.push(TranslatedDifference { history: run.history, step, old_state, new_state })
    }
  }

  found
}

fn Model.check_case(self, migration: TranslatedMigration, run: Run, recorded: Text?) {
  history = run.history
  if first_refusal(@before, history) is some(refusal) {
    expect migration.place(history, recorded) fails :impossible_history(refusal)
    expect migration.translate(history, recorded) fails :impossible_history(refusal)
    return
  }

  if recorded is not none and recorded != run.old_state and run.old_state is some(state) {
    expect migration.place(history, recorded) fails :history_ends_elsewhere(state)
    expect migration.translate(history, recorded) fails :history_ends_elsewhere(state)
    return
  }

  var translation = List<Text>(), positions = List<Size>()
  for at, event in history {
    for new_event in meaning_of(
      @rule_list,
      after_all(@before, @before.start, history[..at]),
      event,
    ) {
      translation.push(new_event)
      positions.push(at)
    }
  }

  expect migration.translate(history, recorded) == translation
  if first_refusal(@after, translation) is some(refusal) {
    expect migration.place(history, recorded) == :refused(TranslatedRefusal {
      at: positions[refusal.at],
      old_event: history[positions[refusal.at]],
      new_state: refusal.state,
      new_event: refusal.event,
    })
  } else {
    expect migration.place(history, recorded) is :placed(state)
      and state == after_all(@after, @after.start, translation)
  }
}

fn Model.check_every_answer(self) {
  migration = TranslatedMigration(@before.machine(), @after.machine(), @rule_list)
  runs = all_runs(@before, @after, event_names, depth: 3, rule_list: @rule_list)

  for allowed_by in Version.all {
    expected = @differences(runs, allowed_by)
    expect migration.differences(allowed_by) == expected
    for limit in 0..=expected.size + 1 {
      expect migration.differences(allowed_by, limit) == expected.first_items(limit)
    }
  }

  expect migration.has_same_behavior()
    == Version.all.all(allowed_by => @differences(runs, allowed_by).is_empty())

  var outcomes: List<Text?> = [none]
  for name in state_names { outcomes.push(name) }
  for state in migration.old_machine.states() {
    expect migration.mapping(state) == expected_mapping(runs, state)
    for outcome in outcomes {
      first = runs.first_where(run => run.old_state == state and run.new_state == outcome)
      expect migration.example_history(state, outcome) == first?.history
    }
  }

  for i, run in runs {
    records: List<Text?> = [none, run.old_state, state_names[i % state_names.size]]
    for recorded in records { @check_case(migration, run, recorded) }
  }
}

// Each rule has to be accepted or refused as the model says. The answers are for those it accepts.
fn check_drawings(old_drawing: Drawing, new_drawing: Drawing, drawn_rules: [DrawnRule]) {
  before = old_drawing.made_valid().blueprint()
  after = new_drawing.made_valid().blueprint()
  rule_list = drawn_rules.map(drawn => drawn.rule(old_drawing))
  var model = Model { before, after, rule_list: [] }
  for at, rule in rule_list {
    if model.problem_with(rule) is some(problem) {
      expect TranslatedMigration(
        before.machine(),
        after.machine(),
        model.rule_list + rule_list[at..],
      ) fails BadRule { at: model.rule_list.size, rule, problem }
    } else {
      model.rule_list.push(rule)
    }
  }

  model.check_every_answer()
}

test "every answer by rules agrees with the model for unrelated machines" (
  a: Drawing,
  b: Drawing,
  drawn_rules: List<DrawnRule>,
) {
  check_drawings(a, b, drawn_rules)
}

// Drawn lists are often short. These have enough arrows that most rules are accepted, and most
// translations get somewhere.
test "every answer by rules agrees with the model for busy machines" (
  old_arrows: [Arrow; 12],
  new_arrows: [Arrow; 24],
  naming: Naming,
  drawn_rules: [DrawnRule; 5],
) {
  check_drawings(Drawing.of(old_arrows), Drawing.of(new_arrows, naming), drawn_rules)
}

// Half of the events are dropped, so most of these have states that lead to each other by them.
test "every answer by rules agrees with the model when many events are dropped" (
  old_arrows: [Arrow; 14],
  new_arrows: [Arrow; 24],
  drawn_rules: [DrawnRule; 4],
) {
  check_drawings(
    Drawing.of(old_arrows),
    Drawing.of(new_arrows),
    List.filled_by(2, i => DrawnRule { event: Letter(i), state: none, letters: [0; 3], size: 0 })
      + drawn_rules[..],
  )
}
