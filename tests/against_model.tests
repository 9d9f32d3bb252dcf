// Compares the package's answers and failures with the slow model's, on generated machines.
import migrate {
  BadRule, Difference, ImpossibleRecord, Migration, RecentPlacement, Transition,
  TranslatedMigration, UnknownState, Version,
}
import ./support/drawn {
  Arrow, BusyRevision, Drawing, DrawnRevision, DrawnRule, Letter, Naming, build, event_names,
  state_names,
}
import ./support/model { Blueprint, Model, Run }

fn check_differences(migration: Migration, allowed_by: Version, expected: [Difference]) {
  expect migration.differences(allowed_by) == expected
  for limit in 0..=expected.size + 1 {
    expect migration.differences(allowed_by, limit) == expected.first_items(limit)
  }
}

// The name may or may not be one of the old machine's.
fn check_state(model: Model, migration: Migration, runs: [Run], state: Text) {
  if model.before.has_state(state) {
    expect migration.mapping(state) == model.mapping(runs, state)
  } else {
    expect migration.mapping(state) fails UnknownState(unknown) and unknown.name == state
  }

  var outcomes: List<Text?> = [none]
  for name in state_names { outcomes.push(name) }
  for outcome in outcomes {
    first = runs.first_where(run => run.old_state == state and run.new_state == outcome)
    expect migration.example_history(state, outcome) == first?.history
  }
}

fn check_case(model: Model, migration: Migration, run: Run, recorded: Text?) {
  if run.old_state is none {
    expect migration.place(run.history, recorded) fails :impossible_history(refusal)
      and refusal == model.before.first_refusal(run.history)
  } else if recorded is not none and recorded != run.old_state {
    expect migration.place(run.history, recorded) fails :history_ends_elsewhere(state)
      and state == run.old_state
  } else if run.new_state is some(state) {
    expect migration.place(run.history, recorded) == :placed(state)
  } else {
    expect migration.place(run.history, recorded) is :refused(refusal)
      and refusal == model.after.first_refusal(run.history)
  }
}

fn check_without_rules(model: Model, alphabet: [Text] = event_names, depth: Size = 3) {
  migration = Migration(build(model.before), build(model.after))
  runs = model.runs(alphabet, depth)

  lost = model.differences_without_rules(runs, :old_machine)
  gained = model.differences_without_rules(runs, :new_machine)
  check_differences(migration, :old_machine, lost)
  check_differences(migration, :new_machine, gained)
  expect migration.has_same_behavior() == (lost.is_empty() and gained.is_empty())

  for state in state_names { check_state(model, migration, runs, state) }

  // A case's record has no state, the right one, or one that's usually wrong.
  for i, run in runs {
    records: List<Text?> = [none, run.old_state, state_names[i % state_names.size]]
    for recorded in records { check_case(model, migration, run, recorded) }
  }
}

type Target = Int where 0 <= it <= 3

// Three states and two events, with one target for each, where 3 means that it's refused.
type Sketch = [Target; 6]

fn blueprint_of(sketch: Sketch) -> Blueprint {
  var transitions = List<Transition>()
  for i, target in sketch {
    if target < 3 {
      transitions.push(Transition {
        from: state_names[i / 2],
        event: event_names[i % 2],
        to: state_names[target],
      })
    }
  }

  Blueprint { start: transitions.first()?.from else state_names[0], transitions }
}

test "every answer agrees with trying all histories" (old_sketch: Sketch, new_sketch: Sketch) {
  // There are at most 3 * 4 pairs of an old state and an outcome, so each is reached within 11
  // events.
  model = Model { before: blueprint_of(old_sketch), after: blueprint_of(new_sketch) }
  check_without_rules(model, event_names[..2], depth: 11)
}

test "every answer agrees with the model for unrelated machines" (before: Drawing, after: Drawing) {
  check_without_rules(DrawnRevision { before, after, drawn_rules: [] }.model())
}

// Unrelated machines tend to differ at once. These differ by one arrow, which may be far in.
test "every answer agrees with the model for a small revision" (
  drawing: Drawing,
  naming: Naming,
  change: Arrow,
) {
  original = drawing.made_valid()
  revised = Drawing { naming, start: original.start, arrows: [change] + original.arrows.reversed() }

  check_without_rules(DrawnRevision { before: original, after: revised, drawn_rules: [] }.model())
  check_without_rules(DrawnRevision { before: revised, after: original, drawn_rules: [] }.model())
}

fn check_translated_case(model: Model, migration: TranslatedMigration, run: Run, recorded: Text?) {
  history = run.history
  if model.before.first_refusal(history) is some(refusal) {
    expect migration.place(history, recorded) fails :impossible_history(refusal)
    expect migration.translate(history, recorded) fails :impossible_history(refusal)
    return
  }

  if recorded is not none and recorded != run.old_state and run.old_state is some(state) {
    expect migration.place(history, recorded) fails :history_ends_elsewhere(state)
    expect migration.translate(history, recorded) fails :history_ends_elsewhere(state)
    return
  }

  expect migration.translate(history, recorded)
    == model.translation(history).map(((_, event)) => event)
  expect migration.place(history, recorded) == model.placement(history)
}

fn check_with_rules(revision: DrawnRevision) {
  check_bad_rules(revision)

  model = revision.model()
  migration = TranslatedMigration(build(model.before), build(model.after), model.rules)
  runs = model.runs(event_names, depth: 3)

  for allowed_by in Version.all {
    expected = model.differences(runs, allowed_by)
    expect migration.differences(allowed_by) == expected
    for limit in 0..=expected.size + 1 {
      expect migration.differences(allowed_by, limit) == expected.first_items(limit)
    }
  }

  expect migration.has_same_behavior()
    == Version.all.all(allowed_by => model.differences(runs, allowed_by).is_empty())

  var outcomes: List<Text?> = [none]
  for name in state_names { outcomes.push(name) }
  for state in migration.old_machine.states() {
    expect migration.mapping(state) == model.mapping(runs, state)
    for outcome in outcomes {
      first = runs.first_where(run => run.old_state == state and run.new_state == outcome)
      expect migration.example_history(state, outcome) == first?.history
    }
  }

  for i, run in runs {
    records: List<Text?> = [none, run.old_state, state_names[i % state_names.size]]
    for recorded in records { check_translated_case(model, migration, run, recorded) }
  }
}

// Each rule that the model refuses is blamed, when only good ones come before it.
fn check_bad_rules(revision: DrawnRevision) {
  var model = Model { ..revision.model(), rules: [] }
  rules = revision.rules()
  for at, rule in rules {
    if model.problem_with(rule) is some(problem) {
      expect TranslatedMigration(
        build(model.before),
        build(model.after),
        model.rules + rules[at..],
      ) fails BadRule { at: model.rules.size, rule, problem }
    } else {
      model.rules.push(rule)
    }
  }
}

test "every answer by rules agrees with the model for unrelated machines" (
  before: Drawing,
  after: Drawing,
  drawn_rules: List<DrawnRule>,
) {
  check_with_rules(DrawnRevision { before, after, drawn_rules })
}

test "every answer by rules agrees with the model for busy machines" (busy: BusyRevision) {
  check_with_rules(busy.revision())
}

// Half of the events are dropped, so most of these have states that lead to each other by them.
test "every answer by rules agrees with the model when many events are dropped" (
  old_arrows: [Arrow; 14],
  new_arrows: [Arrow; 24],
  drawn_rules: [DrawnRule; 4],
) {
  drops =
    List.filled_by(2, i => DrawnRule { event: Letter(i), state: none, letters: [0; 3], size: 0 })
  check_with_rules(DrawnRevision {
    before: Drawing.of(old_arrows),
    after: Drawing.of(new_arrows),
    drawn_rules: drops + drawn_rules[..],
  })
}

// It puts each history that might have been archived in front of the recent events, and replays the
// whole from the start.
fn check_records(
  model: Model,
  place: fn([Text], Str) -> RecentPlacement fails UnknownState | ImpossibleRecord,
) {
  runs = model.runs(event_names, depth: 2)
  archives = runs.filter(run => run.old_state is not none)

  // These are the ends of histories, and of sequences that go one event too far.
  var endings = Set<List<Text>>()
  for run in runs {
    for at in 0..=run.history.size { endings.add(run.history[at..]) }
  }

  for recent in endings {
    wholes = archives.map(archive => model.replay(archive.history + recent))
    for state in state_names {
      fitting = wholes.filter(run => run.old_state == state)
      if not model.before.has_state(state) {
        expect place(recent, state) fails UnknownState(unknown) and unknown.name == state
      } else if fitting.is_empty() {
        expect place(recent, state) fails ImpossibleRecord(record) and record.old_state == state
      } else {
        expect place(recent, state) == model.recent_placement(runs, fitting, state)
      }
    }
  }
}

// Checks the answers with no rules, and then with the model's.
fn check_recent(model: Model) {
  plain = Migration(build(model.before), build(model.after))
  check_records(
    Model { ..model, rules: [] },
    (recent, state) => plain.place_by_recent(recent, state),
  )

  translated = TranslatedMigration(build(model.before), build(model.after), model.rules)
  check_records(model, (recent, state) => translated.place_by_recent(recent, state))
}

test "placing by recent events agrees with the model for unrelated machines" (
  before: Drawing,
  after: Drawing,
  drawn_rules: List<DrawnRule>,
) {
  check_recent(DrawnRevision { before, after, drawn_rules }.model())
}

test "placing by recent events agrees with the model for busy machines" (busy: BusyRevision) {
  check_recent(busy.revision().model())
}
