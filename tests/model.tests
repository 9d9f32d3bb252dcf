// Compares the package with a slow model, which tries sequences of events and looks each step up in
// the list of transitions. The model calls nothing of the package's.
import migrate { Difference, Mapping, Migration, Refusal, Rule, Transition, UnknownState, Version }
import ./drawn { Arrow, Drawing, Naming, Blueprint, event_names, state_names }

// The events that a state allows, in the order in which they were first listed.
pub fn events_from(blueprint: Blueprint, state: Text?) -> List<Text> {
  var events = List<Text>()
  for t in blueprint.transitions {
    if t.from == state { events.push_unique(t.event) }
  }

  events
}

pub fn first_refusal(blueprint: Blueprint, history: [Text]) -> Refusal? {
  var state = blueprint.start
  for at, event in history {
    state = blueprint.next(state, event) else return Refusal { at, state, event }
  }

  none
}

// What an event stands for when it leaves an old state.
pub fn meaning_of(rule_list: [Rule], state: Text?, event: Text) -> List<Text> {
  rule = rule_list.first_where(rule => rule.event == event and rule.state == state)
    else rule_list.first_where(rule => rule.event == event and rule.state is none)
    else return [event]
  rule.stands_for
}

pub fn after_all(blueprint: Blueprint, state: Text?, events: [Text]) -> Text? {
  var reached = state
  for event in events { reached = blueprint.next(reached, event) }
  reached
}

pub data Run { history: List<Text>, old_state: Text?, new_state: Text? }

// Every history of up to `depth` events that the old machine allows, and each that goes one event
// too far. Past that depth, only the first history to reach each pair of states is continued. The
// shortest come first, and ties follow the old machine's list.
pub fn all_runs(
  before: Blueprint,
  after: Blueprint,
  alphabet: [Text],
  depth: Size,
  rule_list: [Rule] = [],
) -> List<Run> {
  var runs: List<Run> = [Run { history: [], old_state: before.start, new_state: after.start }]
  var seen = Set<(Text?, Text?)>(), at = 0
  while at < runs.size {
    run = runs[at]
    at += 1
    is_first = seen.add((run.old_state, run.new_state))
    if run.old_state is none or (run.history.size >= depth and not is_first) { continue }

    var events = events_from(before, run.old_state)
    for event in alphabet { events.push_unique(event) }
    for event in events {
      runs.push(Run {
        history: run.history + [event],
        old_state: before.next(run.old_state, event),
        new_state: after_all(after, run.new_state, meaning_of(rule_list, run.old_state, event)),
      })
    }
  }

  runs
}

pub fn expected_mapping(runs: [Run], state: Text) -> Mapping {
  var outcomes = List<Text?>()
  for run in runs {
    if run.old_state == state { outcomes.push_unique(run.new_state) }
  }

  if outcomes.is_empty() { return :unreachable }
  if outcomes.size > 1 { return :depends_on_history(outcomes) }
  if outcomes[0] is some(new_state) { :one(new_state) } else { :no_match }
}

fn expected_differences(
  runs: [Run],
  allower: Blueprint,
  refuser: Blueprint,
  allowed_by: Version,
) -> List<Difference> {
  var found = List<Difference>(), seen = Set<(Text, Text)>()
  for run in runs {
    old_state = run.old_state else continue
    new_state = run.new_state else continue
    if not seen.add((old_state, new_state)) { continue }
    (allowing, refusing) = if allowed_by is :old_machine {
      (old_state, new_state)
    } else {
      (new_state, old_state)
    }

    for event in events_from(allower, allowing) {
      if refuser.next(refusing, event) is none {
        found.push(Difference { events: run.history + [event], old_state, new_state })
      }
    }
  }

  found
}

fn check_differences(migration: Migration, allowed_by: Version, expected: [Difference]) {
  expect migration.differences(allowed_by) == expected
  for limit in 0..=expected.size + 1 {
    expect migration.differences(allowed_by, limit) == expected.first_items(limit)
  }
}

// The name may or may not be one of the old machine's.
fn check_state(migration: Migration, before: Blueprint, runs: [Run], state: Text) {
  if state == before.start or before.transitions.any(t => t.from == state or t.to == state) {
    expect migration.mapping(state) == expected_mapping(runs, state)
  } else {
    expect migration.mapping(state) fails UnknownState(unknown) and unknown.name == state
  }

  var outcomes: List<Text?> = [none]
  for name in state_names { outcomes.push(name) }
  for outcome in outcomes {
    first = runs.first_where(run => run.old_state == state and run.new_state == outcome)
    expect migration.example_history(state, outcome) == first?.history
  }
}

fn check_case(
  migration: Migration,
  before: Blueprint,
  after: Blueprint,
  run: Run,
  recorded: Text?,
) {
  if run.old_state is none {
    expect migration.place(run.history, recorded) fails :impossible_history(refusal)
      and refusal == first_refusal(before, run.history)
  } else if recorded is not none and recorded != run.old_state {
    expect migration.place(run.history, recorded) fails :history_ends_elsewhere(state)
      and state == run.old_state
  } else if run.new_state is some(state) {
    expect migration.place(run.history, recorded) == :placed(state)
  } else {
    expect migration.place(run.history, recorded) is :refused(refusal)
      and refusal == first_refusal(after, run.history)
  }
}

fn check_every_answer(before: Blueprint, after: Blueprint, alphabet: [Text], depth: Size) {
  migration = Migration(before.machine(), after.machine())
  runs = all_runs(before, after, alphabet, depth)

  lost = expected_differences(runs, before, after, :old_machine)
  gained = expected_differences(runs, after, before, :new_machine)
  check_differences(migration, :old_machine, lost)
  check_differences(migration, :new_machine, gained)
  expect migration.has_same_behavior() == (lost.is_empty() and gained.is_empty())

  for state in state_names { check_state(migration, before, runs, state) }

  // A case's record has no state, the right one, or one that's usually wrong.
  for i, run in runs {
    records: List<Text?> = [none, run.old_state, state_names[i % state_names.size]]
    for recorded in records { check_case(migration, before, after, run, recorded) }
  }
}

type Target = Int where 0 <= it <= 3

// Three states and two events, with one target for each, where 3 means that it's refused.
type Sketch = [Target; 6]

fn blueprint_of(sketch: Sketch) -> Blueprint {
  var transitions = List<Transition>()
  for i, target in sketch {
    if target < 3 {
      transitions.push(Transition {
        from: state_names[i / 2],
        event: event_names[i % 2],
        to: state_names[target],
      })
    }
  }

  Blueprint { start: transitions.first()?.from else state_names[0], transitions }
}

test "every answer agrees with trying all histories" (old_sketch: Sketch, new_sketch: Sketch) {
  // There are at most 3 * 4 pairs of an old state and an outcome, so each is reached within 11
  // events.
  check_every_answer(
    blueprint_of(old_sketch),
    blueprint_of(new_sketch),
    event_names[..2],
    depth: 11,
  )
}

fn check_drawings(old_drawing: Drawing, new_drawing: Drawing) {
  before = old_drawing.made_valid().blueprint()
  after = new_drawing.made_valid().blueprint()
  check_every_answer(before, after, event_names, depth: 3)
}

test "every answer agrees with the model for unrelated machines" (a: Drawing, b: Drawing) {
  check_drawings(a, b)
}

// Unrelated machines tend to part ways at once. These differ by one arrow, which may be far in.
test "every answer agrees with the model for a small revision" (
  drawing: Drawing,
  naming: Naming,
  change: Arrow,
) {
  before = drawing.made_valid()
  revised = Drawing { naming, start: before.start, arrows: [change] + before.arrows.reversed() }

  check_drawings(before, revised)
  check_drawings(revised, before)
}
