// Compares the package with a slow model, which tries every sequence of events and looks each step
// up in the list of transitions. It calls nothing of the package's.
import migrate { Difference, Machine, Mapping, Migration, Transition, Version }

type Target = Int where 0 <= it <= 3

// Three states and two events, with one target for each, where 3 means that it's refused.
type Sketch = [Target; 6]

const states: List<Text> = ["a", "b", "c"]
const alphabet: List<Text> = ["x", "y"]

// There are at most 3 * 4 pairs of an old state and an outcome, so each is reached within 11
// events.
const longest_history = 11

fn transitions_of(sketch: Sketch) -> List<Transition> {
  var transitions = List<Transition>()
  for i, target in sketch {
    if target < 3 {
      transitions.push(Transition {
        from: states[i / 2],
        event: alphabet[i % 2],
        to: states[target],
      })
    }
  }

  transitions
}

fn after(transitions: [Transition], state: Text?, event: Str) -> Text? {
  (try transitions.first_where(t => t.from == state and t.event == event)).to
}

data Run { history: List<Text>, old_state: Text?, new_state: Text? }

// Every history that the old machine allows, shortest first, and each that goes one event too far.
fn all_runs(old_rules: [Transition], new_rules: [Transition]) -> List<Run> {
  var runs: List<Run> = [Run { history: [], old_state: "a", new_state: "a" }], at = 0
  while at < runs.size {
    run = runs[at]
    at += 1
    if run.old_state is none or run.history.size == longest_history { continue }
    for event in alphabet {
      runs.push(Run {
        history: run.history + [event],
        old_state: after(old_rules, run.old_state, event),
        new_state: after(new_rules, run.new_state, event),
      })
    }
  }

  runs
}

fn expected_mapping(runs: [Run], state: Text) -> Mapping {
  var outcomes = List<Text?>()
  for run in runs {
    if run.old_state == state { outcomes.push_unique(run.new_state) }
  }

  if outcomes.is_empty() { return :unreachable }
  if outcomes.size > 1 { return :depends_on_history(outcomes) }
  if outcomes[0] is some(new_state) { :one(new_state) } else { :no_match }
}

fn expected_differences(
  runs: [Run],
  allower: [Transition],
  refuser: [Transition],
  allowed_by: Version,
) -> List<Difference> {
  var found = List<Difference>(), seen = Set<(Text, Text)>()
  for run in runs {
    old_state = run.old_state else continue
    new_state = run.new_state else continue
    if not seen.add((old_state, new_state)) { continue }
    (allowing, refusing) = if allowed_by is :old_machine {
      (old_state, new_state)
    } else {
      (new_state, old_state)
    }

    for event in alphabet {
      if after(allower, allowing, event) is not none and after(refuser, refusing, event) is none {
        found.push(Difference { events: run.history + [event], old_state, new_state })
      }
    }
  }

  found
}

test "every answer agrees with trying all histories" (old_sketch: Sketch, new_sketch: Sketch) {
  old_rules = transitions_of(old_sketch)
  new_rules = transitions_of(new_sketch)
  migration = Migration(Machine("a", old_rules), Machine("a", new_rules))
  runs = all_runs(old_rules, new_rules)

  lost = expected_differences(runs, old_rules, new_rules, :old_machine)
  gained = expected_differences(runs, new_rules, old_rules, :new_machine)
  expect migration.differences(:old_machine) == lost
  expect migration.differences(:new_machine) == gained
  expect migration.has_same_behavior() == (lost.is_empty() and gained.is_empty())

  for state in migration.old_machine.states() {
    expect migration.mapping(state) == expected_mapping(runs, state)
    outcomes: List<Text?> = ["a", "b", "c", none]
    for outcome in outcomes {
      first = runs.first_where(run => run.old_state == state and run.new_state == outcome)
      expect migration.example_history(state, outcome) == first?.history
    }
  }

  for run in runs {
    if run.old_state is none {
      expect migration.place(run.history) fails :impossible_history(_)
    } else if run.new_state is some(state) {
      expect migration.place(run.history, run.old_state) == :placed(state)
    } else {
      expect migration.place(run.history, run.old_state) is :refused(_)
    }
  }
}
