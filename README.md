# migrate
A Stet package for revising a state machine while cases are partway through it. It compares the old
and new versions by behavior, ignoring state names, and tells you what changed, which old states can
move as they are, and where each case continues.

Add it with `stet add PATH/TO/THIS/FOLDER flows/migrate`, and then:

```stet
import flows/migrate { Machine, Migration, Transition }

test "large claims now go to a director" {
  old_process = Machine("draft", [
    Transition("draft", "small", "review"),
    Transition("draft", "large", "review"),
    Transition("review", "approve", "paid"),
    Transition("review", "withdraw", "withdrawn"),
  ])

  new_process = Machine("open", [
    Transition("open", "small", "manager"),
    Transition("open", "large", "director"),
    Transition("manager", "approve", "done"),
    Transition("director", "approve", "done"),
  ])

  migration = Migration(old_process, new_process)

  // What's no longer allowed?
  expect migration.differences(:old_machine)[0].events == ["small", "withdraw"]

  // Where does each old state go?
  expect migration.mapping("paid") == :one("done")
  expect migration.mapping("review") == :depends_on_history(["manager", "director"])
  expect migration.mapping("withdrawn") == :no_match

  // Where does this case go, which is in review?
  expect migration.place(["large"], old_state: "review") == :placed("director")
}
```
[demo/main.stet](demo/main.stet) is a whole program that prints a migration report.

## Calls
A machine *allows* a sequence of events if it has a transition for each in turn, from its start, and
otherwise *refuses* it. A case's *history* is all of its events so far. Names are compared exactly.

| Call | What it does |
|-|-|
| `Machine(start, transitions)` | Builds a machine, which has `start()`, `states()`, `next(state, event)` and `replay(history)`. It fails if one event leads from one state to two. |
| `Migration(old_machine, new_machine)` | Explores the two together. |
| `has_same_behavior()` | Says whether they allow exactly the same sequences. |
| `differences(allowed_by, limit)` | Lists sequences that only `:old_machine` or only `:new_machine` allows, shortest first. There's one for each old state, new state and event at which they part ways. The limit is optional. |
| `mapping(old_state)` | Says where that state's cases belong, as below. It fails if there's no such state. |
| `example_history(old_state, new_state)` | Returns a shortest history that leads to both, if any does. With `none` as the new state, it's one that the new machine refuses. |
| `place(history, old_state)` | Returns `:placed(new_state)`, or `:refused` with the event that the new machine refuses and its index, from 0. It fails if the old machine refuses the history, or if that doesn't lead to `old_state`. The state is optional, but passing it catches a history that ends in the wrong place. |

| Mapping | What it means | What to do |
|-|-|-|
| `:one(state)` | Every history leads to that new state. | Move its cases, with no need for their histories. |
| `:depends_on_history(outcomes)` | Histories disagree. An outcome is a new state, or `none` if some are refused. | `place` each case. |
| `:no_match` | The new machine refuses every history that gets here. | Finish its cases under the old rules, or move them by hand. |
| `:unreachable` | No history gets here. | If a case is here, find out why. |

A case is placed by its past, and follows the new rules from there. `differences` shows what it may
have lost or gained.

Behavior is only what's allowed and refused. Two final states that allow nothing behave alike, so a
revision that sends "approve" to "rejected" and "reject" to "approved" counts as a renaming. Only
`mapping` shows it. To have it reported, give each final state an event of its own.

## Cost
Time and memory grow with the pairs of an old and a new state that some history leads to. For a
revision, that's usually about the number of states. At worst it's the product of the two counts.
Each pair takes a step for every event that its old state allows, and keeps a copy of one event's name.
Exploring 100,000 renamed states with 10 events each took 0.2 s, and two unrelated machines of 1,000
such states took 1.3 s, for a million pairs. Placing 100,000 cases of 100 events took 0.6 s.

Each pair can differ on every event, and each difference holds its whole sequence, so give a `limit` if
the machines are large and far apart. The search stops there, and `has_same_behavior` stops at the first.

## What's proved
These hold for all machines, and histories of any length.
- A machine has the start and the transitions that it was given, and no others. Its states are just
  those that they mention, in order of first mention. It's rejected exactly when two transitions
  conflict, with the state and event of the first that contradicts an earlier one.
- A placed case lands exactly where replaying its history in the new machine would put it. It's
  refused only if the new machine refuses that history, and the refusal gives the first such event,
  its position and the state that refused it.
- `place` fails only for the two reasons above, and always for those. The failure gives the old
  machine's first refusal, or else the state that the history really leads to.
- A state's mapping includes the outcome of every history that reaches it, and no other. So it's
  `:one` exactly when the state can be reached and every way of reaching it agrees on a new state.
  Outcomes are listed once each, by the length of their shortest histories. `mapping` fails exactly
  when the name isn't an old state, and gives that name.
- Moving a case by its state's `:one` puts it where `place` would, and `place` refuses every case in
  a state that has `:no_match` (proved.stet).
- Renaming states alone gives a machine that's accepted and has no differences. Each reachable state
  maps to its new name, and each case is placed there (proved.stet).
- Every difference is real, and they come shortest first. No sequence that only that machine allows
  is shorter than the first. Each place where the machines part ways is listed exactly once, by a
  shortest way there. A limit only leaves places out once it's reached, and none that's nearer than
  one that's listed.
- With no `limit`, no place is left out. With no `old_state`, a case is placed as if the right one had
  been given (proved.stet).
- `has_same_behavior` is true exactly when the machines allow the same sequences.
- `example_history` finds a history whenever there is one, and none is shorter.
- Every call ends, and none panics, given enough memory.

The proofs stop at what you pass in. `place` checks on every call that a history is possible, and
ends in the recorded state if you give one, but it can't know that it's what really happened.

## What's only tested
- Which of several equally short sequences is chosen, and the order of equally near differences and
  outcomes. [NOTES.md](NOTES.md) has the rule. A limit follows that order too.
- The wording of messages, and the demo's report.
- That large machines stay cheap, and that a limit saves the work of finding the rest. These
  tests only catch a gross slowdown. The times under Cost were measured by hand.

Besides examples, the tests compare the package's answers and failures with a slow model, on generated
machines of up to five states and four events. These vary in their names, start and order of
transitions, and have repeated and conflicting transitions. The calls have limits, unknown states and
wrong recorded states. On machines of three states and two events, the model tries every history that's
short enough to reach anything new.
