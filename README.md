# migrate
This Stet package helps you revise a state machine, such as an approval process, while cases are partway
through it. It compares the old and new versions by behavior, ignoring state names. Then it tells you what
changed, which old states can move as they are, and where each case continues.

## Which calls to use
First choose a kind of migration.
- Use a `Migration` if each event means the same in both versions.
- Use a [`TranslatedMigration`](#when-events-change-too) if the revision renames or merges events, leaves
  out a stage or inserts one. You give it rules that say what the old events stand for.

Read its `differences` to see what the revision changes. Then ask `mapping` about each old state, since many
states can move all of their cases at once. Where the answer depends on history, place each case.
- Use `place` if you're sure that you have the case's whole history.
- Use [`place_by_recent`](#when-early-history-has-been-archived) if its early events may be missing. **Don't
  try `place` first,** because it can accept a trimmed history and put the case in the wrong state.

To see a whole program print a migration report, run `stet run demo/main.stet` in this folder.

## An example
In your own project, add the package with `stet add PATH/TO/THIS/FOLDER flows/migrate`. Save this as
example.stet, and run it with `stet test example.stet`.

```stet
import flows/migrate { Machine, Migration, Transition }

test "large claims now go to a director" {
  old_process = Machine("draft", [
    Transition("draft", "small", "review"),
    Transition("draft", "large", "review"),
    Transition("review", "approve", "paid"),
    Transition("review", "withdraw", "withdrawn"),
  ])

  new_process = Machine("open", [
    Transition("open", "small", "manager"),
    Transition("open", "large", "director"),
    Transition("manager", "approve", "done"),
    Transition("director", "approve", "done"),
  ])

  migration = Migration(old_process, new_process)

  // What's no longer allowed?
  expect migration.differences(:old_machine)[0].events == ["small", "withdraw"]

  // Where does each old state go?
  expect migration.mapping("paid") == :one("done")
  expect migration.mapping("review") == :depends_on_history(["manager", "director"])
  expect migration.mapping("withdrawn") == :no_match

  // Where does this case go, which is in review?
  expect migration.place(["large"], old_state: "review") == :placed("director")

  // And these, whose early history has been archived?
  expect migration.place_by_recent(["approve"], old_state: "paid") == :placed("done")
  expect migration.place_by_recent([], old_state: "review") == :undecided(["manager", "director"])
  expect migration.place_by_recent(["withdraw"], old_state: "withdrawn") == :cannot_move
}
```

## Calls
A machine *allows* a sequence of events if it has a transition for each in turn, from its start, and
otherwise *refuses* it. A case's *history* is all of its events so far. Names are compared exactly.

| Call | What it does |
|-|-|
| `Machine(start, transitions)` | Builds a machine, which has `start()`, `states()`, `next(state, event)` and `replay(history)`. It fails with `Ambiguous`, which has the `state` and `event`, if one event leads from one state to two. Otherwise it fails with `DeadEndStart`, which has the start's `name`, if there are transitions and none leaves the start. |
| `Migration(old_machine, new_machine)` | Explores the two together. |
| `has_same_behavior()` | Says whether they allow exactly the same sequences. |
| `differences(allowed_by, limit)` | Lists sequences that only `:old_machine` or only `:new_machine` allows, shortest first. There's one for each old state, new state and event at which they differ. The limit is optional. |
| `mapping(old_state)` | Says where that state's cases belong, as below. It fails if there's no such state. |
| `example_history(old_state, new_state)` | Returns a shortest history that leads to both, if any does. With `none` as the new state, it's one that the new machine refuses. |
| `place(history, old_state)` | Returns `:placed(new_state)`, or `:refused` with the event that the new machine refuses and its index, from 0. It fails if the old machine refuses the history, or if that doesn't lead to `old_state`. The state is optional, but passing it catches a history that ends in the wrong place. |
| `place_by_recent(recent, old_state)` | Places a case by just the end of its history, [as below](#when-early-history-has-been-archived). |

| Mapping | What it means | What to do |
|-|-|-|
| `:one(state)` | Every history leads to that new state. | Move its cases, with no need for their histories. |
| `:depends_on_history(outcomes)` | Histories disagree. An outcome is a new state, or `none` if some are refused. | `place` each case. |
| `:no_match` | The new machine refuses every history that gets here. | Finish its cases under the old rules, or move them by hand. |
| `:unreachable` | No history gets here. | If a case is here, find out why. |

**A wrong start can't be caught if some transition does leave it.** The machines are then compared from
that state, and any difference that can't be reached from there is missed.

A case is placed by its past, and follows the new rules from there. `differences` shows what it may
have lost or gained.

Behavior is only what's allowed and refused. Two final states that allow nothing behave alike, so a
revision that sends "approve" to "rejected" and "reject" to "approved" counts as a renaming. Only
`mapping` shows it. To have it reported, give each final state an event of its own.

## When early history has been archived
`place_by_recent` takes a case's recent events and its old state. The events are the end of its history,
in order and with no gaps. There may be none, or they may be all of it. The answer goes by every history
that the old machine allows, and that ends with those events in that state.

| Answer | What it means | What to do |
|-|-|-|
| `:placed(new_state)` | All of those histories lead there. | Move the case, with no need for its archive. |
| `:undecided(new_states)` | They disagree. It lists just the new states that they lead to, once each, in the mapping's order. | Fetch the archive. More events never add a state to the list. |
| `:cannot_move` | The new machine refuses them all. | Finish it under the old rules, or move it by hand. |

**An undecided case may turn out not to move at all,** whether one state is listed or several. That happens
when the new machine refuses some of those histories.

**A case that's placed by recent events has no translation to store.** If the revision
[changes events](#when-events-change-too), `translate` needs the whole history. If you keep the old events
instead, the next revision may reject them as an impossible record. So either fetch the archive and translate
all of it, or give the moved case an empty list of recent events.

If you know that you have a whole history, use `place`. This call can't tell that nothing came before the
events, so in a process that can return to its start, it may stay undecided.

It fails with `UnknownState`, which has the `name`, if the old machine has no such state. Otherwise it
fails with `ImpossibleRecord` if there's no such history.

## When events change too
Give a `TranslatedMigration` a list of rules, each of which says what an old event stands for: one new
event, none, or several in order. An event with no rule stands for itself, and rules never apply to their
own results. A history's *translation* is what its events stand for, in order.

```stet
import flows/migrate { Machine, Rule, Transition, TranslatedMigration }

test "purchases skip triage, and go to legal before they're paid" {
  old_process = Machine("draft", [
    Transition("draft", "submit", "triage"),
    Transition("triage", "accept", "manager"),
    Transition("manager", "approve", "finance"),
    Transition("finance", "clear", "paid"),
  ])

  new_process = Machine("draft", [
    Transition("draft", "send", "manager"),
    Transition("manager", "approve", "legal"),
    Transition("legal", "sign", "finance"),
    Transition("legal", "veto", "closed"),
    Transition("finance", "clear", "paid"),
  ])

  migration = TranslatedMigration(old_process, new_process, [
    Rule("submit", ["send"]),                            // It was renamed.
    Rule("accept", []),                                  // It was dropped. See the warning below.
    Rule("clear", ["sign", "clear"], state: "finance"),  // What's been paid counts as signed.
  ])

  // Histories stay in old events. A purchase that's not yet paid still has to be signed.
  history: List<Text> = ["submit", "accept", "approve"]
  expect migration.mapping("finance") == :one("legal")
  expect migration.place(history, old_state: "finance") == :placed("legal")
  expect migration.translate(history) == ["send", "approve"]

  // Nothing is lost, but such a purchase can now be vetoed.
  expect migration.differences(:old_machine) == []
  gain = migration.differences(:new_machine)[0]
  expect gain.history == history and gain.step == ["veto"]
}
```

**A rule that stands for nothing treats the event as if it had never happened, so it can reopen a closed
case or lift a hold,** even when the behavior is reported as the same. With `Rule("withdraw", [])`, a
withdrawn case goes back to the manager, who can approve it. With "freeze" and "release" both dropped, so
does a frozen one, and no difference is reported. So drop only an event that has no bearing on what may
happen to the case.

For one that closes or holds a case, write no rule instead. If the new machine doesn't have the event, it's
then listed as a loss, a state that only it leads to has `:no_match`, and `place` refuses every case that
has been through it, even one that was later released. Finish those under the old rules, or move them by
hand. Or give the new machine an event that closes or holds a case, and have the old event stand for that.

**A rule for several events counts a step as done that nobody did.** Above, every paid purchase's
translation says "sign", though legal never saw it. `Rule("approve", ["approve", "sign"])` would go
further, and let every approved purchase be paid unsigned. If an inserted step still has to be done, put it
in the rule for the event that follows it, as above.

It has the same calls as a `Migration`, and all of them follow translations. Histories that you pass or
are given are in old events, and so are their lengths and positions. These calls are new or say more:

| Call | What it does |
|-|-|
| `Rule(event, stands_for, state)` | The state is optional. It limits the rule to the old state that the event leaves, and there the rule wins over a general one. |
| `TranslatedMigration(old_machine, new_machine, rules)` | Fails with a `BadRule` that has the first bad `rule`, its index `at`, and the first `problem` of these: `:no_such_old_event` (anywhere, or in the rule's state), `:no_such_new_event(event)`, or it `:disagrees` with an earlier rule for the same event and state. Exact repeats are harmless. |
| `place(history, old_state)` | A refusal has the `old_event` and its index `at`, and the `new_event` and the `new_state` that refused it. |
| `translate(history, old_state)` | Returns the translation, to store with the moved case, even if the new machine refuses it. It fails as `place` does. |
| `differences(allowed_by, limit)` | Lists the losses for `:old_machine`, or the gains for `:new_machine`. Each has a `history`, the `old_state` and `new_state` that it leads to, and a `step`. A step is listed once for each pair of states. Shorter histories come first, and then a pair's shorter steps. |
| `has_same_behavior()` | Says whether there's no loss and no gain. |

A *loss*'s step is one old event, which the old state allows, but whose translation the new machine refuses
from there. A *gain*'s step is a run of new events that the new machine allows from there, but that doesn't
begin the translation of anything that the old machine could go on to do. It's one event, or else goes
partway through the translation of an event that the old state allows, and then departs by one event.

## Cost
Most revisions are cheap. With 100,000 states of 10 events each, building a migration, comparing its machines
and placing 100,000 cases by their whole histories each take about a second or less. These are the things that
can make yours slow.

**Building a migration can reach the product of the two state counts.** Its time and memory grow with the
pairs of an old and a new state that some history leads to. That's usually about the number of states, but an
ordinary revision can reach the product. Making an event reset a count of 10,000 took 6.6 GB to explore.

**The list of differences can be huge.** Each pair can differ on every event, and each difference holds its
whole history, so give a `limit` if the machines are large and far apart. The search stops there.
`has_same_behavior` looks for one loss and then for one gain, and stops at the first that it finds.

**Even a short record is slow to place if many states could have left it.** A batch of 5,000 such cases among
10,000 states takes `place_by_recent` a minute or two, so ask `mapping` first. Given any events, it also makes
a pass over the old machine for each case, which takes about 40 ms among 100,000 states. A very long record
may have come from almost any state, so 100,000 events among 1,000 states took 35 s.

**Three shapes are slow to search for gains.** Losses, mappings and placing don't pay for them. Dropping a menu, a
checklist or a long chain is otherwise cheap, and takes a few seconds and about 1 GB with a million states.
- **Dropped events branch and rejoin with no way back, and each state leads to its own mix of very many kept
  events.** Time and memory can grow with the dropped transitions times those events. With two dropped counts
  of 600 and an event of its own in every state, 5,000 gains took 6 s and 2.8 GB. A limit, or
  `has_same_behavior`, avoids that only if it can stop within the first two such states.
- **Many rules for several events are used at both ends of a long stretch of dropped events with no way
  back,** and the new machine allows something else partway through each. Using them in other parts of the
  machine can do the same. With 500 rules and a stretch of 100,000 events, 500 gains took 4 s and 100 MB. If
  several states before the stretch have those events, memory grows with that product too. With two such
  states and 250 rules, it took 12 s and 3.3 GB.
- **Rules are very long, or very many start alike,** and the new machine allows something else partway
  through. Time grows with the square of a rule's length, or of how many start alike among states that lead to
  each other by dropped events. With 50,625 of those, all the gains took 2 minutes and 60 MB, and the first
  500 took 1 s. A long rule takes memory by its square as well, even with no gain. One of 3,000 events took
  up to 1 s and 0.8 GB.

## What's proved
These hold for all machines, and histories of any length. They hold with rules too, where the new machine
replays a history's translation. Every call ends, and none panics, given enough memory. Nothing is proved
about how long a call takes.

**Machines and rules**
- A machine has just the start and the transitions that it was given. Its states are those that they
  mention, in order of first mention.
- A machine is rejected exactly when two transitions conflict, or it has transitions and none leaves its
  start. The failure gives the state and event of the first that contradicts an earlier one, or if there's
  no conflict, the start. So an accepted machine that has transitions allows some event.
- A list of rules is rejected exactly when one is bad. The failure gives the first bad rule and its first
  problem.
- An event stands for what its state's rule says, or else its general rule, or else itself. `translate`
  returns what a history's events stand for, in order.

**Placing by a whole history**
- A placed case lands exactly where replaying its history in the new machine would put it.
- A case is refused only if the new machine refuses its history. The refusal gives the first refused event,
  the state that refused it, and the position in the history. With rules, it gives the old event too.
- `place` and `translate` fail exactly when the old machine refuses the history, or when you give an
  `old_state` that it doesn't lead to. The failure gives the old machine's first refusal, or else the state
  that the history does lead to.

**Placing by recent events**
- `place_by_recent` places a case exactly when every history that could have left its record leads to one
  new state, and says that it can't move exactly when they're all refused. Otherwise it lists just the new
  states that they lead to, once each.
- It fails exactly when no history could have left the record: with `UnknownState` and the name if that
  isn't an old state, and otherwise with `ImpossibleRecord`.
- However much of a history is archived, a placed case is where `place` would put it, and one that can't
  move is one that `place` refuses.
- More events never add a new state to those that a case might be in.

**Mapping states**
- A state's mapping has the outcome of every history that reaches it, and no other. So it's `:one` exactly
  when the state can be reached and every way of reaching it agrees on a new state.
- Outcomes are listed once each, by the length of their shortest histories.
- Moving a case by its state's `:one` puts it where `place` would, and `place` refuses every case in a
  state that has `:no_match`.
- `mapping` fails exactly when the name isn't an old state, and gives that name.
- `example_history` finds a shortest history to the two states, whenever there is one.

**Differences, losses and gains**
- Each one listed is real, and shorter histories come first. Without rules, the first is a shortest
  sequence that only that machine allows.
- Each step that only one machine allows is listed once for each pair of states, by a shortest history.
- With no `limit`, none is left out. A limit leaves some out only once the list is full, and never one with
  a shorter history than one that's listed.
- `has_same_behavior` is true exactly when there are none. Without rules, that's when the machines allow
  the same sequences.
- If there's no loss, `place` refuses no case. If there's no gain, each sequence that the new machine allows
  is the start of some old history's translation.

**Renaming**
- Renaming states is never reported as a change. Nor is renaming events one for one, with rules that say
  so, or doing both. The renamed machine and the rules are accepted, each reachable state maps to its new
  name, and each case is placed there.

**The proofs take a case's events on trust.** Each call checks that they're possible, and that they end in
the state that you give, but it can't know that they're what happened. So a record with events missing can
put a case in the wrong state, if what's left is possible too. That includes a trimmed history that's passed
to `place`. If a history may have been trimmed, use `place_by_recent`.

## What's only tested
- The order of the transitions decides among equally short sequences, and among equally near differences
  and outcomes, as [NOTES.md](NOTES.md) says.
- A pair's shorter steps come before its longer ones, and a limit keeps the first of the differences whose
  histories are equally long.
- An undecided case's new states are in the mapping's order.
- Messages and the demo's report are worded as intended.
- Large machines stay cheap, and a limit saves the work of finding the rest. These
  tests only catch a gross slowdown. The times under Cost were measured by hand.

Besides examples, the tests compare the package's answers and failures with a slow model, on generated
machines of up to five states and four events. These vary in their names, start and order of
transitions, and have repeated and conflicting transitions. The calls have limits, unknown states and
wrong recorded states. On machines of three states and two events, the model tries every history that's
short enough to reach anything new.

The model has rules too: good and bad ones, general or for a state, that stand for up to three events.
It finds gains by trying every run of up to four new events against their definition. In one test, half of
the events are dropped.
It places a case by recent events by replaying them after each history that it has, with and without rules.

## Changing the package
- [migrate.stet](migrate.stet) is what a program imports. It has `Migration`, translated.stet has
  `TranslatedMigration`, and comparison.stet has what they share.
- machine.stet and rules.stet check the inputs, and exploration.stet finds the pairs of states that
  histories lead to.
- differences/ lists the losses and gains. [gains.stet](gains.stet) tells the search for gains from start to
  end, and its stages are in gains/.
- recent.stet places a case by its recent events, which origins.stet traces backward.
- Each call's claims are at its top. The laws that take several calls are in the files whose names begin with
  "proved".
- tests/ tests the public calls, and tests/support/ has its sample machines, its generators and the slow model.
  A .tests file beside a source file tests that code from the inside.

To check a change, run `stet prove --thorough` and then `stet test --thorough --scripts`.
