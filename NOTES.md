# Notes

## Open questions
- **Which machine's list orders a pair's equally long gains?** The ticket says that ties work as
  before, when a step was one event. We say the new machine's, at the first event where the runs
  differ, since it's the one that allows them. The alternative is to go by the old events that the
  runs start to translate, and by the new machine only for their last events.

## Rules that must always hold
1. A migrated case lands exactly where replaying its translated history in the new machine would put
   it. If the new machine refuses that translation, the case isn't placed.
2. A state maps without history only if every way of reaching it agrees.
3. Renaming states, or renaming events one for one with rules that say so, is never reported as a
   change in behavior, and strands no case.
4. Every loss and gain that I'm shown is real.
5. Without a limit, no loss or gain is missed. None has a shorter history than the first that I'm shown.
6. A machine does just what its transitions say. One that's ambiguous is refused.

## Other rules
- Final states have no meaning of their own, so two states that allow nothing behave alike.
- One shortest history stands for each place where the machines part ways, which is an old state, a
  new state and a step.
- A refusal is an outcome that disagrees, so a state depends on history if only some ways of reaching
  it are refused.
- Placing a case promises nothing about its future. It may be allowed nothing more.
- Among equally short sequences, the order in which the transitions were listed decides, so the
  names of states and the order of rules never do. It decides at the first event where they differ, by
  the old machine's list, or within a difference's step, by the list of the machine that allows it. A
  repeated transition counts where it's first listed.
- Differences are in the order of their histories, and a pair's shorter runs come before its longer
  ones. A history's length always counts old events.
- A rule says which new events an old one stands for: one, none or several. One that's limited to the
  old state that the event leaves wins over a general one. An event with no rule stands for itself,
  and rules never apply to their own results.
- A list of rules is refused for its first bad rule, and for the first of these reasons: the old
  machine doesn't have the event (in the rule's state, if it has one), the new machine doesn't have an
  event that it stands for, or it disagrees with an earlier rule for the same event and state. Exact
  repeats are harmless, and a transition that no history reaches still counts as having its event.
- A loss is an event that an old state allows, but whose translation the new machine refuses from there.
- A gain is a run of new events that the new machine allows, but that doesn't begin the translation of
  anything that the old machine could go on to do. It's one event, or else goes partway through the
  translation of an event that the old state allows, and departs by one event.
- A history is translated even if the new machine refuses the result, but not if its record is bad.
- Two new states are different outcomes even if they behave alike. So a state can depend on history
  though the machines have the same behavior.
- A state's outcomes are in the order of their shortest histories.
- A machine's states are its start and those that its transitions mention, in order of first mention.
- A history that the old machine refuses is never placed, even if the new one would allow it.
