# Notes

## Open questions
- **Do final states mean anything?** SPEC.md speaks only of what a machine allows and refuses, so
  machines have no accepting states or outputs. Two states that allow nothing, such as "approved"
  and "rejected", behave alike. If a revision swaps them by mistake, it has the same behavior, and
  "approved" maps to "rejected". The alternative is to let a state have a label that's compared too.
- **Which sequences are "the shortest"?** There can be exponentially many of one length. We report
  one for each place where the machines part ways, which is an old state, a new state and an event. So
  if "small" and "large" both lead to a review that can no longer be withdrawn, only "small, withdraw"
  is shown. The alternative is to list every way there, up to the limit.
- **Is a state's match "one" if the new machine refuses some ways of reaching it?** We say no: a
  refusal is an outcome that disagrees, so such a state depends on history.
- **Does "safely continue" promise the same future?** We say no. A case is placed where its past
  puts it, and follows the new rules from there, even if they allow nothing more and it can never
  finish. The alternative is to also say whether a match allows all that the old state did.

## Rules that must always hold
1. A migrated case lands exactly where replaying its history in the new machine would put it. If the
   new machine refuses that history, the case isn't placed.
2. A state maps without history only if every way of reaching it agrees.
3. Renaming states alone is never reported as a change in behavior.
4. Every difference that I'm shown is real: one machine allows it, and the other refuses it.
5. No change in behavior is missed, and none is shorter than the first that I'm shown.
6. A machine does just what its transitions say. One that's ambiguous is refused.

## Other rules
- Among equally short sequences, the order in which the transitions were listed decides, so the
  names of states never do. It decides at the first event where they differ, by the old machine's
  list, or for a difference's last event, by the list of the machine that allows it. A repeated
  transition counts where it's first listed.
- Two new states are different outcomes even if they behave alike. So a state can depend on history
  though the machines have the same behavior.
- A state's outcomes are in the order of their shortest histories.
- A machine's states are its start and those that its transitions mention, in order of first mention.
- A history that the old machine refuses is never placed, even if the new one would allow it.
