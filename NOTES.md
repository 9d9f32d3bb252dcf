# Notes

## Rules that must always hold
1. A migrated case lands exactly where replaying its translated history in the new machine would put
   it. If the new machine refuses that translation, the case isn't placed.
2. A state maps without history only if every way of reaching it agrees.
3. Renaming states, or renaming events one for one with rules that say so, is never reported as a
   change in behavior, and strands no case.
4. Every loss and gain that's listed is real, and without a limit none is missed. None has a shorter
   history than the first that's listed.
5. A machine does just what its transitions say. It's refused exactly when two of them conflict, or it
   has transitions and none leaves its start.
6. A record that no history of the old machine could have left always fails, even if the new machine
   would allow it. No other record fails.
7. Giving more of a case's events never adds a new state to those that it might be in.

## Other rules
- Among equally short sequences, the order in which the transitions were listed decides, so the
  names of states and the order of rules never do. It decides at the first event where they differ, and a
  repeated transition counts where it's first listed. Histories go by the old machine's list. Differences
  go by their histories, so those at one pair of states are together, and then by the list of the machine
  that allows their steps.
- A rule may name an event whose only transitions no history reaches.
- Two new states are different outcomes even if they behave alike. So a state can depend on history
  though the machines have the same behavior.
