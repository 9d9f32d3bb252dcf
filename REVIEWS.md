# Reviews

## 2027-01-08, of afa7718
One bug, of speed. No wrong answer and no panic.

### What I tried
All of it went through a built program that imports the package by `stet add`.
- 390,000 calls on 4,800 pairs of machines, against a model of my own. Every answer agreed, including
  the order of ties, limits, gains and undecided states. The machines had up to 25 states or 20 events,
  and were unrelated, renamed or slightly revised. Rules stood for up to six events. Names were empty,
  long, held NULs, or differed only by case, a space or how an accent is encoded. Each history was also
  placed by each of its endings.
- Times on chains, checklists, hubs and random machines of up to a million states, changing one
  transition or argument at a time.
- Each gap that README.md or NOTES.md names.

### Bug: listing gains takes minutes when a revision drops events and adds one
**Input.** The old machine is a checklist of 13 items, with a state for each of the 8,192 sets of ticked
items. It starts with none ticked. `tickN` ticks item N, `untickN` unticks it, and with all ticked,
`submit` leads to done. The new machine drops the checklist and allows canceling: open submit done;
open cancel closed. Each `tickN` and `untickN` stands for nothing. Call `differences(:new_machine)`.

**Right answer.** 8,192 gains, each "cancel" after at most 13 events, within a second or so. README.md says
that time grows with the pairs of states, and there are 8,193. Without "open cancel closed", the
call takes 0.03 s.

**What it did.** It returned 8,192 gains after 74 s, or 118 s on a busy machine. With 11 items it took
2.5 s, and with 12 it took 17 s. With 14, I stopped it after 9 minutes.

A limit doesn't always help. Take README.md's chain of a million dropped events, followed by `pay`, and
the new machine "open pay paid". `differences(:new_machine, limit: 500)` takes 0.5 s. Add
"open cancel closed", and it takes 113 s, for 500 gains with histories of under 500 events.

### For the owner to decide
README.md or NOTES.md allows each of these, but they could hurt a user.
1. **`place` doesn't reject every trimmed history, and can then misplace the case.** Old: draft submit
   review; review return draft. New: open submit manager; manager return redo; redo submit director;
   director return redo. A case in review after "submit, return, submit" belongs in director. Trimmed to
   "submit", `place` puts it in manager, even when given the state. `place_by_recent` is rightly undecided.
   So it isn't safe to try `place` first and fall back when it fails, as the ticket's opening might suggest.
2. **A short record is slow to place if many states could have left it.** Take a chain of 10,000 states,
   each with a `note` that stays there and a `cancel` to one last state, and a renamed copy. Placing 5,000
   canceled cases by 19 notes and a cancel took 54 s. The state has one match, and with no events, the same
   answers took 0.02 s. Among 100,000 such states, one case with 100 notes took 1.4 s, where README.md
   has 50 ms for another machine of that size. Its formula covers this, but it only warns of very long
   records.
3. **An undecided answer with several states doesn't say whether the case might be refused.** Old: draft
   small review; draft large review; draft gift review. New: open small manager; open large director. In
   review with no events, it's manager or director, though a gift can't move. With one state listed, which
   is the open question in NOTES.md, I'd keep the answer undecided, since placing could break rule 1.
4. **A gap in the recent events can misplace a case.** With the ticket's machines, a case in waiting after
   "small, return, large, query" belongs in held. Logged as "small, query", it's placed in asked. No
   program could tell, so this rests on how logs are trimmed.

Swapping where "approve" and "reject" end still counts as the same behavior, which the owner has settled.
