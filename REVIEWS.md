# Reviews

## 2027-01-08, of afa7718
One bug, of speed. No wrong answer and no panic.

### What I tried
All of it went through a built program that imports the package by `stet add`.
- 390,000 calls on 4,800 pairs of machines, against a model of my own. Every answer agreed, including
  the order of ties, limits, gains and undecided states. The machines had up to 25 states or 20 events,
  and were unrelated, renamed or slightly revised. Rules stood for up to six events. Names were empty,
  long, held NULs, or differed only by case, a space or how an accent is encoded. Each history was also
  placed by each of its endings.
- Times on chains, checklists, hubs and random machines of up to a million states, changing one
  transition or argument at a time.
- Each gap that README.md or NOTES.md names.

### Bug: listing gains takes minutes when a revision drops events and adds one
**Input.** The old machine is a checklist of 13 items, with a state for each of the 8,192 sets of ticked
items. It starts with none ticked. `tickN` ticks item N, `untickN` unticks it, and with all ticked,
`submit` leads to done. The new machine drops the checklist and allows canceling: open submit done;
open cancel closed. Each `tickN` and `untickN` stands for nothing. Call `differences(:new_machine)`.

**Right answer.** 8,192 gains, each "cancel" after at most 13 events, within a second or so. README.md says
that time grows with the pairs of states, and there are 8,193. Without "open cancel closed", the
call takes 0.03 s.

**What it did.** It returned 8,192 gains after 74 s, or 118 s on a busy machine. With 11 items it took
2.5 s, and with 12 it took 17 s. With 14, I stopped it after 9 minutes.

A limit doesn't always help. Take README.md's chain of a million dropped events, followed by `pay`, and
the new machine "open pay paid". `differences(:new_machine, limit: 500)` takes 0.5 s. Add
"open cancel closed", and it takes 113 s, for 500 gains with histories of under 500 events.

### For the owner to decide
README.md or NOTES.md allows each of these, but they could hurt a user.
1. **`place` doesn't reject every trimmed history, and can then misplace the case.** Old: draft submit
   review; review return draft. New: open submit manager; manager return redo; redo submit director;
   director return redo. A case in review after "submit, return, submit" belongs in director. Trimmed to
   "submit", `place` puts it in manager, even when given the state. `place_by_recent` is rightly undecided.
   So it isn't safe to try `place` first and fall back when it fails, as the ticket's opening might suggest.
2. **A short record is slow to place if many states could have left it.** Take a chain of 10,000 states,
   each with a `note` that stays there and a `cancel` to one last state, and a renamed copy. Placing 5,000
   canceled cases by 19 notes and a cancel took 54 s. The state has one match, and with no events, the same
   answers took 0.02 s. Among 100,000 such states, one case with 100 notes took 1.4 s, where README.md
   has 50 ms for another machine of that size. Its formula covers this, but it only warns of very long
   records.
3. **An undecided answer with several states doesn't say whether the case might be refused.** Old: draft
   small review; draft large review; draft gift review. New: open small manager; open large director. In
   review with no events, it's manager or director, though a gift can't move. With one state listed, which
   is the open question in NOTES.md, I'd keep the answer undecided, since placing could break rule 1.
4. **A gap in the recent events can misplace a case.** With the ticket's machines, a case in waiting after
   "small, return, large, query" belongs in held. Logged as "small, query", it's placed in asked. No
   program could tell, so this rests on how logs are trimmed.

Swapping where "approve" and "reject" end still counts as the same behavior, which the owner has settled.

## 2027-01-08, of 070d12d
Two more bugs of speed, both in `has_same_behavior` with dropped events. No wrong answer and no panic.
The code hasn't changed since the review above, so its bug is still open.

### What I tried
I looked where that review didn't, through a program that imports the package.
- Time and memory where the behavior is the same: menus, grids and one-way checklists of dropped events,
  split events, long rules, 500,000 rules that are each for one state, and long names that are nearly alike.
- Moving cases through three versions and back to the first, storing each translation and adding events in
  between. On 2,000 such rounds, all 94,150 answers and refusal messages agreed with a model of my own.
- `stet release`, README.md's two examples as written, 1,000 tasks that share a migration, inputs that are
  changed afterward, the least and the largest limit, and a 200,000-state chain built for JavaScript and
  WebAssembly. All worked.

### Bug: confirming the same behavior takes minutes and gigabytes when a revision drops events
Unlike the bug above, this needs no new event, and there's no gain to find.

**Input.** The old machine files a case under one of 50,625 categories, by a menu of four levels with 15
choices each. That's 3,616 screens. On the first three levels, `pick0` to `pick14` each lead to a screen
below. On the fourth, each category has its own event, `fileN`, which leads to filed. Every screen but the
top has `back`. The new machine drops the menu: "open fileN filed" for each category. `back` and each
`pickN` stand for nothing. Call `has_same_behavior()`.

**Right answer.** True, since every screen can reach every category, within a second or so. README.md says
that time and memory grow with the pairs of states, and there are 3,617. It mentions a search for each run
that might be a gain, but no such memory. A short Python script found that there's no gain in 0.2 s.

**What it did.** It returned true after 205 s, and used 6.7 GB. Exploring and listing the losses took 14 ms.
With 10 choices on each screen, it took 8 s and 650 MB.

It's slow for a tiny new machine, too. Old: two counters from 0 to 999, which `a` and `b` raise, with a state
for each pair of counts, and `submit` to done when both are full. New: open submit done. `a` and `b` stand
for nothing. True took 175 s, where a chain with as many states took 0.6 s.

### Bug: `has_same_behavior` doesn't stop at the first difference
**Input.** The same menu and rules, with five levels of 10 choices. The new machine's first transition is
"open cancel closed". Call `has_same_behavior()`.

**Right answer.** False, at once. "Cancel" is a gain with no history, and is the first event listed.
README.md says that "`has_same_behavior` stops at the first".

**What it did.** It returned false after 209 s, on a busy machine. Exploring took 0.05 s. With four levels of
15 choices, it took 28 s. With an added loss in place of that gain, it took under a millisecond.

### For the owner to decide
1. **Dropping an event can reopen a closed case, or lift a hold.** Old: draft submit review; review approve
   paid; review withdraw withdrawn. New: open submit manager; manager approve done. If `withdraw` stands for
   nothing, withdrawn maps to manager, where its cases can be approved. There's no loss, and one gain. With
   "review freeze frozen; frozen release review" in place of withdrawing, and both events dropped, frozen maps
   to manager and the behavior is *the same*. That's what the rules say, but README.md shows such a rule as
   "It was dropped", and only warns of rules for several events.
2. **An ordinary revision can reach the worst case for memory, and nothing limits it.** Old: a count from 0
   to 10,000, where below the top `sign` adds one and `amend` stays. New: `amend` goes back to 0.
   `Migration(…)` took 7 s and 6.8 GB, against 15 MB for an unchanged copy. It grows with the square of the
   count, and has to be paid even to call `place`.
3. **One recent event makes a batch slow on any large machine.** Among 100,000 renamed states with 10 random
   transitions each, 5,000 cases took 91 s by their last event, 0.2 s by their whole histories, and 0.01 s by
   no events. Every state has one match. README.md gives this cost for one case.
4. **A case that's placed by recent events has no translation to store.** Old: draft submit triage; triage
   large review. If `large` is renamed, a case in review after "large" is placed, but `translate` fails on that
   record. Kept in old events, it's an impossible record at the next revision. So its events have to be
   thrown away, or its archive fetched after all.
5. **A misspelled start hides every difference.** "draft submit review" and "draft send review", both started
   at "Draft", are accepted and have the same behavior. `mapping` gives a hint, by `:unreachable`.
6. **A long rule can cost more than README.md's square.** Old: s one s; s bulk s. New: s one s; s cancel c.
   If `bulk` stands for 500, 1,000 or 3,000 `one`s, listing the gains takes 0.1 s, 0.7 s or 16 s. That's
   nearly the cube, and README.md has 0.3 s for 3,000. I doubt that a real rule is so long.
