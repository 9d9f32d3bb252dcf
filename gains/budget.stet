// Chooses between a plain search and a table. Nothing here changes an answer, only what it costs.
//
// A plain search is the quickest way to answer for one old state, since it can stop early and keeps
// nothing. But a search from each of many would cover the same ground again. So every question
// starts with a plain search, and turns to a table if the budget stops it. Two things let a search
// go on:
//
// - The *allowance* is an amount of work that all the searches of one listing share, so a listing
//   that looks at little of the machines never pays for a table.
// - A *try* lets one search go on without any allowance, so a question that seldom comes up needn't
//   pay for one either. A question's first one or two searches each use up a try, even if there's
//   still allowance and they don't need it.

part of migrate

type Budget {
  allowance: Size,
  // For each question that's been asked, by its lead-in and its new state.
  tries_left: Map<(List<Text>, StateId), Size> = Map(),
  // Whether the current search has one.
  has_try: Bool = false,
}

// A unit of work for each pair of states is at most about what exploring them took.
fn Comparison.full_budget(self) -> Budget { Budget { allowance: @exploration.visits.size } }

// Call this before each search.
fn Budget.begin(edit self, question: Question, new_id: StateId) {
  edit left =
    @tries_left.get_or_insert((copy question.lead_in, new_id), tries_for(question.exits.size))
  has_try = left > 0
  if has_try { left -= 1 }
  @has_try = has_try
}

// With this many exits, each of a table's answers is at most four spans, so filling it costs little
// more than a search that goes all the way. It's a rough line between small and large answers, and
// nothing depends on the exact number.
const few_exits = 8

// A table of large answers is worth a second search to avoid, since a listing with a limit often
// ends just one dropped event further on. For small ones, that search would only slow a long chain.
fn tries_for(exit_count: Size) -> Size {
  if exit_count > few_exits { 2 } else { 1 }
}

// Whether the current search may work out this progress's outlook. A try only covers dropped events
// before any of the lead-in, since different lead-ins can share a table's answers beyond there.
fn Budget.allows(self, progress: Progress) -> Bool {
  @allowance > 0 or (@has_try and progress.done == 0)
}

fn Budget.spend(edit self, work: Size) { @allowance -= min(@allowance, work) }

// Roughly what it took to work out an outlook, including the events that came to nothing.
fn Comparison.work_for(self, outlook: Outlook) -> Size {
  proved require outlook.from.leader < @old_machine.names.size

  leader = outlook.from.leader
  listed = if @openers.group(leader) is some(group) { group.by_first.size } else { 0 }
  1 + @old_machine.moves[leader].size + listed + outlook.expected.size + outlook.nexts.size
}
