// Finds the events that a new state allows, but that can't follow a lead-in in the translation of
// anything that the old machine could go on to do. That may take several old events, some of which
// stand for nothing, and more than one may fit at each state, so it's a search.
//
// A plain search is the quickest way to answer for one state. But a search from each of many would
// cover the same ground again, so a question that keeps coming up is answered from a table.

part of migrate

// What one listing of gains carries from each pair of states to the next.
type Searches {
  // How many more steps plain searches may take before any of them gives way to a table.
  allowance: Size,
  // How many more plain searches each lead-in and new state gets after that.
  tries: Map<(List<Text>, StateId), Size> = Map(),
  tables: Map<StateId, Table> = Map(),
}

// Two are enough for the states on both sides of one dropped step.
const tries_per_question = 2

// Calls that only look at a small part of the machines never pay for a table.
fn Comparison.begin_searches(self) -> Searches { Searches { allowance: @exploration.visits.size } }

// The new machine is in `new_id` after the lead-in.
fn Comparison.departures(
  self,
  old_id: StateId,
  lead_in: [Text],
  new_id: StateId,
  edit searches: Searches,
) -> List<Text> {
  exits = @new_machine.moves[new_id]
  question = Question { lead_in, exits }
  start = Progress { old_id: @openers.leader(old_id), done: 0 }
  has_try = searches.use_try(lead_in, new_id)
  positions = @search(start, question, has_try, edit searches.allowance) else {
    edit table = searches.tables.get_or_insert_by(new_id, () => Table(exits.size))
    @fill(edit table, start, question)
    return table.unexpected(start, lead_in).map(position => exits.key_at(position))
  }

  positions.map(position => exits.key_at(position))
}

fn Searches.use_try(edit self, lead_in: [Text], new_id: StateId) -> Bool {
  edit left = @tries.get_or_insert((copy lead_in, new_id), tries_per_question)
  if left == 0 { return false }
  left -= 1
  true
}

// Returns the positions of the exits that aren't expected, or none if it's time for a table. A try
// only covers skips, since different lead-ins can share what lies beyond another event.
fn Comparison.search(
  self,
  start: Progress,
  question: Question,
  has_try: Bool,
  edit allowance: Size,
) -> List<Size>? {
  // What's been found from `at` on is the search's queue.
  var found = Set.of([start]), expected = Set<Size>(), at: Size = 0
  while at < found.size and expected.size < question.exits.size {
    progress = found.key_at(at)
    if allowance == 0 and not (has_try and progress.done == 0) { return none }
    outlook = @outlook(progress, question)
    allowance -= min(allowance, 1 + outlook.expected.size + outlook.nexts.size)
    expected.extend(outlook.expected)
    found.extend(outlook.nexts)
    at += 1
  }

  var positions = List<Size>()
  for position in 0..question.exits.size {
    if not expected.has(position) { positions.push(position) }
  }

  positions
}

spec fn Comparison.is_right_about(self, searches: Searches) -> Bool {
  every new_id, table in searches.tables {
    new_id < @new_machine.names.size and @is_right_table(table, @new_machine.moves[new_id])
  }
}
