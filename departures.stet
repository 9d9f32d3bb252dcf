// Finds the events that a new state allows, but that can't follow a lead-in in the translation of
// anything that the old machine could go on to do. That may take several old events, some of which
// stand for nothing, and more than one may fit at each state, so it's a search.
//
// A plain search is the quickest way to answer for one state. But a search from each of many would
// cover the same ground again, so a question that keeps coming up is answered from a table.

part of migrate

// What one listing of gains carries from each pair of states to the next.
type Searches {
  // How many more steps plain searches may take before any of them gives way to a table.
  allowance: Size,
  // How many more plain searches each lead-in and new state gets after that.
  tries: Map<(List<Text>, StateId), Size> = Map(),
  tables: Map<StateId, Table> = Map(),
}

// A table's answers can be large only if the new state has many exits. Then it's worth a second
// plain search to do without one, since a difference is often just one dropped step away.
fn tries_for(exit_count: Size) -> Size {
  if exit_count > 8 { 2 } else { 1 }
}

// Calls that only look at a small part of the machines never pay for a table.
fn Comparison.begin_searches(self) -> Searches { Searches { allowance: @exploration.visits.size } }

// The new machine is in `new_id` after the lead-in.
fn Comparison.departures(
  self,
  old_id: StateId,
  lead_in: [Text],
  new_id: StateId,
  edit searches: Searches,
) -> List<Text> {
  proved require old_id < @old_machine.names.size and new_id < @new_machine.names.size
  proved require @is_right_about(searches)

  claim @is_right_about(searches)
  claim every event: Text {
    result.has(event)
      == (@new_machine.moves[new_id].has(event)
        and not @could_begin(@old_machine.names[old_id], lead_in + [event]))
  }

  exits = @new_machine.moves[new_id]
  question = Question { lead_in, exits }
  start = Progress { leader: @openers.leader(old_id), done: 0 }
  has_try = searches.use_try(question, new_id)
  positions = if @search(start, question, has_try, edit searches.allowance) is some(found) {
    found
  } else {
    edit table = searches.tables.get_or_insert_by(new_id, () => Table(exits.size))
    @look_up(edit table, start, question)
  }

  prove every event, _ in exits {
    exits.position(event) is some(position)
      and positions.has(position) != @could_begin(@old_machine.names[old_id], lead_in + [event])
  } by {
    leader_begins_alike(self, old_id, lead_in + [event])
    if exits.position(event) is some(at) {
      prove lead_in[0..] + [exits.key_at(at)] == lead_in + [event]
      prove positions.has(at) != @expects_at(start, question, at)
    }
  }

  positions.map(position => exits.key_at(position))
}

fn Searches.use_try(edit self, question: Question, new_id: StateId) -> Bool {
  edit left = @tries.get_or_insert((copy question.lead_in, new_id), tries_for(question.exits.size))
  if left == 0 { return false }
  left -= 1
  true
}

// Returns the positions of the exits that aren't expected, or none if it's time for a table. A try
// only covers skips, since different lead-ins can share what lies beyond another event.
fn Comparison.search(
  self,
  start: Progress,
  question: Question,
  has_try: Bool,
  edit allowance: Size,
) -> List<Size>? {
  proved require @is_within(start, question.lead_in)

  claim if result is some(positions) { @are_unexpected(positions, start, question) }

  // What's been found from `at` on is the search's queue.
  var found = Set.of([start]), expected = Set<Size>(), at: Size = 0
  while at < found.size and expected.size < question.exits.size {
    decreases @old_machine.names.size * (question.lead_in.size + 1) - at

    invariant at <= found.size and found.has(start)
    invariant every position in expected { @expects_at(start, question, position) }
    invariant every next in found { next == start or @is_advance(start, next, question) }
    invariant every i in 0..at { @is_expanded(found.key_at(i), found, expected, question) }

    proof nothing_is_found_twice(self, found, question.lead_in)
    progress = found.key_at(at)
    if allowance == 0 and not (has_try and progress.done == 0) { return none }
    outlook = @outlook(progress, question)
    allowance -= min(allowance, @work_for(outlook))
    expected.extend(outlook.expected)
    found.extend(outlook.nexts)
    at += 1
  }

  prove every position: Size {
    if @expects_at(start, question, position) { expected.has(position) }
  } by {
    if at == found.size {
      nothing_else_is_expected(self, start, found, expected, question, position)
    } else if not expected.has(position) {
      pigeonhole_in_range(expected.keys() + [position], each => each, 0, question.exits.size)
    }
  }

  var unexpected = List<Size>()
  for position in 0..question.exits.size {
    invariant every listed: Size {
      unexpected.has(listed) == (listed < position and not expected.has(listed))
    }

    if not expected.has(position) { unexpected.push(position) }
  }

  unexpected
}

// Roughly what it took to work out an outlook, including the events that came to nothing.
fn Comparison.work_for(self, outlook: Outlook) -> Size {
  proved require outlook.from.leader < @old_machine.names.size

  leader = outlook.from.leader
  listed = if @openers.group(leader) is some(group) { group.by_first.size } else { 0 }
  1 + @old_machine.moves[leader].size + listed + outlook.expected.size + outlook.nexts.size
}

spec fn Comparison.are_unexpected(
  self,
  positions: [Size],
  from: Progress,
  question: Question,
) -> Bool {
  every position: Size {
    positions.has(position)
      == (position < question.exits.size and not @expects_at(from, question, position))
  }
}

// Whatever is expected here has been seen, or is expected somewhere further that's been found.
spec fn Comparison.is_expanded(
  self,
  from: Progress,
  found: Set<Progress>,
  expected: Set<Size>,
  question: Question,
) -> Bool {
  every position: Size {
    if @expects_at(from, question, position) {
      expected.has(position) or any next in found {
        @is_further(next, from) and @expects_at(next, question, position)
      }
    }
  }
}

proof fn nothing_else_is_expected(
  comparison: Comparison,
  from: Progress,
  found: Set<Progress>,
  expected: Set<Size>,
  question: Question,
  position: Size,
) {
  require every progress in found { comparison.is_expanded(progress, found, expected, question) }
  require found.has(from), comparison.expects_at(from, question, position)
  decreases (question.lead_in.size - from.done, comparison.openers.rank(from.leader))

  claim expected.has(position)

  if found.keys().first_where(
    to => comparison.is_further(to, from) and comparison.expects_at(to, question, position)
  ) is some(next) {
    nothing_else_is_expected(comparison, next, found, expected, question, position)
  }
}

spec fn Comparison.is_right_about(self, searches: Searches) -> Bool {
  every new_id, table in searches.tables {
    new_id < @new_machine.names.size and @is_right_table(table, @new_machine.moves[new_id])
  }
}
