// Finds the departures after one lead-in, by a plain search or else from a table. gains.stet
// explains the terms.

part of migrate

// What one listing of gains carries from each pair of states to the next.
type Searches {
  // How many more steps plain searches may take before any of them gives way to a table.
  allowance: Size,
  // How many more plain searches each lead-in and new state gets after that.
  tries: Map<(List<Text>, StateId), Size> = Map(),
  tables: Map<StateId, Table> = Map(),
}

// A table's answers can be large only if the new state has many exits. Then it's worth a second
// plain search to do without one, since a difference is often just one dropped step away.
fn tries_for(exit_count: Size) -> Size {
  if exit_count > 8 { 2 } else { 1 }
}

// Calls that only look at a small part of the machines never pay for a table.
fn Comparison.begin_searches(self) -> Searches { Searches { allowance: @exploration.visits.size } }

// The new machine is in `new_id` after the lead-in.
fn Comparison.departures(
  self,
  old_id: StateId,
  lead_in: [Text],
  new_id: StateId,
  edit searches: Searches,
) -> List<Text> {
  proved require old_id < @old_machine.names.size and new_id < @new_machine.names.size
  proved require @is_right_about(searches)

  claim @is_right_about(searches)
  claim every event: Text {
    result.has(event)
      == (@new_machine.moves[new_id].has(event)
        and not @could_begin(@old_machine.names[old_id], lead_in + [event]))
  }

  exits = @new_machine.moves[new_id]
  question = Question { lead_in, exits }
  start = Progress { leader: @openers.leader(old_id), done: 0 }
  has_try = searches.use_try(question, new_id)
  positions = if @plain_search(start, question, has_try, edit searches.allowance) is some(found) {
    found
  } else {
    edit table = searches.tables.get_or_insert_by(new_id, () => Table(exits.size))
    @look_up(edit table, start, question)
  }

  prove every event, _ in exits {
    exits.position(event) is some(position)
      and positions.has(position) != @could_begin(@old_machine.names[old_id], lead_in + [event])
  } by {
    leader_begins_alike(self, old_id, lead_in + [event])
    if exits.position(event) is some(at) {
      prove lead_in[0..] + [exits.key_at(at)] == lead_in + [event]
      prove positions.has(at) != @expects_at(start, question, at)
    }
  }

  positions.map(position => exits.key_at(position))
}

fn Searches.use_try(edit self, question: Question, new_id: StateId) -> Bool {
  edit left = @tries.get_or_insert((copy question.lead_in, new_id), tries_for(question.exits.size))
  if left == 0 { return false }
  left -= 1
  true
}

// Roughly what it took to work out an outlook, including the events that came to nothing.
fn Comparison.work_for(self, outlook: Outlook) -> Size {
  proved require outlook.from.leader < @old_machine.names.size

  leader = outlook.from.leader
  listed = if @openers.group(leader) is some(group) { group.by_first.size } else { 0 }
  1 + @old_machine.moves[leader].size + listed + outlook.expected.size + outlook.nexts.size
}

spec fn Comparison.are_departures(
  self,
  positions: [Size],
  from: Progress,
  question: Question,
) -> Bool {
  every position: Size {
    positions.has(position)
      == (position < question.exits.size and not @expects_at(from, question, position))
  }
}

spec fn Comparison.is_right_about(self, searches: Searches) -> Bool {
  every new_id, table in searches.tables {
    new_id < @new_machine.names.size and @is_right_table(table, @new_machine.moves[new_id])
  }
}
