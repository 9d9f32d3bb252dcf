// Finds the departures after one lead-in, by a plain search or else from a table. gains.stet
// explains the terms.

part of migrate

// What one listing of gains carries from each pair of states to the next.
type Searches {
  budget: Budget,
  // There's one for each new state that has needed one.
  tables: Map<StateId, Table> = Map(),
}

fn Comparison.begin_searches(self) -> Searches { Searches { budget: @full_budget() } }

// Lists them in the new machine's order. That machine is in `new_id` after the lead-in.
fn Comparison.departures(
  self,
  old_id: StateId,
  lead_in: [Text],
  new_id: StateId,
  edit searches: Searches,
) -> List<Text> {
  proved require old_id < @old_machine.names.size and new_id < @new_machine.names.size
  proved require @is_right_about(searches)

  claim @is_right_about(searches)
  claim every event: Text {
    result.has(event)
      == (@new_machine.moves[new_id].has(event)
        and not @could_begin(@old_machine.names[old_id], lead_in + [event]))
  }

  exits = @new_machine.moves[new_id]
  question = Question { lead_in, exits }
  start = Progress { leader: @openers.leader(old_id), done: 0 }
  searches.budget.begin(question, new_id)
  positions = if @plain_search(start, question, edit searches.budget) is some(found) {
    found
  } else {
    edit table = searches.tables.get_or_insert_by(new_id, () => Table(exits.size))
    @look_up(edit table, start, question)
  }

  prove every event, _ in exits {
    exits.position(event) is some(position)
      and positions.has(position) != @could_begin(@old_machine.names[old_id], lead_in + [event])
  } by {
    leader_begins_alike(self, old_id, lead_in + [event])
    if exits.position(event) is some(at) {
      prove lead_in[0..] + [exits.key_at(at)] == lead_in + [event]
      prove positions.has(at) != @expects_at(start, question, at)
    }
  }

  positions.map(position => exits.key_at(position))
}

spec fn Comparison.are_departures(
  self,
  positions: [Size],
  from: Progress,
  question: Question,
) -> Bool {
  every position: Size {
    positions.has(position)
      == (position < question.exits.size and not @expects_at(from, question, position))
  }
}

spec fn Comparison.is_right_about(self, searches: Searches) -> Bool {
  every new_id, table in searches.tables {
    new_id < @new_machine.names.size and @is_right_table(table, @new_machine.moves[new_id])
  }
}
