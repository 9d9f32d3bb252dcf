// Finds the differences at one pair of states.

part of migrate

// Lists their steps, in the order in which a user is shown them. A loss's is one old event, and a
// gain's is a run of new ones. It may stop once it has as many as the limit.
fn Comparison.differences_at(
  self,
  allowed_by: Version,
  old_id: StateId,
  new_id: StateId,
  limit: Size?,
  edit searches: Searches,
) -> List<List<Text>> {
  proved require old_id < @old_machine.names.size and new_id < @new_machine.names.size
  proved require @is_right_about(searches)

  claim are_distinct(result) and @is_right_about(searches)
  claim every step in result { @differs_at(allowed_by, old_id, new_id, step) }
  claim is_at_limit(result.size, limit) or every step: List<Text> {
    if @differs_at(allowed_by, old_id, new_id, step) { result.has(step) }
  }

  if @openers.group(@openers.leader(old_id)) is not none {
    return match allowed_by {
      :old_machine => @losses_at(old_id, new_id)
      :new_machine => @gains_at(old_id, new_id, limit, edit searches)
    }
  }

  // No rule applies in this old state, so there's nothing to translate or to search.
  proof unlisted_state_has_no_rule(self, old_id)
  prove every step: List<Text> {
    @differs_at(allowed_by, old_id, new_id, step)
      == @differs_by_exit(allowed_by, old_id, new_id, step)
  } by {
    no_rule_leaves_only_exits(self, allowed_by, old_id, new_id, step)
  }

  old_exits = @old_machine.moves[old_id]
  new_exits = @new_machine.moves[new_id]
  match allowed_by {
    :old_machine => events_missing_from(new_exits, old_exits)
    :new_machine => events_missing_from(old_exits, new_exits)
  }
}

// Lists each as a step of its own.
fn events_missing_from(
  refuser: Map<Text, StateId>,
  allower: Map<Text, StateId>,
) -> List<List<Text>> {
  claim are_distinct(result)
  claim every step: List<Text> {
    result.has(step) == (step.size == 1 and allower.has(step[0]) and not refuser.has(step[0]))
  }

  var steps = List<List<Text>>()
  for event, _ in allower {
    invariant every step in steps {
      step.size == 1
        and allower.has(step[0])
        and not refuser.has(step[0])
        and not _rest.has(step[0])
    }

    invariant every done, _ in allower { _rest.has(done) or refuser.has(done) or steps.has([done]) }

    if not refuser.has(event) { steps.push([event]) }
  }

  steps
}

fn Comparison.losses_at(self, old_id: StateId, new_id: StateId) -> List<List<Text>> {
  proved require old_id < @old_machine.names.size and new_id < @new_machine.names.size

  claim are_distinct(result)
  claim every step: List<Text> {
    result.has(step) == @differs_at(:old_machine, old_id, new_id, step)
  }

  old_state = @old_machine.names[old_id]
  var steps = List<List<Text>>()
  exits = @old_machine.moves[old_id]
  for event, _ in exits {
    invariant are_distinct(steps)
    invariant every step in steps {
      @differs_at(:old_machine, old_id, new_id, step) and not _rest.has(step[0])
    }

    invariant every done, _ in exits {
      _rest.has(done) or not @differs_at(:old_machine, old_id, new_id, [done]) or steps.has([done])
    }

    if @rulebook.meaning_of(old_state, event).follow(@new_machine, new_id) is none {
      steps.push([event])
    }
  }

  prove every step: List<Text> {
    if step.size == 1 { step == [step[0]] }
  }

  steps
}

fn is_at_limit(count: Int, limit: Size?) -> Bool { limit is some(most) and count >= most }

spec fn Comparison.differs_at(
  self,
  allowed_by: Version,
  old_id: StateId,
  new_id: StateId,
  step: [Text],
) -> Bool {
  require old_id < @old_machine.names.size and new_id < @new_machine.names.size

  old_state = @old_machine.names[old_id]
  match allowed_by {
    :old_machine => step.size == 1
      and @old_machine.next_id(old_id, step[0]) is not none
      and @new_machine.id_from(new_id, @rulebook.meaning(old_state, step[0])) is none
    :new_machine => step.size > 0
      and @is_lead_in(old_state, step[..step.size - 1])
      and @new_machine.id_from(new_id, step) is not none
      and not @could_begin(old_state, step)
  }
}

// One event, which only that machine allows.
spec fn Comparison.differs_by_exit(
  self,
  allowed_by: Version,
  old_id: StateId,
  new_id: StateId,
  step: [Text],
) -> Bool {
  require old_id < @old_machine.names.size and new_id < @new_machine.names.size

  if step.size != 1 { return false }
  in_old = @old_machine.moves[old_id].has(step[0])
  in_new = @new_machine.moves[new_id].has(step[0])
  in_old != in_new and in_old == (allowed_by == :old_machine)
}

proof fn no_rule_leaves_only_exits(
  comparison: Comparison,
  allowed_by: Version,
  old_id: StateId,
  new_id: StateId,
  step: [Text],
) {
  require old_id < comparison.old_machine.names.size and new_id < comparison.new_machine.names.size

  spec old_state = comparison.old_machine.names[old_id]

  require every event, _ in comparison.old_machine.moves[old_id] {
    comparison.rulebook.rule_for(old_state, event) is none
  }

  claim comparison.differs_at(allowed_by, old_id, new_id, step)
    == comparison.differs_by_exit(allowed_by, old_id, new_id, step)

  if step.size == 1 {
    event = step[0]
    if comparison.old_machine.moves[old_id].has(event) {
      one_future_is_enough(comparison, old_state, Future { events: step }, step)
    }
  }
}
