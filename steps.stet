// Finds the losses and the gains at one pair of states.

part of migrate

// Lists them in the order in which a user is shown them. A loss is one old event, and a gain is a
// run of new ones.
fn Migration.steps(
  self,
  allowed_by: Version,
  old_id: StateId,
  new_id: StateId,
  edit begun: Begun,
) -> List<List<Text>> {
  proved require old_id < @old_machine.names.size and new_id < @new_machine.names.size
  proved require @is_right_about(begun)

  claim are_distinct(result) and @is_right_about(begun)
  claim every step: List<Text> {
    result.has(step) == @is_step(allowed_by, old_id, new_id, step)
  }

  if @openers.has(old_id) {
    return match allowed_by {
      :old_machine => @losses(old_id, new_id)
      :new_machine => @gains(old_id, new_id, edit begun)
    }
  }

  // No rule applies in this old state, so there's nothing to translate or to search.
  old_exits = @old_machine.moves[old_id]
  new_exits = @new_machine.moves[new_id]
  match allowed_by {
    :old_machine => events_missing_from(new_exits, old_exits)
    :new_machine => events_missing_from(old_exits, new_exits)
  }
}

// Lists each as a step of its own.
fn events_missing_from(
  refuser: Map<Text, StateId>,
  allower: Map<Text, StateId>,
) -> List<List<Text>> {
  claim are_distinct(result)
  claim every step: List<Text> {
    result.has(step) == (step.size == 1 and allower.has(step[0]) and not refuser.has(step[0]))
  }

  var steps = List<List<Text>>()
  for event, _ in allower {
    if not refuser.has(event) { steps.push([event]) }
  }

  steps
}

fn Migration.losses(self, old_id: StateId, new_id: StateId) -> List<List<Text>> {
  proved require old_id < @old_machine.names.size and new_id < @new_machine.names.size

  claim are_distinct(result)
  claim every step: List<Text> {
    result.has(step) == @is_step(:old_machine, old_id, new_id, step)
  }

  old_state = @old_machine.names[old_id]
  var steps = List<List<Text>>()
  for event, _ in @old_machine.moves[old_id] {
    if @rulebook.step(@new_machine, new_id, old_state, event) is none { steps.push([event]) }
  }

  steps
}

fn Migration.gains(self, old_id: StateId, new_id: StateId, edit begun: Begun) -> List<List<Text>> {
  proved require old_id < @old_machine.names.size and new_id < @new_machine.names.size
  proved require @is_right_about(begun)

  claim are_distinct(result) and @is_right_about(begun)
  claim every run: List<Text> {
    result.has(run) == @is_step(:new_machine, old_id, new_id, run)
  }

  var runs = Set<List<Text>>()
  for lead_in in @lead_ins(old_id) {
    reached = @new_machine.follow(new_id, lead_in) else continue
    for event, _ in @new_machine.moves[reached] {
      run = lead_in + [event]
      if not @search_for(old_id, run, edit begun) { runs.put(run) }
    }
  }

  var sorted = runs.into_list()
  sorted.sort_by(run => (run.size, @new_machine.ranks(new_id, run)))
  sorted
}

// What may come before a gain's last event: nothing, or part of what an old event stands for.
fn Migration.lead_ins(self, old_id: StateId) -> Set<List<Text>> {
  proved require old_id < @old_machine.names.size

  claim every run: List<Text> {
    result.has(run) == @is_lead_in(@old_machine.names[old_id], run)
  }

  var runs = Set<List<Text>>()
  runs.put([])
  for event, _ in @old_machine.moves[old_id] {
    meaning = @rulebook.rule_for(@old_machine.names[old_id], event) else continue
    for size in 1..meaning.size { runs.add(meaning[..size]) }
  }

  runs
}

// The run is empty, or goes partway through the translation of an event that the state allows.
pub spec fn Migration.is_lead_in(self, old_state: Str, run: [Text]) -> Bool {
  run.size == 0 or any event: Text {
    @old_machine.next(old_state, event) is not none
      and run.size < @rulebook.meaning(old_state, event).size
      and run.is_prefix_of(@rulebook.meaning(old_state, event))
  }
}

spec fn Migration.is_step(
  self,
  allowed_by: Version,
  old_id: StateId,
  new_id: StateId,
  step: [Text],
) -> Bool {
  require old_id < @old_machine.names.size and new_id < @new_machine.names.size

  old_state = @old_machine.names[old_id]
  match allowed_by {
    :old_machine => step.size == 1
      and @old_machine.step(old_id, step[0]) is not none
      and @new_machine.id_from(new_id, @rulebook.meaning(old_state, step[0])) is none
    :new_machine => step.size > 0
      and @is_lead_in(old_state, step[..step.size - 1])
      and @new_machine.id_from(new_id, step) is not none
      and not @could_begin(old_state, step)
  }
}
