// Finds the differences at one pair of states.

part of migrate

// Lists their steps, in the order in which a user is shown them. A loss's is one old event, and a
// gain's is a run of new ones. It may stop once it has as many as the limit.
fn Comparison.differences_at(
  self,
  allowed_by: Version,
  old_id: StateId,
  new_id: StateId,
  limit: Size?,
  edit searches: Searches,
) -> List<List<Text>> {
  proved require old_id < @old_machine.names.size and new_id < @new_machine.names.size
  proved require @is_right_about(searches)

  claim are_distinct(result) and @is_right_about(searches)
  claim every step in result { @differs_at(allowed_by, old_id, new_id, step) }
  claim is_at_limit(result.size, limit) or every step: List<Text> {
    if @differs_at(allowed_by, old_id, new_id, step) { result.has(step) }
  }

  if @openers.group(@openers.leader(old_id)) is not none {
    return match allowed_by {
      :old_machine => @losses_at(old_id, new_id)
      :new_machine => @gains_at(old_id, new_id, limit, edit searches)
    }
  }

  // No rule applies in this old state, so there's nothing to translate or to search.
  proof unlisted_state_has_no_rule(self, old_id)
  prove every step: List<Text> {
    @differs_at(allowed_by, old_id, new_id, step)
      == @differs_by_exit(allowed_by, old_id, new_id, step)
  } by {
    no_rule_leaves_only_exits(self, allowed_by, old_id, new_id, step)
  }

  old_exits = @old_machine.moves[old_id]
  new_exits = @new_machine.moves[new_id]
  match allowed_by {
    :old_machine => events_missing_from(new_exits, old_exits)
    :new_machine => events_missing_from(old_exits, new_exits)
  }
}

// Lists each as a step of its own.
fn events_missing_from(
  refuser: Map<Text, StateId>,
  allower: Map<Text, StateId>,
) -> List<List<Text>> {
  claim are_distinct(result)
  claim every step: List<Text> {
    result.has(step) == (step.size == 1 and allower.has(step[0]) and not refuser.has(step[0]))
  }

  var steps = List<List<Text>>()
  for event, _ in allower {
    invariant every step in steps {
      step.size == 1
        and allower.has(step[0])
        and not refuser.has(step[0])
        and not _rest.has(step[0])
    }

    invariant every done, _ in allower { _rest.has(done) or refuser.has(done) or steps.has([done]) }

    if not refuser.has(event) { steps.push([event]) }
  }

  steps
}

fn Comparison.losses_at(self, old_id: StateId, new_id: StateId) -> List<List<Text>> {
  proved require old_id < @old_machine.names.size and new_id < @new_machine.names.size

  claim are_distinct(result)
  claim every step: List<Text> {
    result.has(step) == @differs_at(:old_machine, old_id, new_id, step)
  }

  old_state = @old_machine.names[old_id]
  var steps = List<List<Text>>()
  exits = @old_machine.moves[old_id]
  for event, _ in exits {
    invariant are_distinct(steps)
    invariant every step in steps {
      @differs_at(:old_machine, old_id, new_id, step) and not _rest.has(step[0])
    }

    invariant every done, _ in exits {
      _rest.has(done) or not @differs_at(:old_machine, old_id, new_id, [done]) or steps.has([done])
    }

    if @rulebook.new_id_after(@new_machine, new_id, old_state, event) is none {
      steps.push([event])
    }
  }

  prove every step: List<Text> {
    if step.size == 1 { step == [step[0]] }
  }

  steps
}

fn Comparison.gains_at(
  self,
  old_id: StateId,
  new_id: StateId,
  limit: Size?,
  edit searches: Searches,
) -> List<List<Text>> {
  proved require old_id < @old_machine.names.size and new_id < @new_machine.names.size
  proved require @is_right_about(searches)

  claim are_distinct(result) and @is_right_about(searches)
  claim every run in result { @differs_at(:new_machine, old_id, new_id, run) }
  claim is_at_limit(result.size, limit) or every run: List<Text> {
    if @differs_at(:new_machine, old_id, new_id, run) { result.has(run) }
  }

  var runs = Set<List<Text>>()
  var lead_ins = @doubtful_lead_ins(old_id, new_id)
  lead_ins.sort_by(lead_in => (lead_in.size, @new_machine.exit_positions(new_id, lead_in)))
  for at, lead_in in lead_ins {
    invariant @is_right_about(searches)
    invariant every run in runs { @differs_at(:new_machine, old_id, new_id, run) }
    invariant every run: List<Text> {
      if @differs_at(:new_machine, old_id, new_id, run) {
        runs.has(run) or lead_ins[at..].has(run[..run.size - 1])
      }
    }

    @add_gains(old_id, new_id, lead_in, edit runs, edit searches)
    if is_at_limit(runs.size, limit) { break }
  }

  runs.into_list()
}

fn is_at_limit(count: Int, limit: Size?) -> Bool { limit is some(most) and count >= most }

// Adds the gains that are one event longer than a lead-in, in the new machine's order.
fn Comparison.add_gains(
  self,
  old_id: StateId,
  new_id: StateId,
  lead_in: [Text],
  edit runs: Set<List<Text>>,
  edit searches: Searches,
) {
  proved require old_id < @old_machine.names.size and new_id < @new_machine.names.size
  proved require @is_right_about(searches) and @is_lead_in(@old_machine.names[old_id], lead_in)

  claim @is_right_about(searches)
  claim every run in runs {
    (old runs).has(run) or @differs_at(:new_machine, old_id, new_id, run)
  }

  claim every run in old runs { runs.has(run) }
  claim every run: List<Text> {
    if @differs_at(:new_machine, old_id, new_id, run) and run[..run.size - 1] == lead_in {
      runs.has(run)
    }
  }

  reached = @new_machine.follow(new_id, lead_in) else return
  departures = @departures(old_id, lead_in, reached, edit searches)
  for at, event in departures {
    invariant @is_right_about(searches)
    invariant every run in runs {
      (old runs).has(run) or @differs_at(:new_machine, old_id, new_id, run)
    }

    invariant every run in old runs { runs.has(run) }
    invariant every run: List<Text> {
      if @differs_at(:new_machine, old_id, new_id, run) and run[..run.size - 1] == lead_in {
        runs.has(run) or departures[at..].has(run[run.size - 1])
      }
    }

    run = lead_in + [event]
    prove run[..run.size - 1] == lead_in
    prove every other: List<Text> {
      if other.size > 0 and other[..other.size - 1] == lead_in and other[other.size - 1] == event {
        other == run
      }
    }

    runs.put(run)
  }
}

// The lead-ins after which the new machine allows more than the old state's own transitions stand
// for. Only those need a search.
fn Comparison.doubtful_lead_ins(self, old_id: StateId, new_id: StateId) -> List<List<Text>> {
  proved require old_id < @old_machine.names.size and new_id < @new_machine.names.size

  claim every lead_in in result { @is_lead_in(@old_machine.names[old_id], lead_in) }
  claim every run: List<Text> {
    if @differs_at(:new_machine, old_id, new_id, run) { result.has(run[..run.size - 1]) }
  }

  var doubtful = List<List<Text>>()
  lead_ins = @lead_ins(old_id)
  for lead_in, followers in lead_ins {
    invariant every listed in doubtful { lead_ins.has(listed) }
    invariant every run: List<Text> {
      if @differs_at(:new_machine, old_id, new_id, run) {
        doubtful.has(run[..run.size - 1]) or _rest.has(run[..run.size - 1])
      }
    }

    reached = @new_machine.follow(new_id, lead_in) else continue
    if @new_machine.moves[reached].any((event, _) => not followers.has(event)) {
      doubtful.push(lead_in)
    }
  }

  doubtful
}

// What may come before a gain's last event: nothing, or part of what an old event stands for. Each
// has the new events that come next in what the state's events stand for.
fn Comparison.lead_ins(self, old_id: StateId) -> Map<List<Text>, Set<Str>> {
  proved require old_id < @old_machine.names.size

  claim @are_lead_ins(result, @old_machine.names[old_id])
  claim every run: List<Text> {
    if @is_lead_in(@old_machine.names[old_id], run) { result.has(run) }
  }

  var runs = Map<List<Text>, Set<Str>>(), firsts = Set<Str>()
  old_state = @old_machine.names[old_id]
  exits = @old_machine.moves[old_id]
  for event, _ in exits {
    invariant @are_lead_ins(runs, old_state)
      and every first in firsts { @could_begin(old_state, [first]) }
    invariant every done, _ in exits {
      _rest.has(done) or every size in 1..@rulebook.meaning(old_state, done).size {
        runs.has(@rulebook.meaning(old_state, done)[..size])
      }
    }

    proof meaning_is_begun(self, old_id, event)
    meaning = @rulebook.rule_for(old_state, event) else {
      firsts.put(event)
      continue
    }

    firsts.put(meaning.first() else continue)
    spec before = runs
    for size in 1..meaning.size {
      invariant @are_lead_ins(runs, old_state)
      invariant every run, _ in before { runs.has(run) }
      invariant every shorter in 1..size { runs.has(meaning[..shorter]) }

      prove @old_machine.next(old_state, event) is not none
        and @is_lead_in(old_state, meaning[..size])
      runs.get_or_insert(meaning[..size], Set()).put(meaning[size])
    }
  }

  runs.put([], firsts)
  runs
}

spec fn Comparison.are_lead_ins(self, runs: Map<List<Text>, Set<Str>>, old_state: Str) -> Bool {
  every run, followers in runs {
    @is_lead_in(old_state, run)
      and every event in followers { @could_begin(old_state, run + [event]) }
  }
}

// The run is empty, or goes partway through the translation of an event that the state allows.
internal spec fn Comparison.is_lead_in(self, old_state: Str, run: [Text]) -> Bool {
  run.size == 0 or any event: Text {
    @old_machine.next(old_state, event) is not none
      and run.size < @rulebook.meaning(old_state, event).size
      and run.is_prefix_of(@rulebook.meaning(old_state, event))
  }
}

spec fn Comparison.differs_at(
  self,
  allowed_by: Version,
  old_id: StateId,
  new_id: StateId,
  step: [Text],
) -> Bool {
  require old_id < @old_machine.names.size and new_id < @new_machine.names.size

  old_state = @old_machine.names[old_id]
  match allowed_by {
    :old_machine => step.size == 1
      and @old_machine.next_id(old_id, step[0]) is not none
      and @new_machine.id_from(new_id, @rulebook.meaning(old_state, step[0])) is none
    :new_machine => step.size > 0
      and @is_lead_in(old_state, step[..step.size - 1])
      and @new_machine.id_from(new_id, step) is not none
      and not @could_begin(old_state, step)
  }
}

// One event, which only that machine allows.
spec fn Comparison.differs_by_exit(
  self,
  allowed_by: Version,
  old_id: StateId,
  new_id: StateId,
  step: [Text],
) -> Bool {
  require old_id < @old_machine.names.size and new_id < @new_machine.names.size

  if step.size != 1 { return false }
  in_old = @old_machine.moves[old_id].has(step[0])
  in_new = @new_machine.moves[new_id].has(step[0])
  in_old != in_new and in_old == (allowed_by == :old_machine)
}

proof fn no_rule_leaves_only_exits(
  comparison: Comparison,
  allowed_by: Version,
  old_id: StateId,
  new_id: StateId,
  step: [Text],
) {
  require old_id < comparison.old_machine.names.size and new_id < comparison.new_machine.names.size

  spec old_state = comparison.old_machine.names[old_id]

  require every event, _ in comparison.old_machine.moves[old_id] {
    comparison.rulebook.rule_for(old_state, event) is none
  }

  claim comparison.differs_at(allowed_by, old_id, new_id, step)
    == comparison.differs_by_exit(allowed_by, old_id, new_id, step)

  if step.size == 1 {
    event = step[0]
    if comparison.old_machine.moves[old_id].has(event) {
      prove comparison.begins(old_state, Future { events: step }.events, step)
    }
  }
}
