// Lists the lead-ins that a gain at a pair of states could have. gains.stet explains the terms.

part of migrate

// The lead-ins after which the new machine allows more than the old state's own transitions stand
// for. Only those need a search.
fn Comparison.doubtful_lead_ins(self, old_id: StateId, new_id: StateId) -> List<List<Text>> {
  proved require old_id < @old_machine.names.size and new_id < @new_machine.names.size

  claim every lead_in in result { @is_lead_in(@old_machine.names[old_id], lead_in) }
  claim every run: List<Text> {
    if @differs_at(:new_machine, old_id, new_id, run) { result.has(run[..run.size - 1]) }
  }

  var doubtful = List<List<Text>>()
  lead_ins = @lead_ins(old_id)
  for lead_in, followers in lead_ins {
    invariant every listed in doubtful { lead_ins.has(listed) }
    invariant every run: List<Text> {
      if @differs_at(:new_machine, old_id, new_id, run) {
        doubtful.has(run[..run.size - 1]) or _rest.has(run[..run.size - 1])
      }
    }

    reached = @new_machine.follow(new_id, lead_in) else continue
    if @new_machine.moves[reached].any((event, _) => not followers.has(event)) {
      doubtful.push(lead_in)
    }
  }

  doubtful
}

// What may come before a gain's last event: nothing, or part of what an old event stands for. Each
// has the new events that come next in what the state's events stand for.
fn Comparison.lead_ins(self, old_id: StateId) -> Map<List<Text>, Set<Str>> {
  proved require old_id < @old_machine.names.size

  claim @are_lead_ins(result, @old_machine.names[old_id])
  claim every run: List<Text> {
    if @is_lead_in(@old_machine.names[old_id], run) { result.has(run) }
  }

  var runs = Map<List<Text>, Set<Str>>(), firsts = Set<Str>()
  old_state = @old_machine.names[old_id]
  exits = @old_machine.moves[old_id]
  for event, _ in exits {
    invariant @are_lead_ins(runs, old_state)
      and every first in firsts { @could_begin(old_state, [first]) }
    invariant every done, _ in exits {
      _rest.has(done) or every size in 1..@rulebook.meaning(old_state, done).size {
        runs.has(@rulebook.meaning(old_state, done)[..size])
      }
    }

    proof meaning_is_begun(self, old_id, event)
    meaning = @rulebook.meaning_of(old_state, event)
    firsts.put(meaning.first() else continue)
    spec before = runs
    for size in 1..meaning.size() {
      invariant @are_lead_ins(runs, old_state)
      invariant every run, _ in before { runs.has(run) }
      invariant every shorter in 1..size { runs.has(meaning.events_before(shorter)) }

      lead_in = meaning.events_before(size)
      prove @old_machine.next(old_state, event) is not none and @is_lead_in(old_state, lead_in)
      runs.get_or_insert(lead_in, Set()).put(meaning.event_at(size))
    }
  }

  runs.put([], firsts)
  runs
}

spec fn Comparison.are_lead_ins(self, runs: Map<List<Text>, Set<Str>>, old_state: Str) -> Bool {
  every run, followers in runs {
    @is_lead_in(old_state, run)
      and every event in followers { @could_begin(old_state, run + [event]) }
  }
}

// The run is empty, or goes partway through the translation of an event that the state allows.
internal spec fn Comparison.is_lead_in(self, old_state: Str, run: [Text]) -> Bool {
  run.size == 0 or any event: Text {
    @old_machine.next(old_state, event) is not none
      and run.size < @rulebook.meaning(old_state, event).size
      and run.is_prefix_of(@rulebook.meaning(old_state, event))
  }
}
