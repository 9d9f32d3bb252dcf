// Finds the gains at one pair of states. Start here to read anything in gains/.
//
// A gain's step is a run of new events that the new machine allows, but that doesn't begin the
// translation of any *future*, which is whatever the old machine could go on to do. Say that
// "clear" stands for "sign, pay", and the new machine also allows "sign, veto". That run is found
// like this:
//
// 1. All of a run but its last event is its *lead-in*. That's empty, or goes partway through what
//    one of the old state's events stands for, as "sign" does. lead_ins.stet lists them, and leaves
//    out those after which the old state's own events account for all that the new machine allows.
// 2. A lead-in takes the new machine to a state. The events that it allows there are its *exits*,
//    here "pay" and "veto". The *question* is which of them are *expected*, which means that some
//    future's translation has the exit just after the lead-in, as it has "pay". Any other exit is
//    called a *departure*, and makes a gain with the lead-in. departures.stet answers the question.
// 3. That takes a search, since a future may stand for the lead-in by several old events, with any
//    number of dropped ones among them. Old states that lead to each other by dropped events have
//    the same futures, so they count as one *group*. A point in the search is a *progress*: a
//    group, and how much of the lead-in the events on the way there stand for.
// 4. A progress's *outlook* is what one more transition does. It shows that an exit is expected, or
//    leads to further progress, or doesn't fit the lead-in. outlooks.stet works that out from the
//    group's *openers*, which are its transitions, filed under the new event that their
//    translations open with. openers.stet prepares the groups and their openers when a migration is
//    built.
// 5. The expected exits are those of all the outlooks that can be reached. A *plain search*
//    collects them and keeps nothing (plain_search.stet). A *table* keeps an answer for each
//    progress, for later questions to share (tables.stet). They give the same answers, and
//    budget.stet chooses.
//
// components.stet finds the groups, spans.stet stores a table's answers, and lemmas.stet is all
// proof.

part of migrate

// Lists their steps, shortest first, and then in the new machine's order.
fn Comparison.gains_at(
  self,
  old_id: StateId,
  new_id: StateId,
  limit: Size?,
  edit searches: Searches,
) -> List<List<Text>> {
  proved require old_id < @old_machine.names.size and new_id < @new_machine.names.size
  proved require @is_right_about(searches)

  claim are_distinct(result) and @is_right_about(searches)
  claim every run in result { @differs_at(:new_machine, old_id, new_id, run) }
  claim is_at_limit(result.size, limit) or every run: List<Text> {
    if @differs_at(:new_machine, old_id, new_id, run) { result.has(run) }
  }

  var runs = Set<List<Text>>()
  var lead_ins = @doubtful_lead_ins(old_id, new_id)
  lead_ins.sort_by(lead_in => (lead_in.size, @new_machine.exit_positions(new_id, lead_in)))
  for at, lead_in in lead_ins {
    invariant @is_right_about(searches)
    invariant every run in runs { @differs_at(:new_machine, old_id, new_id, run) }
    invariant every run: List<Text> {
      if @differs_at(:new_machine, old_id, new_id, run) {
        runs.has(run) or lead_ins[at..].has(run[..run.size - 1])
      }
    }

    @add_gains(old_id, new_id, lead_in, edit runs, edit searches)
    if is_at_limit(runs.size, limit) { break }
  }

  runs.into_list()
}

// Adds the gains that are one event longer than a lead-in, in the new machine's order.
fn Comparison.add_gains(
  self,
  old_id: StateId,
  new_id: StateId,
  lead_in: [Text],
  edit runs: Set<List<Text>>,
  edit searches: Searches,
) {
  proved require old_id < @old_machine.names.size and new_id < @new_machine.names.size
  proved require @is_right_about(searches) and @is_lead_in(@old_machine.names[old_id], lead_in)

  claim @is_right_about(searches)
  claim every run in runs {
    (old runs).has(run) or @differs_at(:new_machine, old_id, new_id, run)
  }

  claim every run in old runs { runs.has(run) }
  claim every run: List<Text> {
    if @differs_at(:new_machine, old_id, new_id, run) and run[..run.size - 1] == lead_in {
      runs.has(run)
    }
  }

  reached = @new_machine.follow(new_id, lead_in) else return
  departures = @departures(old_id, lead_in, reached, edit searches)
  for at, event in departures {
    invariant @is_right_about(searches)
    invariant every run in runs {
      (old runs).has(run) or @differs_at(:new_machine, old_id, new_id, run)
    }

    invariant every run in old runs { runs.has(run) }
    invariant every run: List<Text> {
      if @differs_at(:new_machine, old_id, new_id, run) and run[..run.size - 1] == lead_in {
        runs.has(run) or departures[at..].has(run[run.size - 1])
      }
    }

    run = lead_in + [event]
    prove run[..run.size - 1] == lead_in
    prove every other: List<Text> {
      if other.size > 0 and other[..other.size - 1] == lead_in and other[other.size - 1] == event {
        other == run
      }
    }

    runs.put(run)
  }
}

// Old events. An `any` over a plain List would only cover those that fit in memory, and the proofs
// make a future longer by an event at a time. A list in a spec type has no limit.
internal spec data Future { events: List<Text> }

// The run begins the translation of something that the old machine allows from this state.
internal spec fn Comparison.could_begin(self, old_state: Str, run: [Text]) -> Bool {
  any future: Future { @begins(old_state, future.events, run) }
}

internal spec fn Comparison.begins(self, old_state: Str, events: [Text], run: [Text]) -> Bool {
  @translation_from(old_state, events) is some(translation) and run.is_prefix_of(translation)
}

// What events stand for from an old state on, or none if the old machine refuses them there.
internal spec fn Comparison.translation_from(self, old_state: Str, events: [Text]) -> [Text]? {
  event = events.first() else return []
  if event.size > Size.max_items() { return none }  // Only a proof could hold such a name.
  next = try @old_machine.next(old_state, event)
  @rulebook.meaning(old_state, event) + try @translation_from(next, events[1..])
}
