// Decides whether a run of new events begins the translation of anything that the old machine could
// go on to do. That may take several old events, some of which stand for nothing, and more than one
// may fit at each state, so it's a search.

part of migrate

// For each old state, the events that it allows and that have a rule there, by the first new event
// that they stand for, or by none. A state that has no such event isn't listed.
type Openers = Map<StateId, Map<Text?, List<Text>>>

fn find_openers(old_machine: Machine, rulebook: Rulebook) -> Openers {
  claim lists_openers(result, old_machine, rulebook)

  var openers = Openers()
  if rulebook.is_empty() { return openers }
  for old_id, exits in old_machine.moves {
    by_first = openers_among(exits, rulebook, old_machine.names[old_id])
    if not by_first.is_empty() { openers[old_id] = by_first }
  }

  openers
}

fn openers_among(
  exits: Map<Text, StateId>,
  rulebook: Rulebook,
  state: Str,
) -> Map<Text?, List<Text>> {
  claim every event, _ in exits {
    if rulebook.rule_for(state, event) is some(meaning) {
      result.get(meaning.first()) is some(events) and events.has(event)
    }
  }

  var by_first = Map<Text?, List<Text>>()
  for event, _ in exits {
    meaning = rulebook.rule_for(state, event) else continue
    by_first.get_or_insert(meaning.first(), []).push(event)
  }

  by_first
}

spec fn lists_openers(openers: Openers, old_machine: Machine, rulebook: Rulebook) -> Bool {
  every old_id, exits in old_machine.moves {
    every event, _ in exits {
      if rulebook.rule_for(old_machine.names[old_id], event) is some(meaning) {
        openers.get(old_id) is some(by_first)
          and by_first.get(meaning.first()) is some(events)
          and events.has(event)
      }
    }
  }
}

// The old machine could get to this state by events that stand for the first `done` of a run.
data Progress { old_id: StateId, done: Size }

// For some runs, the old states that have been found to begin them. Without it, each state in a
// long chain of events that stand for nothing would search the rest of the chain again.
type Begun = Map<List<Text>, Set<StateId>>

fn Migration.search_for(self, old_id: StateId, run: [Text], edit begun: Begun) -> Bool {
  proved require old_id < @old_machine.names.size and @is_right_about(begun)

  claim result == @could_begin(@old_machine.names[old_id], run)
  claim @is_right_about(begun)

  // What's been found from `at` on is the search's queue. Each has the index of the one before it.
  var found = Set.of([Progress { old_id, done: 0 }]), parents: List<Size> = [0], at: Size = 0
  while at < found.size {
    decreases @old_machine.names.size * (run.size + 1) - at

    progress = found.key_at(at)
    rest = run[progress.done..]
    if rest.is_empty() or (begun.get(rest) is some(ids) and ids.has(progress.old_id)) {
      while at > 0 {
        at = parents[at]
        earlier = found.key_at(at)
        begun.get_or_insert(run[earlier.done..], Set()).add(earlier.old_id)
      }

      return true
    }

    for next in @advances(progress, run) {
      if found.add(next) { parents.push(at) }
    }

    at += 1
  }

  false
}

spec fn Migration.is_right_about(self, begun: Begun) -> Bool {
  every run, ids in begun {
    every old_id in ids {
      old_id < @old_machine.names.size and @could_begin(@old_machine.names[old_id], run)
    }
  }
}

// Where each old event leads whose translation agrees with the rest of the run, as far as both go.
fn Migration.advances(self, from: Progress, run: [Text]) -> List<Progress> {
  proved require from.old_id < @old_machine.names.size and from.done < run.size

  // Only an event that stands for itself, for nothing or for what starts alike can agree.
  var events: List<Text> = [run[from.done]]
  if @openers.get(from.old_id) is some(by_first) {
    if by_first.get(run[from.done]) is some(alike) { events.extend(alike) }
    if by_first.get(none) is some(dropped) { events.extend(dropped) }
  }

  events.filter_map(event => @advance(from, run, event))
}

fn Migration.advance(self, from: Progress, run: [Text], event: Text) -> Progress? {
  proved require from.old_id < @old_machine.names.size and from.done < run.size

  old_id = try @old_machine.step(from.old_id, event)
  meaning = @rulebook.rule_for(@old_machine.names[from.old_id], event)
    else return if event == run[from.done] {
      Progress { old_id, done: from.done + 1 }
    } else {
      none
    }

  done = min(from.done + meaning.size, run.size)
  if meaning[..done - from.done] == run[from.done..done] { Progress { old_id, done } } else { none }
}

// Old events, with no limit on how many.
pub spec data Future { events: List<Text> }

// The run begins the translation of something that the old machine allows from this state.
pub spec fn Migration.could_begin(self, old_state: Str, run: [Text]) -> Bool {
  any future: Future {
    @translation_from(old_state, future.events) is some(translation)
      and run.is_prefix_of(translation)
  }
}

// What events stand for from an old state on, or none if the old machine refuses them there.
pub spec fn Migration.translation_from(self, old_state: Str, events: [Text]) -> [Text]? {
  event = events.first() else return []
  next = try @old_machine.next(old_state, event)
  @rulebook.meaning(old_state, event) + try @translation_from(next, events[1..])
}
