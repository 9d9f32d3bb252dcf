// Decides whether a run of new events begins the translation of anything that the old machine could
// go on to do. That may take several old events, some of which stand for nothing, and more than one
// may fit at each state, so it's a search.

part of migrate

// For each old state, the events that it allows and that have a rule there, by the first new event
// that they stand for, or by none. A state that has no such event isn't listed.
type Openers = Map<StateId, Map<Text?, List<Text>>>

fn find_openers(old_machine: Machine, rulebook: Rulebook) -> Openers {
  claim lists_openers(result, old_machine, rulebook)

  var openers = Openers()
  if rulebook.is_empty() { return openers }
  for old_id, exits in old_machine.moves {
    by_first = openers_among(exits, rulebook, old_machine.names[old_id])
    if not by_first.is_empty() { openers[old_id] = by_first }
  }

  openers
}

fn openers_among(
  exits: Map<Text, StateId>,
  rulebook: Rulebook,
  state: Str,
) -> Map<Text?, List<Text>> {
  claim every event, _ in exits {
    if rulebook.rule_for(state, event) is some(meaning) {
      result.get(meaning.first()) is some(events) and events.has(event)
    }
  }

  var by_first = Map<Text?, List<Text>>()
  for event, _ in exits {
    meaning = rulebook.rule_for(state, event) else continue
    by_first.get_or_insert(meaning.first(), []).push(event)
  }

  by_first
}

spec fn lists_openers(openers: Openers, old_machine: Machine, rulebook: Rulebook) -> Bool {
  every old_id, exits in old_machine.moves {
    every event, _ in exits {
      if rulebook.rule_for(old_machine.names[old_id], event) is some(meaning) {
        openers.get(old_id) is some(by_first)
          and by_first.get(meaning.first()) is some(events)
          and events.has(event)
      }
    }
  }
}

// The old machine could get to this state by events that stand for the first `done` of a run.
data Progress { old_id: StateId, done: Size }

// For some runs, the old states that have been found to begin them. Without it, each state in a
// long chain of events that stand for nothing would search the rest of the chain again.
type Begun = Map<List<Text>, Set<StateId>>

fn Comparison.search_for(self, old_id: StateId, run: [Text], edit begun: Begun) -> Bool {
  proved require old_id < @old_machine.names.size and @is_right_about(begun)

  claim result == @could_begin(@old_machine.names[old_id], run)
  claim @is_right_about(begun)

  // What's been found from `at` on is the search's queue. Each has the index of the one before it.
  var found = Set.of([Progress { old_id, done: 0 }]), parents: List<Size> = [0], at: Size = 0
  while at < found.size {
    decreases @old_machine.names.size * (run.size + 1) - at

    invariant @is_right_about(begun) and @is_trail(found.keys(), parents, old_id, run)
    invariant every i in 0..at { @is_expanded(found.keys(), found.key_at(i), run) }

    proof nothing_is_found_twice(self, found, run)
    progress = found.key_at(at)
    rest = run[progress.done..]
    if rest.is_empty() or (begun.get(rest) is some(ids) and ids.has(progress.old_id)) {
      proof empty_run_is_begun(self, @old_machine.names[progress.old_id])
      while at > 0 {
        invariant at < found.size and @could_finish(found.key_at(at), run)
        invariant @is_right_about(begun)

        at = parents[at]
        earlier = found.key_at(at)
        begun.get_or_insert(run[earlier.done..], Set()).add(earlier.old_id)
      }

      return true
    }

    spec before = found.keys()
    nexts = @advances(progress, run)
    for i, next in nexts {
      invariant @is_trail(found.keys(), parents, old_id, run) and before.is_prefix_of(found.keys())
      invariant every added in nexts[..i] { found.keys().has(added) }

      if found.add(next) { parents.push(at) }
    }

    at += 1
  }

  prove every future: Future { not @begins(@old_machine.names[old_id], future.events, run) } by {
    nothing_finishes(self, found.keys(), found.key_at(0), run, future.events)
  }

  false
}

spec fn Comparison.is_right_about(self, begun: Begun) -> Bool {
  every run, ids in begun {
    every old_id in ids {
      old_id < @old_machine.names.size and @could_begin(@old_machine.names[old_id], run)
    }
  }
}

// Where each old event leads whose translation agrees with the rest of the run, as far as both go.
fn Comparison.advances(self, from: Progress, run: [Text]) -> List<Progress> {
  proved require from.old_id < @old_machine.names.size and from.done < run.size

  claim every to in result {
    @is_within(to, run) and (not @could_finish(to, run) or @could_finish(from, run))
  }

  claim every event: Text {
    if @advance(from, run, event) is some(to) { result.has(to) }
  }

  prove every event: Text {
    if @advance(from, run, event) is some(to) {
      not @could_finish(to, run) or @could_finish(from, run)
    }
  } by {
    if @advance(from, run, event) is some(to) { finishing_carries_back(self, from, run, event, to) }
  }

  // Only an event that stands for itself, for nothing or for what starts alike can agree.
  var events: List<Text> = [run[from.done]]
  if @openers.get(from.old_id) is some(by_first) {
    if by_first.get(run[from.done]) is some(alike) { events.extend(alike) }
    if by_first.get(none) is some(dropped) { events.extend(dropped) }
  }

  prove every event: Text {
    if @advance(from, run, event) is not none { events.has(event) }
  } by {
    if @rulebook.rule_for(@old_machine.names[from.old_id], event) is some(meaning) {
      prove meaning.size == 0 or meaning.first() == run[from.done]
    }
  }

  var found = List<Progress>()
  for at, event in events {
    invariant every to in found {
      @is_within(to, run) and (not @could_finish(to, run) or @could_finish(from, run))
    }

    invariant every earlier in events[..at] {
      if @advance(from, run, earlier) is some(to) { found.has(to) }
    }

    found.push(@advance(from, run, event) else continue)
  }

  found
}

fn Comparison.advance(self, from: Progress, run: [Text], event: Text) -> Progress? {
  proved require from.old_id < @old_machine.names.size and from.done < run.size

  claim if result is some(to) { @is_advance(from, run, event, to) }
  claim every to: Progress {
    if @is_advance(from, run, event, to) { result == to }
  }

  old_id = try @old_machine.step(from.old_id, event)
  meaning = @rulebook.rule_for(@old_machine.names[from.old_id], event)
    else return if event == run[from.done] {
      Progress { old_id, done: from.done + 1 }
    } else {
      none
    }

  done = min(from.done + meaning.size, run.size)
  if meaning[..done - from.done] == run[from.done..done] { Progress { old_id, done } } else { none }
}

// Old events, with no limit on how many.
internal spec data Future { events: List<Text> }

// The run begins the translation of something that the old machine allows from this state.
internal spec fn Comparison.could_begin(self, old_state: Str, run: [Text]) -> Bool {
  any future: Future { @begins(old_state, future.events, run) }
}

internal spec fn Comparison.begins(self, old_state: Str, events: [Text], run: [Text]) -> Bool {
  @translation_from(old_state, events) is some(translation) and run.is_prefix_of(translation)
}

// What events stand for from an old state on, or none if the old machine refuses them there.
internal spec fn Comparison.translation_from(self, old_state: Str, events: [Text]) -> [Text]? {
  event = events.first() else return []
  if event.size > Size.max_items() { return none }  // Only a proof could hold such a name.
  next = try @old_machine.next(old_state, event)
  @rulebook.meaning(old_state, event) + try @translation_from(next, events[1..])
}

spec fn Comparison.is_within(self, progress: Progress, run: [Text]) -> Bool {
  progress.old_id < @old_machine.names.size and progress.done <= run.size
}

spec fn Comparison.could_finish(self, progress: Progress, run: [Text]) -> Bool {
  @is_within(progress, run)
    and @could_begin(@old_machine.names[progress.old_id], run[progress.done..])
}

spec fn Comparison.is_advance(
  self,
  from: Progress,
  run: [Text],
  event: Text,
  to: Progress,
) -> Bool {
  if not @is_within(from, run) { return false }
  meaning = @rulebook.meaning(@old_machine.names[from.old_id], event)
  @old_machine.step(from.old_id, event) == to.old_id
    and to.done == min(from.done + meaning.size, run.size)
    and meaning[..to.done - from.done] == run[from.done..to.done]
}

// The search began at this state, and if the run can be finished from one place, it can from its
// parent.
spec fn Comparison.is_trail(
  self,
  found: [Progress],
  parents: [Size],
  old_id: StateId,
  run: [Text],
) -> Bool {
  parents.size == found.size > 0
    and found[0] == Progress { old_id, done: 0 }
    and (every progress in found { @is_within(progress, run) })
    and every i in 1..found.size {
      parents[i] < i and (not @could_finish(found[i], run) or @could_finish(found[parents[i]], run))
    }
}

// The run isn't finished here, and all that's one old event further on has been found.
spec fn Comparison.is_expanded(self, found: [Progress], from: Progress, run: [Text]) -> Bool {
  from.old_id < @old_machine.names.size and from.done < run.size and every event: Text {
    if @advance(from, run, event) is some(to) { found.has(to) }
  }
}

proof fn empty_run_is_begun(comparison: Comparison, old_state: Text) {
  claim comparison.could_begin(old_state, [])
}

proof fn finishing_carries_back(
  comparison: Comparison,
  from: Progress,
  run: [Text],
  event: Text,
  to: Progress,
) {
  require comparison.is_advance(from, run, event, to)

  claim if comparison.could_finish(to, run) { comparison.could_finish(from, run) }

  names = comparison.old_machine.names
  prove every future: Future {
    if comparison.begins(names[to.old_id], future.events, run[to.done..]) {
      comparison.could_begin(names[from.old_id], run[from.done..])
    }
  } by {
    longer = Future { events: [event] + future.events }
    prove longer.events[1..] == future.events
    prove comparison.begins(names[from.old_id], longer.events, run[from.done..])
  }
}

// If the search ran out, no events at all finish the run from anywhere that it found.
proof fn nothing_finishes(
  comparison: Comparison,
  found: [Progress],
  from: Progress,
  run: [Text],
  events: [Text],
) {
  require found.has(from), every progress in found { comparison.is_expanded(found, progress, run) }
  decreases events.size

  claim not comparison.begins(comparison.old_machine.names[from.old_id], events, run[from.done..])

  old_state = comparison.old_machine.names[from.old_id]
  if comparison.begins(old_state, events, run[from.done..]) {
    event = events[0]
    meaning = comparison.rulebook.meaning(old_state, event)
    to = Progress {
      old_id: comparison.old_machine.moves[from.old_id][event],
      done: min(from.done + meaning.size, run.size),
    }

    nothing_finishes(comparison, found, to, run, events[1..])
  }
}

proof fn nothing_is_found_twice(comparison: Comparison, found: Set<Progress>, run: [Text]) {
  require every progress in found.keys() { comparison.is_within(progress, run) }

  claim found.size <= comparison.old_machine.names.size * (run.size + 1)

  pigeonhole_in_range(
    found.keys(),
    progress => progress.old_id * (run.size + 1) + progress.done,
    0,
    comparison.old_machine.names.size * (run.size + 1),
  )
}
