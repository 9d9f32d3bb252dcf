// Looks one step into what the old machine could go on to do, given that its translation has to
// start with a lead-in. departures.stet puts the steps together.

part of migrate

// Which of a new state's events could follow the lead-in, in a translation?
data Question { lead_in: [Text], exits: read Map<Text, StateId> }

// The old machine could get to this group by events that stand for the first `done` of a run.
data Progress { old_id: StateId, done: Size }

data Outlook {
  from: Progress,
  // The events that one transition puts just after the lead-in, by their positions in the exits.
  expected: List<Size> = [],
  // Where the transitions lead whose translations don't get that far, but agree as far as they go.
  nexts: List<Progress> = [],
}

fn Comparison.outlook(self, from: Progress, question: Question) -> Outlook {
  var outlook = Outlook { from }
  if @openers.group(from.old_id) is some(group) {
    outlook.nexts = group.skips_to.map(old_id => Progress { old_id, done: from.done })
  }

  if question.lead_in.get(from.done) is some(event) {
    for opener in @openers_of(from.old_id, event) { @follow(opener, question, edit outlook) }
  } else {
    outlook.expected = @first_events(from.old_id, question.exits)
  }

  outlook
}

// The group's transitions whose translations start with this event.
fn Comparison.openers_of(self, leader: StateId, first: Str) -> List<Opener> {
  var found = List<Opener>()
  if @openers.group(leader) is some(group) and group.by_first.get(first) is some(alike) {
    found.extend(alike)
  }

  if @old_machine.moves[leader].position(first) is some(position)
      and @rulebook.rule_for(@old_machine.names[leader], first) is none {
    found.push(Opener { from: leader, position })
  }

  found
}

// The positions of the exits that the translation of one of the group's transitions starts with.
fn Comparison.first_events(self, leader: StateId, exits: Map<Text, StateId>) -> List<Size> {
  var positions = List<Size>()
  for event, _ in @old_machine.moves[leader] {
    position = exits.position(event) else continue
    if @rulebook.rule_for(@old_machine.names[leader], event) is none { positions.push(position) }
  }

  if @openers.group(leader) is some(group) {
    for first, _ in group.by_first { positions.push(exits.position(first) else continue) }
  }

  positions
}

// Adds what comes of a transition whose translation starts as the rest of the lead-in does.
fn Comparison.follow(self, opener: Opener, question: Question, edit outlook: Outlook) {
  moves = @old_machine.moves[opener.from]
  done = outlook.from.done
  rest = question.lead_in[done..]
  meaning = @rulebook.rule_for(@old_machine.names[opener.from], moves.key_at(opener.position))
    else rest[..1]
  if meaning.first_items(rest.size) != rest.first_items(meaning.size) { return }
  if meaning.get(rest.size) is some(event) {
    outlook.expected.push(question.exits.position(event) else return)
  } else {
    old_id = @openers.leader(moves.value_at(opener.position))
    outlook.nexts.push(Progress { old_id, done: done + meaning.size })
  }
}

// Old events, with no limit on how many.
internal spec data Future { events: List<Text> }

// The run begins the translation of something that the old machine allows from this state.
internal spec fn Comparison.could_begin(self, old_state: Str, run: [Text]) -> Bool {
  any future: Future { @begins(old_state, future.events, run) }
}

internal spec fn Comparison.begins(self, old_state: Str, events: [Text], run: [Text]) -> Bool {
  @translation_from(old_state, events) is some(translation) and run.is_prefix_of(translation)
}

// What events stand for from an old state on, or none if the old machine refuses them there.
internal spec fn Comparison.translation_from(self, old_state: Str, events: [Text]) -> [Text]? {
  event = events.first() else return []
  if event.size > Size.max_items() { return none }  // Only a proof could hold such a name.
  next = try @old_machine.next(old_state, event)
  @rulebook.meaning(old_state, event) + try @translation_from(next, events[1..])
}

// The exit at this position could come just after the lead-in.
spec fn Comparison.expects(
  self,
  old_id: StateId,
  lead_in: [Text],
  exits: Map<Text, StateId>,
  position: Size,
) -> Bool {
  old_id < @old_machine.names.size
    and position < exits.size
    and @could_begin(@old_machine.names[old_id], lead_in + [exits.key_at(position)])
}

spec fn Comparison.is_within(self, progress: Progress, run: [Text]) -> Bool {
  progress.old_id < @old_machine.names.size and progress.done <= run.size
}

spec fn Comparison.could_finish(self, progress: Progress, run: [Text]) -> Bool {
  @is_within(progress, run)
    and @could_begin(@old_machine.names[progress.old_id], run[progress.done..])
}

spec fn Comparison.is_advance(
  self,
  from: Progress,
  run: [Text],
  event: Text,
  to: Progress,
) -> Bool {
  if not @is_within(from, run) { return false }
  meaning = @rulebook.meaning(@old_machine.names[from.old_id], event)
  @old_machine.step(from.old_id, event) == to.old_id
    and to.done == min(from.done + meaning.size, run.size)
    and meaning[..to.done - from.done] == run[from.done..to.done]
}

proof fn empty_run_is_begun(comparison: Comparison, old_state: Text) {
  claim comparison.could_begin(old_state, [])
}

proof fn finishing_carries_back(
  comparison: Comparison,
  from: Progress,
  run: [Text],
  event: Text,
  to: Progress,
) {
  require comparison.is_advance(from, run, event, to)

  claim if comparison.could_finish(to, run) { comparison.could_finish(from, run) }

  names = comparison.old_machine.names
  prove every future: Future {
    if comparison.begins(names[to.old_id], future.events, run[to.done..]) {
      comparison.could_begin(names[from.old_id], run[from.done..])
    }
  } by {
    longer = Future { events: [event] + future.events }
    prove longer.events[1..] == future.events
    prove comparison.begins(names[from.old_id], longer.events, run[from.done..])
  }
}

proof fn nothing_is_found_twice(comparison: Comparison, found: Set<Progress>, run: [Text]) {
  require every progress in found.keys() { comparison.is_within(progress, run) }

  claim found.size <= comparison.old_machine.names.size * (run.size + 1)

  pigeonhole_in_range(
    found.keys(),
    progress => progress.old_id * (run.size + 1) + progress.done,
    0,
    comparison.old_machine.names.size * (run.size + 1),
  )
}
