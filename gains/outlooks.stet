// Looks one transition into what the old machine could go on to do, given that its translation has
// to start with a lead-in. gains.stet explains the terms.

part of migrate

// Which of a new state's events could follow the lead-in, in a translation?
data Question { lead_in: [Text], exits: read Map<Text, StateId> }

// The old machine could get to the group that has this leader, by events that stand for the first
// `done` events of the lead-in.
data Progress { leader: StateId, done: Size }

data Outlook {
  from: Progress,
  // The events that one transition puts just after the lead-in, by their positions in the exits.
  expected: List<Size> = [],
  // Where the transitions lead whose translations don't get that far, but agree as far as they go.
  nexts: List<Progress> = [],
}

fn Comparison.outlook(self, from: Progress, question: Question) -> Outlook {
  proved require @is_within(from, question.lead_in)

  claim result.from == from and @is_right_outlook(result, question)

  var outlook = Outlook { from }
  if question.lead_in.get(from.done) is some(first)
      and not @openers.may_lead_to(from.leader, first) {
    proof nothing_is_expected_too_low(self, from, question)
    return outlook
  }

  if @openers.group(from.leader) is some(group) {
    outlook.nexts = group.skips_to.map(leader => Progress { leader, done: from.done })
  }

  prove every next in outlook.nexts { @is_advance(from, next, question) } by {
    skip_is_an_advance(self, from, next, question)
  }

  if question.lead_in.get(from.done) is some(event) {
    alike = @openers_of(from.leader, event)
    for at, opener in alike {
      invariant every earlier in alike[..at] { @takes_in(outlook, earlier, question) }

      @take_in(opener, question, edit outlook)
    }
  } else {
    outlook.expected = @first_events(from.leader, question.exits)
    prove every position in outlook.expected { @expects_at(from, question, position) } by {
      first_event_is_expected(self, from, question, position)
    }
  }

  prove every opener: Opener {
    if @is_in_group(opener, from.leader) { @takes_in(outlook, opener, question) }
  } by {
    opener_is_listed(self, opener, from.leader)
  }

  proof outlook_is_complete(self, outlook, question)
  outlook
}

// The group's transitions whose translations start with this event.
fn Comparison.openers_of(self, leader: StateId, first: Str) -> List<Opener> {
  proved require @is_leader(leader)

  claim every opener in result { @opens_with(opener, leader, first) }
  claim every opener: Opener {
    if @opens_with(opener, leader, first) { result.has(opener) }
  } by {
    opener_is_listed(self, opener, leader)
  }

  var found = List<Opener>()
  if @openers.group(leader) is some(group) and group.by_first.get(first) is some(alike) {
    found.extend(alike)
  }

  if @old_machine.moves[leader].position(first) is some(position)
      and @rulebook.meaning_of(@old_machine.names[leader], first) is :itself(_) {
    found.push(Opener { from: leader, position })
  }

  found
}

// The positions of the exits that the translation of one of the group's transitions starts with.
fn Comparison.first_events(self, leader: StateId, exits: Map<Text, StateId>) -> List<Size> {
  proved require @is_leader(leader)

  claim every position: Size {
    result.has(position)
      == (position < exits.size and @is_first_event(leader, exits.key_at(position)))
  }

  var positions = List<Size>()
  moves = @old_machine.moves[leader]
  for event, _ in moves {
    invariant every listed: Size {
      positions.has(listed)
        == (listed < exits.size
          and @is_plain_exit(leader, exits.key_at(listed))
          and not _rest.has(exits.key_at(listed)))
    }

    position = exits.position(event) else continue
    if @rulebook.meaning_of(@old_machine.names[leader], event) is :itself(_) {
      positions.push(position)
    }
  }

  if @openers.group(leader) is some(group) {
    for first, _ in group.by_first {
      invariant every listed: Size {
        positions.has(listed)
          == (listed < exits.size
            and (@is_plain_exit(leader, exits.key_at(listed))
              or (group.by_first.has(exits.key_at(listed))
                and not _rest.has(exits.key_at(listed)))))
      }

      positions.push(exits.position(first) else continue)
    }
  }

  positions
}

// Adds what comes of a transition whose translation starts as the rest of the lead-in does.
fn Comparison.take_in(self, opener: Opener, question: Question, edit outlook: Outlook) {
  proved require @is_within(outlook.from, question.lead_in) and @is_sound(outlook, question)
  proved require question.lead_in.get(outlook.from.done) is some(first)
    and @opens_with(opener, outlook.from.leader, first)

  claim outlook.from == old outlook.from and @is_sound(outlook, question)
  claim (old outlook.expected).is_prefix_of(outlook.expected)
    and (old outlook.nexts).is_prefix_of(outlook.nexts)
  claim @takes_in(outlook, opener, question)

  moves = @old_machine.moves[opener.from]
  done = outlook.from.done
  rest = question.lead_in[done..]
  meaning = @rulebook.meaning_of(@old_machine.names[opener.from], moves.key_at(opener.position))
  if not meaning.agrees_with(rest) { return }
  if meaning.size() > rest.size {
    position = question.exits.position(meaning.event_at(rest.size)) else return
    proof opener_begins(self, opener, outlook.from.leader, rest + [question.exits.key_at(position)])
    outlook.expected.push(position)
  } else {
    leader = @openers.leader(moves.value_at(opener.position))
    next = Progress { leader, done: done + meaning.size() }
    proof opener_is_an_advance(self, opener, outlook.from, next, question)
    outlook.nexts.push(next)
  }
}

// The exit at this position could come just after the lead-in.
spec fn Comparison.expects(
  self,
  leader: StateId,
  lead_in: [Text],
  exits: Map<Text, StateId>,
  position: Size,
) -> Bool {
  leader < @old_machine.names.size
    and position < exits.size
    and @could_begin(@old_machine.names[leader], lead_in + [exits.key_at(position)])
}

spec fn Comparison.expects_at(
  self,
  progress: Progress,
  question: Question,
  position: Size,
) -> Bool {
  progress.done <= question.lead_in.size
    and @expects(progress.leader, question.lead_in[progress.done..], question.exits, position)
}

spec fn Comparison.is_leader(self, old_id: StateId) -> Bool {
  old_id < @old_machine.names.size and @openers.leader(old_id) == old_id
}

spec fn Comparison.is_within(self, progress: Progress, lead_in: [Text]) -> Bool {
  @is_leader(progress.leader) and progress.done <= lead_in.size
}

// An exit is expected just when the outlook lists it, or it's expected from one of the nexts.
spec fn Comparison.is_right_outlook(self, outlook: Outlook, question: Question) -> Bool {
  @is_sound(outlook, question) and every position: Size {
    if @expects_at(outlook.from, question, position) { @explains(outlook, question, position) }
  }
}

spec fn Comparison.is_sound(self, outlook: Outlook, question: Question) -> Bool {
  (every position in outlook.expected { @expects_at(outlook.from, question, position) })
    and every next in outlook.nexts { @is_advance(outlook.from, next, question) }
}

spec fn Comparison.explains(self, outlook: Outlook, question: Question, position: Size) -> Bool {
  outlook.expected.has(position)
    or any next in outlook.nexts { @expects_at(next, question, position) }
}

spec fn Comparison.is_advance(self, from: Progress, to: Progress, question: Question) -> Bool {
  @is_within(to, question.lead_in) and @is_further(to, from) and every position: Size {
    if @expects_at(to, question, position) { @expects_at(from, question, position) }
  }
}

// A search never goes round in a circle, since each advance is further by this measure.
spec fn Comparison.is_further(self, a: Progress, b: Progress) -> Bool {
  a.done > b.done or (a.done == b.done and @openers.rank(a.leader) < @openers.rank(b.leader))
}

spec fn Comparison.is_in_group(self, opener: Opener, leader: StateId) -> Bool {
  opener.is_in(@old_machine) and @openers.leader(opener.from) == leader
}

spec fn Comparison.opens_with(self, opener: Opener, leader: StateId, first: Str) -> Bool {
  @is_in_group(opener, leader) and opener.meaning(@old_machine, @rulebook).first() == first
}

spec fn Comparison.is_plain_exit(self, old_id: StateId, event: Str) -> Bool {
  old_id < @old_machine.names.size
    and @old_machine.moves[old_id].has(event)
    and @rulebook.rule_for(@old_machine.names[old_id], event) is none
}

spec fn Comparison.is_first_event(self, leader: StateId, event: Str) -> Bool {
  @is_plain_exit(leader, event)
    or (@openers.group(leader) is some(group) and group.by_first.has(event))
}

// The outlook has whatever comes of this transition.
spec fn Comparison.takes_in(self, outlook: Outlook, opener: Opener, question: Question) -> Bool {
  if not opener.is_in(@old_machine) or outlook.from.done > question.lead_in.size { return false }
  meaning = opener.meaning(@old_machine, @rulebook)
  rest = question.lead_in[outlook.from.done..]
  if meaning.is_prefix_of(rest) {
    to = @openers.leader(opener.target(@old_machine))
    return (meaning.size == 0 and to == outlook.from.leader) or any next in outlook.nexts {
      next.leader == to and next.done == outlook.from.done + meaning.size
    }
  }

  if meaning.size <= rest.size or not rest.is_prefix_of(meaning) { return true }
  position = question.exits.position(meaning[rest.size]) else return true
  outlook.expected.has(position)
}
