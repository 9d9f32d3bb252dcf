// Works out which of a new state's exits each group of old states expects, once for each group.
// gains.stet explains the terms.

part of migrate

type Table {
  // The positions of the exits that some group expects. An exit's *number* is its place in this
  // set, so those that are met together have neighboring numbers, however they were listed.
  met: Set<Size> = Set(),
  // The positions of the others.
  unmet: List<Size>,
  // The numbers of the expected exits, by what's left of the lead-in, and then by group.
  answers: Map<List<Text>, Map<StateId, Spans>> = Map(),
}

fn Table.new(exit_count: Size) -> Table {
  Table { unmet: List.filled_by(exit_count, position => Size(position)) }
}

fn Table.answer(self, progress: Progress, lead_in: [Text]) -> read Spans? {
  proved require progress.done <= lead_in.size

  (try @answers.get(lead_in[progress.done..])).get(progress.leader)
}

// Returns the positions of the departures, in order.
fn Comparison.look_up(self, edit table: Table, start: Progress, question: Question) -> List<Size> {
  proved require @is_within(start, question.lead_in) and @is_right_table(table, question.exits)

  claim @is_right_table(table, question.exits) and @are_departures(result, start, question)

  if table.answer(start, question.lead_in) is none { @fill(edit table, start, question) }
  answer = table.answer(start, question.lead_in) else panic("the table has been filled")
  prove @is_right_answer(
    answer,
    table.met,
    start.leader,
    question.lead_in[start.done..],
    question.exits,
  )
  missed = answer.gaps(table.met.size).map(number => table.met.key_at(number))
  prove every position: Size {
    missed.has(position) == (table.met.has(position) and not holds(answer, table.met, position))
  }

  var positions = missed + table.unmet
  prove @are_departures(positions, start, question)
  positions.sort()
  positions
}

// Adds the answers for the start and for all that it leads to, furthest first.
fn Comparison.fill(self, edit table: Table, start: Progress, question: Question) {
  proved require @is_within(start, question.lead_in) and @is_right_table(table, question.exits)

  claim @is_right_table(table, question.exits) and table.has_answer(start, question.lead_in)

  lead_in = question.lead_in
  var outlooks = @unanswered(table, start, question)
  spec unsorted = outlooks

  // An answer is made from those of its nexts, which have done more of the lead-in, or as much at a
  // lower rank. So the order has two keys. `sort_by_int` takes just one, but it's stable, so it
  // sorts by the lesser key first and the main one last.
  outlooks.sort_by_int(outlook => @openers.rank(outlook.from.leader))
  outlooks.sort_by_int(outlook => -outlook.from.done)
  spec sorted = outlooks
  prove is_permutation(sorted, unsorted)
  proof order_keeps_closure(self, unsorted, sorted, table, question)
  prove every j in 0..sorted.size {
    every i in 0..j { not @is_further(sorted[j].from, sorted[i].from) }
  }

  for at, outlook in take outlooks {
    invariant @has_right_answers(table, question.exits) and table.extends(old table, lead_in)
    invariant every i in 0..at { table.has_answer(sorted[i].from, lead_in) }

    @add_answer(edit table, outlook, question)
  }

  table.unmet.retain(position => not table.met.has(position))
}

fn Comparison.unanswered(self, table: Table, start: Progress, question: Question) -> List<Outlook> {
  proved require @is_within(start, question.lead_in)

  claim result.size > 0 and result[0].from == start and @are_closed(result, table, question)

  // What's been found but has no outlook yet is the search's queue.
  var found = Set.of([start]), outlooks = List<Outlook>()
  while outlooks.size < found.size {
    decreases @old_machine.names.size * (question.lead_in.size + 1) - outlooks.size

    invariant outlooks.size <= found.size and found.size > 0 and found.key_at(0) == start
    invariant every progress in found { @is_within(progress, question.lead_in) }
    invariant every i, listed in outlooks {
      listed.from == found.key_at(i)
        and @is_right_outlook(listed, question)
        and every next in listed.nexts {
          found.has(next) or table.has_answer(next, question.lead_in)
        }
    }

    proof nothing_is_found_twice(self, found, question.lead_in)
    outlook = @outlook(found.key_at(outlooks.size), question)
    spec before = found.keys()
    for at, next in outlook.nexts {
      invariant before.is_prefix_of(found.keys())
      invariant every progress in found { @is_within(progress, question.lead_in) }
      invariant every done in outlook.nexts[..at] {
        found.has(done) or table.has_answer(done, question.lead_in)
      }

      if table.answer(next, question.lead_in) is none { found.add(next) }
    }

    outlooks.push(outlook)
  }

  outlooks
}

fn Comparison.add_answer(self, edit table: Table, outlook: Outlook, question: Question) {
  proved require @has_right_answers(table, question.exits)
  proved require @is_within(outlook.from, question.lead_in) and @is_right_outlook(outlook, question)
  proved require every next in outlook.nexts { table.has_answer(next, question.lead_in) }

  claim @has_right_answers(table, question.exits) and table.extends(old table, question.lead_in)
  claim table.has_answer(outlook.from, question.lead_in)

  further = outlook.nexts.map(next => {
    copy (table.answer(next, question.lead_in) else panic("the furthest come first"))
  })

  numbers = number_all(edit table.met, outlook.expected)
  answer = Spans.union(numbers, further)
  prove @has_right_answers(table, question.exits)
  prove every i, next in outlook.nexts {
    @is_right_answer(
      further[i],
      table.met,
      next.leader,
      question.lead_in[next.done..],
      question.exits,
    )
  }

  rest = question.lead_in[outlook.from.done..]
  prove @is_right_answer(answer, table.met, outlook.from.leader, rest, question.exits)
  table.answers.get_or_insert(rest, Map())[outlook.from.leader] = answer
}

// Returns each exit's number, giving the next ones to those that are new.
fn number_all(edit met: Set<Size>, positions: [Size]) -> List<Size> {
  claim (old met).keys().is_prefix_of(met.keys())
  claim every position: Size {
    met.has(position) == ((old met).has(position) or positions.has(position))
  }

  claim result.size == positions.size
    and every i, number in result { met.position(positions[i]) == number }

  var numbers = List<Size>()
  for at, position in positions {
    invariant numbers.size == at
      and every i, number in numbers { met.position(positions[i]) == number }

    met.add(position)
    numbers.push(met.position(position) else panic("it was just added"))
  }

  numbers
}

spec fn Table.has_answer(self, progress: Progress, lead_in: [Text]) -> Bool {
  progress.done <= lead_in.size
    and @answers.get(lead_in[progress.done..]) is some(by_group)
    and by_group.has(progress.leader)
}

spec fn Table.extends(self, earlier: Table, lead_in: [Text]) -> Bool {
  @unmet == earlier.unmet
    and (every position in earlier.met { @met.has(position) })
    and every progress: Progress {
      if earlier.has_answer(progress, lead_in) { @has_answer(progress, lead_in) }
    }
}

// The outlooks are right, and each of their nexts has an answer or an outlook of its own.
spec fn Comparison.are_closed(self, outlooks: [Outlook], table: Table, question: Question) -> Bool {
  every outlook in outlooks {
    @is_within(outlook.from, question.lead_in)
      and @is_right_outlook(outlook, question)
      and every next in outlook.nexts {
        table.has_answer(next, question.lead_in) or any other in outlooks { other.from == next }
      }
  }
}

spec fn Comparison.is_right_table(self, table: Table, exits: Map<Text, StateId>) -> Bool {
  @has_right_answers(table, exits) and every position: Size {
    table.unmet.has(position) == (position < exits.size and not table.met.has(position))
  }
}

spec fn Comparison.has_right_answers(self, table: Table, exits: Map<Text, StateId>) -> Bool {
  (every position in table.met { position < exits.size })
    and every rest, by_group in table.answers {
      every leader, answer in by_group { @is_right_answer(answer, table.met, leader, rest, exits) }
    }
}

spec fn Comparison.is_right_answer(
  self,
  answer: Spans,
  met: Set<Size>,
  leader: StateId,
  rest: [Text],
  exits: Map<Text, StateId>,
) -> Bool {
  (every number: Size {
    if answer.has(number) { number < met.size }
  })
    and every position: Size {
      holds(answer, met, position) == @expects(leader, rest, exits, position)
    }
}

spec fn holds(answer: Spans, met: Set<Size>, position: Size) -> Bool {
  met.position(position) is some(number) and answer.has(number)
}

proof fn order_keeps_closure(
  comparison: Comparison,
  before: [Outlook],
  after: [Outlook],
  table: Table,
  question: Question,
) {
  require is_permutation(after, before), comparison.are_closed(before, table, question)

  claim comparison.are_closed(after, table, question)
}
