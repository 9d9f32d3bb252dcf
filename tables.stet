// Works out which of a new state's exits each group of old states expects, once for each group.

part of migrate

type Table {
  // The positions of the exits that some group expects. An exit's *number* is its place in this
  // set, so those that are met together have neighboring numbers, however they were listed.
  met: Set<Size> = Set(),
  // The positions of the others.
  unmet: List<Size>,
  // The numbers of the expected exits, by what's left of the lead-in, and then by group.
  answers: Map<List<Text>, Map<StateId, Spans>> = Map(),
}

fn Table.new(exit_count: Size) -> Table {
  Table { unmet: List.filled_by(exit_count, position => Size(position)) }
}

fn Table.answer(self, progress: Progress, lead_in: [Text]) -> read Spans? {
  (try @answers.get(lead_in[progress.done..])).get(progress.old_id)
}

// Returns the positions of the exits that aren't expected, in order.
fn Table.unexpected(self, progress: Progress, lead_in: [Text]) -> List<Size> {
  answer = @answer(progress, lead_in) else panic("the table has been filled")
  (answer.gaps(@met.size).map(number => @met.key_at(number)) + @unmet).sorted()
}

// Adds the answers for the start and for all that it leads to, furthest first.
fn Comparison.fill(self, edit table: Table, start: Progress, question: Question) {
  lead_in = question.lead_in
  if table.answer(start, lead_in) is not none { return }
  var outlooks = @unanswered(table, start, question)
  outlooks.sort_by_int(outlook => @openers.components.rank(outlook.from.old_id))
  outlooks.sort_by_int(outlook => -outlook.from.done)
  for outlook in take outlooks { table.add(outlook, lead_in) }
  table.unmet.retain(position => not table.met.has(position))
}

fn Comparison.unanswered(self, table: Table, start: Progress, question: Question) -> List<Outlook> {
  // What's been found but has no outlook yet is the search's queue.
  var found = Set.of([start]), outlooks = List<Outlook>()
  while outlooks.size < found.size {
    outlook = @outlook(found.key_at(outlooks.size), question)
    for next in outlook.nexts {
      if table.answer(next, question.lead_in) is none { found.add(next) }
    }

    outlooks.push(outlook)
  }

  outlooks
}

fn Table.add(edit self, outlook: Outlook, lead_in: [Text]) {
  @met.extend(outlook.expected)
  answer = Spans.union(
    outlook.expected.map(position => Size(@met.position(position) else panic("it was just added"))),
    outlook.nexts.map(next => copy (@answer(next, lead_in) else panic("the furthest come first"))),
  )

  @answers.get_or_insert(lead_in[outlook.from.done..], Map())[outlook.from.old_id] = answer
}

spec fn Comparison.is_right_table(self, table: Table, exits: Map<Text, StateId>) -> Bool {
  @has_right_answers(table, exits) and every position: Size {
    table.unmet.has(position) == (position < exits.size and not table.met.has(position))
  }
}

spec fn Comparison.has_right_answers(self, table: Table, exits: Map<Text, StateId>) -> Bool {
  (every position in table.met { position < exits.size })
    and every rest, by_group in table.answers {
      every old_id, answer in by_group {
        (every number: Size {
          if answer.has(number) { number < table.met.size }
        })
          and every position: Size {
            holds(answer, table.met, position) == @expects(old_id, rest, exits, position)
          }
      }
    }
}

spec fn holds(answer: Spans, met: Set<Size>, position: Size) -> Bool {
  met.position(position) is some(number) and answer.has(number)
}
