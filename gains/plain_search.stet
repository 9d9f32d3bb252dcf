// Answers one question by a breadth-first search, which stops once every exit is known to be
// expected. gains.stet explains the terms.

part of migrate

// Returns the positions of the departures among the exits, or none if the budget stops it first.
fn Comparison.plain_search(
  self,
  start: Progress,
  question: Question,
  edit budget: Budget,
) -> List<Size>? {
  proved require @is_within(start, question.lead_in)

  claim if result is some(positions) { @are_departures(positions, start, question) }

  // What's been found from `at` on is the search's queue.
  var found = Set.of([start]), expected = Set<Size>(), at: Size = 0
  while at < found.size and expected.size < question.exits.size {
    decreases @old_machine.names.size * (question.lead_in.size + 1) - at

    invariant at <= found.size and found.has(start)
    invariant every position in expected { @expects_at(start, question, position) }
    invariant every next in found { next == start or @is_advance(start, next, question) }
    invariant every i in 0..at { @is_expanded(found.key_at(i), found, expected, question) }

    proof nothing_is_found_twice(self, found, question.lead_in)
    progress = found.key_at(at)
    if not budget.allows(progress) { return none }
    outlook = @outlook(progress, question)
    budget.spend(@work_for(outlook))
    expected.extend(outlook.expected)
    found.extend(outlook.nexts)
    at += 1
  }

  prove every position: Size {
    if @expects_at(start, question, position) { expected.has(position) }
  } by {
    if at == found.size {
      nothing_else_is_expected(self, start, found, expected, question, position)
    } else if not expected.has(position) {
      pigeonhole_in_range(expected.keys() + [position], each => each, 0, question.exits.size)
    }
  }

  var departures = List<Size>()
  for position in 0..question.exits.size {
    invariant every listed: Size {
      departures.has(listed) == (listed < position and not expected.has(listed))
    }

    if not expected.has(position) { departures.push(position) }
  }

  departures
}

// Whatever is expected here has been seen, or is expected somewhere further that's been found.
spec fn Comparison.is_expanded(
  self,
  from: Progress,
  found: Set<Progress>,
  expected: Set<Size>,
  question: Question,
) -> Bool {
  every position: Size {
    if @expects_at(from, question, position) {
      expected.has(position) or any next in found {
        @is_further(next, from) and @expects_at(next, question, position)
      }
    }
  }
}

proof fn nothing_else_is_expected(
  comparison: Comparison,
  from: Progress,
  found: Set<Progress>,
  expected: Set<Size>,
  question: Question,
  position: Size,
) {
  require every progress in found { comparison.is_expanded(progress, found, expected, question) }
  require found.has(from), comparison.expects_at(from, question, position)
  decreases (question.lead_in.size - from.done, comparison.openers.rank(from.leader))

  claim expected.has(position)

  if found.keys().first_where(
    to => comparison.is_further(to, from) and comparison.expects_at(to, question, position)
  ) is some(next) {
    nothing_else_is_expected(comparison, next, found, expected, question, position)
  }
}
