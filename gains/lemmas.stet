// Why the search is right about what the old machine could go on to do. Nothing here is built.

part of migrate

// The prover only tries the futures that a proof mentions, so this is how a proof gives it one.
internal proof fn one_future_is_enough(
  comparison: Comparison,
  old_state: Str,
  future: Future,
  run: [Text],
) {
  require comparison.begins(old_state, future.events, run)

  claim comparison.could_begin(old_state, run)
}

// A run is begun if an event's translation covers it, or takes it to where the rest is begun.
proof fn beginning_carries_back(
  comparison: Comparison,
  from: StateId,
  event: Text,
  to: StateId,
  run: [Text],
) {
  spec names = comparison.old_machine.names

  require from < names.size, comparison.old_machine.next_id(from, event) == to

  spec meaning = comparison.rulebook.meaning(names[from], event)

  claim if run.is_prefix_of(meaning) { comparison.could_begin(names[from], run) } by {
    one_future_is_enough(comparison, names[from], Future { events: [event] }, run)
  }

  claim if meaning.is_prefix_of(run) and comparison.could_begin(names[to], run[meaning.size..]) {
    comparison.could_begin(names[from], run)
  } by {
    prove every future: Future {
      if comparison.begins(names[to], future.events, run[meaning.size..]) {
        comparison.could_begin(names[from], run)
      }
    } by {
      one_future_is_enough(comparison, names[from], Future { events: [event] + future.events }, run)
    }
  }
}

proof fn meaning_is_begun(comparison: Comparison, old_id: StateId, event: Text) {
  require old_id < comparison.old_machine.names.size,
    comparison.old_machine.moves[old_id].has(event)

  spec old_state = comparison.old_machine.names[old_id]
  spec meaning = comparison.rulebook.meaning(old_state, event)

  claim every at, next in meaning { comparison.could_begin(old_state, meaning[..at] + [next]) } by {
    beginning_carries_back(
      comparison,
      old_id,
      event,
      comparison.old_machine.moves[old_id][event],
      meaning[..at] + [next],
    )
  }
}

proof fn skips_carry_back(
  comparison: Comparison,
  from: StateId,
  to: StateId,
  count: Int,
  run: [Text],
) {
  spec names = comparison.old_machine.names
  spec skips = comparison.openers.skips

  require from < names.size, to < names.size, leads_within(skips, from, to, count)
  require comparison.could_begin(names[to], run)
  decreases max(count, 0)

  claim comparison.could_begin(names[from], run)

  if count > 0
      and skips[from].first_where(id => leads_within(skips, id, to, count - 1)) is some(next) {
    prove has_skip(comparison.old_machine, comparison.rulebook, from, next)
    skips_carry_back(comparison, next, to, count - 1, run)
    prove every event, target in comparison.old_machine.moves[from] {
      if target == next and comparison.rulebook.meaning(names[from], event).size == 0 {
        comparison.could_begin(names[from], run)
      }
    } by {
      beginning_carries_back(comparison, from, event, next, run)
    }
  }
}

proof fn leader_begins_alike(comparison: Comparison, old_id: StateId, run: [Text]) {
  spec names = comparison.old_machine.names
  spec leader = comparison.openers.leader(old_id)

  require old_id < names.size

  claim comparison.is_leader(leader)
  claim comparison.could_begin(names[leader], run) == comparison.could_begin(names[old_id], run)

  prove every from in 0..names.size {
    every to in 0..names.size {
      every length: PathLength {
        if leads_within(comparison.openers.skips, from, to, length.count)
            and comparison.could_begin(names[to], run) {
          comparison.could_begin(names[from], run)
        }
      }
    }
  } by {
    skips_carry_back(comparison, from, to, length.count, run)
  }
}

// `beginning_carries_back`, from one group to another.
proof fn opener_begins(comparison: Comparison, opener: Opener, leader: StateId, run: [Text]) {
  require comparison.is_in_group(opener, leader)

  spec names = comparison.old_machine.names
  spec meaning = opener.meaning(comparison.old_machine, comparison.rulebook)
  spec to = opener.target(comparison.old_machine)
  spec next = comparison.openers.leader(to)

  claim comparison.is_leader(leader) and comparison.is_leader(next)
  claim if run.is_prefix_of(meaning)
      or (meaning.is_prefix_of(run) and comparison.could_begin(names[next], run[meaning.size..])) {
    comparison.could_begin(names[leader], run)
  }

  leader_begins_alike(comparison, opener.from, run)
  leader_begins_alike(comparison, to, run[min(meaning.size, run.size)..])
  beginning_carries_back(comparison, opener.from, opener.event(comparison.old_machine), to, run)
}

proof fn opener_is_an_advance(
  comparison: Comparison,
  opener: Opener,
  from: Progress,
  to: Progress,
  question: Question,
) {
  require comparison.is_in_group(opener, from.leader), from.done <= question.lead_in.size

  spec meaning = opener.meaning(comparison.old_machine, comparison.rulebook)
  spec target = opener.target(comparison.old_machine)
  spec rest = question.lead_in[from.done..]

  require meaning.is_prefix_of(rest), to != from
  require to.leader == comparison.openers.leader(target), to.done == from.done + meaning.size

  claim comparison.is_advance(from, to, question)

  opener_begins(comparison, opener, from.leader, [])
  if meaning.size == 0 {
    prove has_skip(comparison.old_machine, comparison.rulebook, opener.from, target)
  }

  prove comparison.is_further(to, from)
  prove every position: Size {
    if comparison.expects_at(to, question, position) {
      comparison.expects_at(from, question, position)
    }
  } by {
    last = question.exits.key_at(position)
    prove (rest + [last])[meaning.size..] == question.lead_in[to.done..] + [last]
    opener_begins(comparison, opener, from.leader, rest + [last])
  }
}

proof fn skip_is_an_advance(
  comparison: Comparison,
  from: Progress,
  to: Progress,
  question: Question,
) {
  require comparison.is_within(from, question.lead_in), to.done == from.done
  require comparison.openers.group(from.leader) is some(group) and group.skips_to.has(to.leader)

  claim comparison.is_advance(from, to, question)

  prove every opener: Opener {
    if comparison.is_in_group(opener, from.leader)
        and opener.meaning(comparison.old_machine, comparison.rulebook).size == 0
        and comparison.openers.leader(opener.target(comparison.old_machine)) == to.leader {
      comparison.is_advance(from, to, question)
    }
  } by {
    opener_is_an_advance(comparison, opener, from, to, question)
  }
}

proof fn first_event_is_expected(
  comparison: Comparison,
  from: Progress,
  question: Question,
  position: Size,
) {
  require comparison.is_leader(from.leader),
    from.done == question.lead_in.size,
    position < question.exits.size

  spec event = question.exits.key_at(position)

  require comparison.is_first_event(from.leader, event)

  claim comparison.expects_at(from, question, position)

  prove every opener: Opener {
    if comparison.opens_with(opener, from.leader, event) {
      comparison.expects_at(from, question, position)
    }
  } by {
    opener_begins(comparison, opener, from.leader, question.lead_in[from.done..] + [event])
  }

  if comparison.openers.group(from.leader) is some(group)
      and group.by_first.get(event) is some(alike) {
    prove comparison.opens_with(alike[0], from.leader, event)
  } else if comparison.old_machine.moves[from.leader].position(event) is some(own) {
    prove comparison.opens_with(Opener { from: from.leader, position: own }, from.leader, event)
  }
}

proof fn opener_is_listed(comparison: Comparison, opener: Opener, leader: StateId) {
  require comparison.is_in_group(opener, leader)

  claim comparison.openers.list(opener, comparison.old_machine, comparison.rulebook)
}

proof fn unlisted_state_has_no_rule(comparison: Comparison, old_id: StateId) {
  require old_id < comparison.old_machine.names.size
  require comparison.openers.group(comparison.openers.leader(old_id)) is none

  spec exits = comparison.old_machine.moves[old_id]

  claim every event, _ in exits { comparison.is_plain_exit(old_id, event) } by {
    if exits.position(event) is some(position) {
      opener_is_listed(
        comparison,
        Opener { from: old_id, position },
        comparison.openers.leader(old_id),
      )
    }
  }
}

proof fn nothing_is_expected_too_low(comparison: Comparison, from: Progress, question: Question) {
  require from.leader < comparison.old_machine.names.size, from.done < question.lead_in.size
  require question.lead_in[from.done].size <= Size.max_items()
  require not comparison.openers.may_lead_to(from.leader, question.lead_in[from.done])

  claim every position: Size { not comparison.expects_at(from, question, position) }

  prove every position in 0..question.exits.size {
    every future: Future {
      not comparison.begins(
        comparison.old_machine.names[from.leader],
        future.events,
        question.lead_in[from.done..] + [question.exits.key_at(position)],
      )
    }
  } by {
    run = question.lead_in[from.done..] + [question.exits.key_at(position)]
    nothing_begins_too_low(comparison, from.leader, future.events, question.lead_in[from.done], run)
  }
}

proof fn nothing_begins_too_low(
  comparison: Comparison,
  old_id: StateId,
  events: [Text],
  first: Text,
  run: [Text],
) {
  spec old_machine = comparison.old_machine

  require old_id < old_machine.names.size, run.first() == first, first.size <= Size.max_items()
  require not comparison.openers.may_lead_to(old_id, first)
  decreases events.size

  claim not comparison.begins(old_machine.names[old_id], events, run)

  if comparison.begins(old_machine.names[old_id], events, run)
      and old_machine.moves[old_id].position(events[0]) is some(position) {
    opener = Opener { from: old_id, position }
    to = opener.target(old_machine)
    prove opener.meaning(old_machine, comparison.rulebook).size == 0
    prove has_skip(old_machine, comparison.rulebook, old_id, to)
    prove comparison.openers.rank(to) <= comparison.openers.rank(old_id)
    nothing_begins_too_low(comparison, to, events[1..], first, run)
  }
}

// An outlook that takes in all of its group's transitions misses nothing.
proof fn outlook_is_complete(comparison: Comparison, outlook: Outlook, question: Question) {
  require comparison.takes_in_all(outlook, question)

  claim every position: Size {
    if comparison.expects_at(outlook.from, question, position) {
      comparison.explains(outlook, question, position)
    }
  } by {
    run = question.lead_in[outlook.from.done..] + [question.exits.key_at(position)]
    prove every future: Future {
      if comparison.begins(comparison.old_machine.names[outlook.from.leader], future.events, run) {
        comparison.explains(outlook, question, position)
      }
    } by {
      future_is_explained(
        comparison, outlook, question, position, outlook.from.leader, future.events,
      )
    }
  }
}

spec fn Comparison.takes_in_all(self, outlook: Outlook, question: Question) -> Bool {
  @is_within(outlook.from, question.lead_in) and every opener: Opener {
    if @is_in_group(opener, outlook.from.leader) { @takes_in(outlook, opener, question) }
  }
}

// It follows the events until one leaves the group or stands for something.
proof fn future_is_explained(
  comparison: Comparison,
  outlook: Outlook,
  question: Question,
  position: Size,
  old_id: StateId,
  events: [Text],
) {
  spec old_machine = comparison.old_machine

  require comparison.takes_in_all(outlook, question), position < question.exits.size
  require old_id < old_machine.names.size, comparison.openers.leader(old_id) == outlook.from.leader

  spec rest = question.lead_in[outlook.from.done..]
  spec last = question.exits.key_at(position)

  require comparison.begins(old_machine.names[old_id], events, rest + [last])
  decreases events.size

  claim comparison.explains(outlook, question, position)

  if old_machine.moves[old_id].position(events[0]) is some(own) {
    opener = Opener { from: old_id, position: own }
    meaning = opener.meaning(old_machine, comparison.rulebook)
    to = opener.target(old_machine)
    prove comparison.takes_in(outlook, opener, question)
    if meaning.size <= rest.size {
      left = question.lead_in[outlook.from.done + meaning.size..] + [last]
      one_future_is_enough(comparison, old_machine.names[to], Future { events: events[1..] }, left)
      leader_begins_alike(comparison, to, left)
      if meaning.size == 0 and comparison.openers.leader(to) == outlook.from.leader {
        future_is_explained(comparison, outlook, question, position, to, events[1..])
      }
    }
  }
}

proof fn nothing_is_found_twice(comparison: Comparison, found: Set<Progress>, run: [Text]) {
  require every progress in found.keys() { comparison.is_within(progress, run) }

  claim found.size <= comparison.old_machine.names.size * (run.size + 1)

  pigeonhole_in_range(
    found.keys(),
    progress => progress.leader * (run.size + 1) + progress.done,
    0,
    comparison.old_machine.names.size * (run.size + 1),
  )
}
