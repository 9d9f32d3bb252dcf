// Rules that say what an old machine's events mean in a new one.

import ./machine { Machine, StateId, replay_continues }

// An old event stands for these new events, in order. With a state, that's only so when the event
// leaves that old state, and there it wins over a rule that has none.
//
// A rule for several events counts a step as done that nobody did, for each case that's past the
// event. A rule for none treats the event as if it had never happened, so it can reopen a closed
// case or lift a hold. Give such an event no rule, or one for a new event that does the same job.
pub data Rule { event: Text, stands_for: List<Text>, state: Text? = none }

pub fn Rule.new(take event: Text, take stands_for: List<Text>, take state: Text? = none) -> Rule {
  claim result.event == old event
  claim result.stands_for == old stands_for and result.state == old state

  Rule { event, stands_for, state }
}

pub type RuleProblem =
  | no_such_old_event        // The old machine has it nowhere, or not in the rule's state.
  | no_such_new_event(Text)  // The new machine has this one nowhere.
  | disagrees                // An earlier rule for the same event and state says something else.

// A list's first bad rule, which is at index `at`.
pub data BadRule { at: Size, rule: Rule, problem: RuleProblem }

BadRule is Shown {
  fn text(self) -> Text {
    place = if @rule.state is some(state) { " in \"{state}\"" } else { "" }
    reason: Text = match @problem {
      :no_such_old_event => "the old machine has no such event{place}"
      :no_such_new_event(event) => "the new machine has no event \"{event}\""
      :disagrees => "it disagrees with an earlier rule{place}"
    }

    "rule {@at + 1}, for \"{@rule.event}\": {reason}"
  }
}

// The new events that an old one stands for. An event with no rule isn't put in a list of its own,
// since that would copy its name at each use. These methods read either kind alike.
pub type Meaning = by_rule([Text]) | itself(Str)

pub inline fn Meaning.size(self) -> Size {
  claim result == @events().size

  match self {
    :by_rule(events) => events.size
    :itself(_) => 1
  }
}

pub inline fn Meaning.event_at(self, at: Size) -> Str {
  require at < @size()

  claim result == @events()[at]

  match self {
    :by_rule(events) => events[at]
    :itself(event) => event
  }
}

pub inline fn Meaning.events_before(self, at: Size) -> [Text] {
  require at < @size()

  claim result == @events()[..at]

  match self {
    :by_rule(events) => events[..at]
    :itself(_) => []
  }
}

pub inline fn Meaning.first(self) -> Str? {
  if @size() > 0 { @event_at(0) } else { none }
}

// Where these events take the new machine, or none if it refuses on the way.
pub inline fn Meaning.follow(self, new_machine: Machine, new_id: StateId?) -> StateId? {
  require (new_id else 0) < new_machine.names.size

  claim result == new_machine.id_from(new_id, @events())

  match self {
    :by_rule(events) => new_machine.follow(new_id, events)
    :itself(event) => new_machine.next_id(new_id, event)
  }
}

// Whether it's the same as the run, as far as they both go.
pub inline fn Meaning.agrees_with(self, run: [Text]) -> Bool {
  claim result == (@events().is_prefix_of(run) or run.is_prefix_of(@events()))

  match self {
    :by_rule(events) => events.first_items(run.size) == run.first_items(events.size)
    :itself(event) => run.is_empty() or run[0] == event
  }
}

pub spec fn Meaning.events(self) -> [Text] {
  match self {
    :by_rule(events) => events
    :itself(event) => [event]
  }
}

pub type Rulebook {
  // For each old event, what it stands for in each state that has a rule, and in general at none.
  meanings: Map<Text, Map<Text?, List<Text>>>,
}

pub fn Rulebook.empty() -> Rulebook { Rulebook { meanings: Map() } }

pub fn Rulebook.is_empty(self) -> Bool { @meanings.is_empty() }

pub fn Rulebook.drops_events(self) -> Bool {
  claim result or every state: Text, event: Text { @meaning(state, event).size > 0 }

  @meanings.any((_, by_state) => by_state.any((_, meaning) => meaning.is_empty()))
}

// The new events that some rule has before its last.
pub fn Rulebook.leading_events(self) -> Set<Text> {
  var events = Set<Text>()
  for _, by_state in @meanings {
    for _, meaning in by_state {
      if meaning.size > 1 { events.extend(meaning[..meaning.size - 1]) }
    }
  }

  events
}

// Checks the rules against the machines. Repeating a rule is harmless.
pub fn Rulebook.new(old_machine: Machine, new_machine: Machine, rules: [Rule]) -> Rulebook
    fails BadRule {
  claim succeeds == are_valid(old_machine, new_machine, rules)
  claim if fails BadRule(bad) { is_first_bad_rule(old_machine, new_machine, rules, bad) }
  claim if succeeds {
    every state: Text, event: Text {
      result.meaning(state, event) == meaning_by(rules, state, event)
    }
  }

  old_events = old_machine.events()
  new_events = new_machine.events()
  var book = Rulebook.empty()
  for at, rule in rules {
    invariant every i in 0..at { problem_with(old_machine, new_machine, rules, i) is none }
    invariant every earlier in rules[..at] {
      book.entry(earlier.state, earlier.event) == earlier.stands_for
    }

    invariant every state: Text?, event: Text {
      if book.entry(state, event) is not none {
        any earlier in rules[..at] { earlier.state == state and earlier.event == event }
      }
    }

    is_old_event = if rule.state is some(state) {
      old_machine.next(state, rule.event) is not none
    } else {
      old_events.has(rule.event)
    }

    if not is_old_event { fail BadRule { at, rule, problem: :no_such_old_event } }
    if rule.stands_for.first_where(event => not new_events.has(event)) is some(event) {
      fail BadRule { at, rule, problem: :no_such_new_event(event) }
    }

    if book.entry(rule.state, rule.event) is some(earlier) and earlier != rule.stands_for {
      fail BadRule { at, rule, problem: :disagrees }
    }

    book.meanings.get_or_insert(rule.event, Map())[rule.state] = rule.stands_for
  }

  book
}

// What the rule for exactly this state says, or with none, the general rule.
fn Rulebook.entry(self, state: Str?, event: Str) -> [Text]? {
  try (try @meanings.get(event)).get(state)
}

// What the rule for an event says when it leaves an old state, or none if no rule applies.
pub inline fn Rulebook.rule_for(self, state: Str, event: Str) -> [Text]? {
  by_state = try @meanings.get(event)
  by_state.get(state) else try by_state.get(none)
}

// Returns what an event stands for when it leaves an old state, whether or not it has a rule.
pub inline fn Rulebook.meaning_of(self, state: Str, event: Str) -> Meaning {
  claim result.events() == @meaning(state, event)

  if @is_empty() { return :itself(event) }  // This saves hashing the event.
  :by_rule(@rule_for(state, event) else return :itself(event))
}

// The definition that `meaning_of` has to meet, and that all the claims go by.
pub spec fn Rulebook.meaning(self, state: Str, event: Str) -> [Text] {
  @rule_for(state, event) else [event]
}

// What a history's events stand for, in order. Once the old machine has refused one, no rule
// applies.
pub spec fn Rulebook.translation(self, old_machine: Machine, history: [Text]) -> [Text] {
  claim if @is_empty() { result == history }

  event = history.last() else return []
  earlier = history[..history.size - 1]
  state = old_machine.state_after(earlier) else return @translation(old_machine, earlier) + [event]
  @translation(old_machine, earlier) + @meaning(state, event)
}

// One more old event takes the new machine through what it stands for.
pub proof fn translation_continues(
  rulebook: Rulebook,
  old_machine: Machine,
  new_machine: Machine,
  history: [Text],
  event: Text,
) {
  spec before = rulebook.translation(old_machine, history)
  spec after = rulebook.translation(old_machine, history + [event])

  claim old_machine.id_after(history + [event])
    == old_machine.next_id(old_machine.id_after(history), event)
  claim if old_machine.id_after(history) is some(old_id) {
    after == before + rulebook.meaning(old_machine.names[old_id], event)
      and new_machine.id_after(after) == new_machine.id_from(
        new_machine.id_after(before),
        rulebook.meaning(old_machine.names[old_id], event),
      )
  }

  if old_machine.state_after(history) is some(state) {
    replay_continues(new_machine, before, rulebook.meaning(state, event))
  }
}

pub proof fn translation_only_grows(
  rulebook: Rulebook,
  old_machine: Machine,
  history: [Text],
  size: Int,
) {
  require 0 <= size <= history.size

  claim rulebook.translation(old_machine, history[..size])
    .is_prefix_of(rulebook.translation(old_machine, history))

  if size < history.size {
    translation_only_grows(rulebook, old_machine, history[..history.size - 1], size)
  }
}

// What a list of rules means, in the owner's words.
pub spec fn meaning_by(rules: [Rule], state: Str, event: Str) -> [Text] {
  if rules.first_where(rule => rule.event == event and rule.state == state) is some(limited) {
    limited.stands_for
  } else if rules.first_where(rule => rule.event == event and rule.state is none) is some(general) {
    general.stands_for
  } else {
    [event]
  }
}

pub spec fn are_valid(old_machine: Machine, new_machine: Machine, rules: [Rule]) -> Bool {
  every at in 0..rules.size { problem_with(old_machine, new_machine, rules, at) is none }
}

pub spec fn is_first_bad_rule(
  old_machine: Machine,
  new_machine: Machine,
  rules: [Rule],
  bad: BadRule,
) -> Bool {
  rules.get(bad.at) == bad.rule
    and problem_with(old_machine, new_machine, rules, bad.at) == bad.problem
    and every at in 0..bad.at { problem_with(old_machine, new_machine, rules, at) is none }
}

// The first reason to refuse the rule at an index.
spec fn problem_with(
  old_machine: Machine,
  new_machine: Machine,
  rules: [Rule],
  at: Int,
) -> RuleProblem? {
  rule = try rules.get(at)
  if not old_machine.has_event(rule.event)
      or (rule.state is some(state) and old_machine.next(state, rule.event) is none) {
    return :no_such_old_event
  }

  if rule.stands_for.first_where(event => not new_machine.has_event(event)) is some(event) {
    return :no_such_new_event(event)
  }

  if any earlier in rules[..at] { disagree(earlier, rule) } { :disagrees } else { none }
}

spec fn disagree(a: Rule, b: Rule) -> Bool {
  a.event == b.event and a.state == b.state and a.stands_for != b.stands_for
}
