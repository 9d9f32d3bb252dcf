// The slow model, which tries sequences of events and looks each one up in the list of transitions.
// It calls nothing of the package's. against_model.tests compares the two.
import migrate {
  Difference, Mapping, RecentPlacement, Refusal, Rule, RuleProblem, Transition,
  TranslatedDifference, TranslatedPlacement, TranslatedRefusal, Version,
}

// What a machine is built from.
pub data Blueprint { start: Text, transitions: List<Transition> }

// The first transition that fits decides.
pub fn Blueprint.next(self, state: Text?, event: Str) -> Text? {
  (try @transitions.first_where(t => t.from == state and t.event == event)).to
}

fn Blueprint.after_all(self, state: Text?, events: [Text]) -> Text? {
  var reached = state
  for event in events { reached = @next(reached, event) }
  reached
}

pub fn Blueprint.has_state(self, state: Text) -> Bool {
  state == @start or @transitions.any(t => t.from == state or t.to == state)
}

// The events that a state allows, in the order in which they were first listed.
fn Blueprint.events_from(self, state: Text?) -> List<Text> {
  var events = List<Text>()
  for t in @transitions {
    if t.from == state { events.push_unique(t.event) }
  }

  events
}

pub fn Blueprint.first_refusal(self, history: [Text]) -> Refusal? {
  var state = @start
  for at, event in history {
    state = @next(state, event) else return Refusal { at, state, event }
  }

  none
}

// A migration of either kind.
pub data Model { before: Blueprint, after: Blueprint, rules: List<Rule> = [] }

// Why a rule can't be added to the list.
pub fn Model.problem_with(self, rule: Rule) -> RuleProblem? {
  if not @before.transitions.any(
    t => t.event == rule.event and (rule.state else t.from) == t.from
  ) {
    return :no_such_old_event
  }

  for event in rule.stands_for {
    if not @after.transitions.any(t => t.event == event) { return :no_such_new_event(event) }
  }

  for earlier in @rules {
    if earlier.event == rule.event and earlier.state == rule.state and earlier != rule {
      return :disagrees
    }
  }

  none
}

// What an event stands for when it leaves an old state.
fn Model.meaning(self, state: Text?, event: Text) -> List<Text> {
  rule = @rules.first_where(rule => rule.event == event and rule.state == state)
    else @rules.first_where(rule => rule.event == event and rule.state is none)
    else return [event]
  rule.stands_for
}

// A history, and where it takes each machine.
pub data Run { history: List<Text>, old_state: Text?, new_state: Text? }

pub fn Model.replay(self, history: [Text]) -> Run {
  var old_state: Text? = @before.start, new_state: Text? = @after.start
  for event in history {
    new_state = @after.after_all(new_state, @meaning(old_state, event))
    old_state = @before.next(old_state, event)
  }

  Run { history, old_state, new_state }
}

// Every history of up to `depth` events that the old machine allows, and each that goes one event
// too far. Past that depth, only the first history to reach each pair of states is continued. The
// shortest come first, and ties follow the old machine's list.
pub fn Model.runs(self, alphabet: [Text], depth: Size) -> List<Run> {
  var runs: List<Run> = [Run { history: [], old_state: @before.start, new_state: @after.start }]
  var seen = Set<(Text?, Text?)>(), at = 0
  while at < runs.size {
    run = runs[at]
    at += 1
    is_first = seen.add((run.old_state, run.new_state))
    if run.old_state is none or (run.history.size >= depth and not is_first) { continue }

    var events = @before.events_from(run.old_state)
    for event in alphabet { events.push_unique(event) }
    for event in events {
      runs.push(Run {
        history: run.history + [event],
        old_state: @before.next(run.old_state, event),
        new_state: @after.after_all(run.new_state, @meaning(run.old_state, event)),
      })
    }
  }

  runs
}

pub fn Model.mapping(self, runs: [Run], state: Text) -> Mapping {
  var outcomes = List<Text?>()
  for run in runs {
    if run.old_state == state { outcomes.push_unique(run.new_state) }
  }

  if outcomes.is_empty() { return :unreachable }
  if outcomes.size > 1 { return :depends_on_history(outcomes) }
  if outcomes[0] is some(new_state) { :one(new_state) } else { :no_match }
}

// This goes by the plain definition, and not by that of losses and gains.
pub fn Model.differences_without_rules(self, runs: [Run], allowed_by: Version) -> List<Difference> {
  (allower, refuser) = if allowed_by is :old_machine {
    (@before, @after)
  } else {
    (@after, @before)
  }

  var found = List<Difference>(), seen = Set<(Text, Text)>()
  for run in runs {
    old_state = run.old_state else continue
    new_state = run.new_state else continue
    if not seen.add((old_state, new_state)) { continue }
    (allowing, refusing) = if allowed_by is :old_machine {
      (old_state, new_state)
    } else {
      (new_state, old_state)
    }

    for event in allower.events_from(allowing) {
      if refuser.next(refusing, event) is none {
        found.push(Difference { events: run.history + [event], old_state, new_state })
      }
    }
  }

  found
}

// `tried` is the states since the last event that stood for something. Going back to one can't
// help.
fn Model.could_begin(self, state: Text, run: [Text], tried: [Text] = []) -> Bool {
  if tried.has(state) { return false }
  @before.transitions.filter(t => t.from == state).any(t => {
    meaning = @meaning(state, t.event)
    if meaning.is_empty() { return @could_begin(t.to, run, tried + [state]) }
    meaning.first_items(run.size) == run
      or (run.first_items(meaning.size) == meaning and @could_begin(t.to, run[meaning.size..]))
  })
}

fn Model.losses(self, old_state: Text, new_state: Text) -> List<List<Text>> {
  var losses = List<List<Text>>()
  for event in @before.events_from(old_state) {
    meaning = @meaning(old_state, event)
    if @after.after_all(new_state, meaning) is none { losses.push([event]) }
  }

  losses
}

// It tries runs of up to four events, which is one more than any drawn rule stands for.
fn Model.gains(self, old_state: Text, new_state: Text) -> List<List<Text>> {
  meanings = @before.events_from(old_state).map(event => @meaning(old_state, event))
  var gains = List<List<Text>>(), runs: List<List<Text>> = [[]]
  for size in 0..4 {
    runs = runs.flat_map(run => {
      @after.events_from(@after.after_all(new_state, run)).map(event => run + [event])
    })

    for run in runs {
      goes_partway = meanings.any(meaning => meaning.size > size and meaning[..size] == run[..size])
      if (size == 0 or goes_partway) and not @could_begin(old_state, run) { gains.push(run) }
    }
  }

  gains
}

pub fn Model.differences(self, runs: [Run], allowed_by: Version) -> List<TranslatedDifference> {
  var found = List<TranslatedDifference>(), seen = Set<(Text, Text)>()
  for run in runs {
    old_state = run.old_state else continue
    new_state = run.new_state else continue
    if not seen.add((old_state, new_state)) { continue }
    steps = match allowed_by {
      :old_machine => @losses(old_state, new_state)
      :new_machine => @gains(old_state, new_state)
    }

    for step in steps {
      found.push(TranslatedDifference { history: run.history, step, old_state, new_state })
    }
  }

  found
}

// Each new event that a history stands for, after the index of its old event.
pub fn Model.translation(self, history: [Text]) -> List<(Size, Text)> {
  var translation = List<(Size, Text)>()
  for at, event in history {
    state = @before.after_all(@before.start, history[..at])
    for new_event in @meaning(state, event) { translation.push((at, new_event)) }
  }

  translation
}

// The old machine has to allow the history.
pub fn Model.placement(self, history: [Text]) -> TranslatedPlacement {
  var new_state = @after.start
  for (at, new_event) in @translation(history) {
    new_state = @after.next(new_state, new_event)
      else return :refused(TranslatedRefusal { at, old_event: history[at], new_state, new_event })
  }

  :placed(new_state)
}

// `fitting` has the histories that could have left the record, and `runs` gives the order.
pub fn Model.recent_placement(self, runs: [Run], fitting: [Run], state: Text) -> RecentPlacement {
  var new_states = List<Text>()
  for run in runs {
    new_state = run.new_state else continue
    if run.old_state == state and fitting.any(other => other.new_state == new_state) {
      new_states.push_unique(new_state)
    }
  }

  first = new_states.first() else return :cannot_move
  if fitting.all(run => run.new_state == first) { :placed(first) } else { :undecided(new_states) }
}
