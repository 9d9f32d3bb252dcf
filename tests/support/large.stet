// Large machines and revisions, for scale.tests and test/full_size.stet.
import migrate { Machine, Rule, Transition, TranslatedMigration }
import random

// The old machine starts at "s0", and the new one at "open".
pub data Revision { before: List<Transition>, after: List<Transition>, rules: List<Rule> }

pub fn Revision.migration(self) -> TranslatedMigration {
  TranslatedMigration(Machine("s0", @before), Machine("open", @after), @rules)
}

// The new machine allows at once each event that leads to "done", and the rest are dropped.
pub fn flattened(take before: List<Transition>) -> Revision {
  var kept = Set<Text>(), dropped = Set<Text>()
  for t in before {
    if t.to == "done" { kept.add(t.event) } else { dropped.add(t.event) }
  }

  Revision {
    before,
    after: kept.map(event => Transition("open", event, "done")),
    rules: dropped.map(event => Rule(event, [])),
  }
}

pub fn chain(length: Size) -> List<Transition> {
  List.filled_by(length, i => Transition("s{i}", "tick", "s{i + 1}"))
}

pub fn chain_then_pay(length: Size) -> List<Transition> {
  chain(length) + [Transition("s{length}", "pay", "done")]
}

// Events that a state allows without moving on.
pub fn notes(state: Str, count: Size) -> List<Transition> {
  List.filled_by(count, i => Transition(state, "note{i}", state))
}

// A chain that goes back to its start, with this many notes in each state.
pub fn ring(length: Size, note_count: Size = 0) -> Machine {
  extra = List.filled_by(length, i => notes("s{i}", note_count)).flatten()
  Machine("s0", extra + chain(length - 1) + [Transition("s{length - 1}", "tick", "s0")])
}

// Each choice leads to a screen below, or on the last level has an event of its own.
pub fn menu(levels: Size, choices: Size, has_back: Bool = true) -> List<Transition> {
  screens = (choices.pow(levels) - 1) / (choices - 1)
  var transitions = List<Transition>()
  for screen in 0..screens {
    for choice in 0..choices {
      below = screen * choices + choice + 1
      transitions.push(
        if below < screens {
          Transition("s{screen}", "pick{choice}", "s{below}")
        } else {
          Transition("s{screen}", "file{below - screens}", "done")
        }
      )
    }

    if has_back and screen > 0 {
      transitions.push(Transition("s{screen}", "back", "s{(screen - 1) / choices}"))
    }
  }

  transitions
}

// Two counts, each with this many values, have to be full before a case is submitted.
pub fn counters(size: Size) -> List<Transition> {
  var transitions = List<Transition>()
  for at in 0..size * size {
    if at / size < size - 1 { transitions.push(Transition("s{at}", "a", "s{at + size}")) }
    if at % size < size - 1 { transitions.push(Transition("s{at}", "b", "s{at + 1}")) }
  }

  transitions + [Transition("s{size * size - 1}", "submit", "done")]
}

// A state's bits are the items that are ticked.
pub fn checklist(items: Size) -> List<Transition> {
  var transitions = List<Transition>()
  for ticked in 0..(1 << items) {
    for item in 0..items {
      verb = if ((ticked >> item) & 1) == 0 { "tick" } else { "untick" }
      transitions.push(Transition("s{ticked}", "{verb}{item}", "s{ticked ^ (1 << item)}"))
    }
  }

  transitions + [Transition("s{(1 << items) - 1}", "submit", "done")]
}

// Each page has an event of its own, and leads to the next.
pub fn pages(count: Size, goes_round: Bool) -> List<Transition> {
  var transitions = List.filled_by(count, i => Transition("s{i}", "file{i}", "done"))
  for i in 1..count { transitions.push(Transition("s{i - 1}", "turn", "s{i}")) }
  if goes_round { transitions.push(Transition("s{count - 1}", "turn", "s0")) }
  transitions
}

// The second process begins where the first was done.
pub fn joined(first: [Transition], second: [Transition]) -> List<Transition> {
  first.map(t => Transition(t.from, t.event, if t.to == "done" { "then s0" } else { t.to }))
    + second.map(t => {
      Transition("then {t.from}", t.event, if t.to == "done" { t.to } else { "then {t.to}" })
    })
}

// The new machine allows canceling too.
pub fn Revision.with_cancel(take self, is_first: Bool = false) -> Revision {
  cancel = Transition("open", "cancel", "closed")
  after = if is_first { [cancel] + @after } else { @after + [cancel] }
  Revision { ..self, after }
}

// Each kept event now has to be signed, which counts as done, or else it can be vetoed.
pub fn Revision.with_veto(take self) -> Revision {
  rules = @rules + @after.map(t => Rule(t.event, [t.event, "sign"]))
  after = @after.map(t => Transition("open", t.event, "legal"))
    + [Transition("legal", "sign", "done"), Transition("legal", "veto", "closed")]
  Revision { ..self, after, rules }
}

pub fn Revision.shuffled(take self, seed: u64) -> Revision {
  var revision = self, rng = random.new(seed)
  rng.shuffle(edit revision.before)
  rng.shuffle(edit revision.after)
  revision
}
