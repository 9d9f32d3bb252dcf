import migrate { Ambiguous, DeadEndStart }
import ./drawn { Drawing, event_names, state_names }

test "any list of transitions is followed, or blamed on its first contradiction or its start" (
  drawing: Drawing,
) {
  rules = drawing.rules()
  if rules.transitions.first_where(t => rules.after(t.from, t.event) != t.to) is some(wrong) {
    expect rules.machine() fails Ambiguous { state: wrong.from, event: wrong.event }
    return
  }

  if not rules.transitions.is_empty() and rules.transitions.all(t => t.from != rules.start) {
    expect rules.machine() fails DeadEndStart { name: rules.start }
    return
  }

  var mentioned: List<Text> = [rules.start]
  for t in rules.transitions {
    mentioned.push_unique(t.from)
    mentioned.push_unique(t.to)
  }

  machine = rules.machine()
  expect machine.start() == rules.start and machine.states() == mentioned
  for state in state_names {
    for event in event_names {
      expect machine.next(state, event) == rules.after(state, event)
    }
  }
}
