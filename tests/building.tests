// Which lists of transitions make a machine. machine.tests has the examples.
import migrate { Ambiguous, DeadEndStart }
import ./support/drawn { Drawing, build, event_names, state_names }

test "any list of transitions is followed, or blamed on its first contradiction or its start" (
  drawing: Drawing,
) {
  blueprint = drawing.blueprint()
  if blueprint.transitions.first_where(t => blueprint.next(t.from, t.event) != t.to)
      is some(wrong) {
    expect build(blueprint) fails Ambiguous { state: wrong.from, event: wrong.event }
    return
  }

  if not blueprint.transitions.is_empty()
      and blueprint.transitions.all(t => t.from != blueprint.start) {
    expect build(blueprint) fails DeadEndStart { name: blueprint.start }
    return
  }

  var mentioned: List<Text> = [blueprint.start]
  for t in blueprint.transitions {
    mentioned.push_unique(t.from)
    mentioned.push_unique(t.to)
  }

  machine = build(blueprint)
  expect machine.start() == blueprint.start and machine.states() == mentioned
  for state in state_names {
    for event in event_names {
      expect machine.next(state, event) == blueprint.next(state, event)
    }
  }
}
