import ./tests/support/drawn { Arrow, Drawing, Letter, build, event_names }
import ./tests/support/samples { events, machine_of }

fn origin_names(machine: Machine, run: Str, state: Str) -> List<Text> {
  origins_of(machine, events(run), machine.ids[state]).map(id => machine.names[id]).sorted()
}

test "events are traced back along every way that they could have come" {
  machine = machine_of("a x b, a y b, c x b, b x b, b z d")
  expect origin_names(machine, "", "d") == ["d"]
  expect origin_names(machine, "x z", "d") == ["a", "b", "c"]
  expect origin_names(machine, "y x z", "d") == ["a"]
  expect origin_names(machine, each("x", "x y z", "w z"), "d") == []
}

test "going backward agrees with going forward from every state" (
  arrows: [Arrow; 16],
  letters: [Letter; 4],
) {
  drawing = Drawing.of(arrows)
  machine = build(drawing.made_valid().blueprint())
  ids = Set.of(machine.ids.values())
  for size in 0..=letters.size {
    run = letters[..size].map(letter => event_names[letter])
    for to in ids {
      expect origins_of(machine, run, to) == ids.filter(from => machine.follow(from, run) == to)
    }
  }
}
