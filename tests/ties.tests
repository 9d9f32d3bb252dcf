// Among equally short sequences, the order of the transitions decides, and names never do.
import migrate { Migration, Version }
import ./samples { events, machine_of }

fn listed(migration: Migration, allowed_by: Version) -> List<Text> {
  migration.differences(allowed_by).map(difference => difference.events.join(" "))
}

test "last events follow the list of the machine that allows them" {
  migration = Migration(machine_of("s m s, s z s, s a s"), machine_of("s n s, s b s, s y s"))
  expect listed(migration, :old_machine) == ["m", "z", "a"]
  expect listed(migration, :new_machine) == ["n", "b", "y"]
}

test "a repeated transition keeps its first place" {
  migration = Migration(machine_of("s m s, s z s, s m s"), machine_of("s go s"))
  expect listed(migration, :old_machine) == ["m", "z"]
}

test "histories follow the old machine's list, even on the way to what only the new one allows" {
  migration = Migration(
    machine_of("s m t, s z t, s a t"),
    machine_of("s a p, s z q, s m r, p go s, q go s, r go s"),
  )

  expect listed(migration, :new_machine) == ["m go", "z go", "a go"]
  expect migration.mapping("t") == :depends_on_history(["r", "q", "p"])
}

test "between two ways to one place, the first event at which they differ decides" {
  migration = Migration(
    machine_of("s z q, s a p, p b t, q y t, t end s"),
    machine_of("s a p, p b t, s z q, q y t"),
  )

  expect listed(migration, :old_machine) == ["z y end"]
  expect migration.example_history("t", "t") == events("z y")
}
