// proved.stet proves this for whatever meets its own definition of a renaming. These are made
// without that definition, and are put through the calls that a user makes.
import migrate { Migration, Version }
import ./drawn { Drawing, Naming }

test "a machine under other names, listed in another order, is no change" (
  drawing: Drawing,
  naming: Naming,
) {
  before = drawing.without_conflicts()
  after = Drawing { naming, start: before.start, arrows: before.arrows.reversed() }
  migration = Migration(before.rules().machine(), after.rules().machine())
  expect migration.has_same_behavior()
  for version in Version.all { expect migration.differences(version) == [] }

  var reachable = Set.of([before.start])
  for _ in before.arrows {
    for arrow in before.arrows {
      if reachable.has(arrow.from) { reachable.add(arrow.to) }
    }
  }

  for slot in reachable {
    expect migration.mapping(before.name_of(slot)) == :one(after.name_of(slot))
  }
}
