// proved_renaming.stet proves this for whatever meets its own definition of a renaming. These are
// made without that definition, and are put through the calls that a user makes.
import migrate { Migration, Rule, TranslatedMigration, Version }
import ./support/drawn { Arrow, Drawing, Letter, Naming, Slot, build, event_names }

fn reachable_in(drawing: Drawing) -> Set<Slot> {
  var reachable = Set.of([drawing.start])
  for _ in drawing.arrows {
    for arrow in drawing.arrows {
      if reachable.has(arrow.from) { reachable.add(arrow.to) }
    }
  }

  reachable
}

test "a machine under other names, listed in another order, is no change" (
  drawing: Drawing,
  naming: Naming,
) {
  before = drawing.made_valid()
  after = Drawing { naming, start: before.start, arrows: before.arrows.reversed() }
  migration = Migration(build(before.blueprint()), build(after.blueprint()))
  expect migration.has_same_behavior()
  for version in Version.all { expect migration.differences(version) == [] }

  for slot in reachable_in(before) {
    expect migration.mapping(before.name_of(slot)) == :one(after.name_of(slot))
  }
}

// The events take each other's names, so a rule that was applied twice would show.
test "renaming the events too is no change, given a rule for each" (
  drawing: Drawing,
  naming: Naming,
  shift: Letter,
  by_state: Bool,
) {
  before = drawing.made_valid()
  arrows = before.arrows.map(arrow => Arrow { ..arrow, event: (arrow.event + shift) % 4 })
  after = Drawing { naming, start: before.start, arrows: arrows.reversed() }
  rule_list = before.arrows.map(
    arrow => Rule(
      event_names[arrow.event],
      [event_names[(arrow.event + shift) % 4]],
      if by_state { before.name_of(arrow.from) } else { none },
    )
  )

  migration = TranslatedMigration(build(before.blueprint()), build(after.blueprint()), rule_list)
  expect migration.has_same_behavior()
  for slot in reachable_in(before) {
    expect migration.mapping(before.name_of(slot)) == :one(after.name_of(slot))
  }
}
