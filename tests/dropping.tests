// Revisions that drop events, at sizes where a search from each state runs a test out of time.
import migrate { TranslatedMigration }
import ./revisions { checklist, counters, flattened, menu, skips }

fn gains(migration: TranslatedMigration, limit: Size? = none) -> List<Text> {
  migration.differences(:new_machine, limit).map(gain => (gain.history + gain.step).join(" "))
}

test "flattening a menu is quickly found to be no change" {
  migration = flattened(menu(4, 12)).migration()
  expect migration.has_same_behavior() and gains(migration) == []
}

test "dropping two counters is quickly found to be no change" {
  expect flattened(counters(600)).migration().has_same_behavior()
}

test "a dropped checklist's gains are quickly listed" {
  found = gains(flattened(checklist(13)).with_cancel().migration())
  expect found.size == 8_192 and found.all(gain => gain.ends_with("cancel"))
  expect found[..2] == ["cancel", "tick0 cancel"]
  expect found[8_191] == List.filled_by(13, i => "tick{i} ").join("") + "cancel"
}

test "a limit keeps the gains along a dropped chain cheap" {
  expect gains(flattened(skips(100_000)).with_cancel().migration(), limit: 1_500)
    == List.filled_by(1_500, i => "skip ".repeat(i) + "cancel")
}

test "a first difference is found at once, wherever it's listed" {
  migration = flattened(menu(4, 15)).with_cancel(is_first: each(true, false)).migration()
  expect not migration.has_same_behavior()
  expect gains(migration, limit: 1) == ["cancel"]
}
