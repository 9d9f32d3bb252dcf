// Compares the largest revisions that drop events, in a built program.
import migrate { TranslatedMigration }
import ../tests/support/large { chain_then_pay, checklist, counters, flattened, menu }

// Each takes at most a few seconds. This leaves room for a slow machine.
const time_limit = 45s

fn check(name: Str, migration: TranslatedMigration, gain_count: Size, limit: Size? = none) {
  began = Clock.monotonic()
  is_same = migration.has_same_behavior()
  gains = migration.differences(:new_machine, limit)
  took = Clock.monotonic() - began
  Console.print("{name}: {gains.size} gains in {took}")
  if is_same != (gain_count == 0) or gains.size != gain_count { panic("the answer is wrong") }
  if took > time_limit { panic("it took too long") }
}

fn main() {
  check("menu", flattened(menu(4, 15)).migration(), 0)
  check("counters", flattened(counters(1_000)).migration(), 0)
  check("checklist", flattened(checklist(13)).with_cancel().migration(), 8_192)
  check("chain", flattened(chain_then_pay(1_000_000)).with_cancel().migration(), 500, limit: 500)
  check("menu with cancel", flattened(menu(4, 15)).with_cancel().migration(), 3_616)
  check("menu with veto", flattened(menu(4, 15)).with_veto().migration(), 50_625)
}
