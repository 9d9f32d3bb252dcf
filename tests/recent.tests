// Placing a case by its recent events, with and without rules.
import migrate { ImpossibleRecord, Machine, Migration, TranslatedMigration, UnknownState }
import ./support/samples { approvals, events, machine_of, rules_of }

fn reviews() -> Machine {
  machine_of(
    "draft small review, draft large review, review query waiting, waiting answer review, "
      + "review return draft, review approve paid, review withdraw withdrawn, lost find review"
  )
}

fn split_review() -> Migration {
  revised = machine_of(
    "open small manager, open large director, manager return open, director return open, "
      + "manager approve done, director approve done, manager query asked, asked answer manager, "
      + "director query held, held answer director"
  )

  Migration(reviews(), revised)
}

test "a case is placed if its recent events show where it belongs" {
  migration = split_review()
  expect migration.place_by_recent(["large"], "review") == :placed("director")
  expect migration.place_by_recent(events("small query answer"), "review") == :placed("manager")
  expect migration.place_by_recent(events("return large query"), "waiting") == :placed("held")
}

test "a case is undecided if its events don't go back far enough" {
  migration = split_review()
  expect migration.place_by_recent(events(each("query answer", "")), "review")
    == :undecided(["manager", "director"])
  expect migration.place_by_recent(["query"], "waiting") == :undecided(["asked", "held"])
}

test "a state that has one match needs few events, or none" {
  migration = split_review()
  expect migration.place_by_recent(events(each("answer approve", "")), "paid") == :placed("done")
  expect migration.place_by_recent([], "draft") == :placed("open")
}

test "a case can't move if every history that fits is refused" {
  expect split_review().place_by_recent(events(each("small withdraw", "")), "withdrawn")
    == :cannot_move
}

test "an unknown state fails, whatever the events are" {
  recent = events(each("small", ""))
  expect split_review().place_by_recent(recent, "nowhere") fails UnknownState { name: "nowhere" }
}

test "a record that no history could have left fails" {
  (recent, state) =
    each(("approve", "review"), ("small small approve", "paid"), ("find", "review"), ("", "lost"))

  expect split_review().place_by_recent(events(recent), state) fails ImpossibleRecord(record)
    and record.old_state == state
}

test "an impossible record says what's wrong with it" {
  expect "{ImpossibleRecord { old_state: "paid" }}"
    == `no history of the old machine ends with these events in "paid"`
}

test "a case isn't placed while its archive might hold an event that's refused" {
  migration = approvals()
  expect migration.place_by_recent(events(each("approve", "")), "paid") == :undecided(["done"])
  expect migration.place_by_recent(events("small approve"), "paid") == :placed("done")
  expect migration.place_by_recent(events("appeal approve"), "paid") == :cannot_move
}

test "events that could be a whole history aren't taken for one" {
  migration = Migration(machine_of("s tick s"), machine_of("even tick odd, odd tick even"))
  expect migration.place_by_recent(events(each("", "tick")), "s") == :undecided(["even", "odd"])
}

test "with rules, recent events are old ones, and are translated" {
  revised = machine_of(
    "open small manager, open major director, manager return open, director return open, "
      + "manager approve done, director approve done"
  )

  migration = TranslatedMigration(reviews(), revised, rules_of("large: major, query:, answer:"))
  expect migration.place_by_recent(events("large query"), "waiting") == :placed("director")
  expect migration.place_by_recent(["answer"], "review") == :undecided(["manager", "director"])
  expect migration.place_by_recent(["major"], "review") fails ImpossibleRecord { .. }
}

test "a rule for one state applies just where the event could have left that state" {
  migration = TranslatedMigration(
    machine_of("a x b, a y c, b go d, c go d"),
    machine_of("a x b, a y b, b slow q, b fast p"),
    rules_of("go: fast, go in c: slow"),
  )

  expect migration.place_by_recent(events("x go"), "d") == :placed("p")
  expect migration.place_by_recent(events("y go"), "d") == :placed("q")
  expect migration.place_by_recent(["go"], "d") == :undecided(["p", "q"])
}

test "a trimmed history misleads `place`, but is undecided as recent events" {
  migration = Migration(
    machine_of("draft submit review, review return draft"),
    machine_of(
      "open submit manager, manager return redo, redo submit director, director return redo"
    ),
  )

  expect migration.place(events("submit return submit"), "review") == :placed("director")
  expect migration.place(["submit"], "review") == :placed("manager")
  expect migration.place_by_recent(["submit"], "review") == :undecided(["manager", "director"])
}

test "a case that's undecided between two states may yet be refused" {
  migration = Migration(
    machine_of("draft small review, draft large review, draft gift review"),
    machine_of("open small manager, open large director"),
  )

  expect migration.mapping("review") == :depends_on_history(["manager", "director", none])
  expect migration.place_by_recent([], "review") == :undecided(["manager", "director"])
  expect migration.place_by_recent(["gift"], "review") == :cannot_move
}
