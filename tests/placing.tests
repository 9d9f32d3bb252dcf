// Placing a case by its whole history, without rules. translating.tests does it with them.
import migrate { BadCase, Refusal }
import ./support/samples { approvals, events }

test "cases in one old state are placed by their own histories" {
  migration = approvals()
  expect migration.place([]) == :placed("open")
  expect migration.place(["small"]) == :placed("manager")
  expect migration.place(["large"], "review") == :placed("director")
}

test "a case whose history the new machine refuses isn't placed" {
  expect approvals().place(events("small reject appeal approve"))
    == :refused(Refusal { at: 2, state: "closed", event: "appeal" })
}

test "a history that the old machine refuses is an error, even if the new one allows it" {
  expect approvals().place(["discard"]) fails :impossible_history(Refusal {
    at: 0,
    state: "draft",
    event: "discard",
  })
}

test "an impossible history is blamed on the first event that the old machine refuses" {
  // The new machine gives up sooner, at the appeal. The recorded state makes no difference.
  recorded: Str? = each(none, "appealed", "paid")
  expect approvals()
    .place(events("small reject appeal reject small"), recorded) fails :impossible_history(Refusal {
      at: 3,
      state: "appealed",
      event: "reject",
    })
}

test "a recorded state is checked even if the history is empty, or the new machine refuses it" {
  recorded = each("paid", "open", "")
  expect approvals().place([], recorded) fails :history_ends_elsewhere("draft")
  expect approvals().place(events("small reject appeal"), recorded) fails :history_ends_elsewhere(
    "appealed"
  )
}

test "a history that has lost its last event doesn't send a paid case back for approval" {
  expect approvals().place(["small"], old_state: "paid") fails :history_ends_elsewhere("review")
}

test "a bad case says what's wrong with it" {
  expect "{BadCase.history_ends_elsewhere("review")}"
    == `this history leads to "review", not to the case's state`

  expect "{BadCase.impossible_history(Refusal { at: 0, state: "draft", event: "pay" })}"
    == `the old machine refuses this history: "pay" (event 1) isn't allowed in "draft"`
}
