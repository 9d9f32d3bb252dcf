// An expense process is revised while cases are partway through it. The new version renames the
// states, sends large claims to a director, lets a draft be discarded and drops appeals.
import migrate { Machine, Migration, Transition, Version }

fn old_process() -> Machine {
  Machine("draft", [
    Transition("draft", "submit_small", "review"),
    Transition("draft", "submit_large", "review"),
    Transition("review", "approve", "approved"),
    Transition("review", "reject", "rejected"),
    Transition("rejected", "appeal", "appealed"),
    Transition("appealed", "approve", "approved"),
  ])
}

fn new_process() -> Machine {
  Machine("open", [
    Transition("open", "submit_small", "with_manager"),
    Transition("open", "submit_large", "with_director"),
    Transition("open", "discard", "closed"),
    Transition("with_manager", "approve", "payable"),
    Transition("with_manager", "reject", "closed"),
    Transition("with_director", "approve", "payable"),
    Transition("with_director", "reject", "closed"),
  ])
}

data Case { id: Int, state: Text, history: List<Text> }

const cases: List<Case> = [
  Case { id: 1, state: "draft", history: [] },
  Case { id: 2, state: "review", history: ["submit_large"] },
  Case { id: 3, state: "approved", history: ["submit_small", "approve"] },
  Case { id: 4, state: "approved", history: ["submit_small", "reject", "appeal", "approve"] },
  Case { id: 5, state: "approved", history: ["submit_small"] },
]

fn print_differences(migration: Migration, allowed_by: Version) {
  for difference in migration.differences(allowed_by) {
    Console.print("  {difference.events.join(", ")}")
  }
}

fn print_mapping(migration: Migration, state: Str) {
  match migration.mapping(state) {
    :one(new_state) => Console.print("  {state} -> {new_state}")
    :no_match => Console.print("  {state} has no match")
    :unreachable => Console.print("  {state} can't be reached")
    :depends_on_history(outcomes) => {
      Console.print("  {state} depends on history:")
      for outcome in outcomes {
        history = migration.example_history(state, outcome) else panic("each outcome has a history")
        Console.print("    {outcome else "refused"}, as after {history.join(", ")}")
      }
    }
  }
}

fn verdict(migration: Migration, case: Case) -> Text {
  placement = migration.place(case.history, case.state) catch e { return "has a bad record: {e}" }
  match placement {
    :placed(state) => "continues in {state}"
    :refused(refusal) => "can't move: {refusal}"
  }
}

fn main() {
  migration = Migration(old_process(), new_process())

  Console.print("No longer allowed")
  print_differences(migration, :old_machine)
  Console.print("Newly allowed")
  print_differences(migration, :new_machine)

  Console.print("States")
  for state in migration.old_machine.states() { print_mapping(migration, state) }

  Console.print("Cases")
  for case in cases { Console.print("  {case.id} {verdict(migration, case)}") }
}
