// Compares two versions of a state machine by behavior, and works out where running cases can
// continue in the new one.

pub module

import ./exploration { Exploration, history_is_visited, path_leads_there }
import ./machine { StateId }

pub type Machine = machine.Machine
pub type Transition = machine.Transition
pub type Ambiguous = machine.Ambiguous
pub type Refusal = machine.Refusal

pub type Migration {
  pub readonly old_machine: Machine,
  pub readonly new_machine: Machine,
  exploration: Exploration,
}
  claim @exploration.covers(@old_machine, @new_machine)

// Explores the two machines together, once. Every question after that is answered from the result.
pub fn Migration.new(take old_machine: Machine, take new_machine: Machine) -> Migration {
  claim identical(result.old_machine, old old_machine)
  claim identical(result.new_machine, old new_machine)

  exploration = Exploration(old_machine, new_machine)
  Migration { old_machine, new_machine, exploration }
}

// Returns a shortest history that leads to these two states, or none if no history does. With none
// as the new state, it returns one that the new machine refuses.
pub fn Migration.example_history(self, old_state: Str, new_state: Str?) -> List<Text>? {
  claim if result is some(history) { @leads_to(history, old_state, new_state) }
  claim every history: List<Text> {
    if @leads_to(history, old_state, new_state) {
      result is some(found) and found.size <= history.size
    }
  } by {
    history_is_visited(@exploration, @old_machine, @new_machine, history)
  }

  old_id = try @old_machine.ids.get(old_state)
  new_id: StateId? = if new_state is some(name) { try @new_machine.ids.get(name) } else { none }
  index = try @exploration.landings[old_id].get(new_id)
  proof path_leads_there(@exploration, @old_machine, @new_machine, index)
  @exploration.history(index)
}

pub spec fn Migration.leads_to(self, history: [Text], old_state: Str, new_state: Str?) -> Bool {
  @old_machine.state_after(history) == old_state and @new_machine.state_after(history) == new_state
}

// A case either continues in a state of the new machine, or has a history that it refuses.
pub type Placement = placed(Text) | refused(Refusal)

// The case's record can't be right, whatever the new machine would make of it.
pub type BadCase =
  | impossible_history(Refusal)   // The old machine refuses the history.
  | history_ends_elsewhere(Text)  // It leads to this old state, and not to the case's.

BadCase is Shown {
  fn text(self) -> Text {
    match self {
      :impossible_history(refusal) => "the old machine refuses this history: {refusal}"
      :history_ends_elsewhere(state) => "this history leads to \"{state}\", not to the case's state"
    }
  }
}

// Places a case by its whole history. If you know which old state the case is in, pass that too, so
// that a history with events missing fails instead of putting the case in the wrong place.
pub fn Migration.place(self, history: [Text], old_state: Str? = none) -> Placement fails BadCase {
  spec reached = @old_machine.state_after(history)

  claim succeeds == (reached is not none and (old_state is none or old_state == reached))
  claim if succeeds {
    match result {
      :placed(state) => @new_machine.state_after(history) == state
      :refused(refusal) =>
        not @new_machine.allows(history) and @new_machine.first_refuses(history, refusal)
    }
  }

  state = @old_machine.replay(history) catch refusal { fail :impossible_history(refusal) }
  if old_state is some(recorded) and recorded != state { fail :history_ends_elsewhere(state) }
  :placed(@new_machine.replay(history) catch refusal { return :refused(refusal) })
}
