// What a Migration and a TranslatedMigration share. The first is the case with no rules.

part of migrate

// What's worked out once about two machines and some rules.
type Findings { rulebook: Rulebook, exploration: Exploration, openers: Openers }

fn Findings.new(old_machine: Machine, new_machine: Machine, take rulebook: Rulebook) -> Findings {
  claim result.are_about(old_machine, new_machine) and identical(result.rulebook, old rulebook)

  exploration = Exploration(old_machine, new_machine, rulebook)
  openers = Openers(old_machine, rulebook, exploration.visits)
  Findings { rulebook, exploration, openers }
}

spec fn Findings.are_about(self, old_machine: Machine, new_machine: Machine) -> Bool {
  @exploration.covers(old_machine, new_machine, @rulebook)
    and @openers.cover(old_machine, @rulebook)
}

// Borrows either kind of migration's parts, to answer a question from them.
internal type Comparison {
  internal readonly old_machine: read Machine,
  internal readonly new_machine: read Machine,
  internal readonly rulebook: read Rulebook,
  exploration: read Exploration,
  openers: read Openers,
}
  claim @exploration.covers(@old_machine, @new_machine, @rulebook)
  claim @openers.cover(@old_machine, @rulebook)

fn Comparison.new(old_machine: Machine, new_machine: Machine, findings: Findings) -> Comparison {
  proved require findings.are_about(old_machine, new_machine)

  Comparison {
    old_machine,
    new_machine,
    rulebook: findings.rulebook,
    exploration: findings.exploration,
    openers: findings.openers,
  }
}

internal spec fn Comparison.translation(self, history: [Text]) -> [Text] {
  @rulebook.translation(@old_machine, history)
}

// Where replaying a history's translation leads, or none if the new machine refuses it.
internal spec fn Comparison.outcome(self, history: [Text]) -> Str? {
  @new_machine.state_after(@translation(history))
}

fn Comparison.outcomes(self, old_id: StateId) -> List<Text?> {
  proved require old_id < @old_machine.names.size
  spec old_state = @old_machine.names[old_id]

  claim are_distinct(result)
  claim @are_nearest_first(old_state, result)
  claim every outcome in result { @can_lead_to(old_state, outcome) }
  claim every history: List<Text> {
    if @old_machine.state_after(history) == old_state { result.has(@outcome(history)) }
  } by {
    history_is_visited(@exploration, @old_machine, @new_machine, @rulebook, history)
  }

  var outcomes = List<Text?>()
  for new_id, index in @exploration.landings[old_id] {
    proof path_leads_there(@exploration, @old_machine, @new_machine, @rulebook, index)
    prove @leads_to(@exploration.path(index), old_state, @new_machine.name_of(new_id))
    prove @can_lead_to(old_state, @new_machine.name_of(new_id))
    outcomes.push(@new_machine.name_of(new_id))
  }

  // The outcomes are in the order of their visits, so an earlier one's path is no longer.
  spec paired = @exploration.landings[old_id].entry_list()
  prove outcomes.size == paired.size
  prove every i, entry in paired { outcomes[i] == @new_machine.name_of(entry.key) }
  prove every j in 0..outcomes.size {
    every i in 0..j {
      every history: List<Text> {
        if @leads_to(history, old_state, outcomes[j]) {
          @can_lead_within(history.size, old_state, outcomes[i])
        }
      }
    }
  } by {
    history_is_visited(@exploration, @old_machine, @new_machine, @rulebook, history)
    path_leads_there(@exploration, @old_machine, @new_machine, @rulebook, paired[i].value)
    prove @leads_to(@exploration.path(paired[i].value), old_state, outcomes[i])
  }

  outcomes
}

fn Comparison.example_history(self, old_state: Str, new_state: Str?) -> List<Text>? {
  claim if result is some(history) { @leads_to(history, old_state, new_state) }
  claim every history: List<Text> {
    if @leads_to(history, old_state, new_state) {
      result is some(found) and found.size <= history.size
    }
  } by {
    history_is_visited(@exploration, @old_machine, @new_machine, @rulebook, history)
  }

  old_id = try @old_machine.ids.get(old_state)
  new_id: StateId? = if new_state is some(name) { try @new_machine.ids.get(name) } else { none }
  index = try @exploration.landings[old_id].get(new_id)
  proof path_leads_there(@exploration, @old_machine, @new_machine, @rulebook, index)
  @exploration.history(index)
}

internal spec fn Comparison.leads_to(
  self,
  history: [Text],
  old_state: Str,
  new_state: Str?,
) -> Bool {
  @old_machine.state_after(history) == old_state and @outcome(history) == new_state
}

spec fn Comparison.can_lead_to(self, old_state: Str, new_state: Str?) -> Bool {
  any history: List<Text> { @leads_to(history, old_state, new_state) }
}

// Whatever history leads to one of the outcomes, each earlier outcome has one that's no longer.
spec fn Comparison.are_nearest_first(self, old_state: Str, outcomes: [Text?]) -> Bool {
  every j in 0..outcomes.size {
    every i in 0..j {
      every history: List<Text> {
        if @leads_to(history, old_state, outcomes[j]) {
          @can_lead_within(history.size, old_state, outcomes[i])
        }
      }
    }
  }
}

spec fn Comparison.can_lead_within(self, size: Int, old_state: Str, new_state: Str?) -> Bool {
  any history: List<Text> {
    history.size <= size and @leads_to(history, old_state, new_state)
  }
}
