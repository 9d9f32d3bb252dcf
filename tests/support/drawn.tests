// Generates the machines that tests are run on. They vary in their names, start, events and order
// of transitions, and have few enough states that transitions often repeat or contradict each
// other.
import migrate { Machine, Rule, Transition }
import ./model { Blueprint, Model }

// Neither list is in order, and some names differ only by case or by a space.
pub const state_names: List<Text> = ["m", "a", "", "z", "A", "é", "a "]
pub const event_names: List<Text> = ["y", "", "x", "Y"]

pub type Slot = Int where 0 <= it <= 4
pub type Letter = Int where 0 <= it <= 3

// Where in `state_names` a machine's names begin.
pub type Naming = Int where 0 <= it <= 6

pub data Arrow { from: Slot, event: Letter, to: Slot }
pub data Drawing { naming: Naming, start: Slot, arrows: List<Arrow> }

// A drawn list is often short. For a busier machine, draw an array of arrows and pass it here.
pub fn Drawing.of(arrows: [Arrow], naming: Naming = 0) -> Drawing {
  Drawing { naming, start: arrows[0].from, arrows }
}

pub fn Drawing.blueprint(self) -> Blueprint {
  Blueprint {
    start: @name_of(@start),
    transitions: @arrows.map(arrow => Transition {
      from: @name_of(arrow.from),
      event: event_names[arrow.event],
      to: @name_of(arrow.to),
    }),
  }
}

pub fn Drawing.name_of(self, slot: Slot) -> Text {
  state_names[(@naming + slot) % state_names.size]
}

pub fn build(blueprint: Blueprint) -> Machine { Machine(blueprint.start, blueprint.transitions) }

// Leaves out each arrow that contradicts an earlier one. Repeats stay. If no arrow leaves the
// start, it starts where the first one does.
pub fn Drawing.made_valid(self) -> Drawing {
  arrows = @arrows.filter(arrow => {
    @arrows.first_where(other => other.from == arrow.from and other.event == arrow.event) == arrow
  })

  first = arrows.first_where(arrow => arrow.from == @start) else arrows.first() else return self
  Drawing { ..self, start: first.from, arrows }
}

pub type MeaningSize = Int where 0 <= it <= 3

// A rule for an old event, which stands for the first `size` of the letters.
pub data DrawnRule { event: Letter, state: Slot?, letters: [Letter; 3], size: MeaningSize }

pub fn DrawnRule.rule(self, old_drawing: Drawing) -> Rule {
  Rule {
    event: event_names[@event],
    stands_for: @letters[..@size].map(letter => event_names[letter]),
    state: @state.map(slot => old_drawing.name_of(slot)),
  }
}

// Draw its fields as parameters of their own. If a whole one is drawn, its lists tend to be
// shorter.
pub data DrawnRevision { before: Drawing, after: Drawing, drawn_rules: List<DrawnRule> }

// Some of these may be bad.
pub fn DrawnRevision.rules(self) -> List<Rule> { @drawn_rules.map(drawn => drawn.rule(@before)) }

// It has the machines once they're made valid, and just the good rules.
pub fn DrawnRevision.model(self) -> Model {
  var model = Model {
    before: @before.made_valid().blueprint(),
    after: @after.made_valid().blueprint(),
  }

  for rule in @rules() {
    if model.problem_with(rule) is none { model.rules.push(rule) }
  }

  model
}

// These have enough arrows that most rules are accepted, most translations get somewhere, and most
// states have several outcomes.
pub data BusyRevision {
  old_arrows: [Arrow; 12],
  new_arrows: [Arrow; 24],
  naming: Naming,
  drawn_rules: [DrawnRule; 5],
}

pub fn BusyRevision.revision(self) -> DrawnRevision {
  DrawnRevision {
    before: Drawing.of(@old_arrows),
    after: Drawing.of(@new_arrows, @naming),
    drawn_rules: @drawn_rules[..],
  }
}
