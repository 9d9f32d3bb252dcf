// Extends the slow model to placing by recent events. It puts each history that might have been
// archived in front of them, and replays the whole from the start.
import migrate { ImpossibleRecord, Migration, RecentPlacement, TranslatedMigration, UnknownState }
import ./drawn { Arrow, Drawing, DrawnRule, Naming, event_names, state_names }
import ./model { Run, after_all, all_runs, meaning_of }
import ./translated_model { Model }

fn replay(model: Model, history: [Text]) -> Run {
  var old_state: Text? = model.before.start, new_state: Text? = model.after.start
  for event in history {
    new_state = after_all(model.after, new_state, meaning_of(model.rule_list, old_state, event))
    old_state = model.before.next(old_state, event)
  }

  Run { history, old_state, new_state }
}

// `fitting` has the histories that could have left the record, and `runs` gives the order.
fn expected_placement(runs: [Run], fitting: [Run], state: Text) -> RecentPlacement {
  var new_states = List<Text>()
  for run in runs {
    new_state = run.new_state else continue
    if run.old_state == state and fitting.any(other => other.new_state == new_state) {
      new_states.push_unique(new_state)
    }
  }

  first = new_states.first() else return :cannot_move
  if fitting.all(run => run.new_state == first) { :placed(first) } else { :undecided(new_states) }
}

fn check_records(
  model: Model,
  place: fn([Text], Str) -> RecentPlacement fails UnknownState | ImpossibleRecord,
) {
  before = model.before
  runs = all_runs(before, model.after, event_names, depth: 2, rule_list: model.rule_list)
  archives = runs.filter(run => run.old_state is not none)

  // These are the ends of histories, and of sequences that go one event too far.
  var endings = Set<List<Text>>()
  for run in runs {
    for at in 0..=run.history.size { endings.add(run.history[at..]) }
  }

  for recent in endings {
    wholes = archives.map(archive => replay(model, archive.history + recent))
    for state in state_names {
      fitting = wholes.filter(run => run.old_state == state)
      if state != before.start
          and not before.transitions.any(t => state == t.from or state == t.to) {
        expect place(recent, state) fails UnknownState(unknown) and unknown.name == state
      } else if fitting.is_empty() {
        expect place(recent, state) fails ImpossibleRecord(record) and record.old_state == state
      } else {
        expect place(recent, state) == expected_placement(runs, fitting, state)
      }
    }
  }
}

// Checks the answers with no rules, and then with those of the drawn rules that are good.
fn check_drawings(old_drawing: Drawing, new_drawing: Drawing, drawn_rules: [DrawnRule]) {
  before = old_drawing.made_valid().blueprint()
  after = new_drawing.made_valid().blueprint()
  var model = Model { before, after, rule_list: [] }
  plain = Migration(before.machine(), after.machine())
  check_records(model, (recent, state) => plain.place_by_recent(recent, state))

  for drawn in drawn_rules {
    rule = drawn.rule(old_drawing)
    if model.problem_with(rule) is none { model.rule_list.push(rule) }
  }

  translated = TranslatedMigration(before.machine(), after.machine(), model.rule_list)
  check_records(model, (recent, state) => translated.place_by_recent(recent, state))
}

test "placing by recent events agrees with the model for unrelated machines" (
  a: Drawing,
  b: Drawing,
  drawn_rules: List<DrawnRule>,
) {
  check_drawings(a, b, drawn_rules)
}

// These have enough arrows that most states have several outcomes.
test "placing by recent events agrees with the model for busy machines" (
  old_arrows: [Arrow; 12],
  new_arrows: [Arrow; 24],
  naming: Naming,
  drawn_rules: [DrawnRule; 5],
) {
  check_drawings(Drawing.of(old_arrows), Drawing.of(new_arrows, naming), drawn_rules)
}
