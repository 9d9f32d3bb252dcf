test "a machine has the transitions that it was given, and no others" {
  door = Machine("shut", [Transition("shut", "open", "ajar"), Transition("ajar", "close", "shut")])
  expect door.start() == "shut" and door.states() == ["shut", "ajar"]
  expect door.next("shut", "open") == "ajar" and door.next("ajar", "close") == "shut"
  expect door.next("shut", "close") is none and door.next("locked", "open") is none
}

test "a machine needs no transitions" { expect Machine("only", []).states() == ["only"] }

test "states are listed once each, as they're first mentioned, after the start" {
  machine = Machine("m", [
    Transition("z", "go", "a"),
    Transition("k", "go", "m"),
    Transition("a", "go", "z"),
    Transition("m", "go", "k"),
  ])
  expect machine.states() == ["m", "z", "a", "k"]
}

test "names are compared exactly, and may be empty" {
  machine =
    Machine("", [Transition("", "go", "a"), Transition("", "Go", "A"), Transition("", "go ", "a ")])
  expect machine.states() == ["", "a", "A", "a "]
  expect machine.next("", "Go") == "A" and machine.next("", "go ") == "a "
  expect machine.next("", "") is none
}

test "a transition may be repeated, but not contradicted" {
  opens = Transition("shut", "open", "ajar")
  expect Machine("shut", [opens, opens]).next("shut", "open") == "ajar"
  expect Machine("shut", [opens, Transition("shut", "open", "wide")]) fails Ambiguous {
    state: "shut",
    event: "open",
  }
}

test "the first contradiction is blamed, even in a state that can't be reached" {
  transitions = [
    Transition("shut", "open", "ajar"),
    Transition("locked", "kick", "broken"),
    Transition("ajar", "close", "shut"),
    Transition("locked", "kick", "ajar"),
    Transition("shut", "open", "wide"),
  ]

  expect Machine("shut", transitions) fails Ambiguous { state: "locked", event: "kick" }
}

expect "{Ambiguous { state: "shut", event: "open" }}"
  == `the event "open" leads from "shut" to more than one state`

test "a start that no transition leaves is refused" {
  start = each("Draft", "review")
  expect Machine(start, [Transition("draft", "submit", "review")]) fails DeadEndStart {
    name: start,
  }
}

expect "{DeadEndStart { name: "Draft" }}" == `no transition leaves the start, "Draft"`

test "a conflict is reported before a start that no transition leaves" {
  transitions = [Transition("draft", "submit", "review"), Transition("draft", "submit", "paid")]
  expect Machine("Draft", transitions) fails Ambiguous { state: "draft", event: "submit" }
}

test "a start is accepted if any transition leaves it, or if there are none" {
  transitions = [Transition("draft", "submit", "review"), Transition("review", "approve", "paid")]
  expect Machine("review", transitions).start() == "review"
  expect Machine("draft", [Transition("draft", "save", "draft")]).start() == "draft"
  expect Machine("Draft", []).start() == "Draft"
}

test "a replay ends in a state, or says which event was refused" {
  door = Machine("shut", [Transition("shut", "open", "ajar"), Transition("ajar", "close", "shut")])
  expect door.replay([]) == "shut" and door.replay(["open", "close", "open"]) == "ajar"
  expect door.replay(["open", "open", "kick"]) fails Refusal { at: 1, state: "ajar", event: "open" }
  expect door.replay(["kick"]) fails Refusal { at: 0, state: "shut", event: "kick" }
}

expect "{Refusal { at: 1, state: "ajar", event: "open" }}"
  == `"open" (event 2) isn't allowed in "ajar"`
