import system { FakeLog, FakeStdout }

test "the demo reports the differences, the states and the cases" {
  var stdout = FakeStdout.new()
  code = with Console = edit stdout, Log = FakeLog.new() { main() }
  expect code == 0
  expect stdout.out.utf8_lossy() == """
    No longer allowed
      submit_small, reject, appeal
    Newly allowed
      discard
    States
      draft -> open
      review depends on history:
        with_manager, as after submit_small
        with_director, as after submit_large
      approved depends on history:
        payable, as after submit_small, approve
        refused, as after submit_small, reject, appeal, approve
      rejected -> closed
      appealed has no match
    Cases
      1 continues in open
      2 continues in with_director
      3 continues in payable
      4 can't move: "appeal" (event 3) isn't allowed in "closed"
      5 has a bad record: this history leads to "review", not to the case's state

    """
}
