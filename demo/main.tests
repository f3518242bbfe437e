import system { FakeLog, FakeStdout }

test "Ann is shown what she missed, and nothing else" {
  var stdout = FakeStdout.new()
  code = with Console = edit stdout, Log = FakeLog.new() { main() }
  expect code == 0
  expect stdout.out.utf8_lossy() == """
    Ann comes back.
      plans (1) | archive (1) | chatter
      - survey moved: plans -> archive
      - launch changed: May -> June
    She marks plans as read, just after Bob edits the launch again.
      plans (1) | archive (1) | chatter
      - launch changed: June -> July
      - survey moved: plans -> archive
    After a restart, she catches up and unmutes chatter. Later:
      plans (1) | archive | chatter (1)
      - lunch changed: Noodles? -> Tacos?
      - venue was removed
    Cy removes plans, lunch gets a new id, and Ann reads her feed.
      - plans was removed, with 2 more (cy)
      - friday-lunch changed: Noodles? -> Tacos? (cy)
      1 to follow
      - venue was removed (bob)
      0 to follow

    """
}
