import system { FakeLog, FakeStdout }

test "the search finds the forgotten vote, replays it, and passes the mended design" {
  var stdout = FakeStdout.new()
  with Console = edit stdout, Log = FakeLog.new() {
    for design in Design.all { search(design, 20) }
  }

  expect stdout.out.utf8_lossy().lines().last_items(4) == [
    "failed: nodes 1 and 2 both led term 5",
    "The replay had the same 139 events.",
    "",
    "A server that saves votes passed 20 schedules.",
  ]
}

test "servers that save their votes never have two leaders in a term" (seed: Int) {
  expect try_schedule(:saves_votes, seed).trace.outcome == :time_limit
}
