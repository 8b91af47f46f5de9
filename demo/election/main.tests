import system { FakeLog, FakeStdout }

test "the search finds the forgotten vote, shrinks and replays it, and passes the mended design" {
  var stdout = FakeStdout.new()
  with Console = edit stdout, Log = FakeLog.new() {
    for design in Design.all { search(design, 20) }
  }

  found = try_schedule(:forgets_votes, 1).trace
  expect found.outcome == :violated("nodes 1 and 2 both led term 5") and found.events.size == 139

  printed = stdout.out.utf8_lossy()
  expect printed.starts_with(
    "A server that forgets votes fails with seed 1.\nIts 139 events shrank"
  )
  expect printed.lines().last_items(4) == [
    "failed: nodes 1 and 2 both led term 1",
    "The replay had the same 23 events.",
    "",
    "A server that saves votes passed 20 schedules.",
  ]
}

test "servers that save their votes never have two leaders in a term" (seed: Int) {
  expect try_schedule(:saves_votes, seed).trace.outcome == :time_limit
}

fn median(numbers: [Int]) -> Int { numbers.sorted()[numbers.size / 2] }

test "the failures of 500 seeds typically shrink to a few episodes, no losses and few events" {
  set_time_limit(300s)
  var episodes = List<Int>(), mishaps = List<Int>(), events = List<Int>()
  for seed in 0..500 {
    trace = try_schedule(:forgets_votes, seed).trace
    if trace.outcome.passed() { continue }

    small = shrink(:forgets_votes, trace).report.trace
    episodes.push(small.setup.faults.count(planned => planned.fault is :begin(_)))
    mishaps.push(
      small.events.count(event => event.kind is :dropped(_, :lost))
        + small.messages.count(message => message.is_duplicate)
    )
    events.push(small.events.size)
  }

  expect events.size == 83
  expect median(episodes) <= 3 and median(mishaps) == 0 and median(events) <= 60
}
