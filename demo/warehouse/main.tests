import system { FakeLog, FakeStdout }

test "with no margin, drifting clocks put two robots in the aisle" {
  expect try_schedule(0s, 1).trace.outcome == :violated("robots [1, 3] are both in the aisle")
}

test "with a margin, the robots use the aisle and never meet" (seed: Int) {
  trace = try_schedule(250ms, seed).trace
  expect trace.outcome == :time_limit
  expect trace.events.any(event => event.kind is :fired(_, :leave))
}

test "the search prints its failure shrunk, with one drift and no other fault" {
  var stdout = FakeStdout.new()
  with Console = edit stdout, Log = FakeLog.new() { search(0s, 2) }

  small = shrink(0s, try_schedule(0s, 1).trace).report.trace
  expect stdout.out.utf8_lossy().ends_with("{small.timeline()}\n\n")
  expect small.outcome == :violated("robots [1, 3] are both in the aisle")
  expect small.setup.faults.size == 2 and small.events.size < 100
  expect small.setup.faults[0].fault is :begin(faultsim.Episode { trouble: :drift_clock(_, _), .. })
}
