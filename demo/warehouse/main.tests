test "with no margin, drifting clocks put two robots in the aisle" {
  expect try_schedule(0s, 1).trace.outcome == :violated("robots [1, 3] are both in the aisle")
}

test "with a margin, the robots use the aisle and never meet" (seed: Int) {
  trace = try_schedule(250ms, seed).trace
  expect trace.outcome == :time_limit
  expect trace.events.any(event => event.kind is :fired(_, :leave))
}
