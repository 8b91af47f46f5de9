// Shrinking with a slack: where its tries stop, and which late faults it takes out.

import faultsim { Diverged, NotAFailure, PlannedFault, Setup }
import sim
import ./plans { episode, jumps, plain }
import ./saving { saved_and_read }
import ./sleepers {
  Disk, Trace, World, any_violation, count_starts, handle, late_outage, one_outage, panic_if_called,
  recover, run, shrink, spacing, started_twice, system, thrice_or_late, ticking, two_outages,
}

fn soak() -> Setup<Disk> {
  var setup = Setup { ..one_outage(ticking(100ms)), time_limit: 1h }
  for n in 1..=359 { setup.faults += episode(:crash(2), n * 10s, n * 10s + 1s) }
  setup
}

fn note_time(world: World, edit latest: Duration) -> Text? {
  latest = max(latest, world.now)
  started_twice(world)
}

test "with a slack, the check sees nothing past the horizon" {
  trace = run(soak(), started_twice)
  expect trace.events.size == 24 and trace.events.last()?.at == 2s

  var latest = 0s
  shrunk = shrink(trace, world => note_time(world, edit latest), slack: 1s)
  small = shrunk.report.trace
  expect shrunk.is_finished and spacing(small) == episode(:crash(1), 0s, 1s) and latest == 3s
  expect small.setup.time_limit == 1h
}

test "without a slack, a try goes on to the time limit" {
  var latest = 0s
  _ = shrink(run(soak(), started_twice), world => note_time(world, edit latest))
  expect latest == 3_599_900ms
}

test "an event at exactly the horizon happens, and a later one doesn't" {
  trace = run(two_outages(), thrice_or_late)
  at = shrink(trace, thrice_or_late, slack: 4s, counts: any_violation).report.trace
  expect at.setup.faults == [] and at.events.size == 4 and at.outcome == :violated("late")

  past = shrink(trace, thrice_or_late, slack: 4s - 1us, counts: any_violation).report.trace
  expect spacing(past) == spacing(trace) and past.outcome == :violated("thrice")
}

fn twice_or_late(world: World) -> Text? {
  if world.event.kind is :fired(_, _) { "late" } else { started_twice(world) }
}

test "the time limit still stops a try before the horizon" {
  trace = run(one_outage(Disk { alarm: 10s }), twice_or_late)
  slack = each(8s, 1h, Duration.from_seconds(Int.max_value()))
  small = shrink(trace, twice_or_late, slack: slack, counts: any_violation).report.trace
  expect spacing(small) == spacing(trace) and small.outcome == :violated("twice")
}

test "a try that's given up uses a try, and doesn't count whatever my rule says" {
  trace = run(one_outage(Disk { alarm: 5s }), twice_or_late)
  shrunk = shrink(trace, twice_or_late, 1, slack: 1s, counts: (_, _) => true)
  expect shrunk.report.trace == trace and shrunk.tries == 1 and not shrunk.is_finished
}

test "a handler isn't called past the horizon, whether or not panics are caught" {
  trace = run(one_outage(Disk { alarm: 5s }), started_twice)
  shrunk = faultsim.shrink(trace, panic_if_called, recover, count_starts, 0, 1000, slack: 1s)
  small = shrunk.report.trace
  expect shrunk.is_finished and spacing(small) == spacing(trace) and small.events.size == 5

  caught = faultsim.shrink_catching(
    trace,
    panic_if_called,
    recover,
    count_starts,
    0,
    1000,
    (_, _) => true,
    1s,
  )
  expect caught.report.trace == small
}

test "a panic at the horizon can be caught and counted" {
  sim.allow_panics(1000)
  trace = run(one_outage(Disk { alarm: 5s }), started_twice)
  small = faultsim.shrink_catching(
    trace,
    panic_if_called,
    recover,
    count_starts,
    0,
    1000,
    (_, _) => true,
    3s,
  ).report.trace
  expect small.setup.faults == [] and small.events.size == 4 and small.outcome == :panicked(0)
}

test "a replay that no longer fails diverges without going past the horizon" {
  trace = run(one_outage(Disk { alarm: 5s }), started_twice)
  expect faultsim.shrink(
    trace,
    panic_if_called,
    recover,
    (_, edit _) => none,
    0,
    1000,
    slack: 1s,
  ) fails Diverged { event: 5 }

  // Being given up isn't taken for reaching the time limit.
  passed = Trace { ..trace, outcome: :time_limit }
  expect shrink(passed, _ => none, slack: each(1s, 1h)) fails Diverged { event: 5 }
}

test "a run that reached one of its limits is still refused, though its next event is past the horizon" {
  setup = one_outage(ticking(3s))
  expect shrink(run(setup, _ => none), _ => none, slack: 0s) fails NotAFailure {
    outcome: :time_limit,
  }

  cut_short = run(Setup { ..setup, event_limit: each(0, 4) }, started_twice)
  expect shrink(cut_short, started_twice, slack: 0s) fails NotAFailure { outcome: :event_limit }
}

test "faults past the horizon are taken out with no try, and the result replays when it's saved" {
  trace = run(soak(), started_twice)
  shrunk = shrink(trace, started_twice, 0, slack: 1s)
  small = shrunk.report.trace
  expect shrunk.tries == 0 and small.events.size == 24
  expect small == Trace { ..trace, setup: Setup { ..soak(), faults: episode(:crash(1), 1s, 2s) } }
  expect faultsim.shrink_catching(
    trace,
    handle,
    recover,
    count_starts,
    0,
    0,
    slack: 1s,
  ).report.trace == small

  saved = saved_and_read(small)
  expect faultsim.replay(saved, handle, recover, started_twice).trace == small
}

// What's left of these faults with no tries, when they're planned after an outage that fails at 2s.
fn left_of(faults: [PlannedFault], slack: Duration) -> List<PlannedFault> {
  trace = run(system(one_outage().faults + faults), started_twice)
  plan = shrink(trace, started_twice, 0, slack).report.trace.setup.faults
  expect plan[..2] == one_outage().faults
  plan[2..]
}

test "a fault at exactly the horizon isn't late" {
  faults = jumps([(3s, 1ms), (3s + 1us, 2ms)])
  expect left_of(faults, 1s) == faults[..1]
  expect left_of(faults, 0s) == []
}

test "an episode or a pair of jumps that begins by the horizon stays whole" {
  faults = episode(:crash(2), 3s, 9s) + jumps([(3s, 1ms), (8s, -1ms)])
  expect left_of(faults + jumps([(4s, 1ms), (9s, -1ms)]), 1s) == faults
  expect left_of(faults, 1s - 1us) == []
}

fn plain_outages(id: Int, from: Duration, count: Int) -> List<PlannedFault> {
  List
    .filled_by(count, n => from + n * 2s)
    .flat_map(at => plain([(at, :crash(id)), (at + 1s, :restart(id))]))
}

test "a late fault only stays if the plan would be harsher without it" {
  expect left_of(plain_outages(2, 3s, 50) + plain_outages(0, 4s, 50), 1s) == plain_outages(2, 3s, 1)

  cuts = plain([(1s, :cut(0, 2)), (5s, :heal), (6s, :partition([0])), (7s, :heal)])
  expect left_of(cuts, 1s) == cuts[..2]

  // Each of the first three drifts needs the next to end it.
  drifts = List.filled_by(6, n => PlannedFault {
    at: 3s + n * 1s,
    fault: :drift_clock(0, faultsim.Drift([5, 7, 9, 0, 5, 7][n])),
  })

  expect left_of(drifts, 1s) == drifts[..4]

  // The node was never up again in my plan.
  expect left_of(plain([(1s, :crash(2)), (5s, :restart(2)), (5s, :crash(2))]), 1s)
    == plain([(1s, :crash(2))])
}

test "a late fault that had to stay goes with what it ended, and no try is spent on it" {
  max_tries = each(0..=40)
  crashed = one_outage().faults + plain([(500ms, :crash(2))])
  restarted = crashed + plain([(5s, :restart(2))]) + plain_outages(2, 6s, 50)
  without = shrink(run(system(crashed), started_twice), started_twice, max_tries, 1s)
  shrunk = shrink(run(system(restarted), started_twice), started_twice, max_tries, 1s)
  expect shrunk.tries == without.tries and shrunk.is_finished == without.is_finished

  (plan, shortest) = (shrunk.report.trace.setup.faults, without.report.trace.setup.faults)
  expect plan == if shortest == crashed { restarted[..4] } else { shortest }
  if max_tries == 40 { expect shrunk.is_finished and plan.size == 2 }
}

test "the horizon stays where it was when the plan is moved earlier" {
  var latest = 0s
  trace = run(late_outage(), started_twice)
  shrunk = faultsim.shrink(trace, handle, recover, (world, edit is_new) => {
    if replace(edit is_new, false) { latest = 0s }
    note_time(world, edit latest)
  }, true, 1000, slack: 950ms)

  expect shrunk.report.trace.events.size == 5 and latest == 9s
}

// Fails at the alarm, if two faults have by then crashed a node or found it already up.
fn two_upsets(world: World, edit upsets: Int) -> Text? {
  if world.event.kind is (:crashed(_, _) | :already_up(_)) { upsets += 1 }
  if world.event.kind is :fired(_, :alarm) and upsets >= 2 { "upset" } else { none }
}

test "a late fault that a move brings before the horizon is like any other" {
  faults = plain([(3s, :crash(1)), (5s, :crash(2)), (10s, :restart(1))])
  var upsets = 0
  trace = run(
    Setup { ..system(faults, Disk { alarm: 8s }), time_limit: 20s },
    world => two_upsets(world, edit upsets),
  )
  expect trace.outcome == :violated("upset") and trace.events.size == 6

  shrunk = faultsim.shrink(trace, handle, recover, two_upsets, 0, 1000, slack: 1s)
  small = shrunk.report.trace
  expect shrunk.is_finished and small.events.size == 5
  expect small.setup.faults == plain([(0s, :crash(2)), (5s, :restart(1))])

  upsets = 0
  expect faultsim.replay(small, handle, recover, world => two_upsets(world, edit upsets)).trace
    == small
}
