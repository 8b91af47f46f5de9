// What shrinking keeps, what it counts as the same failure, and what it refuses.

import faultsim { Context, Diverged, NotAFailure, Setup }
import random
import sim
import tasks
import ./plans { episode, jumps, plain }
import ./saving { saved_and_read }
import ./sleepers {
  Disk, Reaction, Trace, World, any_violation, count_starts, handle, late_outage, one_outage,
  panic_if_called, recover, run, shrink, spacing, started_twice, system, thrice_or_late, ticking,
  two_outages,
}

fn four_episodes() -> Setup<Disk> {
  system(
    episode(:crash(0), 1s, 2s)
      + episode(:crash(1), 3s, 4s)
      + episode(:crash(2), 5s, 6s)
      + episode(:partition([2]), 500ms, 7s)
  )
}

test "only the episode that causes the failure is kept" {
  trace = run(four_episodes(), started_twice)
  expect trace.events.size == 8

  shrunk = shrink(trace, started_twice)
  small = shrunk.report.trace
  expect shrunk.is_finished and small.events.size == 5 and small.outcome == :violated("twice")
  expect spacing(small) == episode(:crash(1), 0s, 1s)
  expect shrunk.report.nodes.map(node => node.durable.starts) == [1, 2, 1]
  expect faultsim.replay(small, handle, recover, started_twice).trace == small
}

test "every run gets a fresh history" {
  trace = run(four_episodes(), started_twice)
  expect faultsim.shrink(trace, handle, recover, count_starts, 0, 1000).report.trace
    == shrink(trace, started_twice).report.trace
}

fn down_at_alarm(world: World) -> Text? {
  if world.event.kind is :fired(_, _) and not world.nodes[1].is_up() { "down" } else { none }
}

test "a node isn't left down for longer than it was" {
  faults = plain([(1s, :crash(1)), (2s, :restart(1)), (5500ms, :crash(1)), (7s, :restart(1))])
  trace = run(system(faults, Disk { alarm: 6s }), down_at_alarm)
  expect spacing(shrink(trace, down_at_alarm).report.trace)
    == plain([(0s, :crash(1)), (1500ms, :restart(1))])
}

fn far_ahead(world: World) -> Text? {
  if world.nodes[0].clock(world.now) > world.now + 1s { "ahead" } else { none }
}

test "jumps go in pairs" {
  faults =
    jumps([(500ms, -200ms), (1s, 600ms), (2s, 700ms), (3s, -700ms), (4s, -600ms), (5s, 200ms)])
  expect spacing(shrink(run(system(faults), far_ahead), far_ahead).report.trace)
    == jumps([(0s, 600ms), (1s, 700ms), (2s, -700ms), (3s, -600ms)])
}

test "another failure only counts if my rule says so" {
  trace = run(two_outages(), thrice_or_late)
  same = shrink(trace, thrice_or_late).report.trace
  expect same.outcome == :violated("thrice") and spacing(same) == spacing(trace)

  other = shrink(trace, thrice_or_late, counts: any_violation).report.trace
  expect other.setup.faults == [] and other.events.size == 4 and other.outcome == :violated("late")
  expect shrink(trace, thrice_or_late, counts: (_, _) => false).report.trace == trace
}

test "a try that passes or reaches its event limit doesn't count, whatever my rule says" {
  setup = Setup { ..one_outage(ticking(1s)), event_limit: each(8, 1000) }
  small = shrink(run(setup, started_twice), started_twice, counts: (_, _) => true).report.trace
  expect small.outcome == :violated("twice")
}

test "with no tries I get my run back, and it has run out" {
  trace = run(four_episodes(), started_twice)
  shrunk = shrink(trace, started_twice, 0)
  expect shrunk.report.trace == trace and shrunk.tries == 0 and not shrunk.is_finished
}

test "with no tries it has finished, if there's nothing to change" {
  trace = run(system([]), _ => "at once")
  shrunk = shrink(trace, _ => "at once", 0)
  expect trace.events.size == 1
  expect shrunk.report.trace == trace and shrunk.tries == 0 and shrunk.is_finished
}

test "a try is one run, and it only runs out if it needed more than it was allowed" {
  trace = run(four_episodes(), started_twice)
  needed = shrink(trace, started_twice).tries
  allowed = each(0..=40)
  var runs = 0
  shrunk = faultsim.shrink(trace, handle, recover, (world, edit is_new) => {
    if replace(edit is_new, false) { runs += 1 }
    started_twice(world)
  }, true, allowed)

  expect 2 < needed < 40
  expect shrunk.tries == min(allowed, needed) and runs == 1 + shrunk.tries
  expect shrunk.is_finished == (allowed >= needed)
}

test "a trace that diverges fails as a replay does" {
  trace = run(four_episodes(), started_twice)
  expect shrink(trace, _ => none, each(0, 1000)) fails Diverged { event: 8 }
  expect faultsim.replay(trace, handle, recover, _ => none) fails Diverged { event: 8 }
}

test "a late failure is moved to the start" {
  trace = run(late_outage(), started_twice)
  expect trace.events.size == 85

  small = shrink(trace, started_twice).report.trace
  expect small.events.size == 5 and spacing(small) == episode(:crash(1), 0s, 50ms)
}

fn started_twice_alone(world: World) -> Text? {
  if world.nodes[2].crash_count > 0 { started_twice(world) } else { none }
}

test "a plain fault at 0s stays there while the others move" {
  var setup = late_outage()
  setup.plan(0s, :crash(2))
  small = shrink(run(setup, started_twice_alone), started_twice_alone).report.trace
  expect small.setup.faults == episode(:crash(1), 1us, 50_001us) + plain([(0s, :crash(2))])
}

test "a run that passed or reached its event limit is refused" {
  expect shrink(run(four_episodes(), _ => none), _ => none) fails NotAFailure { outcome: :idle }
  expect shrink(run(late_outage(), _ => none), _ => none) fails NotAFailure { outcome: :time_limit }

  cut_short = run(Setup { ..late_outage(), event_limit: 20 }, started_twice)
  expect shrink(cut_short, started_twice) fails NotAFailure { outcome: :event_limit }
}

fn start_and_stray(context: Context, take disk: Disk) -> Reaction {
  var next = recover(context, disk)
  if context.id == 1 and next.state.durable.starts == 2 { next.send(9, 0) }
  next
}

test "a message to a node that doesn't exist can be shrunk" {
  faults = episode(:crash(0), 1s, 2s) + episode(:crash(1), 3s, 4s) + episode(:crash(2), 5s, 6s)
  setup = Setup { ..system(faults), time_limit: 20s }
  var rng = random.new(1)
  trace = faultsim.run(setup, () => rng.next(), handle, start_and_stray, _ => none).trace
  expect trace.outcome == :unknown_recipient(1, 9) and trace.events.size == 7

  small = faultsim.shrink(trace, handle, start_and_stray, (_, edit _) => none, 0, 1000).report.trace
  expect small.outcome == trace.outcome and small.events.size == 5
  expect spacing(small) == episode(:crash(1), 0s, 1s)
}

fn start_once(context: Context, take disk: Disk) -> Reaction {
  if context.id == 1 and disk.starts == 1 { panic("a bug in recovery") }
  recover(context, disk)
}

test "a panic can be shrunk if panics are caught, and then replays when it's saved" {
  sim.allow_panics(1000)
  trace = faultsim.run_catching(four_episodes(), () => 0, handle, start_once, _ => none).trace
  small =
    faultsim.shrink_catching(trace, handle, start_once, (_, edit _) => none, 0, 1000).report.trace
  expect small.events.size == 5 and small.outcome == :panicked(1)

  saved = saved_and_read(small)
  expect faultsim.replay_catching(saved, handle, start_once, _ => none).trace == small
}

// Node 0's alarm only goes off in a try that has no outage to fail first.
test "a try that panics is just another outcome if panics are caught, and otherwise isn't caught" {
  sim.allow_panics(1000)
  trace = run(two_outages(), started_twice)
  caught = faultsim.shrink_catching(trace, panic_if_called, recover, count_starts, 0, 1000)
  expect caught.report.trace == shrink(trace, started_twice).report.trace

  any_failure =
    faultsim.shrink_catching(trace, panic_if_called, recover, count_starts, 0, 1000, (_, _) => true)
  expect any_failure.report.trace.outcome == :panicked(0)

  expect tasks.isolated(() => {
    faultsim.shrink(trace, panic_if_called, recover, count_starts, 0, 1000).tries
  }) fails tasks.StopReport { reason: :panic, .. }
}
