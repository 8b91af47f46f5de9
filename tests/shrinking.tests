// Shrinks failures of three nodes that send nothing, and count their starts durably.

import bytes { Bytes }
import faultsim { Context, Diverged, Episode, NotAFailure, PlannedFault, Setup, Trouble }
import sim
import tasks

// Node 0 sets a timer as it starts, if it has an alarm, and again each time if that repeats.
data Disk { starts: Int = 0, alarm: Duration? = none, repeats: Bool = false }

Disk is Bytes

type State = faultsim.State<Disk, Int>
type Reaction = faultsim.Reaction<Disk, Int, Int, Int>
type World = faultsim.World<Disk, Int, Int, Int>
type Trace = faultsim.Trace<Disk, Int, Int>
type Shrunk = faultsim.Shrunk<Disk, Int, Int, Int>
type Check = fn(World) -> Text?

fn recover(_context: Context, take disk: Disk) -> Reaction {
  var next = Reaction { state: State { durable: disk, volatile: 0 } }
  next.state.durable.starts += 1
  if disk.alarm is some(wait) { next.set_timer(0, wait) }
  next
}

fn handle(_context: Context, take state: State, _input: faultsim.Input<Int, Int>) -> Reaction {
  var next = Reaction { state }
  if state.durable.repeats and state.durable.alarm is some(wait) { next.set_timer(0, wait) }
  next
}

fn system(take faults: List<PlannedFault>, first: Disk = Disk {}) -> Setup<Disk> {
  Setup { nodes: [first, Disk {}, Disk {}], time_limit: 10s, faults }
}

fn episode(take trouble: Trouble, from: Duration, until: Duration) -> List<PlannedFault> {
  whole = Episode { trouble, length: until - from }
  plain([(from, :begin(whole)), (until, :end(whole))])
}

fn plain(faults: [(Duration, faultsim.Fault)]) -> List<PlannedFault> {
  faults.map(((at, fault)) => PlannedFault { at, fault })
}

fn run(setup: Setup<Disk>, check: Check) -> Trace {
  faultsim.run(setup, () => 0, handle, recover, check).trace
}

fn shrink(trace: Trace, check: Check, max_tries: Size = 1000) -> Shrunk {
  faultsim.shrink(trace, handle, recover, (world, edit _) => check(world), 0, max_tries)
}

// The plan, with its first fault moved to 0s.
fn spacing(trace: Trace) -> List<PlannedFault> {
  faults = trace.setup.faults
  faults.map(planned => PlannedFault { ..planned, at: planned.at - faults[0].at })
}

fn started_twice(world: World) -> Text? {
  if world.nodes[1].durable.starts == 2 { "twice" } else { none }
}

fn four_episodes() -> Setup<Disk> {
  system(
    episode(:crash(0), 1s, 2s)
      + episode(:crash(1), 3s, 4s)
      + episode(:crash(2), 5s, 6s)
      + episode(:partition([2]), 500ms, 7s)
  )
}

test "only the episode that causes the failure is kept" {
  trace = run(four_episodes(), started_twice)
  expect trace.events.size == 8

  shrunk = shrink(trace, started_twice)
  small = shrunk.report.trace
  expect shrunk.is_finished and small.events.size == 5 and small.outcome == :violated("twice")
  expect spacing(small) == episode(:crash(1), 0s, 1s)
  expect shrunk.report.nodes.map(node => node.durable.starts) == [1, 2, 1]
  expect faultsim.replay(small, handle, recover, started_twice).trace == small
}

fn count_starts(world: World, edit starts: Int) -> Text? {
  if world.event.kind == :started(1) { starts += 1 }
  if starts == 2 { "twice" } else { none }
}

test "every run gets a fresh history" {
  trace = run(four_episodes(), started_twice)
  expect faultsim.shrink(trace, handle, recover, count_starts, 0, 1000).report.trace
    == shrink(trace, started_twice).report.trace
}

fn down_at_alarm(world: World) -> Text? {
  if world.event.kind is :fired(_, _) and not world.nodes[1].is_up() { "down" } else { none }
}

test "a node isn't left down for longer than it was" {
  faults = plain([(1s, :crash(1)), (2s, :restart(1)), (5500ms, :crash(1)), (7s, :restart(1))])
  trace = run(system(faults, Disk { alarm: 6s }), down_at_alarm)
  expect spacing(shrink(trace, down_at_alarm).report.trace)
    == plain([(0s, :crash(1)), (1500ms, :restart(1))])
}

fn far_ahead(world: World) -> Text? {
  if world.nodes[0].clock(world.now) > world.now + 1s { "ahead" } else { none }
}

fn jumps(times_and_sizes: [(Duration, Duration)]) -> List<PlannedFault> {
  times_and_sizes.map(((at, by)) => PlannedFault { at, fault: :jump_clock(0, by) })
}

test "jumps go in pairs" {
  faults =
    jumps([(500ms, -200ms), (1s, 600ms), (2s, 700ms), (3s, -700ms), (4s, -600ms), (5s, 200ms)])
  expect spacing(shrink(run(system(faults), far_ahead), far_ahead).report.trace)
    == jumps([(0s, 600ms), (1s, 700ms), (2s, -700ms), (3s, -600ms)])
}

fn thrice_or_late(world: World) -> Text? {
  if world.nodes[1].durable.starts == 3 { return "thrice" }
  if world.event.kind is :fired(_, _) { "late" } else { none }
}

fn two_outages() -> Setup<Disk> {
  system(episode(:crash(1), 1s, 2s) + episode(:crash(1), 3s, 4s), Disk { alarm: 8s })
}

fn shrink_by_rule(
  trace: Trace,
  check: Check,
  counts: pure fn(faultsim.Outcome) -> Bool uses nothing,
) -> Trace {
  faultsim.shrink(
    trace,
    handle,
    recover,
    (world, edit _) => check(world),
    0,
    1000,
    (found, _) => counts(found),
  ).report.trace
}

test "another failure only counts if my rule says so" {
  trace = run(two_outages(), thrice_or_late)
  same = shrink(trace, thrice_or_late).report.trace
  expect same.outcome == :violated("thrice") and spacing(same) == spacing(trace)

  other = shrink_by_rule(trace, thrice_or_late, found => found is :violated(_))
  expect other.setup.faults == [] and other.events.size == 4 and other.outcome == :violated("late")
  expect shrink_by_rule(trace, thrice_or_late, _ => false) == trace
}

test "a try that passes or reaches its event limit doesn't count, whatever my rule says" {
  ticking = Disk { alarm: 1s, repeats: true }
  setup = Setup { ..system(episode(:crash(1), 1s, 2s), ticking), event_limit: each(8, 1000) }
  small = shrink_by_rule(run(setup, started_twice), started_twice, _ => true)
  expect small.outcome == :violated("twice")
}

test "with no tries I get my run back, and it has run out" {
  trace = run(four_episodes(), started_twice)
  shrunk = shrink(trace, started_twice, 0)
  expect shrunk.report.trace == trace and shrunk.tries == 0 and not shrunk.is_finished
}

test "a try is one run, and it only runs out if it needed more than it was allowed" {
  trace = run(four_episodes(), started_twice)
  needed = shrink(trace, started_twice).tries
  allowed = each(0..=40)
  var runs = 0
  shrunk = faultsim.shrink(trace, handle, recover, (world, edit is_new) => {
    if replace(edit is_new, false) { runs += 1 }
    started_twice(world)
  }, true, allowed)

  expect 2 < needed < 40
  expect shrunk.tries == min(allowed, needed) and runs == 1 + shrunk.tries
  expect shrunk.is_finished == (allowed >= needed)
}

test "a trace that diverges fails as a replay does" {
  trace = run(four_episodes(), started_twice)
  expect shrink(trace, _ => none, each(0, 1000)) fails Diverged { event: 8 }
  expect faultsim.replay(trace, handle, recover, _ => none) fails Diverged { event: 8 }
}

fn late_outage() -> Setup<Disk> {
  system(episode(:crash(1), 8s, 8050ms), Disk { alarm: 100ms, repeats: true })
}

test "a late failure is moved to the start" {
  trace = run(late_outage(), started_twice)
  expect trace.events.size == 85

  small = shrink(trace, started_twice).report.trace
  expect small.events.size == 5 and spacing(small) == episode(:crash(1), 0s, 50ms)
}

fn started_twice_alone(world: World) -> Text? {
  if world.nodes[2].crash_count > 0 { started_twice(world) } else { none }
}

test "a plain fault at 0s stays there while the others move" {
  var setup = late_outage()
  setup.plan(0s, :crash(2))
  small = shrink(run(setup, started_twice_alone), started_twice_alone).report.trace
  expect small.setup.faults == episode(:crash(1), 1us, 50_001us) + plain([(0s, :crash(2))])
}

test "a run that passed or reached its event limit is refused" {
  expect shrink(run(four_episodes(), _ => none), _ => none) fails NotAFailure { outcome: :idle }
  expect shrink(run(late_outage(), _ => none), _ => none) fails NotAFailure { outcome: :time_limit }

  cut_short = run(Setup { ..late_outage(), event_limit: 20 }, started_twice)
  expect shrink(cut_short, started_twice) fails NotAFailure { outcome: :event_limit }
}

fn start_once(context: Context, take disk: Disk) -> Reaction {
  if context.id == 1 and disk.starts == 1 { panic("a bug in recovery") }
  recover(context, disk)
}

test "a panic can be shrunk if panics are caught, and then replays when it's saved" {
  sim.allow_panics(1000)
  trace = faultsim.run_catching(four_episodes(), () => 0, handle, start_once, _ => none).trace
  small =
    faultsim.shrink_catching(trace, handle, start_once, (_, edit _) => none, 0, 1000).report.trace
  expect small.events.size == 5 and small.outcome == :panicked(1)

  saved = bytes.try_decode<Trace>(bytes.encode(small)) else panic("it didn't read back")
  expect faultsim.replay_catching(saved, handle, start_once, _ => none).trace == small
}

// Node 0's alarm only goes off in a try that has no outage to fail first.
fn panic_at_alarm(
  _context: Context,
  take _state: State,
  _input: faultsim.Input<Int, Int>,
) -> Reaction {
  panic("a handler's bug")
}

test "a try that panics is just another outcome if panics are caught, and otherwise isn't caught" {
  sim.allow_panics(1000)
  trace = run(two_outages(), started_twice)
  caught = faultsim.shrink_catching(trace, panic_at_alarm, recover, count_starts, 0, 1000)
  expect caught.report.trace == shrink(trace, started_twice).report.trace

  any_failure =
    faultsim.shrink_catching(trace, panic_at_alarm, recover, count_starts, 0, 1000, (_, _) => true)
  expect any_failure.report.trace.outcome == :panicked(0)

  expect tasks.isolated(() => {
    faultsim.shrink(trace, panic_at_alarm, recover, count_starts, 0, 1000).tries
  }) fails tasks.StopReport { reason: :panic, .. }
}
