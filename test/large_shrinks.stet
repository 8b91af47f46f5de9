// Shrinks long runs and long plans, and prints how long each took.

import faultsim { Context, Delay, Drift, Episodes, Link, Setup }
import random

// A node that has a pause keeps sending messages to node 0, and waits that long between them and up
// to 10ms more.
data Disk { pause: Duration? = none }

const silent = Disk {}

type State = faultsim.State<Disk, Int>
type Reaction = faultsim.Reaction<Disk, Int, Int, Int>
type World = faultsim.World<Disk, Int, Int, Int>

fn recover(_context: Context, take disk: Disk) -> Reaction {
  var next = Reaction { state: State { durable: disk, volatile: 0 } }
  if disk.pause is not none { next.set_timer(0, 0s, jitter: 10ms) }
  next
}

fn handle(_context: Context, take state: State, input: faultsim.Input<Int, Int>) -> Reaction {
  var next = Reaction { state }
  if input is :timer(_) and state.durable.pause is some(pause) {
    next.send(0, 0)
    next.set_timer(0, pause, jitter: 10ms)
  }

  next
}

// Panics unless the result has at most `most_faults`.
fn shrink(
  name: Str,
  setup: Setup<Disk>,
  check: fn(World) -> Text?,
  max_tries: Size,
  most_faults: Int,
  slack: Duration? = none,
) {
  var rng = random.new(1)
  began = Clock.monotonic()
  trace = faultsim.run(setup, () => rng.next(), handle, recover, check).trace
  ran = Clock.monotonic()
  shrunk = faultsim.shrink(
    trace,
    handle,
    recover,
    (world, edit _) => check(world),
    0,
    max_tries,
    slack: slack,
  )
  took = Clock.monotonic() - ran

  small = faultsim.replay(shrunk.report.trace, handle, recover, check).trace
  Console.print("{name}: {trace.events.size} events ran in {ran - began}")
  Console.print(
    "  {small.setup.faults.size} faults and {small.events.size} events after {shrunk.tries} tries in {took}"
  )
  if small.setup.faults.size > most_faults { panic("too many faults are left") }
}

fn has_crashed(world: World) -> Text? {
  if world.nodes[2].crash_count > 0 { "crashed" } else { none }
}

fn long_run() {
  var rng = random.new(1)
  trouble = Episodes { gap: Delay.between(0s, 100ms), length: Delay.between(1ms, 50ms), until: 15m }
  var setup = Setup<Disk> {
    nodes: [silent, Disk { pause: 0s }, silent],
    time_limit: 16m,
    link: Link { loss: 0.05, duplication: 0.05 },
    faults: trouble.crashes([0], () => rng.next())
      + trouble.partitions([0, 1, 2], () => rng.next()),
  }

  setup.plan(15m, :crash(2))
  shrink("A long run", setup, has_crashed, 1000, most_faults: 1)
}

fn has_first_drift(world: World) -> Text? {
  if world.event.kind is :fault(fault) and fault is :drift_clock(_, 1) { "drifting" } else { none }
}

// Only the first drift can ever go, and the failure needs it. So nearly every change is refused,
// and those use up no tries.
fn many_refusals() {
  var setup = Setup<Disk> { nodes: [silent, silent, silent], time_limit: 1h }
  for n in 1..=2000 { setup.plan(n * 1ms, :drift_clock(0, Drift(n))) }
  shrink("Many refusals", setup, has_first_drift, 100, most_faults: 2000)
}

fn many_nodes() {
  var setup = Setup<Disk> { nodes: List.filled(100_000, silent), time_limit: 1h }
  for n in 0..20 {
    setup.plan(n * 1s, :heal)
    setup.plan(n * 1s, :partition(List.filled_by(50_000, id => id)))
  }

  setup.plan(20s, :heal)
  setup.plan(21s, :crash(2))
  shrink("Many nodes", setup, has_crashed, 100, most_faults: 1)
}

fn has_restarted(world: World) -> Text? {
  if world.now > 2s and world.event.kind == :started(2) { "restarted" } else { none }
}

// It fails within seconds, and has hours of faults still to come. Without its pause, the run would
// have ten times as many waits, and the tries would be spent on those with a fault still to spare.
fn soak() {
  var rng = random.new(1)
  trouble = Episodes { gap: Delay.between(0s, 3s), length: Delay.between(1ms, 1s), until: 20_000s }
  var setup = Setup<Disk> {
    nodes: [silent, Disk { pause: 50ms }, silent],
    time_limit: 20_000s,
    link: Link { loss: 0.05, duplication: 0.05 },
    faults: trouble.crashes([0, 2], () => rng.next()),
  }

  for n in 1..10_000 {
    setup.plan(n * 2s, :cut(1, 0))
    setup.plan(n * 2s + 500ms, :heal)
  }

  shrink("A soak run", setup, has_restarted, 1000, most_faults: 2, slack: 1s)
}

// Each of node 0's late drifts has to stay, to end the one before it. Node 1's can all go.
fn many_late_drifts() {
  var setup = Setup<Disk> { nodes: [silent, silent, silent], time_limit: 1h }
  for n in 1..=100_000 {
    setup.plan(n * 1ms, :drift_clock(0, Drift(n)))
    setup.plan(n * 1ms + 1ms, :drift_clock(1, Drift(n)))
  }

  shrink("Many late drifts", setup, has_first_drift, 100, most_faults: 100_000, slack: 0s)
}

fn main() {
  long_run()
  many_refusals()
  many_nodes()
  soak()
  many_late_drifts()
}
