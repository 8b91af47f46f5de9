// Shrinks failures of nodes that keep busy with waits whose ranges start at 0s.

import faultsim { Context, Delay, Link, Setup }
import random
import ./shrinking { episode }

// A node sets an alarm once, and a timer again and again, and may keep sending to itself.
data Disk { starts: Int = 0, alarm: Duration? = none, timer: Delay? = none, echoes: Bool = false }

type Timer = alarm | repeating
type State = faultsim.State<Disk, Int>
type Reaction = faultsim.Reaction<Disk, Int, Int, Timer>
type World = faultsim.World<Disk, Int, Int, Timer>
type Trace = faultsim.Trace<Disk, Int, Timer>
type Check = fn(World) -> Text?

fn recover(context: Context, take disk: Disk) -> Reaction {
  var next = Reaction { state: State { durable: disk, volatile: 0 } }
  next.state.durable.starts += 1
  if disk.alarm is some(wait) { next.set_timer(:alarm, wait) }
  if disk.timer is some(delay) { next.timers.push(:set(:repeating, delay)) }
  if disk.echoes { next.send(context.id, 0) }
  next
}

fn handle(context: Context, take state: State, input: faultsim.Input<Int, Timer>) -> Reaction {
  var next = Reaction { state }
  if input is :message(_, _) { next.send(context.id, 0) }
  if input is :timer(:repeating) and state.durable.timer is some(delay) {
    next.timers.push(:set(:repeating, delay))
  }

  next
}

fn run(setup: Setup<Disk>, check: Check, seed: Int = 1) -> Trace {
  var rng = random.new(seed)
  faultsim.run(setup, () => rng.next(), handle, recover, check).trace
}

// The result, and the most events that any of the runs had. One that runs away fails the test.
data Shrunk { trace: Trace, longest_try: Int }

fn shrink(trace: Trace, check: Check, slack: Duration?, max_tries: Size = 1000) -> Shrunk {
  var longest_try = 0
  shrunk = faultsim.shrink(
    trace,
    handle,
    recover,
    (world, edit count) => {
      count += 1
      longest_try = max(longest_try, count)
      expect count < 10_000
      check(world)
    },
    0,
    max_tries,
    (found, _) => found is :violated(_),
    slack,
  )

  Shrunk { trace: shrunk.report.trace, longest_try }
}

fn started_twice(world: World) -> Text? {
  if world.nodes[1].durable.starts == 2 { "twice" } else { none }
}

fn one_outage(first: Disk) -> Setup<Disk> {
  Setup { nodes: [first, Disk {}, Disk {}], time_limit: 10s, faults: episode(:crash(1), 1s, 2s) }
}

test "a repeating timer from 0s doesn't stop time in a try" {
  trace = run(one_outage(Disk { timer: Delay.between(0s, 10ms) }), started_twice)
  expect trace.events.size == 403

  shrunk = shrink(trace, started_twice, 1s)
  expect shrunk.longest_try < 1000 and shrunk.trace.setup.faults.size == 2
}

test "a latency from 0s doesn't stop time in a try" {
  link = Link { latency: Delay.between(0s, 10ms) }
  trace = run(Setup { ..one_outage(Disk { echoes: true }), link }, started_twice)
  expect trace.events.size == 801

  shrunk = shrink(trace, started_twice, none)
  expect shrunk.longest_try < 5000 and shrunk.trace.setup.faults.size == 2
}

fn thrice_or_late(world: World) -> Text? {
  if world.nodes[1].durable.starts == 3 { return "thrice" }
  if world.event.kind is :fired(_, :alarm) { "late" } else { none }
}

test "a repeating timer from 0s doesn't hide a simpler run that fails later" {
  setup = Setup<Disk> {
    nodes: [Disk { alarm: 8s }, Disk {}, Disk { timer: Delay.between(0s, 1s) }],
    time_limit: 10s,
    faults: episode(:crash(1), 1s, 2s) + episode(:crash(1), 3s, 4s),
  }

  trace = run(setup, thrice_or_late)
  expect trace.events.size == 14

  small = shrink(trace, thrice_or_late, 4s).trace
  expect small.setup.faults == [] and small.outcome == :violated("late")
}
