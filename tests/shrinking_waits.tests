// Shrinks failures of nodes that keep busy with waits whose ranges start at 0s.

import faultsim { Context, Delay, Link, Setup }
import random
import ./plans { episode, plain }

// A node sets an alarm once, and a timer again and again, and may keep sending to itself.
data Disk { starts: Int = 0, alarm: Duration? = none, timer: Delay? = none, echoes: Bool = false }

type Timer = alarm | repeating
type State = faultsim.State<Disk, Int>
type Reaction = faultsim.Reaction<Disk, Int, Int, Timer>
type World = faultsim.World<Disk, Int, Int, Timer>
type Trace = faultsim.Trace<Disk, Int, Timer>
type Check = fn(World) -> Text?

fn recover(context: Context, take disk: Disk) -> Reaction {
  var next = Reaction { state: State { durable: disk, volatile: 0 } }
  next.state.durable.starts += 1
  if disk.alarm is some(wait) { next.set_timer(:alarm, wait) }
  if disk.timer is some(delay) { next.timers.push(:set(:repeating, delay)) }
  if disk.echoes { next.send(context.id, 0) }
  next
}

fn handle(context: Context, take state: State, input: faultsim.Input<Int, Timer>) -> Reaction {
  var next = Reaction { state }
  if input is :message(_, _) { next.send(context.id, 0) }
  if input is :timer(:repeating) and state.durable.timer is some(delay) {
    next.timers.push(:set(:repeating, delay))
  }

  next
}

fn run(setup: Setup<Disk>, check: Check, seed: Int = 1) -> Trace {
  var rng = random.new(seed)
  faultsim.run(setup, () => rng.next(), handle, recover, check).trace
}

// The result, and the most events that any of the runs had. One that runs away fails the test.
data Shrunk { trace: Trace, longest_try: Int }

fn shrink(trace: Trace, check: Check, slack: Duration?, max_tries: Size = 1000) -> Shrunk {
  var longest_try = 0
  shrunk = faultsim.shrink(
    trace,
    handle,
    recover,
    (world, edit count) => {
      count += 1
      longest_try = max(longest_try, count)
      expect count < 10_000
      check(world)
    },
    0,
    max_tries,
    (found, _) => found is :violated(_),
    slack,
  )

  Shrunk { trace: shrunk.report.trace, longest_try }
}

fn started_twice(world: World) -> Text? {
  if world.nodes[1].durable.starts == 2 { "twice" } else { none }
}

fn one_outage(first: Disk) -> Setup<Disk> {
  Setup { nodes: [first, Disk {}, Disk {}], time_limit: 10s, faults: episode(:crash(1), 1s, 2s) }
}

test "a repeating timer from 0s doesn't stop time in a try" {
  trace = run(one_outage(Disk { timer: Delay.between(0s, 10ms) }), started_twice)
  expect trace.events.size == 403

  shrunk = shrink(trace, started_twice, 1s)
  expect shrunk.longest_try < 1000 and shrunk.trace.setup.faults.size == 2
}

test "a latency from 0s doesn't stop time in a try" {
  link = Link { latency: Delay.between(0s, 10ms) }
  trace = run(Setup { ..one_outage(Disk { echoes: true }), link }, started_twice)
  expect trace.events.size == 801

  shrunk = shrink(trace, started_twice, none)
  expect shrunk.longest_try < 5000 and shrunk.trace.setup.faults.size == 2
}

fn thrice_or_late(world: World) -> Text? {
  if world.nodes[1].durable.starts == 3 { return "thrice" }
  if world.event.kind is :fired(_, :alarm) { "late" } else { none }
}

test "a repeating timer from 0s doesn't hide a simpler run that fails later" {
  setup = Setup<Disk> {
    nodes: [Disk { alarm: 8s }, Disk {}, Disk { timer: Delay.between(0s, 1s) }],
    time_limit: 10s,
    faults: episode(:crash(1), 1s, 2s) + episode(:crash(1), 3s, 4s),
  }

  trace = run(setup, thrice_or_late)
  expect trace.events.size == 14

  small = shrink(trace, thrice_or_late, 4s).trace
  expect small.setup.faults == [] and small.outcome == :violated("late")
}

// The waits that can be all that lets time pass.
type Wait = timer | latency | stall | service_time

// Node 0 keeps busy, and only waits in one way.
fn busy_with(wait: Wait, delay: Delay) -> Setup<Disk> {
  first = if wait is :timer { Disk { timer: delay } } else { Disk { echoes: true } }
  var setup = Setup { ..one_outage(first), link: Link { latency: Delay.exactly(0s) } }
  match wait {
    :timer => {}
    :latency => setup.link.latency = delay
    :stall => setup.link = Link { ..setup.link, stall: 1.0, stall_time: delay }
    :service_time => setup.queue.service_time = delay
  }

  setup
}

test "any wait from 0s shrinks as far as one from 1us, in tries about as long" (seed: Int) {
  var rng = random.new(seed)
  (wait, longest) = (each(Wait.all), rng.between(100, 1000) * 1ms)
  drift = faultsim.Drift(rng.between(-500_000, 500_000))
  needless = [faultsim.Trouble.crash(0), :crash(2), :drift_clock(0, drift)].flat_map(trouble => {
    at = rng.below(3000) * 1ms
    if rng.chance(0.5) { episode(trouble, at, at + rng.below(500) * 1ms) } else { [] }
  })

  [zero, tiny] = [0s, 1us].map(shortest => {
    var setup = busy_with(wait, Delay.between(shortest, longest))
    setup.faults += needless
    shrink(run(setup, started_twice, seed), started_twice, 1s, 200)
  }) else {
    panic("there are two results")
  }

  expect zero.trace.setup.faults.size == 2 and tiny.trace.setup.faults.size == 2
  expect zero.trace.events.size <= 2 * tiny.trace.events.size
  expect zero.longest_try <= 3 * tiny.longest_try
}

test "a try whose handlers leave time no way to pass still goes on to the event limit" {
  // The cut drops node 0's first message, so it only gets busy in a try without that.
  stuck = Setup { ..busy_with(:latency, Delay.exactly(0s)), event_limit: 500 }
  setup = Setup { ..stuck, faults: stuck.faults + plain([(0s, :cut(0, 0))]) }
  shrunk = shrink(run(setup, started_twice), started_twice, 1s)
  expect shrunk.longest_try == 500 and shrunk.trace.setup.faults.size == 3
}
