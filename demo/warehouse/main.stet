// Tests robots that share a narrow aisle. A dispatcher leases the aisle to one at a time, and a
// robot leaves when its lease runs out. That's only safe if the dispatcher allows for clocks that
// run at different rates.

import faultsim { Context, Delay, Episodes, Link, NodeId, QueuePolicy, Setup }
import random

const dispatcher: NodeId = 0
const robots: List<NodeId> = [1, 2, 3]
const lease = 1s

// Nothing has to survive a crash.
data Nothing {}

type Memory = dispatching(is_free: Bool) | waiting | in_aisle

// A grant repeats what the robot's clock read when it asked, since its lease counts from then.
type Message = request(asked_at: Duration) | grant(asked_at: Duration)
type Timer = ask | leave | reclaim

type State = faultsim.State<Nothing, Memory>
type Input = faultsim.Input<Message, Timer>
type Reaction = faultsim.Reaction<Nothing, Memory, Message, Timer>
type World = faultsim.World<Nothing, Memory, Message, Timer>
type Report = faultsim.Report<Nothing, Memory, Message, Timer>
type Trace = faultsim.Trace<Nothing, Message, Timer>
type Shrunk = faultsim.Shrunk<Nothing, Memory, Message, Timer>

// `margin` is how much longer than a lease the dispatcher waits before it gives out another.
fn recover(context: Context, take durable: Nothing, margin: Duration) -> Reaction {
  var next = Reaction { state: State { durable, volatile: :waiting } }

  // A dispatcher that has crashed can't know whether it had given out a lease.
  if context.id == dispatcher { reserve_aisle(edit next, margin) } else { ask_soon(edit next) }
  next
}

fn handle(context: Context, take state: State, input: Input, margin: Duration) -> Reaction {
  var next = Reaction { state }
  match input {
    :message(robot, :request(asked_at)) => if next.state.volatile is :dispatching(true) {
      next.send(robot, :grant(asked_at))
      reserve_aisle(edit next, margin)
    }
    :message(_, :grant(asked_at)) => if context.clock < asked_at + lease {
      next.state.volatile = :in_aisle
      next.cancel_timer(:ask)
      next.set_timer(:leave, asked_at + lease - context.clock)
    }
    :timer(:ask) => {
      next.send(dispatcher, :request(context.clock))
      ask_soon(edit next)
    }
    :timer(:leave) => {
      next.state.volatile = :waiting
      ask_soon(edit next)
    }
    :timer(:reclaim) => next.state.volatile = :dispatching(true)
  }

  next
}

fn reserve_aisle(edit next: Reaction, margin: Duration) {
  next.state.volatile = :dispatching(false)
  next.set_timer(:reclaim, lease + margin)
}

fn ask_soon(edit next: Reaction) { next.set_timer(:ask, 100ms, jitter: 200ms) }

fn no_collision(world: World) -> Text? {
  inside = robots.filter(id => world.nodes[id].volatile == :in_aisle)
  if inside.size > 1 { "robots {inside} are both in the aisle" } else { none }
}

fn try_schedule(margin: Duration, seed: Int) -> Report {
  var rng = random.new(seed)
  var setup = Setup {
    nodes: List.filled(1 + robots.size, Nothing {}),
    time_limit: 1m,
    link: Link { latency: Delay.between(2ms, 20ms), loss: 0.1, stall: 0.02 },
    queue: QueuePolicy {
      capacity: 2,
      overflow: :drop_oldest,
      service_time: Delay.between(1ms, 10ms),
    },
  }

  trouble = Episodes { gap: Delay.between(1s, 10s), length: Delay.between(100ms, 5s), until: 1m }
  setup.faults += trouble.crashes([dispatcher], () => rng.next())
  setup.faults += trouble.partitions(robots, () => rng.next())

  // Each clock may run up to 10% fast or slow.
  for id in 0..setup.nodes.size {
    setup.faults += trouble.clock_drifts([id], 100_000, () => rng.next())
  }

  faultsim.run(
    setup,
    () => rng.next(),
    (context, state, input) => handle(context, state, input, margin),
    (context, durable) => recover(context, durable, margin),
    no_collision,
  )
}

// The check keeps no history, so any value will do for one.
fn shrink(margin: Duration, trace: Trace) -> Shrunk {
  faultsim.shrink(
    trace,
    (context, state, input) => handle(context, state, input, margin),
    (context, durable) => recover(context, durable, margin),
    (world, edit _) => no_collision(world),
    fresh_history: 0,
    max_tries: 2000,
  )
}

fn search(margin: Duration, schedule_count: Int) {
  for seed in 0..schedule_count {
    trace = try_schedule(margin, seed).trace
    if trace.outcome.passed() { continue }

    Console.print("A margin of {margin} fails with seed {seed}.")
    shrunk = shrink(margin, trace)
    Console.print("Its {trace.events.size} events shrank to these in {shrunk.tries} tries:")
    return Console.print("{shrunk.report.trace.timeline()}\n")
  }

  Console.print("A margin of {margin} passed {schedule_count} schedules.")
}

fn main() {
  for margin in [0s, 250ms] { search(margin, 500) }
}
