// An event shouldn't get slow because much has piled up before it.

import faultsim { Delay, QueuePolicy, Setup }
import random
import tasks

const burst_size = 200_000

type State = faultsim.State<Int, Int>
type Reaction = faultsim.Reaction<Int, Int, Int, Int>

// A node's durable state is how many messages it sends to node 0 as it starts.
fn recover(_context: faultsim.Context, take count: Int) -> Reaction {
  var next = Reaction { state: State { durable: 0, volatile: 0 } }
  for number in 0..count { next.send(0, number) }
  next
}

// Node 1 sends a burst, nearly all of which has to wait in node 0's queue.
fn burst() -> Setup<Int> {
  Setup {
    nodes: [0, burst_size],
    time_limit: 1h,
    queue: QueuePolicy { capacity: burst_size, service_time: Delay.exactly(1ms) },
  }
}

fn run(setup: Setup<Int>) {
  var rng = random.new(1)
  report =
    faultsim.run(setup, () => rng.next(), (_, state, _) => Reaction { state }, recover, _ => none)
  if report.trace.outcome != :idle { panic("the run ended early: {report.trace.outcome}") }
}

// Compares a run with a plain burst on the same machine. A busy machine only makes this more
// lenient, since the burst is timed by the clock and the run by its own use of the processor.
fn keeps_pace(name: Str, setup: Setup<Int>) -> Bool {
  began = Clock.monotonic()
  run(burst())
  limit = (Clock.monotonic() - began) * 10
  tasks.isolated(
    limits: tasks.Limits { cpu: :total(limit) },
    () => run(setup),
  ) catch tasks.StopReport(report) {
    Log.line("{name} didn't finish in ten times as long as a plain burst: {report}")
    return false
  }

  true
}

// Each queue is a little too short for the burst, so it overflows too.
fn queues_keep_pace() -> Bool {
  faultsim.Discipline.all.all(discipline => faultsim.Overflow.all.all(overflow => {
    var setup = burst()
    setup.queue = QueuePolicy { ..setup.queue, capacity: burst_size * 9 / 10, discipline, overflow }
    keeps_pace("a long queue with {discipline} and {overflow}", setup)
  }))
}

// A large cluster loses its idle nodes, one at a time, before the burst.
fn isolated_nodes_keep_pace() -> Bool {
  var setup = burst()
  setup.nodes.grow_by(10_000, 0)
  for id in 2..setup.nodes.size { setup.plan(0s, :partition([id])) }
  keeps_pace("a cluster with many isolated nodes", setup)
}

fn main() -> u8 {
  if queues_keep_pace() and isolated_nodes_keep_pace() { 0 } else { 1 }
}
