// An event shouldn't get slow because much has piled up before it.

import faultsim { Delay, Drift, Episodes, Fault, Link, NodeId, QueuePolicy, Setup }
import random
import ./support/pace { keeps_pace }

const burst_size = 200_000

type State = faultsim.State<Int, Int>
type Reaction = faultsim.Reaction<Int, Int, Int, Int>

// A node's durable state is how many messages it sends to node 0 as it starts.
fn recover(_context: faultsim.Context, take count: Int) -> Reaction {
  var next = Reaction { state: State { durable: 0, volatile: 0 } }
  for number in 0..count { next.send(0, number) }
  next
}

// Node 1 sends a burst, nearly all of which has to wait in node 0's queue.
fn burst() -> Setup<Int> {
  Setup {
    nodes: [0, burst_size],
    time_limit: 1h,
    queue: QueuePolicy { capacity: burst_size, service_time: Delay.exactly(1ms) },
  }
}

fn run(setup: Setup<Int>) {
  var rng = random.new(1)
  report =
    faultsim.run(setup, () => rng.next(), (_, state, _) => Reaction { state }, recover, _ => none)
  if report.trace.outcome != :idle { panic("the run ended early: {report.trace.outcome}") }
}

fn keeps_up_with_a_burst(name: Str, setup: Setup<Int>) -> Bool {
  keeps_pace(name, times: 10, yardstick: () => run(burst()), work: () => run(setup))
}

// Each queue is a little too short for the burst, so it overflows too.
fn queues_keep_pace() -> Bool {
  faultsim.Discipline.all.all(discipline => faultsim.Overflow.all.all(overflow => {
    var setup = burst()
    setup.queue = QueuePolicy { ..setup.queue, capacity: burst_size * 9 / 10, discipline, overflow }
    keeps_up_with_a_burst("a long queue with {discipline} and {overflow}", setup)
  }))
}

// A fault of every kind that lasts, none of which gets in the way of the burst.
fn lasting_faults(id: NodeId) -> List<Fault> {
  [
    :crash(id),
    :partition([id]),
    :partition([0, 1, id]),
    :cut(id, 0),
    :set_link(id, 0, Link {}),
    :jump_clock(0, 1ms),
    :drift_clock(0, Drift(id)),
  ]
}

// Before the burst, a large cluster has one kind of fault for each of its idle nodes.
fn faults_keep_pace() -> Bool {
  for kind, example in lasting_faults(2) {
    var setup = burst()
    setup.nodes.grow_by(10_000, 0)
    for id in 2..setup.nodes.size { setup.plan(0s, lasting_faults(id)[kind]) }
    if not keeps_up_with_a_burst("a run with many faults like {example}", setup) { return false }
  }

  true
}

type Plan = crashes | partitions_of_one | partitions_of_three | drifts

// A plan for each idle node, whose episode lasts for all of the burst.
fn episodes_keep_pace() -> Bool {
  var rng = random.new(1)
  once = Episodes { gap: Delay.exactly(0s), length: Delay.exactly(30m), until: 30m }
  for kind in Plan.all {
    var setup = burst()
    setup.nodes.grow_by(10_000, 0)
    for id in 2..setup.nodes.size {
      setup.faults += match kind {
        :crashes => once.crashes([id], () => rng.next())
        :partitions_of_one => once.partitions([id], () => rng.next())
        :partitions_of_three => once.partitions([0, 1, id], () => rng.next())
        :drifts => once.clock_drifts([0], 1000, () => rng.next())
      }
    }

    if not keeps_up_with_a_burst("a run with many overlapping {kind}", setup) { return false }
  }

  true
}

fn main() -> u8 {
  if queues_keep_pace() and faults_keep_pace() and episodes_keep_pace() { 0 } else { 1 }
}
