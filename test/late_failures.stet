// A late failure shouldn't be slow to shrink because of how a node came to join late.

import faultsim { Context, Delay, Episode, Episodes, Fault, PlannedFault, Setup }
import random
import ./support/pace { keeps_pace }

// A node's durable state is when it first started, and its volatile state counts its timers.
type State = faultsim.State<Duration?, Int>
type Reaction = faultsim.Reaction<Duration?, Int, Int, Int>
type World = faultsim.World<Duration?, Int, Int, Int>

fn recover(context: Context, take joined: Duration?) -> Reaction {
  var next = Reaction { state: State { durable: joined else context.clock, volatile: 0 } }
  if context.id == 0 { next.set_timer(0, 100ms) }
  next
}

fn handle(_context: Context, take state: State, _input: faultsim.Input<Int, Int>) -> Reaction {
  var next = Reaction { state }
  next.state.volatile += 1
  next.set_timer(0, 100ms)
  next
}

fn check(world: World) -> Text? {
  joined = try world.nodes[1].durable
  if world.nodes[0].volatile == 200_000 and joined > 0s { "late" } else { none }
}

// Panics unless just the faults that make node 1 join late are kept.
fn shrink(joining: [PlannedFault], slack: Duration?) {
  var rng = random.new(1)
  trouble = Episodes { gap: Delay.exactly(500ms), length: Delay.exactly(500ms), until: 20_000s }
  setup = Setup<Duration?> {
    nodes: [none, none, none],
    time_limit: 20_001s,
    faults: trouble.crashes([2], () => rng.next()) + joining,
  }

  trace = faultsim.run(setup, () => rng.next(), handle, recover, check).trace
  if trace.events.size != 240_004 { panic("the run had {trace.events.size} events") }

  small = faultsim.shrink(
    trace,
    handle,
    recover,
    (world, edit _) => check(world),
    0,
    100,
    slack: slack,
  ).report.trace
  if small.events.size != 200_004
      or small.setup.faults.map(planned => planned.fault) != joining.map(planned => planned.fault) {
    panic("{small.setup.faults.size} faults and {small.events.size} events are left")
  }
}

fn first_second(take first: Fault, take last: Fault) -> List<PlannedFault> {
  [PlannedFault { at: 0s, fault: first }, PlannedFault { at: 1s, fault: last }]
}

fn keeps_up_with_an_episode(slack: Duration?) -> Bool {
  outage = Episode { trouble: :crash(1), length: 1s }
  keeps_pace(
    "shrinking a plain crash",
    times: 5,
    yardstick: () => shrink(first_second(:begin(outage), :end(outage)), slack),
    work: () => shrink(first_second(:crash(1), :restart(1)), slack),
  )
}

fn main() -> u8 {
  if keeps_up_with_an_episode(none) and keeps_up_with_an_episode(1s) { 0 } else { 1 }
}
