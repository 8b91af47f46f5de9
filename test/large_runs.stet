// Runs the simulator at sizes that the other tests don't reach, and prints how long each took.

import faultsim { Context, Delay, Episodes, Link, NodeId, Setup }
import random

// Every node keeps a journal that only grows, so a run would be quadratic if states were copied.
type Journal = List<Int>
type State = faultsim.State<Journal, Int>
type Reaction = faultsim.Reaction<Journal, Int, Int, Int>

fn recover(_context: Context, take journal: Journal) -> Reaction {
  var next = Reaction { state: State { durable: journal, volatile: 0 } }
  next.set_timer(0, 0s, jitter: 10ms)
  next
}

fn handle(
  context: Context,
  take state: State,
  input: faultsim.Input<Int, Int>,
  node_count: Int,
) -> Reaction {
  var next = Reaction { state }
  match input {
    :message(_, number) => next.state.durable.push(number)
    :timer(_) => {
      next.state.volatile += 1
      next.send((context.id + next.state.volatile) % node_count, next.state.volatile)
      next.set_timer(0, 5ms, jitter: 10ms)
    }
  }

  next
}

fn busy_system(node_count: Int, event_count: Size, edit rng: random.Rng) -> Setup<Journal> {
  ids: List<NodeId> = List.filled_by(node_count, id => id)
  trouble = Episodes { gap: Delay.between(0s, 100ms), length: Delay.between(1ms, 50ms), until: 1s }
  Setup<Journal> {
    nodes: List.filled(node_count, Journal()),
    time_limit: 1000h,
    event_limit: event_count,
    link: Link { loss: 0.01, duplication: 0.01 },
    faults: trouble.crashes(ids, () => rng.next())
      + trouble.partitions(ids, () => rng.next())
      + trouble.clock_drifts(ids, 1000, () => rng.next()),
  }
}

fn run_and_replay(node_count: Int, event_count: Size) {
  var rng = random.new(1)
  setup = busy_system(node_count, event_count, edit rng)
  began = Clock.monotonic()
  trace = faultsim.run(
    setup,
    () => rng.next(),
    (context, state, input) => handle(context, state, input, node_count),
    recover,
    _ => none,
  ).trace
  ran = Clock.monotonic()
  if trace.events.size != event_count { panic("the run ended early: {trace.outcome}") }

  _ = faultsim.replay(
    trace,
    (context, state, input) => handle(context, state, input, node_count),
    recover,
    _ => none,
  )
  Console.print(
    "{node_count} nodes, {event_count} events: ran in {ran - began}, replayed in {Clock.monotonic() - ran}"
  )
}

// Catching panics copies one node's state for each call, and mustn't copy the other nodes'.
fn run_and_replay_catching(node_count: Int, event_count: Size) {
  var rng = random.new(1)
  setup = busy_system(node_count, event_count, edit rng)
  began = Clock.monotonic()
  trace = faultsim.run_catching(
    setup,
    () => rng.next(),
    (context, state, input) => handle(context, state, input, node_count),
    recover,
    _ => none,
  ).trace
  ran = Clock.monotonic()
  if trace.events.size != event_count { panic("the run ended early: {trace.outcome}") }

  _ = faultsim.replay_catching(
    trace,
    (context, state, input) => handle(context, state, input, node_count),
    recover,
    _ => none,
  )
  Console.print(
    "The same, catching panics: ran in {ran - began}, replayed in {Clock.monotonic() - ran}"
  )
}

fn main() {
  run_and_replay(3, 3_000_000)
  run_and_replay(100_000, 3_000_000)
  run_and_replay_catching(100_000, 3_000_000)
}
