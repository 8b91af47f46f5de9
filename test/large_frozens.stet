// If bodies are reused, a large Frozen that's passed on mustn't be compared for every message.
//
// This is a script because a test's limit on the processor counts steps, and charges for a shared
// Frozen even when `==` passes over it.

import faultsim { Context, Setup }
import random
import tasks

type Numbers = Frozen<List<Int>>
type State = faultsim.State<Int, Int>
type Reaction = faultsim.Reaction<Int, Int, Numbers, Int>

fn recover(context: Context, take durable: Int) -> Reaction {
  var next = Reaction { state: State { durable, volatile: 0 } }
  if context.id == 0 { next.send(1, Frozen.of(List.filled_by(1_000_000, n => n))) }
  next
}

fn handle(_context: Context, take state: State, input: faultsim.Input<Numbers, Int>) -> Reaction {
  var next = Reaction { state }
  if input is :message(from, numbers) { next.send(from, numbers) }
  next
}

fn main() {
  var rng = random.new(1)
  setup = Setup<Int> { nodes: [0, 0], time_limit: 100s }
  trace = faultsim.run(setup, () => rng.next(), handle, recover, _ => none).trace
  if not trace.outcome.passed() or trace.messages.size != 18_185 {
    panic("it ended as {trace.outcome}, with {trace.messages.size} messages")
  }

  // The limit is on the use of the processor, so that a busy machine doesn't fail it.
  began = Clock.monotonic()
  tasks.isolated(limits: tasks.Limits { cpu: :total(500ms) }, () => {
    _ = faultsim.replay(trace, handle, recover, _ => none, reuses_bodies: true)
  })

  Console.print("It replayed in {Clock.monotonic() - began}")
}
