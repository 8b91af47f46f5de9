// If bodies are reused, each kind of replay has to be quick to repeat blocks that hold earlier
// blocks, and to find the one that differs.

import faultsim { Diverged }
import tasks
import ./support/blocks { Block, recover }

type Protocol = blocks.Protocol<Block>
type Trace = blocks.Trace<Block>
type Call = replay | replay_catching | shrink | shrink_catching

fn repeat(protocol: Protocol, trace: Trace, call: Call) -> Trace {
  report = match call {
    :replay => faultsim.replay(
      trace,
      (context, state, input) => protocol.handle(context, state, input),
      recover<Block>,
      world => protocol.check(world),
      reuses_bodies: true,
    )
    :replay_catching => faultsim.replay_catching(
      trace,
      (context, state, input) => protocol.handle(context, state, input),
      recover<Block>,
      world => protocol.check(world),
      reuses_bodies: true,
    )
    :shrink => faultsim.shrink(
      trace,
      (context, state, input) => protocol.handle(context, state, input),
      recover<Block>,
      (world, edit _) => protocol.check(world),
      fresh_history: 0,
      max_tries: 0,
      reuses_bodies: true,
    ).report
    :shrink_catching => faultsim.shrink_catching(
      trace,
      (context, state, input) => protocol.handle(context, state, input),
      recover<Block>,
      (world, edit _) => protocol.check(world),
      fresh_history: 0,
      max_tries: 0,
      reuses_bodies: true,
    ).report
  }

  report.trace
}

// Makes the call with the same handlers, and then with a change to node 0's 20th block.
fn repeat_and_diverge(call: Call, last: Int, time_limit: Duration) {
  began = Clock.monotonic()
  trace = Protocol { last }.run(time_limit)
  ran = Clock.monotonic()
  again = repeat(Protocol { last }, trace, call)
  Console.print("{last} rounds: ran in {ran - began}, {call} took {Clock.monotonic() - ran}")
  if again != trace or trace.outcome != :violated("made") { panic("it ended as {again.outcome}") }

  odd = trace.messages.first_where(message => message.from == 0 and message.body.round == 20)
    else panic("it wasn't sent")
  _ = repeat(Protocol { last, odd_one: 20 }, trace, call) catch Diverged { event, .. } {
    if event == odd.sent_by { return }
    panic("it diverged at event {event}")
  }

  panic("it didn't diverge")
}

// The limits are on the use of the processor, so that a busy machine doesn't fail them.
fn main() {
  for call in Call.all {
    for last in [21, 200] {
      tasks.isolated(
        limits: tasks.Limits { cpu: :total(500ms) },
        () => repeat_and_diverge(call, last, 100s),
      )
    }

    tasks.isolated(
      limits: tasks.Limits { cpu: :total(10s) },
      () => repeat_and_diverge(call, 40_000, 2h),
    )
  }
}
