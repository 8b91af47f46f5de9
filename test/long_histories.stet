// Blocks that hold earlier blocks have to be quick to replay and shrink, if bodies are reused.

import faultsim { Context, Diverged, Setup }
import random
import tasks

data Block { round: Int, parents: List<Frozen<Block>> }

// A node's durable state counts the blocks that it has made, and its volatile state has those that
// it has received since its last.
type Received = List<Frozen<Block>>
type State = faultsim.State<Int, Received>
type Input = faultsim.Input<Frozen<Block>, Int>
type Reaction = faultsim.Reaction<Int, Received, Frozen<Block>, Int>
type World = faultsim.World<Int, Received, Frozen<Block>, Int>
type Trace = faultsim.Trace<Int, Frozen<Block>, Int>

// The check fails at node 0's last block, and it gives the odd one another round.
data Protocol { last: Int, odd_one: Int? = none }

type Call = replay | replay_catching | shrink | shrink_catching

fn recover(_context: Context, take made: Int) -> Reaction {
  var next = Reaction { state: State { durable: made, volatile: [] } }
  next.set_timer(0, 100ms)
  next
}

fn Protocol.handle(self, context: Context, take state: State, input: Input) -> Reaction {
  var next = Reaction { state }
  if input is :message(_, block) {
    next.state.volatile.push(block)
    return next
  }

  next.state.durable += 1
  made = next.state.durable
  round = if context.id == 0 and made == @odd_one { -1 } else { made }
  block = Frozen.of(Block { round, parents: replace(edit next.state.volatile, []) })
  for to in 0..3 { next.send(to, block) }
  next.set_timer(0, 100ms)
  next
}

fn Protocol.check(self, world: World) -> Text? {
  if world.nodes[0].durable == @last { "made" } else { none }
}

fn Protocol.run(self, time_limit: Duration) -> Trace {
  var rng = random.new(1)
  faultsim.run(
    Setup<Int> { nodes: [0, 0, 0], time_limit },
    () => rng.next(),
    (context, state, input) => @handle(context, state, input),
    recover,
    world => @check(world),
  ).trace
}

fn Protocol.repeat(self, trace: Trace, call: Call) -> Trace {
  report = match call {
    :replay => faultsim.replay(
      trace,
      (context, state, input) => @handle(context, state, input),
      recover,
      world => @check(world),
      reuses_bodies: true,
    )
    :replay_catching => faultsim.replay_catching(
      trace,
      (context, state, input) => @handle(context, state, input),
      recover,
      world => @check(world),
      reuses_bodies: true,
    )
    :shrink => faultsim.shrink(
      trace,
      (context, state, input) => @handle(context, state, input),
      recover,
      (world, edit _) => @check(world),
      fresh_history: 0,
      max_tries: 0,
      reuses_bodies: true,
    ).report
    :shrink_catching => faultsim.shrink_catching(
      trace,
      (context, state, input) => @handle(context, state, input),
      recover,
      (world, edit _) => @check(world),
      fresh_history: 0,
      max_tries: 0,
      reuses_bodies: true,
    ).report
  }

  report.trace
}

// Makes the call with the same handlers, and then with a change to node 0's 20th block.
fn repeat_and_diverge(call: Call, last: Int, time_limit: Duration) {
  began = Clock.monotonic()
  trace = Protocol { last }.run(time_limit)
  ran = Clock.monotonic()
  again = Protocol { last }.repeat(trace, call)
  Console.print("{last} rounds: ran in {ran - began}, {call} took {Clock.monotonic() - ran}")
  if again != trace or trace.outcome != :violated("made") { panic("it ended as {again.outcome}") }

  odd = trace.messages.first_where(message => message.from == 0 and message.body.round == 20)
    else panic("it wasn't sent")
  _ = Protocol { last, odd_one: 20 }.repeat(trace, call) catch Diverged { event, .. } {
    if event == odd.sent_by { return }
    panic("it diverged at event {event}")
  }

  panic("it didn't diverge")
}

// The limits are on the use of the processor, so that a busy machine doesn't fail them.
fn main() {
  for call in Call.all {
    tasks.isolated(
      limits: tasks.Limits { cpu: :total(500ms) },
      () => repeat_and_diverge(call, 200, 100s),
    )
    tasks.isolated(
      limits: tasks.Limits { cpu: :total(10s) },
      () => repeat_and_diverge(call, 40_000, 2h),
    )
  }
}
