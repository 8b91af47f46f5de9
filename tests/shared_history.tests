// Replays nodes whose messages are blocks that hold earlier blocks. Comparing two copies of such a
// block part by part takes longer than a test is given.

import faultsim { Context, Diverged, Setup }
import random

data Block { round: Int, parents: List<Frozen<Block>> }

// The blocks that a node has received since its last, and how many it has made.
data Memory { received: List<Frozen<Block>> = [], made: Int = 0 }

type State = faultsim.State<Int, Memory>
type Input = faultsim.Input<Frozen<Block>, Int>
type Reaction = faultsim.Reaction<Int, Memory, Frozen<Block>, Int>
type World = faultsim.World<Int, Memory, Frozen<Block>, Int>
type Trace = faultsim.Trace<Int, Frozen<Block>, Int>

fn recover(_context: Context, take durable: Int) -> Reaction {
  var next = Reaction { state: State { durable, volatile: Memory {} } }
  next.set_timer(0, 100ms)
  next
}

// Node 0 gives the block that's numbered `odd_one` another round.
fn build(context: Context, take state: State, input: Input, odd_one: Int?) -> Reaction {
  var next = Reaction { state }
  edit memory = next.state.volatile
  if input is :message(_, block) {
    memory.received.push(block)
    return next
  }

  memory.made += 1
  round = if context.id == 0 and memory.made == odd_one { -1 } else { memory.made }
  block = Frozen.of(Block { round, parents: replace(edit memory.received, []) })
  for to in 0..3 { next.send(to, block) }
  next.set_timer(0, 100ms)
  next
}

fn handle(context: Context, take state: State, input: Input) -> Reaction {
  build(context, state, input, none)
}

fn has_made(world: World, count: Int) -> Text? {
  if world.nodes[0].volatile?.made == count { "made" } else { none }
}

fn failure_at(count: Int) -> Trace {
  var rng = random.new(1)
  setup = Setup<Int> { nodes: [0, 0, 0], time_limit: 100s }
  faultsim.run(setup, () => rng.next(), handle, recover, world => has_made(world, count)).trace
}

test "blocks that share their history replay, whether or not panics are caught, and shrink" {
  expect failure_at(21).events.size == 424

  count = each(21, 200)
  trace = failure_at(count)
  again = faultsim.replay(trace, handle, recover, world => has_made(world, count))
  caught = faultsim.replay_catching(trace, handle, recover, world => has_made(world, count))
  shrunk = faultsim.shrink(trace, handle, recover, (world, edit _) => has_made(world, count), 0, 5)
  expect again.trace.events == trace.events and caught.trace.events == trace.events
  expect shrunk.report.trace.outcome == trace.outcome
}

test "a block that differs diverges at the event that sends it" {
  trace = failure_at(21)
  sent = trace.messages.first_where(message => message.from == 0 and message.body.round == 20)
    else panic("it wasn't sent")
  expect faultsim.replay(
    trace,
    (context, state, input) => build(context, state, input, 20),
    recover,
    world => has_made(world, 21),
  ) fails Diverged { event: sent.sent_by }
}
