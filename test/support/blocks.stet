// A protocol whose messages share their history, for tests/reused_bodies.tests and
// test/long_histories.stet. Every 100ms, each of three nodes makes a block whose parents are those
// that it has received since its last, and sends it to all three.

import bytes { Bytes }
import faultsim { Context, Setup }
import random

pub data Block { round: Int, parents: List<Frozen<Block>> }

pub Block is Bytes

// The blocks that a node has received since its last, and how many it has made.
pub data Memory { received: List<Frozen<Block>> = [], made: Int = 0 }

pub type State = faultsim.State<Int, Memory>
pub type Input = faultsim.Input<Frozen<Block>, Int>
pub type Reaction = faultsim.Reaction<Int, Memory, Frozen<Block>, Int>
pub type World = faultsim.World<Int, Memory, Frozen<Block>, Int>
pub type Trace = faultsim.Trace<Int, Frozen<Block>, Int>

// The check fails at node 0's `last` block, and that node gives its `odd_one` another round.
pub data Protocol { last: Int, odd_one: Int? = none }

pub fn recover(_context: Context, take durable: Int) -> Reaction {
  var next = Reaction { state: State { durable, volatile: Memory {} } }
  next.set_timer(0, 100ms)
  next
}

pub fn Protocol.handle(self, context: Context, take state: State, input: Input) -> Reaction {
  var next = Reaction { state }
  edit memory = next.state.volatile
  if input is :message(_, block) {
    memory.received.push(block)
    return next
  }

  memory.made += 1
  round = if context.id == 0 and memory.made == @odd_one { -1 } else { memory.made }
  block = Frozen.of(Block { round, parents: replace(edit memory.received, []) })
  for to in 0..3 { next.send(to, block) }
  next.set_timer(0, 100ms)
  next
}

pub fn Protocol.check(self, world: World) -> Text? {
  if world.nodes[0].volatile?.made == @last { "made" } else { none }
}

pub fn Protocol.run(self, time_limit: Duration = 100s) -> Trace {
  var rng = random.new(1)
  faultsim.run(
    Setup<Int> { nodes: [0, 0, 0], time_limit },
    () => rng.next(),
    (context, state, input) => @handle(context, state, input),
    recover,
    world => @check(world),
  ).trace
}
