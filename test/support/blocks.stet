// A protocol whose messages share their history, for tests/reused_bodies.tests and
// test/long_histories.stet. Every 100ms, each of three nodes makes a block whose parents are those
// that it has received since its last, and sends it to all three.

import bytes { Bytes }
import faultsim { Context, NodeId, Setup }
import random

// A kind of block that the protocol can make.
pub trait Chained: Owned + Copy {
  make(maker: NodeId, round: Int, take parents: List<Frozen<Self>>) -> Self uses nothing
}

// `==` compares the whole history of one of these.
pub data Block { round: Int, parents: List<Frozen<Block>> }

pub Block is Bytes

pub Block is Chained {
  fn make(_maker: NodeId, round: Int, take parents: List<Frozen<Block>>) -> Block {
    Block { round, parents }
  }
}

// The blocks that a node has received since its last, and how many it has made.
pub data Memory<B: Chained> { received: List<Frozen<B>> = [], made: Int = 0 }

pub type State<B: Chained> = faultsim.State<Int, Memory<B>>
pub type Input<B: Chained> = faultsim.Input<Frozen<B>, Int>
pub type Reaction<B: Chained> = faultsim.Reaction<Int, Memory<B>, Frozen<B>, Int>
pub type World<B: Chained> = faultsim.World<Int, Memory<B>, Frozen<B>, Int>
pub type Trace<B: Chained> = faultsim.Trace<Int, Frozen<B>, Int>

// The check fails at node 0's `last` block, and that node gives its `odd_one` another round.
pub data Protocol<B: Chained> { last: Int, odd_one: Int? = none }

pub fn recover<B: Chained>(_context: Context, take durable: Int) -> Reaction<B> {
  var next = Reaction<B> { state: State<B> { durable, volatile: Memory<B> {} } }
  next.set_timer(0, 100ms)
  next
}

pub fn Protocol.handle(
  self,
  context: Context,
  take state: State<B>,
  input: Input<B>,
) -> Reaction<B> {
  var next = Reaction<B> { state }
  edit memory = next.state.volatile
  if input is :message(_, block) {
    memory.received.push(block)
    return next
  }

  memory.made += 1
  round = if context.id == 0 and memory.made == @odd_one { -1 } else { memory.made }
  block = Frozen.of(B.make(context.id, round, replace(edit memory.received, [])))
  for to in 0..3 { next.send(to, block) }
  next.set_timer(0, 100ms)
  next
}

pub fn Protocol.check(self, world: World<B>) -> Text? {
  if world.nodes[0].volatile?.made == @last { "made" } else { none }
}

pub fn Protocol.run(self, time_limit: Duration = 100s) -> Trace<B> {
  var rng = random.new(1)
  faultsim.run(
    Setup<Int> { nodes: [0, 0, 0], time_limit },
    () => rng.next(),
    (context, state, input) => @handle(context, state, input),
    recover<B>,
    world => @check(world),
  ).trace
}
