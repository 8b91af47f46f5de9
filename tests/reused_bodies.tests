// What `reuses_bodies` gains, and what it gives up.
//
// Blocks that hold earlier blocks need it, since comparing two copies of one part by part takes
// longer than a test is given. test/long_histories.stet and test/large_frozens.stet time it.

import faultsim { Context, Diverged, NodeId, Setup }
import random
import tasks
import /test/support/blocks { Block, Chained, Protocol, recover }
import ./one_message { Request, keep_sign, nothing_fires, time_first, two_never_fires, wait }
import ./saving { saved_and_read }

type State = blocks.State<Block>
type Input = blocks.Input<Block>
type Reaction = blocks.Reaction<Block>
type Trace = blocks.Trace<Block>

test "blocks that share their history can be shrunk" {
  expect Protocol<Block> { last: 21 }.run().events.size == 424

  protocol = Protocol<Block> { last: each(21, 200) }
  trace = protocol.run()
  shrunk = faultsim.shrink(
    trace,
    (context, state, input) => protocol.handle(context, state, input),
    recover<Block>,
    (world, edit _) => protocol.check(world),
    0,
    5,
    reuses_bodies: true,
  )
  expect shrunk.report.trace.outcome == trace.outcome
}

test "a trace that's too large to save can be run again from its setup and its numbers" {
  protocol = Protocol<Block> { last: 200 }
  trace = protocol.run()
  saved = saved_and_read(Trace { ..trace, messages: [] })
  var drawn = 0
  again = faultsim.run(
    saved.setup,
    () => {
      drawn += 1
      saved.draws[drawn - 1]
    },
    (context, state, input) => protocol.handle(context, state, input),
    recover<Block>,
    world => protocol.check(world),
  )

  expect Trace { ..again.trace, messages: [] } == saved
}

// Each node passes on a new block whenever it's given one. Its parents are that one, and others
// from all that the node has received. Its durable state says which.
fn gossip(context: Context, take state: State, input: Input, odd_one: Int?) -> Reaction {
  var next = Reaction { state }, rng = random.new(state.durable + state.volatile.made)
  edit memory = next.state.volatile
  var parents = List<Frozen<Block>>()
  if input is :message(_, block) {
    memory.received.push(block)
    parents = [block, block]
    for _ in 0..rng.below(3) {
      parents.push(memory.received[rng.below(memory.received.size)])
    }
  }

  memory.made += 1

  // The difference is in a block that's never sent by itself, and comes after all that's shared.
  round = if context.id == 0 and memory.made == odd_one { -1 } else { 0 }
  parents.push(Frozen.of(Block { round, parents: [] }))
  block = Frozen.of(Block { round: memory.made, parents })
  for _ in 0..rng.between(1, 2) { next.send(rng.below(3), block) }
  next
}

fn gossip_again(trace: Trace, odd_one: Int?) -> Trace {
  faultsim.replay(
    trace,
    (context, state, input) => gossip(context, state, input, odd_one),
    recover<Block>,
    _ => none,
    reuses_bodies: true,
  ).trace
}

test "any history that's shared replays, again and again, and diverges where it differs" (
  seed: Int,
) {
  var rng = random.new(seed)
  setup = Setup<Int> {
    nodes: List.filled_by(3, _ => rng.below(1_000_000)),
    time_limit: 100s,
    event_limit: 400,
    link: faultsim.Link { loss: 0.1, duplication: 0.2 },
    queue: faultsim.QueuePolicy { capacity: 2, service_time: faultsim.Delay.exactly(20ms) },
  }

  trace = faultsim.run(
    setup,
    () => rng.next(),
    (context, state, input) => gossip(context, state, input, none),
    recover<Block>,
    _ => none,
  ).trace

  var again = copy trace
  for _ in 0..10 { again = gossip_again(again, none) }
  expect again == trace

  own = trace.messages.filter(message => message.from == 0)
  odd = own[rng.below(own.size)]
  expect gossip_again(trace, odd.body.round) fails Diverged { event: odd.sent_by }
}

// `==` compares a block's name, and just the names of its parents.
type NamedBlock { maker: NodeId, round: Int, parents: List<Frozen<NamedBlock>> }

fn NamedBlock.name(self) -> (NodeId, Int) { (@maker, @round) }

NamedBlock is Equal {
  fn equals(self, other: Self) -> Bool {
    @name() == other.name()
      and @parents.map(parent => parent.name()) == other.parents.map(parent => parent.name())
  }
}

NamedBlock is Shown {
  fn text(self) -> Text { "block {@name()}" }
}

NamedBlock is Chained {
  fn make(maker: NodeId, round: Int, take parents: List<Frozen<NamedBlock>>) -> NamedBlock {
    NamedBlock { maker, round, parents }
  }
}

fn replays_quickly(protocol: Protocol<NamedBlock>, trace: blocks.Trace<NamedBlock>) -> Bool {
  tasks.isolated(limits: tasks.Limits { cpu: :total(500ms) }, () => {
    faultsim.replay(
      trace,
      (context, state, input) => protocol.handle(context, state, input),
      recover<NamedBlock>,
      world => protocol.check(world),
    ).trace == trace
  })
}

test "a block with its own equality is quick to replay without asking" {
  protocol = Protocol<NamedBlock> { last: 200 }
  trace = protocol.run()
  expect trace.events.size == 4183 and replays_quickly(protocol, trace)
  expect replays_quickly(Protocol { ..protocol, odd_one: 20 }, trace) fails Diverged { event: 402 }
}

test "a recipient is given the trace's body in place of one that equals it, if that's asked for" {
  trace = one_message.run(0.0, keep_sign, _ => none)
  again = one_message.replay(trace, -0.0, keep_sign, _ => none, reuses_bodies: true)
  expect again.nodes[1].durable == 1
}

test "a failure that I've mended by the order of a set still replays and shrinks" {
  is_catching = each(false, true)
  trace = one_message.run(Set.of([2, 1]), time_first, two_never_fires)
  expect trace.outcome == :violated("2 fired") and trace.events.size == 5

  mended = Set.of([1, 2])
  again =
    one_message.replay(trace, mended, time_first, two_never_fires, is_catching, reuses_bodies: true)
  small =
    one_message.shrink(trace, mended, time_first, two_never_fires, is_catching, reuses_bodies: true)
  for report in [again, small] {
    expect report.trace == trace and report.trace.messages[0].body.keys() == [2, 1]
  }
}

test "a trace diverges once it's been saved, if saving left out a field that's read" {
  request = Request(id: 1, wait: 7ms)
  trace = one_message.run(request, wait, nothing_fires)
  expect trace.outcome == :violated("it fired") and trace.events.size == 5
  expect one_message.replay(trace, request, wait, nothing_fires, reuses_bodies: true).trace == trace

  saved = saved_and_read(trace)
  expect one_message.replay(
    saved,
    request,
    wait,
    nothing_fires,
    reuses_bodies: true,
  ) fails Diverged { event: 4 }
}
