// What `reuses_bodies` gains, and what it gives up.
//
// Blocks that hold earlier blocks need it, since comparing two copies of one part by part takes
// longer than a test is given.

import bytes { Bytes }
import faultsim { Context, Diverged, Setup }
import random
import ./one_message { keep_sign }
import ./saving { saved_and_read }

data Block { round: Int, parents: List<Frozen<Block>> }

Block is Bytes

// The blocks that a node has received since its last, and how many it has made.
data Memory { received: List<Frozen<Block>> = [], made: Int = 0 }

type State = faultsim.State<Int, Memory>
type Input = faultsim.Input<Frozen<Block>, Int>
type Reaction = faultsim.Reaction<Int, Memory, Frozen<Block>, Int>
type World = faultsim.World<Int, Memory, Frozen<Block>, Int>
type Trace = faultsim.Trace<Int, Frozen<Block>, Int>

fn recover(_context: Context, take durable: Int) -> Reaction {
  var next = Reaction { state: State { durable, volatile: Memory {} } }
  next.set_timer(0, 100ms)
  next
}

// Node 0 gives the block that's numbered `odd_one` another round.
fn build(context: Context, take state: State, input: Input, odd_one: Int?) -> Reaction {
  var next = Reaction { state }
  edit memory = next.state.volatile
  if input is :message(_, block) {
    memory.received.push(block)
    return next
  }

  memory.made += 1
  round = if context.id == 0 and memory.made == odd_one { -1 } else { memory.made }
  block = Frozen.of(Block { round, parents: replace(edit memory.received, []) })
  for to in 0..3 { next.send(to, block) }
  next.set_timer(0, 100ms)
  next
}

fn handle(context: Context, take state: State, input: Input) -> Reaction {
  build(context, state, input, none)
}

fn has_made(world: World, count: Int) -> Text? {
  if world.nodes[0].volatile?.made == count { "made" } else { none }
}

fn failure_at(count: Int) -> Trace {
  var rng = random.new(1)
  setup = Setup<Int> { nodes: [0, 0, 0], time_limit: 100s }
  faultsim.run(setup, () => rng.next(), handle, recover, world => has_made(world, count)).trace
}

test "blocks that share their history replay, whether or not panics are caught, and shrink" {
  expect failure_at(21).events.size == 424

  count = each(21, 200)
  trace = failure_at(count)
  again =
    faultsim.replay(trace, handle, recover, world => has_made(world, count), reuses_bodies: true)
  caught = faultsim.replay_catching(
    trace,
    handle,
    recover,
    world => has_made(world, count),
    reuses_bodies: true,
  )
  shrunk = faultsim.shrink(
    trace,
    handle,
    recover,
    (world, edit _) => has_made(world, count),
    0,
    5,
    reuses_bodies: true,
  )
  expect again.trace.events == trace.events and caught.trace.events == trace.events
  expect shrunk.report.trace.outcome == trace.outcome
}

test "a block that differs diverges at the event that sends it" {
  trace = failure_at(21)
  sent = trace.messages.first_where(message => message.from == 0 and message.body.round == 20)
    else panic("it wasn't sent")
  expect faultsim.replay(
    trace,
    (context, state, input) => build(context, state, input, 20),
    recover,
    world => has_made(world, 21),
    reuses_bodies: true,
  ) fails Diverged { event: sent.sent_by }
}

test "a trace that's too large to save can be run again from its setup and its numbers" {
  trace = failure_at(200)
  saved = saved_and_read(Trace { ..trace, messages: [] })
  var drawn = 0
  again = faultsim.run(
    saved.setup,
    () => {
      drawn += 1
      saved.draws[drawn - 1]
    },
    handle,
    recover,
    world => has_made(world, 200),
  )

  expect Trace { ..again.trace, messages: [] } == saved
}

// Each node passes on a new block whenever it's given one. Its parents are that one, and others
// from all that the node has received. Its durable state says which.
fn gossip(context: Context, take state: State, input: Input, odd_one: Int?) -> Reaction {
  var next = Reaction { state }, rng = random.new(state.durable + state.volatile.made)
  edit memory = next.state.volatile
  var parents = List<Frozen<Block>>()
  if input is :message(_, block) {
    memory.received.push(block)
    parents = [block, block]
    for _ in 0..rng.below(3) {
      parents.push(memory.received[rng.below(memory.received.size)])
    }
  }

  memory.made += 1

  // The difference is in a block that's never sent by itself, and comes after all that's shared.
  round = if context.id == 0 and memory.made == odd_one { -1 } else { 0 }
  parents.push(Frozen.of(Block { round, parents: [] }))
  block = Frozen.of(Block { round: memory.made, parents })
  for _ in 0..rng.between(1, 2) { next.send(rng.below(3), block) }
  next
}

fn gossip_again(trace: Trace, odd_one: Int?) -> Trace {
  faultsim.replay(
    trace,
    (context, state, input) => gossip(context, state, input, odd_one),
    recover,
    _ => none,
    reuses_bodies: true,
  ).trace
}

test "any history that's shared replays, again and again, and diverges where it differs" (
  seed: Int,
) {
  var rng = random.new(seed)
  setup = Setup<Int> {
    nodes: List.filled_by(3, _ => rng.below(1_000_000)),
    time_limit: 100s,
    event_limit: 400,
    link: faultsim.Link { loss: 0.1, duplication: 0.2 },
    queue: faultsim.QueuePolicy { capacity: 2, service_time: faultsim.Delay.exactly(20ms) },
  }

  trace = faultsim.run(
    setup,
    () => rng.next(),
    (context, state, input) => gossip(context, state, input, none),
    recover,
    _ => none,
  ).trace

  var again = copy trace
  for _ in 0..10 { again = gossip_again(again, none) }
  expect again == trace

  own = trace.messages.filter(message => message.from == 0)
  odd = own[rng.below(own.size)]
  expect gossip_again(trace, odd.body.round) fails Diverged { event: odd.sent_by }
}

test "a recipient is given the trace's body in place of one that equals it, if that's asked for" {
  trace = one_message.run(0.0, keep_sign, _ => none)
  again = one_message.replay(trace, -0.0, keep_sign, _ => none, reuses_bodies: true)
  expect again.nodes[1].durable == 1
}
