// Tests a leader election like Raft's. A server that doesn't save its vote can vote twice in one
// term, but only if it crashes at just the wrong time. This finds that schedule, shrinks it and
// replays it.

import faultsim { Context, Delay, Episodes, Link, NodeId, Setup }
import random

const servers: List<NodeId> = [0, 1, 2]

data Saved { term: Int = 0, vote: NodeId? = none }
data Memory { vote: NodeId? = none, supporters: Set<NodeId> = Set(), is_leader: Bool = false }

type Kind = ask_for_vote | vote | heartbeat
data Message { kind: Kind, term: Int }
type Timer = election | heartbeat

type State = faultsim.State<Saved, Memory>
type Input = faultsim.Input<Message, Timer>
type Reaction = faultsim.Reaction<Saved, Memory, Message, Timer>
type World = faultsim.World<Saved, Memory, Message, Timer>
type Report = faultsim.Report<Saved, Memory, Message, Timer>
type Trace = faultsim.Trace<Saved, Message, Timer>
type Shrunk = faultsim.Shrunk<Saved, Memory, Message, Timer>

type Design = forgets_votes | saves_votes

fn recover(_context: Context, take saved: Saved) -> Reaction {
  var next = Reaction { state: State { durable: saved, volatile: Memory { vote: saved.vote } } }
  wait_for_leader(edit next)
  next
}

fn handle(context: Context, take state: State, input: Input, design: Design) -> Reaction {
  var next = Reaction { state }
  match input {
    :message(from, message) => receive(edit next, context.id, from, message)
    :timer(:election) => stand_for_election(edit next, context.id)
    :timer(:heartbeat) => send_heartbeats(edit next, context.id)
  }

  if design is :saves_votes { next.state.durable.vote = next.state.volatile.vote }
  next
}

fn receive(edit next: Reaction, id: NodeId, from: NodeId, message: Message) {
  if message.term < next.state.durable.term { return }
  if message.term > next.state.durable.term { begin_term(edit next, message.term) }

  edit memory = next.state.volatile
  match message.kind {
    :ask_for_vote => if memory.vote is none or memory.vote == from {
      memory.vote = from
      next.send(from, Message { kind: :vote, term: message.term })
    }
    :vote => if memory.vote == id and not memory.is_leader {
      memory.supporters.add(from)
      memory.is_leader = 1 + memory.supporters.size > servers.size / 2
      if memory.is_leader { send_heartbeats(edit next, id) }
    }
    :heartbeat => wait_for_leader(edit next)
  }
}

fn begin_term(edit next: Reaction, term: Int) {
  next.state = State { durable: Saved { term }, volatile: Memory {} }
  next.cancel_timer(:heartbeat)
  wait_for_leader(edit next)
}

fn wait_for_leader(edit next: Reaction) { next.set_timer(:election, 150ms, jitter: 100ms) }

fn stand_for_election(edit next: Reaction, id: NodeId) {
  begin_term(edit next, next.state.durable.term + 1)
  next.state.volatile.vote = id
  tell_others(edit next, id, :ask_for_vote)
}

fn send_heartbeats(edit next: Reaction, id: NodeId) {
  tell_others(edit next, id, :heartbeat)
  next.cancel_timer(:election)
  next.set_timer(:heartbeat, 50ms)
}

fn tell_others(edit next: Reaction, id: NodeId, kind: Kind) {
  for other in servers {
    if other != id {
      next.send(other, Message { kind, term: next.state.durable.term })
    }
  }
}

// The rule is about the whole run, so `leaders` remembers who led each term. Every run and every
// replay has to start with an empty one.
fn one_leader_per_term(world: World, edit leaders: Map<Int, NodeId>) -> Text? {
  for node in world.nodes {
    if node.volatile is some(memory) and memory.is_leader {
      first = leaders.get_or_insert(node.durable.term, node.id)
      if first != node.id {
        return "nodes {first} and {node.id} both led term {node.durable.term}"
      }
    }
  }

  none
}

fn try_schedule(design: Design, seed: Int) -> Report {
  var rng = random.new(seed), leaders = Map<Int, NodeId>()
  crashes = Episodes { gap: Delay.between(0s, 200ms), length: Delay.between(1ms, 20ms), until: 5s }
  splits = Episodes { gap: Delay.between(0s, 2s), length: Delay.between(100ms, 1s), until: 5s }
  setup = Setup {
    nodes: servers.map(_ => Saved {}),
    time_limit: 8s,
    link: Link { latency: Delay.between(1ms, 50ms), loss: 0.05, duplication: 0.05 },
    faults: crashes.crashes(servers, () => rng.next())
      + splits.partitions(servers, () => rng.next()),
  }

  faultsim.run(
    setup,
    () => rng.next(),
    (context, state, input) => handle(context, state, input, design),
    recover,
    world => one_leader_per_term(world, edit leaders),
  )
}

// The violation names nodes and a term, which may change as it's shrunk. So any violation counts.
fn shrink(design: Design, trace: Trace) -> Shrunk {
  faultsim.shrink(
    trace,
    (context, state, input) => handle(context, state, input, design),
    recover,
    one_leader_per_term,
    fresh_history: Map<Int, NodeId>(),
    max_tries: 2000,
    counts: (found, _) => found is :violated(_),
  )
}

fn search(design: Design, schedule_count: Int) {
  for seed in 0..schedule_count {
    trace = try_schedule(design, seed).trace
    if trace.outcome.passed() { continue }

    Console.print("A server that {design.name.replace("_", " ")} fails with seed {seed}.")
    shrunk = shrink(design, trace)
    small = shrunk.report.trace
    Console.print("Its {trace.events.size} events shrank to these in {shrunk.tries} tries:")
    Console.print(small.timeline())

    var leaders = Map<Int, NodeId>()
    again = faultsim.replay(
      small,
      (context, state, input) => handle(context, state, input, design),
      recover,
      world => one_leader_per_term(world, edit leaders),
    )

    return Console.print("The replay had the same {again.trace.events.size} events.\n")
  }

  Console.print("A server that {design.name.replace("_", " ")} passed {schedule_count} schedules.")
}

fn main() {
  for design in Design.all { search(design, 500) }
}
