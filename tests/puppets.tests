// Nodes that do as they're told and write down what they see, for the other tests to direct.

import bytes { Bytes }
import faultsim { Context, Fault, NodeId, Setup }
import random

// An order is both what a node can be told to do, and a message that tells another node to do it.
pub type Order =
  | say(Text)
  | send(NodeId, Order)
  // Sets a timer, with a jitter for the second of these. The node says its name when it fires.
  | set(Text, Duration)
  | set_roughly(Text, Duration, faultsim.Span)
  | cancel(Text)

// A node follows its script each time that it starts. Its diary survives a crash.
pub data Disk { script: List<Order>, diary: List<Text> = [] }

Disk is Bytes
Order is Bytes

// How many orders the node has followed since it started.
pub type Memory = Int

pub type State = faultsim.State<Disk, Memory>
pub type Reaction = faultsim.Reaction<Disk, Memory, Order, Text>
pub type World = faultsim.World<Disk, Memory, Order, Text>
pub type Report = faultsim.Report<Disk, Memory, Order, Text>

pub fn recover(context: Context, take disk: Disk) -> Reaction {
  var reaction = Reaction { state: State { durable: disk, volatile: 0 } }
  for order in disk.script { follow(edit reaction, context, order) }
  reaction
}

pub fn handle(context: Context, take state: State, input: faultsim.Input<Order, Text>) -> Reaction {
  var reaction = Reaction { state }
  match input {
    :message(_, order) => follow(edit reaction, context, order)
    :timer(name) => follow(edit reaction, context, :say(name))
  }

  reaction
}

fn follow(edit reaction: Reaction, context: Context, order: Order) {
  reaction.state.volatile += 1
  match order {
    :say(word) => reaction.state.durable.diary.push("{word} at {context.clock}")
    :send(to, inner) => reaction.send(to, inner)
    :set(name, after) => reaction.set_timer(name, after)
    :set_roughly(name, after, jitter) => reaction.set_timer(name, after, jitter)
    :cancel(name) => reaction.cancel_timer(name)
  }
}

pub const steady_link = faultsim.Link { latency: faultsim.Delay.exactly(10ms) }

// A node for each script, on a network where every message takes 10ms.
pub fn setup(scripts: [List<Order>]) -> Setup<Disk> {
  Setup { nodes: scripts.map(script => Disk { script }), time_limit: 1h, link: steady_link }
}

pub fn with_faults(take setup: Setup<Disk>, faults: [(Duration, Fault)]) -> Setup<Disk> {
  var planned = setup
  for (at, fault) in faults { planned.plan(at, fault) }
  planned
}

pub fn play(setup: Setup<Disk>, seed: Int = 0) -> Report {
  var rng = random.new(seed)
  faultsim.run(setup, () => rng.next(), handle, recover, _ => none)
}

pub fn diary(report: Report, id: NodeId) -> List<Text> { report.nodes[id].durable.diary }
