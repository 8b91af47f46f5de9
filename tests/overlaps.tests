// Holds any mix of episodes and plain faults to what the rules say is in force at each moment. It
// only looks at what a run does, and not at the faults that an episode is made of.

import faultsim { Delay, Drift, Episodes, Fault, Link, NodeId, PlannedFault, Setup }
import random { Rng }

const node_count = 3
const time_limit = 16us

type Reaction = faultsim.Reaction<Int, Int, Int, Int>

// Every node that's up greets all the nodes in each microsecond, after that one's faults.
fn recover(_context: faultsim.Context, take durable: Int) -> Reaction {
  var next = Reaction { state: faultsim.State { durable, volatile: 0 } }
  next.set_timer(0, 0s)
  next
}

fn handle(
  _context: faultsim.Context,
  take state: faultsim.State<Int, Int>,
  input: faultsim.Input<Int, Int>,
) -> Reaction {
  var next = Reaction { state }
  if input is :timer(_) {
    for to in 0..node_count { next.send(to, 0) }
    next.set_timer(0, 1us)
  }

  next
}

fn run(take faults: List<PlannedFault>, until: Duration) -> faultsim.Report<Int, Int, Int, Int> {
  link = Link { latency: Delay.exactly(0s) }
  setup = Setup<Int> { nodes: List.filled(node_count, 0), time_limit: until, link, faults }
  faultsim.run(setup, () => 0, handle, recover, _ => none)
}

data Greeting { at: Duration, from: NodeId, to: NodeId }

// The greetings that got through.
fn heard(take faults: List<PlannedFault>) -> Set<Greeting> {
  trace = run(faults, time_limit).trace
  Set.of(trace.events.filter_map(event => {
    :handled(id) = event.kind else return none
    Greeting { at: event.at, from: trace.messages[id].from, to: trace.messages[id].to }
  }))
}

// A plain fault, or one that lasts for an episode if it has an end.
data Item { at: Duration, end: Duration?, fault: Fault }

fn any_item(edit rng: Rng, fault: Fault) -> Item {
  at = rng.below(8) * 1us
  can_be_episode = fault is (:crash(_) | :partition(_) | :drift_clock(_, _))
  Item {
    at,
    end: if can_be_episode and rng.chance(0.8) { at + rng.between(1, 6) * 1us } else { none },
    fault,
  }
}

fn any_outage_or_cut(edit rng: Rng) -> Item {
  (id, other) = (rng.below(node_count), rng.below(node_count))
  fault: Fault = match rng.below(9) {
    0..=2 => :crash(id)
    3 => :restart(id)
    4..=6 => :partition([id])
    7 => :cut(id, other)
    else => :heal
  }

  any_item(edit rng, fault)
}

fn plan(items: [Item]) -> List<PlannedFault> {
  items.flat_map(item => {
    end = item.end else return [PlannedFault { at: item.at, fault: item.fault }]
    once = Episodes {
      gap: Delay.exactly(item.at),
      length: Delay.exactly(end - item.at),
      until: end,
    }

    match item.fault {
      :crash(id) => once.crashes([id], () => 0)
      :partition(side) => once.partitions(side, () => 0)
      // An even number is drawn as that drift.
      :drift_clock(id, drift) => once.clock_drifts([id], 1000, () => u64(drift))
      else => panic("{item.fault} can't be an episode")
    }
  })
}

// The faults that are in force, in the order that they began. `ends` says whether a plain fault
// ends an item that came before it.
fn in_force(items: [Item], now: Duration, ends: fn(Fault, Item) -> Bool) -> List<Fault> {
  begun = items.filter(item => item.at <= now).sorted_by(item => item.at)
  var faults = List<Fault>()
  for place, item in begun {
    is_over = (item.end is some(end) and end <= now)
      or begun[place + 1..].any(later => later.end is none and ends(later.fault, item))
    if not is_over { faults.push(item.fault) }
  }

  faults
}

fn mends(plain: Fault, item: Item) -> Bool {
  match item.fault {
    :crash(id) => plain == :restart(id)
    else => plain == :heal
  }
}

fn stops(fault: Fault, from: NodeId, to: NodeId) -> Bool {
  match fault {
    :crash(id) => id == from or id == to
    :partition(side) => side.has(from) != side.has(to)
    else => fault == :cut(from, to)
  }
}

test "a node is down and a link is cut just while something in force says so" (seed: Int) {
  var rng = random.new(seed)
  items = List.filled_by(rng.below(12), _ => any_outage_or_cut(edit rng))
  greetings = heard(plan(items))
  for micros in 0..time_limit.micros() {
    faults = in_force(items, micros * 1us, mends)
    for from in 0..node_count {
      for to in 0..node_count {
        expect greetings.has(Greeting { at: micros * 1us, from, to })
          != faults.any(fault => stops(fault, from, to))
      }
    }
  }
}

test "a clock follows the drift that began last among those in force" (seed: Int) {
  var rng = random.new(seed)
  items = List.filled_by(rng.below(8), _ => {
    fault = Fault.drift_clock(rng.below(2), Drift(2 * rng.below(4)))
    any_item(edit rng, fault)
  })

  for micros in 0..time_limit.micros() {
    now = micros * 1us
    for node in run(plan(items), now + 1us).nodes {
      own = items.filter(item => item.fault is :drift_clock(id, _) and id == node.id)
      latest = in_force(own, now, (_, item) => item.end is none).last()
      drift = if latest is some(:drift_clock(_, parts)) { Int(parts) } else { 0 }
      expect node.clock(now + 1s) - node.clock(now) == 1s + drift * 1us
    }
  }
}

fn any_episodes(edit rng: Rng) -> List<PlannedFault> {
  episodes = Episodes {
    gap: Delay.between(0s, rng.below(5) * 1us),
    length: Delay.between(0s, rng.between(1, 8) * 1us),
    until: rng.below(16) * 1us,
  }

  nodes = List.filled_by(rng.between(1, node_count), id => id)
  if rng.chance(0.5) {
    episodes.crashes(nodes, () => rng.next())
  } else {
    episodes.partitions(nodes, () => rng.next())
  }
}

test "joining another plan of episodes to mine never shortens an outage or a cut" (seed: Int) {
  var rng = random.new(seed)
  mine =
    any_episodes(edit rng) + plan(List.filled_by(rng.below(6), _ => any_outage_or_cut(edit rng)))
  other = any_episodes(edit rng)
  alone = heard(mine)
  for joined in [mine + other, other + mine] { expect alone.has_all(heard(joined)) }
}
