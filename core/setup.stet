// Describes the system to simulate.

import ./fault { Fault, PlannedFault }
import ./handler { NodeId }
import ./inbox { QueuePolicy }
import ./network { Link }
import ./time { Span }

pub data Setup<D: Owned> {
  // Each node's first durable state.
  nodes: List<D>,
  // Only events before this virtual time happen.
  time_limit: Span,
  // This stops a run whose handlers keep each other busy without letting time pass.
  event_limit: Size = 1_000_000,
  // How messages travel between any two nodes, until a fault changes it.
  link: Link = Link {},
  // The policy of every node that doesn't have its own in `queues`.
  queue: QueuePolicy = QueuePolicy {},
  queues: Map<NodeId, QueuePolicy> = Map(),
  // A fault comes before all else that happens at its time, and faults that tie keep their order.
  faults: List<PlannedFault> = [],
}

// A setup's faults or queues name a node that it doesn't have.
pub data UnknownNode { id: NodeId }

UnknownNode is Shown {
  fn text(self) -> LogLine {
    "the setup names node {@id}, which isn't in its list of nodes"
  }
}

// Adds a fault to the plan.
pub fn Setup.plan(edit self, at: Span, take fault: Fault) {
  @faults.push(PlannedFault { at, fault })
}

internal fn Setup.has_node(self, id: NodeId) -> Bool { 0 <= id < @nodes.size }

// Whether the setup has every node that its queues and faults name.
pub spec fn Setup.is_valid(self) -> Bool {
  (every id, _ in @queues { 0 <= id < @nodes.size })
    and every planned in @faults { names_only_nodes_below(planned.fault, @nodes.size) }
}

spec fn names_only_nodes_below(fault: Fault, count: Int) -> Bool {
  match fault {
    :crash(id) | :restart(id) | :jump_clock(id, _) | :drift_clock(id, _) => 0 <= id < count
    :partition(side) => every id in side { 0 <= id < count }
    :cut(from, to) | :set_link(from, to, _) => 0 <= from < count and 0 <= to < count
    :heal | :set_every_link(_) => true
    :begin(episode) | :end(episode) => match episode.trouble {
      :crash(id) | :drift_clock(id, _) => 0 <= id < count
      :partition(side) => every id in side { 0 <= id < count }
    }
  }
}

internal fn Setup.validate(self) fails UnknownNode {
  claim succeeds == @is_valid()
  claim if fails UnknownNode { id } { id < 0 or id >= @nodes.size }

  for id in @queues.keys() + @faults.flat_map(planned => planned.fault.nodes()) {
    if not @has_node(id) { fail UnknownNode { id } }
  }
}
