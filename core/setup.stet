// Describes the system to simulate.

import ./fault { Fault, PlannedFault }
import ./handler { NodeId }
import ./inbox { QueuePolicy }
import ./network { Link }
import ./time { Span }

pub data Setup<D: Owned> {
  // Each node's first durable state.
  nodes: List<D>,
  // Only events before this virtual time happen.
  time_limit: Span,
  // This stops a run whose handlers keep each other busy without letting time pass.
  event_limit: Size = 1_000_000,
  // How messages travel between any two nodes, until a fault changes it.
  link: Link = Link {},
  // The policy of every node that doesn't have its own in `queues`.
  queue: QueuePolicy = QueuePolicy {},
  queues: Map<NodeId, QueuePolicy> = Map(),
  // A fault comes before all else that happens at its time, and faults that tie keep their order.
  faults: List<PlannedFault> = [],
}

// A setup's faults or queues name a node that it doesn't have.
pub data UnknownNode { id: NodeId }

UnknownNode is Shown {
  fn text(self) -> LogLine {
    "the setup names node {@id}, which isn't in its list of nodes"
  }
}

// Adds a fault to the plan.
pub fn Setup.plan(edit self, at: Span, take fault: Fault) {
  @faults.push(PlannedFault { at, fault })
}

internal fn Setup.has_node(self, id: NodeId) -> Bool { 0 <= id < @nodes.size }

internal fn Setup.validate(self) fails UnknownNode {
  for id in @queues.keys() + @faults.flat_map(planned => planned.fault.nodes()) {
    if not @has_node(id) { fail UnknownNode { id } }
  }
}
