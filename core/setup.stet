// Describes the system to simulate.

import ./draw { Delay }
import ./handler { NodeId }
import ./inbox { QueuePolicy }
import ./time { Span }

pub data Setup<D: Owned> {
  // Each node's first durable state.
  nodes: List<D>,
  // Only events before this virtual time happen.
  time_limit: Span,
  // This stops a run whose handlers keep each other busy without letting time pass.
  event_limit: Size = 1_000_000,
  latency: Delay = Delay.between(1ms, 10ms),
  // The policy of every node that doesn't have its own in `queues`.
  queue: QueuePolicy = QueuePolicy {},
  queues: Map<NodeId, QueuePolicy> = Map(),
}
