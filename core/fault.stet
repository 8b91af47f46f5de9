// The things that can be made to go wrong. A fault plan is a list of them, in any order.

import ./handler { NodeId }
import ./time { Span }

pub type Fault =
  // The node goes down, and loses its volatile state, its timers and its queue.
  | crash(NodeId)
  // A node that's down starts again from its durable state.
  | restart(NodeId)

pub data PlannedFault { at: Span, fault: Fault }

internal fn Fault.nodes(self) -> List<NodeId> {
  match self {
    :crash(id) | :restart(id) => [id]
  }
}
