// The things that can be made to go wrong. A fault plan is a list of them, in any order.

import ./handler { NodeId }
import ./local_clock { Drift }
import ./network { Link }
import ./time { Span }

pub type Fault =
  // The node goes down, and loses its volatile state, its timers and its queue.
  | crash(NodeId)
  // Ends every outage of the node. If it's down, it starts again from its durable state.
  | restart(NodeId)
  // Cuts these nodes off from all the others, in both directions. Earlier cuts stay as they are.
  | partition(List<NodeId>)
  // Cuts one link, in one direction.
  | cut(from: NodeId, to: NodeId)
  // Undoes every partition and cut, including those of episodes.
  | heal
  // These apply to the messages that are sent from then on.
  | set_link(from: NodeId, to: NodeId, link: Link)
  | set_every_link(Link)
  // Moves the node's clock forward or back. Its timers still fire when they would have.
  | jump_clock(node: NodeId, by: Duration)
  // Makes the node's clock run fast or slow from then on, and its timers with it.
  | drift_clock(node: NodeId, drift: Drift)
  // An episode's trouble begins.
  | begin(Episode)
  // Undoes what an equal episode began, if that's still in force, and nothing else.
  | end(Episode)

// Trouble that lasts for a while. A plan has a `:begin` for it, and an `:end` that's `length`
// later.
pub data Episode { trouble: Trouble, length: Span }

// Each of these begins as the plain fault of the same name does.
pub type Trouble = crash(NodeId) | partition(List<NodeId>) | drift_clock(node: NodeId, drift: Drift)

pub data PlannedFault { at: Span, fault: Fault }

internal fn Fault.nodes(self) -> List<NodeId> {
  match self {
    :crash(id) | :restart(id) | :jump_clock(id, _) | :drift_clock(id, _) => [id]
    :partition(side) => side
    :cut(from, to) | :set_link(from, to, _) => [from, to]
    :heal | :set_every_link(_) => []
    :begin(episode) | :end(episode) => match episode.trouble {
      :crash(id) | :drift_clock(id, _) => [id]
      :partition(side) => side
    }
  }
}
