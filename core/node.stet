// One simulated machine. Only this module calls the user's handlers or changes a node's state.

import ./handler { Context, Handle, Input, NodeId, Outgoing, Reaction, Recover, State }
import ./time { Span }

pub type Node<D: Owned + Copy, V: Owned, T: Owned + Copy + Key> {
  pub readonly id: NodeId,
  pub readonly durable: D,
  // This is none while the node is down.
  pub readonly volatile: V? = none,
}

// The part of a reaction that reaches beyond its node.
internal data Effects<M: Owned> { messages: List<Outgoing<M>> }

internal fn Node.new(id: NodeId, take durable: D) -> Node<D, V, T> { Node { id, durable } }

pub fn Node.is_up(self) -> Bool { @volatile is not none }

internal fn Node.start<D, V, T, M: Owned>(
  edit self,
  now: Span,
  recover: Recover<D, V, M, T>,
) -> Effects<M> {
  Reaction { state, messages } = recover(@context(now), @durable)
  @durable = state.durable
  @volatile = state.volatile
  Effects { messages }
}

internal fn Node.react<D, V, T, M: Owned>(
  edit self,
  now: Span,
  input: Input<M, T>,
  handle: Handle<D, V, M, T>,
) -> Effects<M> {
  context = @context(now)
  volatile = @volatile.take() else panic("a node that's down was given an input")

  // The state is moved and not copied, as long as it's assigned back here and not in a helper.
  Reaction { state, messages } = handle(context, State { durable: @durable, volatile }, input)
  @durable = state.durable
  @volatile = state.volatile
  Effects { messages }
}

fn Node.context(self, now: Span) -> Context { Context { id: @id, clock: now } }
