// One simulated machine. Only this module calls the user's handlers or changes a node's state.

import ./handler { Context, Handle, Input, NodeId, Outgoing, Reaction, Recover, State, TimerChange }
import ./time { Span }

pub type Node<D: Owned + Copy, V: Owned, T: Owned + Copy + Key> {
  pub readonly id: NodeId,
  pub readonly durable: D,
  // This is none while the node is down.
  pub readonly volatile: V? = none,
  timers: Map<T, Ticket> = Map(),
  next_ticket: Ticket = 0,
}

// A job can't be taken off the agenda. So it carries a ticket, and is skipped unless its node still
// holds that ticket when it's due.
internal type Ticket = Size

// The part of a reaction that reaches beyond its node.
internal data Effects<M: Owned, T: Owned> {
  messages: List<Outgoing<M>>,
  timers: List<TimerChange<T>>,
}

internal fn Node.new(id: NodeId, take durable: D) -> Node<D, V, T> { Node { id, durable } }

pub fn Node.is_up(self) -> Bool { @volatile is not none }

internal fn Node.start<D, V, T, M: Owned>(
  edit self,
  now: Span,
  recover: Recover<D, V, M, T>,
) -> Effects<M, T> {
  Reaction { state, messages, timers } = recover(@context(now), @durable)
  @durable = state.durable
  @volatile = state.volatile
  Effects { messages, timers }
}

internal fn Node.react<D, V, T, M: Owned>(
  edit self,
  now: Span,
  input: Input<M, T>,
  handle: Handle<D, V, M, T>,
) -> Effects<M, T> {
  context = @context(now)
  volatile = @volatile.take() else panic("a node that's down was given an input")

  // The state is moved and not copied, as long as it's assigned back here and not in a helper.
  Reaction { state, messages, timers } =
    handle(context, State { durable: @durable, volatile }, input)
  @durable = state.durable
  @volatile = state.volatile
  Effects { messages, timers }
}

fn Node.context(self, now: Span) -> Context { Context { id: @id, clock: now } }

internal fn Node.set_timer(edit self, timer: T) -> Ticket {
  ticket = @new_ticket()
  @timers[timer] = ticket
  ticket
}

internal fn Node.clear_timer(edit self, timer: T) { _ = @timers.swap_remove(timer) }

internal fn Node.awaits_timer(self, timer: T, ticket: Ticket) -> Bool {
  @timers.get(timer) == ticket
}

fn Node.new_ticket(edit self) -> Ticket {
  @next_ticket += 1
  @next_ticket - 1
}
