// One simulated machine. Only this module calls the user's handlers or changes a node's state.

import tasks
import ./handler { Context, Handle, Input, NodeId, Outgoing, Reaction, Recover, State, TimerChange }
import ./choice { Choice, Chooser }
import ./inbox { Inbox, QueuePolicy }
import ./local_clock { Drift, LocalClock, Ticks }
import ./time { Span }
import ./trace { MessageId }

pub type Node<D: Owned + Copy, V: Owned, T: Owned + Copy + Key> {
  pub readonly id: NodeId,
  pub readonly durable: D,
  // This is none while the node is down.
  pub readonly volatile: V? = none,
  pub readonly crash_count: Size = 0,
  inbox: Inbox,
  local_clock: LocalClock = LocalClock.new(),
  timers: Map<T, PendingTimer> = Map(),
  next_ticket: Ticket = 0,
}

// A timer's job can't be looked up on the agenda. So it carries a ticket, and is only wanted while
// its node still holds that ticket.
internal type Ticket = Size

data PendingTimer { ticket: Ticket, deadline: Ticks }

// Asks for a timer to be put on the agenda, `wait` from now in virtual time.
internal data Alarm<T: Owned> { timer: T, ticket: Ticket, wait: Span }

// The part of a reaction that reaches beyond its node.
internal data Effects<M: Owned, T: Owned> {
  messages: List<Outgoing<M>>,
  timers: List<TimerChange<T>>,
}

// The ways in which a run has a node call `handle` and `recover`. They return none if it panicked.
internal type React<D: Owned + Copy, V: Owned, M: Owned, T: Owned + Copy + Key, E> =
  fn(edit Node<D, V, T>, Span, Input<M, T>) -> Effects<M, T>? fails E

internal type Start<D: Owned + Copy, V: Owned, M: Owned, T: Owned + Copy + Key, E> =
  fn(edit Node<D, V, T>, Span) -> Effects<M, T>? fails E

internal fn Node.new(id: NodeId, take durable: D, queue: QueuePolicy) -> Node<D, V, T> {
  Node { id, durable, inbox: Inbox.new(queue) }
}

pub fn Node.is_up(self) -> Bool { @volatile is not none }

// What the node's own clock reads at the present virtual time, which is `now`.
pub fn Node.clock(self, now: Span) -> Duration { @local_clock.reading(now) }

// How many messages are waiting for the node.
pub fn Node.queue_size(self) -> Size { @inbox.size() }

// Whether the node has the same states as another, both durable and volatile.
internal spec fn Node.has_state_of(self, other: Node<D, V, T>) -> Bool {
  identical(@durable, other.durable) and identical(@volatile, other.volatile)
}

internal fn Node.start<D, V, T, M: Owned>(
  edit self,
  now: Span,
  recover: Recover<D, V, M, T>,
) -> Effects<M, T> {
  // All that reaches the new life is the durable state, the node's id and its own clock.
  claim @has_obeyed(recover(Context { id: @id, clock: @clock(now) }, old @durable), result)

  Reaction { state, messages, timers } = recover(@context(now), @durable)
  @durable = state.durable
  @volatile = state.volatile
  Effects { messages, timers }
}

// Returns the messages that were waiting in the node's queue.
internal fn Node.crash(edit self) -> List<MessageId> {
  claim identical(@durable, old @durable)
  claim @volatile is none and @timers.is_empty() and @queue_size() == 0
  claim result.size == (old self).queue_size()
  claim identical(@local_clock, old @local_clock)

  @volatile = none
  @timers.clear()
  @crash_count += 1
  @inbox.drain()
}

internal fn Node.react<D, V, T, M: Owned>(
  edit self,
  now: Span,
  input: Input<M, T>,
  handle: Handle<D, V, M, T>,
) -> Effects<M, T> {
  // The handler is given this node's id, clock and state, and nothing else.
  claim (old @volatile) is some(memory)
    and @has_obeyed(
      handle(
        Context { id: @id, clock: @clock(now) },
        State { durable: old @durable, volatile: memory },
        input,
      ),
      result,
    )

  context = @context(now)
  volatile = @volatile.take() else panic("a node that's down was given an input")

  // The state is moved and not copied, as long as it's assigned back here and not in a helper.
  Reaction { state, messages, timers } =
    handle(context, State { durable: @durable, volatile }, input)
  @durable = state.durable
  @volatile = state.volatile
  Effects { messages, timers }
}

// These four are what faultsim.stet chooses between. They aren't methods, since users can see a
// Node's pub methods.
pub fn start<D: Owned + Copy, V: Owned, M: Owned, T: Owned + Copy + Key>(
  edit node: Node<D, V, T>,
  now: Span,
  recover: Recover<D, V, M, T>,
) -> Effects<M, T> {
  node.start(now, recover)
}

pub fn react<D: Owned + Copy, V: Owned, M: Owned, T: Owned + Copy + Key>(
  edit node: Node<D, V, T>,
  now: Span,
  input: Input<M, T>,
  handle: Handle<D, V, M, T>,
) -> Effects<M, T> {
  node.react(now, input, handle)
}

// These two do as `start` and `react` do, but give the handler a copy of the state. If it panics,
// they return none and leave the node as it was.
pub fn start_catching<D: Owned + Copy, V: Owned + Copy, M: Owned + Copy, T: Owned + Copy + Key>(
  edit node: Node<D, V, T>,
  now: Span,
  recover: Recover<D, V, M, T>,
) -> Effects<M, T>? {
  claim if fails or result is none { identical(node, old node) }
  claim if succeeds and result is some(effects) {
    node.has_obeyed(
      recover(Context { id: node.id, clock: node.clock(now) }, old node.durable),
      effects,
    )
  }

  context = node.context(now)
  node.obey(try unless_it_panics(() => recover(context, node.durable)))
}

pub fn react_catching<D: Owned + Copy, V: Owned + Copy, M: Owned + Copy, T: Owned + Copy + Key>(
  edit node: Node<D, V, T>,
  now: Span,
  input: Input<M, T>,
  handle: Handle<D, V, M, T>,
) -> Effects<M, T>? {
  claim if fails or result is none { identical(node, old node) }
  claim if succeeds and result is some(effects) {
    (old node.volatile) is some(memory)
      and node.has_obeyed(
        handle(
          Context { id: node.id, clock: node.clock(now) },
          State { durable: old node.durable, volatile: memory },
          input,
        ),
        effects,
      )
  }

  context = node.context(now)
  volatile = node.volatile else panic("a node that's down was given an input")
  node.obey(
    try unless_it_panics(() => handle(context, State { durable: node.durable, volatile }, input))
  )
}

// A stop for another reason, such as a limit on memory, wouldn't replay. So it's the caller's
// failure and not the node's.
fn unless_it_panics<R: Copy + Owned>(call: pure fn() -> R uses nothing) -> R?
    fails tasks.StopReport {
  tasks.isolated(() => call()) catch tasks.StopReport { reason: :panic, .. } { none }
}

fn Node.obey<D, V, T, M: Owned>(edit self, take reaction: Reaction<D, V, M, T>) -> Effects<M, T> {
  Reaction { state, messages, timers } = take reaction
  @durable = state.durable
  @volatile = state.volatile
  Effects { messages, timers }
}

// Whether the node has a reaction's state, and passes on all the rest of it.
spec fn Node.has_obeyed<D, V, T, M: Owned>(
  self,
  reaction: Reaction<D, V, M, T>,
  effects: Effects<M, T>,
) -> Bool {
  identical(@durable, reaction.state.durable)
    and @volatile is some(memory)
    and identical(memory, reaction.state.volatile)
    and identical(effects.messages, reaction.messages)
    and identical(effects.timers, reaction.timers)
}

fn Node.context(self, now: Span) -> Context { Context { id: @id, clock: @clock(now) } }

// Queues a message, and returns the one that was dropped if there wasn't room.
internal fn Node.admit(edit self, message: MessageId) -> MessageId? { @inbox.admit(message) }

internal fn Node.next_message(edit self, choose: Chooser) -> MessageId {
  @inbox.remove_next(() => choose(Choice { topic: :next_message(@id), range: :place }))
}

internal fn Node.service_time(self, choose: Chooser) -> Span {
  choice.duration(:service_time(@id), @inbox.policy.service_time, choose)
}

internal fn Node.set_timer(edit self, now: Span, timer: T, length: Span) -> Alarm<T> {
  @arm(now, timer, @local_clock.deadline(now, length))
}

internal fn Node.clear_timer(edit self, timer: T) { _ = @timers.swap_remove(timer) }

internal fn Node.awaits_timer(self, timer: T, ticket: Ticket) -> Bool {
  @timers.get(timer)?.ticket == ticket
}

internal fn Node.jump_clock(edit self, by: Duration) { @local_clock.jump(by) }

// The node's timers are now due at other times, so this returns new alarms for them, in the order
// that they were set.
internal fn Node.drift_clock(edit self, now: Span, drift: Drift) -> List<Alarm<T>> {
  @local_clock.set_drift(now, drift)
  pending = @timers.entry_list().sorted_by(entry => entry.value.ticket)
  pending.map(entry => @arm(now, entry.key, entry.value.deadline))
}

fn Node.arm(edit self, now: Span, timer: T, deadline: Ticks) -> Alarm<T> {
  ticket = @next_ticket
  @next_ticket += 1
  @timers[timer] = PendingTimer { ticket, deadline }
  Alarm { timer, ticket, wait: @local_clock.time_until(now, deadline) }
}
