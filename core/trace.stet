// The record of a run.

import bytes { Bytes }
import ./fault { Fault }
import ./handler { NodeId }
import ./network { Route }
import ./setup { Setup }
import ./time { Span }
import ./timeline

// A message's position in the trace's list of messages.
pub type MessageId = Size

pub data Envelope<M: Owned> {
  from: NodeId,
  to: NodeId,
  body: M,
  // The position of the event that sent the message.
  sent_by: Size,
  // Whether the network made this one, as a copy of the message before it.
  is_duplicate: Bool = false,
}

internal fn Envelope.route(self) -> Route { Route { from: @from, to: @to } }

pub data Event<T: Owned> { at: Span, kind: EventKind<T> }

pub type EventKind<T: Owned> =
  | started(NodeId)
  | queued(MessageId)
  // A message was queued, and the oldest in the queue was dropped to make room for it.
  | displaced(message: MessageId, dropped: MessageId)
  | dropped(MessageId, DropReason)
  | handled(MessageId)
  | fired(NodeId, T)
  // The messages are those that were waiting in the node's queue.
  | crashed(node: NodeId, dropped: List<MessageId>)
  // A restart was planned for a node that was running, and did nothing.
  | already_up(NodeId)
  // Any other fault of the plan. An episode's beginning or end is recorded as the plain fault that
  // it acted like, or as its `:end` if there's none. Without the Box, every event would be as large
  // as a Link.
  | fault(Box<Fault>)

pub type DropReason = queue_full | node_down | lost | partitioned

// Why a run stopped.
pub type Outcome =
  // An invariant didn't hold after the last event. The text is the user's.
  | violated(Text)
  // In the last event, a node sent a message to an id that no node has.
  | unknown_recipient(from: NodeId, to: NodeId)
  // In the last event, this node's `handle` or `recover` panicked.
  | panicked(NodeId)
  | event_limit
  | time_limit
  // Nothing was left to happen.
  | idle

pub Outcome is Bytes

Outcome is Shown {
  fn text(self) -> Text {
    match self {
      :violated(problem) => "failed: {problem}"
      :unknown_recipient(from, to) => "failed: node {from} sent to node {to}, which doesn't exist"
      :panicked(id) => "failed: node {id} panicked"
      :event_limit => "unfinished: the run reached its setup's event_limit"
      :time_limit => "passed: the run reached its time limit"
      :idle => "passed: nothing was left to happen"
    }
  }
}

// A run that was cut short by its event limit hasn't passed, since it didn't try all that was
// asked.
pub fn Outcome.passed(self) -> Bool {
  match self {
    :idle | :time_limit => true
    :violated(_) | :unknown_recipient(_, _) | :panicked(_) | :event_limit => false
  }
}

// All that's needed to replay a run, apart from the user's functions.
pub data Trace<D: Owned, M: Owned, T: Owned> {
  setup: Setup<D>,
  // The random numbers that the run took, in order.
  draws: List<u64>,
  events: List<Event<T>>,
  messages: List<Envelope<M>>,
  outcome: Outcome,
}

pub Trace<D: Bytes<For>, M: Bytes<For>, T: Bytes<For>> is Bytes

// The run as text, with a line for each event and for each message sent, and then the outcome. Give
// `last` to see only that many events from the end.
pub fn Trace.timeline<D, M: Shown, T: Shown>(self, last: Size? = none) -> Text {
  timeline.write(self, from: @events.size - (last else @events.size))
}
