// Writes a trace for people to read.

import ./fault { Episode, Fault }
import ./trace { DropReason, EventKind, MessageId, Trace }

// A line for each event from position `from` on, with the messages that it sent, and then the
// outcome.
internal fn write<D: Owned, M: Owned + Shown, T: Owned + Shown>(
  trace: Trace<D, M, T>,
  from: Int,
) -> Text {
  var out = "", next_sent = trace.messages.partition_point(message => message.sent_by < from)
  for position, event in trace.events {
    if position < from { continue }
    out.add("{"{position}".pad_start(6)} {seconds(event.at).pad_start(12)}  ")
    out.add("{describe_event(trace, event.kind)}\n")
    while trace.messages.get(next_sent) is some(message) and message.sent_by == position {
      verb = if message.is_duplicate { "the network repeats it as" } else { "sends" }
      out.add("{" ".repeat(23)}{verb} #{next_sent} to node {message.to}: {message.body}\n")
      next_sent += 1
    }
  }

  out + "{trace.outcome}"
}

fn seconds(time: Duration) -> Text {
  "{time.seconds()}.{(time.micros() % 1_000_000).zero_pad(6)}s"
}

fn describe_event<D: Owned, M: Owned + Shown, T: Owned + Shown>(
  trace: Trace<D, M, T>,
  kind: EventKind<T>,
) -> Text {
  match kind {
    :started(id) => "node {id} starts"
    :queued(message) => "{recipient(trace, message)} queues #{message}"
    :displaced(message, dropped) =>
      "{recipient(trace, message)} queues #{message}, and drops #{dropped} to make room"
    :dropped(message, reason) =>
      "#{message} to {recipient(trace, message)} is dropped: {describe_drop(reason)}"
    :handled(message) => {
      envelope = trace.messages.get(message) else return "{unknown_node} handles #{message}"
      "node {envelope.to} handles #{message} from node {envelope.from}: {envelope.body}"
    }
    :fired(id, timer) => "node {id}'s timer fires: {timer}"
    :crashed(id, dropped) => describe_fault(:crash(id)) + describe_losses(dropped)
    :already_up(id) => "{describe_fault(:restart(id))}, but it's already up"
    :fault(fault) => describe_fault(fault)
  }
}

// A trace that was read from a damaged file can name a message that it doesn't have.
const unknown_node = "an unknown node"

fn recipient<D: Owned, M: Owned, T: Owned>(trace: Trace<D, M, T>, message: MessageId) -> Text {
  if trace.messages.get(message) is some(envelope) { "node {envelope.to}" } else { unknown_node }
}

fn describe_losses(dropped: [MessageId]) -> Text {
  if dropped.is_empty() { "" } else { ", and drops " + dropped.map(id => "#{id}").join(", ") }
}

table describe_drop(reason: DropReason) -> Str {
  :queue_full  => "the queue is full"
  :node_down   => "the node is down"
  :lost        => "the network lost it"
  :partitioned => "the link is cut"
}

fn describe_fault(fault: Fault) -> Text {
  match fault {
    :crash(id) => "node {id} crashes"
    :restart(id) => "node {id} is told to restart"
    :partition(side) => "nodes {side} are cut off from the rest"
    :cut(from, to) => "the link from node {from} to node {to} is cut"
    :heal => "every partition and cut heals"
    :set_link(from, to, link) => "the link from node {from} to node {to} becomes {link}"
    :set_every_link(link) => "every link becomes {link}"
    :jump_clock(id, by) => "node {id}'s clock jumps by {by}"
    :drift_clock(id, drift) => "node {id}'s clock now drifts by {drift} parts per million"
    :begin(episode) => "{describe_episode(episode)} begins"
    :end(episode) => "{describe_episode(episode)} ends"
  }
}

fn describe_episode(episode: Episode) -> Text {
  trouble = match episode.trouble {
    :crash(id) => "crashed node {id}"
    :partition(side) => "cut nodes {side} off"
    :drift_clock(id, drift) => "made node {id}'s clock drift by {drift} parts per million"
  }

  "the episode of {episode.length} that {trouble}"
}
