// Runs a trace again, and holds each event to what was recorded.

import ./choice { Choice }
import ./cluster { Cluster }
import ./node { Effects, React, Start }
import ./setup { UnknownNode }
import ./simulation { Check, Report, Simulation }
import ./time { Horizon, Span, is_past }
import ./trace { Envelope, Trace }

// A replay differed from its trace. `event` is the position of the first event that's different or
// sent different messages, or the number of events if only the run's ending differs.
pub data Diverged { event: Size }

Diverged is Shown {
  fn text(self) -> LogLine {
    "the replay differs from its trace at event {@event}, so a function has changed or isn't deterministic"
  }
}

// Whether two traces have the same setup, events, messages and outcome.
pub spec fn is_same_run<D: Owned, M: Owned + Equal + Shown, T: Owned + Equal>(
  a: Trace<D, M, T>,
  b: Trace<D, M, T>,
) -> Bool {
  identical(a.setup, b.setup) and has_same_history(a, b)
}

pub spec fn has_same_history<D: Owned, M: Owned + Equal + Shown, T: Owned + Equal>(
  a: Trace<D, M, T>,
  b: Trace<D, M, T>,
) -> Bool {
  a.events == b.events
    and a.outcome == b.outcome
    and a.messages.size == b.messages.size
    and every id, message in a.messages { matches(message, b.messages[id]) }
}

// Two messages match if they're equal, or would be but for bodies that each hold a NaN and are
// written alike.
spec fn matches<M: Owned + Equal + Shown>(a: Envelope<M>, b: Envelope<M>) -> Bool {
  a == b
    or (a.body != a.body
      and b.body != b.body
      and "{a.body}" == "{b.body}"
      and identical(Envelope { ..a, body: b.body }, b))
}

// `note` is told of each choice, with its time and its number. The trace has no event past
// `horizon`, so a replay that would have one diverges before that happens.
pub fn replay<D: Owned + Copy, V: Owned, M: Owned + Copy + Equal + Shown, T: Owned + Copy + Key, E>(
  trace: Trace<D, M, T>,
  react: React<D, V, M, T, E>,
  start: Start<D, V, M, T, E>,
  check: Check<D, V, M, T>,
  note: fn(Span, Choice, u64),
  reuses_bodies: Bool,
  horizon: Horizon = none,
) -> Report<D, V, M, T> {
  claim if succeeds { is_same_run(result.trace, trace) }
  claim (fails UnknownNode(_)) == not trace.setup.is_valid()

  // The invariants are checked as they are in a run.
  claim if succeeds { Simulation.find_violation.calls.size == trace.events.size }
  claim after Simulation.find_violation(_, _) returned some(_) { Cluster.perform never called }
  claim if succeeds {
    every Simulation.find_violation(_, _) returned answer {
      if answer is some(problem) { trace.outcome == :violated(problem) }
    }
  }

  var simulation = Simulation<D, V, M, T>.new(trace.setup), drawn = 0
  loop {
    invariant Simulation.find_violation.calls.size == simulation.events.size
    invariant every i, event in simulation.events { event == trace.events[i] }
    invariant every id, message in simulation.cluster.messages {
      matches(message, trace.messages[id])
    }

    position = simulation.events.size
    first_sent = simulation.cluster.messages.size

    // A step that draws more than was recorded gets zeros to finish with, and is refused below.
    outcome = simulation.step(
      (now, choice) => {
        number = trace.draws.get(drawn) else 0
        drawn += 1
        note(now, choice, number)
        number
      },
      (edit node, now, input) => {
        asked = react(edit node, now, input)
        if reuses_bodies { share_bodies(asked, trace, first_sent) } else { asked }
      },
      (edit node, now) => {
        asked = start(edit node, now)
        if reuses_bodies { share_bodies(asked, trace, first_sent) } else { asked }
      },
      check,
      now => if is_past(now, horizon) { fail Diverged { event: position } },
    )

    if drawn > trace.draws.size { fail Diverged { event: position } }

    has_new_event = simulation.events.size > position
    if has_new_event and not has_same_event(simulation, trace, position, first_sent) {
      fail Diverged { event: position }
    }

    ending = outcome else continue
    used = (drawn, simulation.events.size, simulation.cluster.messages.size)
    if ending != trace.outcome
        or used != (trace.draws.size, trace.events.size, trace.messages.size) {
      fail Diverged { event: simulation.events.size }
    }

    return simulation.finish(ending)
  }
}

// Puts the trace's own body in place of each that equals it. What a node then builds from the
// messages that it receives shares their Frozen parts with the trace, and `==` can pass over those.
// Two separate copies of a shared history would be compared along every path through it.
//
// Equal bodies can differ in what a handler reads, and code can't tell whether two do. So this is
// only done if the user asks.
fn share_bodies<D: Owned, M: Owned + Copy + Equal, T: Owned>(
  take asked: Effects<M, T>?,
  trace: Trace<D, M, T>,
  first_sent: Size,
) -> Effects<M, T>? {
  // It hides no difference from the comparison that follows.
  claim (result is none) == (old asked is none)
  claim if old asked is some(before) and result is some(after) {
    identical(after.timers, before.timers)
      and after.messages.size == before.messages.size
      and every i, sent in before.messages {
        identical(after.messages[i], sent) or after.messages[i] == sent
      }
  }

  var effects = try take asked, id = first_sent
  for edit outgoing in effects.messages {
    recorded = trace.messages.get(id) else break
    if outgoing.body == recorded.body { outgoing.body = recorded.body }
    id += if trace.messages.get(id + 1)?.is_duplicate == true { 2 } else { 1 }
  }

  effects
}

// Compares the latest event, and the messages that it sent, which begin at `first_sent`.
fn has_same_event<D: Owned + Copy, V: Owned, M: Owned + Copy + Equal + Shown, T: Owned + Copy + Key>(
  simulation: Simulation<D, V, M, T>,
  trace: Trace<D, M, T>,
  position: Size,
  first_sent: Size,
) -> Bool {
  spec sent = simulation.cluster.messages

  claim result
    == (position < trace.events.size
      and simulation.events[position] == trace.events[position]
      and (every id in first_sent..sent.size {
        id < trace.messages.size and matches(sent[id], trace.messages[id])
      })
      and (sent.size >= trace.messages.size or trace.messages[sent.size].sent_by != position))

  if trace.events.get(position) != simulation.events[position] { return false }

  messages = simulation.cluster.messages
  for id in first_sent..messages.size {
    invariant every earlier in first_sent..id {
      earlier < trace.messages.size and matches(messages[earlier], trace.messages[earlier])
    }

    recorded = trace.messages.get(id) else return false
    if not is_same_message(messages[id], recorded) { return false }
  }

  trace.messages.get(messages.size)?.sent_by != position
}

// A body that holds a NaN isn't even equal to itself, so two of those are compared as a timeline
// writes them. Otherwise a failure that's caused by a NaN could never be replayed.
fn is_same_message<M: Owned + Equal + Shown>(a: Envelope<M>, b: Envelope<M>) -> Bool {
  claim result == matches(a, b)

  a.route() == b.route()
    and a.sent_by == b.sent_by
    and a.is_duplicate == b.is_duplicate
    and (a.body == b.body or (a.body != a.body and b.body != b.body and "{a.body}" == "{b.body}"))
}
