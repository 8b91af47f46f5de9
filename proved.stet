// Laws about the user's own functions. A claim can't name the calls of a function that it's given,
// so these call the public functions with a check that writes down all that it's shown.
//
// This file is only here for its proofs, and users can't import it.

import ./core/cluster
import ./core/handler { Handle, Recover }
import ./core/node
import ./core/replay as replays { is_same_run }
import ./faultsim { Envelope, Event, Node, Setup, Span, Supply, Trace }

// Generic code is proved for the types that it's given. With a float in each message, that covers
// how a replay treats a NaN.
pub data Body { number: Int, reading: F64 }

pub type Report = faultsim.Report<Int, Int, Body, Int>
pub type World = faultsim.World<Int, Int, Body, Int>

// A check that gives its answers in turn, and then none. Whatever a user's check does in one run,
// one of these does the same.
pub data Witness {
  answers: List<Text?>,
  events: List<Event<Int>> = [],
  // What it saw the last time that it was called.
  nodes: List<Node<Int, Int, Int>> = [],
  messages: List<Envelope<Body>> = [],
}

pub data Watched { report: Report, witness: Witness }

fn Witness.check(edit self, world: World) -> Text? {
  // `run` and `replay` have to prove that they show it the event's own time.
  proved require world.now == world.event.at

  @events.push(world.event)
  @nodes = world.nodes
  @messages = world.messages
  @answers.get(@events.size - 1) else none
}

// These three say how a run and a replay both treat the check.

// It's shown each event once and in order.
spec fn Witness.saw_each_of(self, events: List<Event<Int>>) -> Bool { @events == events }

// Its last call sees the state that the last event left.
spec fn Witness.last_saw(
  self,
  nodes: List<Node<Int, Int, Int>>,
  messages: List<Envelope<Body>>,
) -> Bool {
  if @events.size > 0 { identical(@nodes, nodes) and identical(@messages, messages) } else { true }
}

// The run goes on only while it finds nothing, and reports just what it found.
spec fn stopped_at_first_problem(
  answers: List<Text?>,
  call_count: Size,
  outcome: faultsim.Outcome,
) -> Bool {
  last = answers.get(call_count - 1) else none
  (every i in 0..call_count - 1 { (answers.get(i) else none) is none })
    and if last is some(problem) {
      outcome == :violated(problem)
    } else {
      outcome is not :violated(_)
    }
}

pub fn watch_run(
  setup: Setup<Int>,
  random: Supply,
  handle: Handle<Int, Int, Body, Int>,
  recover: Recover<Int, Int, Body, Int>,
  answers: List<Text?>,
) -> Watched {
  claim succeeds == setup.is_valid()
  claim if succeeds { result.witness.saw_each_of(result.report.trace.events) }
  claim if succeeds {
    result.witness.last_saw(result.report.nodes, result.report.trace.messages)
  }

  claim if succeeds {
    stopped_at_first_problem(answers, result.witness.events.size, result.report.trace.outcome)
  }

  var witness = Witness { answers }
  report = faultsim.run(setup, random, handle, recover, world => {
    invariant witness.answers == answers
    invariant every i in 0..witness.events.size { (answers.get(i) else none) is none }

    witness.check(world)
  })

  Watched { report, witness }
}

pub fn watch_replay(
  trace: Trace<Int, Body, Int>,
  handle: Handle<Int, Int, Body, Int>,
  recover: Recover<Int, Int, Body, Int>,
  answers: List<Text?>,
  reuses_bodies: Bool,
) -> Watched {
  claim if succeeds { is_same_run(result.report.trace, trace) }
  claim if succeeds { result.witness.saw_each_of(result.report.trace.events) }
  claim if succeeds {
    result.witness.last_saw(result.report.nodes, result.report.trace.messages)
  }

  claim if succeeds {
    stopped_at_first_problem(answers, result.witness.events.size, result.report.trace.outcome)
  }

  var witness = Witness { answers }
  report = faultsim.replay(trace, handle, recover, world => {
    invariant witness.answers == answers
    invariant every i in 0..witness.events.size { (answers.get(i) else none) is none }

    witness.check(world)
  }, reuses_bodies)

  Watched { report, witness }
}

// Unless it's given another rule, shrinking never changes the outcome.
pub fn shrink_to_the_same_outcome(
  trace: Trace<Int, Body, Int>,
  handle: Handle<Int, Int, Body, Int>,
  recover: Recover<Int, Int, Body, Int>,
  answers: List<Text?>,
  max_tries: Size,
  slack: Span?,
  reuses_bodies: Bool,
) -> Report {
  claim if succeeds { result.trace.outcome == trace.outcome }

  faultsim.shrink(
    trace,
    handle,
    recover,
    (world, edit witness) => witness.check(world),
    Witness { answers },
    max_tries,
    slack: slack,
    reuses_bodies: reuses_bodies,
  ).report
}

spec fn is_by_the_horizon(time: Span, trace: Trace<Int, Body, Int>, slack: Span) -> Bool {
  time <= slack + if trace.events.size == 0 { 0s } else { trace.events[trace.events.size - 1].at }
}

// With a slack, neither the handlers nor the check are called past the horizon, in the replay or in
// any try. Handlers are only called through these functions of `node`.
pub fn shrink_with_a_slack(
  trace: Trace<Int, Body, Int>,
  handle: Handle<Int, Int, Body, Int>,
  recover: Recover<Int, Int, Body, Int>,
  answers: List<Text?>,
  max_tries: Size,
  slack: Span,
  reuses_bodies: Bool,
) -> Report {
  claim before node.react(_, now, _, _) { is_by_the_horizon(now, trace, slack) }
  claim before node.start(_, now, _) { is_by_the_horizon(now, trace, slack) }
  claim before Witness.check(_, world) { is_by_the_horizon(world.event.at, trace, slack) }

  faultsim.shrink(
    trace,
    handle,
    recover,
    (world, edit witness) => witness.check(world),
    Witness { answers },
    max_tries,
    slack: slack,
    reuses_bodies: reuses_bodies,
  ).report
}

// The same holds when panics are caught.
pub fn shrink_catching_with_a_slack(
  trace: Trace<Int, Body, Int>,
  handle: Handle<Int, Int, Body, Int>,
  recover: Recover<Int, Int, Body, Int>,
  answers: List<Text?>,
  max_tries: Size,
  slack: Span,
  reuses_bodies: Bool,
) -> Report {
  claim before node.react_catching(_, now, _, _) { is_by_the_horizon(now, trace, slack) }
  claim before node.start_catching(_, now, _) { is_by_the_horizon(now, trace, slack) }
  claim before Witness.check(_, world) { is_by_the_horizon(world.event.at, trace, slack) }

  faultsim.shrink_catching(
    trace,
    handle,
    recover,
    (world, edit witness) => witness.check(world),
    Witness { answers },
    max_tries,
    slack: slack,
    reuses_bodies: reuses_bodies,
  ).report
}

// Unless bodies are reused, what a node sends is just what its handler returned, and never
// something that only equals it.
pub fn replay_exactly(
  trace: Trace<Int, Body, Int>,
  handle: Handle<Int, Int, Body, Int>,
  recover: Recover<Int, Int, Body, Int>,
  answers: List<Text?>,
) {
  claim before cluster.Cluster<Int, Int, Body, Int>.carry_out(_, _, effects, _, _) {
    (last node.react<Int, Int, Body, Int>(_, _, _, _) returned asked and identical(asked, effects))
      or (last node.start<Int, Int, Body, Int>(_, _, _) returned asked
        and identical(asked, effects))
  }

  var witness = Witness { answers }
  _ = faultsim.replay(trace, handle, recover, world => witness.check(world))
}

// The same holds when panics are caught.
pub fn replay_exactly_catching(
  trace: Trace<Int, Body, Int>,
  handle: Handle<Int, Int, Body, Int>,
  recover: Recover<Int, Int, Body, Int>,
  answers: List<Text?>,
) {
  claim before cluster.Cluster<Int, Int, Body, Int>.carry_out(_, _, effects, _, _) {
    (last node.react_catching<Int, Int, Body, Int>(_, _, _, _) returned some(asked)
        and identical(asked, effects))
      or (last node.start_catching<Int, Int, Body, Int>(_, _, _) returned some(asked)
        and identical(asked, effects))
  }

  var witness = Witness { answers }
  _ = faultsim.replay_catching(trace, handle, recover, world => witness.check(world))
}

// Nor does shrinking reuse bodies unless it's asked to, whether or not panics are caught.
pub fn shrink_exactly(
  trace: Trace<Int, Body, Int>,
  handle: Handle<Int, Int, Body, Int>,
  recover: Recover<Int, Int, Body, Int>,
  answers: List<Text?>,
  max_tries: Size,
  slack: Span?,
) {
  claim before replays.replay(reuses_bodies: reuses) { not reuses }

  _ = faultsim.shrink(
    trace,
    handle,
    recover,
    (world, edit witness) => witness.check(world),
    Witness { answers },
    max_tries,
    slack: slack,
  )
  _ = faultsim.shrink_catching(
    trace,
    handle,
    recover,
    (world, edit witness) => witness.check(world),
    Witness { answers },
    max_tries,
    slack: slack,
  )
}
