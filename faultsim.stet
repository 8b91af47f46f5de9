// Runs communicating state machines in virtual time, to find the schedules that break them.
//
// The type parameters are the user's own types: D for a node's durable state, V for its volatile
// state, M for messages and T for the names of timers.

pub module

import tasks
import ./core/chaos
import ./core/draw
import ./core/fault
import ./core/handler as handlers
import ./core/inbox
import ./core/local_clock
import ./core/network
import ./core/node
import ./core/replay as replays
import ./core/setup as setups
import ./core/shrink as shrinking
import ./core/simulation
import ./core/time
import ./core/trace as traces

// Describing a system.
pub type Setup<D: Owned> = setups.Setup<D>
pub type UnknownNode = setups.UnknownNode
pub type Fault = fault.Fault
pub type PlannedFault = fault.PlannedFault
pub type Episode = fault.Episode
pub type Trouble = fault.Trouble
pub type Episodes = chaos.Episodes
pub type Drift = local_clock.Drift
pub type Link = network.Link
pub type QueuePolicy = inbox.QueuePolicy
pub type Capacity = inbox.Capacity
pub type Overflow = inbox.Overflow
pub type Discipline = inbox.Discipline
pub type Span = time.Span
pub type Delay = draw.Delay
pub type Chance = draw.Chance
pub type Supply = draw.Supply

// Writing handlers.
pub type NodeId = handlers.NodeId
pub type Context = handlers.Context
pub type State<D: Owned, V: Owned> = handlers.State<D, V>
pub type Input<M: Owned, T: Owned> = handlers.Input<M, T>
pub type Outgoing<M: Owned> = handlers.Outgoing<M>
pub type TimerChange<T: Owned> = handlers.TimerChange<T>
pub type Reaction<D: Owned, V: Owned, M: Owned, T: Owned> = handlers.Reaction<D, V, M, T>

// Writing invariants.
pub type Node<D: Owned + Copy, V: Owned, T: Owned + Copy + Key> = node.Node<D, V, T>

pub type World<D: Owned + Copy, V: Owned, M: Owned, T: Owned + Copy + Key> =
  simulation.World<D, V, M, T>

// Reading what happened.
pub type Report<D: Owned + Copy, V: Owned, M: Owned, T: Owned + Copy + Key> =
  simulation.Report<D, V, M, T>

pub type Trace<D: Owned, M: Owned, T: Owned> = traces.Trace<D, M, T>
pub type Outcome = traces.Outcome
pub type Event<T: Owned> = traces.Event<T>
pub type EventKind<T: Owned> = traces.EventKind<T>
pub type DropReason = traces.DropReason
pub type Envelope<M: Owned> = traces.Envelope<M>
pub type MessageId = traces.MessageId
pub type Diverged = replays.Diverged

// Shrinking a failure.
pub type Shrunk<D: Owned + Copy, V: Owned, M: Owned, T: Owned + Copy + Key> =
  shrinking.Shrunk<D, V, M, T>

pub type NotAFailure = shrinking.NotAFailure

// Simulates one schedule, which the random numbers choose.
//
// `recover` starts each node from its durable state, and `handle` is given each of its messages and
// timers. `check` is called after every event, and the run stops as soon as it reports a problem.
pub fn run<D: Owned + Copy, V: Owned, M: Owned + Copy, T: Owned + Copy + Key>(
  setup: Setup<D>,
  random: Supply,
  handle: handlers.Handle<D, V, M, T>,
  recover: handlers.Recover<D, V, M, T>,
  check: simulation.Check<D, V, M, T>,
) -> Report<D, V, M, T> fails UnknownNode {
  simulation.run(
    setup,
    (_, _) => random(),
    (edit machine, now, input) => node.react(edit machine, now, input, handle),
    (edit machine, now) => node.start(edit machine, now, recover),
    check,
    _ => {},
  )
}

// Runs a trace again, with its own setup and random numbers. `check` is called after every event as
// before, so it can print the states that led to a failure.
//
// It fails with Diverged as soon as an event, a message or the outcome isn't the one in the trace.
//
// `reuses_bodies` makes it quick to compare messages that share their history through Frozen. Each
// body that equals the trace's is then replaced by that one, so the handlers and `check` may not
// see what they would in a run, if they read something that `==` overlooks.
pub fn replay<D: Owned + Copy, V: Owned, M: Owned + Copy + Equal + Shown, T: Owned + Copy + Key>(
  trace: Trace<D, M, T>,
  handle: handlers.Handle<D, V, M, T>,
  recover: handlers.Recover<D, V, M, T>,
  check: simulation.Check<D, V, M, T>,
  reuses_bodies: Bool = false,
) -> Report<D, V, M, T> fails Diverged | UnknownNode {
  replays.replay(
    trace,
    (edit machine, now, input) => node.react(edit machine, now, input, handle),
    (edit machine, now) => node.start(edit machine, now, recover),
    check,
    (_, _, _) => {},
    reuses_bodies,
  )
}

// Looks for a simpler run that fails as the trace did, in at most `max_tries` runs after replaying
// it. Simpler means fewer faults, then fewer lost or repeated messages, then fewer events.
//
// In each run, `check` is given its own copy of `fresh_history`. A try that fails counts if
// `counts(its outcome, the trace's outcome)`, which by default is if they're equal.
//
// With a `slack`, the horizon is that long after the trace's last event, and a try is given up
// rather than go past it. Later faults are taken out with no try, unless they're needed to end what
// began by then.
//
// `reuses_bodies` is as for `replay`. It only applies to the replay that this begins with, which is
// the result if no simpler try counts.
pub fn shrink<D: Owned + Copy, V: Owned, M: Owned + Copy + Equal + Shown, T: Owned + Copy + Key, H: Owned + Copy>(
  trace: Trace<D, M, T>,
  handle: handlers.Handle<D, V, M, T>,
  recover: handlers.Recover<D, V, M, T>,
  check: shrinking.CheckWithHistory<D, V, M, T, H>,
  fresh_history: H,
  max_tries: Size,
  counts: shrinking.Rule = is_same_outcome,
  slack: Span? = none,
  reuses_bodies: Bool = false,
) -> Shrunk<D, V, M, T> fails Diverged | UnknownNode | NotAFailure {
  shrinking.shrink(
    trace,
    (edit machine, now, input) => node.react(edit machine, now, input, handle),
    (edit machine, now) => node.start(edit machine, now, recover),
    check,
    fresh_history,
    max_tries,
    counts,
    slack,
    reuses_bodies,
  )
}

// The rule that shrinking uses unless it's given another.
pub fn is_same_outcome(found: Outcome, original: Outcome) -> Bool { found == original }

// Does as `run` does, except that a panic in `handle` or `recover` only fails this run, with the
// outcome `:panicked`. The node keeps the state that it had, and `check` is called as usual.
//
// Each call of a handler gets a task of its own and a copy of its node's state, so this is slower,
// and needs the grant `may use tasks`. It fails with a StopReport if that task is stopped for any
// other reason.
pub fn run_catching<D: Owned + Copy, V: Owned + Copy, M: Owned + Copy, T: Owned + Copy + Key>(
  setup: Setup<D>,
  random: Supply,
  handle: handlers.Handle<D, V, M, T>,
  recover: handlers.Recover<D, V, M, T>,
  check: simulation.Check<D, V, M, T>,
) -> Report<D, V, M, T> fails UnknownNode | tasks.StopReport uses tasks {
  simulation.run(
    setup,
    (_, _) => random(),
    (edit machine, now, input) => node.react_catching(edit machine, now, input, handle),
    (edit machine, now) => node.start_catching(edit machine, now, recover),
    check,
    _ => {},
  )
}

// Does as `replay` does, and catches panics as `run_catching` does. It takes a trace from either
// kind of run.
pub fn replay_catching<D: Owned + Copy, V: Owned + Copy, M: Owned + Copy + Equal + Shown, T: Owned + Copy + Key>(
  trace: Trace<D, M, T>,
  handle: handlers.Handle<D, V, M, T>,
  recover: handlers.Recover<D, V, M, T>,
  check: simulation.Check<D, V, M, T>,
  reuses_bodies: Bool = false,
) -> Report<D, V, M, T> fails Diverged | UnknownNode | tasks.StopReport uses tasks {
  replays.replay(
    trace,
    (edit machine, now, input) => node.react_catching(edit machine, now, input, handle),
    (edit machine, now) => node.start_catching(edit machine, now, recover),
    check,
    (_, _, _) => {},
    reuses_bodies,
  )
}

// Does as `shrink` does, and catches panics as `run_catching` does. So it can shrink a trace that
// ends in one, and a try that panics is like any other that fails.
pub fn shrink_catching<D: Owned + Copy, V: Owned + Copy, M: Owned + Copy + Equal + Shown, T: Owned + Copy + Key, H: Owned + Copy>(
  trace: Trace<D, M, T>,
  handle: handlers.Handle<D, V, M, T>,
  recover: handlers.Recover<D, V, M, T>,
  check: shrinking.CheckWithHistory<D, V, M, T, H>,
  fresh_history: H,
  max_tries: Size,
  counts: shrinking.Rule = is_same_outcome,
  slack: Span? = none,
  reuses_bodies: Bool = false,
) -> Shrunk<D, V, M, T> fails Diverged | UnknownNode | NotAFailure | tasks.StopReport uses tasks {
  shrinking.shrink(
    trace,
    (edit machine, now, input) => node.react_catching(edit machine, now, input, handle),
    (edit machine, now) => node.start_catching(edit machine, now, recover),
    check,
    fresh_history,
    max_tries,
    counts,
    slack,
    reuses_bodies,
  )
}
