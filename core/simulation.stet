// Takes a run forward one event at a time, recording each and checking the invariants after it.

import ./choice { TimedChooser }
import ./cluster { Cluster, Done, extends }
import ./node { Node, React, Start }
import ./setup { Setup, UnknownNode }
import ./time { Span }
import ./trace { Envelope, Event, Outcome, Trace }

// What an invariant sees, which unlike a handler is everything. `event` has just happened.
pub data World<D: Owned + Copy, V: Owned, M: Owned, T: Owned + Copy + Key> {
  now: Span,
  event: read Event<T>,
  nodes: [Node<D, V, T>],
  // Every message that has been sent so far, by its id.
  messages: [Envelope<M>],
}

// Returns what's wrong, or none if every invariant holds.
pub type Check<D: Owned + Copy, V: Owned, M: Owned, T: Owned + Copy + Key> =
  fn(World<D, V, M, T>) -> Text?

// A finished run, with the nodes as it left them.
pub data Report<D: Owned + Copy, V: Owned, M: Owned, T: Owned + Copy + Key> {
  trace: Trace<D, M, T>,
  nodes: List<Node<D, V, T>>,
}

pub fn Report.passed(self) -> Bool { @trace.outcome.passed() }

internal type Simulation<D: Owned + Copy, V: Owned, M: Owned + Copy, T: Owned + Copy + Key> {
  internal readonly setup: Setup<D>,
  internal readonly cluster: Cluster<D, V, M, T>,
  internal readonly events: List<Event<T>> = [],
  draws: List<u64> = [],
}
  claim is_in_time_order(@events)
  claim every event in @events { event.at <= @cluster.agenda.now }

pub spec fn is_in_time_order<T: Owned>(events: [Event<T>]) -> Bool {
  every i in 1..events.size { events[i - 1].at <= events[i].at }
}

// Is told the time of each event that's about to happen, and fails if the run should be given up.
pub type BeforeEvent<E> = fn(Span) fails E

pub fn run<D: Owned + Copy, V: Owned, M: Owned + Copy, T: Owned + Copy + Key, E>(
  setup: Setup<D>,
  choose: TimedChooser,
  react: React<D, V, M, T, E>,
  start: Start<D, V, M, T, E>,
  check: Check<D, V, M, T>,
  before_event: BeforeEvent<E>,
) -> Report<D, V, M, T> {
  claim (fails UnknownNode(_)) == not setup.is_valid()
  claim if fails UnknownNode(_) { Cluster.perform never called }
  claim if succeeds { identical(result.trace.setup, setup) }
  claim if succeeds { is_in_time_order(result.trace.events) }
  claim if succeeds {
    Simulation.find_violation.calls.size == result.trace.events.size
  }

  // The first violation is the outcome, and nothing happens after it.
  claim after Simulation.find_violation(_, _) returned some(_) { Cluster.perform never called }
  claim if succeeds {
    every Simulation.find_violation(_, _) returned answer {
      if answer is some(problem) { result.trace.outcome == :violated(problem) }
    }
  }

  var simulation = Simulation<D, V, M, T>.new(setup)
  loop {
    if simulation.step(choose, react, start, check, before_event) is some(outcome) {
      return simulation.finish(outcome)
    }
  }
}

internal fn Simulation.new(setup: Setup<D>) -> Simulation<D, V, M, T> {
  setup.validate()
  Simulation { setup, cluster: Cluster.new(setup) }
}

// Makes the next event happen, if there is one. Returns an outcome if the run has to stop.
//
// It's inline because a call for each event would add about 3% to a run of small handlers.
internal inline fn Simulation.step<D, V, M, T, E>(
  edit self,
  choose: TimedChooser,
  react: React<D, V, M, T, E>,
  start: Start<D, V, M, T, E>,
  check: Check<D, V, M, T>,
  before_event: BeforeEvent<E>,
) -> Outcome? {
  // A step adds at most one event, with its messages, and never rewrites what's been recorded.
  claim identical(@setup, old @setup)
  claim extends(@events, old @events) and @events.size <= old @events.size + 1
  claim extends(@cluster.messages, old @cluster.messages)
  claim if succeeds and @events.size == old @events.size {
    result is not none and @cluster.messages.size == old @cluster.messages.size
  }

  claim Simulation.find_violation.calls.size == @events.size - old @events.size
  claim every Simulation.find_violation(_, _) returned answer {
    if answer is some(problem) { succeeds and result == :violated(problem) }
  }

  job = @cluster.next_job() else return :idle
  now = @cluster.agenda.now
  if now >= @setup.time_limit { return :time_limit }
  if @events.size >= @setup.event_limit { return :event_limit }
  before_event(now)

  position = @events.size
  Done { kind, reaction } =
    @cluster.perform(job, choice => recorded(choose(now, choice), edit @draws), react, start)
  @events.push(Event { at: now, kind })

  var failure: Outcome? = none
  match take reaction {
    none => {}
    some((id, none)) => failure = :panicked(id)
    some((id, some(effects))) => if effects.messages.first_where(
      sent => not @setup.has_node(sent.to)
    ) is some(stray) {
      failure = :unknown_recipient(id, stray.to)
    } else {
      @cluster.carry_out(
        id,
        effects,
        position,
        choice => recorded(choose(now, choice), edit @draws),
      )
    }
  }

  if @find_violation(check) is some(problem) { :violated(problem) } else { failure }
}

fn Simulation.find_violation(self, check: Check<D, V, M, T>) -> Text? {
  check(World {
    now: @cluster.agenda.now,
    event: @events[@events.size - 1],
    nodes: @cluster.nodes,
    messages: @cluster.messages,
  })
}

fn recorded(number: u64, edit draws: List<u64>) -> u64 {
  draws.push(number)
  number
}

internal fn Simulation.finish(take self, take outcome: Outcome) -> Report<D, V, M, T> {
  trace = Trace {
    setup: @setup,
    draws: @draws,
    events: @events,
    messages: @cluster.messages,
    outcome,
  }

  Report { trace, nodes: @cluster.nodes }
}
