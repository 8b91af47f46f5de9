// Takes a run forward one event at a time, recording each and checking the invariants after it.

import ./cluster { Cluster, Done }
import ./draw { Supply }
import ./handler { Handle, Recover }
import ./node { Node }
import ./setup { Setup }
import ./time { Span }
import ./trace { Envelope, Event, Outcome, Trace }

// What an invariant sees, which unlike a handler is everything. `event` has just happened.
pub data World<D: Owned + Copy, V: Owned, M: Owned, T: Owned + Copy + Key> {
  now: Span,
  event: read Event<T>,
  nodes: [Node<D, V, T>],
  // Every message that has been sent so far, by its id.
  messages: [Envelope<M>],
}

// Returns what's wrong, or none if every invariant holds.
pub type Check<D: Owned + Copy, V: Owned, M: Owned, T: Owned + Copy + Key> =
  fn(World<D, V, M, T>) -> Text?

// A finished run, with the nodes as it left them.
pub data Report<D: Owned + Copy, V: Owned, M: Owned, T: Owned + Copy + Key> {
  trace: Trace<D, M, T>,
  nodes: List<Node<D, V, T>>,
}

pub fn Report.passed(self) -> Bool { @trace.outcome.passed() }

internal type Simulation<D: Owned + Copy, V: Owned, M: Owned + Copy, T: Owned + Copy + Key> {
  setup: Setup<D>,
  internal readonly cluster: Cluster<D, V, M, T>,
  internal readonly events: List<Event<T>> = [],
  draws: List<u64> = [],
}

pub fn run<D: Owned + Copy, V: Owned, M: Owned + Copy, T: Owned + Copy + Key>(
  setup: Setup<D>,
  random: Supply,
  handle: Handle<D, V, M, T>,
  recover: Recover<D, V, M, T>,
  check: Check<D, V, M, T>,
) -> Report<D, V, M, T> {
  var simulation = Simulation<D, V, M, T>.new(setup)
  loop {
    if simulation.step(random, handle, recover, check) is some(outcome) {
      return simulation.finish(outcome)
    }
  }
}

internal fn Simulation.new(setup: Setup<D>) -> Simulation<D, V, M, T> {
  setup.validate()
  Simulation { setup, cluster: Cluster.new(setup) }
}

// Makes the next event happen, if there is one. Returns an outcome if the run has to stop.
internal fn Simulation.step(
  edit self,
  random: Supply,
  handle: Handle<D, V, M, T>,
  recover: Recover<D, V, M, T>,
  check: Check<D, V, M, T>,
) -> Outcome? {
  job = @cluster.next_job() else return :idle
  now = @cluster.agenda.now
  if now >= @setup.time_limit { return :time_limit }
  if @events.size >= @setup.event_limit { return :event_limit }

  position = @events.size
  Done { kind, reaction } =
    @cluster.perform(job, () => recorded(random, edit @draws), handle, recover)
  @events.push(Event { at: now, kind })

  var misaddressed: Outcome? = none
  if take reaction is some((id, effects)) {
    if effects.messages.first_where(sent => not @setup.has_node(sent.to)) is some(stray) {
      misaddressed = :unknown_recipient(id, stray.to)
    } else {
      @cluster.carry_out(id, effects, position, () => recorded(random, edit @draws))
    }
  }

  world = World {
    now,
    event: @events[position],
    nodes: @cluster.nodes,
    messages: @cluster.messages,
  }

  if check(world) is some(problem) { :violated(problem) } else { misaddressed }
}

fn recorded(random: Supply, edit draws: List<u64>) -> u64 {
  number = random()
  draws.push(number)
  number
}

internal fn Simulation.finish(take self, take outcome: Outcome) -> Report<D, V, M, T> {
  trace = Trace {
    setup: @setup,
    draws: @draws,
    events: @events,
    messages: @cluster.messages,
    outcome,
  }

  Report { trace, nodes: @cluster.nodes }
}
