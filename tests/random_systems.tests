// Tries every feature together, on small systems whose times are so short that events often tie.

import faultsim { Delay, Drift, Fault, Link, PlannedFault, QueuePolicy, Setup }
import random { Rng }
import sim
import ./auditor
import ./puppets { Disk, Order, handle, play, recover }
import ./saving { saved_and_read }

fn any_of<T: Copy>(edit rng: Rng, choices: [T]) -> T { choices[rng.below(choices.size)] }

fn any_delay(edit rng: Rng) -> Delay {
  shortest = rng.below(4) * 1us
  Delay.between(shortest, shortest + rng.below(6) * 1us)
}

fn any_link(edit rng: Rng) -> Link {
  Link {
    latency: any_delay(edit rng),
    loss: any_of(edit rng, [0.0, 0.0, 0.0, 0.2, 0.2, 1.0]),
    duplication: any_of(edit rng, [0.0, 0.3, 1.0]),
    stall: any_of(edit rng, [0.0, 0.3, 1.0]),
    stall_time: any_delay(edit rng),
    keeps_order: rng.chance(0.5),
  }
}

fn any_queue(edit rng: Rng) -> QueuePolicy {
  QueuePolicy {
    capacity: rng.between(1, 4),
    overflow: any_of(edit rng, faultsim.Overflow.all),
    discipline: any_of(edit rng, faultsim.Discipline.all),
    service_time: any_delay(edit rng),
  }
}

fn any_order(edit rng: Rng, size: Int) -> Order {
  name = any_of(edit rng, ["a", "b", "c"])
  after = rng.between(-2, 30) * 1us
  jitter = rng.below(6) * 1us
  var order = any_of(edit rng, [
    Order.say(name),
    :cancel(name),
    :set(name, after),
    :set_roughly(name, after, jitter),
  ])
  for _ in 0..rng.below(4) { order = :send(rng.below(size), order) }
  order
}

fn any_fault(edit rng: Rng, size: Int) -> Fault {
  id = rng.below(size)
  match rng.below(11) {
    0 => :crash(id)
    1 | 2 => :restart(id)
    3 => :partition([id, rng.below(size)])
    4 => :cut(id, rng.below(size))
    5 | 6 => :heal
    7 => :set_link(id, rng.below(size), any_link(edit rng))
    8 => :set_every_link(any_link(edit rng))
    9 => :jump_clock(id, rng.between(-50, 50) * 1us)
    else => :drift_clock(id, Drift(rng.between(-900_000, 3_000_000)))
  }
}

// There are few lengths and drifts, so that episodes are often alike.
fn any_episode(edit rng: Rng, size: Int) -> faultsim.Episode {
  id = rng.below(size)
  trouble: faultsim.Trouble = match rng.below(3) {
    0 => :crash(id)
    1 => :partition([id, rng.below(size)])
    else => :drift_clock(id, Drift(any_of(edit rng, [-900_000, 0, 3_000_000])))
  }

  faultsim.Episode { trouble, length: any_of(edit rng, [0us, 1us, 5us, 12us]) }
}

fn any_system(edit rng: Rng) -> Setup<Disk> {
  size = rng.between(1, 4)
  var system = Setup<Disk> {
    nodes: List.filled_by(size, _ => Disk {
      script: List.filled_by(8, _ => any_order(edit rng, size)),
    }),
    time_limit: 1h,
    link: any_link(edit rng),
    queue: any_queue(edit rng),
  }

  system.queues[rng.below(size)] = any_queue(edit rng)
  for _ in 0..rng.below(20) { system.plan(rng.below(30) * 1us, any_fault(edit rng, size)) }

  // Half of the systems also have episodes, anywhere in the plan.
  for _ in 0..rng.below(12) * rng.below(2) {
    (at, episode) = (rng.below(30) * 1us, any_episode(edit rng, size))
    place = rng.below(system.faults.size + 1)
    system.faults.insert(place, PlannedFault { at: at + episode.length, fault: :end(episode) })
    system.faults.insert(place, PlannedFault { at, fault: :begin(episode) })
  }

  system
}

test "every event of a random system is one that the rules allow" (seed: Int) {
  var rng = random.new(seed)
  for run in 0..10 { auditor.audit(play(any_system(edit rng), run)) }
}

// A system that may reach either limit, and in which a node may send to one that doesn't exist.
fn any_limited_system(edit rng: Rng) -> Setup<Disk> {
  var system = any_system(edit rng)
  system.time_limit = rng.below(80) * 1us
  system.event_limit = rng.below(200)
  if rng.chance(0.3) {
    size = system.nodes.size
    var stray = Order.send(any_of(edit rng, [-1, size]), :say("a"))
    for _ in 0..rng.below(3) { stray = :send(rng.below(size), stray) }
    system.nodes[rng.below(size)].script.insert(rng.below(8), stray)
  }

  system
}

test "a random system stops only when the rules say, and replays to the same ending" (seed: Int) {
  var rng = random.new(seed)
  for run in 0..10 {
    report = play(any_limited_system(edit rng), run)
    auditor.audit(report)
    expect faultsim.replay(report.trace, handle, recover, _ => none).trace == report.trace
  }
}

test "those systems reach every ending that needs no check" {
  var rng = random.new(1)
  outcomes = List.filled_by(100, run => play(any_limited_system(edit rng), run).trace.outcome)
  expect [faultsim.Outcome.idle, :time_limit, :event_limit].all(outcome => outcomes.has(outcome))
  expect outcomes.any(outcome => outcome is :unknown_recipient(_, _))
}

test "a random system that's stopped at any event replays exactly" (seed: Int) {
  var rng = random.new(seed)
  system = any_system(edit rng)
  whole = play(system, seed).trace
  expect play(system, seed).trace == whole

  last = rng.below(whole.events.size)
  var again = random.new(seed), checks = 0
  first = faultsim.run(system, () => again.next(), handle, recover, _ => fail_at(last, edit checks))
  expect first.trace.events == whole.events[..last + 1] and not first.passed()
  auditor.audit(first)

  checks = 0
  second = faultsim.replay(first.trace, handle, recover, _ => fail_at(last, edit checks))
  expect second.trace == first.trace and checks == last + 1
  expect first.nodes.map(node => node.durable) == second.nodes.map(node => node.durable)
}

fn fail_at(last: Int, edit checks: Int) -> Text? {
  checks += 1
  if checks > last { "stop" } else { none }
}

test "a random system gives the same trace whether or not panics are caught" (seed: Int) {
  var rng = random.new(seed), again = random.new(seed)
  system = any_limited_system(edit rng)
  report = faultsim.run_catching(system, () => again.next(), handle, recover, _ => none)
  auditor.audit(report)
  expect report.trace == play(system, seed).trace
  expect faultsim.replay_catching(report.trace, handle, recover, _ => none).trace == report.trace
}

// Panics once a reaction is ready, if it's the culprit's and its diary has grown long enough.
fn sabotage(
  context: faultsim.Context,
  take reaction: puppets.Reaction,
  culprit: Int,
  limit: Int,
) -> puppets.Reaction {
  if context.id == culprit and reaction.state.durable.diary.size >= limit { panic("sabotage") }
  reaction
}

test "a random system whose node panics stops at that event, and replays when saved" (seed: Int) {
  sim.allow_panics(2)
  var rng = random.new(seed), again = random.new(seed)
  system = any_system(edit rng)
  whole = play(system, seed)
  culprit = rng.below(system.nodes.size)
  limit = rng.between(0, whole.nodes[culprit].durable.diary.size)
  if not whole.trace.events.any(event => event.kind == :started(culprit)) { return }

  report = faultsim.run_catching(
    system,
    () => again.next(),
    (context, state, input) => sabotage(context, handle(context, state, input), culprit, limit),
    (context, disk) => sabotage(context, recover(context, disk), culprit, limit),
    _ => none,
  )

  // The event changed no state and sent nothing.
  count = report.trace.events.size
  before = play(Setup { ..system, event_limit: count - 1 }, seed)
  expect report.trace.outcome == :panicked(culprit)
  expect report.trace.events == whole.trace.events[..count]
  expect report.trace.messages == before.trace.messages
  for id, node in report.nodes {
    expect node.durable == before.nodes[id].durable and node.volatile == before.nodes[id].volatile
  }

  expect faultsim.replay_catching(
    saved_and_read(report.trace),
    (context, state, input) => sabotage(context, handle(context, state, input), culprit, limit),
    (context, disk) => sabotage(context, recover(context, disk), culprit, limit),
    _ => none,
  ).trace == report.trace
}

// Fails once the nodes' diaries have this many lines between them.
fn has_written(world: puppets.World, line_count: Int) -> Text? {
  if world.nodes.sum(node => node.durable.diary.size) >= line_count { "written" } else { none }
}

fn complexity(trace: faultsim.Trace<Disk, Order, Text>) -> (Int, Int, Int) {
  var mishaps = 0
  for id, message in trace.messages {
    if message.is_duplicate { mishaps += 1 }
    if trace.events.any(event => event.kind == :dropped(id, :lost)) { mishaps += 1 }
  }

  (trace.setup.faults.size, mishaps, trace.events.size)
}

test "a random system's failure shrinks to a real run, which replays when saved" (seed: Int) {
  var rng = random.new(seed), again = random.new(seed)
  system = any_limited_system(edit rng)
  line_count = rng.between(0, play(system, seed).nodes.sum(node => node.durable.diary.size))
  trace = faultsim.run(
    system,
    () => again.next(),
    handle,
    recover,
    world => has_written(world, line_count),
  ).trace
  if trace.events.is_empty() { return }

  max_tries = rng.below(60)
  slack: Duration? = each(none, rng.below(20) * 1us)
  results = List.filled_by(2, _ => {
    faultsim.shrink(
      trace,
      handle,
      recover,
      (world, edit _) => has_written(world, line_count),
      0,
      max_tries,
      slack: slack,
    )
  })

  small = results[0].report.trace
  auditor.audit(results[0].report)
  expect small.outcome == trace.outcome and complexity(small) <= complexity(trace)
  expect Setup { ..small.setup, faults: system.faults } == system
  expect results[0].tries <= max_tries
  expect results[1].report.trace == small and results[1].tries == results[0].tries

  expect faultsim.replay(
    saved_and_read(small),
    handle,
    recover,
    world => has_written(world, line_count),
  ).trace == small
}
