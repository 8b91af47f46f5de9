// Shrinks failures that are caused by chance, with no faults.

import faultsim { Context, Delay, Link, Setup }
import random

type State = faultsim.State<Int, Int>
type Reaction = faultsim.Reaction<Int, Int, Int, Int>
type World = faultsim.World<Int, Int, Int, Int>
type Trace = faultsim.Trace<Int, Int, Int>

// Node 0 sends the numbers 1 to 20 to node 1, one every 100ms.
fn recover(context: Context, take durable: Int) -> Reaction {
  var next = Reaction { state: State { durable, volatile: 0 } }
  if context.id == 0 { next.set_timer(0, 100ms) }
  next
}

fn handle(_context: Context, take state: State, input: faultsim.Input<Int, Int>) -> Reaction {
  var next = Reaction { state }
  if input is :timer(_) {
    next.state.volatile += 1
    next.send(1, next.state.volatile)
    if next.state.volatile < 20 { next.set_timer(0, 100ms) }
  }

  next
}

type Check = fn(World, edit Int) -> Text?

// The original and the shrunk trace of each seed that fails.
fn failures(link: Link, seed_count: Int, check: Check) -> List<(Trace, Trace)> {
  setup = Setup<Int> { nodes: [0, 0, 0], time_limit: 10s, link }
  List.filled_by(seed_count, seed => seed).filter_map(seed => {
    var rng = random.new(seed), history = 0
    report =
      faultsim.run(setup, () => rng.next(), handle, recover, world => check(world, edit history))
    if report.passed() { return none }

    small = faultsim.shrink(report.trace, handle, recover, check, 0, 1000).report.trace
    history = 0
    expect faultsim.replay(small, handle, recover, world => check(world, edit history)).trace
      == small
    expect small.setup == setup and small.outcome == report.trace.outcome
    (report.trace, small)
  })
}

fn losses(trace: Trace) -> Int {
  trace.events.count(event => event.kind is :dropped(_, :lost))
}

fn repeats(trace: Trace) -> Int { trace.messages.count(message => message.is_duplicate) }

fn handled(world: World) -> Int? {
  if world.event.kind is :handled(id) { world.messages[id].body } else { none }
}

fn no_gap(world: World, edit highest: Int) -> Text? {
  number = try handled(world)
  if number > highest + 1 { return "gap" }
  highest = max(highest, number)
  none
}

const unreliable = Link { latency: Delay.exactly(10ms), loss: 0.3, duplication: 0.3 }

test "a gap shrinks to one lost message and none repeated" {
  found = failures(unreliable, 100, no_gap)
  expect found.size > 90
  for (_, small) in found {
    expect losses(small) == 1 and repeats(small) == 0
    expect small.setup.link.loss == 0.3 and small.setup.link.duplication == 0.3
  }
}

fn no_repeat(world: World, edit latest: Int) -> Text? {
  number = try handled(world)
  if replace(edit latest, number) == number { "again" } else { none }
}

test "a repeat shrinks to the first message being repeated, and none lost" {
  found = failures(unreliable, 20, no_repeat)
  expect found.any(((original, _)) => original.events.size > 30)
  for (_, small) in found {
    expect losses(small) == 0 and small.messages.map(message => message.body) == [1, 1]
  }
}

fn hears_the_last(world: World, edit _history: Int) -> Text? {
  if handled(world) == 20 { "heard" } else { none }
}

test "messages that don't matter are put off until after the failure" {
  found = failures(Link { latency: Delay.between(0s, 3s) }, 5, hears_the_last)
  expect found.size == 5

  // That's the three starts, twenty timers, and the last message being queued and handled.
  for (_, small) in found { expect small.events.size == 25 }
}
