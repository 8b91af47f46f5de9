import bytes { Bytes }
import faultsim { Context, Diverged, Link, Setup }
import random
import ./puppets { Disk, Order, Reaction, State, World, handle, play, recover, setup, with_faults }
import ./saving { saved_and_read }

fn busy() -> Setup<Disk> {
  script = List.filled(5, Order.send(1, :send(2, :set_roughly("ring", 1ms, 5ms))))
  system = Setup { ..setup([script, [], []]), link: Link { loss: 0.1, duplication: 0.2 } }
  with_faults(system, [(8ms, :crash(1)), (9ms, :restart(1))])
}

fn nobody_rings(world: World) -> Text? {
  if world.event.kind is :fired(_, _) { "it rang" } else { none }
}

fn failure() -> faultsim.Trace<Disk, Order, Text> {
  var rng = random.new(1)
  faultsim.run(busy(), () => rng.next(), handle, recover, nobody_rings).trace
}

test "the same random numbers give the same run, and others give another" {
  expect play(busy(), 1).trace == play(busy(), 1).trace
  expect play(busy(), 1).trace.events != play(busy(), 2).trace.events
}

test "a failure replays exactly" {
  trace = failure()
  expect trace.outcome == :violated("it rang")
  expect faultsim.replay(trace, handle, recover, nobody_rings).trace == trace
}

test "a failure that was saved as bytes replays exactly" {
  trace = saved_and_read(failure())
  expect faultsim.replay(trace, handle, recover, nobody_rings).trace == failure()
}

test "a run that reached a limit replays too" {
  trace = play(each(Setup { ..busy(), time_limit: 7ms }, Setup { ..busy(), event_limit: 9 })).trace
  expect faultsim.replay(trace, handle, recover, _ => none).trace == trace
}

type Change = other_body | other_recipient | fewer | more

fn changed(
  context: Context,
  take state: State,
  input: faultsim.Input<Order, Text>,
  change: Change,
) -> Reaction {
  var reaction = handle(context, state, input)
  match change {
    :other_body => reaction.messages[0].body = :say("other")
    :other_recipient => reaction.messages[0].to = 0
    :fewer => reaction.messages.clear()
    :more => reaction.send(0, :say("more"))
  }

  reaction
}

test "a replay stops at the first event where a handler does something else" {
  change = each(Change.all)
  trace = failure()
  first = trace.events.find_where(event => event.kind is :handled(_)) else panic("none was handled")
  expect faultsim.replay(
    trace,
    (context, state, input) => changed(context, state, input, change),
    recover,
    nobody_rings,
  ) fails Diverged { event: first }
}

test "a replay that ends another way has diverged" {
  trace = failure()
  expect faultsim.replay(trace, handle, recover, _ => none) fails Diverged {
    event: trace.events.size,
  }

  expect faultsim.replay(trace, handle, recover, _ => "early") fails Diverged { event: 1 }
  expect faultsim.replay(
    trace,
    handle,
    recover,
    world => nobody_rings(world).map(text => "{text}!"),
  ) fails Diverged { event: trace.events.size }
}

test "a damaged trace is refused" {
  var trace = failure()
  match each(0..8) {
    0 => trace.draws.clear()
    1 => _ = trace.draws.pop()
    2 => trace.draws.push(0)
    3 => _ = trace.events.pop()
    4 => trace.events.push(trace.events[0])
    5 => trace.events[5].at += 1us
    6 => _ = trace.messages.pop()
    else => trace.messages.push(trace.messages[0])
  }

  expect faultsim.replay(trace, handle, recover, nobody_rings) fails Diverged { .. }
}

test "a replay names the event that sent a message which differs in any part" {
  var trace = failure()
  edit message = trace.messages[each(0..trace.messages.size)]
  sent_by = message.sent_by
  match each(0..5) {
    0 => message.from = (message.from + 1) % 3
    1 => message.to = (message.to + 1) % 3
    2 => message.body = :say("other")
    3 => message.sent_by += 1
    else => message.is_duplicate = not message.is_duplicate
  }

  expect faultsim.replay(trace, handle, recover, nobody_rings) fails Diverged { event: sent_by }
}

test "a replay names an event that differs in its time or its kind" {
  var trace = failure()
  position = each(0..trace.events.size)
  edit event = trace.events[position]
  if each(false, true) { event.at += 1us } else { event.kind = :already_up(0) }
  expect faultsim.replay(trace, handle, recover, nobody_rings) fails Diverged { event: position }
}

test "a replay names the event that runs out of numbers, even if any number would have done" {
  trace = faultsim.run(busy(), () => 0, handle, recover, _ => none).trace
  expect faultsim.replay(trace, handle, recover, _ => none).trace == trace

  cut_short = faultsim.Trace { ..trace, draws: [] }
  expect faultsim.replay(cut_short, handle, recover, _ => none) fails Diverged { event: 0 }
}

type Echo = faultsim.Reaction<F64, Int, F64, Int>

fn send_reading(take reading: F64) -> Echo {
  var reaction = Echo { state: faultsim.State { durable: reading, volatile: 0 } }
  reaction.send(0, reading)
  reaction
}

// Records a node that sends itself one reading, and replays it with one that sends another.
fn replay_reading(recorded: F64, replayed: F64) -> faultsim.Report<F64, Int, F64, Int> {
  system = Setup<F64> { nodes: [recorded], time_limit: 1s }
  trace = faultsim.run(
    system,
    () => 0,
    (_, state, _) => Echo { state },
    (_, reading) => send_reading(reading),
    _ => none,
  ).trace
  faultsim.replay(
    trace,
    (_, state, _) => Echo { state },
    (_, _) => send_reading(replayed),
    _ => none,
  )
}

test "a message that holds a NaN replays, and doesn't match a number" {
  nan = 0.0 / 0.0
  expect replay_reading(nan, nan).passed()
  expect replay_reading(nan, 1.0) fails Diverged { event: 0 }
  expect replay_reading(1.0, nan) fails Diverged { event: 0 }
}

data Pose { robot: Int, x: F64, path: List<F64> = [] }

Pose is Bytes

type Announcement = faultsim.Reaction<Int, Int, Pose, Int>

fn announce(pose: Pose) -> Announcement {
  var reaction = Announcement { state: faultsim.State { durable: 0, volatile: 0 } }
  reaction.send(0, pose)
  reaction
}

// The trace of a node that sends a pose when it starts.
fn trace_of(pose: Pose) -> faultsim.Trace<Int, Pose, Int> {
  faultsim.run(
    Setup<Int> { nodes: [0], time_limit: 1s },
    () => 0,
    (_, state, _) => Announcement { state },
    (_, _) => announce(pose),
    _ => none,
  ).trace
}

fn replays_with(trace: faultsim.Trace<Int, Pose, Int>, pose: Pose) -> Bool {
  faultsim
    .replay(trace, (_, state, _) => Announcement { state }, (_, _) => announce(pose), _ => none)
    .passed()
}

test "a NaN doesn't hide a change to the rest of a message" {
  trace = trace_of(Pose { robot: 1, x: 0.0 / 0.0 })
  expect replays_with(trace, Pose { robot: 1, x: 0.0 / 0.0 })
  expect replays_with(trace, Pose { robot: 2, x: 0.0 / 0.0 }) fails Diverged { event: 0 }
}

// Saving keeps just one of the bit patterns that a NaN can have.
fn any_number() -> F64 {
  each(1.0, 1.0 + F64.epsilon(), 0.0 / 0.0, F64.from_bits(0xfff8_0000_0000_0001))
}

fn any_pose() -> Pose {
  Pose { robot: each(1, 2), x: any_number(), path: [any_number()] }
}

test "a replay succeeds just if its timeline would be the trace's, whether or not that was saved" {
  (trace, pose) = (trace_of(any_pose()), any_pose())
  saved = saved_and_read(trace)
  for recorded in [trace, saved] {
    if trace_of(pose).timeline() == trace.timeline() {
      expect replays_with(recorded, pose)
    } else {
      expect replays_with(recorded, pose) fails Diverged { event: 0 }
    }
  }
}

test "bodies that hold no NaN match if they're equal" {
  expect replays_with(trace_of(Pose { robot: 1, x: 0.0 }), Pose { robot: 1, x: -0.0 })
}

test "a recipient is given the trace's body in place of one that equals it, if that's asked for" {
  trace = faultsim.run(
    Setup<F64> { nodes: [1.0], time_limit: 1s },
    () => 0,
    (_, _, input) => note_reading(input),
    (_, _) => send_reading(0.0),
    _ => none,
  ).trace
  again = faultsim.replay(
    trace,
    (_, _, input) => note_reading(input),
    (_, _) => send_reading(-0.0),
    _ => none,
    reuses_bodies: true,
  )
  expect again.nodes[0].durable.bits() == 0
}

fn note_reading(input: faultsim.Input<F64, Int>) -> Echo {
  :message(_, reading) = input else panic("no timer was set")
  Echo { state: faultsim.State { durable: reading, volatile: 0 } }
}
