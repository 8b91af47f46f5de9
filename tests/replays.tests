import faultsim { Context, Diverged, Link, Setup }
import random
import ./puppets { Disk, Order, Reaction, State, World, handle, play, recover, setup, with_faults }
import ./saving { saved_and_read }

fn busy() -> Setup<Disk> {
  script = List.filled(5, Order.send(1, :send(2, :set_roughly("ring", 1ms, 5ms))))
  system = Setup { ..setup([script, [], []]), link: Link { loss: 0.1, duplication: 0.2 } }
  with_faults(system, [(8ms, :crash(1)), (9ms, :restart(1))])
}

fn nobody_rings(world: World) -> Text? {
  if world.event.kind is :fired(_, _) { "it rang" } else { none }
}

fn failure() -> faultsim.Trace<Disk, Order, Text> {
  var rng = random.new(1)
  faultsim.run(busy(), () => rng.next(), handle, recover, nobody_rings).trace
}

test "the same random numbers give the same run, and others give another" {
  expect play(busy(), 1).trace == play(busy(), 1).trace
  expect play(busy(), 1).trace.events != play(busy(), 2).trace.events
}

test "a failure replays exactly" {
  trace = failure()
  expect trace.outcome == :violated("it rang")
  expect faultsim.replay(trace, handle, recover, nobody_rings).trace == trace
}

test "a failure that was saved as bytes replays exactly" {
  trace = saved_and_read(failure())
  expect faultsim.replay(trace, handle, recover, nobody_rings).trace == failure()
}

test "a run that reached a limit replays too" {
  trace = play(each(Setup { ..busy(), time_limit: 7ms }, Setup { ..busy(), event_limit: 9 })).trace
  expect faultsim.replay(trace, handle, recover, _ => none).trace == trace
}

type Change = other_body | other_recipient | fewer | more

fn changed(
  context: Context,
  take state: State,
  input: faultsim.Input<Order, Text>,
  change: Change,
) -> Reaction {
  var reaction = handle(context, state, input)
  match change {
    :other_body => reaction.messages[0].body = :say("other")
    :other_recipient => reaction.messages[0].to = 0
    :fewer => reaction.messages.clear()
    :more => reaction.send(0, :say("more"))
  }

  reaction
}

test "a replay stops at the first event where a handler does something else" {
  change = each(Change.all)
  trace = failure()
  first = trace.events.find_where(event => event.kind is :handled(_)) else panic("none was handled")
  expect faultsim.replay(
    trace,
    (context, state, input) => changed(context, state, input, change),
    recover,
    nobody_rings,
  ) fails Diverged { event: first }
}

test "a replay that ends another way has diverged" {
  trace = failure()
  expect faultsim.replay(trace, handle, recover, _ => none) fails Diverged {
    event: trace.events.size,
  }

  expect faultsim.replay(trace, handle, recover, _ => "early") fails Diverged { event: 1 }
  expect faultsim.replay(
    trace,
    handle,
    recover,
    world => nobody_rings(world).map(text => "{text}!"),
  ) fails Diverged { event: trace.events.size }
}

test "a damaged trace is refused" {
  var trace = failure()
  match each(0..8) {
    0 => trace.draws.clear()
    1 => _ = trace.draws.pop()
    2 => trace.draws.push(0)
    3 => _ = trace.events.pop()
    4 => trace.events.push(trace.events[0])
    5 => trace.events[5].at += 1us
    6 => _ = trace.messages.pop()
    else => trace.messages.push(trace.messages[0])
  }

  expect faultsim.replay(trace, handle, recover, nobody_rings) fails Diverged { .. }
}

test "a replay names the event that sent a message which differs in any part" {
  var trace = failure()
  edit message = trace.messages[each(0..trace.messages.size)]
  sent_by = message.sent_by
  match each(0..5) {
    0 => message.from = (message.from + 1) % 3
    1 => message.to = (message.to + 1) % 3
    2 => message.body = :say("other")
    3 => message.sent_by += 1
    else => message.is_duplicate = not message.is_duplicate
  }

  expect faultsim.replay(trace, handle, recover, nobody_rings) fails Diverged { event: sent_by }
}

test "a replay names an event that differs in its time or its kind" {
  var trace = failure()
  position = each(0..trace.events.size)
  edit event = trace.events[position]
  if each(false, true) { event.at += 1us } else { event.kind = :already_up(0) }
  expect faultsim.replay(trace, handle, recover, nobody_rings) fails Diverged { event: position }
}

test "a replay names the event that runs out of numbers, even if any number would have done" {
  trace = faultsim.run(busy(), () => 0, handle, recover, _ => none).trace
  expect faultsim.replay(trace, handle, recover, _ => none).trace == trace

  cut_short = faultsim.Trace { ..trace, draws: [] }
  expect faultsim.replay(cut_short, handle, recover, _ => none) fails Diverged { event: 0 }
}
