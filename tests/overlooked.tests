// Node 0 sends one message when it starts, and node 1 reads a part of it that `==` overlooks.

import bytes { Bytes }
import faultsim { Context, Diverged, Input, Setup }
import random
import ./saving { saved_and_read }

type State = faultsim.State<Int, Int>
type Reaction<M: Owned> = faultsim.Reaction<Int, Int, M, Int>
type World<M: Owned> = faultsim.World<Int, Int, M, Int>
type Trace<M: Owned> = faultsim.Trace<Int, M, Int>
type Report<M: Owned> = faultsim.Report<Int, Int, M, Int>
type Handle<M: Owned> = pure fn(Context, take State, Input<M, Int>) -> Reaction<M> uses nothing
type Check<M: Owned> = fn(World<M>) -> Text?

fn send<M: Owned + Copy>(context: Context, body: M) -> Reaction<M> {
  var next = Reaction<M> { state: State { durable: 0, volatile: 0 } }
  if context.id == 0 { next.send(1, body) }
  next
}

fn run<M: Owned + Copy>(body: M, handle: Handle<M>, check: Check<M>) -> Trace<M> {
  var rng = random.new(1)
  setup = Setup<Int> { nodes: [0, 0], time_limit: 10s }
  faultsim.run(setup, () => rng.next(), handle, (context, _) => send(context, body), check).trace
}

// In these two, node 0 sends `body`, whatever it sent in the trace.
fn replay<M: Owned + Copy + Equal + Shown>(
  trace: Trace<M>,
  body: M,
  handle: Handle<M>,
  check: Check<M>,
  is_catching: Bool,
) -> Report<M> {
  if is_catching {
    faultsim.replay_catching(trace, handle, (context, _) => send(context, body), check)
  } else {
    faultsim.replay(trace, handle, (context, _) => send(context, body), check)
  }
}

fn shrink<M: Owned + Copy + Equal + Shown>(
  trace: Trace<M>,
  body: M,
  handle: Handle<M>,
  check: Check<M>,
  is_catching: Bool,
) -> Report<M> {
  shrunk = if is_catching {
    faultsim.shrink_catching(
      trace,
      handle,
      (context, _) => send(context, body),
      (world, edit _) => check(world),
      0,
      1000,
    )
  } else {
    faultsim.shrink(
      trace,
      handle,
      (context, _) => send(context, body),
      (world, edit _) => check(world),
      0,
      1000,
    )
  }

  shrunk.report
}

fn time_first(
  _context: Context,
  take state: State,
  input: Input<Set<Int>, Int>,
) -> Reaction<Set<Int>> {
  var next = Reaction<Set<Int>> { state }
  if input is :message(_, members) { next.set_timer(members.keys()[0], 1s) }
  next
}

fn two_never_fires(world: World<Set<Int>>) -> Text? {
  if world.event.kind is :fired(_, 2) { "2 fired" } else { none }
}

test "a mended order of a set diverges at the event that it changes" {
  is_catching = each(false, true)
  trace = run(Set.of([2, 1]), time_first, two_never_fires)
  expect trace.outcome == :violated("2 fired") and trace.events.size == 5

  mended = Set.of([1, 2])
  expect run(mended, time_first, two_never_fires).outcome.passed()
  expect replay(trace, mended, time_first, two_never_fires, is_catching) fails Diverged { event: 4 }
  expect shrink(trace, mended, time_first, two_never_fires, is_catching) fails Diverged { event: 4 }
}

fn keep_first(
  _context: Context,
  take state: State,
  input: Input<Set<Int>, Int>,
) -> Reaction<Set<Int>> {
  var next = Reaction<Set<Int>> { state }
  if input is :message(_, members) { next.state.durable = members.keys()[0] }
  next
}

fn two_is_never_kept(world: World<Set<Int>>) -> Text? {
  if world.nodes[1].durable == 2 { "2 was kept" } else { none }
}

test "a mended order of a set diverges at the ending, if that's all that it changes" {
  is_catching = each(false, true)
  trace = run(Set.of([2, 1]), keep_first, two_is_never_kept)
  expect trace.outcome == :violated("2 was kept") and trace.events.size == 4

  mended = Set.of([1, 2])
  expect run(mended, keep_first, two_is_never_kept).outcome.passed()
  expect replay(trace, mended, keep_first, two_is_never_kept, is_catching) fails Diverged {
    event: 4,
  }

  expect shrink(trace, mended, keep_first, two_is_never_kept, is_catching) fails Diverged {
    event: 4,
  }
}

fn keep_sign(_context: Context, take state: State, input: Input<F64, Int>) -> Reaction<F64> {
  var next = Reaction<F64> { state }
  if input is :message(_, number) {
    next.state.durable = if number.bits() >> 63 == 0 { 1 } else { -1 }
  }

  next
}

test "a zero whose sign has changed doesn't diverge, and the check and the report see what it did" {
  trace = run(0.0, keep_sign, _ => none)
  expect trace.outcome.passed() and trace.events.size == 4

  var seen = List<Int>()
  again = replay(trace, -0.0, keep_sign, world => {
    seen.push(world.nodes[1].durable)
    none
  }, each(false, true))

  expect seen == [0, 0, 0, -1] and again.nodes[1].durable == -1
}

type Request { id: Int, wait: Duration = 0s }

Request is Bytes { skip wait }

Request is Shown {
  fn text(self) -> Text { "request {@id}" }
}

Request is Equal {
  fn equals(self, other: Self) -> Bool { @id == other.id }
}

fn wait(_context: Context, take state: State, input: Input<Request, Int>) -> Reaction<Request> {
  var next = Reaction<Request> { state }
  if input is :message(_, request) { next.set_timer(0, request.wait) }
  next
}

fn nothing_fires(world: World<Request>) -> Text? {
  if world.event.kind is :fired(_, _) { "it fired" } else { none }
}

test "a saved trace replays and shrinks, though saving left out a field that's read" {
  is_catching = each(false, true)
  request = Request { id: 1, wait: 7ms }
  trace = run(request, wait, nothing_fires)
  expect trace.outcome == :violated("it fired") and trace.events.size == 5

  saved = saved_and_read(trace)
  expect saved.messages[0].body.wait == 0s

  again = replay(saved, request, wait, nothing_fires, is_catching).trace
  expect again.events == trace.events and again.outcome == trace.outcome

  small = shrink(saved, request, wait, nothing_fires, is_catching).trace
  expect small.outcome == trace.outcome and small.events[4].at == small.events[3].at + 7ms
}
