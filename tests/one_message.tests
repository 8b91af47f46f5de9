// Two nodes for the tests of how bodies are compared. Node 0 sends node 1 one message when it
// starts, and each test chooses its body and how it's handled.

import bytes { Bytes }
import faultsim { Context, Input, Setup }
import random

pub type State = faultsim.State<Int, Int>
pub type Reaction<M: Owned> = faultsim.Reaction<Int, Int, M, Int>
pub type World<M: Owned> = faultsim.World<Int, Int, M, Int>
pub type Trace<M: Owned> = faultsim.Trace<Int, M, Int>
pub type Report<M: Owned> = faultsim.Report<Int, Int, M, Int>
pub type Handle<M: Owned> = pure fn(Context, take State, Input<M, Int>) -> Reaction<M> uses nothing
pub type Check<M: Owned> = fn(World<M>) -> Text?

fn send<M: Owned + Copy>(context: Context, body: M) -> Reaction<M> {
  var next = Reaction<M> { state: State { durable: 0, volatile: 0 } }
  if context.id == 0 { next.send(1, body) }
  next
}

pub fn run<M: Owned + Copy>(body: M, handle: Handle<M>, check: Check<M>) -> Trace<M> {
  var rng = random.new(1)
  setup = Setup<Int> { nodes: [0, 0], time_limit: 10s }
  faultsim.run(setup, () => rng.next(), handle, (context, _) => send(context, body), check).trace
}

// In these two, node 0 sends `body`, whatever it sent in the trace.
pub fn replay<M: Owned + Copy + Equal + Shown>(
  trace: Trace<M>,
  body: M,
  handle: Handle<M>,
  check: Check<M>,
  is_catching: Bool = false,
  reuses_bodies: Bool = false,
) -> Report<M> {
  if is_catching {
    faultsim.replay_catching(
      trace,
      handle,
      (context, _) => send(context, body),
      check,
      reuses_bodies,
    )
  } else {
    faultsim.replay(trace, handle, (context, _) => send(context, body), check, reuses_bodies)
  }
}

pub fn shrink<M: Owned + Copy + Equal + Shown>(
  trace: Trace<M>,
  body: M,
  handle: Handle<M>,
  check: Check<M>,
  is_catching: Bool = false,
  reuses_bodies: Bool = false,
) -> Report<M> {
  shrunk = if is_catching {
    faultsim.shrink_catching(
      trace,
      handle,
      (context, _) => send(context, body),
      (world, edit _) => check(world),
      0,
      1000,
      reuses_bodies: reuses_bodies,
    )
  } else {
    faultsim.shrink(
      trace,
      handle,
      (context, _) => send(context, body),
      (world, edit _) => check(world),
      0,
      1000,
      reuses_bodies: reuses_bodies,
    )
  }

  shrunk.report
}

// Each of these handlers reads a part of the body that `==` overlooks.

pub fn keep_sign(_context: Context, take state: State, input: Input<F64, Int>) -> Reaction<F64> {
  var next = Reaction<F64> { state }
  if input is :message(_, number) {
    next.state.durable = if number.bits() >> 63 == 0 { 1 } else { -1 }
  }

  next
}

pub fn time_first(
  _context: Context,
  take state: State,
  input: Input<Set<Int>, Int>,
) -> Reaction<Set<Int>> {
  var next = Reaction<Set<Int>> { state }
  if input is :message(_, members) { next.set_timer(members.keys()[0], 1s) }
  next
}

pub fn two_never_fires(world: World<Set<Int>>) -> Text? {
  if world.event.kind is :fired(_, 2) { "2 fired" } else { none }
}

// Neither `==` nor saving keeps the wait.
pub type Request { id: Int, pub readonly wait: Duration = 0s }

pub fn Request.new(id: Int, wait: Duration) -> Request { Request { id, wait } }

pub Request is Bytes { skip wait }

pub Request is Shown {
  fn text(self) -> Text { "request {@id}" }
}

pub Request is Equal {
  fn equals(self, other: Self) -> Bool { @id == other.id }
}

pub fn wait(_context: Context, take state: State, input: Input<Request, Int>) -> Reaction<Request> {
  var next = Reaction<Request> { state }
  if input is :message(_, request) { next.set_timer(0, request.wait) }
  next
}

pub fn nothing_fires(world: World<Request>) -> Text? {
  if world.event.kind is :fired(_, _) { "it fired" } else { none }
}
