// Three nodes for the tests of shrinking. Each notes durably how often it has started and whether
// it has handled a message, and otherwise does nothing unless its disk says so.

import bytes { Bytes }
import faultsim { Context, Delay, Outcome, PlannedFault, Setup }
import random
import ./plans { episode }

pub data Disk {
  // How long after each start the node's alarm goes off.
  alarm: Duration? = none,
  // How often a timer of the node fires, again and again.
  tick: Delay? = none,
  // How long after each start it sends node 1 a message.
  greeting: Duration? = none,
  // Whether it sends itself a message as it starts, and another whenever it handles one.
  echoes: Bool = false,
  starts: Int = 0,
  has_heard: Bool = false,
}

pub type Timer = alarm | tick | greeting

pub Disk is Bytes
pub Timer is Bytes

pub type State = faultsim.State<Disk, Int>
pub type Input = faultsim.Input<Int, Timer>
pub type Reaction = faultsim.Reaction<Disk, Int, Int, Timer>
pub type World = faultsim.World<Disk, Int, Int, Timer>
pub type Trace = faultsim.Trace<Disk, Int, Timer>
pub type Shrunk = faultsim.Shrunk<Disk, Int, Int, Timer>
pub type Check = fn(World) -> Text?

pub fn recover(context: Context, take disk: Disk) -> Reaction {
  var next = Reaction { state: State { durable: disk, volatile: 0 } }
  next.state.durable.starts += 1
  if disk.alarm is some(wait) { next.set_timer(:alarm, wait) }
  if disk.tick is some(delay) { next.timers.push(:set(:tick, delay)) }
  if disk.greeting is some(wait) { next.set_timer(:greeting, wait) }
  if disk.echoes { next.send(context.id, 0) }
  next
}

pub fn handle(context: Context, take state: State, input: Input) -> Reaction {
  var next = Reaction { state }
  match input {
    :timer(:alarm) => {}
    :timer(:tick) => if state.durable.tick is some(delay) { next.timers.push(:set(:tick, delay)) }
    :timer(:greeting) => next.send(1, 0)
    :message(_, _) => {
      next.state.durable.has_heard = true
      if state.durable.echoes { next.send(context.id, 0) }
    }
  }

  next
}

// Stands in for `handle`, to show whether it's called.
pub fn panic_if_called(_context: Context, take _state: State, _input: Input) -> Reaction {
  panic("a handler's bug")
}

pub fn ticking(period: Duration) -> Disk { Disk { tick: Delay.exactly(period) } }

// `first` is node 0's disk.
pub fn system(take faults: List<PlannedFault>, first: Disk = Disk {}) -> Setup<Disk> {
  Setup { nodes: [first, Disk {}, Disk {}], time_limit: 10s, faults }
}

// In these three, it's node 1 that crashes.
pub fn one_outage(first: Disk = Disk {}) -> Setup<Disk> {
  system(episode(:crash(1), 1s, 2s), first)
}

pub fn two_outages() -> Setup<Disk> {
  system(episode(:crash(1), 1s, 2s) + episode(:crash(1), 3s, 4s), Disk { alarm: 8s })
}

pub fn late_outage() -> Setup<Disk> { system(episode(:crash(1), 8s, 8050ms), ticking(100ms)) }

pub fn started_twice(world: World) -> Text? {
  if world.nodes[1].durable.starts == 2 { "twice" } else { none }
}

// The same check, for which the history does the counting.
pub fn count_starts(world: World, edit starts: Int) -> Text? {
  if world.event.kind == :started(1) { starts += 1 }
  if starts == 2 { "twice" } else { none }
}

pub fn thrice_or_late(world: World) -> Text? {
  if world.nodes[1].durable.starts == 3 { return "thrice" }
  if world.event.kind is :fired(_, :alarm) { "late" } else { none }
}

pub fn any_violation(found: Outcome, _original: Outcome) -> Bool { found is :violated(_) }

pub fn run(setup: Setup<Disk>, check: Check, seed: Int = 1) -> Trace {
  var rng = random.new(seed)
  faultsim.run(setup, () => rng.next(), handle, recover, check).trace
}

pub fn shrink(
  trace: Trace,
  check: Check,
  max_tries: Size = 1000,
  slack: Duration? = none,
  counts: pure fn(Outcome, Outcome) -> Bool uses nothing = faultsim.is_same_outcome,
) -> Shrunk {
  faultsim.shrink(
    trace,
    handle,
    recover,
    (world, edit _) => check(world),
    0,
    max_tries,
    counts,
    slack,
  )
}

// The plan, with its first fault moved to 0s.
pub fn spacing(trace: Trace) -> List<PlannedFault> {
  faults = trace.setup.faults
  faults.map(planned => PlannedFault { ..planned, at: planned.at - faults[0].at })
}
