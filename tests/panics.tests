import bytes
import faultsim { Context, Diverged, Event, Setup }
import sim
import tasks
import ./saving { read_back }

type State = faultsim.State<Int, Int>
type Input = faultsim.Input<Int, Int>
type Reaction = faultsim.Reaction<Int, Int, Int, Int>
type Report = faultsim.Report<Int, Int, Int, Int>

fn lone_node() -> Setup<Int> { Setup { nodes: [0], time_limit: 10s } }

fn start_ticking(_context: Context, take count: Int) -> Reaction {
  var next = Reaction { state: State { durable: count, volatile: 0 } }
  next.set_timer(0, 1s)
  next
}

// Counts the firings in both parts of the state, and then panics if that's the fatal one.
fn tick(take state: State, fatal: Int) -> Reaction {
  var next = Reaction { state }
  next.state.durable += 1
  next.state.volatile += 1
  next.set_timer(0, 1s)
  if next.state.durable == fatal { panic("a handler's bug") }
  next
}

fn panic_on_third(_context: Context, take state: State, _input: Input) -> Reaction {
  tick(state, 3)
}

fn never_panic(_context: Context, take state: State, _input: Input) -> Reaction { tick(state, -1) }

fn third_tick() -> Report {
  faultsim.run_catching(lone_node(), () => 0, panic_on_third, start_ticking, _ => none)
}

test "a panic in handle fails just that run, and the node keeps its state" {
  sim.allow_panics(2)
  for seed in 0..2 {
    var seen = List<Int>()
    report = faultsim.run_catching(
      lone_node(),
      () => u64(seed),
      panic_on_third,
      start_ticking,
      world => {
        seen.push(world.nodes[0].durable)
        none
      },
    )

    expect report.trace.events.size == 4 and seen == [0, 1, 2, 2]
    expect report.trace.events[3] == Event<Int> { at: 3s, kind: :fired(0, 0) }
    expect report.trace.outcome == :panicked(0) and not report.passed()
    expect report.nodes[0].durable == 2 and report.nodes[0].volatile == 2
    expect report.trace.timeline(last: 0) == "failed: node 0 panicked"
  }
}

// This one saves with `bytes.encode`, as README.md says to.
test "a panic that was saved replays, and diverges once the handler is mended" {
  sim.allow_panics(2)
  trace = third_tick().trace
  saved = read_back<faultsim.Trace<Int, Int, Int>>(bytes.encode(trace))
  expect faultsim.replay_catching(saved, panic_on_third, start_ticking, _ => none).trace == trace
  expect faultsim.replay_catching(saved, never_panic, start_ticking, _ => none) fails Diverged {
    event: 4,
  }

  expect faultsim.replay(saved, never_panic, start_ticking, _ => none) fails Diverged { event: 4 }
}

test "a replay diverges if a handler panics where it didn't" {
  sim.allow_panics(1)
  trace = faultsim.run(lone_node(), () => 0, never_panic, start_ticking, _ => none).trace
  expect faultsim.replay_catching(trace, panic_on_third, start_ticking, _ => none) fails Diverged {
    event: 4,
  }
}

fn start_once(_context: Context, take count: Int) -> Reaction {
  next = Reaction { state: State { durable: count + 1, volatile: 0 } }
  if count == 1 { panic("a bug in recovery") }
  next
}

test "a panic in recover leaves its node down" {
  sim.allow_panics(1)
  var setup = lone_node()
  outage = faultsim.Episode { trouble: :crash(0), length: 1s }
  (first, last) = each(
    (faultsim.Fault.crash(0), faultsim.Fault.restart(0)),
    (faultsim.Fault.begin(outage), faultsim.Fault.end(outage)),
  )
  setup.plan(1s, first)
  setup.plan(2s, last)
  report = faultsim.run_catching(setup, () => 0, never_panic, start_once, _ => none)
  expect report.trace.events.map(event => event.at) == [0s, 1s, 2s]
  expect report.trace.outcome == :panicked(0)
  expect not report.nodes[0].is_up() and report.nodes[0].durable == 1
}

test "a violation after the event that panicked is the outcome" {
  sim.allow_panics(1)
  report = faultsim.run_catching(lone_node(), () => 0, panic_on_third, start_ticking, world => {
    if world.now == 3s { "too late" } else { none }
  })

  expect report.trace.outcome == :violated("too late") and report.nodes[0].durable == 2
}

test "a panic in check or in the random numbers isn't caught" {
  sim.allow_panics(1)
  is_in_check = each(false, true)
  expect tasks.isolated(() => {
    faultsim
      .run_catching(
        lone_node(),
        () => if is_in_check { 0 } else { panic("a supply's bug") },
        never_panic,
        (context, count) => {
          var next = start_ticking(context, count)
          next.send(0, 0)
          next
        },
        _ => if is_in_check { panic("a check's bug") } else { none },
      )
      .passed()
  }) fails tasks.StopReport { reason: :panic, .. }
}

test "a handler that's stopped by a limit on memory hasn't panicked" {
  sim.allow_panics(2)
  expect tasks.isolated(limits: tasks.Limits { memory: 4 << 20 }, () => {
    faultsim
      .run_catching(
        lone_node(),
        () => 0,
        (_, state, _) => {
          Reaction {
            state,
            messages: List.filled(10_000_000, faultsim.Outgoing<Int> { to: 0, body: 0 }),
          }
        },
        start_ticking,
        _ => none,
      )
      .passed()
  }) fails tasks.StopReport { reason: :memory, .. }
}
