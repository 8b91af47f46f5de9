// Shrinks failures whose plans put an end to a bad link or a drift.

import faultsim { Delay, Link, PlannedFault, Setup }
import random { Rng }
import ./plan_model { hazards }
import ./plans { episode, plain }
import ./sleepers { Disk, World, run, shrink, system }

// Node 0 sends to node 1 at 3s, and its alarm goes off at 5s.
fn greeting(faults: [PlannedFault], link: Link = Link {}) -> Setup<Disk> {
  Setup { ..system(faults, Disk { greeting: 3s, alarm: 5s }), link }
}

// The plan without its times, which may have moved.
fn kinds(plan: [PlannedFault]) -> List<faultsim.Fault> { plan.map(planned => planned.fault) }

fn unheard(world: World) -> Text? {
  if world.event.kind == :fired(0, :alarm) and not world.nodes[1].durable.has_heard {
    "unheard"
  } else {
    none
  }
}

test "a setting that mends the setup's link stays, so the crash is still to blame" {
  bad = each(Link { loss: 1.0 }, Link { latency: Delay.exactly(3s) })
  mend = plain([(1s, :set_every_link(Link {}))])
  expect run(greeting(mend, bad), unheard).outcome.passed()

  faults = mend + episode(:crash(1), 2500ms, 3500ms)
  trace = run(greeting(faults, bad), unheard)
  expect trace.events.size == 9

  small = shrink(trace, unheard).report.trace
  expect kinds(small.setup.faults) == kinds(faults)
  expect small.events.any(event => event.kind == :dropped(0, :node_down))
}

fn started_again(world: World) -> Text? {
  if world.event.kind == :started(1) and world.nodes[1].crash_count > 0 { "again" } else { none }
}

test "a setting that's worse than the setup's link can go" {
  outage = episode(:crash(1), 1s, 2s)
  lossy = plain([(500ms, :set_every_link(Link { loss: 0.3 }))])
  trace = run(greeting(outage + lossy), started_again)
  expect kinds(shrink(trace, started_again).report.trace.setup.faults) == kinds(outage)
}

fn any_delay(edit rng: Rng) -> Delay {
  longest = rng.between(1, 3)
  Delay.between(rng.between(0, longest) * 1us, longest * 1us)
}

fn any_link(edit rng: Rng) -> Link {
  chances = List.filled_by(3, _ => [0.0, 0.5, 1.0][rng.below(3)])
  Link {
    latency: any_delay(edit rng),
    loss: chances[0],
    duplication: chances[1],
    stall: chances[2],
    stall_time: any_delay(edit rng),
    keeps_order: rng.chance(0.5),
  }
}

test "a needless setting stays just if the setup's link could do something worse" (seed: Int) {
  var rng = random.new(seed)
  for _ in 0..20 {
    (setup_link, setting) = (any_link(edit rng), any_link(edit rng))
    fault: faultsim.Fault = if rng.chance(0.5) {
      :set_every_link(setting)
    } else {
      :set_link(0, 1, setting)
    }

    faults = episode(:crash(1), 1s, 2s) + plain([(500ms, fault)])
    trace = run(greeting(faults, setup_link), started_again)
    expect kinds(shrink(trace, started_again).report.trace.setup.faults).has(fault)
      == not hazards(setting).has_all(hazards(setup_link))
  }
}

fn far_ahead(world: World) -> Text? {
  if world.nodes[1].clock(world.now) > world.now + 1s { "ahead" } else { none }
}

test "an episode's drift isn't let past the plain drift that stopped it, so the jump is to blame" {
  fast = episode(:drift_clock(1, 500_000), 1s, 9s)
  stopped = fast[..each(1, 2)] + plain([(2s, :drift_clock(1, 0))])
  expect run(greeting(stopped), far_ahead).outcome.passed()

  trace = run(greeting(stopped + plain([(4s, :jump_clock(1, 2s))])), far_ahead)
  expect kinds(shrink(trace, far_ahead).report.trace.setup.faults) == [:jump_clock(1, 2s)]
}

// Over each second, how much node 1's clock gains in a real run of the plan.
fn gains(faults: [PlannedFault]) -> List<Duration> {
  var leads = List<Duration>()
  ticks = List.filled_by(10, n => PlannedFault { at: n * 1s, fault: :heal })
  _ = run(greeting(ticks + faults), world => {
    if world.event.kind is :fault(fault) and fault is :heal {
      leads.push(world.nodes[1].clock(world.now) - world.now)
    }

    none
  })

  List.filled_by(9, n => leads[n + 1] - leads[n])
}

// The failure needs the time of the crash, so that the plan can't move.
fn drifted_and_crashed(world: World) -> Text? {
  is_ahead = world.nodes[1].clock(world.now) > world.now
  if world.now == 9s and world.event.kind is :crashed(_, _) and is_ahead { "ahead" } else { none }
}

// An episode of no drift is left out, since it only hides another for a while.
test "a clock only runs fast in the shrunk plan when it did in mine" (seed: Int) {
  var rng = random.new(seed), faults = plain([(9s, :crash(2))])
  for _ in 0..rng.between(1, 6) {
    (at, drift) = (rng.below(8) * 1s, faultsim.Drift(rng.below(3) * 250_000))
    faults += if drift != 0 and rng.chance(0.7) {
      episode(:drift_clock(1, drift), at, at + rng.below(8) * 1s)[..rng.between(1, 2)]
    } else {
      plain([(at, :drift_clock(1, drift))])
    }
  }

  trace = run(greeting(faults), drifted_and_crashed)
  if trace.outcome.passed() { return }

  mine = gains(faults)
  for n, gain in gains(shrink(trace, drifted_and_crashed).report.trace.setup.faults) {
    expect gain == 0s or mine[n] > 0s
  }
}
