// Shrinks failures of nodes that keep busy with waits whose ranges start at 0s.

import faultsim { Delay, Link, Setup }
import random
import ./plans { episode, plain }
import ./sleepers {
  Check, Disk, Trace, any_violation, handle, one_outage, recover, run, started_twice,
  thrice_or_late, two_outages,
}

// The result, and the most events that any of the runs had. One that runs away fails the test.
data Measured { trace: Trace, longest_try: Int }

fn measure_shrinking(
  trace: Trace,
  check: Check,
  slack: Duration?,
  max_tries: Size = 1000,
) -> Measured {
  var longest_try = 0
  shrunk = faultsim.shrink(trace, handle, recover, (world, edit count) => {
    count += 1
    longest_try = max(longest_try, count)
    expect count < 10_000
    check(world)
  }, 0, max_tries, any_violation, slack)

  Measured { trace: shrunk.report.trace, longest_try }
}

test "a repeating timer from 0s doesn't stop time in a try" {
  trace = run(one_outage(Disk { tick: Delay.between(0s, 10ms) }), started_twice)
  expect trace.events.size == 403

  shrunk = measure_shrinking(trace, started_twice, 1s)
  expect shrunk.longest_try < 1000 and shrunk.trace.setup.faults.size == 2
}

test "a latency from 0s doesn't stop time in a try" {
  link = Link { latency: Delay.between(0s, 10ms) }
  trace = run(Setup { ..one_outage(Disk { echoes: true }), link }, started_twice)
  expect trace.events.size == 801

  shrunk = measure_shrinking(trace, started_twice, none)
  expect shrunk.longest_try < 5000 and shrunk.trace.setup.faults.size == 2
}

test "a repeating timer from 0s doesn't hide a simpler run that fails later" {
  var setup = two_outages()
  setup.nodes[2].tick = Delay.between(0s, 1s)
  trace = run(setup, thrice_or_late)
  expect trace.events.size == 14

  small = measure_shrinking(trace, thrice_or_late, 4s).trace
  expect small.setup.faults == [] and small.outcome == :violated("late")
}

// The waits that can be all that lets time pass.
type Wait = timer | latency | stall | service_time

// Node 0 keeps busy, and only waits in one way.
fn busy_with(wait: Wait, delay: Delay) -> Setup<Disk> {
  first = if wait is :timer { Disk { tick: delay } } else { Disk { echoes: true } }
  var setup = Setup { ..one_outage(first), link: Link { latency: Delay.exactly(0s) } }
  match wait {
    :timer => {}
    :latency => setup.link.latency = delay
    :stall => setup.link = Link { ..setup.link, stall: 1.0, stall_time: delay }
    :service_time => setup.queue.service_time = delay
  }

  setup
}

test "any wait from 0s shrinks as far as one from 1us, in tries about as long" (seed: Int) {
  var rng = random.new(seed)
  (wait, longest) = (each(Wait.all), rng.between(100, 1000) * 1ms)
  drift = faultsim.Drift(rng.between(-500_000, 500_000))
  needless = [faultsim.Trouble.crash(0), :crash(2), :drift_clock(0, drift)].flat_map(trouble => {
    at = rng.below(3000) * 1ms
    if rng.chance(0.5) { episode(trouble, at, at + rng.below(500) * 1ms) } else { [] }
  })

  [zero, tiny] = [0s, 1us].map(shortest => {
    var setup = busy_with(wait, Delay.between(shortest, longest))
    setup.faults += needless
    measure_shrinking(run(setup, started_twice, seed), started_twice, 1s, 200)
  }) else {
    panic("there are two results")
  }

  expect zero.trace.setup.faults.size == 2 and tiny.trace.setup.faults.size == 2
  expect zero.trace.events.size <= 2 * tiny.trace.events.size
  expect zero.longest_try <= 3 * tiny.longest_try
}

test "a try whose handlers leave time no way to pass still goes on to the event limit" {
  // The cut drops node 0's first message, so it only gets busy in a try without that.
  stuck = Setup { ..busy_with(:latency, Delay.exactly(0s)), event_limit: 500 }
  setup = Setup { ..stuck, faults: stuck.faults + plain([(0s, :cut(0, 0))]) }
  shrunk = measure_shrinking(run(setup, started_twice), started_twice, 1s)
  expect shrunk.longest_try == 500 and shrunk.trace.setup.faults.size == 3
}
