// A run's memory goes on its trace and on what's still to happen.

import faultsim { Setup }
import tasks
import ./puppets { Disk, Order, play, setup }

// Node 0 sets 200 timers for an hour away, and then nothing is left to happen before the limit.
fn waiting_node() -> Setup<Disk> {
  Setup { ..setup([List.filled_by(200, n => Order.set("{n}", 1h))]), time_limit: 1m }
}

// The test fails if the run takes more than 4 MB, which is several times what its trace needs.
fn passes_in_little_memory(system: Setup<Disk>) -> Bool {
  tasks.isolated(limits: tasks.Limits { memory: 4 << 20 }, () => play(system).passed())
}

test "a clock whose drift keeps changing doesn't fill the memory with its node's timers" {
  var system = waiting_node()
  for n in 1..=2000 { system.plan(n * 1ms, :drift_clock(0, faultsim.Drift(n))) }
  expect passes_in_little_memory(system)
}
