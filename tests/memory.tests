// A run's memory goes on its trace and on what's still to happen.

import faultsim { Context, Drift, Setup }
import tasks
import ./puppets { Disk, Order, Reaction, State, recover, setup }

// Node 0 sets 200 timers for an hour away, and then nothing is left to happen before the limit.
fn waiting_node() -> Setup<Disk> {
  Setup { ..setup([List.filled_by(200, n => Order.set("{n}", 1h))]), time_limit: 1m }
}

// On any message, a node follows its whole script again.
fn handle(context: Context, take state: State, input: faultsim.Input<Order, Text>) -> Reaction {
  var reaction = recover(context, state.durable)
  if input is :message(_, :say("cancel first")) {
    cancels = List.filled_by(200, n => faultsim.TimerChange<Text>.cancel("{n}"))
    reaction.timers = cancels + reaction.timers
  }

  reaction
}

// The test fails if the run takes more than 4 MB, which is several times what its trace needs.
fn passes_in_little_memory(system: Setup<Disk>) -> Bool {
  tasks.isolated(limits: tasks.Limits { memory: 4 << 20 }, () => {
    faultsim.run(system, () => 0, handle, recover, _ => none).passed()
  })
}

test "a clock whose drift keeps changing doesn't fill the memory with its node's timers" {
  var system = waiting_node()
  for n in 1..=2000 { system.plan(n * 1ms, :drift_clock(0, Drift(n))) }
  expect passes_in_little_memory(system)
}

// The ways to call off a timer.
type Way = replace | cancel | crash | drift

test "a timer that was called off takes no memory, however that was done" (
  first: Way,
  others: List<Way>,
) {
  ways = [first] + others
  var system = waiting_node(), script = List<Order>()
  system.queue.service_time = faultsim.Delay.exactly(1ms)
  for n in 0..1000 {
    at = 20ms + n * 1ms
    match ways[n % ways.size] {
      :replace => script.push(:send(0, :say("replace")))
      :cancel => script.push(:send(0, :say("cancel first")))
      :crash => {
        system.plan(2s + at, :crash(0))
        system.plan(2s + at, :restart(0))
      }
      :drift => system.plan(at, :drift_clock(0, Drift(n)))
    }
  }

  system.nodes.push(Disk { script })
  expect passes_in_little_memory(system)
}
