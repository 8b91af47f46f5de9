import faultsim { Delay, QueuePolicy, Setup, UnknownNode }
import ./puppets { diary, play, setup, with_faults }

test "a crash keeps the durable state and erases the rest" {
  system = setup([[], [:send(0, :say("saved"))]])
  expect play(system).nodes[0].volatile == 1

  down = play(with_faults(system, [(1s, :crash(0))]))
  expect down.nodes[0].volatile is none and diary(down, 0) == ["saved at 10ms"]

  back = play(with_faults(system, [(1s, :crash(0)), (2s, :restart(0))]))
  expect back.nodes[0].volatile == 0 and diary(back, 0) == ["saved at 10ms"]
}

test "a timer doesn't outlive a crash, even if its name is used again" {
  report = play(with_faults(setup([[:set("a", 1s)]]), [(1ms, :crash(0)), (2ms, :restart(0))]))
  expect diary(report, 0) == ["a at 1.002s"]
}

test "a crash empties the queue, and a later message waits its full time" {
  system = Setup {
    ..setup([[], [:send(0, :say("early")), :send(1, :send(0, :say("late")))]]),
    queues: Map.of_pairs([(0, QueuePolicy { service_time: Delay.exactly(50ms) })]),
  }

  report = play(with_faults(system, [(11ms, :crash(0)), (12ms, :restart(0))]))
  expect report.trace.events.any(event => event.kind == :crashed(0, [0]))
  expect diary(report, 0) == ["late at 70ms"]
}

test "a message is dropped if it finds its node down" {
  report =
    play(with_faults(setup([[], [:send(0, :say("a"))]]), [(10ms, :crash(0)), (1s, :restart(0))]))
  expect report.trace.events.any(event => event.kind == :dropped(0, :node_down))
  expect diary(report, 0).is_empty()
}

test "a message in flight outlives a crash at either end" {
  system = setup([[], [:send(0, :say("a"))]])
  report = play(with_faults(system, [(1ms, :crash(0)), (1ms, :crash(1)), (10ms, :restart(0))]))
  expect diary(report, 0) == ["a at 10ms"]
}

test "a node that's crashed at time 0 starts only when it's restarted" {
  report = play(with_faults(setup([[:say("up")]]), [(1s, :restart(0)), (0s, :crash(0))]))
  expect diary(report, 0) == ["up at 1s"]
}

test "restarting a node that's up does nothing" {
  report = play(with_faults(setup([[:say("up")]]), [(0s, :restart(0)), (1s, :restart(0))]))
  expect report.trace.events.map(event => event.kind) == [:started(0), :already_up(0)]
}

test "a node counts its own crashes, even one while it's down" {
  report = play(with_faults(setup([[], []]), [(1s, :crash(0)), (2s, :crash(0)), (3s, :restart(0))]))
  expect report.nodes.map(node => node.crash_count) == [2, 0]
}
