import faultsim { Setup }
import ./puppets { Disk, Order, World, diary, handle, play, recover, setup }

// Node 0 sends an order that comes back to it by way of node 1.
fn round_trip() -> Setup<Disk> { setup([[:send(1, :send(0, :say("back")))], []]) }

test "a message takes the network's latency to arrive" {
  report = play(round_trip())
  expect diary(report, 0) == ["back at 20ms"]
  expect report.trace.outcome == :idle and report.passed()
}

test "a message names its sender and the event that sent it" {
  trace = play(round_trip()).trace
  expect trace.messages.map(message => (message.from, message.to)) == [(0, 1), (1, 0)]
  expect trace.messages.map(message => trace.events[message.sent_by].kind)
    == [:started(0), :handled(0)]
}

test "simultaneous messages are handled in the order that they were sent" {
  report = play(setup([[:send(2, :say("a")), :send(2, :say("b"))], [:send(2, :say("c"))], []]))
  expect diary(report, 2) == ["a at 10ms", "b at 10ms", "c at 10ms"]
}

test "the invariants are checked once after each event" {
  var seen = List<faultsim.Event<Text>>()
  report = faultsim.run(round_trip(), () => 0, handle, recover, world => {
    seen.push(world.event)
    none
  })

  expect seen == report.trace.events and not seen.is_empty()
}

test "the first violation stops the run, whichever event it follows" {
  events = play(round_trip()).trace.events
  last = each(0..events.size)
  var checks = 0
  report = faultsim.run(round_trip(), () => 0, handle, recover, _ => {
    checks += 1
    if checks > last { "broken at {checks}" } else { none }
  })

  expect report.trace.outcome == :violated("broken at {last + 1}") and not report.passed()
  expect report.trace.events == events[..last + 1]
}

test "an invariant sees the state that the event left" {
  report = faultsim.run(round_trip(), () => 0, handle, recover, world => {
    if world.nodes[1].volatile == 1 { "at {world.now}, {world.messages.size} sent" } else { none }
  })

  expect report.trace.outcome == :violated("at 10ms, 2 sent")
}

test "an event at the time limit doesn't happen" {
  report = play(Setup { ..round_trip(), time_limit: 20ms })
  expect report.trace.outcome == :time_limit and report.passed() and diary(report, 0).is_empty()
  expect play(Setup { ..round_trip(), time_limit: 20ms + 1us }).trace.outcome == :idle
}

test "a run that's cut short by its event limit hasn't passed" {
  needed = play(round_trip()).trace.events.size
  report = play(Setup { ..round_trip(), event_limit: needed - 1 })
  expect report.trace.outcome == :event_limit and not report.passed()
  expect report.trace.events.size == needed - 1
  expect play(Setup { ..round_trip(), event_limit: needed }).passed()
}

test "a message to a node that doesn't exist stops the run" {
  to = each(-1, 2)
  report = play(setup([[:send(1, :send(to, :say("hello")))], []]))
  expect report.trace.outcome == :unknown_recipient(1, to) and not report.passed()
}

test "a reaction with unknown recipients names the first, and sends nothing" {
  report = play(setup([[:send(0, :say("a")), :send(7, :say("b")), :send(8, :say("c"))]]))
  expect report.trace.outcome == :unknown_recipient(0, 7) and report.trace.messages.is_empty()
}

test "a violation is the outcome even if the same event sent to an unknown node" {
  report = faultsim.run(setup([[:send(7, :say("a"))]]), () => 0, handle, recover, _ => "broken")
  expect report.trace.outcome == :violated("broken")
}

test "by default a run has a million events, and a queue holds a thousand messages" {
  system = Setup<Int> { nodes: [], time_limit: 1s }
  expect system.event_limit == 1_000_000 and system.queue.capacity == 1000
}

test "a run with no nodes is idle" { expect play(setup([])).trace.outcome == :idle }
