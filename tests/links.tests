import faultsim { Delay, Link, Setup }
import ./puppets { Disk, Order, Report, diary, play, setup, steady_link, with_faults }

// Node 0 sends node 1 this many messages at once.
fn stream(count: Size, link: Link) -> Setup<Disk> {
  Setup { ..setup([List.filled(count, Order.send(1, :say("a"))), []]), link }
}

fn handled(report: Report) -> List<Int> {
  report.trace.events.filter_map(event => if event.kind is :handled(message) {
    message
  } else {
    none
  })
}

test "a lossy link loses its share of messages, and the trace has each loss" {
  report = play(stream(1000, Link { loss: 0.3 }))
  lost = report.trace.events.count(event => event.kind is :dropped(_, :lost))
  expect 260 < lost < 340 and handled(report).size == 1000 - lost
}

test "a duplicate is a message of its own" {
  report = play(stream(1, Link { ..steady_link, duplication: 1.0 }))
  expect diary(report, 1) == ["a at 10ms", "a at 10ms"]
  expect report.trace.messages.map(message => message.is_duplicate) == [false, true]
}

test "a stall is added to the latency" {
  link = Link { ..steady_link, stall: 1.0, stall_time: Delay.exactly(2s) }
  expect diary(play(stream(1, link)), 1) == ["a at 2.01s"]
}

test "messages overtake each other unless the link keeps them in order" (seed: Int) {
  keeps_order = each(false, true)
  order = handled(play(stream(40, Link { stall: 0.2, loss: 0.1, keeps_order }), seed))
  expect order.is_sorted() == keeps_order
}

test "a link can be changed in one direction" {
  system = setup([[:send(1, :say("there"))], [:send(0, :say("back"))]])
  report = play(with_faults(system, [(0s, :set_link(0, 1, Link { latency: Delay.exactly(1s) }))]))
  expect diary(report, 1) == ["there at 1s"] and diary(report, 0) == ["back at 10ms"]
}

test "changing every link undoes earlier changes, and leaves messages in flight alone" {
  report = play(with_faults(setup([[:send(1, :send(0, :say("back")))], []]), [
    (0s, :set_link(1, 0, Link { loss: 1.0 })),
    (5ms, :set_every_link(Link { latency: Delay.exactly(1ms) })),
  ]))

  expect diary(report, 0) == ["back at 11ms"]
}

fn ordered(latency: Duration) -> Link {
  Link { latency: Delay.exactly(latency), keeps_order: true }
}

// Node 0 sends node 2 a message over the `first` link. At 10ms every link becomes an ordered one
// that takes 1ms, and node `from` sends node `to` another.
fn one_behind(first: Link, from: Int, to: Int) -> Report {
  var system = setup([[:send(2, :say("first"))], [], []])
  system.nodes[from].script.push(:send(from, :send(to, :say("second"))))
  play(with_faults(system, [(0s, :set_link(0, 2, first)), (10ms, :set_every_link(ordered(1ms)))]))
}

test "an ordered link holds a message just until the one ahead of it arrives" {
  (latency, due) = each((1s, 1s), (11001us, 11001us), (11ms, 11ms), (10999us, 11ms))
  expect diary(one_behind(ordered(latency), 0, 2), 2) == ["first at {latency}", "second at {due}"]
}

test "a slow message on an ordered link holds up no other sender or recipient" {
  (from, to) = each((1, 2), (0, 1), (2, 0))
  expect diary(one_behind(ordered(1s), from, to), to).first() == "second at 11ms"
}

test "an ordered link doesn't wait for a message that's lost" {
  expect diary(one_behind(Link { ..ordered(1s), loss: 1.0 }, 0, 2), 2) == ["second at 11ms"]
}

test "an ordered link doesn't wait for a message that was sent before it kept order" {
  report = one_behind(Link { ..ordered(1s), keeps_order: false }, 0, 2)
  expect diary(report, 2) == ["second at 11ms", "first at 1s"]
}
