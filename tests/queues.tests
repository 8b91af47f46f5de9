import faultsim { Delay, QueuePolicy, Setup }
import ./puppets { Disk, Order, diary, play, setup }

// Node 0 sends node 1 four messages at once, and node 1 takes 5ms over each.
fn burst(policy: QueuePolicy) -> Setup<Disk> {
  script = ["a", "b", "c", "d"].map(word => Order.send(1, :say(word)))
  Setup { ..setup([script, []]), queue: QueuePolicy { ..policy, service_time: Delay.exactly(5ms) } }
}

test "messages wait their turn" {
  report = play(burst(QueuePolicy {}))
  expect diary(report, 1) == ["a at 15ms", "b at 20ms", "c at 25ms", "d at 30ms"]
}

test "a full queue can drop the newest message" {
  report = play(burst(QueuePolicy { capacity: 3, overflow: :drop_newest }))
  expect diary(report, 1) == ["a at 15ms", "b at 20ms", "c at 25ms"]
  expect report.trace.events.any(event => event.kind == :dropped(3, :queue_full))
}

test "a full queue can drop the oldest message" {
  report = play(burst(QueuePolicy { capacity: 1, overflow: :drop_oldest }))
  expect diary(report, 1) == ["d at 15ms"]
  expect report.trace.events.any(event => event.kind == :displaced(3, 2))
}

test "a queue can serve the newest message first" {
  report = play(burst(QueuePolicy { discipline: :newest_first }))
  expect diary(report, 1) == ["d at 15ms", "c at 20ms", "b at 25ms", "a at 30ms"]
}

test "a random queue tries every order" {
  var orders = Set<List<Text>>()
  for seed in 0..300 {
    orders.add(diary(play(burst(QueuePolicy { discipline: :random }), seed), 1))
  }

  expect orders.size == 24
}

test "a node can have a policy of its own" {
  queues = Map.of_pairs([(1, QueuePolicy { capacity: 2 })])
  expect diary(play(Setup { ..burst(QueuePolicy {}), queues }), 1) == ["a at 10ms", "b at 10ms"]
}

test "a timer doesn't wait in the queue" {
  var system = burst(QueuePolicy { capacity: 1 })
  system.nodes[1].script.push(:set("timer", 12ms))
  expect diary(play(system), 1) == ["timer at 12ms", "a at 15ms"]
}
