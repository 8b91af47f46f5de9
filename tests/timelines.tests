import faultsim { Link, Outcome, QueuePolicy, Setup }
import ./puppets { play, setup, steady_link, with_faults }

fn eventful() -> puppets.Report {
  system = Setup {
    ..setup([[:send(1, :set("ring", 1500us))], []]),
    link: Link { ..steady_link, duplication: 1.0 },
    queue: QueuePolicy { capacity: 1, overflow: :drop_oldest },
  }

  play(with_faults(system, [(1s, :crash(0)), (2s, :restart(0)), (2001ms, :partition([1]))]))
}

test "a timeline tells the whole run" {
  expect eventful().trace.timeline() == """
         0    0.000000s  node 0 starts
                           sends #0 to node 1: set("ring", 1.5ms)
                           the network repeats it as #1 to node 1: set("ring", 1.5ms)
         1    0.000000s  node 1 starts
         2    0.010000s  node 1 queues #0
         3    0.010000s  node 1 queues #1, and drops #0 to make room
         4    0.010000s  node 1 handles #1 from node 0: set("ring", 1.5ms)
         5    0.011500s  node 1's timer fires: ring
         6    1.000000s  node 0 crashes
         7    2.000000s  node 0 starts
                           sends #2 to node 1: set("ring", 1.5ms)
                           the network repeats it as #3 to node 1: set("ring", 1.5ms)
         8    2.001000s  nodes [1] are cut off from the rest
         9    2.010000s  #2 to node 1 is dropped: the link is cut
        10    2.010000s  #3 to node 1 is dropped: the link is cut
    passed: nothing was left to happen
    """
}

test "a timeline can show just the last events" {
  trace = eventful().trace
  expect trace.timeline(last: 4).lines() == trace.timeline().lines().last_items(7)
  expect trace.timeline(last: 0) == "passed: nothing was left to happen"
  expect trace.timeline(last: 1000) == trace.timeline()
}

test "an outcome's text says whether it passed" (outcome: Outcome) {
  expect "{outcome}".starts_with("passed") == outcome.passed()
}

// The timeline's words for one event, in a trace whose only message is to node 1.
fn words(take kind: faultsim.EventKind<Text>) -> Text {
  var trace = eventful().trace
  trace.messages.truncate(1)
  trace.events[10].kind = kind
  trace.timeline(last: 1).lines()[0].trim().trim_prefix("10    2.010000s  ")
}

test words {
  :dropped(0, :queue_full)            => "#0 to node 1 is dropped: the queue is full"
  :dropped(0, :node_down)             => "#0 to node 1 is dropped: the node is down"
  :dropped(0, :lost)                  => "#0 to node 1 is dropped: the network lost it"
  :crashed(1, [4, 6])                 => "node 1 crashes, and drops #4, #6"
  :already_up(1)                      => "node 1 is told to restart, but it's already up"
  :fault(Box.of(:cut(0, 1)))          => "the link from node 0 to node 1 is cut"
  :fault(Box.of(:heal))               => "every partition and cut heals"
  :fault(Box.of(:jump_clock(1, -2s))) => "node 1's clock jumps by -2s"
  :fault(Box.of(:drift_clock(1, 50))) => "node 1's clock now drifts by 50 parts per million"
  :queued(9)                          => "an unknown node queues #9"
  :handled(9)                         => "an unknown node handles #9"
}

test "any event can be written, as one from a damaged file might be" (
  kind: faultsim.EventKind<Text>,
) {
  expect not words(kind).is_empty()
}
