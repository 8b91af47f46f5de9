// What episodes do in a run.

import faultsim { Delay, Episodes, PlannedFault, Setup }
import ./plans { plain }
import ./puppets { Order, Report, play, setup }

// Each of these has one episode, from 1s to 6s and from 2s to 2.01s.
const long = Episodes { gap: Delay.exactly(1s), length: Delay.exactly(5s), until: 6s }
const short = Episodes { gap: Delay.exactly(2s), length: Delay.exactly(10ms), until: 3s }

fn play_plan(scripts: [List<Order>], take faults: List<PlannedFault>) -> Report {
  play(Setup { ..setup(scripts), time_limit: 10s, faults })
}

// Keeps a node down until a time, so that it follows its script then.
fn start_at(at: Duration, id: faultsim.NodeId) -> List<PlannedFault> {
  plain([(0s, :crash(id)), (at, :restart(id))])
}

fn has_event(report: Report, kind: faultsim.EventKind<Text>) -> Bool {
  report.trace.events.any(event => event.kind == kind)
}

test "a partition episode of one node cuts it off from all the others" {
  script: List<Order> = [:send(1, :say("a")), :send(2, :say("a"))]
  report = play_plan([script, [], []], short.partitions([1], () => 0) + start_at(2005ms, 0))
  expect has_event(report, :dropped(0, :partitioned)) and has_event(report, :handled(1))
}

fn starts(report: Report, id: faultsim.NodeId) -> List<Duration> {
  report.trace.events.filter(event => event.kind == :started(id)).map(event => event.at)
}

test "a short outage doesn't end a long one" {
  (a, b) = (long.crashes([1], () => 0), short.crashes([1], () => 0))
  report = play_plan([[], []], each(a + b, b + a))
  expect starts(report, 1) == [0s, 6s]
  expect report.trace.events[2] == faultsim.Event<Text> { at: 1s, kind: :crashed(1, []) }
}

test "an episode doesn't undo a plain crash" {
  report = play_plan([[], []], plain([(1s, :crash(1))]) + short.crashes([1], () => 0))
  expect starts(report, 1) == [0s] and not report.nodes[1].is_up()
}

test "an episode that a plain restart has ended doesn't undo a later crash" {
  faults = long.crashes([1], () => 0) + plain([(3s, :restart(1)), (4s, :crash(1))])
  expect starts(play_plan([[], []], faults), 1) == [0s, 3s]
}

test "an episode doesn't heal a plain cut" {
  faults = plain([(1s, :cut(0, 1))]) + short.partitions([0, 1], () => 0)
  report = play_plan(
    [[:send(1, :say("a"))], [:send(0, :say("a"))]],
    faults + start_at(3s, 0) + start_at(3s, 1),
  )
  expect has_event(report, :dropped(0, :partitioned)) and has_event(report, :handled(1))
}

test "an episode doesn't undo a plain drift" {
  faults = plain([(0s, :drift_clock(0, 500))]) + short.clock_drifts([0], 100, () => 7)
  node = play_plan([[]], faults).nodes[0]
  expect node.clock(5s) - node.clock(3s) == 2001ms
}

test "the timeline shows each episode's beginning and end" {
  faults = [long, short].flat_map(episodes => {
    episodes.crashes([1], () => 0) + episodes.partitions([0], () => 0)
  })
    + long.clock_drifts([0], 9, () => 4)
    + short.clock_drifts([0], 9, () => 6)
    + plain([(3s, :drift_clock(0, 8))])

  expect play_plan([[], []], faults).trace.timeline() == """
         0    0.000000s  node 0 starts
         1    0.000000s  node 1 starts
         2    1.000000s  node 1 crashes
         3    1.000000s  nodes [0] are cut off from the rest
         4    1.000000s  node 0's clock now drifts by 4 parts per million
         5    2.000000s  node 1 crashes
         6    2.000000s  nodes [0] are cut off from the rest
         7    2.000000s  node 0's clock now drifts by 6 parts per million
         8    2.010000s  the episode of 10ms that crashed node 1 ends
         9    2.010000s  the episode of 10ms that cut nodes [0] off ends
        10    2.010000s  node 0's clock now drifts by 4 parts per million
        11    3.000000s  node 0's clock now drifts by 8 parts per million
        12    6.000000s  node 1 starts
        13    6.000000s  every partition and cut heals
        14    6.000000s  the episode of 5s that made node 0's clock drift by 4 parts per million ends
    passed: nothing was left to happen
    """
}

test "a plan can be shifted, sorted or cut down" {
  outage = long.crashes([1], () => 0)
  later = outage.map(planned => PlannedFault { ..planned, at: planned.at + 2s })
  joined = later + outage + plain([(2s, :restart(1))])
  expect starts(play_plan([[], []], each(joined, joined.sorted_by(planned => planned.at))), 1)
    == [0s, 2s, 8s]
  expect starts(play_plan([[], []], [outage[0]]), 1) == [0s]
  expect starts(play_plan([[], []], plain([(1s, :crash(1))]) + [outage[1]]), 1) == [0s]
}
