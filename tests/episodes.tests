// What episodes do in a run.

import faultsim { Delay, Episodes, PlannedFault, Setup }
import ./puppets { Order, Report, play, setup }

// This has one episode, from 2s to 2.01s.
const short = Episodes { gap: Delay.exactly(2s), length: Delay.exactly(10ms), until: 3s }

fn play_plan(scripts: [List<Order>], take faults: List<PlannedFault>) -> Report {
  play(Setup { ..setup(scripts), time_limit: 10s, faults })
}

fn has_event(report: Report, kind: faultsim.EventKind<Text>) -> Bool {
  report.trace.events.any(event => event.kind == kind)
}

test "a partition episode of one node cuts it off from all the others" {
  // Node 0 is restarted at 2.005s, and then sends to both.
  script: List<Order> = [:send(1, :say("a")), :send(2, :say("a"))]
  late_start = [
    PlannedFault { at: 0s, fault: :crash(0) },
    PlannedFault { at: 2005ms, fault: :restart(0) },
  ]
  report = play_plan([script, [], []], short.partitions([1], () => 0) + late_start)
  expect has_event(report, :dropped(0, :partitioned)) and has_event(report, :handled(1))
}
