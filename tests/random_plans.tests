import faultsim { Delay, Episodes, Fault, PlannedFault }
import random

const often = Episodes { gap: Delay.between(0s, 20ms), length: Delay.between(1ms, 30ms), until: 5s }

// The faults that begin and end each episode.
fn pairs(plan: [PlannedFault]) -> List<(Fault, Fault)> {
  List.filled_by(plan.size / 2, n => (plan[2 * n].fault, plan[2 * n + 1].fault))
}

test "episodes take turns with gaps, and the last is cut short" {
  episodes = Episodes { gap: Delay.exactly(3s), length: Delay.exactly(2s), until: 9s }
  plan = episodes.crashes([7], () => 0).map(planned => (planned.at, planned.fault))
  expect plan == [(3s, :crash(7)), (5s, :restart(7)), (8s, :crash(7)), (9s, :restart(7))]
}

test "every crash is mended in time, and any of the nodes may have one" (seed: Int) {
  var rng = random.new(seed)
  plan = often.crashes([2, 5], () => rng.next())
  expect plan.map(planned => planned.at).is_sorted() and plan.all(planned => planned.at <= 5s)
  expect pairs(plan)
    .all(pair => pair == (:crash(2), :restart(2)) or pair == (:crash(5), :restart(5)))
  expect [2, 5].all(id => plan.any(planned => planned.fault == :crash(id)))
}

test "partitions try every way to split the nodes" {
  var rng = random.new(1), sides = Set<List<Int>>()
  for pair in pairs(often.partitions([0, 1, 2], () => rng.next())) {
    (:partition(side), :heal) = pair else panic("an episode wasn't a partition")
    sides.add(side)
  }

  expect "{sides.keys().sorted()}" == "[[0], [0, 1], [0, 2], [1], [1, 2], [2]]"
}

test "a clock jumps either way, and then back" {
  var rng = random.new(1), jumps = Set<Duration>()
  for pair in pairs(often.clock_jumps([0, 1], Delay.exactly(1s), () => rng.next())) {
    (:jump_clock(id, by), undo) = pair else panic("an episode wasn't a jump")
    expect undo == :jump_clock(id, -by)
    jumps.add(by)
  }

  expect jumps == Set.of([-1s, 1s])
}

test "a clock drifts either way, and then stops drifting" {
  var rng = random.new(1), drifts = Set<Int>()
  for pair in pairs(often.clock_drifts([0, 1], 2, () => rng.next())) {
    (:drift_clock(id, drift), undo) = pair else panic("an episode wasn't a drift")
    expect undo == :drift_clock(id, 0)
    drifts.add(Int(drift))
  }

  expect drifts == Set.of([-2, -1, 0, 1, 2])
}

test "with too few nodes, nothing is planned" {
  expect often.crashes([], () => 0).is_empty() and often.partitions([0], () => 0).is_empty()
  expect often.clock_jumps([], Delay.exactly(1s), () => 0).is_empty()
  expect often.clock_drifts([], 5, () => 0).is_empty()
}
