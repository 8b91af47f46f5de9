import faultsim { Delay, Episodes, Fault, PlannedFault, Trouble }
import random
import sim
import tasks

const often = Episodes { gap: Delay.between(0s, 20ms), length: Delay.between(1ms, 30ms), until: 5s }

// The faults that begin and end each episode.
fn pairs(plan: [PlannedFault]) -> List<(Fault, Fault)> {
  List.filled_by(plan.size / 2, n => (plan[2 * n].fault, plan[2 * n + 1].fault))
}

// Each episode's trouble. Its beginning and its end have to agree, on that and on its length.
fn troubles(plan: [PlannedFault]) -> List<Trouble> {
  List.filled_by(plan.size / 2, n => {
    (first, last) = (plan[2 * n], plan[2 * n + 1])
    :begin(episode) = first.fault else panic("{first.fault} doesn't begin an episode")
    expect last.fault == :end(episode) and last.at - first.at == episode.length
    episode.trouble
  })
}

test "episodes take turns with gaps, and the last is cut short" {
  episodes = Episodes { gap: Delay.exactly(3s), length: Delay.exactly(2s), until: 9s }
  plan = episodes.crashes([7], () => 0)
  expect plan.map(planned => planned.at) == [3s, 5s, 8s, 9s]
  expect troubles(plan) == [:crash(7), :crash(7)]
}

test "no episode begins at the end" {
  episodes = Episodes { gap: Delay.exactly(3s), length: Delay.exactly(2s), until: 8s }
  expect episodes.crashes([7], () => 0).map(planned => planned.at) == [3s, 5s]
}

test "gaps and episodes cover their whole ranges" {
  var rng = random.new(1)
  episodes = Episodes { gap: Delay.between(1us, 2us), length: Delay.between(5us, 6us), until: 1ms }
  plan = episodes.crashes([7], () => rng.next())
  spans = List.filled_by(100, n => (plan[n].fault is :begin(_), plan[n + 1].at - plan[n].at))
  expect Set.of(spans) == Set.of([(true, 5us), (true, 6us), (false, 1us), (false, 2us)])
}

test "every crash is mended in time, and any of the nodes may have one" (seed: Int) {
  var rng = random.new(seed)
  plan = often.crashes([2, 5], () => rng.next())
  expect plan.map(planned => planned.at).is_sorted() and plan.all(planned => planned.at <= 5s)
  expect Set.of(troubles(plan)) == Set.of([Trouble.crash(2), :crash(5)])
}

test "partitions try every way to split the nodes" {
  var rng = random.new(1), sides = Set<List<Int>>()
  for trouble in troubles(often.partitions([0, 1, 2], () => rng.next())) {
    :partition(side) = trouble else panic("an episode wasn't a partition")
    sides.add(side)
  }

  expect "{sides.keys().sorted()}" == "[[0], [0, 1], [0, 2], [1], [1, 2], [2]]"
}

test "two nodes are enough for a partition" {
  var rng = random.new(1)
  splits = troubles(often.partitions([2, 5], () => rng.next()))
  expect splits.has(:partition([2])) and splits.has(:partition([5]))
  expect splits.all(split => split == :partition([2]) or split == :partition([5]))
}

fn steady_partitions(nodes: [Int]) -> List<PlannedFault> {
  var rng = random.new(1)
  steady = Episodes { gap: Delay.exactly(500ms), length: Delay.exactly(500ms), until: 1000s }
  steady.partitions(nodes, () => rng.next())
}

test "a node that's listed twice for partitions counts once" {
  plan = steady_partitions([0, 1, 2])
  expect troubles(plan).all(trouble => trouble is :partition(side) and side.size < 3)
  expect steady_partitions([0, 0, 1, 2]) == plan and steady_partitions([0, 1, 0, 2, 1]) == plan
  expect steady_partitions([1, 1]) == steady_partitions([1])
}

type FewNodes = Int where 0 <= it <= 3

test "every partition parts some of the listed nodes, if there are two" (
  listed: List<FewNodes>,
  seed: Int,
) {
  var rng = random.new(seed), again = random.new(seed), firsts = List<Int>()
  nodes: List<Int> = listed.map(id => Int(id))
  for id in nodes { firsts.push_unique(id) }

  briefly = Episodes { ..often, until: 500ms }
  plan = briefly.partitions(nodes, () => rng.next())
  for trouble in troubles(plan) {
    :partition(side) = trouble else panic("an episode wasn't a partition")
    expect not side.is_empty() and side.all(id => nodes.has(id))
    expect nodes.any(id => not side.has(id)) or firsts.size == 1
  }

  expect plan == briefly.partitions(firsts, () => again.next())
}

test "any of the nodes may have its clock jump by any of the sizes" {
  var rng = random.new(1), jumps = Set<(Int, Int)>()
  for pair in pairs(often.clock_jumps([2, 5], Delay.between(1us, 2us), () => rng.next())) {
    if pair.0 is :jump_clock(id, by) { jumps.add((id, by.micros().abs())) }
  }

  expect jumps == Set.of([(2, 1), (2, 2), (5, 1), (5, 2)])
}

test "any of the nodes may have its clock drift" {
  var rng = random.new(1), ids = Set<Int>()
  for trouble in troubles(often.clock_drifts([2, 5], 100, () => rng.next())) {
    if trouble is :drift_clock(id, _) { ids.add(id) }
  }

  expect ids == Set.of([2, 5])
}

test "a clock jumps either way, and then back" {
  var rng = random.new(1), jumps = Set<Duration>()
  for pair in pairs(often.clock_jumps([0, 1], Delay.exactly(1s), () => rng.next())) {
    (:jump_clock(id, by), undo) = pair else panic("an episode wasn't a jump")
    expect undo == :jump_clock(id, -by)
    jumps.add(by)
  }

  expect jumps == Set.of([-1s, 1s])
}

test "a clock drifts either way, and then stops drifting" {
  var rng = random.new(1), drifts = Set<Int>()
  for trouble in troubles(often.clock_drifts([0, 1], 2, () => rng.next())) {
    :drift_clock(_, drift) = trouble else panic("an episode wasn't a drift")
    drifts.add(Int(drift))
  }

  expect drifts == Set.of([-2, -1, 0, 1, 2])
}

test "with no nodes, nothing is planned" {
  expect often.crashes([], () => 0).is_empty() and often.partitions([], () => 0).is_empty()
  expect often.clock_jumps([], Delay.exactly(1s), () => 0).is_empty()
  expect often.clock_drifts([], 5, () => 0).is_empty()
}

// A plan of each kind.
fn all_plans(
  episodes: Episodes,
  nodes: [Int],
  random: faultsim.Supply,
) -> List<List<PlannedFault>> {
  [
    episodes.crashes(nodes, random),
    episodes.partitions(nodes, random),
    episodes.clock_jumps(nodes, Delay.exactly(1s), random),
    episodes.clock_drifts(nodes, 5, random),
  ]
}

test "every kind of plan has all of its episodes, for any nodes" (
  first: Int,
  others: List<Int>,
  seed: Int,
) {
  var rng = random.new(seed)
  episodes = Episodes { gap: Delay.exactly(3s), length: Delay.exactly(2s), until: 9s }
  for plan in all_plans(episodes, [first] + others, () => rng.next()) {
    expect plan.map(planned => planned.at) == [3s, 5s, 8s, 9s]
  }
}

test "a gap and a length can both start at 0s" {
  var rng = random.new(1)
  episodes = Episodes { gap: Delay.between(0s, 1s), length: Delay.between(0s, 100ms), until: 5s }
  expect not episodes.crashes([7], () => rng.next()).is_empty()
}

test "an episode lasts a microsecond if it and its gap are both drawn as 0s" (seed: Int) {
  var rng = random.new(seed)
  episodes = Episodes { gap: Delay.exactly(0s), length: Delay.between(0s, 1us), until: 5us }
  plan = episodes.crashes([7], () => rng.next())
  expect plan.map(planned => planned.at.micros()) == [0, 1, 1, 2, 2, 3, 3, 4, 4, 5]
}

fn any_short_delay() -> Delay {
  shortest = each(0s, 1us)
  Delay.between(shortest, shortest + each(0s, 2us))
}

test "episodes are refused only if they can take no time, and otherwise each moves time on" {
  (gap, length, seed) = (any_short_delay(), any_short_delay(), each(0..5))
  sim.allow_panics(1)
  episodes = tasks.isolated(() => Episodes { gap, length, until: 50us }) catch tasks.StopReport(_) {
    expect gap == Delay.exactly(0s) and length == Delay.exactly(0s)
    return
  }

  expect gap.longest > 0s or length.longest > 0s

  // The first seed stands for a supply that only gives zeros.
  var rng = random.new(seed), now = 0s
  plan = episodes.crashes([7], () => if seed == 0 { 0 } else { rng.next() })
  for pair in plan.chunks(2) {
    (start, end) = (pair[0].at, pair[1].at)
    expect gap.shortest <= start - now <= gap.longest and now < end <= 50us
    expect length.shortest <= end - start <= length.longest or (start == now and end - start == 1us)
    now = end
  }

  expect now + gap.longest >= 50us
}
