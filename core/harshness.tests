import random
import ./fault { Episode, PlannedFault }
import /tests/plan_model { any_plan, node_count, setup_link }
import /tests/plans { plain }

fn original_of(faults: [PlannedFault], nodes: Size = node_count) -> Original {
  Original.new(Setup<Int> {
    nodes: List.filled(nodes, 0),
    time_limit: 1h,
    link: setup_link,
    faults,
  })
}

// Whether the plan is harsher without the fault at this place.
fn misses(faults: [(Duration, Fault)], place: Int) -> Bool {
  original = original_of(plain(faults))
  rest = original.plan.without(original.plan.entries.filter(entry => entry.place == place))
  is_harsher(rest, original)
}

test "a restart is needed unless its node was up, or is down again at once" {
  expect misses([(1s, :crash(1)), (2s, :restart(1)), (3s, :crash(1)), (4s, :restart(1))], 1)
  expect not misses([(1s, :crash(1)), (2s, :restart(1)), (2s, :crash(1)), (4s, :restart(1))], 1)
  expect not misses([(1s, :crash(1)), (2s, :restart(1)), (3s, :restart(1))], 2)

  outage = Episode { trouble: :crash(1), length: 1s }
  expect misses([(1s, :crash(1)), (2s, :restart(1)), (2s, :begin(outage)), (3s, :end(outage))], 1)
}

test "a heal is needed unless the same links are cut again at once" {
  healed: List<(Duration, Fault)> = [(1s, :partition([0])), (2s, :heal)]
  cut_again = healed + [(2s, Fault.partition([1])), (2s, :cut(0, 2))]
  expect not misses(healed + [(2s, Fault.partition([1, 2]))], 1)
  expect misses(cut_again, 1)
  expect not misses(cut_again + [(2s, Fault.cut(2, 0))], 1)
}

test "a drift or a link setting is needed if it replaces another" {
  expect misses([(1s, :drift_clock(0, 5)), (2s, :drift_clock(0, 0))], 1)
  expect not misses([(1s, :drift_clock(0, 0)), (2s, :drift_clock(0, 5))], 1)

  lossy = Link { loss: 0.5 }
  expect misses([(1s, :set_every_link(lossy)), (2s, :set_link(0, 1, setup_link))], 1)
  expect not misses([(1s, :set_every_link(setup_link)), (2s, :set_link(0, 1, lossy))], 1)
}

test "a setting for every link is in force nowhere once each link has its own" {
  faults = plain([
    (1s, :set_every_link(Link { loss: 0.5 })),
    (2s, :set_every_link(setup_link)),
    (2s, :set_link(0, 0, setup_link)),
  ])

  whole = Plan.new(faults)
  rest = whole.without(whole.entries[1..2])
  expect not is_harsher(rest, original_of(faults, nodes: 1))
  expect is_harsher(rest, original_of(faults, nodes: 2))
}

test "what a plan does in time that's been skipped doesn't count" {
  faults: List<(Duration, Fault)> = [
    (0s, :crash(1)),
    (0s, Fault.restart(1)),
    (1s, :crash(1)),
    (5s, Fault.restart(1)),
  ]
  original = original_of(plain(faults))
  skipped = each(999ms, 1s)
  rest =
    original.plan.without(original.plan.entries[1..3]).skipping(skipped) else panic("it can't move")
  expect is_harsher(rest, original) == (skipped < 1s)
}

test "a plan is harsher just when a plain model says so" (seed: Int) {
  var rng = random.new(seed)
  for _ in 0..5 {
    faults = any_plan(edit rng)
    original = original_of(faults)
    rest = original.plan.without(original.plan.beginnings().filter(_ => rng.chance(0.3)))
    expect is_harsher(rest, original) == plan_model.is_harsher(rest.faults(), faults, 0s)

    by = rng.between(1, 8) * 1us
    moved = rest.skipping(by) else continue
    expect is_harsher(moved, original) == plan_model.is_harsher(moved.faults(), faults, by)
  }
}
