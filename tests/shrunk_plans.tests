// Shrinks failures under random plans, and holds each result's plan to a plain model of the rules.

import faultsim { EventKind, PlannedFault, Setup }
import random { Rng }
import ./plan_model { any_plan, groups, is_harsher, node_count, without }
import ./puppets { Disk, Order, World, handle, recover }

type Trace = faultsim.Trace<Disk, Order, Text>

// Each node sends a few messages and sets a few timers as it starts. Nothing is left to chance.
fn any_system(edit rng: Rng) -> Setup<Disk> {
  nodes = List.filled_by(node_count, _ => Disk {
    script: List.filled_by(rng.below(4), n => {
      timer = Order.set("{n}", rng.below(6) * 1us)
      if rng.chance(0.5) { timer } else { :send(rng.below(node_count), timer) }
    }),
  })

  // Some faults are planned for after the time limit.
  time_limit = rng.between(6, 20) * 1us
  Setup { nodes, time_limit, link: plan_model.setup_link, faults: any_plan(edit rng) }
}

// Fails once events of all these kinds have happened.
fn sees_all(world: World, edit awaited: List<EventKind<Text>>) -> Text? {
  if awaited.find(world.event.kind) is some(at) { _ = awaited.remove(at) }
  if awaited.is_empty() { "seen" } else { none }
}

fn run(setup: Setup<Disk>, awaited: List<EventKind<Text>>) -> Trace {
  var history = copy awaited
  faultsim.run(setup, () => 0, handle, recover, world => sees_all(world, edit history)).trace
}

// The plan at its original times, if it was moved by this much. With `may_stay`, its plain faults
// at 0s weren't.
fn moved_back(plan: [PlannedFault], by: Duration, may_stay: Bool) -> List<PlannedFault> {
  plan.map(planned => {
    stayed = may_stay and planned.at == 0s and planned.fault is not (:begin(_) | :end(_))
    if stayed { planned } else { PlannedFault { ..planned, at: planned.at + by } }
  })
}

fn is_subsequence<T: Equal>(part: [T], whole: [T]) -> Bool {
  var found = 0
  for item in whole {
    if found < part.size and part[found] == item { found += 1 }
  }

  found == part.size
}

fn in_groups(plan: [PlannedFault]) -> List<List<PlannedFault>> {
  groups(plan).map(places => places.map(place => plan[place]))
}

fn in_time_order(plan: [PlannedFault]) -> List<faultsim.Fault> {
  plan.sorted_by(planned => planned.at).map(planned => planned.fault)
}

// Whether it has whole groups of the original, and they're listed in the same order.
fn is_part_of(plan: [PlannedFault], original: [PlannedFault]) -> Bool {
  (mine, theirs) = (in_groups(plan), in_groups(original))
  is_subsequence(plan, original)
    and mine.all(
      group => mine.count(other => other == group) <= theirs.count(other => other == group)
    )
}

// A random system, and a few kinds of event that it has.
fn any_failure(edit rng: Rng) -> (Setup<Disk>, List<EventKind<Text>>) {
  setup = any_system(edit rng)
  var kinds = puppets.play(setup).trace.events.map(event => event.kind)
  rng.shuffle(edit kinds)
  kinds.truncate(rng.between(1, 4))
  (setup, kinds)
}

fn ending(trace: Trace) -> Duration { trace.events[trace.events.size - 1].at }

fn expect_nothing_to_spare(setup: Setup<Disk>, kinds: List<EventKind<Text>>, slack: Duration?) {
  trace = run(setup, kinds)
  horizon = ending(trace) + (slack else setup.time_limit)
  shrunk = faultsim.shrink(trace, handle, recover, (world, edit awaited) => {
    expect world.now <= horizon
    sees_all(world, edit awaited)
  }, kinds, 10_000, slack: slack)

  small = shrunk.report.trace
  plan = small.setup.faults
  expect shrunk.is_finished and small.outcome == :violated("seen")
  expect small == run(Setup { ..setup, faults: plan }, kinds)
  expect is_subsequence(in_time_order(plan), in_time_order(setup.faults))

  // These are the groups that the failure doesn't need, so taking any out has to be harsher.
  spare = groups(plan).filter(places => {
    other = run(Setup { ..setup, faults: without(plan, places) }, kinds)
    other.outcome == small.outcome and ending(other) <= horizon
  })

  moves = List.filled_by(plan_model.horizon.micros(), micros => micros * 1us)
  expect moves.any(by => [true, false].any(may_stay => {
    before = moved_back(plan, by, may_stay)
    is_part_of(before, setup.faults)
      and not is_harsher(plan, setup.faults, by)
      and spare.all(places => is_harsher(without(plan, places), setup.faults, by))
  }))
}

test "a shrunk plan is part of mine, is no harsher, and has nothing to spare" (seed: Int) {
  var rng = random.new(seed)
  (setup, kinds) = any_failure(edit rng)
  expect_nothing_to_spare(setup, kinds, none)
}

test "with a slack, it has nothing to spare for a failure by the horizon" (seed: Int) {
  var rng = random.new(seed)
  (setup, kinds) = any_failure(edit rng)
  expect_nothing_to_spare(setup, kinds, rng.below(4) * 1us)
}

test "with no tries, just the late groups go that the plan is no harsher without" (seed: Int) {
  var rng = random.new(seed)
  (setup, kinds) = any_failure(edit rng)
  slack = rng.below(3) * 1us
  trace = run(setup, kinds[..1])
  horizon = ending(trace) + slack

  var gone = List<Int>()
  for places in groups(setup.faults) {
    if setup.faults[places[0]].at > horizon
        and not is_harsher(without(setup.faults, gone + places), setup.faults, 0s) {
      gone += places
    }
  }

  small =
    faultsim.shrink(trace, handle, recover, sees_all, copy kinds[..1], 0, slack: slack).report.trace
  expect small == Trace { ..trace, setup: Setup { ..setup, faults: without(setup.faults, gone) } }
  expect small == run(small.setup, kinds[..1])
}
