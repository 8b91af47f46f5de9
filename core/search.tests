import random
import ./draw { Delay }
import ./fault { Fault, PlannedFault }
import ./network { Link }
import ./setup { Setup }
import ./trace { Event }
import /tests/plan_model { any_plan }

// A search that has found that it only needs the faults at these places, in a run that has an event
// at each of these times.
fn search_of(setup: Setup<Int>, needed: fn(Size) -> Bool, times: [Duration]) -> Search {
  events = times.map(at => Event<Int> { at, kind: :fired(0, 0) })
  trace = Trace<Int, Int, Int> { setup, draws: [], events, messages: [], outcome: :violated("") }
  var search = Search.new(trace, Script.new(), none)
  whole = search.original.plan
  plan = whole.without(whole.beginnings().filter(first => not needed(first.place)))
  search.adopt(trace, Schedule { plan, script: Script.new() })
  search
}

// The further moves that it tries if nothing simpler is ever found.
fn Search.moves(edit self) -> Set<Duration> {
  var found = Set<Duration>()
  while @next() is some(schedule) {
    by = schedule.plan.moved_by - @best.plan.moved_by
    if by > 0s { found.add(by) }
  }

  found
}

test "just the moves are tried that a plain model allows" (seed: Int) {
  var rng = random.new(seed)
  faults = any_plan(edit rng).map(planned => {
    if rng.chance(0.3) { PlannedFault { ..planned, at: 0s } } else { planned }
  })

  times = List.filled_by(14, n => (n + 1) * 1us)
  setup = Setup<Int> { nodes: [0, 0, 0], time_limit: 1s, link: plan_model.setup_link, faults }
  var search = search_of(setup, _ => rng.chance(0.8), times)
  if rng.chance(0.5) and search.best.plan.skipping(2us) is some(moved) { search.best.plan = moved }
  best = copy search.best.plan
  if plan_model.is_harsher(best.faults(), faults, best.moved_by) { return }

  expect search.moves() == Set.of(times.filter(by => {
    best.skipping(by) is some(moved)
      and not plan_model.is_harsher(moved.faults(), faults, moved.moved_by)
  }))
}

// All that can be wrong from the start, and the fault that ends it.
fn any_early_trouble() -> (Fault, Fault) {
  lossy = Link { loss: 0.5 }
  each(
    (Fault.crash(1), Fault.restart(1)),
    (Fault.cut(0, 1), Fault.heal),
    (Fault.partition([1]), Fault.heal),
    (Fault.drift_clock(1, 5), Fault.drift_clock(1, 0)),
    (Fault.set_link(0, 1, lossy), Fault.set_link(0, 1, Link {})),
    (Fault.set_every_link(lossy), Fault.set_every_link(Link {})),
    // The setup's own link is slower than this.
    (Fault.jump_clock(0, 1s), Fault.set_every_link(Link { latency: Delay.exactly(1ms) })),
  )
}

// Going through the plan for each of the run's events would take longer than a test is given.
test "moves past the end of any trouble are refused quickly, even if it keeps coming back" {
  (trouble, mend) = any_early_trouble()
  var setup = Setup<Int> { nodes: [0, 0, 0], time_limit: 10h }
  setup.plan(0s, trouble)
  setup.plan(1s, mend)
  (again, mended) = if each(false, true) {
    (trouble, mend)
  } else {
    (Fault.crash(2), Fault.restart(2))
  }

  for n in 1..5000 {
    setup.plan(n * 2s, again)
    setup.plan(n * 2s + 1s, mended)
  }

  var search = search_of(setup, place => place < 2, List.filled_by(100_000, n => n * 100ms))
  moves = search.moves()
  expect moves.has(500ms) and moves.all(by => by <= 1s)
}
