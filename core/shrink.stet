// Looks for a simpler run that fails as a trace did. The search proposes schedules, and this runs
// each and decides whether it's kept.

import ./node { React, Start }
import ./plan { Plan }
import ./replay as replays { has_same_history, is_same_run }
import ./script { Prompter, Script }
import ./search { Schedule, Search }
import ./setup { Setup }
import ./simulation { Report, World }
import ./time { Horizon, Span, is_past }
import ./trace { Outcome, Trace }

// The simplest failing run that was found, and how many tries were used. If it isn't finished, it
// ran out of tries.
pub data Shrunk<D: Owned + Copy, V: Owned, M: Owned, T: Owned + Copy + Key> {
  report: Report<D, V, M, T>,
  tries: Size,
  is_finished: Bool,
}

// The trace passed or reached its event limit, so it has no failure to shrink.
pub data NotAFailure { outcome: Outcome }

NotAFailure is Shown {
  fn text(self) -> Text {
    "only a failure can be shrunk, and this trace ended as \"{@outcome}\""
  }
}

// A check that's given its own run's history, of the user's type H.
pub type CheckWithHistory<D: Owned + Copy, V: Owned, M: Owned, T: Owned + Copy + Key, H> =
  fn(World<D, V, M, T>, edit H) -> Text?

// Whether a try's outcome, which is the first, counts as the same failure as the original's.
pub type Rule = pure fn(Outcome, Outcome) -> Bool uses nothing

spec fn has_failed<D: Owned, M: Owned, T: Owned>(trace: Trace<D, M, T>) -> Bool {
  trace.outcome is (:violated(_) | :unknown_recipient(_, _) | :panicked(_))
}

spec fn differs_only_in_faults<D: Owned>(a: Setup<D>, b: Setup<D>) -> Bool {
  identical(Setup { ..a, faults: b.faults }, b)
}

// Whether `a` is the same run as `b`. With a slack, its plan may differ.
spec fn is_own_run<D: Owned, M: Owned + Equal + Shown, T: Owned + Equal>(
  a: Trace<D, M, T>,
  b: Trace<D, M, T>,
  slack: Span?,
) -> Bool {
  if slack is none {
    is_same_run(a, b)
  } else {
    differs_only_in_faults(a.setup, b.setup) and has_same_history(a, b)
  }
}

// Whether `a` is at least as simple as `b`.
spec fn is_as_simple<D: Owned, M: Owned, T: Owned>(a: Trace<D, M, T>, b: Trace<D, M, T>) -> Bool {
  if a.setup.faults.size != b.setup.faults.size { return a.setup.faults.size < b.setup.faults.size }
  if lost_or_repeated(a) != lost_or_repeated(b) { return lost_or_repeated(a) < lost_or_repeated(b) }
  a.events.size <= b.events.size
}

spec fn lost_or_repeated<D: Owned, M: Owned, T: Owned>(trace: Trace<D, M, T>) -> Int {
  trace.events.count(event => event.kind is :dropped(_, :lost))
    + trace.messages.count(message => message.is_duplicate)
}

pub fn shrink<D: Owned + Copy, V: Owned, M: Owned + Copy + Equal + Shown, T: Owned + Copy + Key, H: Owned + Copy, E>(
  trace: Trace<D, M, T>,
  react: React<D, V, M, T, E>,
  start: Start<D, V, M, T, E>,
  check: CheckWithHistory<D, V, M, T, H>,
  fresh_history: H,
  max_tries: Size,
  counts: Rule,
  slack: Span?,
  reuses_bodies: Bool,
) -> Shrunk<D, V, M, T> {
  // Each try is one run, and it only stops early because it has used all that were allowed.
  claim attempt.calls.size <= max_tries
  claim if succeeds { result.tries == attempt.calls.size }
  claim if succeeds { result.is_finished or result.tries == max_tries }
  claim if succeeds and max_tries == 0 { is_own_run(result.report.trace, trace, slack) }

  // Only a failure is shrunk, and only to another.
  claim if succeeds { has_failed(trace) and has_failed(result.report.trace) }
  claim if fails NotAFailure(_) { not has_failed(trace) }
  claim if succeeds {
    is_own_run(result.report.trace, trace, slack)
      or counts(result.report.trace.outcome, trace.outcome)
  }

  claim if succeeds { is_as_simple(result.report.trace, trace) }
  claim if succeeds {
    differs_only_in_faults(result.report.trace.setup, trace.setup)
  }

  ending = trace.events.last()?.at else 0s
  horizon: Horizon = if slack is some(length) { ending + length } else { none }

  var script = Script.new(), history = copy fresh_history
  var best = replays.replay(
    trace,
    react,
    start,
    world => check(world, edit history),
    (now, choice, number) => script.record(now, choice, number),
    reuses_bodies,
    horizon,
  )
  if not is_failure(trace.outcome) { fail NotAFailure { outcome: trace.outcome } }

  // From here on, it's the search that has the best run's plan.
  var search = Search.new(trace, script, horizon), tries: Size = 0, is_finished = true
  while search.next() is some(schedule) {
    invariant tries == attempt.calls.size and tries <= max_tries
    invariant has_failed(best.trace) and is_as_simple(best.trace, trace)
    invariant differs_only_in_faults(best.trace.setup, trace.setup)
    invariant search.horizon == horizon
    invariant search.keeps_all_but_late_faults(best.trace.setup.faults.size)

    if tries == max_tries {
      is_finished = false
      break
    }

    tries += 1

    history = fresh_history
    Attempt { report, script: chosen } = attempt(
      trace.setup,
      schedule,
      react,
      start,
      world => check(world, edit history),
      horizon,
    ) catch GivenUp {
      continue
    }

    outcome = report.trace.outcome
    if is_failure(outcome)
        and complexity(schedule.plan, report.trace) < complexity(search.best.plan, best.trace)
        and counts(outcome, trace.outcome) {
      search.adopt(report.trace, Schedule { plan: schedule.plan, script: chosen })
      best = report
    }
  }

  // The search may have taken out late faults since that run. None had happened, so the shorter
  // plan gives the same run.
  plan = search.best.plan
  if plan.size() < best.trace.setup.faults.size { best.trace.setup.faults = plan.faults() }
  Shrunk { report: best, tries, is_finished }
}

// A try, with the choices that it really made.
data Attempt<D: Owned + Copy, V: Owned, M: Owned, T: Owned + Copy + Key> {
  report: Report<D, V, M, T>,
  script: Script,
}

// A try's next event would have been past the horizon.
data GivenUp {}

// A try is an ordinary run, whose trace has the numbers that it was given. So it replays as any
// other does.
fn attempt<D: Owned + Copy, V: Owned, M: Owned + Copy, T: Owned + Copy + Key, E>(
  setup: Setup<D>,
  schedule: Schedule,
  react: React<D, V, M, T, E>,
  start: Start<D, V, M, T, E>,
  check: simulation.Check<D, V, M, T>,
  horizon: Horizon,
) -> Attempt<D, V, M, T> {
  claim simulation.run.calls.size == 1
  claim if succeeds {
    differs_only_in_faults(result.report.trace.setup, setup)
      and result.report.trace.setup.faults.size == schedule.plan.size()
  }

  var prompter = Prompter.new(schedule.script), script = Script.new()
  report = simulation.run(
    Setup { ..setup, faults: schedule.plan.faults() },
    (now, choice) => {
      number = prompter.choose(now, choice)
      script.record(now, choice, number)
      number
    },
    react,
    start,
    check,
    now => if is_past(now, horizon) { fail GivenUp {} },
  )

  Attempt { report, script }
}

fn is_failure(outcome: Outcome) -> Bool { not outcome.passed() and outcome is not :event_limit }

// The number of faults in the plan, and of lost or repeated messages and of events in its run. Less
// is simpler.
fn complexity<D: Owned, M: Owned, T: Owned>(plan: Plan, trace: Trace<D, M, T>) -> (Int, Int, Int) {
  lost = trace.events.count(event => event.kind is :dropped(_, :lost))
  repeated = trace.messages.count(message => message.is_duplicate)
  (plan.size(), lost + repeated, trace.events.size)
}
