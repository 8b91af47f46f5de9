import faultsim { Drift, Fault }
import ./puppets { Report, diary, play, setup, with_faults }

// Node 0 sets a timer for a second, and node 1 keeps true time.
fn with_timer(faults: [(Duration, Fault)]) -> Report {
  play(with_faults(setup([[:set("ring", 1s)], []]), faults))
}

fn end(report: Report) -> Duration? { report.trace.events.last()?.at }

test "a jump changes what one node's clock reads, and not when its timers fire" {
  by = each(-1h, 1h)
  report = with_timer([(1ms, :jump_clock(0, by))])
  expect diary(report, 0) == ["ring at {1s + by}"] and end(report) == 1s
  expect report.nodes[0].clock(1s) == 1s + by and report.nodes[1].clock(1s) == 1s
}

test "a timer runs by its node's clock" {
  (drift, due) = each((Drift(250_000), 800ms), (Drift(-500_000), 2s))
  report = with_timer([(0s, :drift_clock(0, drift))])
  expect diary(report, 0) == ["ring at 1s"] and end(report) == due
}

test "a change of drift applies to the rest of a timer that's already set" {
  (drift, due) = each((Drift(1_000_000), 800ms), (Drift(-500_000), 1400ms))
  report = with_timer([(600ms, :drift_clock(0, drift))])
  expect diary(report, 0) == ["ring at 1s"] and end(report) == due
}

test "timers that tie keep their order through a change of drift" {
  system = setup([[:set("x", 1s), :set("a", 1s), :set("b", 1s), :cancel("x")]])
  expect diary(play(with_faults(system, [(1ms, :drift_clock(0, 0))])), 0) == ["a at 1s", "b at 1s"]
}

test "a clock keeps its skew through a crash" {
  report = play(with_faults(setup([[:say("up")]]), [
    (0s, :jump_clock(0, 5s)),
    (1s, :crash(0)),
    (1s, :drift_clock(0, 100_000)),
    (2s, :restart(0)),
  ]))

  expect diary(report, 0) == ["up at 5s", "up at 7.1s"]
}

test "gains of less than a microsecond add up" {
  changes = List.filled_by(1000, n => (n * 1ms, Fault.drift_clock(1, 7)))
  expect with_timer(changes).nodes[1].clock(1s) == 1s + 7us
}

test "a clock only shows a microsecond once all of it has passed" {
  slow = with_timer([(0s, :drift_clock(1, -1))]).nodes[1]
  expect slow.clock(1us) == 0s and slow.clock(1s) == 999_999us
}

test "the slowest and fastest clocks can wait for the longest time" {
  forever = Duration.from_seconds(Int.max_value())
  drift = each(Drift(-999_999), Drift(i32.max_value()))
  report = play(with_faults(setup([[:set("ring", forever)]]), [(1s, :drift_clock(0, drift))]))
  expect report.trace.outcome == :time_limit and diary(report, 0).is_empty()
}
