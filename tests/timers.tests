import faultsim { Setup }
import ./puppets { diary, play, setup }

test "timers fire once, earliest first, and in the order that they were set if they tie" {
  report = play(setup([[:set("c", 9ms), :set("b", 5ms), :set("a", 5ms)]]))
  expect diary(report, 0) == ["b at 5ms", "a at 5ms", "c at 9ms"]
}

test "setting a timer again replaces it, whether for sooner or later" {
  after = each(1ms, 5s)
  report = play(setup([[:set("a", 1s)], [:send(0, :set("a", after))]]))
  expect diary(report, 0) == ["a at {10ms + after}"]
}

test "a canceled timer is no event, and doesn't keep the run from being idle" {
  report = play(setup([[:set("a", 2h), :cancel("a"), :cancel("never set")]]))
  expect report.trace.events.size == 1 and report.trace.outcome == :idle
}

test "each node's timers are its own" {
  report = play(setup([[:set("a", 5ms)], [:set("a", 1ms), :cancel("a")]]))
  expect diary(report, 0) == ["a at 5ms"] and diary(report, 1).is_empty()
}

test "a timer for the past fires at once, and doesn't turn time back" {
  report = play(setup([[], [:send(0, :set("late", -1h))]]))
  expect diary(report, 0) == ["late at 10ms"]
}

test "a timer's jitter covers its whole range" {
  var seen = Set<Duration>()
  for seed in 0..50 {
    seen.add(play(setup([[:set_roughly("a", 5us, 2us)]]), seed).trace.events[1].at)
  }

  expect seen == Set.of([5us, 6us, 7us])
}

test "a timer for the end of time never fires, whatever the limit" {
  forever = Duration.from_seconds(Int.max_value())
  report = play(Setup { ..setup([[], [:send(0, :set("a", forever))]]), time_limit: forever })
  expect report.trace.outcome == :time_limit and diary(report, 0).is_empty()
}
