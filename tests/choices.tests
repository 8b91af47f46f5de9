// Each thing that's left to chance has to reach all of its range, or schedules would go untried.

import faultsim { Delay, Link, QueuePolicy, Setup }
import ./puppets { Disk, Order, Report, play, setup, steady_link }

const range = Delay.between(5us, 7us)
const whole_range = Set.of([5us, 6us, 7us])

// Node 0 sends node 1 this many messages at once.
fn burst(count: Size) -> Setup<Disk> { setup([List.filled(count, Order.send(1, :say("a"))), []]) }

fn handling_times(report: Report) -> List<Duration> {
  report.trace.events.filter(event => event.kind is :handled(_)).map(event => event.at)
}

test "a latency covers its whole range" {
  link = Link { latency: range }
  expect Set.of(handling_times(play(Setup { ..burst(100), link }))) == whole_range
}

test "a stall covers its whole range" {
  link = Link { ..steady_link, stall: 1.0, stall_time: range }
  times = handling_times(play(Setup { ..burst(100), link }))
  expect Set.of(times.map(time => time - 10ms)) == whole_range
}

test "a service time covers its whole range, both in an empty queue and behind another message" {
  system = Setup { ..burst(2), queue: QueuePolicy { service_time: range } }
  var waits = Set<(Duration, Duration)>()
  for seed in 0..100 {
    times = handling_times(play(system, seed))
    waits.add((times[0] - 10ms, times[1] - times[0]))
  }

  expect waits.size == 9 and waits.all(wait => whole_range.has(wait.0) and whole_range.has(wait.1))
}

test "a link duplicates, loses and stalls messages, each by its own chance" {
  link = Link { ..steady_link, duplication: 0.1, loss: 0.25, stall: 0.6 }
  report = play(Setup { ..burst(2000), link, queue: QueuePolicy { capacity: 4000 } })
  sent = report.trace.messages.size
  times = handling_times(report)
  expect is_about(sent - 2000, 2000, 0.1)
  expect is_about(sent - times.size, sent, 0.25)
  expect is_about(times.count(time => time > 10ms), times.size, 0.6)
}

fn is_about(count: Int, total: Int, chance: F64) -> Bool {
  (F64(count) / F64(total) - chance).abs() < 0.03
}

test "a message and its duplicate are lost and delayed separately" {
  link = Link { latency: Delay.between(1us, 2us), duplication: 1.0, loss: 0.5 }
  var seen = Set<List<Duration>>()
  for seed in 0..200 {
    seen.add(handling_times(play(Setup { ..burst(1), link }, seed)))
  }

  expect seen == Set<List<Duration>>.of([[], [1us], [2us], [1us, 1us], [1us, 2us], [2us, 2us]])
}
