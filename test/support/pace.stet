// Holds one piece of work to the time that another takes on the same machine.

import tasks

// A busy machine only makes this more lenient, since the yardstick is timed by the clock and the
// work by its own use of the processor.
pub fn keeps_pace<E: Copy>(
  name: Str,
  times: Int,
  yardstick: fn() fails E,
  work: concurrent fn() fails E,
) -> Bool {
  began = Clock.monotonic()
  yardstick()
  limit = (Clock.monotonic() - began) * times
  tasks.isolated(limits: tasks.Limits { cpu: :total(limit) }, work) catch tasks.StopReport(report) {
    Log.line("{name} didn't finish in {times} times as long as its yardstick: {report}")
    return false
  }

  true
}
