// A node's own clock, which can run fast or slow, and can jump.
//
// Like a real machine's, it counts ticks, and its reading is that count plus an offset. Timers wait
// for ticks, so a drift changes when they fire and a jump doesn't.

import ./time { Span }

// How many microseconds a clock gains in each second. A clock can be very slow, but can't stop.
pub type Drift = i32 where it > -1_000_000

// A tick is a picosecond. That makes every drift a whole rate, so no rounding ever builds up.
internal type Ticks = i128

const ticks_per_microsecond = 1_000_000

// The longest Duration, which no run reaches.
const end_of_time = 1 << 60

internal type LocalClock {
  drift: Drift = 0,
  // What the count would have been at time 0, if the drift had always been as it is now.
  origin: Ticks = 0,
  offset: Duration = 0s,
}

internal fn LocalClock.new() -> LocalClock {
  claim every now: Span { result.reading(now) == now }

  LocalClock {}
}

internal fn LocalClock.reading(self, now: Span) -> Duration {
  microseconds(@ticks(now).floor_div(ticks_per_microsecond)) + @offset
}

internal fn LocalClock.jump(edit self, by: Duration) {
  claim identical(self, LocalClock { ..old self, offset: old @offset + by })

  @offset += by
}

internal fn LocalClock.set_drift(edit self, now: Span, drift: Drift) {
  claim @drift == drift
  claim @ticks(now) == (old self).ticks(now) and @reading(now) == (old self).reading(now)

  ticks = @ticks(now)
  @drift = drift
  @origin = ticks - i128(now.micros()) * @rate()
}

// The count that the clock will have reached when it has run for `length`.
internal fn LocalClock.deadline(self, now: Span, length: Span) -> Ticks {
  claim result - @ticks(now) == length.micros() * 1_000_000

  @ticks(now) + i128(length.micros()) * ticks_per_microsecond
}

// How much virtual time has to pass for the clock to reach a deadline, at its present drift.
internal fn LocalClock.time_until(self, now: Span, deadline: Ticks) -> Span {
  spec reached = @ticks(now) + result.micros() * @rate()

  // It's never early, and a microsecond less would be.
  claim reached >= deadline or result.micros() == end_of_time
  claim result == 0s or reached - @rate() < deadline

  remaining = deadline - @ticks(now)
  if remaining <= 0 { 0s } else { microseconds((remaining - 1) / @rate() + 1) }
}

// Ticks in each microsecond of virtual time.
fn LocalClock.rate(self) -> Int { ticks_per_microsecond + Int(@drift) }

fn LocalClock.ticks(self, now: Span) -> Ticks { @origin + i128(now.micros()) * @rate() }

// This stops at the ends of a Duration's range, as all arithmetic on Durations does.
fn microseconds(count: i128) -> Duration { Int(count.clamp(-end_of_time, end_of_time)) * 1us }

// A node that reads its clock as it sets a timer, and again as the timer fires, never sees that
// less time has passed than it asked for.
pub proof fn timer_is_never_early(clock: LocalClock, now: Span, length: Span) {
  due = now + clock.time_until(now, clock.deadline(now, length))

  claim if is_far_from_limits(clock, now) and is_far_from_limits(clock, due) {
    clock.reading(due) - clock.reading(now) >= length
  }
}

// Within 9,000 years of zero, no sum of these times is clamped.
spec fn is_far_from_limits(clock: LocalClock, now: Span) -> Bool {
  limit = end_of_time / 4
  ticks = clock.origin + now.micros() * (1_000_000 + clock.drift)
  now.micros() < limit
    and -limit < clock.offset.micros() < limit
    and -limit < ticks / 1_000_000 < limit
}
