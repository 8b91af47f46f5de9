// How a replay compares bodies that hold floats.

import bytes { Bytes }
import faultsim { Diverged }
import ./one_message { Reaction, Trace, replay, run }
import ./saving { saved_and_read }

fn trace_of<M: Owned + Copy>(body: M) -> Trace<M> {
  run(body, (_, state, _) => Reaction<M> { state }, _ => none)
}

fn replays_with<M: Owned + Copy + Equal + Shown>(trace: Trace<M>, body: M) -> Bool {
  replay(trace, body, (_, state, _) => Reaction<M> { state }, _ => none).passed()
}

test "a message that holds a NaN replays, and doesn't match a number" {
  nan = 0.0 / 0.0
  expect replays_with(trace_of(nan), nan)
  expect replays_with(trace_of(nan), 1.0) fails Diverged { event: 0 }
  expect replays_with(trace_of(1.0), nan) fails Diverged { event: 0 }
}

data Pose { robot: Int, x: F64, path: List<F64> = [] }

Pose is Bytes

test "a NaN doesn't hide a change to the rest of a message" {
  trace = trace_of(Pose { robot: 1, x: 0.0 / 0.0 })
  expect replays_with(trace, Pose { robot: 1, x: 0.0 / 0.0 })
  expect replays_with(trace, Pose { robot: 2, x: 0.0 / 0.0 }) fails Diverged { event: 0 }
}

// Saving keeps just one of the bit patterns that a NaN can have.
fn any_number() -> F64 {
  each(1.0, 1.0 + F64.epsilon(), 0.0 / 0.0, F64.from_bits(0xfff8_0000_0000_0001))
}

fn any_pose() -> Pose {
  Pose { robot: each(1, 2), x: any_number(), path: [any_number()] }
}

test "a replay succeeds just if its timeline would be the trace's, whether or not that was saved" {
  (trace, pose) = (trace_of(any_pose()), any_pose())
  saved = saved_and_read(trace)
  for recorded in [trace, saved] {
    if trace_of(pose).timeline() == trace.timeline() {
      expect replays_with(recorded, pose)
    } else {
      expect replays_with(recorded, pose) fails Diverged { event: 0 }
    }
  }
}

test "bodies that hold no NaN match if they're equal" {
  expect replays_with(trace_of(Pose { robot: 1, x: 0.0 }), Pose { robot: 1, x: -0.0 })
}
