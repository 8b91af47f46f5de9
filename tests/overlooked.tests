// A recipient reads a part of its message that `==` overlooks.

import faultsim { Context, Diverged, Input }
import ./one_message {
  Reaction, Request, State, World, keep_sign, nothing_fires, replay, run, shrink, time_first,
  two_never_fires, wait,
}
import ./saving { saved_and_read }

test "a mended order of a set diverges at the event that it changes" {
  is_catching = each(false, true)
  trace = run(Set.of([2, 1]), time_first, two_never_fires)
  expect trace.outcome == :violated("2 fired") and trace.events.size == 5

  mended = Set.of([1, 2])
  expect run(mended, time_first, two_never_fires).outcome.passed()
  expect replay(trace, mended, time_first, two_never_fires, is_catching) fails Diverged { event: 4 }
  expect shrink(trace, mended, time_first, two_never_fires, is_catching) fails Diverged { event: 4 }
}

fn keep_first(
  _context: Context,
  take state: State,
  input: Input<Set<Int>, Int>,
) -> Reaction<Set<Int>> {
  var next = Reaction<Set<Int>> { state }
  if input is :message(_, members) { next.state.durable = members.keys()[0] }
  next
}

fn two_is_never_kept(world: World<Set<Int>>) -> Text? {
  if world.nodes[1].durable == 2 { "2 was kept" } else { none }
}

test "a mended order of a set diverges at the ending, if that's all that it changes" {
  is_catching = each(false, true)
  trace = run(Set.of([2, 1]), keep_first, two_is_never_kept)
  expect trace.outcome == :violated("2 was kept") and trace.events.size == 4

  mended = Set.of([1, 2])
  expect run(mended, keep_first, two_is_never_kept).outcome.passed()
  expect replay(trace, mended, keep_first, two_is_never_kept, is_catching) fails Diverged {
    event: 4,
  }

  expect shrink(trace, mended, keep_first, two_is_never_kept, is_catching) fails Diverged {
    event: 4,
  }
}

test "a zero whose sign has changed doesn't diverge, and the check and the report see what it did" {
  trace = run(0.0, keep_sign, _ => none)
  expect trace.outcome.passed() and trace.events.size == 4

  var seen = List<Int>()
  again = replay(trace, -0.0, keep_sign, world => {
    seen.push(world.nodes[1].durable)
    none
  }, each(false, true))

  expect seen == [0, 0, 0, -1] and again.nodes[1].durable == -1
}

test "a saved trace replays and shrinks, though saving left out a field that's read" {
  is_catching = each(false, true)
  request = Request(id: 1, wait: 7ms)
  trace = run(request, wait, nothing_fires)
  expect trace.outcome == :violated("it fired") and trace.events.size == 5

  saved = saved_and_read(trace)
  expect saved.messages[0].body.wait == 0s

  again = replay(saved, request, wait, nothing_fires, is_catching).trace
  expect again.events == trace.events and again.outcome == trace.outcome

  small = shrink(saved, request, wait, nothing_fires, is_catching).trace
  expect small.outcome == trace.outcome and small.events[4].at == small.events[3].at + 7ms
}
