// Holds replays and shrinking to plain runs with the same setup and numbers. The messages have
// every kind of part that `==` overlooks, and what's seen of them is compared as the handlers read
// it.

import bytes { Bytes }
import faultsim { Context, Diverged, Link, Setup }
import random
import ./saving { saved_and_read }

// Neither `==` nor saving keeps the hint.
type Tag { id: Int, hint: Int = 0 }

Tag is Bytes { skip hint }

Tag is Shown {
  fn text(self) -> Text { "tag {@id}" }
}

Tag is Equal {
  fn equals(self, other: Self) -> Bool { @id == other.id }
}

data Note { number: Int, members: Set<Int>, votes: Map<Int, Int>, zero: F64, tag: Frozen<Tag> }

Note is Bytes

// Notes with the same number are equal. Each of the secret's four bits is hidden in another part.
fn note(number: Int, secret: Int) -> Note {
  Note {
    number,
    members: Set.of([secret & 1, 1 - (secret & 1)]),
    votes: Map.of_pairs([(secret & 2, 0), (2 - (secret & 2), 0)]),
    zero: if (secret & 4) == 0 { 0.0 } else { -0.0 },
    tag: Frozen.of(Tag { id: 1, hint: secret & 8 }),
  }
}

fn Note.secret(self) -> Int {
  @members.keys()[0] + @votes.keys()[0] + 4 * Int(@zero.bits() >> 63) + @tag.hint
}

// What a secret affects, besides the state of the node that reads it.
type Effect = nothing | timer | later_message | recipient | outcome

// The nodes' code. Each note's secret has the bits of `change` flipped.
data Design { effect: Effect, change: Int = 0 }

// The secrets that a node has read.
type Diary = List<Int>

type State = faultsim.State<Diary, Int>
type Reaction = faultsim.Reaction<Diary, Int, Note, Int>
type World = faultsim.World<Diary, Int, Note, Int>
type Trace = faultsim.Trace<Diary, Note, Int>
type Report = faultsim.Report<Diary, Int, Note, Int>

fn Design.recover(self, context: Context, take diary: Diary) -> Reaction {
  var next = Reaction { state: State { durable: diary, volatile: 0 } }
  for to in 0..3 { next.send(to, note(0, (5 * context.id + to) ^ @change)) }
  next
}

fn Design.handle(self, take state: State, input: faultsim.Input<Note, Int>) -> Reaction {
  var next = Reaction { state }
  :message(from, received) = input else return next
  secret = received.secret()
  next.state.durable.push(secret)
  next.set_timer(if @effect is :timer { secret } else { 0 }, 1ms, jitter: 5ms)
  next.send(
    if @effect is :recipient { secret % 3 } else { from },
    note(if @effect is :later_message { secret } else { 0 }, ((secret + 7) % 16) ^ @change),
  )
  next
}

// Fails once a node has read five secrets, and writes down all that it's shown.
fn Design.check(self, world: World, edit views: List<Text>) -> Text? {
  diaries = world.nodes.map(node => node.durable)
  views.push("{world.now} {diaries} {world.messages.map(message => message.body.secret())}")
  diary = try diaries.first_where(diary => diary.size == 5)
  if @effect is :outcome { "read {diary}" } else { "read five" }
}

fn Design.run(
  self,
  setup: Setup<Diary>,
  supply: faultsim.Supply,
  edit views: List<Text>,
) -> Report {
  faultsim.run(
    setup,
    supply,
    (_, state, input) => @handle(state, input),
    (context, diary) => @recover(context, diary),
    world => @check(world, edit views),
  )
}

// A run that has gone another way may need more numbers than the trace has.
fn Design.run_again(self, trace: Trace, edit views: List<Text>) -> Report {
  var draws = trace.draws.reversed()
  @run(trace.setup, () => draws.pop() else 0, edit views)
}

fn Design.replay(self, trace: Trace, is_catching: Bool, edit views: List<Text>) -> Report {
  if is_catching {
    faultsim.replay_catching(
      trace,
      (_, state, input) => @handle(state, input),
      (context, diary) => @recover(context, diary),
      world => @check(world, edit views),
    )
  } else {
    faultsim.replay(
      trace,
      (_, state, input) => @handle(state, input),
      (context, diary) => @recover(context, diary),
      world => @check(world, edit views),
    )
  }
}

fn Design.shrink(self, trace: Trace, is_catching: Bool, max_tries: Size) -> Report {
  shrunk = if is_catching {
    faultsim.shrink_catching(
      trace,
      (_, state, input) => @handle(state, input),
      (context, diary) => @recover(context, diary),
      (world, edit views) => @check(world, edit views),
      List<Text>(),
      max_tries,
    )
  } else {
    faultsim.shrink(
      trace,
      (_, state, input) => @handle(state, input),
      (context, diary) => @recover(context, diary),
      (world, edit views) => @check(world, edit views),
      List<Text>(),
      max_tries,
    )
  }

  shrunk.report
}

// A trace that may have been saved, and the code to replay it with, which may have been changed.
fn any_case(seed: Int) -> (Trace, Design) {
  var rng = random.new(seed), views = List<Text>()
  var setup = Setup<Diary> {
    nodes: [[], [], []],
    time_limit: if rng.chance(0.2) { 10ms } else { 10s },
    link: Link { loss: 0.1, duplication: 0.2 },
  }

  (id, at) = (rng.below(3), rng.below(10) * 1ms)
  setup.plan(at, :crash(id))
  setup.plan(at + 2ms, :restart(id))

  effect = Effect.all[rng.below(Effect.all.size)]
  var trace = Design { effect }.run(setup, () => rng.next(), edit views).trace
  if rng.chance(0.5) { trace = saved_and_read(trace) }

  (trace, Design { effect, change: [0, 0, 1, 2, 4, 8, 15][rng.below(7)] })
}

fn first_difference(run: Trace, trace: Trace) -> Size? {
  for position, event in run.events {
    sent = run.messages.filter(message => message.sent_by == position)
    recorded = trace.messages.filter(message => message.sent_by == position)
    if trace.events.get(position) != event or sent != recorded { return position }
  }

  if run == trace { none } else { run.events.size }
}

fn is_same_report(a: Report, b: Report) -> Bool {
  a.trace == b.trace
    and a.trace.messages.map(sent => sent.body.secret())
      == b.trace.messages.map(sent => sent.body.secret())
    and a.nodes.map(node => node.durable) == b.nodes.map(node => node.durable)
}

test "a replay shows what a run with its numbers does, up to where that leaves the trace" (
  seed: Int,
) {
  (trace, design) = any_case(seed)
  is_catching = each(false, true)
  var in_run = List<Text>(), in_replay = List<Text>()
  run = design.run_again(trace, edit in_run)
  if first_difference(run.trace, trace) is some(event) {
    expect design.change != 0
    expect design.replay(trace, is_catching, edit in_replay) fails Diverged { event }
    expect in_replay == in_run.first_items(event + 1)
  } else {
    expect is_same_report(design.replay(trace, is_catching, edit in_replay), run)
    expect in_replay == in_run
  }
}

test "shrinking gives a run that the handlers produce, or diverges where theirs does" (seed: Int) {
  (trace, design) = any_case(seed)
  (is_catching, max_tries) = (each(false, true), each(0, 5))
  var views = List<Text>()
  if first_difference(design.run_again(trace, edit views).trace, trace) is some(event) {
    expect design.shrink(trace, is_catching, max_tries) fails Diverged { event }
  } else if trace.outcome.passed() {
    expect design.shrink(trace, is_catching, max_tries) fails faultsim.NotAFailure { .. }
  } else {
    small = design.shrink(trace, is_catching, max_tries)
    expect is_same_report(small, design.run_again(small.trace, edit views))
  }
}

test "a note hides any secret from `==`" {
  secret = each(0..16)
  expect note(0, secret) == note(0, 0) and note(0, secret).secret() == secret
}
