import ./network { Route }

const wait = Delay.between(100ms, 200ms)
const timer = Choice { topic: :timer(0), range: :delay(wait) }
const loss = Choice { topic: :loss(Route { from: 0, to: 1 }), range: :chance(0.5) }
const unlucky = u64.max_value()

fn prompter_of(choices: [(Duration, Choice, u64)]) -> Prompter {
  var script = Script.new()
  for (at, choice, number) in choices { script.record(at, choice, number) }
  Prompter.new(script)
}

fn Prompter.timer_ends(edit self, now: Span) -> Duration {
  now + draw.duration(wait, () => @choose(now, timer))
}

fn Prompter.loses(edit self, now: Span) -> Bool { draw.happens(0.5, () => @choose(now, loss)) }

test "a run that hasn't changed makes the same choices" (steps: List<(Bool, Bool, u64)>) {
  var now: Span = 0s, choices = List<(Duration, Choice, u64)>()
  for (is_later, is_timer, number) in steps {
    if is_later { now += 1ms }
    choices.push((now, if is_timer { timer } else { loss }, number))
  }

  var prompter = prompter_of(choices)
  for (at, choice, number) in choices {
    if choice == timer {
      expect prompter.timer_ends(at) == at + draw.duration(wait, () => number)
    } else {
      expect prompter.loses(at) == draw.happens(0.5, () => number)
    }
  }
}

test "a choice that's left out or added doesn't shift the later ones" {
  var prompter =
    prompter_of([(1s, loss, 0), (2s, loss, unlucky), (3s, loss, 0), (4s, loss, unlucky)])
  expect [2s, 2100ms, 3s, 3900ms, 5s].map(at => prompter.loses(at))
    == [true, false, false, true, false]
}

test "a wait ends when it did before, or as close to that as is allowed" {
  script = [(1s, timer, u64(30_000)), (2s, timer, u64(30_000))]
  var prompter = prompter_of(script)
  expect prompter.timer_ends(990ms) == 1130ms and prompter.timer_ends(1010ms) == 1130ms
  expect prompter.timer_ends(2050ms) == 2150ms
}

test "a choice that isn't in the script loses nothing, and lets time pass" {
  var prompter = prompter_of([(1s, timer, 0)])
  expect prompter.timer_ends(1s) == 1100ms and prompter.timer_ends(5s) == 5150ms
  expect not prompter.loses(1s)
  expect improvise(Choice { topic: :timer(0), range: :delay(Delay.between(0s, 1us)) }) == 1
}

test "skipping time makes each choice that much earlier" {
  var script = Script.new()
  script.record(950ms, timer, 80_000)
  script.record(2s, loss, 0)
  script.record(3s, loss, unlucky)

  var prompter = Prompter.new(script.skipping(1s))
  expect prompter.timer_ends(0s) == 130ms and not prompter.loses(1s) and prompter.loses(2s)
}

test "whatever the script says, it lets time pass once it has used its answers" (
  steps: List<(Bool, u8)>,
  asked_at: u8,
  is_shortened: Bool,
) {
  delay = Delay.between(0s, 3us)
  choice = Choice { topic: :timer(0), range: :delay(delay) }
  var now: Span = 0s, script = Script.new()
  for (is_later, number) in steps {
    if is_later { now += 1us }
    script.record(now, choice, number)
  }

  if is_shortened { script = script.answering(script.waits(), shortest) }
  var prompter = Prompter.new(script)
  for _ in steps { _ = prompter.choose(Int(asked_at) * 1us, choice) }
  expect draw.duration(delay, () => prompter.choose(Int(asked_at) * 1us, choice)) > 0s
}
