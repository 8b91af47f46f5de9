// The choices that a run made, in a form that a slightly different run can follow.
//
// A run's random numbers are no use for that, since one message more or less gives every later
// number to another choice. So each choice is matched with the one on the same topic that was made
// nearest in time, and a wait is aimed at the time when that one ended. A run that's been disturbed
// then tends to fall back into step.

import ./choice { Choice, Topic }
import ./draw { Delay }
import ./time { Span }

// A wait is kept as the time that it ends, and any other choice as its random number.
internal type Answer = until(Duration) | number(u64)

// A wait is brought within its range when it's used.
internal const no_mishap = Answer.number(0)
internal const shortest = Answer.until(0s)
internal const longest = Answer.until(Duration.from_seconds(Int.max_value()))

data Decision { at: Duration, topic: Topic, answer: Answer }

// The decisions are in the order that they were made.
internal type Script { decisions: List<Decision> = [] }

internal fn Script.new() -> Script { Script {} }

internal fn Script.record(edit self, now: Span, choice: Choice, number: u64) {
  answer: Answer = match choice.range {
    :delay(delay) => :until(now + draw.duration(delay, () => number))
    // What didn't happen still mustn't, if a change to the plan has raised its chance.
    :chance(chance) => :number(if draw.happens(chance, () => number) { number } else { 0 })
    :place => :number(number)
  }

  @decisions.push(Decision { at: now, topic: choice.topic, answer })
}

// Makes everything earlier by `length`. What's then before 0s is kept, since it can be the nearest
// to a choice that a node makes as it starts.
internal fn Script.skipping(self, length: Span) -> Script {
  Script {
    decisions: @decisions.map(decision => Decision {
      at: decision.at - length,
      topic: decision.topic,
      answer: if decision.answer is :until(end) { :until(end - length) } else { decision.answer },
    }),
  }
}

// The positions of the decisions that lost, repeated or stalled a message.
internal fn Script.mishaps(self) -> List<Size> {
  @positions(decision => {
    decision.topic is (:loss(_) | :duplication(_) | :stall(_)) and decision.answer != :number(0)
  })
}

internal fn Script.waits(self) -> List<Size> {
  @positions(decision => decision.answer is :until(_))
}

fn Script.positions(self, is_wanted: fn(Decision) -> Bool) -> List<Size> {
  var found = List<Size>()
  for position, decision in @decisions {
    if is_wanted(decision) { found.push(position) }
  }

  found
}

// Gives each of these decisions another answer.
internal fn Script.answering(self, positions: [Size], answer: Answer) -> Script {
  var changed = copy self
  for position in positions { changed.decisions[position].answer = answer }
  changed
}

// Gives one run its random numbers, from a script.
internal type Prompter { cues: Map<Topic, List<Cue>> }

// The answers that were given on one topic at one time, and how many this run has used.
data Cue { at: Duration, answers: List<Answer>, used: Size = 0 }

internal fn Prompter.new(script: Script) -> Prompter {
  var cues = Map<Topic, List<Cue>>()
  for decision in script.decisions {
    edit own = cues.get_or_insert(decision.topic, [])
    if own.last()?.at != decision.at { own.push(Cue { at: decision.at, answers: [] }) }
    own[own.size - 1].answers.push(decision.answer)
  }

  Prompter { cues }
}

internal fn Prompter.choose(edit self, now: Span, choice: Choice) -> u64 {
  edit cues = @cues.get(choice.topic) else return improvise(choice)
  edit cue = cues[nearest(cues, now)]
  is_spare = cue.used < cue.answers.size
  if is_spare { cue.used += 1 }

  match (cue.answers[cue.used - 1], choice.range) {
    (:number(number), _) if is_spare => number
    // A timer that's set once more than in the script should still fire when it did there. But not
    // if that's now, or one that repeats would keep time from passing.
    (:until(end), :delay(delay))
      if is_spare or (end > now and delay.shortest <= end - now <= delay.longest) =>
        number_for(end - now, delay)
    else => improvise(choice)
  }
}

fn nearest(cues: [Cue], now: Span) -> Int {
  later = cues.partition_point(cue => cue.at < now)
  if later == 0 { return 0 }
  if later == cues.size or now - cues[later - 1].at < cues[later].at - now {
    later - 1
  } else {
    later
  }
}

// The number that draws this length, or the closest to it that's allowed.
fn number_for(length: Duration, delay: Delay) -> u64 {
  u64((min(max(length, delay.shortest), delay.longest) - delay.shortest).micros())
}

// A choice that isn't in the script is the mildest, except that a wait is of middling length. The
// shortest may be 0s, which could keep time from passing.
fn improvise(choice: Choice) -> u64 {
  match choice.range {
    :delay(delay) => u64((delay.longest - delay.shortest).micros().ceil_div(2))
    :chance(_) | :place => 0
  }
}
