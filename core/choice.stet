// Says what each of a run's random numbers is for. A run and a replay take no notice of that, but
// shrinking uses it to make the same choices in a run that has changed.

import ./draw { Chance, Delay }
import ./handler { NodeId }
import ./network { Route }
import ./time { Span }

internal type Topic =
  | duplication(Route)
  | loss(Route)
  | latency(Route)
  | stall(Route)
  | stall_time(Route)
  | service_time(NodeId)
  | next_message(NodeId)
  | timer(NodeId)

// What the setup or the handler allows. A `place` is any of those in a queue.
internal type Range = chance(Chance) | delay(Delay) | place

internal data Choice { topic: Topic, range: Range }

// Gives 64 bits for a choice.
internal type Chooser = fn(Choice) -> u64

// The same, and is told the virtual time.
internal type TimedChooser = fn(Span, Choice) -> u64

internal fn duration(topic: Topic, delay: Delay, choose: Chooser) -> Span {
  draw.duration(delay, () => choose(Choice { topic, range: :delay(delay) }))
}

internal fn happens(topic: Topic, chance: Chance, choose: Chooser) -> Bool {
  draw.happens(chance, () => choose(Choice { topic, range: :chance(chance) }))
}
