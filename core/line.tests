import random

// Each step can fill or empty more than a block.
type Count = Int where 0 <= it <= 1500
type Place = front | back | anywhere
type Step = push(Count) | remove(Count, Place)

test "a line agrees with a plain list" (steps: List<Step>, seed: Int) {
  var line = Line.new(), model = List<MessageId>(), rng = random.new(seed), pushed = 0
  for step in [Step.push(1500), :push(1500)] + steps {
    match step {
      :push(count) => for _ in 0..count {
        line.push(pushed)
        model.push(pushed)
        pushed += 1
      }
      :remove(count, place) => for _ in 0..min(count, model.size) {
        position = match place {
          :front => 0
          :back => model.size - 1
          :anywhere => rng.below(model.size)
        }

        expect line.remove(position) == model.remove(position)
      }
    }

    expect line.size == model.size
  }

  expect line.into_list() == model
}
