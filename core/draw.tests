import random

test "a delay can be either end of its range, and nothing outside it" {
  delay = Delay.between(3us, 5us)
  expect [u64(0), 1, 2, 3].map(number => duration(delay, () => number)) == [3us, 4us, 5us, 3us]
}

test "a choice with one outcome takes no number" {
  var taken = 0
  expect duration(Delay.exactly(1s), () => counted(edit taken)) == 1s
  expect below(1, () => counted(edit taken)) == 0
  expect happens(1.0, () => counted(edit taken)) and not happens(0.0, () => counted(edit taken))
  expect taken == 0
}

fn counted(edit taken: Int) -> u64 {
  taken += 1
  7
}

test "the number 0 makes the mildest choice" {
  expect not happens(0.999, () => 0)
  expect duration(Delay.between(1ms, 1h), () => 0) == 1ms
}

test "a chance comes up about as often as it says" {
  percent = each(1, 25, 90)
  var rng = random.new(1), hits = 0
  for _ in 0..20_000 {
    if happens(F64(percent) / 100.0, () => rng.next()) { hits += 1 }
  }

  expect (hits - 200 * percent).abs() < 150
}
