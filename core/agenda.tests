test "simultaneous jobs come out in the order that they were scheduled" {
  var agenda = Agenda<Int>.new()
  for job in 0..100 { agenda.schedule(5ms, job) }
  for job in 0..100 { expect agenda.next() == job and agenda.now == 5ms }
  expect agenda.next() is none
}

// With so few delays, many jobs are simultaneous.
type Ticks = Int where 0 <= it <= 3
type Step = schedule(Ticks) | next | keep_even

test "an agenda agrees with a list that's searched from the start" (steps: List<Step>) {
  var agenda = Agenda<Int>.new(), model = List<(Duration, Int)>(), now = 0s
  for job, step in steps {
    match step {
      :schedule(ticks) => {
        agenda.schedule(ticks * 1ms, job)
        model.push((now + ticks * 1ms, job))
      }
      :next => if model.find_min_by(entry => entry.0) is some(first) {
        (at, expected) = model.remove(first)
        now = at
        expect agenda.next() == expected
      } else {
        expect agenda.next() is none
      }
      :keep_even => {
        agenda.retain(kept => kept % 2 == 0)
        model.retain(entry => entry.1 % 2 == 0)
      }
    }

    expect agenda.now == now and agenda.size() == model.size
  }
}
