import /tests/plans { plain }

fn plan_of(faults: [(Duration, Fault)]) -> Plan { Plan.new(plain(faults)) }

fn Plan.times(self) -> List<Duration> { @faults().map(planned => planned.at) }

// The times of each group's faults.
fn Plan.grouped_times(self) -> List<List<Duration>> {
  @beginnings().map(first => {
    @entries.filter(entry => entry.group == first.group).map(entry => entry.at)
  })
}

const outage = Episode { trouble: :crash(0), length: 2s }

test "an end goes with the earliest equal episode that has begun and not ended" {
  plan = plan_of([
    (4s, :end(outage)),
    (2s, :begin(outage)),
    (1s, :begin(outage)),
    (3s, :end(outage)),
    (0s, :end(outage)),
    (5s, :begin(outage)),
    (6s, :end(Episode { ..outage, length: 1s })),
  ])

  expect plan.grouped_times() == [[0s], [1s, 3s], [2s, 4s], [5s], [6s]]
}

test "a jump goes with its node's next unpaired jump by the opposite amount" {
  plan = plan_of([
    (1s, :jump_clock(0, 5ms)),
    (2s, :jump_clock(0, 5ms)),
    (3s, :jump_clock(1, -5ms)),
    (4s, :jump_clock(0, -5ms)),
    (5s, :jump_clock(0, -5ms)),
    (6s, :jump_clock(0, -5ms)),
    (7s, :jump_clock(0, 5ms)),
    (8s, :jump_clock(0, 0s)),
    (9s, :jump_clock(0, 0s)),
  ])

  expect plan.grouped_times() == [[1s, 4s], [2s, 5s], [3s], [6s, 7s], [8s, 9s]]
}

test "a group is taken out whole, and the rest keep their places" {
  plan = plan_of([(5s, :heal), (3s, :end(outage)), (1s, :begin(outage)), (2s, :crash(1))])
  expect plan.times() == [5s, 3s, 1s, 2s]
  expect plan.without(plan.entries[..1]).times() == [5s, 2s]
}

test "skipping time takes out the groups that began in it, and moves the rest" {
  plan = plan_of([(1s, :begin(outage)), (3s, :end(outage)), (5s, :heal)])
  expect plan.skipping(1s)?.times() == [0s, 2s, 4s]
  expect plan.skipping(1s)?.skipping(1s)?.times() == [3s]
}

test "a plain fault at 0s stays there, and nothing is moved to join it" {
  plan = plan_of([(3s, :restart(1)), (0s, :crash(1)), (0s, :begin(outage)), (2s, :end(outage))])
  expect plan.skipping(1s)?.times() == [2s, 0s]
  expect plan.skipping(3s) is none
}
