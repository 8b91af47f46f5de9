// Short ways for the other tests to write a fault plan.

import faultsim { Episode, Fault, PlannedFault, Trouble }

pub fn plain(faults: [(Duration, Fault)]) -> List<PlannedFault> {
  faults.map(((at, fault)) => PlannedFault { at, fault })
}

pub fn episode(take trouble: Trouble, from: Duration, until: Duration) -> List<PlannedFault> {
  whole = Episode { trouble, length: until - from }
  plain([(from, :begin(whole)), (until, :end(whole))])
}

// Jumps of node 0's clock.
pub fn jumps(times_and_sizes: [(Duration, Duration)]) -> List<PlannedFault> {
  times_and_sizes.map(((at, by)) => PlannedFault { at, fault: :jump_clock(0, by) })
}
