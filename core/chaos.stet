// Makes random fault plans. They're plain lists, so they can be joined, edited and saved.

import ./draw { Delay, Supply }
import ./fault { Fault, PlannedFault }
import ./handler { NodeId }
import ./local_clock { Drift }
import ./time { Span }

// Trouble that comes and goes: a calm gap, then an episode, and so on. The last episode is over by
// `until`, so a run that goes on for longer shows whether the system recovers.
pub data Episodes { gap: Delay, length: Delay, until: Span }
  where gap.longest + length.longest > 0s, "a gap or an episode has to be able to take some time"

// Crashes one of these nodes for each episode, and restarts it at the end. To have several down at
// once, join several plans.
pub fn Episodes.crashes(self, nodes: [NodeId], random: Supply) -> List<PlannedFault> {
  if nodes.is_empty() { return [] }
  plan(@periods(random), () => {
    id = nodes[draw.below(nodes.size, random)]
    (:crash(id), :restart(id))
  })
}

// Cuts some of these nodes off from all the others for each episode, but never all of them unless
// there's only one. An episode ends by healing the whole network, including what other plans have
// cut.
pub fn Episodes.partitions(self, nodes: [NodeId], random: Supply) -> List<PlannedFault> {
  if nodes.is_empty() { return [] }
  plan(@periods(random), () => {
    size = if nodes.size == 1 { 1 } else { 1 + draw.below(nodes.size - 1, random) }
    var rest = copy nodes, side = List<NodeId>()
    while side.size < size { side.push(rest.swap_remove(draw.below(rest.size, random))) }
    (:partition(side.sorted()), :heal)
  })
}

// Moves one of these nodes' clocks forward or back for each episode, and undoes that at the end.
pub fn Episodes.clock_jumps(
  self,
  nodes: [NodeId],
  size: Delay,
  random: Supply,
) -> List<PlannedFault> {
  if nodes.is_empty() { return [] }
  plan(@periods(random), () => {
    id = nodes[draw.below(nodes.size, random)]
    by = draw.duration(size, random) * draw_sign(random)
    (:jump_clock(id, by), :jump_clock(id, -by))
  })
}

// Makes one of these nodes' clocks run fast or slow for each episode, by up to `most`. At the end
// it runs at the true rate again, and keeps what it gained or lost.
pub fn Episodes.clock_drifts(
  self,
  nodes: [NodeId],
  most: Drift,
  random: Supply,
) -> List<PlannedFault> {
  require 0 <= most < 1_000_000

  if nodes.is_empty() { return [] }
  plan(@periods(random), () => {
    id = nodes[draw.below(nodes.size, random)]
    drift = Drift(draw.below(Int(most) + 1, random) * draw_sign(random))
    (:drift_clock(id, drift), :drift_clock(id, 0))
  })
}

data Period { start: Span, end: Span }

fn Episodes.periods(self, random: Supply) -> List<Period> {
  var periods = List<Period>(), now: Span = 0s
  loop {
    start = now + draw.duration(@gap, random)
    if start >= @until { return periods }

    // Time has to move on, even if the gap and the length are both drawn as 0s.
    end = max(start + draw.duration(@length, random), now + 1us)
    now = min(end, @until)
    periods.push(Period { start, end: now })
  }
}

// `choose` returns the faults that begin and end an episode.
fn plan(periods: [Period], choose: fn() -> (Fault, Fault)) -> List<PlannedFault> {
  var faults = List<PlannedFault>()
  for period in periods {
    (first, last) = choose()
    faults.push(PlannedFault { at: period.start, fault: first })
    faults.push(PlannedFault { at: period.end, fault: last })
  }

  faults
}

fn draw_sign(random: Supply) -> Int {
  if draw.below(2, random) == 0 { 1 } else { -1 }
}
