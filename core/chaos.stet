// Makes random fault plans. They're plain lists, so they can be joined, edited and saved. An
// episode's end only undoes what that episode began, so joining plans never makes one milder.

import ./draw { Delay, Supply }
import ./fault { Episode, Fault, PlannedFault, Trouble }
import ./handler { NodeId }
import ./local_clock { Drift }
import ./time { Span }

// Trouble that comes and goes: a calm gap, then an episode, and so on. The last episode is over by
// `until`, so a run that goes on for longer shows whether the system recovers.
pub data Episodes { gap: Delay, length: Delay, until: Span }
  where gap.longest + length.longest > 0s, "a gap or an episode has to be able to take some time"

// Crashes one of these nodes for each episode, and restarts it at the end unless something else
// keeps it down. To have several down at once, join several plans.
pub fn Episodes.crashes(self, nodes: [NodeId], random: Supply) -> List<PlannedFault> {
  if nodes.is_empty() { return [] }
  plan(@periods(random), length => lasting(:crash(nodes[draw.below(nodes.size, random)]), length))
}

// Cuts some of these nodes off from all the others for each episode, but never all of them unless
// there's only one. A node that's listed again counts only at its first place.
pub fn Episodes.partitions(self, nodes: [NodeId], random: Supply) -> List<PlannedFault> {
  if nodes.is_empty() { return [] }
  ids = Set.of(nodes).keys()
  plan(@periods(random), length => {
    size = if ids.size == 1 { 1 } else { 1 + draw.below(ids.size - 1, random) }
    var rest = copy ids, side = List<NodeId>()
    while side.size < size { side.push(rest.swap_remove(draw.below(rest.size, random))) }
    lasting(:partition(side.sorted()), length)
  })
}

// Moves one of these nodes' clocks forward or back for each episode, and undoes that at the end.
pub fn Episodes.clock_jumps(
  self,
  nodes: [NodeId],
  size: Delay,
  random: Supply,
) -> List<PlannedFault> {
  if nodes.is_empty() { return [] }
  plan(@periods(random), _ => {
    id = nodes[draw.below(nodes.size, random)]
    by = draw.duration(size, random) * draw_sign(random)
    (:jump_clock(id, by), :jump_clock(id, -by))
  })
}

// Makes one of these nodes' clocks run fast or slow for each episode, by up to `most`. At the end
// it follows the latest drift that's still in force, if any, and keeps what it gained or lost.
pub fn Episodes.clock_drifts(
  self,
  nodes: [NodeId],
  most: Drift,
  random: Supply,
) -> List<PlannedFault> {
  require 0 <= most < 1_000_000

  if nodes.is_empty() { return [] }
  plan(@periods(random), length => {
    id = nodes[draw.below(nodes.size, random)]
    drift = Drift(draw.below(Int(most) + 1, random) * draw_sign(random))
    lasting(:drift_clock(id, drift), length)
  })
}

data Period { start: Span, end: Span }

fn Episodes.periods(self, random: Supply) -> List<Period> {
  var periods = List<Period>(), now: Span = 0s
  loop {
    start = now + draw.duration(@gap, random)
    if start >= @until { return periods }

    // Time has to move on, even if the gap and the length are both drawn as 0s.
    end = max(start + draw.duration(@length, random), now + 1us)
    now = min(end, @until)
    periods.push(Period { start, end: now })
  }
}

// `choose` is given the length of an episode, and returns the faults that begin and end it.
fn plan(periods: [Period], choose: fn(Span) -> (Fault, Fault)) -> List<PlannedFault> {
  var faults = List<PlannedFault>()
  for period in periods {
    (first, last) = choose(period.end - period.start)
    faults.push(PlannedFault { at: period.start, fault: first })
    faults.push(PlannedFault { at: period.end, fault: last })
  }

  faults
}

fn lasting(take trouble: Trouble, length: Span) -> (Fault, Fault) {
  episode = Episode { trouble, length }
  (:begin(episode), :end(episode))
}

fn draw_sign(random: Supply) -> Int {
  if draw.below(2, random) == 0 { 1 } else { -1 }
}
