// A plain model of what shrinking may do to a plan, which is written from the rules alone.

import faultsim { Episode, Fault, Link, NodeId, PlannedFault }
import random { Rng }

pub const node_count = 3
pub const setup_link = Link { latency: faultsim.Delay.exactly(1us) }

// All of a random plan's faults are before this.
pub const horizon = 16us

fn any_fault(edit rng: Rng, kind: Int) -> Fault {
  (id, other) = (rng.below(node_count), rng.below(node_count))
  link = Link { latency: faultsim.Delay.exactly(rng.below(3) * 1us) }
  match kind {
    0 => if rng.chance(0.5) { :crash(id) } else { :restart(id) }
    1 => [Fault.partition([id, other]), :cut(id, other), :heal][rng.below(3)]
    2 => :drift_clock(id, faultsim.Drift(rng.below(3) * 250_000))
    3 => if rng.chance(0.5) { :set_link(id, other, link) } else { :set_every_link(link) }
    else => :jump_clock(id, rng.between(-2, 2) * 1us)
  }
}

// The faults are out of order, often tie, and are mostly of one kind so that they overlap. A few
// episodes have lost their beginning or their end.
pub fn any_plan(edit rng: Rng) -> List<PlannedFault> {
  var faults = List<PlannedFault>()
  main_kind = rng.below(5)
  for _ in 0..rng.below(14) {
    at = rng.below(10) * 1us
    kind = if rng.chance(0.7) { main_kind } else { rng.below(5) }
    fault = any_fault(edit rng, kind)
    if as_trouble(fault) is some(trouble) and rng.chance(0.4) {
      episode = Episode { trouble, length: rng.below(3) * 2us }
      if rng.chance(0.9) { faults.push(PlannedFault { at, fault: :begin(episode) }) }
      if rng.chance(0.9) {
        faults.push(PlannedFault { at: at + episode.length, fault: :end(episode) })
      }
    } else {
      faults.push(PlannedFault { at, fault })
    }
  }

  faults
}

fn as_trouble(fault: Fault) -> faultsim.Trouble? {
  match fault {
    :crash(id) => :crash(id)
    :partition(side) => :partition(side)
    :drift_clock(id, drift) => :drift_clock(id, drift)
    else => none
  }
}

// The places of the faults that have to go together.
pub fn groups(faults: [PlannedFault]) -> List<List<Int>> {
  var left = List.filled_by(faults.size, place => place).sorted_by(place => faults[place].at)
  var found = List<List<Int>>()
  while not left.is_empty() {
    first = left.remove(0)
    partner = left.find_where(place => match faults[first].fault {
      :begin(episode) => faults[place].fault == :end(episode)
      :jump_clock(id, by) => faults[place].fault == :jump_clock(id, -by)
      else => false
    })

    found.push(if partner is some(at) { [first, left.remove(at)] } else { [first] })
  }

  found
}

pub fn without(faults: [PlannedFault], places: [Int]) -> List<PlannedFault> {
  List
    .filled_by(faults.size, place => place)
    .filter(place => not places.has(place))
    .map(place => faults[place])
}

// Everything that's wrong once the faults up to `now` have happened, in words.
fn troubles(faults: [PlannedFault], now: Duration) -> Set<Text> {
  past = faults.filter(planned => planned.at <= now).sorted_by(planned => planned.at)
  var found = Set<Text>()
  for group in groups(past) {
    if group.size == 2 { continue }
    fault = past[group[0]].fault
    later = past[group[0] + 1..].map(planned => planned.fault)
    for from in 0..node_count {
      for to in 0..node_count {
        if trouble_of(fault, later, from, to) is some(words) { found.add(words) }
      }
    }
  }

  // So the setup's own link can only stand where the original had one that's as bad.
  for from in 0..node_count {
    for to in 0..node_count {
      link = past.filter_map(planned => link_set_by(planned.fault, from, to)).last() else setup_link
      if hazards(link).has_all(hazards(setup_link)) {
        found.add("{from} to {to} is as bad as the setup's link")
      }
    }
  }

  found
}

// All that a link can do to a message, in words. It's only exact for chances in tenths, and for
// times of a few microseconds.
pub fn hazards(link: Link) -> Set<Text> {
  var found = Set<Text>()
  for n in 1..=10 {
    if link.loss >= F64(n) / 10.0 { found.add("lose {n} in 10") }
    if link.duplication >= F64(n) / 10.0 { found.add("repeat {n} in 10") }
    if link.stall >= F64(n) / 10.0 { found.add("stall {n} in 10") }
    if link.latency.longest >= n * 1us { found.add("take {n}us") }
    if link.stall > 0.0 and link.stall_time.longest >= n * 1us { found.add("stall for {n}us") }
  }

  if not link.keeps_order { found.add("reorder") }
  found
}

// What a fault still does to one node or to its link to another, after the `later` ones.
fn trouble_of(fault: Fault, later: [Fault], from: NodeId, to: NodeId) -> Text? {
  is_cut = match fault {
    :partition(side) | :begin(Episode { trouble: :partition(side), .. }) =>
      side.has(from) != side.has(to)
    else => fault == :cut(from, to)
  }

  if is_cut and not later.has(:heal) { return "{from} to {to} is cut" }
  if link_set_by(fault, from, to) is some(link)
      and link != setup_link
      and later.all(other => link_set_by(other, from, to) is none) {
    return "{from} to {to} is {link}"
  }

  match fault {
    :crash(id) | :begin(Episode { trouble: :crash(id), .. }) if not later.has(:restart(id)) =>
      "{id} is down"
    :drift_clock(id, drift) | :begin(Episode { trouble: :drift_clock(id, drift), .. })
      if drift != 0 and not later.any(other => other is :drift_clock(same, _) and same == id) =>
        "{id} drifts by {drift}"
    else => none
  }
}

fn link_set_by(fault: Fault, from: NodeId, to: NodeId) -> Link? {
  match fault {
    :set_link(sender, recipient, link) if (sender, recipient) == (from, to) => link
    :set_every_link(link) => link
    else => none
  }
}

pub fn is_harsher(plan: [PlannedFault], original: [PlannedFault], moved_by: Duration) -> Bool {
  List.filled_by(horizon.micros(), micros => micros * 1us).any(now => {
    not troubles(original, now + moved_by).has_all(troubles(plan, now))
  })
}
