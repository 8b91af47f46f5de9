// Tells whether taking faults out of a plan has made it harsher, as taking out a restart can.

import ./fault { Fault }
import ./handler { NodeId }
import ./local_clock { Drift }
import ./network { Link, Route }
import ./ongoing { EpisodeId }
import ./outages { Outages }
import ./plan { Entry, Group, Plan }
import ./setup { Setup }
import ./time { Span }

// The user's own plan, which every shrunk plan is held to.
internal type Original { internal readonly plan: Plan, before_any_fault: InForce }

internal fn Original.new<D: Owned>(setup: Setup<D>) -> Original {
  Original {
    plan: Plan.new(setup.faults),
    before_any_fault: InForce { node_count: setup.nodes.size, setup_link: setup.link },
  }
}

// Whether a fault can end what another began. Taking out any other kind only makes a plan milder.
// That includes an `:end`, which goes with its beginning.
internal fn can_relieve(fault: Fault) -> Bool {
  match fault {
    :restart(_) | :heal | :drift_clock(_, _) | :set_link(_, _, _) | :set_every_link(_) => true
    :crash(_) | :partition(_) | :cut(_, _) | :jump_clock(_, _) | :begin(_) | :end(_) => false
  }
}

// Whether `plan` ever has a node down, a link cut, or a drift or a link setting in force, when
// `original` doesn't, or has the setup's own link where that's worse than the original's. Both
// are taken at their original times, from the time that `plan` has moved to 0s.
internal fn is_harsher(plan: Plan, original: Original) -> Bool {
  kept = Set.of(plan.entries.map(entry => entry.group))
  if original.plan.entries.all(entry => kept.has(entry.group) or not can_relieve(entry.fault)) {
    return false
  }

  Comparison.new(original).becomes_harsher(original.plan.entries, kept, plan.moved_by)
}

// What a shrunk plan and the original each have in force, partway through the original's entries.
// The shrunk plan has just the entries whose groups are `kept`.
internal type Comparison { in_shrunk: InForce, in_original: InForce }

internal fn Comparison.new(original: Original) -> Comparison {
  Comparison { in_shrunk: original.before_any_fault, in_original: original.before_any_fault }
}

internal fn Comparison.apply(edit self, entry: Entry, kept: Set<Group>) {
  @in_original.apply(entry)
  if kept.has(entry.group) { @in_shrunk.apply(entry) }
}

// Looks ahead through the `rest` of the original's entries. The plans are compared once all of a
// time's faults have happened.
internal fn Comparison.becomes_harsher(
  self,
  rest: [Entry],
  kept: Set<Group>,
  moved_by: Span,
) -> Bool {
  var ahead = copy self, compared = 0
  for position, entry in rest {
    ahead.apply(entry, kept)
    if rest.get(position + 1) is some(next) and next.at <= max(entry.at, moved_by) { continue }

    latest = rest[compared..position + 1]
    if latest.any(done => ahead.in_shrunk.outlasts(ahead.in_original, done.fault)) { return true }
    compared = position + 1
  }

  false
}

// Whether the entry would end anything that the shrunk plan has in force. If not, it can go
// whatever follows it.
internal fn Comparison.is_relieved_by(self, entry: Entry) -> Bool {
  var alone = InForce { node_count: @in_shrunk.node_count, setup_link: @in_shrunk.setup_link }
  alone.apply(entry)
  @in_shrunk.outlasts(alone, entry.fault)
}

// What a plan has in force at one time.
type InForce {
  node_count: Size,
  setup_link: Link,
  outages: Outages = Outages.new(),
  cuts: Set<Route> = Set(),
  sides: Map<Group, Set<NodeId>> = Map(),
  plain_drifts: Map<NodeId, Drift> = Map(),
  // Those that have begun since their node's latest plain drift, and haven't ended.
  drift_episodes: Map<NodeId, Map<Drift, Set<Group>>> = Map(),
  every_link: Link? = none,
  links: Map<Route, Link> = Map(),
}

fn InForce.apply(edit self, entry: Entry) {
  match entry.fault {
    :crash(id) => @outages.begin(id, :plain_crash)
    :restart(id) => @outages.end_all(id)
    :partition(side) => @sides[entry.group] = Set.of(side)
    :cut(from, to) => @cuts.add(Route { from, to })
    :heal => {
      @cuts = Set()
      @sides = Map()
    }
    :set_link(from, to, link) => @links[Route { from, to }] = link
    :set_every_link(link) => {
      @every_link = link
      @links = Map()
    }
    :jump_clock(_, _) => {}
    :drift_clock(id, drift) => {
      @plain_drifts[id] = drift
      _ = @drift_episodes.swap_remove(id)
    }
    :begin(episode) => match episode.trouble {
      :crash(id) => @outages.begin(id, :episode(episode_id(entry)))
      :partition(side) => @sides[entry.group] = Set.of(side)
      :drift_clock(id, drift) =>
        @drift_episodes.get_or_insert(id, Map()).get_or_insert(drift, Set()).add(entry.group)
    }
    :end(episode) => match episode.trouble {
      :crash(id) => _ = @outages.end(id, episode_id(entry))
      :partition(_) => _ = @sides.swap_remove(entry.group)
      :drift_clock(id, drift) => @end_drift(id, drift, entry.group)
    }
  }
}

// Outages only needs a number that an episode's beginning and end share, and no other episode has.
// A run counts the episodes as they begin, but here the plan has already put each in its own group.
fn episode_id(entry: Entry) -> EpisodeId { entry.group }

fn InForce.end_drift(edit self, id: NodeId, drift: Drift, group: Group) {
  edit drifts = @drift_episodes.get(id) else return
  edit groups = drifts.get(drift) else return
  _ = groups.swap_remove(group)
  if groups.is_empty() { _ = drifts.swap_remove(drift) }
}

// Whether this still has something that `fault` may just have ended in `other`. A shrunk plan has
// no fault that the original doesn't, so that's the only way for it to become harsher.
fn InForce.outlasts(self, other: InForce, fault: Fault) -> Bool {
  match fault {
    :restart(id) => @has_extra_outage(other, id)
    :heal => @has_extra_cut(other)
    :drift_clock(id, _) => @has_any_extra_drift(other, id)
    :set_link(from, to, _) => @has_extra_setting(other, Route { from, to })
    :set_every_link(_) => @has_any_extra_setting(other)
    :end(episode) => match episode.trouble {
      :crash(id) => @has_extra_outage(other, id)
      :partition(_) => @has_extra_cut(other)
      :drift_clock(id, drift) => @has_extra_drift(other, id, drift)
    }
    :crash(_) | :partition(_) | :cut(_, _) | :jump_clock(_, _) | :begin(_) => false
  }
}

fn InForce.has_extra_outage(self, other: InForce, id: NodeId) -> Bool {
  @outages.is_down(id) and not other.outages.is_down(id)
}

fn InForce.has_extra_cut(self, other: InForce) -> Bool {
  @cuts.any(route => not other.blocks(route))
    or @sides.any((group, side) => not other.sides.has(group) and not other.isolates(side))
}

fn InForce.blocks(self, route: Route) -> Bool {
  @cuts.has(route) or @sides.any((_, side) => side.has(route.from) != side.has(route.to))
}

// Whether every link between these nodes and the rest is cut, both ways. Only a cut can do that for
// two nodes that are on the same sides, so the pairs that are tried are few.
fn InForce.isolates(self, side: Set<NodeId>) -> Bool {
  ids = List.filled_by(@node_count, id => id)
  ids.group_by(id => @sides.map((_, other) => other.has(id))).all((_, together) => {
    outside = together.filter(id => not side.has(id))
    together.filter(id => side.has(id)).all(from => {
      outside.all(to => @cuts.has(Route { from, to }) and @cuts.has(Route { from: to, to: from }))
    })
  })
}

fn InForce.has_drift(self, id: NodeId, drift: Drift) -> Bool {
  @plain_drifts.get(id) == drift or (@drift_episodes.get(id) is some(drifts) and drifts.has(drift))
}

// A drift of 0 counts as none.
fn InForce.has_extra_drift(self, other: InForce, id: NodeId, drift: Drift) -> Bool {
  drift != 0 and not other.has_drift(id, drift) and @has_drift(id, drift)
}

fn InForce.has_any_extra_drift(self, other: InForce, id: NodeId) -> Bool {
  if @plain_drifts.get(id) is some(drift) and @has_extra_drift(other, id, drift) { return true }
  drifts = @drift_episodes.get(id) else return false
  drifts.any((drift, _) => @has_extra_drift(other, id, drift))
}

fn InForce.has_extra_setting(self, other: InForce, route: Route) -> Bool {
  @is_harsher_link(@links.get(route) else @every_link, other.links.get(route) else other.every_link)
}

fn InForce.has_any_extra_setting(self, other: InForce) -> Bool {
  named = Set.of(@links.keys() + other.links.keys())
  has_other_routes = named.size < @node_count * @node_count
  named.any(route => @has_extra_setting(other, route))
    or (has_other_routes and @is_harsher_link(@every_link, other.every_link))
}

// Only the setup's link may stand in for another, and only if it's no worse.
fn InForce.is_harsher_link(self, setting: Link?, other_setting: Link?) -> Bool {
  (link, other) = (setting else @setup_link, other_setting else @setup_link)
  link != other and (link != @setup_link or is_worse(link, than: other))
}

// Whether the link is worse in any one way, however much better it is in the others.
fn is_worse(link: Link, than: Link) -> Bool {
  link.loss > than.loss
    or link.duplication > than.duplication
    or link.stall > than.stall
    or link.latency.longest > than.latency.longest
    or (link.stall > 0.0 and link.stall_time.longest > than.stall_time.longest)
    or (than.keeps_order and not link.keeps_order)
}
