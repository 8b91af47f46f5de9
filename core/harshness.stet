// Tells whether taking faults out of a plan has made it harsher, as taking out a restart can.

import ./fault { Fault }
import ./handler { NodeId }
import ./local_clock { Drift }
import ./network { Link, Route }
import ./outages { Outages }
import ./plan { Entry, Group, Plan }
import ./setup { Setup }
import ./time { Horizon, Span }

// The user's own plan, which every shrunk plan is held to.
internal type Original { internal readonly plan: Plan, before_any_fault: InForce }

internal fn Original.new<D: Owned>(setup: Setup<D>) -> Original {
  Original {
    plan: Plan.new(setup.faults),
    before_any_fault: InForce { node_count: setup.nodes.size, usual_link: setup.link },
  }
}

// Whether a fault can end what another began. Taking out any other kind only makes a plan milder.
// That includes an `:end`, which goes with its beginning.
internal fn can_relieve(fault: Fault) -> Bool {
  match fault {
    :restart(_) | :heal | :drift_clock(_, _) | :set_link(_, _, _) | :set_every_link(_) => true
    :crash(_) | :partition(_) | :cut(_, _) | :jump_clock(_, _) | :begin(_) | :end(_) => false
  }
}

// Whether `plan` ever has a node down, a link cut, or a drift or a link setting in force, when
// `original` doesn't, or has the setup's usual link where that's worse than the original's. Both
// are taken at their original times, from the time that `plan` has moved to 0s.
internal fn is_harsher(plan: Plan, original: Original) -> Bool {
  kept = Set.of(plan.entries.map(entry => entry.group))
  if original.plan.entries.all(entry => kept.has(entry.group) or not can_relieve(entry.fault)) {
    return false
  }

  nothing = original.before_any_fault
  becomes_harsher(nothing, nothing, original.plan.entries, kept, plan.moved_by)
}

// Takes out each group that begins past the horizon, unless the plan would then be harsher than
// `original`. It mustn't be harsher to begin with.
//
// They're decided from first to last, since a drift or a link setting can be needed just to replace
// the one before it.
internal fn without_late_faults(plan: Plan, original: Original, horizon: Horizon) -> Plan {
  late = plan.late_beginnings(horizon)
  if late.is_empty() { return plan }

  relievers = Set.of(late.filter(first => can_relieve(first.fault)).map(first => first.group))
  var kept = Set.of(plan.beginnings(horizon).map(first => first.group)).union(relievers)
  var now = copy original.before_any_fault, before = copy original.before_any_fault
  for position, entry in original.plan.entries {
    if relievers.has(entry.group) {
      kept.swap_remove(entry.group)
      if now.is_relieved_by(entry)
          and becomes_harsher(
            copy now,
            copy before,
            original.plan.entries[position..],
            kept,
            plan.moved_by,
          ) {
        kept.add(entry.group)
      }
    }

    before.apply(entry)
    if kept.has(entry.group) { now.apply(entry) }
  }

  plan.without(late.filter(first => not kept.has(first.group)))
}

// Goes on through the `rest` of the original's entries, from what the plan and the original have in
// force so far. They're compared once all of a time's faults have happened.
fn becomes_harsher(
  take plan: InForce,
  take original: InForce,
  rest: [Entry],
  kept: Set<Group>,
  moved_by: Span,
) -> Bool {
  var now = plan, before = original, compared = 0
  for position, entry in rest {
    before.apply(entry)
    if kept.has(entry.group) { now.apply(entry) }
    if rest.get(position + 1) is some(next) and next.at <= max(entry.at, moved_by) { continue }

    if rest[compared..position + 1].any(done => now.outlasts(before, done.fault)) { return true }
    compared = position + 1
  }

  false
}

// What a plan has in force at one time.
type InForce {
  node_count: Size,
  usual_link: Link,
  outages: Outages = Outages.new(),
  cuts: Set<Route> = Set(),
  sides: Map<Group, Set<NodeId>> = Map(),
  plain_drifts: Map<NodeId, Drift> = Map(),
  // Those that have begun since their node's latest plain drift, and haven't ended.
  drift_episodes: Map<NodeId, Map<Drift, Set<Group>>> = Map(),
  every_link: Link? = none,
  links: Map<Route, Link> = Map(),
}

fn InForce.apply(edit self, entry: Entry) {
  match entry.fault {
    :crash(id) => @outages.begin(id, :plain_crash)
    :restart(id) => @outages.end_all(id)
    :partition(side) => @sides[entry.group] = Set.of(side)
    :cut(from, to) => @cuts.add(Route { from, to })
    :heal => {
      @cuts = Set()
      @sides = Map()
    }
    :set_link(from, to, link) => @links[Route { from, to }] = link
    :set_every_link(link) => {
      @every_link = link
      @links = Map()
    }
    :jump_clock(_, _) => {}
    :drift_clock(id, drift) => {
      @plain_drifts[id] = drift
      _ = @drift_episodes.swap_remove(id)
    }
    :begin(episode) => match episode.trouble {
      :crash(id) => @outages.begin(id, :episode(entry.group))
      :partition(side) => @sides[entry.group] = Set.of(side)
      :drift_clock(id, drift) =>
        @drift_episodes.get_or_insert(id, Map()).get_or_insert(drift, Set()).add(entry.group)
    }
    :end(episode) => match episode.trouble {
      :crash(id) => _ = @outages.end(id, entry.group)
      :partition(_) => _ = @sides.swap_remove(entry.group)
      :drift_clock(id, drift) => @end_drift(id, drift, entry.group)
    }
  }
}

fn InForce.end_drift(edit self, id: NodeId, drift: Drift, group: Group) {
  edit drifts = @drift_episodes.get(id) else return
  edit groups = drifts.get(drift) else return
  _ = groups.swap_remove(group)
  if groups.is_empty() { _ = drifts.swap_remove(drift) }
}

// Whether the entry would end anything that's in force. If not, it can go whatever follows it.
fn InForce.is_relieved_by(self, entry: Entry) -> Bool {
  var alone = InForce { node_count: @node_count, usual_link: @usual_link }
  alone.apply(entry)
  @outlasts(alone, entry.fault)
}

// Whether this still has something that `fault` may just have ended in the original. It has no
// fault that the original doesn't, so that's the only way for it to become harsher.
fn InForce.outlasts(self, original: InForce, fault: Fault) -> Bool {
  match fault {
    :restart(id) => @has_extra_outage(original, id)
    :heal => @has_extra_cut(original)
    :drift_clock(id, _) => @has_any_extra_drift(original, id)
    :set_link(from, to, _) => @has_extra_setting(original, Route { from, to })
    :set_every_link(_) => @has_any_extra_setting(original)
    :end(episode) => match episode.trouble {
      :crash(id) => @has_extra_outage(original, id)
      :partition(_) => @has_extra_cut(original)
      :drift_clock(id, drift) => @has_extra_drift(original, id, drift)
    }
    :crash(_) | :partition(_) | :cut(_, _) | :jump_clock(_, _) | :begin(_) => false
  }
}

fn InForce.has_extra_outage(self, original: InForce, id: NodeId) -> Bool {
  @outages.is_down(id) and not original.outages.is_down(id)
}

fn InForce.has_extra_cut(self, original: InForce) -> Bool {
  @cuts.any(route => not original.blocks(route))
    or @sides.any((group, side) => not original.sides.has(group) and not original.isolates(side))
}

fn InForce.blocks(self, route: Route) -> Bool {
  @cuts.has(route) or @sides.any((_, side) => side.has(route.from) != side.has(route.to))
}

// Whether every link between these nodes and the rest is cut, both ways. Only a cut can do that for
// two nodes that are on the same sides, so the pairs that are tried are few.
fn InForce.isolates(self, side: Set<NodeId>) -> Bool {
  ids = List.filled_by(@node_count, id => id)
  ids.group_by(id => @sides.map((_, other) => other.has(id))).all((_, together) => {
    outside = together.filter(id => not side.has(id))
    together.filter(id => side.has(id)).all(from => {
      outside.all(to => @cuts.has(Route { from, to }) and @cuts.has(Route { from: to, to: from }))
    })
  })
}

fn InForce.has_drift(self, id: NodeId, drift: Drift) -> Bool {
  @plain_drifts.get(id) == drift or (@drift_episodes.get(id) is some(drifts) and drifts.has(drift))
}

// A drift of 0 counts as none.
fn InForce.has_extra_drift(self, original: InForce, id: NodeId, drift: Drift) -> Bool {
  drift != 0 and not original.has_drift(id, drift) and @has_drift(id, drift)
}

fn InForce.has_any_extra_drift(self, original: InForce, id: NodeId) -> Bool {
  if @plain_drifts.get(id) is some(drift) and @has_extra_drift(original, id, drift) { return true }
  drifts = @drift_episodes.get(id) else return false
  drifts.any((drift, _) => @has_extra_drift(original, id, drift))
}

fn InForce.has_extra_setting(self, original: InForce, route: Route) -> Bool {
  @is_extra(@links.get(route) else @every_link, original.links.get(route) else original.every_link)
}

fn InForce.has_any_extra_setting(self, original: InForce) -> Bool {
  named = Set.of(@links.keys() + original.links.keys())
  has_other_routes = named.size < @node_count * @node_count
  named.any(route => @has_extra_setting(original, route))
    or (has_other_routes and @is_extra(@every_link, original.every_link))
}

// Only the usual link may stand in for another, and only if it's no worse.
fn InForce.is_extra(self, setting: Link?, original: Link?) -> Bool {
  (link, before) = (setting else @usual_link, original else @usual_link)
  link != before and (link != @usual_link or is_worse(link, than: before))
}

// Whether the link is worse in any one way, however much better it is in the others.
fn is_worse(link: Link, than: Link) -> Bool {
  link.loss > than.loss
    or link.duplication > than.duplication
    or link.stall > than.stall
    or link.latency.longest > than.latency.longest
    or (link.stall > 0.0 and link.stall_time.longest > than.stall_time.longest)
    or (than.keeps_order and not link.keeps_order)
}
