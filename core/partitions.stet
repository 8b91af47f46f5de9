// Which nodes are cut off from which.

import ./handler { NodeId }
import ./network { Route }
import ./ongoing { EpisodeId }

// Nodes that no partition has separated. An island is named after the split that made it, and one
// of the nodes that it had then.
data Island { split: Size, founder: NodeId }

// Keeping each node's island makes a message cost the same however many partitions there have been.
// The nodes that no partition has named are together, and have no entry.
internal type Partitions {
  islands: Map<NodeId, Island> = Map(),
  split_count: Size = 0,
  cut_routes: Set<Route> = Set(),
  // Islands can't be put together again, so the episodes that are in force are kept apart from
  // them, along with those that have each node on their side. A node that's on no side has no
  // entry.
  episodes: Set<EpisodeId> = Set(),
  sides: Map<NodeId, Set<EpisodeId>> = Map(),
}
  claim every _, island in @islands { island.split < @split_count }
  claim every _, episodes in @sides { not episodes.is_empty() }

internal fn Partitions.new() -> Partitions {
  claim every route: Route { not result.blocks(route) }

  Partitions {}
}

spec fn Partitions.has_on_side(self, episode: EpisodeId, node: NodeId) -> Bool {
  @sides.get(node) is some(episodes) and episodes.has(episode)
}

// Whether an episode that's in force has just one end of the route on its side.
spec fn Partitions.covers(self, episode: EpisodeId, route: Route) -> Bool {
  @has_on_side(episode, route.from) != @has_on_side(episode, route.to)
}

spec fn Partitions.has_plain_fault_across(self, route: Route) -> Bool {
  @cut_routes.has(route) or @islands.get(route.from) != @islands.get(route.to)
}

internal fn Partitions.blocks(self, route: Route) -> Bool {
  claim result
    == (@has_plain_fault_across(route) or any episode: EpisodeId { @covers(episode, route) })

  @cut_routes.has(route)
    or @islands.get(route.from) != @islands.get(route.to)
    or (not @sides.is_empty() and @has_episode_across(route))
}

fn Partitions.has_episode_across(self, route: Route) -> Bool {
  route.from != route.to and @sides.get(route.from) != @sides.get(route.to)
}

internal fn Partitions.split(edit self, side: [NodeId]) {
  claim every route: Route {
    @blocks(route) == ((old self).blocks(route) or side.has(route.from) != side.has(route.to))
  }

  // The side's nodes leave their islands, and those that were together stay together.
  spec before = @islands
  var founders = Map<Island?, NodeId>()
  for at, id in side {
    invariant every island, founder in founders { before.get(founder) == island }
    invariant every node: NodeId {
      if side[..at].has(node) {
        founders.get(before.get(node)) is some(founder)
          and @islands.get(node) == Island { split: @split_count, founder }
      } else {
        @islands.get(node) == before.get(node)
      }
    }

    island = @islands.get(id)
    if island?.split == @split_count { continue }  // The side names this node twice.
    founder = founders.get_or_insert(island, id)
    @islands[id] = Island { split: @split_count, founder }
  }

  @split_count += 1
}

internal fn Partitions.cut(edit self, cut: Route) {
  claim every route: Route { @blocks(route) == ((old self).blocks(route) or route == cut) }

  @cut_routes.add(cut)
}

internal fn Partitions.begin(edit self, episode: EpisodeId, side: [NodeId]) {
  claim every route: Route {
    @has_plain_fault_across(route) == (old self).has_plain_fault_across(route)
  }

  claim every other: EpisodeId, node: NodeId {
    @has_on_side(other, node)
      == ((old self).has_on_side(other, node) or (other == episode and side.has(node)))
  }

  @episodes.add(episode)
  for id in side { @sides.get_or_insert(id, Set()).add(episode) }
}

// Returns whether the episode was the only partition or cut in force.
internal fn Partitions.end(edit self, episode: EpisodeId, side: [NodeId]) -> Bool {
  // It opens no link that a plain fault or another episode has cut.
  claim every route: Route {
    @has_plain_fault_across(route) == (old self).has_plain_fault_across(route)
  }

  claim every other: EpisodeId, node: NodeId {
    @has_on_side(other, node)
      == ((old self).has_on_side(other, node)
        and not (other == episode and (old @episodes).has(episode) and side.has(node)))
  }

  if not @episodes.swap_remove(episode) { return false }
  for id in side {
    edit episodes = @sides.get(id) else continue  // The side names this node twice.
    _ = episodes.swap_remove(episode)
    if episodes.is_empty() { _ = @sides.swap_remove(id) }
  }

  @episodes.is_empty() and @split_count == 0 and @cut_routes.is_empty()
}

internal fn Partitions.heal(edit self) {
  claim every route: Route { not @blocks(route) }

  self = Partitions.new()
}
