// Which nodes are cut off from which.

import ./handler { NodeId }
import ./network { Route }

// Nodes that no partition has separated. A group is named after the split that made it, and one of
// the nodes that it had then.
data Group { split: Size, founder: NodeId }

// Keeping each node's group makes a message cost the same however many partitions there have been.
// The nodes that no partition has named are together, and have no entry.
internal type Partitions {
  groups: Map<NodeId, Group> = Map(),
  split_count: Size = 0,
  cut_routes: Set<Route> = Set(),
}
  claim every _, group in @groups { group.split < @split_count }

internal fn Partitions.new() -> Partitions {
  claim every route: Route { not result.blocks(route) }

  Partitions {}
}

internal fn Partitions.blocks(self, route: Route) -> Bool {
  @cut_routes.has(route) or @groups.get(route.from) != @groups.get(route.to)
}

internal fn Partitions.split(edit self, side: [NodeId]) {
  claim every route: Route {
    @blocks(route) == ((old self).blocks(route) or side.has(route.from) != side.has(route.to))
  }

  // The side's nodes leave their groups, and those that were together stay together.
  spec before = @groups
  var founders = Map<Group?, NodeId>()
  for at, id in side {
    invariant every group, founder in founders { before.get(founder) == group }
    invariant every node: NodeId {
      if side[..at].has(node) {
        founders.get(before.get(node)) is some(founder)
          and @groups.get(node) == Group { split: @split_count, founder }
      } else {
        @groups.get(node) == before.get(node)
      }
    }

    group = @groups.get(id)
    if group?.split == @split_count { continue }  // The side names this node twice.
    founder = founders.get_or_insert(group, id)
    @groups[id] = Group { split: @split_count, founder }
  }

  @split_count += 1
}

internal fn Partitions.cut(edit self, cut: Route) {
  claim every route: Route { @blocks(route) == ((old self).blocks(route) or route == cut) }

  @cut_routes.add(cut)
}

internal fn Partitions.heal(edit self) {
  claim every route: Route { not @blocks(route) }

  self = Partitions.new()
}
