// Which nodes are cut off from which.

import ./handler { NodeId }
import ./network { Route }

// Each side is cut off from all the nodes outside it. Keeping the sides, and not the routes between
// them, saves a partition from costing the square of its size.
internal type Partitions { sides: List<Set<NodeId>> = [], cut_routes: Set<Route> = Set() }

internal fn Partitions.new() -> Partitions {
  claim every route: Route { not result.blocks(route) }

  Partitions {}
}

internal fn Partitions.blocks(self, route: Route) -> Bool {
  @cut_routes.has(route) or @sides.any(side => side.has(route.from) != side.has(route.to))
}

internal fn Partitions.split(edit self, side: [NodeId]) {
  claim every route: Route {
    @blocks(route) == ((old self).blocks(route) or side.has(route.from) != side.has(route.to))
  }

  @sides.push(Set.of(side))
}

internal fn Partitions.cut(edit self, cut: Route) {
  claim every route: Route { @blocks(route) == ((old self).blocks(route) or route == cut) }

  @cut_routes.add(cut)
}

internal fn Partitions.heal(edit self) {
  claim every route: Route { not @blocks(route) }

  self = Partitions.new()
}
