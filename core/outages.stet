// What keeps each node down.

import ./handler { NodeId }
import ./ongoing { EpisodeId }

internal type Cause = plain_crash | episode(EpisodeId)

internal type Outages { causes: Map<NodeId, Set<Cause>> = Map() }

internal fn Outages.new() -> Outages { Outages {} }

spec fn Outages.keeps_down(self, node: NodeId, cause: Cause) -> Bool {
  @causes.get(node) is some(causes) and causes.has(cause)
}

internal fn Outages.is_down(self, node: NodeId) -> Bool {
  @causes.get(node) is some(causes) and not causes.is_empty()
}

internal fn Outages.begin(edit self, node: NodeId, cause: Cause) {
  claim every id: NodeId, other: Cause {
    @keeps_down(id, other) == ((old self).keeps_down(id, other) or (id == node and other == cause))
  }

  @causes.get_or_insert(node, Set()).add(cause)
}

// Returns whether the episode was all that kept the node down.
internal fn Outages.end(edit self, node: NodeId, episode: EpisodeId) -> Bool {
  claim every id: NodeId, cause: Cause {
    @keeps_down(id, cause)
      == ((old self).keeps_down(id, cause) and (id != node or cause != :episode(episode)))
  }

  claim result
    == ((old self).keeps_down(node, :episode(episode))
      and every cause: Cause { not @keeps_down(node, cause) })

  edit causes = @causes.get(node) else return false
  causes.swap_remove(:episode(episode)) and causes.is_empty()
}

internal fn Outages.end_all(edit self, node: NodeId) {
  claim every id: NodeId, cause: Cause {
    @keeps_down(id, cause) == ((old self).keeps_down(id, cause) and id != node)
  }

  _ = @causes.swap_remove(node)
}
