// What keeps each node down.

import ./handler { NodeId }
import ./ongoing { EpisodeId }

internal type Cause = plain_crash | episode(EpisodeId)

internal type Outages { causes: Map<NodeId, Set<Cause>> = Map() }

internal fn Outages.new() -> Outages { Outages {} }

internal fn Outages.begin(edit self, node: NodeId, cause: Cause) {
  @causes.get_or_insert(node, Set()).add(cause)
}

// Returns whether the episode was all that kept the node down.
internal fn Outages.end(edit self, node: NodeId, episode: EpisodeId) -> Bool {
  edit causes = @causes.get(node) else return false
  causes.swap_remove(:episode(episode)) and causes.is_empty()
}

internal fn Outages.end_all(edit self, node: NodeId) { _ = @causes.swap_remove(node) }
