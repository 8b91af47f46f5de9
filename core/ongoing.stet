// Numbers the episodes as they begin, and tells which one an end belongs to.
//
// Plans are made apart and then joined, so their episodes can't have numbers of their own, and two
// may be alike. Those are equally long, so they end in the order that they began.

import ./fault { Episode }

// Tells an episode from all the others. In a run, it's how many began before it.
internal type EpisodeId = Size

internal type Ongoing { ids: Map<Episode, Deque<EpisodeId>> = Map(), begun_count: Size = 0 }

internal fn Ongoing.new() -> Ongoing { Ongoing {} }

internal fn Ongoing.begin(edit self, episode: Episode) -> EpisodeId {
  id = @begun_count
  @begun_count += 1
  @ids.get_or_insert(episode, Deque()).push_back(id)
  id
}

// Returns none if no such episode has begun, as when its beginning was edited out of the plan.
internal fn Ongoing.end(edit self, episode: Episode) -> EpisodeId? {
  edit alike = try @ids.get(episode)
  id = alike.pop_front()
  if alike.is_empty() { _ = @ids.swap_remove(episode) }
  id
}
