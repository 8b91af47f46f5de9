// The drifts that are in force on one node's clock, which follows the one that began last.

import sorted { SortedMap }
import ./local_clock { Drift }
import ./ongoing { EpisodeId }

// Some plain drift is in force from the first one on. So an episode that began before the latest of
// those can never be followed again, and isn't kept.
internal type Drifts { plain: Drift, episodes: SortedMap<EpisodeId, Drift> }

internal fn Drifts.new(plain: Drift = 0) -> Drifts { Drifts { plain, episodes: SortedMap.new() } }

internal fn Drifts.begin(edit self, episode: EpisodeId, drift: Drift) {
  _ = @episodes.put(episode, drift)
}

// If the clock was following this episode, returns the drift that it should follow now.
internal fn Drifts.end(edit self, episode: EpisodeId) -> Drift? {
  was_followed = @episodes.last()?.key == episode
  _ = @episodes.remove(episode)
  if was_followed { @episodes.last()?.value else @plain } else { none }
}
