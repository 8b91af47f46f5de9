// Decides what becomes of a message on its way from one node to another.

import ./draw { Chance, Delay, Supply }
import ./handler { NodeId }
import ./time { Span }

// How messages travel in one direction between two nodes.
pub data Link {
  latency: Delay = Delay.between(1ms, 10ms),
  loss: Chance = 0.0,
  // The chance that a message is sent twice. Each copy is then delayed or lost on its own.
  duplication: Chance = 0.0,
  // The chance that a message is held up for `stall_time`, on top of its latency.
  stall: Chance = 0.0,
  stall_time: Delay = Delay.between(100ms, 1s),
  // Whether a message waits for those that were sent before it, as on a TCP connection.
  keeps_order: Bool = false,
}

internal data Route { from: NodeId, to: NodeId }

// How long a message is in flight. A lost one takes as long, and is then dropped.
internal data Flight { length: Span, is_lost: Bool }

internal type Network {
  usual_link: Link,
  special_links: Map<Route, Link> = Map(),
  // When the latest message is due, on each route that has kept its messages in order.
  last_arrivals: Map<Route, Span> = Map(),
}

internal fn Network.new(link: Link) -> Network { Network { usual_link: link } }

internal fn Network.link(self, route: Route) -> Link { @special_links.get(route) else @usual_link }

internal fn Network.set_link(edit self, route: Route, link: Link) { @special_links[route] = link }

internal fn Network.set_every_link(edit self, link: Link) {
  @usual_link = link
  @special_links.clear()
}

internal fn Network.launch(edit self, route: Route, now: Span, random: Supply) -> Flight {
  link = @link(route)
  is_lost = draw.happens(link.loss, random)
  var length = draw.duration(link.latency, random)
  if draw.happens(link.stall, random) { length += draw.duration(link.stall_time, random) }

  if link.keeps_order and not is_lost {
    edit last_arrival = @last_arrivals.get_or_insert(route, now)
    length = max(length, last_arrival - now)
    last_arrival = now + length
  }

  Flight { length, is_lost }
}
