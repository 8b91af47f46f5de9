// Decides what becomes of a message on its way from one node to another.

import ./choice { Chooser }
import ./draw { Chance, Delay }
import ./handler { NodeId }
import ./time { Span }

// How messages travel in one direction between two nodes.
pub data Link {
  latency: Delay = Delay.between(1ms, 10ms),
  loss: Chance = 0.0,
  // The chance that a message is sent twice. Each copy is then delayed or lost on its own.
  duplication: Chance = 0.0,
  // The chance that a message is held up for `stall_time`, on top of its latency.
  stall: Chance = 0.0,
  stall_time: Delay = Delay.between(100ms, 1s),
  // Whether a message waits for those that were sent before it, as on a TCP connection.
  keeps_order: Bool = false,
}

internal data Route { from: NodeId, to: NodeId }

// How long a message is in flight. A lost one takes as long, and is then dropped.
internal data Flight { length: Span, is_lost: Bool }

internal type Network {
  // The link of every route that has none of its own. It's the setup's until a fault sets it.
  every_link: Link,
  special_links: Map<Route, Link> = Map(),
  // When the latest message is due, on each route that has kept its messages in order.
  last_arrivals: Map<Route, Span> = Map(),
}

internal fn Network.new(link: Link) -> Network { Network { every_link: link } }

internal fn Network.link(self, route: Route) -> Link { @special_links.get(route) else @every_link }

internal fn Network.set_link(edit self, route: Route, link: Link) {
  claim every other: Route {
    identical(@link(other), if other == route { link } else { (old self).link(other) })
  }

  claim identical(@last_arrivals, old @last_arrivals)

  @special_links[route] = link
}

internal fn Network.set_every_link(edit self, link: Link) {
  claim every route: Route { identical(@link(route), link) }
  claim identical(@last_arrivals, old @last_arrivals)

  @every_link = link
  @special_links.clear()
}

internal fn Network.launch(edit self, route: Route, now: Span, choose: Chooser) -> Flight {
  spec is_ordered = (old self).link(route).keeps_order and not result.is_lost
  spec ahead = (old @last_arrivals).get(route) else now

  // A message waits just until the one ahead of it on its own route is due, and then takes its
  // place.
  claim last Link.draw_flight(link, _, _) returned drawn
    and identical(link, (old self).link(route))
    and result.is_lost == drawn.is_lost
    and result.length == if is_ordered { max(drawn.length, ahead - now) } else { drawn.length }
  claim if is_ordered {
    @last_arrivals.get(route) == now + result.length and now + result.length >= ahead
  }

  // It holds up no other route, and nothing at all if it's lost.
  claim every other: Route {
    (is_ordered and other == route) or @last_arrivals.get(other) == (old @last_arrivals).get(other)
  }

  link = @link(route)
  var flight = link.draw_flight(route, choose)
  if link.keeps_order and not flight.is_lost {
    edit last_arrival = @last_arrivals.get_or_insert(route, now)
    flight.length = max(flight.length, last_arrival - now)
    last_arrival = now + flight.length
  }

  flight
}

// The flight of a message that has the link to itself.
fn Link.draw_flight(self, route: Route, choose: Chooser) -> Flight {
  spec least_stall = if @stall == 1.0 { @stall_time.shortest } else { 0s }
  spec most_stall = if @stall == 0.0 { 0s } else { @stall_time.longest }

  claim @latency.shortest + least_stall <= result.length <= @latency.longest + most_stall
  claim @loss != if result.is_lost { 0.0 } else { 1.0 }

  is_lost = choice.happens(:loss(route), @loss, choose)
  var length = choice.duration(:latency(route), @latency, choose)
  if choice.happens(:stall(route), @stall, choose) {
    length += choice.duration(:stall_time(route), @stall_time, choose)
  }

  Flight { length, is_lost }
}
