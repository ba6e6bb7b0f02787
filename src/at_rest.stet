// What holds once nothing is left to change: every route is a cheapest path, and nobody has one to
// a router that it's cut off from. That a network does come to rest is only tested.
part of network

// The links that are down, each as `(from, to)`.
pub type FailedLinks = Set<(RouterId, RouterId)>

// Nothing is left to change: no update would be news, no router has an offer that it's going to
// drop, and none needs to ask for a fresher number. This doesn't look at where the routes lead.
pub fn Network.is_at_rest(self, failed: FailedLinks) -> Bool {
  claim result == @rests(failed)
  claim if result { @has_right_routes(failed) } by { rest_is_right(self, failed) }

  for id, node in @nodes {
    :running(router) = node else continue
    for destination, entry in router.entries {
      if destination == id { continue }
      if entry.need(router.neighbors, destination) is not none { return false }
      for neighbor in router.neighbors {
        news = if failed.has((id, neighbor.id)) { none } else { @advert(neighbor.id, destination) }
        if neighbor.offer(destination) != news { return false }
      }
    }
  }

  true
}

fn Network.advert(self, id: RouterId, destination: RouterId) -> Advert? {
  :running(router) = try @nodes.get(id) else return none
  router.advert(destination)
}

spec fn Network.rests(self, failed: FailedLinks) -> Bool {
  every id, node in @nodes {
    if node is :running(router) {
      every destination, entry in router.entries {
        if destination != id {
          entry.is_cheapest(router.neighbors, destination) and every neighbor in router.neighbors {
            neighbor.offer(destination) == @would_hold(failed, id, neighbor.id, destination)
          }
        }
      }
    }
  }
}

// What a router would have from this neighbor once each hears the other, or after its silence. A
// running router always advertises itself, so there's no rest while either doesn't hear the other.
spec fn Network.would_hold(
  self,
  failed: FailedLinks,
  id: RouterId,
  neighbor: RouterId,
  destination: RouterId,
) -> Advert? {
  if failed.has((id, neighbor)) { none } else { @advertises(neighbor, destination) }
}

spec fn Network.advertises(self, id: RouterId, destination: RouterId) -> Advert? {
  if @nodes.get(id) is some(:running(router)) { router.advertises(destination) } else { none }
}

pub spec fn Network.has_right_routes(self, failed: FailedLinks) -> Bool {
  @routes_work(failed) and @routes_are_cheapest(failed) and @has_no_leftover_routes(failed)
}

// Each route gets a packet there, at the cost that it says.
spec fn Network.routes_work(self, failed: FailedLinks) -> Bool {
  every from: RouterId, to: RouterId {
    if @route(from, to) is some(route) { @delivers(failed, from, to, route.advert.cost) }
  }
}

// Wherever there's a path there's a route, and it costs no more.
spec fn Network.routes_are_cheapest(self, failed: FailedLinks) -> Bool {
  every from: RouterId, to: RouterId, path: List<Link> {
    if from != to and @connects(failed, from, path, to) {
      @route(from, to) is some(route) and route.advert.cost <= path.sum(link => link.cost)
    }
  }
}

// Routers that are cut off from the rest have no routes to any of the rest.
spec fn Network.has_no_leftover_routes(self, failed: FailedLinks) -> Bool {
  every from: RouterId, to: RouterId, island: Set<RouterId> {
    if @is_sealed(failed, island) and island.has(from) and not island.has(to) {
      @route(from, to) is none
    }
  }
}

spec fn Network.is_up(self, id: RouterId) -> Bool { @nodes.get(id) is some(:running(_)) }

// The link is one of this router's, it hasn't failed, and the routers at both ends are running.
spec fn Network.can_cross(self, failed: FailedLinks, from: RouterId, link: Link) -> Bool {
  @is_up(from)
    and @is_up(link.neighbor)
    and @links[from].has(link)
    and not failed.has((from, link.neighbor))
}

// These links can be crossed one after another, to get from one router to the other.
spec fn Network.connects(
  self,
  failed: FailedLinks,
  from: RouterId,
  path: [Link],
  to: RouterId,
) -> Bool {
  link = path.first() else return from == to and @is_up(to)
  @can_cross(failed, from, link) and @connects(failed, link.neighbor, path[1..], to)
}

// No link out of these routers can be crossed.
spec fn Network.is_sealed(self, failed: FailedLinks, island: Set<RouterId>) -> Bool {
  every from: RouterId, link: Link {
    if island.has(from) and @can_cross(failed, from, link) { island.has(link.neighbor) }
  }
}

// Following next hops gets a packet there, over links that work and add up to this cost. A free
// link also has to lower the depth, or this could go round a circle of them without end.
spec fn Network.delivers(
  self,
  failed: FailedLinks,
  from: RouterId,
  to: RouterId,
  cost: Int,
) -> Bool {
  decreases (max(cost, 0), @depth(from, to))

  if from == to { return cost == 0 and @is_up(to) }
  route = @route(from, to) else return false
  any link in @links[from] {
    link.neighbor == route.next_hop
      and @can_cross(failed, from, link)
      and link.cost <= cost
      and (link.cost > 0 or @depth(link.neighbor, to) < @depth(from, to))
      and @delivers(failed, link.neighbor, to, cost - link.cost)
  }
}

spec fn Network.depth(self, from: RouterId, to: RouterId) -> Int {
  @advertises(from, to)?.depth else 0
}

proof fn rest_is_right(network: Network, failed: FailedLinks) {
  require network.rests(failed)
  claim network.has_right_routes(failed)

  prove every from: RouterId, to: RouterId {
    if network.route(from, to) is some(route) {
      network.delivers(failed, from, to, route.advert.cost)
    }
  } by {
    routes_deliver(network, failed, from, to)
  }

  prove every from: RouterId, to: RouterId, path: List<Link> {
    if from != to and network.connects(failed, from, path, to) {
      network.route(from, to) is some(route) and route.advert.cost <= path.sum(link => link.cost)
    }
  } by {
    no_path_is_cheaper(network, failed, from, path, to)
  }

  prove every from: RouterId, to: RouterId, island: Set<RouterId> {
    if network.is_sealed(failed, island) and island.has(from) and not island.has(to) {
      network.route(from, to) is none
    }
  } by {
    routes_stay_inside(network, failed, island, from, to)
  }
}

// The next hop advertises a lower cost, or else a lower depth, so this ends at the destination.
proof fn routes_deliver(network: Network, failed: FailedLinks, from: RouterId, to: RouterId) {
  require network.rests(failed)
  decreases (network.advertises(from, to)?.cost else 0, network.depth(from, to))
  claim if network.advertises(from, to) is some(advert) {
    network.delivers(failed, from, to, advert.cost)
  }

  if network.route(from, to) is some(route) { routes_deliver(network, failed, route.next_hop, to) }
}

// The path's second router offers the rest of it or better, and no offer beats the route.
proof fn no_path_is_cheaper(
  network: Network,
  failed: FailedLinks,
  from: RouterId,
  path: [Link],
  to: RouterId,
) {
  require network.rests(failed) and network.connects(failed, from, path, to)
  claim network.advertises(from, to) is some(advert) and advert.cost <= path.sum(link => link.cost)

  if path.first() is some(link) {
    no_path_is_cheaper(network, failed, link.neighbor, path[1..], to)
  }
}

proof fn routes_stay_inside(
  network: Network,
  failed: FailedLinks,
  island: Set<RouterId>,
  from: RouterId,
  to: RouterId,
) {
  require network.rests(failed) and network.is_sealed(failed, island) and island.has(from)
  decreases (network.advertises(from, to)?.cost else 0, network.depth(from, to))
  claim if network.advertises(from, to) is not none { island.has(to) }

  if network.route(from, to) is some(route) {
    routes_stay_inside(network, failed, island, route.next_hop, to)
  }
}
