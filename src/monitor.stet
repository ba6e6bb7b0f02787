// The loop check. It's shown every change of route, and relies on nothing in the routing rules.
import ./routes { Route, RouterId }

// `hops` begins and ends with the same router.
pub data Loop { destination: RouterId, hops: List<RouterId> }

pub type Monitor { routes: List<List<Route?>> }  // By router, and then by destination.

pub spec fn Monitor.route(self, id: RouterId, destination: RouterId) -> Route? {
  try (try @routes.get(id)).get(destination)
}

spec fn Monitor.forwards_along(self, path: [RouterId], destination: RouterId) -> Bool {
  every i in 1..path.size { @route(path[i - 1], destination)?.next_hop == path[i] }
}

// Each of these routers has one of them as its next hop, so a packet among them never leaves.
pub spec fn Monitor.traps(self, routers: [RouterId], destination: RouterId) -> Bool {
  every id in routers {
    @route(id, destination) is some(route) and routers.has(route.next_hop)
  }
}

pub spec fn Monitor.has_no_loop(self) -> Bool {
  every routers: List<RouterId>, destination: RouterId {
    routers.is_empty() or not @traps(routers, destination)
  }
}

pub fn Monitor.new(router_count: Size) -> Monitor {
  claim every id: RouterId, destination: RouterId { result.route(id, destination) is none }

  no_routes: List<Route?> = List.filled(router_count, none)
  Monitor { routes: List.filled(router_count, no_routes) }
}

// Takes note of a router's route, and returns true if it has changed.
pub fn Monitor.note(edit self, id: RouterId, destination: RouterId, route: Route?) -> Bool {
  claim result == ((old self).route(id, destination) != route)
  claim every other: RouterId, to: RouterId {
    @route(other, to)
      == if other == id and to == destination { route } else { (old self).route(other, to) }
  }

  if @routes[id][destination] == route { return false }
  @routes[id][destination] = route
  true
}

// Call this after each change. There was no loop before it, so any loop has to pass through
// `start`, and there's no need to follow the other routers' next hops.
pub fn Monitor.loop_through(self, start: RouterId, destination: RouterId) -> Loop? {
  // It misses no loop through `start`.
  claim if result is none {
    every routers: List<RouterId> { not (routers.has(start) and @traps(routers, destination)) }
  }

  // It makes none up.
  claim if result is some(found) {
    found.destination == destination
      and found.hops.size >= 2
      and found.hops[0] == start
      and found.hops[found.hops.size - 1] == start
      and @forwards_along(found.hops, destination)
  }

  var hops: List<RouterId> = [start], at = start
  for _ in 0..@routes.size {
    invariant hops.size >= 1 and hops[0] == start and hops[hops.size - 1] == at

    // If `start` is trapped, so is the walk, and it can't run out of next hops.
    invariant every routers: List<RouterId> {
      if routers.has(start) and @traps(routers, destination) { routers.has(at) }
    }

    at = try @routes[at][destination]?.next_hop
    hops.push(at)
    if at == start { return Loop { destination, hops } }
  }

  panic("an earlier loop would have ended the run")
}
