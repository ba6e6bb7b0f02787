// The loop check. It's shown every change of route, and relies on nothing in the routing rules.
import ./routes { Route, RouterId }

// `hops` begins and ends with the same router.
pub data Loop { destination: RouterId, hops: List<RouterId> }

pub type Monitor { routes: List<List<Route?>> }  // By router, and then by destination.

pub fn Monitor.new(router_count: Size) -> Monitor {
  no_routes: List<Route?> = List.filled(router_count, none)
  Monitor { routes: List.filled(router_count, no_routes) }
}

// Takes note of a router's route, and returns true if it has changed.
pub fn Monitor.note(edit self, id: RouterId, destination: RouterId, route: Route?) -> Bool {
  if @routes[id][destination] == route { return false }
  @routes[id][destination] = route
  true
}

// Call this after each change. There was no loop before it, so any loop has to pass through
// `start`, and there's no need to follow the other routers' next hops.
pub fn Monitor.loop_through(self, start: RouterId, destination: RouterId) -> Loop? {
  var hops: List<RouterId> = [start], at = start
  for _ in 0..@routes.size {
    at = try @routes[at][destination]?.next_hop
    hops.push(at)
    if at == start { return Loop { destination, hops } }
  }

  panic("an earlier loop would have ended the run")
}
