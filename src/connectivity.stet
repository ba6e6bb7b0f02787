// Which routers are joined by links, whether or not they have routes to each other.
import ./routes { RouterId }
import ./simulator { Simulator }

// Searches the running routers and the links that `works` accepts, and ignores the routes.
pub fn connected_to(
  simulator: Simulator,
  start: RouterId,
  works: fn(RouterId, RouterId) -> Bool,
) -> Set<RouterId> {
  var found = Set.of([start]), unexplored: List<RouterId> = [start]
  while unexplored.pop() is some(id) {
    for link in simulator.topology.links[id] {
      if found.has(link.neighbor) { continue }
      if simulator.is_running(link.neighbor) and works(id, link.neighbor) {
        found.add(link.neighbor)
        unexplored.push(link.neighbor)
      }
    }
  }

  found
}
