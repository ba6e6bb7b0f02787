import ./routes { RouterId }
import ./safety { LinkCost }
import ./topology { Topology }

// The routers are named r0, r1 and so on.
pub fn topology_of(size: Size, links: [(RouterId, RouterId, LinkCost)]) -> Topology {
  var topology = Topology.new()
  for id in 0..size { _ = topology.router("r{id}") }
  for (a, b, cost) in links { topology.link(a, b, cost) }
  topology
}
