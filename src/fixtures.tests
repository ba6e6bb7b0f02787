import ./routes { RouterId }
import ./safety { LinkCost }
import ./topology { Topology }

// The routers are named r0, r1 and so on.
pub fn topology_of(size: Size, links: [(RouterId, RouterId, LinkCost)]) -> Topology {
  var topology = Topology.new()
  for id in 0..size { _ = topology.router("r{id}") }
  for (a, b, cost) in links { topology.link(a, b, cost) }
  topology
}

// Makes the test run three times: with these costs, with about half of them 0, and with all 0.
pub fn each_mix_with_free(costs: [LinkCost]) -> List<LinkCost> {
  each(copy costs, costs + List.filled(costs.size, LinkCost(0)), [0])
}
