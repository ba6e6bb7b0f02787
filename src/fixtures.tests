// The networks that tests share.
import ./routes { RouterId }
import ./safety { LinkCost }
import ./simulator { Simulator }
import ./topology { Topology }

// The routers are named r0, r1 and so on, and haven't sent anything yet.
pub fn simulator_of(
  size: Size,
  links: [(RouterId, RouterId, LinkCost)],
  seed: Int = 0,
) -> Simulator {
  var topology = Topology.new()
  for id in 0..size { _ = topology.router("r{id}") }
  for (a, b, cost) in links { topology.link(a, b, cost) }
  Simulator.new(topology, seed)
}

pub fn linked_pair(seed: Int = 0) -> Simulator { simulator_of(2, [(0, 1, 1)], seed) }

pub fn line_of_three() -> Simulator { simulator_of(3, [(0, 1, 1), (1, 2, 1)]) }

// The line of three, with a direct link between its ends.
pub fn triangle(direct_cost: LinkCost = 1) -> Simulator {
  simulator_of(3, [(0, 1, 1), (1, 2, 1), (0, 2, direct_cost)])
}

// Makes the test run three times: with these costs, with about half of them 0, and with all 0.
pub fn each_mix_with_free(costs: [LinkCost]) -> List<LinkCost> {
  each(copy costs, costs + List.filled(costs.size, LinkCost(0)), [0])
}
