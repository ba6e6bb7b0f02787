import ./faults { Delay }
import ./fixtures { topology_of }
import ./reachability { Settled, settle }

test "a ring settles after chaos, and is whole again once it's healed" (seed: u32) {
  ring = topology_of(5, [(0, 1, 1), (1, 2, 1), (2, 3, 3), (3, 4, 1), (4, 0, 1), (1, 3, 9)])
  var simulator = Simulator.new(ring, seed), rng = random.new(seed)
  simulator.set_fault_everywhere(:lose(20))
  simulator.set_fault_everywhere(:repeat(20))
  simulator.set_fault_everywhere(:delay(Delay { shortest: 0s, longest: 10s }))

  damage = run(edit simulator, 10m, edit rng)
  expect simulator.now == 10m and damage.link_failures > 0 and damage.crashes > 0
  expect settle(edit simulator) succeeds

  heal(edit simulator)
  expect settle(edit simulator) is Settled { connected_pairs: 10, separated_pairs: 0, .. }
}
