import ./faults { Delay }
import ./fixtures { line_of_three, linked_pair, simulator_of, triangle }
import ./simulator { hang }

test "settling says how long it took, and who is connected" {
  var simulator = line_of_three()
  expect settle(edit simulator) == Settled { took: 230ms, connected_pairs: 3, cut_off_pairs: 0 }
  expect settle(edit simulator) == Settled { took: 0s, connected_pairs: 3, cut_off_pairs: 0 }
  simulator.set_link(1, 2, is_up: false)
  expect settle(edit simulator) is Settled { connected_pairs: 1, cut_off_pairs: 2, .. }
}

test "settling waits for a very late message, and for the stale route that it brings to go away" {
  var simulator = line_of_three()
  simulator.set_fault(:delay(Delay { shortest: 10m, longest: 10m }), from: 2, to: 1)
  simulator.run_for(1s)
  simulator.crash(2)
  expect settle(edit simulator).took > 10m
}

test "a missing route, a leftover one and a network that stays busy are all reported" {
  var simulator = line_of_three()
  expect check_pairs(simulator) fails :unreachable(0, 1)
  simulator.run_for(1s)
  simulator.crash(2)
  expect check_pairs(simulator) fails :leftover_route(0, 2)
  expect settle_within(edit simulator, 1s) fails :still_busy
}

test "a missing route is reported, whichever pair it's for and in either direction" {
  (from, to) = each((0, 1), (1, 0), (0, 2), (2, 0), (1, 2), (2, 1))
  var simulator = triangle()
  simulator.run_for(10ms)  // Everyone is now heard, and is about to make its first offers.
  simulator.set_fault(:lose(100), from: to, to: from)
  simulator.run_for(110ms)
  simulator.clear_faults()
  expect check_pairs(simulator) fails problem and problem == :unreachable(from, to)
}

test "a leftover route is reported, in either direction" {
  (from, to) = each((0, 1), (1, 0))
  var simulator = linked_pair()
  simulator.run_for(10ms)
  simulator.set_fault(:lose(100), from: from, to: to)
  simulator.run_for(1s)
  simulator.set_link(0, 1, is_up: false)
  expect check_pairs(simulator) fails problem and problem == :leftover_route(from, to)
}

test "a route that leads over a failed link doesn't count as reaching" {
  var simulator = triangle()
  simulator.run_for(1s)
  simulator.set_link(1, 2, is_up: false)
  expect check_pairs(simulator) fails :unreachable(1, 2)
}

test "a route that leads to a crashed router doesn't count as reaching" {
  var simulator = simulator_of(3, [(0, 2, 1), (2, 1, 1), (0, 1, 5)])
  simulator.run_for(1s)
  simulator.crash(2)
  expect check_pairs(simulator) fails :unreachable(0, 1)
}

test "a network isn't settled while a router keeps asking, though no route changes" {
  var simulator = triangle()
  simulator.run_for(1s)

  // Router 1 is left with an unsafe offer from 2, which never hears it ask.
  simulator.set_link(0, 1, is_up: false)
  hang(edit simulator, 2)
  expect settle(edit simulator) fails :still_busy

  // It's given 22 seconds for each router and 44 more, and is then found busy within one lull.
  expect 111s < simulator.last_activity and simulator.now <= 111s + 22s + 4s
}

test "a network on a dearer path isn't at rest, though it's quiet and everyone is reached" {
  // Router 2 never hears from 1, so it keeps to its dear link.
  var simulator = triangle(direct_cost: 5)
  simulator.set_fault(:lose(100), from: 1, to: 2)
  simulator.run_for(1m)
  expect check_pairs(simulator) succeeds
  expect not simulator.is_at_rest()

  expect settle(edit simulator) succeeds
  expect simulator.route(2, 0)?.advert.cost == 2
}
