import ./faults { Delay }
import ./fixtures { simulator_of, triangle }
import ./observer { Happening, Observer }
import ./routes { RouterId }
import ./safety { LinkCost }
import ./settling { Settled, settle }

test "a ring settles after chaos, and is whole again once it's healed" (seed: u32) {
  var simulator =
    simulator_of(5, [(0, 1, 1), (1, 2, 1), (2, 3, 3), (3, 4, 1), (4, 0, 1), (1, 3, 9)], seed)
  var chaos = Chaos.new(random.new(seed))
  simulator.set_fault_everywhere(:lose(20))
  simulator.set_fault_everywhere(:repeat(20))
  simulator.set_fault_everywhere(:delay(Delay { shortest: 0s, longest: 10s }))

  damage = chaos.run(edit simulator, 10m)
  expect simulator.now == 10m and damage.link_failures > 0 and damage.crashes > 0
  expect settle(edit simulator) succeeds

  heal(edit simulator)
  expect settle(edit simulator) is Settled { connected_pairs: 10, cut_off_pairs: 0, .. }
}

// The failures and repairs that have been traced so far.
fn traced_upheavals() -> List<Happening> {
  Observer.note.calls
    .map(call => call.args.happening)
    .filter(happening => happening is not :route_changed(_, _, _))
}

test "chaos breaks and repairs every link and router, and counts what it broke" {
  var simulator = triangle(), chaos = Chaos.new(random.new(each(1, 2, 3)))
  simulator.detail = :routes
  damage = chaos.run(edit simulator, 20m)

  seen = traced_upheavals()
  expect damage.link_failures == seen.count(happening => happening is :link_changed(_, _, false))
  expect damage.crashes == seen.count(happening => happening is :crashed(_))
  for (a, b) in [(0, 1), (1, 2), (0, 2)] {
    expect seen.has(:link_changed(a, b, false)) and seen.has(:link_changed(a, b, true))
  }

  for id in 0..3 { expect seen.has(:crashed(id)) and seen.has(:restarted(id)) }
}

test "chaos keeps about a fifth of the network down" {
  var simulator = triangle()
  var chaos = Chaos.new(random.new(1))
  var links_down = 0
  var routers_down = 0
  for _ in 0..500 {
    _ = chaos.run(edit simulator, 10s)
    links_down += [(0, 1), (1, 2), (0, 2)].count(((a, b)) => not simulator.is_link_up(a, b))
    routers_down += [0, 1, 2].count(id => not simulator.is_running(RouterId(id)))
  }

  expect 225 < links_down < 375 and 225 < routers_down < 375  // Of 1,500 each.
}

test "healing touches only what's down" {
  var simulator = triangle()
  simulator.detail = :routes
  simulator.set_link(2, 0, is_up: false)
  simulator.crash(1)
  heal(edit simulator)
  expect traced_upheavals()[2..] == [:link_changed(0, 2, true), :restarted(1)]
}

test "with free links, each change of route is one that the trace can show" (seed: u32) {
  var rng = random.new(seed), shown = Map<(Int, Int), (Int, Int, Int)?>()
  links = [(0, 1), (1, 2), (2, 3), (3, 4), (4, 0), (1, 3), (0, 2)].map(
    ((a, b)) => (RouterId(a), RouterId(b), LinkCost([0, 0, 1, 2][rng.below(4)]))
  )
  var simulator = simulator_of(5, links, seed)
  simulator.set_fault_everywhere(:lose(20))
  simulator.set_fault_everywhere(:delay(Delay { shortest: 0s, longest: 2s }))
  simulator.detail = :routes
  var chaos = Chaos.new(rng)
  _ = chaos.run(edit simulator, 3m)

  for call in Observer.note.calls {
    :route_changed(id, to, route) = call.args.happening else continue
    line =
      route.map(taken => (Int(taken.next_hop), Int(taken.advert.cost), Int(taken.advert.seqno)))
    expect line != (shown.get((id, to)) else none)
    shown[(id, to)] = line
  }
}
