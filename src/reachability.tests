import random { Rng }
import ./faults { Delay, Percent }
import ./fixtures { each_mix_with_free, line_of_three, linked_pair, simulator_of, triangle }
import ./safety { LinkCost }
import ./simulator { hang, would_be_at_rest }

test "a journey says where a packet stops, and why" {
  var simulator = line_of_three()
  expect journey(simulator, 0, 2) == Journey { hops: [0], end: :no_route }
  simulator.run_for(1s)
  expect journey(simulator, 0, 2) == Journey { hops: [0, 1, 2], end: :delivered }
  simulator.crash(2)
  expect journey(simulator, 0, 2) == Journey { hops: [0, 1, 2], end: :router_down }
  simulator.set_link(1, 2, is_up: false)
  expect journey(simulator, 0, 2) == Journey { hops: [0, 1], end: :link_down(2) }
}

type Stop = Int where 0 <= it <= 2
type Share = nothing | nearly_all | all

type Trouble =
  | lose_everywhere(Share)
  | lose(Share, is_first_link: Bool, is_upward: Bool)
  | set_link(is_first_link: Bool, is_up: Bool)
  | crash(Stop)

table percent(share: Share) -> Percent {
  :nothing    => 0
  :nearly_all => 99
  :all        => 100
}

test "a journey goes just as far as a packet could get" (troubles: List<Trouble>) {
  var simulator = line_of_three(), dead = Set<(Int, Int)>(), failed = Set<Int>(), down = Set<Int>()
  simulator.run_for(1s)  // No more time passes, so the next hops stay along the line.
  for trouble in troubles {
    match trouble {
      :lose_everywhere(share) => {
        simulator.set_fault_everywhere(:lose(percent(share)))
        dead = if share == :all { Set.of([(0, 1), (1, 0), (1, 2), (2, 1)]) } else { Set() }
      }
      :lose(share, is_first_link, is_upward) => {
        low = if is_first_link { 0 } else { 1 }
        (from, to) = if is_upward { (low, low + 1) } else { (low + 1, low) }
        simulator.set_fault(:lose(percent(share)), from, to)
        if share == :all { dead.add((from, to)) } else { _ = dead.swap_remove((from, to)) }
      }
      :set_link(is_first_link, is_up) => {
        low = if is_first_link { 0 } else { 1 }
        simulator.set_link(low, low + 1, is_up)
        if is_up { _ = failed.swap_remove(low) } else { failed.add(low) }
      }
      :crash(id) => {
        simulator.crash(id)
        down.add(id)
      }
    }

    for from in 0..3 {
      for to in 0..3 {
        var at = from
        while at != to and not down.has(at) {
          next = at + (to - at).sign()
          if failed.has(min(at, next)) or dead.has((at, next)) { break }
          at = next
        }

        taken = journey(simulator, from, to)
        expect taken.hops.last() == at
        expect (taken.end is :delivered) == (at == to and not down.has(at))
      }
    }
  }
}

test "settling says how long it took, and who is connected" {
  var simulator = line_of_three()
  expect settle(edit simulator) == Settled { took: 230ms, connected_pairs: 3, separated_pairs: 0 }
  expect settle(edit simulator) == Settled { took: 0s, connected_pairs: 3, separated_pairs: 0 }
  simulator.set_link(1, 2, is_up: false)
  expect settle(edit simulator) is Settled { connected_pairs: 1, separated_pairs: 2, .. }
}

test "settling waits for a very late message, and for the stale route that it brings to go away" {
  var simulator = line_of_three()
  simulator.set_fault(:delay(Delay { shortest: 10m, longest: 10m }), from: 2, to: 1)
  simulator.run_for(1s)
  simulator.crash(2)
  expect settle(edit simulator).took > 10m
}

test "a missing route, a leftover one and a network that stays busy are all reported" {
  var simulator = line_of_three()
  expect check_pairs(simulator) fails :unreachable(0, 1)
  simulator.run_for(1s)
  simulator.crash(2)
  expect check_pairs(simulator) fails :leftover_route(0, 2)
  expect settle_within(edit simulator, 1s) fails :still_busy
}

test "a missing route is reported, whichever pair it's for and in either direction" {
  (from, to) = each((0, 1), (1, 0), (0, 2), (2, 0), (1, 2), (2, 1))
  var simulator = triangle()
  simulator.run_for(10ms)  // Everyone is now heard, and is about to make its first offers.
  simulator.set_fault(:lose(100), from: to, to: from)
  simulator.run_for(110ms)
  simulator.clear_faults()
  expect check_pairs(simulator) fails problem and problem == :unreachable(from, to)
}

test "a leftover route is reported, in either direction" {
  (from, to) = each((0, 1), (1, 0))
  var simulator = linked_pair()
  simulator.run_for(10ms)
  simulator.set_fault(:lose(100), from: from, to: to)
  simulator.run_for(1s)
  simulator.set_link(0, 1, is_up: false)
  expect check_pairs(simulator) fails problem and problem == :leftover_route(from, to)
}

test "a route that leads over a failed link doesn't count as reaching" {
  var simulator = triangle()
  simulator.run_for(1s)
  simulator.set_link(1, 2, is_up: false)
  expect check_pairs(simulator) fails :unreachable(1, 2)
}

test "a route that leads to a crashed router doesn't count as reaching" {
  var simulator = simulator_of(3, [(0, 2, 1), (2, 1, 1), (0, 1, 5)])
  simulator.run_for(1s)
  simulator.crash(2)
  expect check_pairs(simulator) fails :unreachable(0, 1)
}

test "a network isn't settled while a router keeps asking, though no route changes" {
  var simulator = triangle()
  simulator.run_for(1s)

  // Router 1 is left with an unsafe offer from 2, which never hears it ask.
  simulator.set_link(0, 1, is_up: false)
  hang(edit simulator, 2)
  expect settle(edit simulator) fails :still_busy

  // It's given 22 seconds for each router and 44 more, and is then found busy within one lull.
  expect 111s < simulator.last_activity and simulator.now <= 111s + 22s + 4s
}

test "a network on a dearer path isn't at rest, though it's quiet and everyone is reached" {
  // Router 2 never hears from 1, so it keeps to its dear link.
  var simulator = triangle(direct_cost: 5)
  simulator.set_fault(:lose(100), from: 1, to: 2)
  simulator.run_for(1m)
  expect check_pairs(simulator) succeeds
  expect not simulator.is_at_rest()

  expect settle(edit simulator) succeeds
  expect simulator.route(2, 0)?.advert.cost == 2
}

data Wire { a: RouterId, b: RouterId, cost: LinkCost, is_up: Bool = true }

// The cost of the cheapest path between each two routers, by Floyd and Warshall's method.
fn cheapest_costs(wires: [Wire], is_running: [Bool]) -> Map<(Int, Int), Int> {
  var costs = Map<(Int, Int), Int>()
  for wire in wires {
    if wire.is_up and is_running[wire.a] and is_running[wire.b] {
      costs[(wire.a, wire.b)] = wire.cost
      costs[(wire.b, wire.a)] = wire.cost
    }
  }

  for via in 0..is_running.size {
    for from in 0..is_running.size {
      for to in 0..is_running.size {
        if from == to { continue }
        cost = (costs.get((from, via)) else continue) + (costs.get((via, to)) else continue)
        costs[(from, to)] = min(cost, costs.get((from, to)) else cost)
      }
    }
  }

  costs
}

// Costs are often equal, so that there are ties, and sometimes far apart.
fn random_wires(size: Size, edit rng: Rng, shortcut_chance: F64 = 0.3) -> List<Wire> {
  costs = each_mix_with_free([1, 1, 1, 2, 3, 40, 0xffff_ffff])
  var wires = List<Wire>()
  for a in 0..size {
    for b in 0..a {
      cost = costs[rng.below(costs.size)]
      if b == a - 1 or rng.chance(shortcut_chance) { wires.push(Wire { a, b, cost }) }
    }
  }

  wires
}

fn expect_cheapest_paths(simulator: Simulator, wires: [Wire], is_running: [Bool]) {
  costs = cheapest_costs(wires, is_running)
  for from in 0..is_running.size {
    for to in 0..is_running.size {
      expect simulator.route(from, to)?.advert.cost == costs.get((from, to))
      if simulator.route(from, to) is some(route) {
        taken = journey(simulator, from, to)
        expect taken.end is :delivered and cost_along(taken.hops, wires) == route.advert.cost
      }
    }
  }
}

fn cost_along(hops: [RouterId], wires: [Wire]) -> Int {
  var total = 0
  for at in 1..hops.size {
    ends = (max(hops[at - 1], hops[at]), min(hops[at - 1], hops[at]))
    total += wires.first_where(wire => (wire.a, wire.b) == ends)?.cost else panic("they're linked")
  }

  total
}

test "after any trouble, a network settles on the cheapest paths" (seed: u32) {
  var rng = random.new(seed)
  size = 2 + rng.below(6)
  var wires = random_wires(size, edit rng), is_running = List.filled(size, true)
  var simulator = simulator_of(size, wires.map(wire => (wire.a, wire.b, wire.cost)), seed)
  for _ in 0..3 {
    for _ in 0..12 {
      id = rng.below(size)
      edit wire = wires[rng.below(wires.size)]
      match rng.below(8) {
        0 | 1 => {
          wire.is_up = not wire.is_up
          simulator.set_link(wire.a, wire.b, wire.is_up)
        }
        2 => {
          is_running[id] = false
          simulator.crash(id)
        }
        3 | 4 => {
          is_running[id] = true
          simulator.restart(id)
        }
        5 => simulator.set_fault(:lose(rng.below(101)), wire.a, wire.b)
        6 => simulator.set_fault_everywhere(:repeat(rng.below(101)))
        else => simulator.set_fault_everywhere(:delay(Delay {
          shortest: 0s,
          longest: rng.below(30) * 1s,
        }))
      }

      simulator.run_for([0s, 50ms, 1s, 15s][rng.below(4)])
    }

    _ = settle(edit simulator)
    expect_cheapest_paths(simulator, wires, is_running)
  }
}

test "with no settling, routes end up as the cheapest over links that work both ways" (seed: u32) {
  var rng = random.new(seed)
  size = 2 + rng.below(6)
  var wires = random_wires(size, edit rng), is_running = List.filled(size, true)
  var simulator = simulator_of(size, wires.map(wire => (wire.a, wire.b, wire.cost)), seed)
  for _ in 0..3 {
    var unusable: Set<(RouterId, RouterId)> = Set()
    for edit wire in wires {
      (loses_out, loses_back, has_failed) = (rng.chance(0.2), rng.chance(0.2), rng.chance(0.1))
      simulator.set_fault(:lose(if loses_out { 100 } else { 0 }), wire.a, wire.b)
      simulator.set_fault(:lose(if loses_back { 100 } else { 0 }), wire.b, wire.a)
      simulator.set_link(wire.a, wire.b, not has_failed)
      wire.is_up = not (loses_out or loses_back or has_failed)
      if not wire.is_up { unusable.extend([(wire.a, wire.b), (wire.b, wire.a)]) }

      if rng.chance(0.2) {
        id = rng.below(size)
        is_running[id] = rng.chance(0.7)
        if is_running[id] { simulator.restart(id) } else { simulator.crash(id) }
      }

      simulator.run_for([0s, 0s, 50ms, 1s, 15s][rng.below(5)])
    }

    simulator.run_for(1m)
    expect_cheapest_paths(simulator, wires, is_running)
    expect would_be_at_rest(simulator, unusable)
  }
}

test "routes become the cheapest and stay so, while messages are late or repeated" (seed: u32) {
  var rng = random.new(seed)
  size = 2 + rng.below(14)  // It takes long paths for old news to keep going round.
  var wires = random_wires(size, edit rng, 0.05), is_running = List.filled(size, true)
  var simulator = simulator_of(size, wires.map(wire => (wire.a, wire.b, wire.cost)), seed)
  for wire in wires {
    for (from, to) in [(wire.a, wire.b), (wire.b, wire.a)] {
      longest = [1s, 5s, 8s, 8s][rng.below(4)]
      shortest = [0s, 0s, longest / 2, longest][rng.below(4)]
      simulator.set_fault(:delay(Delay { shortest, longest }), from, to)
      simulator.set_fault(:repeat(rng.below(101)), from, to)
    }
  }

  for _ in 0..rng.below(8) {
    simulator.run_for([0s, 50ms, 1s, 30s][rng.below(4)])
    if rng.chance(0.3) {
      edit wire = wires[rng.below(wires.size)]
      wire.is_up = not wire.is_up
      simulator.set_link(wire.a, wire.b, wire.is_up)
    } else {
      id = rng.below(size)
      is_running[id] = rng.chance(0.8)
      if is_running[id] { simulator.restart(id) } else { simulator.crash(id) }
    }
  }

  deadline = simulator.now + 10m
  simulator.run_for(11m)
  expect simulator.last_activity <= deadline and simulator.is_at_rest()
  expect_cheapest_paths(simulator, wires, is_running)
}
