// Puts random networks through random trouble, and compares their routes with a slow model's.
import random { Rng }
import ./faults { Delay }
import ./fixtures { each_mix_with_free, simulator_of }
import ./forwarding { journey }
import ./network { FailedLinks }
import ./routes { RouterId }
import ./safety { LinkCost }
import ./settling { settle }
import ./simulator { Simulator, would_be_at_rest }

// A wire is up if it works both ways.
data Wire { a: RouterId, b: RouterId, cost: LinkCost, is_up: Bool = true }

// The cost of the cheapest path between each two routers, by Floyd and Warshall's method.
fn cheapest_costs(wires: [Wire], is_running: [Bool]) -> Map<(Int, Int), Int> {
  var costs = Map<(Int, Int), Int>()
  for wire in wires {
    if wire.is_up and is_running[wire.a] and is_running[wire.b] {
      costs[(wire.a, wire.b)] = wire.cost
      costs[(wire.b, wire.a)] = wire.cost
    }
  }

  for via in 0..is_running.size {
    for from in 0..is_running.size {
      for to in 0..is_running.size {
        if from == to { continue }
        cost = (costs.get((from, via)) else continue) + (costs.get((via, to)) else continue)
        costs[(from, to)] = min(cost, costs.get((from, to)) else cost)
      }
    }
  }

  costs
}

// Costs are often equal, so that there are ties, and sometimes far apart.
fn random_wires(size: Size, edit rng: Rng, shortcut_chance: F64) -> List<Wire> {
  costs = each_mix_with_free([1, 1, 1, 2, 3, 40, 0xffff_ffff])
  var wires = List<Wire>()
  for a in 0..size {
    for b in 0..a {
      cost = costs[rng.below(costs.size)]
      if b == a - 1 or rng.chance(shortcut_chance) { wires.push(Wire { a, b, cost }) }
    }
  }

  wires
}

fn cost_along(hops: [RouterId], wires: [Wire]) -> Int {
  var total = 0
  for at in 1..hops.size {
    ends = (max(hops[at - 1], hops[at]), min(hops[at - 1], hops[at]))
    total += wires.first_where(wire => (wire.a, wire.b) == ends)?.cost else panic("they're linked")
  }

  total
}

// A simulator, and the model's own account of what works in it. The methods keep the two in step,
// so that the model never has to ask the simulator.
type Trial { simulator: Simulator, wires: List<Wire>, is_running: List<Bool> }

fn random_trial(max_size: Size, shortcut_chance: F64, seed: u32, edit rng: Rng) -> Trial {
  size = 2 + rng.below(max_size - 1)
  wires = random_wires(size, edit rng, shortcut_chance)
  simulator = simulator_of(size, wires.map(wire => (wire.a, wire.b, wire.cost)), seed)
  Trial { simulator, wires, is_running: List.filled(size, true) }
}

// Restarts a router, or crashes it.
fn Trial.set_running(edit self, id: RouterId, is_running: Bool) {
  @is_running[id] = is_running
  if is_running { @simulator.restart(id) } else { @simulator.crash(id) }
}

fn Trial.fail_or_restore(edit self, at: Size) {
  edit wire = @wires[at]
  wire.is_up = not wire.is_up
  @simulator.set_link(wire.a, wire.b, wire.is_up)
}

// Replaces whatever was wrong with a wire. A direction loses either everything or nothing.
fn Trial.set_damage(edit self, at: Size, loses_out: Bool, loses_back: Bool, has_failed: Bool) {
  edit wire = @wires[at]
  wire.is_up = not (loses_out or loses_back or has_failed)
  @simulator.set_fault(:lose(if loses_out { 100 } else { 0 }), wire.a, wire.b)
  @simulator.set_fault(:lose(if loses_back { 100 } else { 0 }), wire.b, wire.a)
  @simulator.set_link(wire.a, wire.b, not has_failed)
}

fn Trial.unusable_links(self) -> FailedLinks {
  var links: FailedLinks = Set()
  for wire in @wires {
    if not wire.is_up { links.extend([(wire.a, wire.b), (wire.b, wire.a)]) }
  }

  links
}

fn Trial.expect_cheapest_paths(self) {
  costs = cheapest_costs(@wires, @is_running)
  for from in 0..@is_running.size {
    for to in 0..@is_running.size {
      expect @simulator.route(from, to)?.advert.cost == costs.get((from, to))
      if @simulator.route(from, to) is some(route) {
        taken = journey(@simulator, from, to)
        expect taken.end is :delivered and cost_along(taken.hops, @wires) == route.advert.cost
      }
    }
  }
}

test "after any trouble, a network settles on the cheapest paths" (seed: u32) {
  var rng = random.new(seed)
  var trial = random_trial(max_size: 7, shortcut_chance: 0.3, seed, edit rng)
  for _ in 0..3 {
    for _ in 0..12 {
      (id, at) = (rng.below(trial.is_running.size), rng.below(trial.wires.size))
      match rng.below(8) {
        0 | 1 => trial.fail_or_restore(at)
        2 => trial.set_running(id, false)
        3 | 4 => trial.set_running(id, true)
        5 => trial.simulator.set_fault(:lose(rng.below(101)), trial.wires[at].a, trial.wires[at].b)
        6 => trial.simulator.set_fault_everywhere(:repeat(rng.below(101)))
        else => trial.simulator.set_fault_everywhere(:delay(Delay {
          shortest: 0s,
          longest: rng.below(30) * 1s,
        }))
      }

      trial.simulator.run_for([0s, 50ms, 1s, 15s][rng.below(4)])
    }

    _ = settle(edit trial.simulator)
    trial.expect_cheapest_paths()
  }
}

test "with no settling, routes end up as the cheapest over links that work both ways" (seed: u32) {
  var rng = random.new(seed)
  var trial = random_trial(max_size: 7, shortcut_chance: 0.3, seed, edit rng)
  for _ in 0..3 {
    for at in 0..trial.wires.size {
      (loses_out, loses_back, has_failed) = (rng.chance(0.2), rng.chance(0.2), rng.chance(0.1))
      trial.set_damage(at, loses_out, loses_back, has_failed)
      if rng.chance(0.2) {
        trial.set_running(rng.below(trial.is_running.size), rng.chance(0.7))
      }

      trial.simulator.run_for([0s, 0s, 50ms, 1s, 15s][rng.below(5)])
    }

    trial.simulator.run_for(1m)
    trial.expect_cheapest_paths()
    expect would_be_at_rest(trial.simulator, trial.unusable_links())
  }
}

test "routes become the cheapest and stay so, while messages are late or repeated" (seed: u32) {
  var rng = random.new(seed)

  // It takes long paths for old news to keep going round.
  var trial = random_trial(max_size: 15, shortcut_chance: 0.05, seed, edit rng)
  for wire in trial.wires {
    for (from, to) in [(wire.a, wire.b), (wire.b, wire.a)] {
      longest = [1s, 5s, 8s, 8s][rng.below(4)]
      shortest = [0s, 0s, longest / 2, longest][rng.below(4)]
      trial.simulator.set_fault(:delay(Delay { shortest, longest }), from, to)
      trial.simulator.set_fault(:repeat(rng.below(101)), from, to)
    }
  }

  for _ in 0..rng.below(8) {
    trial.simulator.run_for([0s, 50ms, 1s, 30s][rng.below(4)])
    if rng.chance(0.3) {
      trial.fail_or_restore(rng.below(trial.wires.size))
    } else {
      trial.set_running(rng.below(trial.is_running.size), rng.chance(0.8))
    }
  }

  deadline = trial.simulator.now + 10m
  trial.simulator.run_for(11m)
  expect trial.simulator.last_activity <= deadline and trial.simulator.is_at_rest()
  trial.expect_cheapest_paths()
}
