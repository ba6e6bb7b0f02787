import random

// Four routers in a ring, with a diagonal and uneven costs.
fn kite() -> Network {
  var links = List.filled(4, List<Link>())
  for (a, b, cost) in [(0, 1, 1), (1, 2, 1), (2, 3, 2), (3, 0, 7), (1, 3, 1)] {
    links[a].push(Link { neighbor: b, cost })
    links[b].push(Link { neighbor: a, cost })
  }

  var network = Network.new(links)
  for id in 0..4 { network.boot(id, 0s) }
  network
}

// Wakes a router, and delivers all that it sends.
fn Network.speak(edit self, id: RouterId, now: Duration) {
  for packet in @wake(id, now) { _ = @deliver(packet, now) }
}

fn settled_kite() -> Network {
  var network = kite()
  for turn in 0..12 { network.speak(turn % 4, 0s) }
  network
}

// With no loop, a packet runs out of next hops before it has made one hop for each router.
fn Network.has_loop(self) -> Bool {
  for destination in 0..@size() {
    for start in 0..@size() {
      var at: RouterId? = start
      for _ in 0..@size() {
        if at is some(id) { at = @route(id, destination)?.next_hop }
      }

      if at is not none { return true }
    }
  }

  false
}

test "routes spread through the network" {
  network = settled_kite()
  expect network.route(3, 0)?.next_hop == 1 and network.route(3, 0)?.advert.cost == 2
  expect network.route(0, 2)?.next_hop == 1
}

test "a restarted router turns down the offers of those that still route through it" {
  var network = settled_kite()
  network.crash(1)
  expect network.route(1, 0) is none

  network.boot(1, 1s)
  network.speak(2, 1s)
  expect network.route(2, 0)?.next_hop == 1
  expect network.route(1, 0) is none and network.route(1, 2)?.next_hop == 2
}

test "a repeated packet arrives though the original is lost" {
  var network = kite()
  original = network.wake(0, 0s)[0]
  duplicate = network.repeat(original)
  network.lose(original)
  _ = network.deliver(duplicate, 0s)
  expect network.route(1, 0)?.next_hop == 0
}

test "next hops never form a loop, in whatever order things happen" (seed: u32) {
  var network = settled_kite(), rng = random.new(seed), now = 0s
  for _ in 0..500 {
    id = rng.below(4)
    packet = rng.choice(network.in_flight.keys())
    match (rng.below(16), packet) {
      (0, _) => network.crash(id)
      (1..=3, _) => network.boot(id, now)
      (4, _) => now += 8s
      (5, some(chosen)) => network.lose(chosen)
      (6, some(chosen)) => _ = network.repeat(chosen)
      (7..=12, some(chosen)) => _ = network.deliver(chosen, now)
      else => _ = network.wake(id, now)
    }

    expect not network.has_loop()
  }
}
