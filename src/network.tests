import random
import ./safety { LinkCost }

const uneven: [LinkCost; 5] = [1, 1, 2, 7, 1]

// Four routers in a ring, with a diagonal.
fn kite(costs: [LinkCost; 5] = uneven) -> Network {
  var links = List.filled(4, List<Link>())
  for at, (a, b) in [(0, 1), (1, 2), (2, 3), (3, 0), (1, 3)] {
    cost = costs[at]
    links[a].push(Link { neighbor: b, cost })
    links[b].push(Link { neighbor: a, cost })
  }

  var network = Network.new(links)
  for id in 0..4 { network.boot(id, 0s) }
  network
}

// Wakes a router, and delivers all that it sends.
fn Network.speak(edit self, id: RouterId, now: Duration) {
  for packet in @wake(id, now) { _ = @deliver(packet, now) }
}

// The second has a circle of free links, and the third has no other kind.
fn each_costs() -> [LinkCost; 5] { each(uneven, [1, 0, 0, 7, 0], [0, 0, 0, 0, 0]) }

fn settled_kite(costs: [LinkCost; 5] = uneven) -> Network {
  var network = kite(costs)
  for turn in 0..12 { network.speak(turn % 4, 0s) }
  network
}

// With no loop, a packet runs out of next hops before it has made one hop for each router.
fn Network.has_loop(self) -> Bool {
  for destination in 0..@size() {
    for start in 0..@size() {
      var at: RouterId? = start
      for _ in 0..@size() {
        if at is some(id) { at = @route(id, destination)?.next_hop }
      }

      if at is not none { return true }
    }
  }

  false
}

test "routes spread through the network" {
  network = settled_kite()
  expect network.route(3, 0)?.next_hop == 1 and network.route(3, 0)?.advert.cost == 2
  expect network.route(0, 2)?.next_hop == 1
}

test "a restarted router turns down the offers of those that still route through it" {
  var network = settled_kite()
  network.crash(1)
  expect network.route(1, 0) is none

  network.boot(1, 1s)
  network.speak(2, 1s)
  expect network.route(2, 0)?.next_hop == 1
  expect network.route(1, 0) is none and network.route(1, 2)?.next_hop == 2
}

test "a repeated packet arrives though the original is lost" {
  var network = kite()
  network.speak(1, 0s)
  original = network.wake(0, 0s)[0]
  duplicate = network.repeat(original)
  network.lose(original)
  _ = network.deliver(duplicate, 0s)
  expect network.route(1, 0)?.next_hop == 0
}

// Gives each router a turn every 4 seconds, and carries every packet that its link can.
fn Network.run_rounds(edit self, count: Int, failed: FailedLinks, edit now: Duration) {
  for _ in 0..count {
    now += 4s
    for id in 0..@size() {
      var pending = @wake(id, now)
      while pending.pop() is some(packet) {
        ends = (@packet(packet).from, @packet(packet).to)
        if failed.has(ends) { @lose(packet) } else { pending.append(@deliver(packet, now)) }
      }
    }
  }
}

test "a network isn't at rest while there's news to hear, or an offer to drop" {
  expect not kite().is_at_rest(Set())

  var network = settled_kite()
  expect network.is_at_rest(Set())
  expect not network.is_at_rest(Set.of([(0, 3), (3, 0)]))
  network.crash(2)
  expect not network.is_at_rest(Set())
}

test "a network isn't at rest while a router needs a fresher number" {
  var network = settled_kite(), now = 0s
  failed: FailedLinks = Set.of([(0, 1), (1, 0)])
  for _ in 0..10 {
    now += 4s
    for id in 0..4 {
      for packet in network.wake(id, now) {
        sent = copy network.packet(packet)
        is_carried = sent.message is :update(_, _) and not failed.has((sent.from, sent.to))
        if is_carried { _ = network.deliver(packet, now) } else { network.lose(packet) }
      }
    }
  }

  expect network.route(1, 0) is none and not network.is_at_rest(failed)
  network.run_rounds(4, failed, edit now)
  expect network.route(1, 0)?.next_hop == 3 and network.is_at_rest(failed)
}

fn Network.all_routes(self) -> List<List<Route?>> {
  List.filled_by(@size(), id => List.filled_by(@size(), to => @route(id, to)))
}

test "a network comes to rest after any failures, and then no route changes" {
  var network = settled_kite(each_costs()), now = 0s, failed: FailedLinks = Set()
  for (a, b) in [(0, 1), (1, 2), (2, 3), (3, 0), (1, 3)] {
    if each(false, true) { failed.extend([(a, b), (b, a)]) }
  }

  if each(none, 0, 1) is some(id) { network.crash(id) }
  while not network.is_at_rest(failed) {
    expect now < 1m
    network.run_rounds(1, failed, edit now)
  }

  routes = network.all_routes()
  for _ in 0..5 {
    network.run_rounds(1, failed, edit now)
    expect network.is_at_rest(failed) and network.all_routes() == routes
  }
}

test "next hops never form a loop, in whatever order things happen" (seed: u32) {
  var network = settled_kite(each_costs()), rng = random.new(seed), now = 0s
  for _ in 0..500 {
    id = rng.below(4)
    packet = rng.choice(network.in_flight.keys())
    match (rng.below(16), packet) {
      (0, _) => network.crash(id)
      (1..=3, _) => network.boot(id, now)
      (4, _) => now += 8s
      (5, some(chosen)) => network.lose(chosen)
      (6, some(chosen)) => _ = network.repeat(chosen)
      (7..=12, some(chosen)) => _ = network.deliver(chosen, now)
      else => _ = network.wake(id, now)
    }

    expect not network.has_loop()
  }
}

test "a router goes by the newest update that has reached it, whatever the order" (seed: u32) {
  var network = settled_kite(), rng = random.new(seed)

  // Router 0's updates for 1, oldest first. It restarts now and then, and its clock is no guide.
  var sent = List<PacketId>()
  for _ in 0..12 {
    now = rng.below(60) * 1s
    if rng.chance(0.3) { network.crash(0) }
    network.boot(0, now)
    if rng.chance(0.7) {
      network.speak(if rng.chance(0.7) { 1 } else { 3 }, now)
    }

    sent.push(network.wake(0, now)[0])
  }

  var shuffled = copy network, newest = 0
  for _ in 0..20 {
    at = rng.below(sent.size)
    newest = max(newest, at)
    _ = shuffled.deliver(shuffled.repeat(sent[at]), 1m)

    var direct = copy network
    _ = direct.deliver(sent[newest], 1m)
    expect shuffled.route(1, 0) == direct.route(1, 0)
  }
}
