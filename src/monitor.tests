import ./safety { Advert }

fn via(next_hop: RouterId) -> Route { Route { next_hop, advert: Advert { seqno: 0, cost: 1 } } }

test "a loop through every router is found when it closes" {
  var monitor = Monitor.new(3)
  expect monitor.note(0, 2, via(1)) and monitor.note(1, 2, via(2))
  expect not monitor.note(1, 2, via(2))
  expect monitor.loop_through(1, 2) is none

  _ = monitor.note(2, 2, via(0))
  expect monitor.loop_through(2, 2) == Loop { destination: 2, hops: [2, 0, 1, 2] }
}

test "routes to different destinations don't make a loop" {
  var monitor = Monitor.new(2)
  expect monitor.note(0, 1, via(1)) and monitor.note(1, 0, via(0))
  expect monitor.loop_through(1, 0) is none
}

type SmallId = Int where 0 <= it < 5

// Keeps removing routers whose next hop leads nowhere. Any that are left lead into a loop.
fn has_loop(next_hops: Map<Int, Int>) -> Bool {
  var left = copy next_hops
  for _ in 0..5 {
    before = copy left
    left.retain((_, next_hop) => before.has(next_hop))
  }

  not left.is_empty()
}

test "checking from each change finds a loop as soon as a full search does" (
  changes: List<(SmallId, SmallId?)>,
) {
  var monitor = Monitor.new(5), next_hops = Map<Int, Int>()
  for (id, next_hop) in changes {
    if next_hop is some(hop) { next_hops[id] = hop } else { _ = next_hops.swap_remove(id) }
    _ = monitor.note(id, 0, next_hop.map(hop => via(hop)))
    expect (monitor.loop_through(id, 0) is not none) == has_loop(next_hops)
    if has_loop(next_hops) { return }
  }
}
