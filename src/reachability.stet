// Who can reach whom: now, and once the network has settled.
import ./router { hold_time, update_interval }
import ./routes { RouterId }
import ./simulator { Simulator }

// Where a packet would go if it followed the next hops that the routers have now.
pub data Journey { hops: List<RouterId>, end: JourneyEnd }

// Apart from `delivered`, these say what's wrong at the last hop.
pub type JourneyEnd =
  | delivered
  | router_down
  | no_route
  | link_down(to: RouterId)
  | link_loses_everything(to: RouterId)

// What becomes of a packet at one router.
pub type Step = onward(next_hop: RouterId) | stop(JourneyEnd)

pub fn step(simulator: Simulator, at: RouterId, to: RouterId) -> Step {
  if not simulator.is_running(at) { return :stop(:router_down) }
  if at == to { return :stop(:delivered) }
  next_hop = simulator.route(at, to)?.next_hop else return :stop(:no_route)
  if not simulator.is_link_up(at, next_hop) { return :stop(:link_down(next_hop)) }
  if simulator.loses_everything(at, next_hop) { return :stop(:link_loses_everything(next_hop)) }
  :onward(next_hop)
}

// This ends because the simulator stops at the first loop.
pub fn journey(simulator: Simulator, from: RouterId, to: RouterId) -> Journey {
  var hops: List<RouterId> = [from], at = from
  loop {
    match step(simulator, at, to) {
      :onward(next_hop) => at = next_hop
      :stop(end) => return Journey { hops, end }
    }

    hops.push(at)
  }
}

// The ways that the routing rules could fail to recover.
pub type Unsettled =
  | still_busy
  | unreachable(from: RouterId, to: RouterId)
  | leftover_route(from: RouterId, to: RouterId)

// A pair is two running routers.
pub data Settled { took: Duration, connected_pairs: Int, separated_pairs: Int }

// A stale offer is replaced or dropped within this time, so after such a lull nothing can change.
const lull = hold_time + 2 * update_interval

// Switches off the message faults, waits for delayed messages, and runs until there's a lull. Then
// checks that routers reach each other if they're connected, and otherwise have no route, and that
// nothing is left to change.
pub fn settle(edit simulator: Simulator) -> Settled {
  claim if succeeds { simulator.has_right_routes() }

  // Each router is allowed a full lull to pass the news on, which is far more than it needs.
  settle_within(edit simulator, lull * (simulator.size() + 2))
}

fn settle_within(edit simulator: Simulator, patience: Duration) -> Settled {
  simulator.clear_faults()
  start = simulator.now
  calm_from = max(start, simulator.last_arrival)
  loop {
    end = max(calm_from, simulator.last_activity) + lull
    if simulator.now >= end { break }
    if simulator.last_activity > calm_from + patience { fail Unsettled.still_busy }
    simulator.run_for(end - simulator.now)
  }

  (connected_pairs, separated_pairs) = check_pairs(simulator)
  if not simulator.is_at_rest() { fail Unsettled.still_busy }
  Settled { took: max(simulator.last_activity - start, 0s), connected_pairs, separated_pairs }
}

// Returns the numbers of connected and separated pairs.
fn check_pairs(simulator: Simulator) -> (Int, Int) {
  running = simulator.topology.routers().filter(id => simulator.is_running(id))
  var connected_pairs = 0
  for from in running {
    connected = connected_to(simulator, from, (a, b) => simulator.is_link_up(a, b))
    connected_pairs += connected.count(to => to > from)
    for to in 0..simulator.size() {
      if connected.has(to) {
        if journey(simulator, from, to).end is not :delivered {
          fail Unsettled.unreachable(from, to)
        }
      } else if simulator.route(from, to) is not none {
        fail Unsettled.leftover_route(from, to)
      }
    }
  }

  (connected_pairs, running.size * (running.size - 1) / 2 - connected_pairs)
}

// Searches the running routers and the links that `works` accepts, and ignores the routes.
pub fn connected_to(
  simulator: Simulator,
  start: RouterId,
  works: fn(RouterId, RouterId) -> Bool,
) -> Set<RouterId> {
  var found = Set.of([start]), unexplored: List<RouterId> = [start]
  while unexplored.pop() is some(id) {
    for link in simulator.topology.links[id] {
      if found.has(link.neighbor) { continue }
      if simulator.is_running(link.neighbor) and works(id, link.neighbor) {
        found.add(link.neighbor)
        unexplored.push(link.neighbor)
      }
    }
  }

  found
}
