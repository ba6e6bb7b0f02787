// Follows a packet along the routers' next hops, for `path`, `settle` and `watch`.
import ./routes { RouterId }
import ./simulator { Simulator }

// Where a packet would go if it followed the next hops that the routers have now.
pub data Journey { hops: List<RouterId>, end: JourneyEnd }

// Apart from `delivered`, these say what's wrong at the last hop.
pub type JourneyEnd =
  | delivered
  | router_down
  | no_route
  | link_down(to: RouterId)
  | link_loses_everything(to: RouterId)

// What becomes of a packet at one router.
pub type Step = onward(next_hop: RouterId) | stop(JourneyEnd)

pub fn step(simulator: Simulator, at: RouterId, to: RouterId) -> Step {
  if not simulator.is_running(at) { return :stop(:router_down) }
  if at == to { return :stop(:delivered) }
  next_hop = simulator.route(at, to)?.next_hop else return :stop(:no_route)
  if not simulator.is_link_up(at, next_hop) { return :stop(:link_down(next_hop)) }
  if simulator.loses_everything(at, next_hop) { return :stop(:link_loses_everything(next_hop)) }
  :onward(next_hop)
}

// This ends because the simulator stops at the first loop.
pub fn journey(simulator: Simulator, from: RouterId, to: RouterId) -> Journey {
  var hops: List<RouterId> = [from], at = from
  loop {
    match step(simulator, at, to) {
      :onward(next_hop) => at = next_hop
      :stop(end) => return Journey { hops, end }
    }

    hops.push(at)
  }
}
