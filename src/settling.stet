// The `settle` command: runs a network until it's quiet, and checks that it has recovered.
import ./connectivity { connected_to }
import ./forwarding { journey }
import ./router { hold_time, update_interval }
import ./routes { RouterId }
import ./simulator { Simulator }

// The ways that the routing rules could fail to recover.
pub type Unsettled =
  | still_busy
  | unreachable(from: RouterId, to: RouterId)
  | leftover_route(from: RouterId, to: RouterId)

// A pair is two running routers.
pub data Settled { took: Duration, connected_pairs: Int, cut_off_pairs: Int }

// A stale offer is replaced or dropped within this time, so after such a lull nothing can change.
const lull = hold_time + 2 * update_interval

// Switches off the message faults, waits for delayed messages, and runs until there's a lull. Then
// checks that routers reach each other if they're connected, and otherwise have no route, and that
// nothing is left to change.
pub fn settle(edit simulator: Simulator) -> Settled {
  claim if succeeds { simulator.has_right_routes() }

  // Each router is allowed a full lull to pass the news on, which is far more than it needs.
  settle_within(edit simulator, lull * (simulator.size() + 2))
}

fn settle_within(edit simulator: Simulator, patience: Duration) -> Settled {
  simulator.clear_faults()
  start = simulator.now
  calm_from = max(start, simulator.last_arrival)
  loop {
    end = max(calm_from, simulator.last_activity) + lull
    if simulator.now >= end { break }
    if simulator.last_activity > calm_from + patience { fail Unsettled.still_busy }
    simulator.run_for(end - simulator.now)
  }

  (connected_pairs, cut_off_pairs) = check_pairs(simulator)
  if not simulator.is_at_rest() { fail Unsettled.still_busy }
  Settled { took: max(simulator.last_activity - start, 0s), connected_pairs, cut_off_pairs }
}

// Returns the numbers of pairs that are connected, and that are cut off.
fn check_pairs(simulator: Simulator) -> (Int, Int) {
  running = simulator.topology.routers().filter(id => simulator.is_running(id))
  var connected_pairs = 0
  for from in running {
    connected = connected_to(simulator, from, (a, b) => simulator.is_link_up(a, b))
    connected_pairs += connected.count(to => to > from)
    for to in 0..simulator.size() {
      if connected.has(to) {
        if journey(simulator, from, to).end is not :delivered {
          fail Unsettled.unreachable(from, to)
        }
      } else if simulator.route(from, to) is not none {
        fail Unsettled.leftover_route(from, to)
      }
    }
  }

  (connected_pairs, running.size * (running.size - 1) / 2 - connected_pairs)
}
