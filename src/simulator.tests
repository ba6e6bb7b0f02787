import ./faults { Delay }
import ./fixtures { line_of_three, linked_pair, simulator_of, triangle }
import ./monitor { Loop }
import ./safety { Advert, LinkCost }

fn Simulator.next_hop(self, id: RouterId, destination: RouterId) -> RouterId? {
  @route(id, destination)?.next_hop
}

test "news takes 10ms to cross a link, and waits 100ms at each router" {
  var simulator = line_of_three()
  simulator.run_for(110ms)  // The first offers leave now, since the routers first have to be heard.
  simulator.run_for(119ms)
  expect simulator.next_hop(1, 0) == 0 and simulator.next_hop(2, 0) is none
  simulator.run_for(1ms)
  expect simulator.next_hop(2, 0) == 1
}

test "a failed link is noticed by its silence, and routed around with a fresher number" {
  var simulator = triangle(direct_cost: 5)
  simulator.run_for(1s)
  simulator.set_link(0, 1, is_up: false)
  simulator.run_for(13s)
  expect simulator.next_hop(1, 0) == 0

  simulator.run_for(5s)
  expect simulator.next_hop(1, 0) == 2
  expect simulator.route(1, 0)?.advert == Advert { seqno: 1, cost: 6 }

  simulator.set_link(0, 1, is_up: true)
  simulator.run_for(5s)
  expect simulator.next_hop(1, 0) == 0 and simulator.next_hop(2, 0) == 1
}

test "routes to a crashed router go away, and come back when it restarts" {
  var simulator = triangle(direct_cost: 5)
  simulator.run_for(1s)
  simulator.crash(0)
  simulator.run_for(20s)
  expect simulator.route(1, 0) is none and simulator.route(2, 0) is none

  simulator.restart(0)
  simulator.run_for(1s)
  expect simulator.next_hop(2, 0) == 1 and simulator.next_hop(0, 2) == 1
}

type Corner = Int where 0 <= it <= 2

// A link is named by one of its ends, and goes to the next corner or the one before.
type Upheaval = crash(Corner) | restart(Corner) | set_link(Corner, is_next: Bool, is_up: Bool)
type Upheavals = List<Upheaval> where it.size <= 30

test "the trace and the count of events have each real change, and no other" (steps: Upheavals) {
  var simulator = triangle()
  simulator.detail = :routes
  var is_running = [true; 3], is_link_up = [true; 3], changes = List<Happening>()
  for step in steps {
    match step {
      :crash(id) => {
        simulator.crash(id)
        if is_running[id] { changes.push(:crashed(id)) }
        is_running[id] = false
      }
      :restart(id) => {
        simulator.restart(id)
        if is_running[id] { changes.push(:crashed(id)) }
        changes.push(:restarted(id))
        is_running[id] = true
      }
      :set_link(a, is_next, is_up) => {
        b = RouterId((a + if is_next { 1 } else { 2 }) % 3)
        simulator.set_link(a, b, is_up)
        opposite = 3 - a - b
        if is_link_up[opposite] != is_up { changes.push(:link_changed(a, b, is_up)) }
        is_link_up[opposite] = is_up
      }
    }

    expect Observer.note.calls.map(call => call.args.happening) == changes
    expect simulator.events_checked == changes.count(change => change is not :link_changed(_, _, _))
    for id in 0..3 {
      expect simulator.is_running(id) == is_running[id]
      expect simulator.is_link_up((id + 1) % 3, (id + 2) % 3) == is_link_up[id]
    }
  }
}

test "a packet is lost if its link is down when it leaves, or when it arrives" {
  is_up_at_first = each(true, false)
  var simulator = linked_pair()
  simulator.run_for(100ms)  // The first offers leave at 110ms.
  simulator.set_link(0, 1, is_up_at_first)
  simulator.run_for(15ms)
  simulator.set_link(0, 1, not is_up_at_first)
  simulator.run_for(1s)
  expect simulator.route(0, 1) is none and simulator.route(1, 0) is none
}

// The rules can't make a loop, so tests plant part of one in the monitor.
pub fn plant_route(edit simulator: Simulator, id: RouterId, to: RouterId, next_hop: RouterId) {
  advert = Advert { seqno: 0, cost: 0 }
  _ = simulator.monitor.note(id, to, Route { next_hop, advert })
}

// No command can do this. The routers do without the link, but `settle` expects them to use it.
pub fn fail_one_way(edit simulator: Simulator, from: RouterId, to: RouterId) {
  simulator.failed.add((from, to))
}

// No command can do this either. The router answers nothing, but its last updates go on arriving
// for ten minutes, and `settle` doesn't know to wait for them.
pub fn hang(edit simulator: Simulator, id: RouterId) {
  updates = simulator.network.wake(id, simulator.now)
  simulator.crash(id)
  for update in updates {
    for round in 0..150 {
      echo = simulator.network.repeat(update)
      simulator.schedule(simulator.now + round * 4s, :arrive(echo, simulator.now))
    }
  }
}

// If so, it's proved that next hops follow the cheapest paths that avoid these links.
pub fn would_be_at_rest(simulator: Simulator, failed: FailedLinks) -> Bool {
  simulator.network.is_at_rest(failed)
}

test "the run stops at the very event that closes a loop, whichever routers it's among" {
  (destination, middle, end) =
    each((0, 1, 2), (0, 2, 1), (1, 0, 2), (1, 2, 0), (2, 0, 1), (2, 1, 0))
  var simulator = simulator_of(3, [(destination, middle, 1), (middle, end, 1)])
  simulator.run_for(229ms)

  // Its update is already on its way, and while it's down, no event replaces the planted route.
  simulator.crash(middle)
  plant_route(edit simulator, middle, destination, next_hop: end)

  found = Loop { destination, hops: [end, middle, end] }
  expect simulator.run_for(1m) fails failure and failure == found
  expect simulator.now == 230ms
}

test "a loop is found when a timer closes it" {
  // When router 0 gives up on 1, it turns to 2, whose offer is safe but dearer.
  var simulator = simulator_of(3, [(0, 1, 2), (1, 2, 1), (0, 2, 5)])
  simulator.run_for(1s)
  simulator.set_link(0, 1, is_up: false)
  simulator.run_for(15.329s)
  plant_route(edit simulator, 2, 1, next_hop: 0)

  expect simulator.run_for(1m) fails Loop { destination: 1, hops: [0, 2, 0] }
  expect simulator.now == 16.33s
}

fn delay_of(delay: Duration) -> Fault { :delay(Delay { shortest: delay, longest: delay }) }

test "a fault can be set for one direction of a link" {
  var simulator = linked_pair()
  simulator.set_fault(:lose(100), from: 0, to: 1)
  simulator.detail = :messages
  simulator.run_for(1m)
  expect arrivals_at(0).size == 15 and arrivals_at(1).is_empty()
  expect simulator.next_hop(0, 1) is none and simulator.next_hop(1, 0) is none
}

// When each message reached this router, according to the trace.
fn arrivals_at(id: RouterId) -> List<Duration> {
  Observer.note.calls
    .filter(call => call.args.happening is :delivered(packet, _) and packet.to == id)
    .map(call => call.args.at)
}

test "each copy of a repeated message arrives after its own delay" (seed: u32) {
  faults = Faults { repeated: 100, delay: Delay { shortest: 1s, longest: 3s } }
  var simulator = linked_pair(seed)
  simulator.set_fault(:repeat(faults.repeated), from: 0, to: 1)
  simulator.set_fault(:delay(faults.delay), from: 0, to: 1)

  // Router 0 hears nothing, so its first update is all that it sends for 4 seconds.
  simulator.set_fault(:lose(100), from: 1, to: 0)
  var same_rng = copy simulator.rng
  :twice(first, second) = faults.fate(edit same_rng) else panic("every message is repeated")

  simulator.detail = :messages
  simulator.run_for(4s)
  expect arrivals_at(1) == [min(first, second), max(first, second)]
}

test "the last arrival is that of the slowest copy of any message" (seed: u32) {
  var simulator = linked_pair(seed)
  simulator.set_fault_everywhere(:repeat(100))
  simulator.set_fault_everywhere(:delay(Delay { shortest: 1s, longest: 3s }))
  simulator.run_for(0s)

  due = simulator.agenda.unordered().filter(item => item.event is :arrive(_, _))
  expect due.size == 4 and simulator.last_arrival == due.map(item => item.at).max()
}

test "an update from before a crash doesn't make a restarted router loop" {
  var simulator = line_of_three()
  simulator.run_for(1s)
  simulator.set_fault(delay_of(5s), from: 2, to: 1)
  simulator.run_for(4s)

  // Router 2 hears nothing more, so it goes on routing through 1, and saying so.
  simulator.set_fault(:lose(100), from: 1, to: 2)
  simulator.set_link(0, 1, is_up: false)
  simulator.restart(1)
  simulator.run_for(5s)
  expect simulator.next_hop(1, 2) == 2 and simulator.next_hop(2, 0) == 1
  expect simulator.next_hop(1, 0) is none
}

test "repeated and reordered messages don't multiply along a long line" {
  links = List.filled_by(19, id => (RouterId(id), RouterId(id + 1), LinkCost(1)))
  var simulator = simulator_of(20, links + [(0, 19, 1)])
  simulator.set_fault_everywhere(:repeat(100))
  simulator.set_fault_everywhere(:delay(Delay { shortest: 0s, longest: 300ms }))
  simulator.run_for(10s)
  simulator.set_link(0, 19, is_up: false)
  simulator.run_for(50s)
  expect simulator.route(0, 19)?.advert.cost == 19
  expect simulator.events_checked < 30_000
}

// Nothing can change before this time, unless a command changes it.
pub fn next_due(simulator: Simulator) -> Duration? { simulator.agenda.peek()?.at }
