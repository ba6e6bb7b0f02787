// Runs a network against a simulated clock, and checks it for loops after every event. Any call
// that makes events happen fails with a `monitor.Loop` at the first one.
import random { Rng }
import ./faults { Fault, Faults }
import ./monitor { Monitor }
import ./network { FailedLinks, Network, PacketId }
import ./observer { Detail, Happening, Observer }
import ./routes { Route, RouterId }
import ./topology { Topology }
import ./watch { Watch }

type Event = wake(RouterId) | arrive(packet: PacketId, sent_at: Duration)

// Events that are due at the same time happen in the order that they were scheduled.
type Scheduled { at: Duration, order: Int, event: Event }

fn is_earlier(a: Scheduled, b: Scheduled) -> Bool { (a.at, a.order) < (b.at, b.order) }

pub type Simulator {
  pub readonly topology: Topology,
  pub readonly now: Duration = 0s,
  pub readonly events_checked: Int = 0,
  pub readonly last_activity: Duration = 0s,  // When a route last changed, or a request was sent.
  pub readonly last_arrival: Duration = 0s,   // When all that has been sent will have arrived.
  pub readonly watch: Watch? = none,
  pub detail: Detail = :off,
  network: Network,
  monitor: Monitor,
  failed: FailedLinks = Set(),
  faults: Map<(RouterId, RouterId), Faults>,  // For each direction of each link.
  rng: Rng,
  agenda: Heap<Scheduled> = Heap(),
  next_order: Int = 0,
}
  // The network has the scenario's links, and is never swapped for one that has forgotten anything.
  claim @network.links == @topology.links
  claim every method { @network.continues(old @network) }
  // No event goes unchecked.
  claim every method except [check] {
    if succeeds and is_checked(old @network, old @monitor) { is_checked(@network, @monitor) }
  }

// The monitor has every router's present routes, and there's no loop among them.
spec fn is_checked(network: Network, monitor: Monitor) -> Bool {
  monitor.has_no_loop() and every id: RouterId, destination: RouterId {
    monitor.route(id, destination) == network.route(id, destination)
  }
}

// Every router is running, but nothing has been sent yet.
pub fn Simulator.new(take topology: Topology, seed: Int) -> Simulator {
  claim is_checked(result.network, result.monitor)

  var faults = Map<(RouterId, RouterId), Faults>()
  for from, links in topology.links {
    for link in links { faults[(from, link.neighbor)] = Faults {} }
  }

  network = Network.new(topology.links)
  monitor = Monitor.new(network.size())
  var simulator = Simulator { topology, network, monitor, faults, rng: random.new(seed) }
  for id in 0..simulator.size() { simulator.boot(id) }
  simulator
}

pub fn Simulator.size(self) -> Size { @network.size() }

pub fn Simulator.is_running(self, id: RouterId) -> Bool { @network.is_running(id) }

pub fn Simulator.route(self, id: RouterId, destination: RouterId) -> Route? {
  @network.route(id, destination)
}

pub fn Simulator.is_link_up(self, a: RouterId, b: RouterId) -> Bool { not @failed.has((a, b)) }

pub fn Simulator.loses_everything(self, from: RouterId, to: RouterId) -> Bool {
  @faults[(from, to)].lost == 100
}

// Nothing is left to change, unless a packet that's still on its way brings old news.
pub fn Simulator.is_at_rest(self) -> Bool {
  claim if result { @has_right_routes() }

  @network.is_at_rest(@failed)
}

pub spec fn Simulator.has_right_routes(self) -> Bool { @network.has_right_routes(@failed) }

// Starts measuring every flow, and forgets what was measured before.
pub fn Simulator.start_watching(edit self) {
  claim @is_same_but_for_watch(old self)

  @watch = none  // So that the two aren't in memory at once.
  @watch = Watch.new(@size(), @now)
}

pub spec fn Simulator.is_same_but_for_watch(self, other: Simulator) -> Bool {
  identical(self, Simulator { ..other, watch: @watch })
}

// The routers at its ends aren't told.
pub fn Simulator.set_link(edit self, a: RouterId, b: RouterId, is_up: Bool) {
  if @is_link_up(a, b) == is_up { return }
  @show(:link_changed(a, b, is_up))
  for direction in [(a, b), (b, a)] {
    if is_up { _ = @failed.swap_remove(direction) } else { @failed.add(direction) }
  }

  @note_upheaval()
}

// A fault applies to the packets that are sent from now on.
pub fn Simulator.set_fault(edit self, fault: Fault, from: RouterId, to: RouterId) {
  @faults[(from, to)].set(fault)
  @note_upheaval()
}

pub fn Simulator.set_fault_everywhere(edit self, fault: Fault) {
  for _, edit faults in @faults { faults.set(fault) }
  @note_upheaval()
}

pub fn Simulator.clear_faults(edit self) {
  for _, edit faults in @faults { faults = Faults {} }
  @note_upheaval()
}

// The packets that it has already sent are still delivered.
pub fn Simulator.crash(edit self, id: RouterId) {
  if not @is_running(id) { return }
  @show(:crashed(id))
  @network.crash(id)
  @note_upheaval()
  @check(id)
}

// A router that's running is crashed first.
pub fn Simulator.restart(edit self, id: RouterId) {
  @crash(id)
  @show(:restarted(id))
  @boot(id)
  @check(id)
}

pub fn Simulator.run_for(edit self, duration: Duration) {
  require duration >= 0s

  end = @now + duration
  while @agenda.peek() is some(first) and first.at <= end {
    next = @agenda.pop(is_earlier) else panic("the agenda has a first item")
    @advance_to(next.at)
    match next.event {
      :wake(id) => @wake(id)
      :arrive(packet, sent_at) => @arrive(packet, sent_at)
    }
  }

  @advance_to(end)
}

// Only this moves the clock, so the watch sees every state that lasts for any time.
fn Simulator.advance_to(edit self, time: Duration) {
  claim @is_same_but_for_watch(Simulator { ..old self, now: time })

  // The watch reads the whole simulator, so it can't be edited while it's a part of that. Moving it
  // out and back copies nothing.
  if time > @now and @watch.take() is some(taken) {
    var watch = taken
    watch.catch_up(self)
    @watch = watch
  }

  @now = time
}

fn Simulator.note_upheaval(edit self) {
  if edit @watch is some(watch) { watch.note_upheaval() }
}

fn Simulator.boot(edit self, id: RouterId) {
  @network.boot(id, @now)
  @note_upheaval()
  @schedule_wake(id)
}

fn Simulator.wake(edit self, id: RouterId) {
  // The router may have moved its timer, or crashed, since this was scheduled.
  if @network.wake_at(id) != @now { return }

  sent = @network.wake(id, @now)
  @check(id)
  @schedule_wake(id)
  for packet in sent { @transmit(packet) }
}

fn Simulator.arrive(edit self, packet: PacketId, sent_at: Duration) {
  (from, to) = @ends(packet)
  if not @is_link_up(from, to) or not @is_running(to) { return @lose(packet) }
  if @detail == :messages { @show(:delivered(@network.packet(packet), sent_at)) }

  timer = @network.wake_at(to)
  sent = @network.deliver(packet, @now)
  @check(to)
  if @network.wake_at(to) != timer { @schedule_wake(to) }
  for reply in sent { @transmit(reply) }
}

fn Simulator.transmit(edit self, packet: PacketId) {
  if @network.packet(packet).message is :request(_) { @last_activity = @now }

  (from, to) = @ends(packet)
  fate = if @is_link_up(from, to) { @faults[(from, to)].fate(edit @rng) } else { :lost }
  match fate {
    :lost => @lose(packet)
    :once(after) => @schedule_arrival(packet, after)
    :twice(after, again_after) => {
      duplicate = @network.repeat(packet)
      @schedule_arrival(packet, after)
      @schedule_arrival(duplicate, again_after)
    }
  }
}

fn Simulator.lose(edit self, packet: PacketId) {
  if @detail == :messages { @show(:lost(@network.packet(packet))) }
  @network.lose(packet)
}

fn Simulator.ends(self, id: PacketId) -> (RouterId, RouterId) {
  packet = @network.packet(id)
  (packet.from, packet.to)
}

fn Simulator.schedule_arrival(edit self, packet: PacketId, after: Duration) {
  @schedule(@now + after, :arrive(packet, @now))
  @last_arrival = max(@last_arrival, @now + after)
}

fn Simulator.schedule_wake(edit self, id: RouterId) {
  if @network.wake_at(id) is some(at) { @schedule(at, :wake(id)) }
}

fn Simulator.schedule(edit self, at: Duration, event: Event) {
  @agenda.push(Scheduled { at, order: @next_order, event }, is_earlier)
  @next_order += 1
}

fn Simulator.show(self, happening: Happening) {
  if @detail != :off { Observer.note(@now, happening) }
}

// Runs after each event at a router. An event can't change any other router's routes.
fn Simulator.check(edit self, id: RouterId) {
  // It fails just when this router's routes close a loop, whatever they are.
  claim if succeeds and (old @monitor).has_no_loop() { @monitor.has_no_loop() }
  claim if fails { last Monitor.loop_through returned some(_) }
  claim if succeeds { has_noted(old @monitor, @monitor, @network, id, @size()) }

  @events_checked += 1
  for destination in 0..@size() {
    route = @route(id, destination)
    if not @monitor.note(id, destination, route) { continue }
    @show(:route_changed(id, destination, route))
    @last_activity = @now
    if edit @watch is some(watch) { watch.note_route(id, destination) }
    if @monitor.loop_through(id, destination) is some(found) { fail found }
  }
}

// The monitor has taken this router's routes to the first `count` destinations, and nothing else.
spec fn has_noted(
  before: Monitor,
  after: Monitor,
  network: Network,
  id: RouterId,
  count: Int,
) -> Bool {
  every other: RouterId, destination: RouterId {
    if other == id and destination < count {
      after.route(id, destination) == network.route(id, destination)
    } else {
      after.route(other, destination) == before.route(other, destination)
    }
  }
}
