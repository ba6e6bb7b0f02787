// Routers, and the packets on their way between them. This module says what can happen, but not
// when: its caller may wake, crash and restart any router, and deliver, repeat or lose any packet,
// in any order and with any clock.
import ./router { Link, Packet, Router }
import ./routes { Route, RouterId }
import ./safety { Advert }

pub type PacketId = Int

type Node = running(Router) | crashed(records: List<Advert?>)

pub type Network {
  links: List<List<Link>>,  // By router.
  nodes: List<Node>,
  in_flight: Map<PacketId, Packet> = Map(),
  next_packet: PacketId = 0,
}

// Every router starts out switched off, with nothing saved.
pub fn Network.new(take links: List<List<Link>>) -> Network {
  nothing_saved: List<Advert?> = List.filled(links.size, none)
  Network { nodes: List.filled(links.size, Node.crashed(nothing_saved)), links }
}

pub fn Network.size(self) -> Size { @nodes.size }

pub fn Network.is_running(self, id: RouterId) -> Bool { @nodes[id] is :running(_) }

pub fn Network.wake_at(self, id: RouterId) -> Duration? {
  if @nodes[id] is :running(router) { router.wake_at } else { none }
}

// A router that's down has no routes.
pub fn Network.route(self, id: RouterId, destination: RouterId) -> Route? {
  :running(router) = try @nodes.get(id) else return none
  router.entries.get(destination)?.route
}

pub fn Network.packet(self, id: PacketId) -> read Packet {
  @in_flight.get(id) else panic("the packet is still in flight")
}

// A router saves its records within each step, before its packets leave. So a crash in the middle
// of a step is like one just before or just after it, with some packets lost.
pub fn Network.crash(edit self, id: RouterId) {
  if @nodes[id] is :running(router) { @nodes[id] = :crashed(router.records()) }
}

// Starts a router if it's down.
pub fn Network.boot(edit self, id: RouterId, now: Duration) {
  if @nodes[id] is :crashed(records) {
    @nodes[id] = :running(Router.boot(id, @links[id], records, now))
  }
}

// Returns the packets that the router sent, as `deliver` does.
pub fn Network.wake(edit self, id: RouterId, now: Duration) -> List<PacketId> {
  :running(router) = edit @nodes[id] else return []
  packets = router.wake(now)
  @send(packets)
}

// A packet for a router that's down is lost.
pub fn Network.deliver(edit self, id: PacketId, now: Duration) -> List<PacketId> {
  packet = @in_flight.swap_remove(id) else panic("the packet is still in flight")
  :running(router) = edit @nodes[packet.to] else return []
  replies = router.receive(packet, now)
  @send(replies)
}

pub fn Network.lose(edit self, id: PacketId) { _ = @in_flight.swap_remove(id) }

// Returns the copy.
pub fn Network.repeat(edit self, id: PacketId) -> PacketId { @launch(@packet(id)) }

fn Network.send(edit self, take packets: List<Packet>) -> List<PacketId> {
  var ids = List<PacketId>()
  for packet in take packets { ids.push(@launch(packet)) }
  ids
}

fn Network.launch(edit self, take packet: Packet) -> PacketId {
  id = @next_packet
  @in_flight[id] = packet
  @next_packet += 1
  id
}
