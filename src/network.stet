// Routers, and the packets on their way between them. This module says what can happen, but not
// when: its caller may wake, crash and restart any router, and deliver, repeat or lose any packet,
// in any order and with any clock.
part at_rest

import ./messages { Packet }
import ./router { Link, Router, Saved }
import ./routes { Route, RouterId, Stamp }
import ./safety { Advert, is_safe }

pub type PacketId = Int

type Node = running(Router) | crashed(Saved)

pub type Network {
  pub readonly links: List<List<Link>>,  // By router.
  nodes: List<Node>,
  in_flight: Map<PacketId, Packet> = Map(),
  next_packet: PacketId = 0,
}
  claim @links.size == @nodes.size and every id, node in @nodes {
    match node {
      :running(router) =>
        router.id == id and router.entries.size == @nodes.size and router.has_links(@links[id])
      :crashed(saved) => saved.records.size == @nodes.size
    }
  }
  // No offer that a router holds, or that's still on its way, beats the record of its sender.
  claim every node in @nodes {
    if node is :running(router) { holds_only_true_offers(@nodes, router) }
  }
  claim every _, packet in @in_flight { is_truthful(@nodes, packet) }
  claim every id, _ in @in_flight { id < @next_packet }
  // What was unsafe for a router stays unsafe, through crashes, restarts and everything else.
  claim every method { keeps_refusing(old @nodes, @nodes) }
  // Nor does anything set a router's stamps back, which would make its news look old.
  claim every method {
    every id, node in @nodes { not node.stamp().is_before((old @nodes)[id].stamp()) }
  }

// The router's next update will have a later stamp than this.
spec fn Node.stamp(self) -> Stamp {
  match self {
    :running(router) => router.stamp
    :crashed(saved) => Stamp { start: saved.starts }
  }
}

spec fn record_of(nodes: [Node], id: RouterId, destination: RouterId) -> Advert? {
  match try nodes.get(id) {
    :running(router) => (try router.entries.get(destination)).record
    :crashed(saved) => try saved.records.get(destination)
  }
}

spec fn refuses(nodes: [Node], id: RouterId, destination: RouterId, advert: Advert) -> Bool {
  not is_safe(advert, record_of(nodes, id, destination))
}

spec fn keeps_refusing(before: [Node], after: [Node]) -> Bool {
  every id: RouterId, destination: RouterId, advert: Advert {
    if refuses(before, id, destination, advert) { refuses(after, id, destination, advert) }
  }
}

// It's the same network, with the same links, and no router has forgotten what it refused.
pub spec fn Network.continues(self, earlier: Network) -> Bool {
  @links == earlier.links and keeps_refusing(earlier.nodes, @nodes)
}

spec fn holds_only_true_offers(nodes: [Node], router: Router) -> Bool {
  every from: RouterId, destination: RouterId, advert: Advert {
    if router.holds_offer(from, destination, advert) { refuses(nodes, from, destination, advert) }
  }
}

spec fn is_truthful(nodes: [Node], packet: Packet) -> Bool {
  every destination: RouterId, advert: Advert {
    if packet.offers(destination, advert) { refuses(nodes, packet.from, destination, advert) }
  }
}

// Each router on the path has the following one as its next hop for the destination.
pub spec fn Network.forwards_along(self, path: [RouterId], destination: RouterId) -> Bool {
  every i in 1..path.size { @route(path[i - 1], destination)?.next_hop == path[i] }
}

// Following next hops never leads back to where it started, in any state that a Network can reach.
pub proof fn never_loops(network: Network, path: [RouterId], destination: RouterId) {
  require path.size >= 2 and network.forwards_along(path, destination)
  claim path[path.size - 1] != path[0]

  records_improve_along(network, path, destination)
}

spec fn is_ahead(nodes: [Node], id: RouterId, behind: RouterId, destination: RouterId) -> Bool {
  record_of(nodes, id, destination) is some(better)
    and record_of(nodes, behind, destination) is some(worse)
    and better.beats(worse)
}

// The next hop's record is at least as good as its offer, and that offer beats this router's
// record.
proof fn next_hop_is_ahead(network: Network, id: RouterId, destination: RouterId) {
  claim if network.route(id, destination) is some(route) {
    is_ahead(network.nodes, route.next_hop, id, destination)
  }

  route = network.route(id, destination) else return
  :running(router) = network.nodes[id] else return
  entry = router.entries[destination]
  prove entry.record is not none
  prove entry.follows(router.neighbors, destination)
  prove any offer: Advert {
    router.holds_offer(route.next_hop, destination, offer) and is_safe(offer, entry.record)
  }
}

proof fn records_improve_along(network: Network, path: [RouterId], destination: RouterId) {
  require path.size >= 2 and network.forwards_along(path, destination)
  claim is_ahead(network.nodes, path[path.size - 1], path[0], destination)

  next_hop_is_ahead(network, path[path.size - 2], destination)
  if path.size > 2 {
    records_improve_along(network, path[..path.size - 1], destination)
  }
}

// The simulator's loop check relies on this, since it only looks again at the router that acted.
spec fn changes_only(id: RouterId, before: [Node], after: [Node]) -> Bool {
  after.size == before.size
    and every other, node in after { other == id or identical(node, before[other]) }
}

// Every router starts out switched off, with nothing saved.
pub fn Network.new(take links: List<List<Link>>) -> Network {
  nothing_saved = Saved { records: List.filled(links.size, none) }
  Network { nodes: List.filled(links.size, Node.crashed(nothing_saved)), links }
}

pub fn Network.size(self) -> Size { @nodes.size }

pub fn Network.is_running(self, id: RouterId) -> Bool { @nodes[id] is :running(_) }

pub fn Network.wake_at(self, id: RouterId) -> Duration? {
  if @nodes[id] is :running(router) { router.wake_at } else { none }
}

// A router that's down has no routes.
pub fn Network.route(self, id: RouterId, destination: RouterId) -> Route? {
  :running(router) = try @nodes.get(id) else return none
  router.entries.get(destination)?.route
}

pub fn Network.packet(self, id: PacketId) -> read Packet {
  @in_flight.get(id) else panic("the packet is still in flight")
}

// A router saves what it must within each step, before its packets leave. So a crash in the middle
// of a step is like one just before or just after it, with some packets lost.
pub fn Network.crash(edit self, id: RouterId) {
  claim changes_only(id, old @nodes, @nodes)
  claim not @is_up(id)

  if @nodes[id] is :running(router) { @nodes[id] = :crashed(router.saved()) }
}

// Starts a router if it's down.
pub fn Network.boot(edit self, id: RouterId, now: Duration) {
  claim changes_only(id, old @nodes, @nodes)
  claim @is_up(id)
  claim (old self).is_up(id) or every destination: RouterId { @route(id, destination) is none }

  if @nodes[id] is :crashed(saved) {
    @nodes[id] = :running(Router.boot(id, @links[id], saved, now))
  }
}

// Returns the packets that the router sent, as `deliver` does.
pub fn Network.wake(edit self, id: RouterId, now: Duration) -> List<PacketId> {
  claim changes_only(id, old @nodes, @nodes)
  claim if (old self).is_up(id) {
    any Router.wake(_, at) returned packets { at == now and @carries(result, packets) }
  }

  :running(router) = edit @nodes[id] else return []
  packets = router.wake(now)
  @send(packets)
}

// A packet for a router that's down is lost.
pub fn Network.deliver(edit self, id: PacketId, now: Duration) -> List<PacketId> {
  claim (old @in_flight).get(id) is some(packet) and changes_only(packet.to, old @nodes, @nodes)
  claim if (old @in_flight).get(id) is some(packet) and (old self).is_up(packet.to) {
    any Router.receive(_, given, at) returned replies {
      given == packet and at == now and @carries(result, replies)
    }
  }

  packet = @in_flight.swap_remove(id) else panic("the packet is still in flight")
  :running(router) = edit @nodes[packet.to] else return []
  replies = router.receive(packet, now)
  @send(replies)
}

pub fn Network.lose(edit self, id: PacketId) { _ = @in_flight.swap_remove(id) }

// Returns the copy.
pub fn Network.repeat(edit self, id: PacketId) -> PacketId { @launch(@packet(id)) }

// These packets are in flight, under these ids.
spec fn Network.carries(self, ids: [PacketId], packets: [Packet]) -> Bool {
  ids.size == packets.size and every at, id in ids { @in_flight.get(id) == packets[at] }
}

fn Network.send(edit self, take packets: List<Packet>) -> List<PacketId> {
  proved require every packet in packets { is_truthful(@nodes, packet) }
  claim @carries(result, old packets)

  var ids = List<PacketId>()
  for packet in take packets { ids.push(@launch(packet)) }
  ids
}

fn Network.launch(edit self, take packet: Packet) -> PacketId {
  proved require is_truthful(@nodes, packet)

  id = @next_packet
  @in_flight[id] = packet
  @next_packet += 1
  id
}
