// The rules that one router follows. It has no clock, disk or radio of its own: the caller passes
// in the time, and after each call has to save `saved()` before it sends what was returned.
//
// The claims spell out 100ms, 2s, 4s and 14s as README.md gives them, and don't name the constants.
// That way a slip in a constant fails a proof, and doesn't change the claim along with the code.
import ./messages { Packet, Request }
import ./request_limit {
  Asked, asked_at, has_just_asked, notes_only_what_is_sent, repeats_nothing_early, try_asking,
}
import ./routes { Adverts, Entry, Neighbor, RouterId, Stamp, choose_routes, is_as_strict }
import ./safety { Advert, LinkCost, Seqno, improved, is_safe }

// Every neighbor gets an update at least this often, which makes up for lost ones.
pub const update_interval = 4s

// News goes out this soon. Waiting lets one update carry a burst of changes, so that repeated and
// reordered messages can't multiply from hop to hop.
pub const trigger_delay = 100ms

// A router stops hearing a neighbor, and drops its offers, after this much silence. That's three
// missed updates.
pub const hold_time = 14s

pub data Link { neighbor: RouterId, cost: LinkCost }

// All that survives a crash: a record for each destination, and how often the router has started.
pub data Saved { records: List<Advert?>, starts: Int = 0 }

pub type Router {
  pub readonly id: RouterId,
  pub readonly neighbors: List<Neighbor>,
  pub readonly entries: List<Entry>,  // By destination. The router's own has its number, at cost 0.
  pub readonly wake_at: Duration,
  pub readonly stamp: Stamp,  // That of the last updates that it sent.
  asked: Asked = Map(),
}
  claim @id < @entries.size and @entries[@id].route is none
  claim @entries[@id].record is some(own) and own.cost == 0 and own.depth == 0
  // Every route follows a safe offer that the router really has.
  claim every destination, entry in @entries { entry.follows(@neighbors, destination) }
  // That's the cheapest safe offer, and there's a route whenever an offer is safe.
  claim every destination, entry in @entries {
    destination == @id or entry.is_cheapest_safe(@neighbors, destination)
  }
  // It has no offers from a neighbor that it doesn't hear.
  claim every neighbor in @neighbors {
    neighbor.heard_at is not none or neighbor.adverts.is_empty()
  }
  // Its links never change.
  claim every method { has_same_links(old @neighbors, @neighbors) }
  // Neither its own stamp nor the one that it has from any neighbor ever goes back.
  claim every method {
    not @stamp.is_before(old @stamp) and every at, neighbor in @neighbors {
      not neighbor.stamp.is_before((old @neighbors)[at].stamp)
    }
  }
  // Records never get worse.
  claim every method {
    @id == old @id and @entries.size == old @entries.size and every destination, entry in @entries {
      is_as_strict(entry.record, (old @entries)[destination].record)
    }
  }

// Starts a router from what it saved. The first time, its records are all none.
pub fn Router.boot(id: RouterId, links: [Link], saved: Saved, now: Duration) -> Router {
  require id < saved.records.size
  claim result.id == id and result.entries.size == saved.records.size
  claim every destination, entry in result.entries {
    is_as_strict(entry.record, saved.records[destination])
  }

  claim every neighbor in result.neighbors {
    neighbor.heard_at is none and neighbor.adverts.is_empty() and neighbor.stamp == Stamp {}
  }

  claim result.stamp == Stamp { start: saved.starts }
  claim result.asked.is_empty()
  claim result.has_links(links)

  var entries = saved.records.map(record => Entry.without_route(record))
  entries[id] = Entry.without_route(Advert { seqno: saved.records[id]?.seqno else 0, cost: 0 })
  neighbors = links.map(link => Neighbor { id: link.neighbor, link_cost: link.cost })
  Router { id, neighbors, entries, wake_at: now, stamp: Stamp { start: saved.starts } }
}

// Starts are numbered from 0, so the count is one more than this one's number. The next start takes
// the count as its number, which makes its stamps later than any that were sent in this one.
pub fn Router.saved(self) -> Saved {
  Saved { records: @entries.map(entry => entry.record), starts: @stamp.start + 1 }
}

pub fn Router.advert(self, destination: RouterId) -> Advert? {
  entry = try @entries.get(destination)
  if destination == @id { entry.record } else { entry.route?.advert }
}

// Handles a packet, and returns those to send. One that isn't from a neighbor is ignored.
pub fn Router.receive(edit self, packet: Packet, now: Duration) -> List<Packet> {
  claim every reply in result { @stands_behind(reply) and reply.message is :request(_) }
  claim notes_only_what_is_sent(old @asked, @asked, result, now)
  claim repeats_nothing_early(old @asked, @asked, result, now)
  claim every from: RouterId, destination: RouterId, advert: Advert {
    if @holds_offer(from, destination, advert) {
      (old self).holds_offer(from, destination, advert)
        or (from == packet.from and packet.offers(destination, advert))
    }
  }

  // It now hears the sender of an update, and takes the offers unless it has had later ones.
  claim if packet.message is :update(adverts, stamp) and (old self).has_neighbor(packet.from) {
    any at, before in old @neighbors {
      heard = Neighbor { ..before, heard_at: now }
      before.id == packet.from
        and @neighbors[at]
          == if stamp.is_before(before.stamp) {
            heard
          } else {
            Neighbor { ..heard, adverts, stamp }
          }
    }
  }

  // Nothing else changes a neighbor's offers, or when it was last heard.
  claim @neighbors.size == old @neighbors.size and every at, before in old @neighbors {
    @neighbors[at] == before or (before.id == packet.from and packet.message is :update(_, _))
  }

  // No packet puts the next update off, and news brings it forward.
  claim @wake_at <= old @wake_at
  claim every destination: RouterId {
    @advertises(destination) == (old self).advertises(destination) or @wake_at <= now + 100ms
  }

  // Starting to hear a neighbor is news too.
  claim every id: RouterId {
    @hears(id) == (old self).hears(id) or @wake_at <= now + 100ms
  }

  // A neighbor's request is answered or passed on, unless the router has no route to pass it along.
  claim if packet.message is :request(request) and (old self).has_neighbor(packet.from) {
    @has_dealt_with(request, now)
  }

  // Its own number rises only when it's asked to, and only as far as it's asked.
  claim @own_seqno() == (old self).own_seqno() or packet.asks(packet.to, @id, @own_seqno())

  sender = @neighbors.find_where(neighbor => neighbor.id == packet.from) else return []
  match packet.message {
    :update(adverts, stamp) => {
      @accept_update(sender, adverts, stamp, now)
      []
    }
    :request(request) => @answer(request, now)
  }
}

// Call this at `wake_at`. It gives up on silent neighbors, and returns an update for each neighbor
// and a request for each number that it needs. So a request that's lost is made again.
pub fn Router.wake(edit self, now: Duration) -> List<Packet> {
  claim every packet in result { @stands_behind(packet) }
  claim notes_only_what_is_sent(old @asked, @asked, result, now)
  claim repeats_nothing_early(old @asked, @asked, result, now)
  claim every from: RouterId, destination: RouterId, advert: Advert {
    if @holds_offer(from, destination, advert) { (old self).holds_offer(from, destination, advert) }
  }

  // For each other destination, it now has a route as cheap as any offer, or else it has just
  // asked for a number that would make the cheapest offer safe.
  claim every destination, entry in @entries {
    destination == @id
      or entry.is_cheapest(@neighbors, destination)
      or has_just_asked(@asked, entry, @neighbors, destination, now)
  }

  // Every neighbor gets an update, and will again in 4 seconds.
  claim every neighbor in @neighbors { @updates_neighbor(neighbor, result) }
  claim @wake_at == now + 4s

  // They have a later stamp than any that it has sent before.
  claim (old @stamp).is_before(@stamp) and every packet in result { packet.is_stamped(@stamp) }

  // Nothing is offered to a neighbor that it doesn't hear, even one that it has only just dropped.
  claim every packet in result { @offers_only_if_heard(packet) }

  // It stops hearing just those neighbors that have been silent for 14 seconds.
  claim @neighbors.size == old @neighbors.size and every at, before in old @neighbors {
    if before.heard_at is some(heard_at) and now - heard_at >= 14s {
      @neighbors[at].heard_at is none
        and @neighbors[at].adverts.is_empty()
        and @neighbors[at].stamp == before.stamp
    } else {
      @neighbors[at] == before
    }
  }

  for edit neighbor in @neighbors {
    if neighbor.heard_at is some(heard_at) and now - heard_at >= hold_time {
      neighbor.heard_at = none
      neighbor.adverts = Frozen.of([])
    }
  }

  _ = choose_routes(edit @entries, @neighbors, @id, sender: none)
  @wake_at = now + update_interval
  @stamp.round += 1
  updates = @updates()
  updates + @requests(now)
}

fn Router.updates(self) -> List<Packet> {
  claim every packet in result { @stands_behind(packet) and @offers_only_if_heard(packet) }
  claim every packet in result { packet.is_stamped(@stamp) }
  claim every neighbor in @neighbors { @updates_neighbor(neighbor, result) }

  adverts = Frozen.of(List.filled_by(@entries.size, destination => @advert(destination)))
  @neighbors.map(neighbor => {
    told: Adverts = if neighbor.heard_at is none { Frozen.of([]) } else { adverts }
    Packet { from: @id, to: neighbor.id, message: :update(told, @stamp) }
  })
}

fn Router.requests(edit self, now: Duration) -> List<Packet> {
  claim every packet in result { packet.from == @id and packet.message is :request(_) }
  claim notes_only_what_is_sent(old @asked, @asked, result, now)
  claim repeats_nothing_early(old @asked, @asked, result, now)
  claim every destination, entry in @entries {
    destination == @id
      or entry.is_cheapest(@neighbors, destination)
      or has_just_asked(@asked, entry, @neighbors, destination, now)
  }

  var packets = List<Packet>()
  for destination, entry in @entries {
    invariant every done in 0..destination {
      done == @id
        or @entries[done].is_cheapest(@neighbors, done)
        or has_just_asked(@asked, @entries[done], @neighbors, done, now)
    }

    invariant repeats_nothing_early(old @asked, @asked, packets, now)
    invariant every packet in packets {
      packet.message is :request(sent) and sent.destination < destination
    }

    invariant every neighbor: RouterId, later: RouterId {
      later < destination or @asked.get((neighbor, later)) == (old @asked).get((neighbor, later))
    }

    if destination == @id { continue }
    need = entry.need(@neighbors, destination) else continue
    request = Request { destination, seqno: need.seqno }
    if try_asking(edit @asked, need.neighbor, request, now) {
      packets.push(Packet { from: @id, to: need.neighbor, message: :request(request) })
    }
  }

  packets
}

// An update that was overtaken only shows that its sender can be heard. Its offers could take away
// a good route, and asking for a fresher number would then make more news to arrive out of order.
fn Router.accept_update(edit self, sender: Size, adverts: Adverts, stamp: Stamp, now: Duration) {
  if @neighbors[sender].heard_at is none { @wake_soon(now) }
  @neighbors[sender].heard_at = now
  if stamp.is_before(@neighbors[sender].stamp) { return }

  @neighbors[sender].stamp = stamp
  @neighbors[sender].adverts = adverts
  if choose_routes(edit @entries, @neighbors, @id, sender) { @wake_soon(now) }
}

// A request travels along next hops until it reaches a router whose number is fresh enough, or the
// destination, which raises its own. The answer comes back in ordinary updates.
fn Router.answer(edit self, request: Request, now: Duration) -> List<Packet> {
  if request.destination == @id {
    raised = improved(@entries[@id].record, Advert { seqno: request.seqno, cost: 0 })
    @entries[@id] = Entry.without_route(raised)
    @wake_soon(now)
    return []
  }

  route = @entries.get(request.destination)?.route else return []
  if route.advert.seqno >= request.seqno {
    @wake_soon(now)
    return []
  }

  if not try_asking(edit @asked, route.next_hop, request, now) { return [] }
  [Packet { from: @id, to: route.next_hop, message: :request(request) }]
}

fn Router.wake_soon(edit self, now: Duration) { @wake_at = min(@wake_at, now + trigger_delay) }

// The rest of this file defines the terms that the claims use.

spec fn has_same_links(before: [Neighbor], after: [Neighbor]) -> Bool {
  after.size == before.size and every at, neighbor in after {
    neighbor.id == before[at].id and neighbor.link_cost == before[at].link_cost
  }
}

// It has a neighbor for each of these links, and no others.
pub spec fn Router.has_links(self, links: [Link]) -> Bool {
  @neighbors.size == links.size and every at, neighbor in @neighbors {
    neighbor.id == links[at].neighbor and neighbor.link_cost == links[at].cost
  }
}

// This is what it has stored from that neighbor for the destination.
pub spec fn Router.holds_offer(
  self,
  from: RouterId,
  destination: RouterId,
  advert: Advert,
) -> Bool {
  any neighbor in @neighbors {
    neighbor.id == from and neighbor.offer(destination) == advert
  }
}

// What it has to tell its neighbors: its own number at no cost, or else its route.
pub spec fn Router.advertises(self, destination: RouterId) -> Advert? {
  entry = try @entries.get(destination)
  if destination == @id { entry.record } else { (try entry.route).advert }
}

// The packet is this router's, and advertises nothing that beats its records.
pub spec fn Router.stands_behind(self, packet: Packet) -> Bool {
  packet.from == @id and every destination: RouterId, advert: Advert {
    if packet.offers(destination, advert) {
      destination < @entries.size and not is_safe(advert, @entries[destination].record)
    }
  }
}

pub spec fn Router.has_neighbor(self, id: RouterId) -> Bool {
  any neighbor in @neighbors { neighbor.id == id }
}

// An update has arrived from that neighbor, and it hasn't since been dropped as silent.
spec fn Router.hears(self, id: RouterId) -> Bool {
  any neighbor in @neighbors { neighbor.id == id and neighbor.heard_at is not none }
}

spec fn Router.offers_only_if_heard(self, packet: Packet) -> Bool {
  if packet.message is :update(adverts, _) { adverts.is_empty() or @hears(packet.to) } else { true }
}

spec fn Router.own_seqno(self) -> Seqno { @advertises(@id)?.seqno else 0 }

// If the router has the number, it's about to advertise it, and the destination always has it.
// Otherwise its next hop has been asked for that number or a higher one, in the last 2 seconds.
spec fn Router.has_dealt_with(self, request: Request, now: Duration) -> Bool {
  if @advertises(request.destination) is some(advert) and advert.seqno >= request.seqno {
    @wake_at <= now + 100ms
  } else if @entries.get(request.destination)?.route is some(route) {
    asked_at(@asked, route.next_hop, request) is some(at) and now - at < 2s
  } else {
    request.destination != @id
  }
}

// The neighbor is told all that the router advertises if it's heard, and otherwise nothing.
spec fn Router.updates_neighbor(self, neighbor: Neighbor, packets: [Packet]) -> Bool {
  any packet in packets {
    packet.to == neighbor.id
      and packet.message is :update(adverts, _)
      and adverts.size == (if neighbor.heard_at is none { 0 } else { @entries.size })
      and every destination, advert in adverts { advert == @advertises(destination) }
  }
}
