// How a router picks its next hop for each destination, from what its neighbors have said.
import ./safety { Advert, LinkCost, Seqno, improved, is_safe, seqno_needed }

// Routers are numbered from 0, and each one is also a destination.
pub type RouterId = Size

// An update's items, by destination. One list is shared by all who are sent it, or still hold it.
pub type Adverts = Frozen<List<Advert?>>

// Orders one router's updates, with no clock: which of its starts this is, from 0, and which round
// of updates since then. So the first update after a restart is later than all before it.
pub data Stamp { start: Int = 0, round: Int = 0 }

pub fn Stamp.is_before(self, other: Stamp) -> Bool { (@start, @round) < (other.start, other.round) }

pub data Neighbor {
  id: RouterId,
  link_cost: LinkCost,
  adverts: Adverts = Frozen.of([]),  // Those of the newest update that has arrived.
  stamp: Stamp = Stamp {},           // That update's, which is kept when its offers are dropped.
  heard_at: Duration? = none,        // When any update last arrived, or none if it isn't heard.
}

pub fn Neighbor.offer(self, destination: RouterId) -> Advert? { try @adverts.get(destination) }

// `advert` is what this router advertises in turn.
pub data Route { next_hop: RouterId, advert: Advert }

// The route follows this neighbor's offer, which is safe, and adds the cost of its link.
pub spec fn Route.is_through(
  self,
  neighbor: Neighbor,
  destination: RouterId,
  record: Advert?,
) -> Bool {
  @next_hop == neighbor.id
    and neighbor.offer(destination) is some(offer)
    and is_safe(offer, record)
    and @advert.seqno == offer.seqno
    and @advert.cost == offer.cost + neighbor.link_cost
    and offer.beats(@advert)
}

// A route that a router could take, and the offer that it would follow.
data Candidate { route: Route, offer: Advert }

// A tie goes to the current next hop, so that equal routes don't flap. Most of a run is spent here,
// and inlining saves copying out the candidate.
inline fn cheapest_safe_route(
  neighbors: [Neighbor],
  destination: RouterId,
  record: Advert?,
  current_hop: RouterId?,
) -> Candidate? {
  claim if result is some(found) {
    any neighbor in neighbors {
      neighbor.offer(destination) == found.offer
        and found.route.is_through(neighbor, destination, record)
        and found.route.advert.depth
          == if neighbor.link_cost == 0 { found.offer.depth + 1 } else { 0 }
    }
  }

  claim every neighbor in neighbors { is_no_cheaper(neighbor, destination, record, result?.route) }

  var cheapest: Candidate? = none
  for neighbor in neighbors {
    offer = neighbor.offer(destination) else continue
    if not is_safe(offer, record) { continue }
    advert = offer.across(neighbor.link_cost)
    if cheapest?.route is some(rival) {
      if advert.cost > rival.advert.cost { continue }
      if advert.cost == rival.advert.cost and current_hop != neighbor.id { continue }
    }

    cheapest = Candidate { route: Route { next_hop: neighbor.id, advert }, offer }
  }

  cheapest
}

// If this neighbor has a safe offer, then there's a route, and it costs no more.
spec fn is_no_cheaper(
  neighbor: Neighbor,
  destination: RouterId,
  record: Advert?,
  route: Route?,
) -> Bool {
  if neighbor.offer(destination) is some(offer) and is_safe(offer, record) {
    route is some(chosen) and chosen.advert.cost <= offer.cost + neighbor.link_cost
  } else {
    true
  }
}

// What a router knows of one destination.
pub type Entry { pub readonly record: Advert?, pub readonly route: Route? }
  // The record already covers what's advertised for the route.
  claim if @route is some(route) { not is_safe(route.advert, @record) }
  // A route is as its record says, or else it's dearer, and then it can't be across a free link.
  claim if @route is some(route) and @record is some(best) and route.advert != best {
    route.advert.seqno == best.seqno and route.advert.cost > best.cost and route.advert.depth == 0
  }

pub fn Entry.without_route(record: Advert?) -> Entry { Entry { record, route: none } }

// If there's a route, its next hop really offers it, and that offer is safe.
pub spec fn Entry.follows(self, neighbors: [Neighbor], destination: RouterId) -> Bool {
  if @route is some(route) {
    any neighbor in neighbors { route.is_through(neighbor, destination, @record) }
  } else {
    true
  }
}

// Whatever was unsafe for the earlier record is unsafe for the later one.
pub spec fn is_as_strict(later: Advert?, earlier: Advert?) -> Bool {
  if earlier is some(was) { later is some(now) and not was.beats(now) } else { true }
}

// Takes the cheapest safe route, or gives up the route if none is safe. Returns true if what the
// router advertises has changed.
pub fn Entry.choose(edit self, neighbors: [Neighbor], destination: RouterId) -> Bool {
  claim is_as_strict(@record, old @record)
  claim @follows(neighbors, destination)
  claim @is_cheapest_safe(neighbors, destination)
  claim result == (@route?.advert != (old @route)?.advert)

  // Depth alone is never news.
  claim if @route is some(now) and (old @route) is some(was) {
    result == (now.advert.seqno != was.advert.seqno or now.advert.cost != was.advert.cost)
  }

  advertised = @route?.advert
  @route = cheapest_safe_route(neighbors, destination, @record, @route?.next_hop)?.route
  if edit @route is some(route) {
    route.advert = route.advert.at_recorded_depth(@record)
    @record = improved(@record, route.advert)
  }

  @route?.advert != advertised
}

// A neighbor's update only matters if it's the next hop's, or has a safe offer that's cheaper.
pub fn Entry.is_affected_by(self, sender: Neighbor, destination: RouterId) -> Bool {
  if @route?.next_hop == sender.id { return true }
  offer = sender.offer(destination) else return false
  if not is_safe(offer, @record) { return false }
  route = @route else return true
  offer.cost < route.advert.cost - sender.link_cost
}

// Returns true if the router has something new to advertise. If only one neighbor's offers have
// changed, pass its position as `sender`, so that the others' aren't all compared again.
pub fn choose_routes(
  edit entries: List<Entry>,
  neighbors: [Neighbor],
  own_id: RouterId,
  sender: Size?,
) -> Bool {
  proved require if sender is some(at) {
    at < neighbors.size and every destination, entry in entries {
      destination == own_id
        or entry.is_affected_by(neighbors[at], destination)
        or (entry.follows(neighbors, destination)
          and entry.is_cheapest_safe(neighbors, destination))
    }
  }

  claim entries.size == old entries.size
  claim every destination, entry in entries {
    if destination == own_id {
      entry == (old entries)[destination]
    } else {
      is_as_strict(entry.record, (old entries)[destination].record)
        and entry.follows(neighbors, destination)
        and entry.is_cheapest_safe(neighbors, destination)
    }
  }

  claim result or every destination, entry in entries {
    entry.route?.advert == (old entries)[destination].route?.advert
  }

  var has_news = false
  for destination, edit entry in entries {
    if destination == own_id { continue }
    if sender is some(at) and not entry.is_affected_by(neighbors[at], destination) { continue }
    if entry.choose(neighbors, destination) { has_news = true }
  }

  has_news
}

// A neighbor's offer that would be worth taking, if it had this number.
pub data Need { neighbor: RouterId, seqno: Seqno }

// A router needs a fresher number if its cheapest offer is unsafe, and it has no route as cheap.
pub fn Entry.need(self, neighbors: [Neighbor], destination: RouterId) -> Need? {
  claim if @is_cheapest_safe(neighbors, destination) {
    (result is none) == @is_cheapest(neighbors, destination)
  }

  claim if result is some(need) {
    @is_worth_asking(neighbors, destination, need.neighbor, need.seqno)
  }

  record = try @record
  Candidate { route: cheapest, offer } = try cheapest_safe_route(neighbors, destination, none, none)
  if is_safe(offer, record) { return none }
  if @route is some(route) and route.advert.cost <= cheapest.advert.cost { return none }
  Need { neighbor: cheapest.next_hop, seqno: seqno_needed(offer, record) }
}

// The neighbor that's asked has the cheapest offer of all. That offer is unsafe, and would be safe
// with this number.
pub spec fn Entry.is_worth_asking(
  self,
  neighbors: [Neighbor],
  destination: RouterId,
  asked: RouterId,
  seqno: Seqno,
) -> Bool {
  any neighbor in neighbors {
    neighbor.id == asked
      and neighbor.offer(destination) is some(offer)
      and nobody_offers_less(neighbors, destination, offer.cost + neighbor.link_cost)
      and not is_safe(offer, @record)
      and is_safe(Advert { ..offer, seqno }, @record)
  }
}

spec fn nobody_offers_less(neighbors: [Neighbor], destination: RouterId, cost: Int) -> Bool {
  every neighbor in neighbors {
    if neighbor.offer(destination) is some(offer) { cost <= offer.cost + neighbor.link_cost }
  }
}

// There's a route if any offer is safe, and none of those offers is cheaper.
pub spec fn Entry.is_cheapest_safe(self, neighbors: [Neighbor], destination: RouterId) -> Bool {
  every neighbor in neighbors { is_no_cheaper(neighbor, destination, @record, @route) }
}

// There's a route if there's any offer at all, and no offer is cheaper.
pub spec fn Entry.is_cheapest(self, neighbors: [Neighbor], destination: RouterId) -> Bool {
  every neighbor in neighbors { is_no_cheaper(neighbor, destination, none, @route) }
}
