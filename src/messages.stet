// What routers send each other.
import ./routes { Adverts, RouterId, Stamp }
import ./safety { Advert, Seqno }

// Asks for a route to the destination whose number is at least `seqno`.
pub data Request { destination: RouterId, seqno: Seqno }

// An update has an item for every destination, which is none if the sender has no route to it. If
// the sender doesn't hear the receiver, it has no items, so a one-way link is used by neither end.
pub type Message = update(Adverts, Stamp) | request(Request)

pub data Packet { from: RouterId, to: RouterId, message: Message }

pub spec fn Packet.offers(self, destination: RouterId, advert: Advert) -> Bool {
  @message is :update(adverts, _) and destination < adverts.size and adverts[destination] == advert
}

pub spec fn Packet.asks(self, neighbor: RouterId, destination: RouterId, seqno: Seqno) -> Bool {
  @to == neighbor
    and @message is :request(request)
    and request.destination == destination
    and request.seqno == seqno
}

pub spec fn Packet.is_stamped(self, expected: Stamp) -> Bool {
  if @message is :update(_, stamp) { stamp == expected } else { true }
}
