// The limit on how often a router repeats a request, and the terms for its claims about that.
import ./messages { Packet, Request }
import ./routes { Entry, Neighbor, RouterId }
import ./safety { Seqno }

// The same request isn't sent again any sooner, whether it's the router's own or one that it passes
// on. Otherwise a busy router would flood the path, and repeated requests could double at each hop.
const retry_interval = 2s

// A note of the latest request that was sent, by neighbor and destination.
pub type Asked = Map<(RouterId, RouterId), Note>

pub type Note { seqno: Seqno, at: Duration }

// Notes that a request is being sent, or returns false if it's too soon to ask that neighbor again.
pub fn try_asking(edit asked: Asked, neighbor: RouterId, request: Request, now: Duration) -> Bool {
  key = (neighbor, request.destination)
  if asked.get(key) is some(last) and last.seqno >= request.seqno {
    if now - last.at < retry_interval { return false }
  }

  asked[key] = Note { seqno: request.seqno, at: now }
  true
}

// The terms below spell out the 2 seconds, so that a slip in `retry_interval` fails a proof.

// When this neighbor was last asked for this number or a higher one, according to the notes.
pub spec fn asked_at(asked: Asked, neighbor: RouterId, request: Request) -> Duration? {
  note = try asked.get((neighbor, request.destination))
  if note.seqno >= request.seqno { note.at } else { none }
}

// A request for this destination is under 2 seconds old, and is still the one to make.
pub spec fn has_just_asked(
  asked: Asked,
  entry: Entry,
  neighbors: [Neighbor],
  destination: RouterId,
  now: Duration,
) -> Bool {
  any neighbor: RouterId {
    asked.get((neighbor, destination)) is some(last)
      and now - last.at < 2s
      and entry.is_worth_asking(neighbors, destination, neighbor, last.seqno)
  }
}

// Each note that's new has the present time, and its request is among the packets. A router starts
// with no notes, so every note is of a request that was sent when the note says.
pub spec fn notes_only_what_is_sent(
  before: Asked,
  after: Asked,
  packets: [Packet],
  now: Duration,
) -> Bool {
  every neighbor: RouterId, destination: RouterId {
    key = (neighbor, destination)
    if after.get(key) is some(note) and before.get(key) != note {
      note.at == now and any packet in packets { packet.asks(neighbor, destination, note.seqno) }
    }
  }
}

// A request is sent only if that neighbor hasn't been asked for as much in the last 2 seconds. It's
// noted, and nothing that was asked in those 2 seconds is forgotten.
pub spec fn repeats_nothing_early(
  before: Asked,
  after: Asked,
  packets: [Packet],
  now: Duration,
) -> Bool {
  every index, packet in packets {
    if packet.message is :request(request) {
      not packets[..index].has(packet)
        and asked_at(after, packet.to, request) == now
        and not (asked_at(before, packet.to, request) is some(at) and now - at < 2s)
    }
  }
    and every neighbor: RouterId, request: Request {
      if asked_at(before, neighbor, request) is some(at) and at <= now and now - at < 2s {
        asked_at(after, neighbor, request) is some(latest) and latest >= at
      }
    }
}
